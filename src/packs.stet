// Packs as the page shows them.
import calls
import fields
import json { Json }
import time
import server/backend { Staff, User }
import ../share/cover { SessionCount }
import ../share/money { Amount, Currency, Money }
import ../share/price_list { PackSize, PriceList }
import ../share/refund
import ../share/typed { Typed }
import ./access { Opened }
import ./account
import ./payout { Payout }
import ./pack { Pack, Purchase }
import ./roles { Role }
import ./state { State }

// What matters most about a pack just now, from the most urgent down.
pub type Stage = questioned | stopping | used_up | running_low | active | closed | void

// Where a closed pack's refund has got to.
pub type Settlement = untracked | questioned | owed | settled

// `side` is the reader's part in the pack. `recorded` also counts the sessions that were removed.
// `wait_ends` has the end of each unconfirmed session's 72 hours, even if that's past.
pub data Summary {
  key id: Text,
  client_id: Text,
  client: Typed,
  side: Role,
  stage: Stage,
  bought: time.Date,
  last_session: time.Date?,
  size: PackSize,
  used: SessionCount,
  left: Int,
  recorded: Int,
  unconfirmed: Int,
  questioned: Int,
  turn: Role?,  // none if no question is open
  wait_ends: List<Moment>,
  paid: Amount,
  refund: Money,
  settlement: Settlement?,  // none unless it's closed
  owed: Money,
  payout_changes: Int,  // how often money has gone out of its refund, or come back
  unconfirmed_payments: Int,
  questioned_payments: Int,
  currency: Currency,
  voided_at: Moment?,
}

pub Summary is fields.Fields

// The field is sent under the name that it first had.
pub Summary is Json { payout_changes as "movements" }

pub data Detail {
  summary: Summary,
  prices: PriceList,
  is_stop_requested: Bool,
  stop_changes: Int,
  closed_at: Moment?,
}

pub data ClientPacks { name: Typed, packs: List<Summary> }

pub const just_changed = "This pack has just changed. Check it and try again."

// This is about a week's notice, in which to offer the next pack.
const few_sessions = 2

// Whether these are the figures for `pack`. This doesn't use Pack's methods, which work them out.
spec fn Summary.is_true_of(self, pack: Pack) -> Bool {
  Purchase { day, size, paid, prices, .. } = pack.purchase
  (@bought, @size, @paid) == (day, size, paid)
    and @used == pack.sessions.count(it => it.status != :removed)
    and @questioned == pack.sessions.count(it => it.status == :questioned)
    and @unconfirmed == pack.sessions.count(it => it.status == :unconfirmed)
    and @is_true_of_refund(pack.payout)
    and pack.has_turn(@turn)
    and @voided_at == pack.voiding?.at
    and (@stage == :void) == (pack.voiding is not none)
    and if pack.voiding is not none {
      @left == 0 and @refund == 0
    } else {
      @left == size - @used
        and (@stage == :closed) == (pack.payout is not none)
        and @refund == (pack.payout?.refund else refund.due(prices, paid, @used))
    }
}

spec fn Summary.is_true_of_refund(self, payout: Payout?) -> Bool {
  closed = payout else return @owed == 0 and @settlement is none
  closed.leaves_owed(@owed)
    and @unconfirmed_payments == closed.payments.count(it => it.entry.status == :unconfirmed)
    and @questioned_payments == closed.payments.count(it => it.entry.status == :questioned)
    and (@settlement == :untracked) == (not closed.is_tracked)
    and (@settlement == :settled)
      == (closed.is_tracked and @owed == 0 and @questioned_payments == 0)
}

// Whether this describes the pack that's saved under its id.
spec fn Summary.is_true_in(self, db: State) -> Bool {
  db.pack(@id) is some(pack)
    and @is_true_of(pack)
    and db.packs.row(@id)?.owner == @client_id
    and @wait_ends == pack.wait_ends(db.enabled_at.row(@client_id))
    and @currency == (pack.voiding?.currency else db.currency)
}

spec fn are_true_and_distinct(summaries: [Summary], db: State) -> Bool {
  summaries.all(it => it.is_true_in(db)) and are_distinct(summaries)
}

spec fn are_distinct(summaries: [Summary]) -> Bool {
  every j in 0..summaries.size {
    every i in 0..j { summaries[i].id != summaries[j].id }
  }
}

// A client gets their own packs, and a trainer gets everyone's.
export query list(user: User, db: State) -> List<Summary> {
  claim succeeds and are_true_and_distinct(result, db)
  claim succeeds and every id: Text {
    result.any(it => it.id == id) == access.may_see(db, user, id)
  }

  newest_first(summarize_each(db, access.visible_packs(db, user)))
}

export query of_client(staff: Staff, db: State, client_id: Text) -> ClientPacks {
  claim if succeeds { are_true_and_distinct(result.packs, db) }
  claim if succeeds and staff.role >= Role.trainer.rank() {
    every id: Text {
      result.packs.any(it => it.id == id) == (db.packs.row(id)?.owner == client_id)
    }
  }

  ClientPacks {
    name: Typed(db.names.get(client_id) else fail calls.not_found("That client can't be found.")),
    packs: newest_first(summarize_each(db, access.packs_of(db, User.of_staff(staff), client_id))),
  }
}

export query detail(user: User, db: State, id: Text) -> Detail {
  claim succeeds == access.may_see(db, user, id)
  claim if succeeds { result.summary.id == id and result.summary.is_true_in(db) }
  claim if succeeds { db.pack(id)?.purchase.prices == result.prices }

  opened = access.to_read(db, user, id)
  Detail {
    summary: summarize(db, opened),
    prices: opened.pack.purchase.prices,
    is_stop_requested: opened.pack.is_stop_requested,
    stop_changes: opened.pack.stop_changes,
    closed_at: opened.pack.payout?.at,
  }
}

fn newest_first(take summaries: List<Summary>) -> List<Summary> {
  claim is_permutation(result, summaries)
  claim if are_distinct(summaries) { are_distinct(result) }

  summaries.sorted_by(it => it.bought).reversed()
}

pub fn summarize_each(db: State, packs: [Opened]) -> List<Summary> {
  claim result.size == packs.size
  claim every i in 0..packs.size {
    summarize(db, packs[i]) returns _ and identical(result[i], summarize(db, packs[i]))
  }

  packs.map(opened => summarize(db, opened))
}

pub fn summarize(db: State, opened: Opened) -> Summary {
  claim result.is_true_of(opened.pack)
  claim result.wait_ends == opened.pack.wait_ends(db.enabled_at.row(opened.client_id))
  claim (result.id, result.client_id) == (opened.id, opened.client_id)
  claim result.currency == (opened.pack.voiding?.currency else db.currency)

  // Nobody is shown a charge for more sessions than they bought, or a refund that can't be right.
  claim result.used <= result.size and 0 <= result.left <= result.size
  claim result.stage == :closed or 0 <= result.refund <= result.paid

  Opened { id, client_id, side, pack } = opened
  Summary {
    id,
    client_id,
    client: account.name_of(db, client_id),
    side,
    stage: stage_of(pack),
    bought: pack.purchase.day,
    last_session: pack.sessions.filter(it => it.status != :removed).map(it => it.day).max(),
    size: pack.purchase.size,
    used: pack.used(),
    left: pack.left(),
    recorded: pack.sessions.size,
    unconfirmed: pack.unconfirmed(),
    questioned: pack.questioned(),
    turn: pack.turn(),
    wait_ends: pack.wait_ends(db.enabled_at.get(client_id)),
    paid: pack.purchase.paid,
    refund: pack.refund(),
    settlement: pack.payout.map(settlement_of),
    owed: pack.payout?.owed() else 0,
    payout_changes: pack.payout?.changes() else 0,
    unconfirmed_payments: pack.payout?.unconfirmed() else 0,
    questioned_payments: pack.payout?.questioned() else 0,
    currency: pack.voiding?.currency else db.currency,
    voided_at: pack.voiding?.at,
  }
}

fn stage_of(pack: Pack) -> Stage {
  if pack.voiding is not none { return :void }
  if pack.payout is not none { return :closed }
  if pack.questioned() > 0 { return :questioned }
  if pack.is_stop_requested { return :stopping }
  if pack.left() == 0 { return :used_up }
  if pack.left() <= few_sessions and pack.used() > 0 { :running_low } else { :active }
}

fn settlement_of(closed: Payout) -> Settlement {
  if not closed.is_tracked { return :untracked }
  if closed.questioned() > 0 { return :questioned }
  if closed.owed() > 0 { :owed } else { :settled }
}
