// A pack that a client has bought, and what can happen to it. access.stet says who may do each.
import calls
import time
import server/store
import ../share/checking { hours_to_check }
import ../share/cover { SessionCount }
import ../share/money { Amount, Currency, Money, Portion }
import ../share/price_list { PackSize, PriceList }
import ../share/refund
import ./account
import ./payout { Payout }
import ./pack_mail { Alert }
import ./roles { Role }
import ./entry { Decision, Note, Entry, Place }
import ./rules/closing_rules
import ./rules/move_rules
import ./rules/pack_rules

// `prices` is a copy of the list that was in force on `day`.
pub data Purchase {
  day: time.Date,
  size: PackSize,
  paid: Amount,
  prices: PriceList,
  // the parts of `paid` that came from refunds, by their pack's id
  draws: Map<Text, Portion> = Map(),
}

// The trainer's currency can change once her packs are all void, so each keeps its own.
pub data Voiding { at: Moment, currency: Currency }

// A session is known by its position, so one that's removed stays in the list.
pub data Pack {
  purchase: Purchase,
  sessions: List<Entry> = [],
  is_stop_requested: Bool = false,
  stop_changes: Int = 0,   // how often that request has been made or taken back
  payout: Payout? = none,  // A pack is closed once it has this.
  recent_alerts: List<Alert> = [],
  voiding: Voiding? = none,
} where sessions.count(it => it.status != :removed) <= purchase.size

// The field is saved under the name that it first had.
pub Pack is store.Row { payout as "closing" }

// A pack that has just been sold.
pub fn Pack.new(purchase: Purchase) -> Pack { Pack { purchase } }

pub fn Pack.used(self) -> SessionCount { @sessions.count(it => it.status != :removed) }

pub fn Pack.left(self) -> Int {
  if @voiding is none { @purchase.size - @used() } else { 0 }
}

pub fn Pack.questioned(self) -> Int { @sessions.count(it => it.status == :questioned) }
pub fn Pack.unconfirmed(self) -> Int { @sessions.count(it => it.status == :unconfirmed) }

pub spec fn Pack.has_turn(self, turn: Role?) -> Bool {
  payments = @payout?.payments else []
  (turn == :trainer)
      == (@sessions.any(it => it.awaits_answer()) or payments.any(it => it.entry.awaits_answer()))
    and (turn is none)
      == (@sessions.all(it => it.status != :questioned)
        and payments.all(it => it.entry.status != :questioned))
}

// Who should speak next, or none if no question is open.
pub fn Pack.turn(self) -> Role? {
  claim @has_turn(result)

  if @sessions.any(it => it.awaits_answer()) { return :trainer }
  if @payout?.payments.any(it => it.entry.awaits_answer()) == true { return :trainer }
  if @questioned() > 0 or (@payout?.questioned() else 0) > 0 { :client } else { none }
}

// A time for each session that holds up closing, or did until then.
pub fn Pack.wait_ends(self, enabled_at: Moment?) -> List<Moment> {
  claim every end: Moment {
    result.count(it => it == end) == @sessions.count(it => it.wait_end(enabled_at) == end)
  }

  @sessions.filter_map(it => it.wait_end(enabled_at))
}

// What the client would get back today, or did get when the pack was closed.
pub fn Pack.refund(self) -> Money {
  if @voiding is not none { return 0 }
  @payout?.refund else refund.due(@purchase.prices, @purchase.paid, @used())
}

pub fn Pack.check_open(self) {
  if @payout is not none {
    fail calls.invalid("This pack has been closed, so it can't change.")
  }

  if @voiding is not none { fail calls.invalid("This pack is void, so it can't change.") }
}

// Only a pack that has this takes payments.
pub fn Pack.tracked_payout(self) -> Payout {
  claim succeeds == (@voiding is none and @payout?.is_tracked == true)
  claim if succeeds { identical(@payout, some(result)) }

  if @voiding is not none {
    fail calls.invalid("This pack is void, so it has no refund.")
  }

  closed = @payout else fail calls.invalid("This pack is still open, so no refund is owed yet.")
  if not closed.is_tracked {
    fail calls.invalid("This pack was closed before payments were tracked, so it takes none.")
  }

  closed
}

pub fn Pack.check_bought_by(self, day: time.Date) {
  if day < @purchase.day {
    fail calls.invalid("That's before the pack was bought.", field: "day")
  }
}

pub fn Pack.record(edit self, day: time.Date, note: Note, at: Moment, moved_from: Place? = none) {
  claim succeeds
    == (pack_rules.is_open(old self) and old @used() < @purchase.size and day >= @purchase.day)
  claim if succeeds {
    @sessions == old @sessions + [Entry { day, note, recorded_at: at, moved_from }]
  }

  claim pack_rules.is_part_of(:trainer, old self, self) and pack_rules.keeps_history(old self, self)
  claim identical(self, Pack { ..old self, sessions: @sessions })

  @check_open()
  if @used() >= @purchase.size { fail calls.invalid("This pack has no sessions left.") }
  @check_bought_by(day)

  // allow(slow-guard): It counts one pack's sessions.
  self = Pack { ..self, sessions: @sessions + [Entry { day, note, recorded_at: at, moved_from }] }
}

pub fn Pack.decide(edit self, position: Int, decision: Decision, at: Moment) {
  proved require 0 <= position < @sessions.size

  // A decision is taken whenever it's allowed, and takes hold on that session and no other.
  claim succeeds == (old @sessions)[position].allows(decision)
  claim if succeeds {
    @sessions[position].follows((old @sessions)[position], decision, at)
  }

  claim if succeeds { differ_only_at(old @sessions, @sessions, position) } else { self == old self }

  claim if succeeds { pack_rules.is_part_of(decision.side(), old self, self) }
  claim if succeeds { pack_rules.keeps_history(old self, self) }
  claim if succeeds { move_rules.moves_nothing(old self, self) }
  claim identical(self, Pack { ..old self, sessions: @sessions })

  @sessions[position].apply(:session, decision, at)
}

// Removes a session, and notes where it has gone.
pub fn Pack.move_out(edit self, position: Int, to: Place, at: Moment) {
  proved require 0 <= position < @sessions.size

  claim if succeeds {
    @has_moved_out(old self, position, to) and @used() == old @used() - 1
  }

  claim if succeeds {
    pack_rules.is_part_of(:trainer, old self, self) and pack_rules.keeps_history(old self, self)
  }

  claim identical(self, Pack { ..old self, sessions: @sessions })

  if @sessions[position].moved_to is not none {
    fail calls.invalid("This session has already been moved.")
  }

  @decide(position, :remove, at)
  @sessions[position].moved_to = to
}

pub spec fn Pack.has_moved_out(self, was: Pack, position: Int, to: Place) -> Bool {
  saved = was.sessions.get(position) else return false
  saved.status != :removed
    and saved.moved_to is none
    and differ_only_at(was.sessions, @sessions, position)
    and @sessions[position] == Entry { ..saved, status: :removed, moved_to: to }
}

spec fn differ_only_at(was: [Entry], now: [Entry], position: Int) -> Bool {
  now.size == was.size and every i in 0..was.size { i == position or now[i] == was[i] }
}

// `is_disabled` and `enabled_at` are about its client's account.
pub fn Pack.close(edit self, at: Moment, is_disabled: Bool, enabled_at: Moment?) {
  // The rules would all hold if no pack could ever be closed, so this says exactly when one can.
  claim succeeds
    == (pack_rules.is_open(old self) and every it in old @sessions {
      it.status != :questioned
        and if it.status == :unconfirmed {
          not is_disabled
            and (if it.recorded_at is some(start) { start + 72h <= at })
            and (if enabled_at is some(start) { start + 72h <= at })
        }
    })

  claim pack_rules.is_part_of(:trainer, old self, self)
  claim if succeeds {
    @payout is not none and closing_rules.is_open_or_refunded(self)
  }

  claim identical(self, Pack { ..old self, payout: @payout })

  @check_open()
  if @sessions.any(it => it.status == :questioned) {
    fail calls.invalid("This pack can't be closed while one of its sessions is being questioned.")
  }

  if is_disabled and @unconfirmed() > 0 { fail account.disabled("can't check their sessions") }

  waiting = @wait_ends(enabled_at).count(end => end > at)
  if waiting > 0 {
    sessions = waiting.with_noun("session", "sessions")
    fail calls.invalid(
      "This pack can't be closed yet. Its client has {hours_to_check} hours to check {sessions}."
    )
  }

  @payout = Payout { at, refund: @refund(), is_tracked: true }
}

pub fn Pack.void(edit self, voiding: Voiding) {
  claim succeeds
    == (pack_rules.is_open(old self) and every it in old @sessions { it.status == :removed })
  claim pack_rules.is_part_of(:trainer, old self, self) and pack_rules.keeps_history(old self, self)
  claim if succeeds {
    closing_rules.is_fair_if_void(self, voiding.at, voiding.currency)
  }

  claim if succeeds { identical(self, Pack { ..old self, voiding }) }

  @check_open()
  if @used() > 0 {
    fail calls.invalid("This pack has been used, so close it instead.")
  }

  @voiding = voiding
}
