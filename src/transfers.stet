// Putting what a client is owed toward a new pack of theirs.
import calls { Seen }
import time
import server/backend { User }
import ../share/money { Amount, Portion }
import ../share/price_list { PackSize }
import ./access { Opened }
import ./payout { Transfer }
import ./pack { Pack }
import ./rules/changes
import ./state { PackRow, State }

// A transfer, with the pack at its other end.
pub data Link {
  key pack_id: Text,
  size: PackSize,
  bought: time.Date,
  amount: Portion,
  is_void: Bool,
}

// What went toward a pack from earlier refunds, and from its own refund toward later packs.
pub data Links { drawn: List<Link>, sent: List<Link> }

export query links(user: User, db: State, pack_id: Text) -> Links {
  pack = access.to_read(db, user, pack_id).pack
  is_void = pack.voiding is not none
  transfers = pack.payout?.transfers else Map()
  Links {
    drawn: pack.purchase.draws.map((id, amount) => link(db, user, id, Transfer {
      amount,
      is_void,
    })),
    sent: transfers.map((id, transfer) => link(db, user, id, transfer)),
  }
}

fn link(db: State, user: User, pack_id: Text, transfer: Transfer) -> Link {
  other = access.to_read(db, user, pack_id).pack.purchase
  Link {
    pack_id,
    size: other.size,
    bought: other.day,
    amount: transfer.amount,
    is_void: transfer.is_void,
  }
}

// How much of `amount` comes from each of a client's packs. `payout_changes` is how many the
// trainer knew of on all of them, so that she can't draw twice from two screens.
pub fn plan(
  db: State,
  user: User,
  client_id: Str,
  payout_changes: Seen<Int>,
  amount: Amount,
) -> Map<Text, Portion> {
  claim if succeeds { cents(result) == amount.units }

  if amount == 0 { return Map() }
  packs = access.packs_of(db, user, client_id)
  known = Int.of(packs.sum(it => i128(it.pack.payout?.changes() else 0)))
  payout_changes.check_unchanged(
    known else panic("they all fit in memory"),
    message: payout.just_changed,
  )
  draw_in_turn(packs.sorted_by(it => it.pack.payout?.at else Moment.epoch()), amount)
}

pub spec fn cents(draws: Map<Text, Portion>) -> Int { draws.values().sum(it => it.units) }

fn draw_in_turn(packs: [Opened], amount: Amount) -> Map<Text, Portion> {
  proved require every j in 0..packs.size {
    every i in 0..j { packs[i].id != packs[j].id }
  }

  claim if succeeds { cents(result) == amount.units }

  var draws = Map<Text, Portion>(), left = amount
  for at, opened in packs {
    invariant cents(draws) + left.units == amount.units
    invariant every i in at..packs.size { not draws.has(packs[i].id) }

    owed = opened.pack.payout?.owed() else continue
    part = Portion.of(min(left, owed)) else continue
    draws[opened.id] = part
    left -= part
  }

  if left > 0 {
    fail calls.invalid("That's more than this client is owed.", field: "from_refunds")
  }

  draws
}

// A pack that's being sold or voided, as the packs that it draws on need to know it.
pub data Drawing { pack_id: Text, client_id: Text, draws: Map<Text, Portion>, is_void: Bool }

// Saves each draw as a transfer, on the pack that it came from.
pub fn Drawing.save(self, edit db: State, user: User) {
  claim identical(db, State { ..old db, packs: db.packs })
  claim if succeeds {
    every id: Text { @is_saved_on(id, old db, db, user) }
  }

  spec before = db
  for source_id, amount in @draws {
    invariant identical(db, State { ..before, packs: db.packs })
    invariant every id: Text {
      if _rest.has(id) {
        identical(db.packs.row(id), before.packs.row(id))
      } else {
        @is_saved_on(id, before, db, user)
      }
    }

    save_one(edit db, user, @client_id, source_id, @pack_id, Transfer { amount, is_void: @is_void })
  }
}

pub spec fn Drawing.is_saved_on(self, id: Text, before: State, after: State, user: User) -> Bool {
  amount = @draws.get(id) else return identical(after.packs.row(id), before.packs.row(id))
  has_transfer(before.packs.row(id), after.packs.row(id), @client_id, @pack_id, Transfer {
    amount,
    is_void: @is_void,
  })
    and @client_id != user.id
    and access.is_trainer(user)
}

fn save_one(
  edit db: State,
  user: User,
  client_id: Str,
  source_id: Text,
  pack_id: Text,
  transfer: Transfer,
) {
  claim identical(db, State { ..old db, packs: db.packs })
  claim db.packs.differs_only_at(old db.packs, source_id)
  claim if succeeds {
    has_transfer(
      (old db).packs.row(source_id),
      db.packs.row(source_id),
      client_id,
      pack_id,
      transfer,
    )
      and client_id != user.id
      and access.is_trainer(user)
  }

  var source = access.as_side(db, user, source_id, :trainer)
  if source.client_id != client_id { panic("a pack only draws on its own client's refunds") }
  var closed = source.pack.tracked_payout()
  closed.set_transfer(pack_id, transfer)
  source.pack.payout = closed
  source.save(edit db)
}

// Whether this transfer is all that has changed in one of a client's closed packs.
spec fn has_transfer(
  old_row: PackRow?,
  new_row: PackRow?,
  client_id: Str,
  pack_id: Text,
  transfer: Transfer,
) -> Bool {
  (some(was), some(now)) = (changes.pack_in(old_row), changes.pack_in(new_row)) else return false
  (some(earlier), some(later)) = (was.payout, now.payout) else return false
  old_row?.owner == client_id
    and new_row?.owner == client_id
    and was.voiding is none
    and earlier.is_tracked
    and identical(now, Pack { ..was, payout: now.payout })
    and later.has_set(earlier, pack_id, transfer)
}
