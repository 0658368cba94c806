// Putting what a client is owed toward a new pack of theirs.
import calls { Seen }
import time
import server/backend { User }
import ../share/money { Amount, Portion }
import ../share/price_list { PackSize }
import ./access { Opened }
import ./closing { Transfer }
import ./state { State }

// A transfer, with the pack at its other end.
pub data Link {
  key pack_id: Text,
  size: PackSize,
  bought: time.Date,
  amount: Portion,
  is_void: Bool,
}

// What went toward a pack from earlier refunds, and from its own refund toward later packs.
pub data Links { drawn: List<Link>, sent: List<Link> }

export query links(user: User, db: State, pack_id: Text) -> Links {
  pack = access.to_read(db, user, pack_id).pack
  is_void = pack.voiding is not none
  transfers = pack.closing?.transfers else Map()
  Links {
    drawn: pack.purchase.draws.map((id, amount) => link(db, user, id, Transfer {
      amount,
      is_void,
    })),
    sent: transfers.map((id, transfer) => link(db, user, id, transfer)),
  }
}

fn link(db: State, user: User, pack_id: Text, transfer: Transfer) -> Link {
  other = access.to_read(db, user, pack_id).pack.purchase
  Link {
    pack_id,
    size: other.size,
    bought: other.day,
    amount: transfer.amount,
    is_void: transfer.is_void,
  }
}

// How much of `amount` comes from each of a client's packs. `movements` is how many the trainer
// knew of on all of them, so that she can't draw twice from two screens.
pub fn plan(packs: [Opened], movements: Seen<Int>, amount: Amount) -> Map<Text, Portion> {
  var draws = Map<Text, Portion>(), left = amount
  if amount == 0 { return draws }
  movements.check_unchanged(
    packs.sum(it => it.pack.closing?.movements() else 0),
    message: closing.just_moved,
  )

  for opened in packs.sorted_by(it => it.pack.closing?.at else Moment.epoch()) {
    owed = opened.pack.closing?.owed() else continue
    part = Portion.of(min(left, owed)) else continue
    draws[opened.id] = part
    left -= part
  }

  if left > 0 {
    fail calls.invalid("That's more than this client is owed.", field: "from_refunds")
  }

  draws
}

// Saves a pack's draws on the packs that they came from, when it's sold and when it's voided.
pub fn save(edit db: State, user: User, pack_id: Text, draws: Map<Text, Portion>, is_void: Bool) {
  for source_id, amount in draws {
    var source = access.as_side(db, user, source_id, :trainer)
    var closed = source.pack.tracked_closing()
    closed.set_transfer(pack_id, Transfer { amount, is_void })
    source.pack.closing = closed
    source.save(edit db)
  }
}
