import server/private_rows { Private }
import ../../share/money { Amount, Portion }
import ../pack { Pack }
import ../testing/saved_packs { five_pack, repaid, voided }
import ../testing/writes { broken_by, broken_in, may_change }

// A pack that was closed at 210, with a transfer toward the pack "2".
fn drawn_on(transfer: Transfer) -> Pack {
  transfers = Map<Text, Transfer>.of_pairs([("2", transfer)])
  Pack {
    ..five_pack([:confirmed]),
    payout: Payout { at: Moment.epoch(), refund: 210, is_tracked: true, transfers },
  }
}

// A new pack, toward which some of the refund of the pack "1" was put.
fn drawing(amount: Portion, paid: Amount = 270) -> Pack {
  var pack = five_pack([])
  pack.purchase.paid = paid
  pack.purchase.draws["1"] = amount
  pack
}

test "a refund only goes toward a new pack of its client's, and both packs say so" {
  (undrawn, drawn) = (repaid([]), drawn_on(Transfer { amount: 100 }))
  (source, owner, pack, is_fair) = each(
    (drawn, "ann", drawing(100), true),
    (drawn, "bo", drawing(100), false),
    (drawn, "ann", drawing(100, paid: 99.99), false),
    (drawn, "ann", drawing(101), false),
    (drawn, "ann", five_pack([]), false),
    (undrawn, "ann", drawing(100), false),
    (drawn_on(Transfer { amount: 100, is_void: true }), "ann", drawing(100), false),
  )

  broken = broken_by("tess", undrawn, db => {
    db.packs.put("1", Private("ann", source))
    db.packs.put("2", Private(owner, pack))
  })

  expect (broken == "") == is_fair
  expect not may_change(each("tess", "ann"), undrawn, drawn)
}

test "a transfer is struck out when its pack is voided, and in no other way" {
  var before = State {}
  (drawn, struck) =
    (drawn_on(Transfer { amount: 100 }), drawn_on(Transfer { amount: 100, is_void: true }))
  before.packs.insert("1", Private("ann", drawn))
  before.packs.insert("2", Private("ann", drawing(100)))
  source = each(drawn, struck, repaid([]), drawn_on(Transfer { amount: 99 }))
  is_void = each(true, false)
  broken = broken_in(before, "tess", db => {
    db.packs.put("1", Private("ann", source))
    if is_void { db.packs.put("2", Private("ann", voided(drawing(100)))) }
  })

  expect (broken == "") == (source == if is_void { struck } else { drawn })
}
