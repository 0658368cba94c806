// Recording a purchase, and voiding one that was a mistake.
import calls { Seen }
import time
import server/backend { Tx, User }
import server/private_rows { Private }
import ../share/money { Amount }
import ../share/price_list { Offer, PackSize }
import ./access
import ./account
import ./dates
import ./pack { Pack, Purchase, Voiding }
import ./pack_mail
import ./packs { Summary }
import ./price_lookup
import ./rules/move_rules
import ./rules/pack_rules
import ./rules/price_rules
import ./rules/transfer_rules
import ./state { State }
import ./transfers { Drawing }

// `from_refunds` is the part of `paid` that comes out of what the client is owed.
pub data Sale {
  client_id: Text,
  day: time.Date,
  size: PackSize,
  paid: Amount,
  from_refunds: Amount = 0,
}

// `offers` is what the trainer was shown for that day, and `movements` is the request's name for
// the `payout_changes` that `transfers.plan` takes. This returns the new pack's id.
export mutation sell(
  user: User,
  edit db: State,
  edit tx: Tx,
  offers: Seen<List<Offer>>,
  movements: Seen<Int>,
  sale: Sale,
) -> Text {
  // Every refund starts from what's saved here.
  claim if succeeds {
    db.packs.row(result)?.owner == sale.client_id
      and db.pack(result)?.purchase is some(saved)
      and (saved.day, saved.size, saved.paid) == (sale.day, sale.size, sale.paid)
      and transfers.cents(saved.draws) == sale.from_refunds.units
      and saved.prices.offers.any(it => it.sessions == saved.size and saved.paid <= it.price)
  }

  claim if succeeds {
    (old db).packs.row(result) is none and is_drawn(old db, db, user, result)
  }

  claim if succeeds { is_fair_sale(old db, db, user, result, old tx) }

  Sale { client_id, day, size, paid, from_refunds } = sale
  access.check_may_sell(db, user, client_id)
  if account.is_disabled(tx, client_id) { fail account.disabled("couldn't see a purchase") }
  dates.check_not_future(day, tx.now, "day")
  prices = price_lookup.prices_on(db, day)
    else fail calls.invalid("You had no prices on that day.", field: "day")
  offers.check_unchanged(
    prices.offers,
    message: "The prices have changed. Check them and try again.",
  )

  offer = prices.offers.first_where(it => it.sessions == size)
    else fail calls.invalid("That pack wasn't for sale on that day.", field: "size")
  if paid > offer.price {
    fail calls.invalid("That's more than the pack's price.", field: "paid")
  }

  if from_refunds > paid {
    fail calls.invalid("That's more than the amount paid.", field: "from_refunds")
  }

  draws = transfers.plan(db, user, client_id, movements, from_refunds)
  id = tx.new_id()
  save_new(edit db, user, id, client_id, Purchase { day, size, paid, prices, draws })
  pack_mail.tell_of_sale(edit tx, id, client_id, from_refunds)
  id
}

fn save_new(edit db: State, user: User, id: Text, client_id: Text, purchase: Purchase) {
  claim if succeeds {
    (old db).packs.row(id) is none
      and db.packs.row(id)?.owner == client_id
      and identical(db.pack(id), some(Pack(purchase)))
      and is_drawn(old db, db, user, id)
  }

  Drawing { pack_id: id, client_id, draws: purchase.draws, is_void: false }.save(edit db, user)
  db.packs.insert(id, Private(client_id, Pack(purchase)))
}

// With `is_drawn`, this is all that the proofs of State.rules need to know about a sale.
spec fn is_fair_sale(before: State, after: State, user: User, pack_id: Text, tx: Tx) -> Bool {
  client_id = after.packs.row(pack_id)?.owner else return false
  pack = after.pack(pack_id) else return false
  access.is_trainer(user)
    and client_id != user.id
    and tx.members.get(client_id)?.disabled != true
    and pack_rules.is_untouched(pack)
    and transfer_rules.draws_fit(pack.purchase)
    and price_rules.is_in_force(
      price_lookup.lists_in_use(before),
      pack.purchase.day,
      pack.purchase.prices,
    )
}

export mutation void(user: User, edit db: State, edit tx: Tx, seen: Seen<Summary>) {
  claim if succeeds {
    access.is_fair_to_pack(old db, db, user, seen.value.id, old tx)
  }

  claim if succeeds { is_drawn(old db, db, user, seen.value.id) }
  claim if succeeds {
    (old db).pack(seen.value.id) is some(was)
      and db.pack(seen.value.id) is some(now)
      and now.voiding is not none
      and move_rules.moves_nothing(was, now)
  }

  var opened = access.to_change(db, user, seen.value.id, :trainer)
  as_it_was = packs.summarize(db, opened)
  opened.pack.void(Voiding { at: tx.now, currency: db.currency })
  seen.check_unchanged(as_it_was, message: packs.just_changed)
  draws = copy opened.pack.purchase.draws
  Drawing { pack_id: opened.id, client_id: opened.client_id, draws, is_void: true }.save(
    edit db,
    user,
  )
  pack_mail.tell(edit tx, :voided, edit opened)
  opened.save(edit db)
  prove identical(db.pack(seen.value.id), some(opened.pack))
}

// Whether the only other packs that have changed are those that this one draws on, and each now has
// its transfer, which is struck out just if this one is void.
spec fn is_drawn(before: State, after: State, user: User, pack_id: Text) -> Bool {
  client_id = after.packs.row(pack_id)?.owner else return false
  pack = after.pack(pack_id) else return false
  drawing = Drawing {
    pack_id,
    client_id,
    draws: pack.purchase.draws,
    is_void: pack.voiding is not none,
  }

  identical(after, State { ..before, packs: after.packs })
    and not drawing.draws.has(pack_id)
    and every id: Text {
      id == pack_id or drawing.is_saved_on(id, before, after, user)
    }
}
