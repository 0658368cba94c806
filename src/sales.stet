// Recording a purchase, and voiding one that was a mistake.
import calls { Seen }
import time
import server/backend { Tx, User }
import server/private_rows { Private }
import ../share/money { Amount }
import ../share/price_list { Offer, PackSize }
import ./access
import ./account
import ./dates
import ./pack { Pack, Purchase, Voiding }
import ./pack_mail
import ./packs { Summary }
import ./state { State }
import ./transfers

// `from_refunds` is the part of `paid` that comes out of what the client is owed.
pub data Sale {
  client_id: Text,
  day: time.Date,
  size: PackSize,
  paid: Amount,
  from_refunds: Amount = 0,
}

// `offers` is what the trainer was shown for that day, and `movements` is for `transfers.plan`.
// This returns the new pack's id.
export mutation sell(
  user: User,
  edit db: State,
  edit tx: Tx,
  offers: Seen<List<Offer>>,
  movements: Seen<Int>,
  sale: Sale,
) -> Text {
  // Every refund starts from what's saved here.
  claim if succeeds {
    db.packs.row(result)?.owner == sale.client_id
      and db.pack(result)?.purchase is some(saved)
      and (saved.day, saved.size, saved.paid) == (sale.day, sale.size, sale.paid)
      and saved.prices.offers.any(it => it.sessions == saved.size and saved.paid <= it.price)
  }

  Sale { client_id, day, size, paid, from_refunds } = sale
  access.check_may_sell(db, user, client_id)
  if account.is_disabled(tx, client_id) { fail account.disabled("couldn't see a purchase") }
  dates.check_not_future(day, tx.now, "day")
  prices = db.prices_on(day) else fail calls.invalid("You had no prices on that day.", field: "day")
  offers.check_unchanged(
    prices.offers,
    message: "The prices have changed. Check them and try again.",
  )

  offer = prices.offers.first_where(it => it.sessions == size)
    else fail calls.invalid("That pack wasn't for sale on that day.", field: "size")
  if paid > offer.price {
    fail calls.invalid("That's more than the pack's price.", field: "paid")
  }

  if from_refunds > paid {
    fail calls.invalid("That's more than the amount paid.", field: "from_refunds")
  }

  draws = transfers.plan(access.packs_of(db, user, client_id), movements, from_refunds)
  id = tx.new_id()
  transfers.save(edit db, user, id, draws, false)
  db.packs.insert(id, Private(client_id, Pack(Purchase { day, size, paid, prices, draws })))
  id
}

export mutation void(user: User, edit db: State, edit tx: Tx, seen: Seen<Summary>) {
  claim if succeeds { access.is_fair_edit(old db, db, user, seen.value.id, old tx) }
  claim if succeeds { db.pack(seen.value.id)?.voiding is not none }

  var opened = access.to_change(db, user, seen.value.id, :trainer)
  as_it_was = packs.summarize(db, opened)
  opened.pack.void(Voiding { at: tx.now, currency: db.currency })
  seen.check_unchanged(as_it_was, message: packs.just_changed)
  transfers.save(edit db, user, opened.id, opened.pack.purchase.draws, true)
  pack_mail.tell(edit tx, :voided, edit opened)
  opened.save(edit db)
  prove identical(db.pack(seen.value.id), some(opened.pack))
}
