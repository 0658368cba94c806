// Recording a purchase, and voiding one that was a mistake.
import calls { Seen }
import time
import server/backend { Tx, User }
import server/private_rows { Private }
import ../share/money { Amount }
import ../share/price_list { Offer, PackSize }
import ./access
import ./account
import ./dates
import ./pack { Pack, Purchase, Voiding }
import ./pack_mail
import ./packs { Summary }
import ./state { State }

pub data Sale { client_id: Text, day: time.Date, size: PackSize, paid: Amount }

// `offers` is what the trainer was shown for that day. This returns the new pack's id.
export mutation sell(
  user: User,
  edit db: State,
  edit tx: Tx,
  offers: Seen<List<Offer>>,
  sale: Sale,
) -> Text {
  // Every refund starts from what's saved here.
  claim if succeeds {
    db.packs.row(result)?.owner == sale.client_id
      and db.pack(result)?.purchase is some(saved)
      and (saved.day, saved.size, saved.paid) == (sale.day, sale.size, sale.paid)
      and saved.prices.offers.any(it => it.sessions == saved.size and saved.paid <= it.price)
  }

  Sale { client_id, day, size, paid } = sale
  access.check_may_sell(db, user, client_id)
  if account.is_disabled(tx, client_id) { fail account.disabled("couldn't see a purchase") }
  dates.check_not_future(day, tx.now, "day")
  prices = db.prices_on(day) else fail calls.invalid("You had no prices on that day.", field: "day")
  offers.check_unchanged(
    prices.offers,
    message: "The prices have changed. Check them and try again.",
  )

  offer = prices.offers.first_where(it => it.sessions == size)
    else fail calls.invalid("That pack wasn't for sale on that day.", field: "size")
  if paid > offer.price {
    fail calls.invalid("That's more than the pack's price.", field: "paid")
  }

  id = tx.new_id()
  db.packs.insert(id, Private(client_id, Pack(Purchase { day, size, paid, prices })))
  id
}

export mutation void(user: User, edit db: State, edit tx: Tx, seen: Seen<Summary>) {
  claim if succeeds { access.is_fair_edit(old db, db, user, seen.value.id, old tx) }
  claim if succeeds { db.pack(seen.value.id)?.voiding is not none }

  var opened = access.to_change(db, user, seen.value.id, :trainer)
  as_it_was = packs.summarize(db, opened)
  opened.pack.void(Voiding { at: tx.now, currency: db.currency })
  seen.check_unchanged(as_it_was, message: packs.just_changed)
  pack_mail.tell(edit tx, :voided, edit opened)
  opened.save(edit db)
  prove identical(db.pack(seen.value.id), some(opened.pack))
}
