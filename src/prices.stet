// The trainer's prices. A change adds a list, and leaves the earlier ones as they were.
import calls { Seen }
import time
import zone
import server/backend { Now, Staff, User }
import ../share/money { Currency }
import ../share/price_list { Offer, PriceList, max_offers }
import ./access
import ./dates
import ./price_lookup
import ./rules/price_rules { Numbered }
import ./state { State }

// `prices` is none until the trainer has published some.
pub data CurrentPrices { prices: PriceList?, currency: Currency }

// The lists are oldest first. `published` also counts those that were retired.
pub data PriceHistory { lists: List<PriceList>, published: Int, currency: Currency }

export query current(user: User, db: State) -> CurrentPrices {
  CurrentPrices { prices: access.current_prices(db, user), currency: db.currency }
}

export query history(_: Staff, db: State) -> PriceHistory {
  PriceHistory {
    lists: price_lookup.history(db),
    published: db.price_lists.size(),
    currency: db.currency,
  }
}

// `list_count` is how many lists the trainer knew of, so that she can't replace one unseen.
export mutation publish(
  staff: Staff,
  edit db: State,
  now: Now,
  list_count: Seen<Int>,
  offers: List<Offer>,
  starts: time.Date,
  currency: Currency,
) {
  claim if succeeds {
    db.price_lists.row(list_count.value) is some(saved)
      and saved.starts == starts
      and is_permutation(saved.offers, offers)
      and db.currency == currency
  }

  list_count.check_unchanged(db.price_lists.size())
  by_size = offers.sorted_by(offer => offer.sessions)
  check_offers(by_size)
  dates.check_not_future(starts, now, "starts")
  check_keeps_history(db, User.of_staff(staff), starts, currency)

  if currency != db.currency { db.retired_lists = db.price_lists.size() }
  db.currency = currency
  db.price_lists.insert(db.price_lists.size(), PriceList { starts, offers: by_size })
}

fn check_offers(by_size: [Offer]) {
  // A list is accepted just if it has a single session, and up to seven packs that step up from it.
  claim succeeds
    == (1 <= by_size.size <= 8 and by_size[0].sessions == 1 and price_list.all_step_up(by_size))

  if by_size.first()?.sessions != 1 { fail calls.invalid("Give a price for a single session.") }
  if by_size.size > max_offers {
    fail calls.invalid("You can sell up to {max_offers - 1} packs.")
  }

  (smaller, larger) = price_list.first_misfit(by_size) else return
  if smaller.sessions == larger.sessions {
    fail calls.invalid("There are two prices for the {larger.name()}.")
  }

  need = if larger.price <= smaller.price { "more in total" } else { "less per session" }
  fail calls.invalid("The {larger.name()} has to cost {need} than the {smaller.name()}.")
}

fn check_keeps_history(db: State, user: User, starts: time.Date, currency: Currency) {
  claim succeeds
    == (access.is_trainer(user)
      and price_rules.keeps_sold_prices(db, price_lookup.lists_in_use(db), starts)
      and (currency == db.currency or price_rules.has_only_void_packs(db)))

  // Anyone else would be checked against only their own packs.
  if not access.is_trainer(user) { fail calls.forbidden("Only a trainer can set prices.") }

  sale_days = access.visible_packs(db, user)
    .filter(it => it.pack.voiding is none)
    .map(it => it.pack.purchase.day)
  if currency != db.currency and not sale_days.is_empty() {
    fail calls.invalid("The currency can't change now that you've sold a pack.", field: "currency")
  }

  last = last_in_the_way(price_lookup.lists_in_use(db), starts, sale_days) else return
  shown = zone.format("%b %-d, %Y", last.start_of_day())
  fail calls.invalid(
    "These prices would be in force on {shown}, when a pack was bought. They can start after that day.",
    field: "starts",
  )
}

// The last of `days` on which prices that start then would be in force.
fn last_in_the_way(published: [Numbered], starts: time.Date, days: [time.Date]) -> time.Date? {
  claim (result is none)
    == every day in days { not price_rules.would_reach(published, starts, day) }
  claim if result is some(last) {
    days.has(last) and price_rules.would_reach(published, starts, last) and every day in days {
      day <= last or not price_rules.would_reach(published, starts, day)
    }
  }

  // They would last until the next ones start.
  ends = published.map(it => it.1.starts).filter(it => it > starts).min()
  days.filter(day => starts <= day and not (ends is some(end) and end <= day)).max()
}
