// The rules about prices and their currency. They don't sort the lists or call `in_force`, so that
// a mistake in one of those isn't in its rule too.
import time
import server/saved_state { Tx }
import ../../share/price_list { PriceList }
import ../pack { Pack }
import ../price_lookup
import ../state { State }
import ./changes { inside, is_by_trainer }

// A list, after the number that it was published under.
pub type Numbered = (Int, PriceList)

pub fn apply(before: State, after: State, edit tx: Tx) {
  State { price_lists, currency, retired_lists, packs, .. } = after
  is_trainer = is_by_trainer(tx)

  kept_published_lists = tx.keeps_rule(
    "only a trainer publishes prices, and nobody rewrites them",
    price_lists.all_changes(before.price_lists, (_, was, _) => is_trainer and was is none),
  )
  proved require kept_published_lists

  kept_list_numbers = tx.keeps_rule(
    "price lists are numbered in the order that they're published",
    price_lists.all_changes(before.price_lists, (number, was, _) => {
      was is not none or before.price_lists.size() <= number < price_lists.size()
    }),
  )
  proved require kept_list_numbers

  kept_currency = tx.keeps_rule(
    "only a trainer changes the currency, and not while there's a pack that isn't void",
    currency == before.currency or (is_trainer and has_only_void_packs(after)),
  )
  proved require kept_currency

  kept_retired_lists = tx.keeps_rule(
    "only a change of currency alters which prices are retired",
    retired_lists == before.retired_lists or currency != before.currency,
  )
  proved require kept_retired_lists

  kept_list_currency = tx.keeps_rule(
    "prices are only used in the currency that they were published in",
    currency == before.currency
      or price_lookup.lists_in_use(after).all(((number, _)) => number >= before.price_lists.size()),
  )
  proved require kept_list_currency

  published = price_lookup.lists_in_use(before)
  kept_day_prices = tx.keeps_rule(
    "a new pack has the prices that were in force on the day it was bought",
    packs.all_new_values(
      before.packs,
      row => inside(row).purchase,
      purchase => is_in_force(published, purchase.day, purchase.prices),
    ),
  )
  proved require kept_day_prices

  kept_sold_prices = tx.keeps_rule(
    "new prices don't reach the day that a pack was bought, unless it's void",
    price_lists.all_new_values(
      before.price_lists,
      prices => prices.starts,
      starts => keeps_sold_prices(after, published, starts),
    ),
  )
  proved require kept_sold_prices
}

// These two read every pack, but only when prices are published.
pub fn keeps_sold_prices(db: State, published: [Numbered], starts: time.Date) -> Bool {
  claim result == every id: Text {
    if db.packs.row(id) is some(row) { spares(published, starts, inside(row)) }
  }

  db.packs.all().values().all(row => spares(published, starts, inside(row)))
}

pub fn has_only_void_packs(db: State) -> Bool {
  claim result == every id: Text {
    if db.packs.row(id) is some(row) { inside(row).voiding is not none }
  }

  db.packs.all().values().all(row => inside(row).voiding is not none)
}

// Of the lists that have started by `day`, the last to start is in force. If several started
// together, it's the last of those to be published.
pub fn is_in_force(published: [Numbered], day: time.Date, prices: PriceList) -> Bool {
  prices.starts <= day and published.any(chosen => {
    chosen.1 == prices
      and published.all(other => other.1.starts > day or not is_newer(other, chosen))
  })
}

pub fn is_newer(a: Numbered, b: Numbered) -> Bool {
  a.1.starts > b.1.starts or (a.1.starts == b.1.starts and a.0 > b.0)
}

// The last list to have started, in a sorted history, is the one that's in force.
pub proof fn sorting_finds_them(
  published: [Numbered],
  sorted: [Numbered],
  history: [PriceList],
  day: time.Date,
) {
  require is_permutation(sorted, published) and history.size == sorted.size
  require every j in 0..sorted.size {
    identical(history[j], sorted[j].1) and every i in 0..j { not is_newer(sorted[i], sorted[j]) }
  }

  claim if price_list.in_force(history, day) is some(prices) { is_in_force(published, day, prices) }
}

// Whether a new list that starts then would be in force on `day`.
pub fn would_reach(published: [Numbered], starts: time.Date, day: time.Date) -> Bool {
  starts <= day and published.all(other => other.1.starts <= starts or other.1.starts > day)
}

pub fn spares(published: [Numbered], starts: time.Date, pack: Pack) -> Bool {
  pack.voiding is not none or not would_reach(published, starts, pack.purchase.day)
}

// A list that reaches a day takes it over, and any other leaves that day's prices as they were.
pub proof fn other_days_keep_their_prices(
  before: [Numbered],
  after: [Numbered],
  added: Numbered,
  day: time.Date,
  prices: PriceList,
) {
  require after == before + [added] and before.all(earlier => earlier.0 < added.0)
  claim if would_reach(before, added.1.starts, day) {
    is_in_force(after, day, prices) == (prices == added.1)
  } else {
    is_in_force(after, day, prices) == is_in_force(before, day, prices)
  }
}
