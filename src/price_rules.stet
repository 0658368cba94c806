// Which prices a pack has to have. State.rules applies these to every write. They don't sort the
// lists or call `in_force`, so that a mistake in one of those isn't in its rule too.
import time
import ../share/price_list { PriceList }
import ./pack { Pack }

// A list, after the number that it was published under.
pub type Numbered = (Int, PriceList)

// Of the lists that have started by `day`, the last to start is in force. If several started
// together, it's the last of those to be published.
pub fn is_in_force(published: [Numbered], day: time.Date, prices: PriceList) -> Bool {
  prices.starts <= day and published.any(chosen => {
    chosen.1 == prices
      and published.all(other => other.1.starts > day or not is_newer(other, chosen))
  })
}

pub fn is_newer(a: Numbered, b: Numbered) -> Bool {
  a.1.starts > b.1.starts or (a.1.starts == b.1.starts and a.0 > b.0)
}

// The last list to have started, in a sorted history, is the one that's in force.
pub proof fn sorting_finds_them(
  published: [Numbered],
  sorted: [Numbered],
  history: [PriceList],
  day: time.Date,
) {
  require is_permutation(sorted, published) and history.size == sorted.size
  require every j in 0..sorted.size {
    identical(history[j], sorted[j].1) and every i in 0..j { not is_newer(sorted[i], sorted[j]) }
  }

  claim if price_list.in_force(history, day) is some(prices) { is_in_force(published, day, prices) }
}

// Whether a new list that starts then would be in force on `day`.
pub fn would_reach(published: [Numbered], starts: time.Date, day: time.Date) -> Bool {
  starts <= day and published.all(other => other.1.starts <= starts or other.1.starts > day)
}

pub fn spares(published: [Numbered], starts: time.Date, pack: Pack) -> Bool {
  pack.voiding is not none or not would_reach(published, starts, pack.purchase.day)
}

// A list that reaches a day takes it over, and any other leaves that day's prices as they were.
pub proof fn other_days_keep_their_prices(
  before: [Numbered],
  after: [Numbered],
  added: Numbered,
  day: time.Date,
  prices: PriceList,
) {
  require after == before + [added] and before.all(earlier => earlier.0 < added.0)
  claim if would_reach(before, added.1.starts, day) {
    is_in_force(after, day, prices) == (prices == added.1)
  } else {
    is_in_force(after, day, prices) == is_in_force(before, day, prices)
  }
}
