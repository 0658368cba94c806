// Which prices a pack has to have. State.rules applies these to every write. They don't sort the
// lists or call `in_force`, so that a mistake in one of those isn't in its rule too.
import time
import ../share/price_list { PriceList }
import ./pack { Purchase }

// A list, after the number that it was published under.
pub type Numbered = (Int, PriceList)

// Of the lists that have started by `day`, the last to start is in force. If several started
// together, it's the last of those to be published.
pub fn is_in_force(published: [Numbered], day: time.Date, prices: PriceList) -> Bool {
  prices.starts <= day and published.any(chosen => {
    chosen.1 == prices
      and published.all(other => other.1.starts > day or not is_newer(other, chosen))
  })
}

pub fn is_newer(a: Numbered, b: Numbered) -> Bool {
  a.1.starts > b.1.starts or (a.1.starts == b.1.starts and a.0 > b.0)
}

// The last list to have started, in a sorted history, is the one that's in force.
pub proof fn sorting_finds_them(
  published: [Numbered],
  sorted: [Numbered],
  history: [PriceList],
  day: time.Date,
) {
  require is_permutation(sorted, published) and history.size == sorted.size
  require every j in 0..sorted.size {
    identical(history[j], sorted[j].1) and every i in 0..j { not is_newer(sorted[i], sorted[j]) }
  }

  claim if price_list.in_force(history, day) is some(prices) { is_in_force(published, day, prices) }
}

// Whether a new list that starts then would have replaced a purchase's prices before its day.
pub fn is_backdated_past(starts: time.Date, purchase: Purchase) -> Bool {
  starts >= purchase.prices.starts and starts < purchase.day
}

// The rule against backdating refuses just the lists that would leave a pack with prices that
// weren't in force when it was bought. It allows one that starts that very day (see NOTES.md).
pub proof fn sold_prices_stay_in_force(
  before: [Numbered],
  after: [Numbered],
  added: Numbered,
  purchase: Purchase,
) {
  require after == before + [added] and before.all(earlier => earlier.0 < added.0)
  require is_in_force(before, purchase.day, purchase.prices)
  require added.1.starts != purchase.day and added.1 != purchase.prices
  claim is_in_force(after, purchase.day, purchase.prices)
    != is_backdated_past(added.1.starts, purchase)
}
