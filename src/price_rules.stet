// Which prices a pack has to have. State.rules applies this to every write. It doesn't sort the
// lists or call `in_force`, so that a mistake in one of those isn't in its rule too.
import time
import ../share/price_list { PriceList }

// A list, after the number that it was published under.
pub type Numbered = (Int, PriceList)

// Of the lists that have started by `day`, the last to start is in force. If several started
// together, it's the last of those to be published.
pub fn is_in_force(published: [Numbered], day: time.Date, prices: PriceList) -> Bool {
  prices.starts <= day and published.any(chosen => {
    chosen.1 == prices
      and published.all(other => other.1.starts > day or not is_newer(other, chosen))
  })
}

pub fn is_newer(a: Numbered, b: Numbered) -> Bool {
  a.1.starts > b.1.starts or (a.1.starts == b.1.starts and a.0 > b.0)
}
