// The prices that tests work with.
import time
import ./money { Price }
import ./price_list { Offer, PackSize, PriceList }

pub fn day(text: Str) -> time.Date { time.Date.parse(text) else panic("that isn't a date") }

pub fn offer(sessions: PackSize, price: Price) -> Offer { Offer { sessions, price } }

// A session costs 60 by itself, 54 in a 5-pack, 48 in a 10-pack and 42 in a 20-pack.
pub fn usual_offers() -> List<Offer> {
  [offer(1, 60), offer(5, 270), offer(10, 480), offer(20, 840)]
}

pub fn usual_prices(starts: Str = "2027-01-01") -> PriceList {
  PriceList { starts: day(starts), offers: usual_offers() }
}
