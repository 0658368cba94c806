// What the trainer sells, and which of her prices were in force on a given day.
import json { Json }
import time
import ./money { Money, Price }

pub const max_pack_size = 100
pub const max_offers = 8

pub type PackSize = Int where 1 <= it <= max_pack_size, "A pack holds up to 100 sessions."

// A pack that's for sale. A single session is an offer of one.
pub data Offer { sessions: PackSize, price: Price }

pub fn Offer.name(self) -> Text {
  if @sessions == 1 { "single session" } else { "{@sessions}-pack" }
}

// This is rounded, so it's only for showing. No refund uses it.
pub fn Offer.per_session(self) -> Money { @price.div(@sessions, :half_up) }

// The offers go from the single session up to the largest pack.
pub data PriceList { starts: time.Date, offers: List<Offer> }
  where 1 <= offers.size <= max_offers and offers[0].sessions == 1 and first_misfit(offers) is none

// Prices are no secret, so the page is sent them as they're saved.
pub PriceList is Json

// How much less an offer costs than as many singles.
pub fn PriceList.saving(self, offer: Offer) -> Money {
  @offers[0].price * offer.sessions - offer.price
}

// The larger pack has more sessions, and costs more in total but less per session.
spec fn steps_up(smaller: Offer, larger: Offer) -> Bool {
  larger.sessions > smaller.sessions
    and larger.price.units > smaller.price.units
    and larger.price.units * smaller.sessions < smaller.price.units * larger.sessions
}

pub spec fn all_step_up(offers: [Offer]) -> Bool {
  every i in 1..offers.size { steps_up(offers[i - 1], offers[i]) }
}

// Nobody pays more per session for buying more, whichever two packs they compare.
pub proof fn larger_packs_cost_less_per_session(prices: PriceList, a: Size, b: Size) {
  require a < prices.offers.size and b < prices.offers.size
  claim if prices.offers[a].sessions < prices.offers[b].sessions {
    steps_up(prices.offers[a], prices.offers[b])
  }

  claim if prices.offers[a].sessions == prices.offers[b].sessions { a == b }

  if a != b { steps_add_up(prices.offers, min(a, b), max(a, b)) }
}

proof fn steps_add_up(offers: [Offer], from: Int, to: Int) {
  require all_step_up(offers) and 0 <= from < to < offers.size
  claim steps_up(offers[from], offers[to])

  if from < to - 1 { steps_add_up(offers, from, to - 1) }
}

// Finds the first offer that isn't a bulk discount on the one before it, and returns them both.
pub fn first_misfit(offers: [Offer]) -> (Offer, Offer)? {
  claim (result is none) == all_step_up(offers)
  claim if result is some((smaller, larger)) {
    not steps_up(smaller, larger) and any i in 1..offers.size {
      offers[i - 1] == smaller and offers[i] == larger and all_step_up(offers[..i])
    }
  }

  for i in 1..offers.size {
    if not is_bulk_discount(offers[i - 1], offers[i]) { return (offers[i - 1], offers[i]) }
  }

  none
}

// The prices per session are compared by multiplying across, so that nothing is rounded.
fn is_bulk_discount(smaller: Offer, larger: Offer) -> Bool {
  smaller.sessions < larger.sessions
    and smaller.price < larger.price
    and larger.price * smaller.sessions < smaller.price * larger.sessions
}

// `history` is in the order that the lists start.
pub fn in_force(history: [PriceList], day: time.Date) -> PriceList? {
  claim (result is none) == every prices in history { prices.starts > day }
  claim if result is some(found) {
    found.starts <= day and any i in 0..history.size {
      history[i] == found and every later in i + 1..history.size { history[later].starts > day }
    }
  }

  history.last_where(prices => prices.starts <= day)
}
