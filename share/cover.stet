// The cheapest mix of packs and singles that covers a number of sessions.
//
// Taking the largest pack that fits isn't enough. Two 4-packs can beat a 5-pack and three singles,
// and a 5-pack with a session to spare can beat four singles.
import ./money { Money }
import ./price_list { Offer, PriceList, max_pack_size }

pub type SessionCount = Int where 0 <= it <= max_pack_size

// No cheapest mix costs more than 100 sessions do at the highest price.
pub type Cost = Money where 0 <= it <= 100_000_000

pub fn cost(mix: [Offer]) -> Cost {
  claim result.units == cents(mix)

  var total: Cost = 0
  for at, offer in mix {
    invariant total.units <= at * 100_000_000

    total = Cost.of(total + offer.price) else panic("a mix has at most 100 offers")
  }

  total
}

// The claims add up a mix for themselves, so that they don't rely on `cost`.
pub spec fn cents(mix: [Offer]) -> Int { mix.sum(offer => offer.price.units) }

// A mix covers some sessions if all of it is for sale, and it holds at least that many.
pub spec fn covers(mix: [Offer], prices: PriceList, sessions: Int) -> Bool {
  (every offer in mix { prices.offers.has(offer) })
    and mix.sum(offer => Int(offer.sessions)) >= sessions
}

pub fn cheapest(prices: PriceList, sessions: SessionCount) -> List<Offer> {
  claim never panics
  claim covers(result, prices, sessions) and result.size <= sessions
  claim every other: List<Offer> {
    if covers(other, prices, sessions) { cents(result) <= cents(other) }
  }

  // best[n] is the cheapest mix for n sessions: one offer, and the cheapest mix for what it leaves.
  var best: List<List<Offer>> = [[]]
  for needed in 1..=sessions {
    invariant best.size == needed and best[0].is_empty()
    invariant every n in 0..needed { covers(best[n], prices, n) and best[n].size <= n }
    invariant every n in 1..needed { has_no_shortcut(best, prices, n) }

    last = prices.offers.min_by(offer => offer.price + cost(best[max(0, needed - offer.sessions)]))
      else panic("every price list has a single session")
    best.push(best[max(0, needed - last.sessions)] + [last])
  }

  prove every other: List<Offer> {
    if covers(other, prices, sessions) { cents(best[sessions]) <= cents(other) }
  } by {
    none_is_cheaper(best, prices, sessions, other)
  }

  best[sessions]
}

spec fn has_no_shortcut(best: [List<Offer>], prices: PriceList, n: Int) -> Bool {
  every offer in prices.offers {
    cents(best[n]) <= offer.price.units + cents(best[max(0, n - offer.sessions)])
  }
}

// This goes by induction on the other mix, taking off its last offer.
proof fn none_is_cheaper(best: [List<Offer>], prices: PriceList, n: Int, other: [Offer]) {
  require 0 <= n < best.size and best[0].is_empty()
  require every i in 1..best.size { has_no_shortcut(best, prices, i) }
  claim if covers(other, prices, n) { cents(best[n]) <= cents(other) }

  if other.last() is some(last) {
    none_is_cheaper(best, prices, max(0, n - last.sessions), other[..other.size - 1])
  }
}
