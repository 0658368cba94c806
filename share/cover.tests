import ./sample_prices { day, offer, usual_prices }

fn sizes(prices: PriceList, sessions: SessionCount) -> List<Int> {
  cheapest(prices, sessions).map(it => Int(it.sessions)).sorted()
}

test "used sessions are priced as packs and singles" {
  expect sizes(usual_prices(), 0).is_empty()
  expect sizes(usual_prices(), 4) == [1, 1, 1, 1]
  expect sizes(usual_prices(), 7) == [1, 1, 5]
  expect sizes(usual_prices(), 16) == [1, 5, 10]
}

test "a pack with sessions to spare is used if it's cheaper" {
  expect sizes(usual_prices(), 9) == [10]  // A 5-pack and four singles would be 510.
  expect sizes(usual_prices(), 17) == [20]
}

test "two smaller packs can beat the largest that fits" {
  offers: List<Offer> = [offer(1, 60), offer(4, 200), offer(5, 245)]
  expect sizes(PriceList { starts: day("2027-01-01"), offers }, 8) == [4, 4]
}

test "on a tie, singles are shown and not a pack with sessions to spare" {
  offers: List<Offer> = [offer(1, 60), offer(5, 240)]
  expect sizes(PriceList { starts: day("2027-01-01"), offers }, 4) == [1, 1, 1, 1]
}

// Tries every quantity of every offer.
fn least_cents(offers: [Offer], sessions: Int) -> Int? {
  if sessions <= 0 { return 0 }
  first = try offers.first()
  var totals = List<Int>()
  for quantity in 0..=sessions.ceil_div(first.sessions) {
    rest = least_cents(offers[1..], sessions - quantity * first.sessions) else continue
    totals.push(quantity * first.price.units + rest)
  }

  totals.min()
}

// Each step makes a larger pack, at any price that a price list allows.
fn drawn_prices(steps: [(u8, u16)]) -> PriceList {
  var offers: List<Offer> = [offer(1, 60)], size = 1, cents = 6_000
  for (growth, extra) in steps {
    larger = size + 1 + Int(growth) % 6
    most = (cents * larger - 1) / size
    cents = most - Int(extra) % (most - cents)
    size = larger
    offers.push(offer(size, Money.units(cents)))
  }

  PriceList { starts: day("2027-01-01"), offers }
}

test "it costs the same as trying every mix" (steps: [(u8, u16); 3], drawn: u8) {
  (prices, sessions) = (drawn_prices(steps), Int(drawn) % 25)
  expect least_cents(prices.offers, sessions) == cost(cheapest(prices, sessions)).units
}
