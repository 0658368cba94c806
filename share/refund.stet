// What a client gets back by stopping.
import ./cover { SessionCount, cents, covers }
import ./money { Amount, Money }
import ./price_list { Offer, PriceList }

pub fn due(prices: PriceList, paid: Amount, used: SessionCount) -> Money {
  claim never panics

  // The refund is what some covering mix leaves, and no other would leave more.
  claim any mix: List<Offer> {
    covers(mix, prices, used) and result.units == max(0, paid.units - cents(mix))
  }

  claim every mix: List<Offer> {
    if covers(mix, prices, used) { result.units >= paid.units - cents(mix) }
  }

  // The client never owes for stopping, and the trainer never gives back more than she took.
  claim 0 <= result <= paid
  claim (result == paid) == (used == 0 or paid == 0)

  charge = cover.cost(cover.cheapest(prices, used))
  if charge < paid { paid - charge } else { 0 }
}

pub proof fn more_sessions_never_refund_more(
  prices: PriceList,
  paid: Amount,
  fewer: SessionCount,
  more: SessionCount,
) {
  claim if fewer <= more { due(prices, paid, more) <= due(prices, paid, fewer) }
}

pub proof fn never_worse_than_singles(prices: PriceList, paid: Amount, used: SessionCount) {
  claim paid.units - due(prices, paid, used).units <= used * prices.offers[0].price.units

  spec singles = List.filled(used, prices.offers[0])
  prove covers(singles, prices, used) and cents(singles) == used * prices.offers[0].price.units
}
