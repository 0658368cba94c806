// Finding the prices that have been published.
import time
import ../share/price_list { PriceList }
import ./rules/price_rules { Numbered }
import ./state { State }

// The lists that are shown, and at which a pack can be sold.
pub fn lists_in_use(db: State) -> List<Numbered> {
  db.price_lists.all().to_list().filter(((number, _)) => number >= db.retired_lists)
}

// Of two lists that start on one day, the newer comes last.
pub fn history(db: State) -> List<PriceList> { numbered_history(db).map(it => it.1) }

fn numbered_history(db: State) -> List<Numbered> {
  claim is_permutation(result, lists_in_use(db))
  claim every j in 0..result.size {
    every i in 0..j { not price_rules.is_newer(result[i], result[j]) }
  }

  lists_in_use(db).sorted_by(((number, prices)) => (prices.starts, number))
}

pub fn prices_on(db: State, day: time.Date) -> PriceList? {
  spec published = lists_in_use(db)
  claim (result is none) == every (_, prices) in published { prices.starts > day }
  claim if result is some(prices) { price_rules.is_in_force(published, day, prices) }

  proof price_rules.sorting_finds_them(published, numbered_history(db), history(db), day)
  price_list.in_force(history(db), day)
}
