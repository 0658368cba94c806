// The trainer's prices.
import server/backend { User }
import ../share/money { Currency }
import ../share/price_list { PriceList }
import ./access
import ./state { State }

// `prices` is none until the trainer has published some.
pub data CurrentPrices { prices: PriceList?, currency: Currency }

export query current(user: User, db: State) -> CurrentPrices {
  CurrentPrices { prices: access.current_prices(db, user), currency: db.currency }
}
