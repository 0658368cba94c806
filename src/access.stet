// Who may see and do what. Queries and mutations get their rows from these functions, and don't
// test the user themselves.
import server/backend { User }
import ../share/price_list { PriceList }
import ./roles { Role }
import ./state { State }

pub fn is_trainer(user: User) -> Bool { user.role >= Role.trainer.rank() }

// Everyone who is signed in may see today's prices.
pub fn current_prices(db: State, _user: User) -> PriceList? { db.price_history().last() }
