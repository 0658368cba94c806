// Money and counts, as the reader writes them.
import locale
import ../../share/money { Currency, Money }

// A whole amount is written without its cents.
pub fn cash(amount: Money, currency: Currency) -> Text {
  locale.money(amount, currency.code, decimals: if amount.units % 100 == 0 { 0 } else { 2 })
}

pub fn session_count(count: Int) -> Text { count.with_noun("session", "sessions") }
