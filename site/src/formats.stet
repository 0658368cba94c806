// Money and dates, as the reader writes them.
import locale
import time
import ../../share/money { Currency, Money }

// A whole amount is written without its cents.
pub fn cash(amount: Money, currency: Currency) -> Text {
  locale.money(amount, currency.code, decimals: if amount.units % 100 == 0 { 0 } else { 2 })
}

pub fn today() -> time.Date { locale.local_date(Clock.now()) else time.date(Clock.now()) }

pub fn session_count(count: Int) -> Text { count.with_noun("session", "sessions") }
