// Today's prices, which everyone sees, and for a trainer the earlier ones.
import locale
import ../../share/money { Currency }
import ../../share/price_list { Offer, PriceList }
import ../../src/account
import ../../src/prices
import ./formats { cash, session_count }
import ./layout { Shell }

view PricesScreen() at "/prices" in Shell {
  live me = await Server.account.me()
  live current = await Server.prices.current()

  <title>"Prices"</title>
  <header>
    <hgroup>
      <h1>"Prices"</h1>
      if @current.prices is some(list) { <p>"In force since {locale.date(list.starts)}"</p> }
    </hgroup>
    if @me.is_trainer {
      <a class="button primary" href="/prices/new">"Set prices"</a>
    }
  </header>
  if @current.prices is some(list) {
    <ul class="offers">
      for offer in list.offers key offer.sessions {
        <OfferCard offer={offer} list={list} currency={@current.currency}/>
      }
    </ul>
  } else {
    <p class="empty">"There are no prices yet."</p>
  }
  <RefundRules/>
  if @me.is_trainer { <EarlierPrices/> }
}

view OfferCard(offer: Offer, list: PriceList, currency: Currency) {
  <li class="card">
    <h2>{session_count(offer.sessions)}</h2>
    <strong class="figure">{cash(offer.price, currency)}</strong>
    if offer.sessions == 1 {
      <p class="muted">"Pay as you go"</p>
    } else {
      <p class="muted">"{cash(offer.per_session(), currency)} a session"</p>
      <span class="badge success">"Save {cash(list.saving(offer), currency)}"</span>
    }
  </li>
}

view RefundRules() {
  <section>
    <h2>"How a refund works"</h2>
    <ol class="steps">
      <li>
        <strong>"Your prices are locked in"</strong>
        "A pack keeps the prices from the day you bought it."
      </li>
      <li>
        <strong>"You pay the least for what you used"</strong>
        "Those sessions are priced as the cheapest mix of packs and singles that covers them."
      </li>
      <li>
        <strong>"You get the rest back"</strong>
        "A refund never goes below zero, so stopping never costs you extra."
      </li>
    </ol>
  </section>
}

view EarlierPrices() {
  live loaded = Server.prices.history()

  history = @loaded else return

  if history.lists.size > 1 {
    <section>
      <h2>"Earlier prices"</h2>
      <ul class="list earlier-prices">
        for i, list in history.lists.reversed()[1..] key i {
          <li>
            <div>
              "From {locale.date(list.starts)}"
              <small>{in_one_line(list, history.currency)}</small>
            </div>
          </li>
        }
      </ul>
    </section>
  }
}

pub fn in_one_line(list: PriceList, currency: Currency) -> Text {
  list.offers.map(offer => "{offer.sessions} for {cash(offer.price, currency)}").join(" · ")
}
