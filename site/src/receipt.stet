// How a pack's refund adds up, line by line.
import locale
import ../../share/cover
import ../../share/price_list { PriceList }
import ../../share/refund
import ../../src/packs { Summary }
import ./formats { cash, session_count }

pub view Receipt(pack: Summary, prices: PriceList) {
  live mix = cover.cheapest(prices, pack.used)
  live currency = pack.currency

  <section class="card stack">
    <h2>"How the refund adds up"</h2>
    <dl class="receipt">
      <div><dt>"Paid"</dt><dd>{cash(pack.paid, @currency)}</dd></div>
      for offer in prices.offers.reversed() if @mix.has(offer) key offer.sessions {
        quantity = @mix.count(it => it == offer)
        <div>
          <dt>"{quantity} × {offer.name()} at {cash(offer.price, @currency)}"</dt>
          <dd>"−{cash(offer.price * quantity, @currency)}"</dd>
        </div>
      }
      if cover.cost(@mix) > pack.paid {
        <div>
          <dt>"Not charged, as a refund stops at zero"</dt>
          <dd>"+{cash(cover.cost(@mix) - pack.paid, @currency)}"</dd>
        </div>
      }
      <div class="total"><dt>"Refund"</dt><dd>{cash(pack.refund, @currency)}</dd></div>
    </dl>
    <p class="muted">{explain(pack.used, @mix.sum(offer => Int(offer.sessions)))}</p>
    if pack.questioned > 0 { <QuestionNote pack={pack} prices={prices}/> }
    <div class="locked-prices">
      <small class="muted">"Prices locked in on {locale.date(pack.bought)}"</small>
      for offer in prices.offers key offer.sessions {
        <span class="badge">"{offer.sessions} for {cash(offer.price, @currency)}"</span>
      }
    </div>
  </section>
}

fn explain(used: Int, covered: Int) -> Text {
  if used == 0 { return "No sessions have been used, so it all comes back." }
  cheapest = "That's the cheapest way to cover the {session_count(used)} used"
  if covered > used { "{cheapest}, even with {covered - used} to spare." } else { "{cheapest}." }
}

view QuestionNote(pack: Summary, prices: PriceList) {
  without = cash(refund.due(prices, pack.paid, pack.used - pack.questioned), pack.currency)
  questioned = pack.questioned.with_noun("questioned session", "questioned sessions")

  <p class="alert warning">"Without the {questioned}, the refund would be {without}."</p>
}
