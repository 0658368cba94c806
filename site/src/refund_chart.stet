// A bar for the refund after each of a pack's sessions, so that no drop comes as a surprise.
import ../../share/price_list { PriceList }
import ../../share/refund
import ../../src/packs { Summary }
import ./formats { cash, session_count }

// More numbers than this wouldn't fit under the bars on a phone.
const max_ticks = 10

pub view RefundChart(pack: Summary, prices: PriceList) {
  live refunds = List.filled_by(pack.size + 1, used => refund.due(prices, pack.paid, used))
  var picked: Int? = none
  live shown = (@picked else pack.used + 1).clamp(0, pack.size)

  <section class="card stack">
    <h2>"Refund after each session"</h2>
    <div class="chart" aria-hidden="true">
      for used, amount in @refunds key used {
        <div
          class.past={used < pack.used}
          class.today={used == pack.used}
          class.shown={used == @shown}
        >
          <span class="bar" style.height="{amount.units * 100 / max(1, pack.paid.units)}%"></span>
          if used % pack.size.ceil_div(max_ticks) == 0 { <small>{used}</small> }
        </div>
      }
    </div>
    <input
      type="range"
      aria-label="Sessions used"
      min="0"
      max="{pack.size}"
      value={@shown}
      on.input={@picked = value}
    />
    <output class="what-if">
      "Stopping after {session_count(@shown)} refunds "
      <strong>{cash(@refunds[@shown], pack.currency)}</strong>
      "."
    </output>
  </section>
}
