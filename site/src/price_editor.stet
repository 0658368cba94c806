// The form in which a trainer publishes new prices.
import calls
import editing { Draft }
import icons { Icon }
import router
import time
import ../../share/money { Currency, Price }
import ../../share/price_list { Offer, PriceList, max_offers, max_pack_size }
import ../../src/prices
import ./calendar_day { calendar_day }
import ./formats { cash }
import ./layout { Field, Shell }

type BulkSize = Int where 2 <= it <= max_pack_size, "A pack holds 2 to 100 sessions."

data PackRow { key id: Int, sessions: BulkSize, price: Price }
data PriceForm { single: Price, packs: List<PackRow>, starts: time.Date, currency: Currency }

view PriceEditor() at "/prices/new" in Shell {
  live history = await Server.prices.history()
  live decision = calls.deciding_on(@history.published)
  live calendar = calendar_day()
  var opened_on = @calendar.today
  var draft = Draft<PriceForm>.blank().preset((edit new) => {
    new.starts.set(@opened_on)
    new.currency.set(@history.currency)
    if @history.lists.last() is some(current) { start_from(edit new, current) }
  })

  fn publish(entered: PriceForm) {
    await Server.prices.publish(@decision.seen, entered.offers(), entered.starts, entered.currency)
    router.push("/prices")
  }

  <title>"Set prices"</title>
  <hgroup>
    <h1>"Set prices"</h1>
    <p>"Packs that you've already sold keep their prices."</p>
  </hgroup>
  <form class="card price-form" edits={edit @draft} key={1} on.submit={await publish(form)}>
    <div class="pair">
      <Field label="Single session" inputmode="decimal" value={edit @draft.single} required/>
      <label>
        "Currency"
        <select value={edit @draft.currency}>
          for currency in Currency.all { <option value={currency.name}>{currency.title}</option> }
        </select>
      </label>
    </div>
    if not @history.lists.is_empty() and @draft.currency.value() != @history.currency {
      <p class="alert warning">
        "This replaces all of your prices in {@history.currency.title}, whatever their dates."
      </p>
    }
    <PackRows draft={edit @draft} currency={@draft.currency.value() else @history.currency}/>
    <label>
      "In force from"
      <input type="date" max="{@calendar.today}" value={edit @draft.starts} required/>
      <small>
        "To bring in a pack that you sold earlier, first add the prices that you had then."
      </small>
    </label>
    <footer>
      <button type="button" on.click={router.push("/prices")}>"Cancel"</button>
      <button class="primary">"Publish prices"</button>
    </footer>
  </form>
}

view PackRows(edit draft: Draft<PriceForm>, currency: Currency) {
  <fieldset class="stack">
    <legend>"Packs"</legend>
    for i, row in @draft.packs {
      <div class="pack-row">
        <Field
          label="Sessions"
          aria-label="Sessions in pack {i + 1}"
          inputmode="numeric"
          value={edit @draft.packs[i].sessions}
        />
        <Field
          label="Price"
          aria-label="Price of pack {i + 1}"
          inputmode="decimal"
          value={edit @draft.packs[i].price}
        />
        <output class="muted">
          if row.value() is some(pack) { "{cash(pack.offer().per_session(), currency)} each" }
        </output>
        <button
          type="button"
          class="ghost icon"
          aria-label="Remove pack {i + 1}"
          on.click={_ = @draft.packs.remove(i)}
        >
          <Icon name={icons.x}/>
        </button>
      </div>
    }
    if @draft.packs.size < max_offers - 1 {
      <button type="button" on.click={@draft.packs.add().id.set(Random.below(1 << 50))}>
        <Icon name={icons.plus}/>
        "Add a pack"
      </button>
    }
  </fieldset>
}

fn start_from(edit draft: Draft<PriceForm>, current: PriceList) {
  draft.single.set(current.offers[0].price)
  draft.packs.set(current.offers[1..].map(offer => PackRow {
    id: offer.sessions,
    sessions: offer.sessions,
    price: offer.price,
  }))
}

fn PackRow.offer(self) -> Offer { Offer { sessions: @sessions, price: @price } }

fn PriceForm.offers(self) -> List<Offer> {
  [Offer { sessions: 1, price: @single }] + @packs.map(row => row.offer())
}
