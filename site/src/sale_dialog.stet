// The form in which a trainer records a purchase. It offers what was for sale on the chosen day.
import calls
import router
import text_search
import time
import widgets/combobox
import ../../share/money { Amount, Currency, Money }
import ../../share/price_list { Offer }
import ../../src/packs { Summary }
import ../../src/people
import ../../src/prices { PriceHistory }
import ../../src/sales { Sale }
import ./calendar_day { calendar_day }
import ./formats { cash, session_count }
import ./layout { Field, FormDialog }

// `children` has the field `client_id`, which says who the pack is for, and `theirs` has that
// client's packs.
pub view SaleDialog(history: PriceHistory, theirs: List<Summary>, on.close, children: view()) {
  live calendar = calendar_day()
  var chosen_day: time.Date? = @calendar.today
  live offers = offers_on(history, @chosen_day)
  live decision = calls.deciding_on(@offers)
  live owed = theirs.sum(pack => pack.owed)
  live payout_changes = calls.deciding_on(theirs.sum(pack => pack.payout_changes))

  // These follow the form's fields, to work out what to collect.
  var chosen_size = 0
  var typed_paid: Amount? = none
  live list_price = @offers.first_where(it => it.sessions == @chosen_size)?.price

  fn sell(client_id: Text, size: Int, paid: Amount?, from_refunds: Amount?) {
    day = @chosen_day else fail calls.invalid("Enter the day.")
    offer = @offers.first_where(it => it.sessions == size) else fail calls.invalid("Choose a pack.")
    sale = Sale {
      client_id,
      day,
      size: offer.sessions,
      paid: paid else offer.price,
      from_refunds: from_refunds else 0,
    }

    id = await Server.sales.sell(@decision.seen, @payout_changes.seen, sale)
    router.push("/packs/{id}")
  }

  <FormDialog title="Record a purchase" on.close={on.close()}>
    // allow(unchecked-edit): It adds a pack, and none of its fields starts from a saved value.
    <form on.submit={await sell(form)}>
      children()
      <Field
        label="Bought on"
        type="date"
        max="{@calendar.today}"
        value={edit @chosen_day}
        required
      />
      <fieldset name="size" class="choices">
        <legend>"Pack"</legend>
        if @offers.is_empty() { <p class="muted">"You had no prices on that day."</p> }
        for offer in @offers key offer.sessions {
          <label>
            <input
              type="radio"
              name="size"
              value="{offer.sessions}"
              required
              on.change={@chosen_size = offer.sessions}
            />
            "{session_count(offer.sessions)} for {cash(offer.price, history.currency)}"
          </label>
        }
      </fieldset>
      <Field
        label="Amount paid"
        name="paid"
        inputmode="decimal"
        placeholder="The full price"
        value={edit @typed_paid}
      />
      if @owed > 0 {
        <FromRefunds
          key={theirs.first()?.client_id else ""}
          owed={@owed}
          paid={@typed_paid else @list_price}
          currency={history.currency}
        />
      }
      <footer>
        <button type="button" on.click={on.close()}>"Cancel"</button>
        <button class="primary">"Record purchase"</button>
      </footer>
    </form>
  </FormDialog>
}

view FromRefunds(owed: Money, paid: Amount?, currency: Currency) {
  var typed: Amount? = none
  live amount = @typed else 0

  <div class="stack from-refunds">
    <p>"This client is owed " <strong>{cash(owed, currency)}</strong> " in refunds."</p>
    <Field
      label="Put toward this purchase"
      name="from_refunds"
      inputmode="decimal"
      placeholder="None"
      autocomplete="off"
      value={edit @typed}
    />
    <small class="muted">"This counts as part of the amount paid."</small>
    if paid is some(total) and @amount <= min(total, owed) {
      <p role="status">
        "Collect " <strong>{cash(total - @amount, currency)}</strong> " in new money."
      </p>
    }
  </div>
}

// Anyone can join under any name, so each is shown with their confirmed address.
pub view ClientPicker(on.choose: Text?) {
  var typed = ""
  live everyone = Server.people.list()
  live options = @everyone.map(all => {
    all
      .filter(person => person.role is :client and not person.is_disabled)
      .map(person => combobox.Option { value: person.id, label: "{person.name} ({person.email})" })
      .filter(option => text_search.contains(option.label, @typed))
  })

  <div>
    <label>
      "Client"
      <combobox.SearchableSelect
        name="client_id"
        options={@options}
        mode={:auto_highlight}
        placeholder="Type a name"
        required
        on.search={@typed = value}
        on.change={on.choose(@options?.first_where(it => it.label == value)?.value)}
      />
    </label>
  </div>
}

fn offers_on(history: PriceHistory, chosen_day: time.Date?) -> List<Offer> {
  day = chosen_day else return []
  price_list.in_force(history.lists, day)?.offers else []
}
