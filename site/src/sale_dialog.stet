// The form in which a trainer records a purchase. It offers what was for sale on the chosen day.
import calls
import router
import text_search
import time
import widgets/combobox
import ../../share/money { Amount }
import ../../share/price_list { Offer }
import ../../src/people
import ../../src/prices { PriceHistory }
import ../../src/sales { Sale }
import ./calendar_day { calendar_day }
import ./formats { cash, session_count }
import ./layout { Field, FormDialog }

// `children` has the field `client_id`, which says who the pack is for.
pub view SaleDialog(history: PriceHistory, on.close, children: view()) {
  live calendar = calendar_day()
  var chosen_day: time.Date? = @calendar.today
  live offers = offers_on(history, @chosen_day)
  live decision = calls.deciding_on(@offers)

  fn sell(client_id: Text, size: Int, paid: Amount?) {
    day = @chosen_day else fail calls.invalid("Enter the day.")
    offer = @offers.first_where(it => it.sessions == size) else fail calls.invalid("Choose a pack.")
    sale = Sale { client_id, day, size: offer.sessions, paid: paid else offer.price }
    id = await Server.sales.sell(@decision.seen, calls.Seen.of(0), sale)
    router.push("/packs/{id}")
  }

  <FormDialog title="Record a purchase" on.close={on.close()}>
    <form on.submit={await sell(form)}>
      children()
      <Field
        label="Bought on"
        type="date"
        max="{@calendar.today}"
        value={edit @chosen_day}
        required
      />
      <fieldset name="size" class="choices">
        <legend>"Pack"</legend>
        if @offers.is_empty() { <p class="muted">"You had no prices on that day."</p> }
        for offer in @offers key offer.sessions {
          <label>
            <input type="radio" name="size" value="{offer.sessions}" required/>
            "{session_count(offer.sessions)} for {cash(offer.price, history.currency)}"
          </label>
        }
      </fieldset>
      <Field label="Amount paid" name="paid" inputmode="decimal" placeholder="The full price"/>
      <footer>
        <button type="button" on.click={on.close()}>"Cancel"</button>
        <button class="primary">"Record purchase"</button>
      </footer>
    </form>
  </FormDialog>
}

// Anyone can join under any name, so each is shown with their confirmed address.
pub view ClientPicker() {
  var typed = ""
  live everyone = Server.people.list()
  live options = @everyone.map(all => {
    all
      .filter(person => person.role is :client and not person.is_disabled)
      .map(person => combobox.Option { value: person.id, label: "{person.name} ({person.email})" })
      .filter(option => text_search.contains(option.label, @typed))
  })

  <div>
    <label>
      "Client"
      <combobox.SearchableSelect
        name="client_id"
        options={@options}
        mode={:auto_highlight}
        placeholder="Type a name"
        required
        on.search={@typed = value}
      />
    </label>
  </div>
}

fn offers_on(history: PriceHistory, chosen_day: time.Date?) -> List<Offer> {
  day = chosen_day else return []
  price_list.in_force(history.lists, day)?.offers else []
}
