// The form in which a trainer picks the pack that a session should have been on.
import calls { Seen }
import locale
import text_search
import widgets/combobox
import widgets/toasts
import ../../share/typed { Typed }
import ../../src/moves
import ../../src/packs { Summary }
import ../../src/people { Person }
import ../../src/shown_entry { ShownEntry }
import ./formats { session_count }
import ./layout { FormDialog }
import ./pack_status { is_open }
import ./pack_wording { dated_title, title_of }

// Names needn't be unique, so each pack goes with its client's address.
data Choice { pack: Summary, email: Typed }

pub view MoveDialog(seen: Seen<ShownEntry>, from: Summary, on.close) {
  live packs = Server.packs.list()
  live everyone = Server.people.list()
  live loaded = choices(@packs, @everyone, from)
  var typed = ""
  var chosen_id: Text? = none
  live chosen = @loaded?.first_where(it => it.pack.id == @chosen_id)

  <FormDialog
    title="Move the session on {locale.date(seen.value.day, :month_and_day)}"
    on.close={on.close()}
  >
    <div class="stack move">
      <label for="pack-search">"Which pack should it be on?"</label>
      <combobox.Combobox
        id="pack-search"
        text={@typed}
        options={@loaded?.filter(it => it.is_found_by(@typed)) else []}
        checked={if @chosen is some(choice) { [choice] } else { [] }}
        mode={:always_open}
        popup_label="Open packs"
        placeholder="Type a name or an address"
        autofocus
        on.input={@typed = value}
        on.pick={@chosen_id = value.pack.id}
      >
        view row(choice) {
          Choice { pack, email } = choice

          <div>
            <strong>{pack.client}</strong>
            " · {title_of(pack)}"
            <small class="address">{email}</small>
            <small class="muted">
              "Bought {locale.date(pack.bought)} · {session_count(pack.left)} left"
            </small>
          </div>
        }
      </combobox.Combobox>
      if @loaded is some(all) and all.is_empty() {
        <p class="empty">"There's no other open pack."</p>
      }
      <MoveForm
        key={@chosen_id else ""}
        seen={seen}
        from={from}
        to={@chosen}
        on.close={on.close()}
      />
    </div>
  </FormDialog>
}

// The same client's packs come first. A full one is listed too, so that she's told why it won't do.
fn choices(packs: List<Summary>?, everyone: List<Person>?, from: Summary) -> List<Choice>? {
  emails = Map.of(try everyone, person => (person.id, person.email))
  (try packs)
    .filter(pack => is_open(pack) and pack.side is :trainer and pack.id != from.id)
    .sorted_by(pack => (pack.client_id != from.client_id, Str(pack.client).lower_ascii()))
    .filter_map(pack => Choice { pack, email: try emails.get(pack.client_id) })
}

fn Choice.is_found_by(self, typed: Str) -> Bool {
  text_search.contains(Str(@pack.client), typed) or text_search.contains(Str(@email), typed)
}

view MoveForm(seen: Seen<ShownEntry>, from: Summary, to: Choice?, on.close) {
  live recorded = calls.deciding_on(to?.pack.recorded else 0)

  fn move() {
    target = copy (to?.pack else return)
    await Server.moves.move(seen, target.id, @recorded.seen)
    toasts.show("Moved for {target.client} to confirm.", kind: :success)
    await on.close()
  }

  <form on.submit={await move()}>
    if to is some(Choice { pack: target, email }) {
      client = "{target.client} at {email}"

      <p role="status">
        "It will be struck out here, and {client} will be asked to confirm it on the "
        "{dated_title(target.size, target.bought)}."
        if target.client_id != from.client_id and not Str(seen.value.note).is_blank() {
          <strong class="warning">" {client} will see its note: “{seen.value.note}”."</strong>
        }
      </p>
    }
    <footer>
      <button type="button" on.click={on.close()}>"Cancel"</button>
      <button class="primary" disabled={to is none}>"Move session"</button>
    </footer>
  </form>
}
