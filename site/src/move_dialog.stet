// The form in which a trainer picks the pack that a session should have been on.
import calls { Seen }
import locale
import text_search
import widgets/combobox
import widgets/toasts
import ../../src/moves
import ../../src/packs { Summary }
import ../../src/sessions { ShownEntry }
import ./formats { session_count }
import ./layout { FormDialog }
import ./pack_parts { dated_title, is_open, title_of }

pub view MoveDialog(seen: Seen<ShownEntry>, from: Summary, on.close) {
  live loaded = Server.packs.list()
  var typed = ""
  var chosen_id: Text? = none
  live chosen = @loaded?.first_where(pack => pack.id == @chosen_id)

  <FormDialog
    title="Move the session on {locale.date(seen.value.day, :month_and_day)}"
    on.close={on.close()}
  >
    <div class="stack move">
      <label for="pack-search">"Which pack should it be on?"</label>
      <combobox.Combobox
        id="pack-search"
        text={@typed}
        options={choices(@loaded else [], from, @typed)}
        checked={if @chosen is some(pack) { [pack] } else { [] }}
        mode={:always_open}
        popup_label="Open packs"
        placeholder="Type a name"
        autofocus
        on.input={@typed = value}
        on.pick={@chosen_id = value.id}
      >
        view row(pack) {
          <div>
            <strong>{pack.client}</strong>
            " · {title_of(pack)}"
            <small class="muted">
              "Bought {locale.date(pack.bought)} · {session_count(pack.left)} left"
            </small>
          </div>
        }
      </combobox.Combobox>
      if @loaded is some(all) and choices(all, from, "").is_empty() {
        <p class="empty">"There's no other open pack."</p>
      }
      <MoveForm
        key={@chosen_id else ""}
        seen={seen}
        from={from}
        to={@chosen}
        on.close={on.close()}
      />
    </div>
  </FormDialog>
}

// The same client's packs come first. A full one is listed too, so that she's told why it won't do.
fn choices(all: [Summary], from: Summary, typed: Str) -> List<Summary> {
  all
    .filter(pack => is_open(pack) and pack.side is :trainer and pack.id != from.id)
    .filter(pack => text_search.contains(pack.client, typed))
    .sorted_by(pack => (pack.client_id != from.client_id, pack.client.lower_ascii()))
}

view MoveForm(seen: Seen<ShownEntry>, from: Summary, to: Summary?, on.close) {
  live recorded = calls.deciding_on(to?.recorded else 0)

  fn move() {
    target = copy (to else return)
    await Server.moves.move(seen, target.id, @recorded.seen)
    toasts.show("Moved for {target.client} to confirm.", kind: :success)
    await on.close()
  }

  <form on.submit={await move()}>
    if to is some(target) {
      <p role="status">
        "It will be struck out here, and {target.client} will be asked to confirm it on the "
        "{dated_title(target.size, target.bought)}."
        if target.client_id != from.client_id and not seen.value.note.is_blank() {
          <strong class="warning">
            " {target.client} will see its note: “{seen.value.note}”."
          </strong>
        }
      </p>
    }
    <footer>
      <button type="button" on.click={on.close()}>"Cancel"</button>
      <button class="primary" disabled={to is none}>"Move session"</button>
    </footer>
  </form>
}
