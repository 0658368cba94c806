// A pack's sessions.
import calls
import locale
import widgets/dialog
import ../../src/moves { End, Trail }
import ../../src/packs { Summary }
import ../../src/sessions
import ../../src/shown_entry { ShownEntry }
import ./entry_row { EntryRow }
import ./move_dialog { MoveDialog }
import ./pack_status { is_open }
import ./pack_wording { dated_title }

pub view SessionList(sessions: List<ShownEntry>, trails: List<Trail>, pack: Summary) {
  <ul class="entries sessions">
    for session in sessions {
      <SessionRow session={session} trail={trails.get(session.position)} pack={pack}/>
    }
  </ul>
}

view SessionRow(session: ShownEntry, trail: Trail?, pack: Summary) {
  live decision = calls.deciding_on(session)

  // allow(unchecked-edit): Its day and note never change, and a conversation is meant to move on.
  live seen = calls.Seen.of(session)
  live date = locale.date(session.day, :month_and_day)
  var is_moving = false

  fn remove() {
    detail = "{pack.client} gets the session back. This can't be undone."
    if await dialog.confirm(
      "Remove the session on {@date}?",
      detail,
      accept: "Remove session",
      is_destructive: true,
    ) {
      await Server.sessions.remove(@decision.seen)
    }
  }

  <EntryRow
    entry={session}
    pack={pack}
    title="{locale.weekday_name(session.day.weekday(), short: true)}, {locale.date(session.day)}"
    name={@date}
    if_removed={if trail?.to is none { "not charged" } else { "not charged here" }}
    is_locked={not is_open(pack)}
    on.confirm={await Server.sessions.confirm(@seen)}
    on.question={await Server.sessions.question(@seen, value)}
    on.answer={await Server.sessions.answer(@seen, value)}
    on.remove={await remove()}
  >
    view trainer_buttons() {
      <button class="small ghost" aria-label="Move {@date}" on.click={@is_moving = true}>
        "Move"
      </button>
      if @is_moving {
        <MoveDialog seen={@decision.seen} from={pack} on.close={@is_moving = false}/>
      }
    }
    view details() {
      if trail?.from is some(end) { <MoveLine lead="Moved from" end={end}/> }
      if trail?.to is some(end) { <MoveLine lead="Moved to" end={end}/> }
    }
  </EntryRow>
}

view MoveLine(lead: Str, end: End) {
  <small class="moved">
    "{lead} "
    match end {
      :hidden => "another client's pack"
      :visible(other) => <a href="/packs/{other.id}">
        if other.client is some(name) { "{name}'s " }
        {dated_title(other.size, other.bought)}
      </a>
    }
  </small>
}
