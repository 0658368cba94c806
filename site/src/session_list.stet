// A pack's sessions.
import calls
import locale
import widgets/dialog
import ../../src/packs { Summary }
import ../../src/sessions { ShownEntry }
import ./entry_row { EntryRow }
import ./pack_parts { is_open }

pub view SessionList(sessions: List<ShownEntry>, pack: Summary) {
  <ul class="entries sessions">
    for session in sessions {
      <SessionRow session={session} pack={pack}/>
    }
  </ul>
}

view SessionRow(session: ShownEntry, pack: Summary) {
  live decision = calls.deciding_on(session)
  live date = locale.date(session.day, :month_and_day)

  fn remove() {
    detail = "{pack.client} gets the session back. This can't be undone."
    if await dialog.confirm(
      "Remove the session on {@date}?",
      detail,
      accept: "Remove session",
      is_destructive: true,
    ) {
      await Server.sessions.remove(@decision.seen)
    }
  }

  <EntryRow
    entry={session}
    pack={pack}
    title="{locale.weekday_name(session.day.weekday(), short: true)}, {locale.date(session.day)}"
    name={@date}
    if_removed="not charged"
    is_locked={not is_open(pack)}
    // allow(unchecked-edit): What's being confirmed is the day and the note, which never change.
    on.confirm={await Server.sessions.confirm(calls.Seen.of(session))}
    // allow(unchecked-edit): A conversation is meant to move on as they watch.
    on.question={await Server.sessions.question(calls.Seen.of(session), value)}
    // allow(unchecked-edit): The same goes for the trainer.
    on.answer={await Server.sessions.answer(calls.Seen.of(session), value)}
    on.remove={await remove()}
  />
}
