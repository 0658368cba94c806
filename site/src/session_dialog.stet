// The form in which a trainer records a session.
import calls
import locale
import widgets/toasts
import ../../src/packs { Summary }
import ../../src/sessions
import ./entry_fields { EntryFields }
import ./formats { session_count }
import ./layout { FormDialog }

pub view SessionDialog(pack: Summary, on.close) {
  live decision = calls.deciding_on(pack.recorded)

  <FormDialog title="Record a session with {pack.client}" on.close={on.close()}>
    <form
      key={pack.id}
      on.submit={
        await Server.sessions.record(pack.id, @decision.seen, form)
        toasts.show("Recorded for {pack.client} to confirm.", kind: :success)
        await on.close()
      }
    >
      <EntryFields
        note_example="Legs and core"
        save_label="Record session"
        starts_at_note={true}
        on.cancel={on.close()}
      >
        view lead(today) {
          <p class="muted">
            "This pack has {session_count(pack.left)} left."
            if pack.last_session is some(last) {
              if last == today {
                <strong class="warning">" You've already recorded one today."</strong>
              } else {
                " The last was on {locale.date(last, :month_and_day)}."
              }
            }
          </p>
        }
      </EntryFields>
    </form>
  </FormDialog>
}
