// The form in which a trainer records a session.
import calls
import locale
import widgets/toasts
import ../../src/packs { Summary }
import ../../src/sessions
import ./calendar_day { calendar_day }
import ./formats { session_count }
import ./layout { Field, FormDialog }

pub view SessionDialog(pack: Summary, on.close) {
  live decision = calls.deciding_on(pack.recorded)
  live calendar = calendar_day()
  var opened_on = @calendar.today

  <FormDialog title="Record a session with {pack.client}" on.close={on.close()}>
    <form
      key={pack.id}
      on.submit={
        await Server.sessions.record(pack.id, @decision.seen, form)
        toasts.show("Recorded for {pack.client} to confirm.", kind: :success)
        await on.close()
      }
    >
      <p class="muted">
        "This pack has {session_count(pack.left)} left."
        if pack.last_session is some(last) {
          if last == @calendar.today {
            <strong class="warning">" You've already recorded one today."</strong>
          } else {
            " The last was on {locale.date(last, :month_and_day)}."
          }
        }
      </p>
      <Field
        label="Day"
        name="day"
        type="date"
        value="{@opened_on}"
        max="{@calendar.today}"
        required
      />
      <Field
        label="Note (optional)"
        name="note"
        placeholder="Legs and core"
        autocomplete="off"
        autofocus
      />
      <footer>
        <button type="button" on.click={on.close()}>"Cancel"</button>
        <button class="primary">"Record session"</button>
      </footer>
    </form>
  </FormDialog>
}
