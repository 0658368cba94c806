// What the forms for a session and for a payment have in common.
import time
import ./calendar_day { calendar_day }
import ./layout { Field }

// The day, the note and the buttons. `lead` is drawn above them, and is given the reader's date.
pub view EntryFields(
  note_example: Str,
  save_label: Str,
  starts_at_note: Bool = false,
  on.cancel,
  lead: view(time.Date),
) {
  live calendar = calendar_day()
  var opened_on = @calendar.today

  lead(@calendar.today)
  <Field label="Day" name="day" type="date" value="{@opened_on}" max="{@calendar.today}" required/>
  <Field
    label="Note (optional)"
    name="note"
    placeholder={note_example}
    autocomplete="off"
    autofocus={starts_at_note}
  />
  <footer>
    <button type="button" on.click={on.cancel()}>"Cancel"</button>
    <button class="primary">{save_label}</button>
  </footer>
}
