// The form in which a trainer records that she has paid some of a refund.
import calls
import widgets/toasts
import ../../src/packs { Summary }
import ../../src/payments
import ./calendar_day { calendar_day }
import ./formats { cash }
import ./layout { Field, FormDialog }

pub view PaymentDialog(pack: Summary, on.close) {
  live decision = calls.deciding_on(pack.payout_changes)
  live calendar = calendar_day()
  var opened_on = @calendar.today

  <FormDialog title="Record a payment to {pack.client}" on.close={on.close()}>
    <form
      key={pack.id}
      on.submit={
        await Server.payments.record(pack.id, @decision.seen, form)
        toasts.show("Recorded for {pack.client} to confirm.", kind: :success)
        await on.close()
      }
    >
      <p class="muted">
        "{cash(pack.owed, pack.currency)} is still owed. You pay it yourself, and this records it."
      </p>
      <Field
        label="Amount"
        name="amount"
        inputmode="decimal"
        autocomplete="off"
        required
        autofocus
      />
      <Field
        label="Day"
        name="day"
        type="date"
        value="{@opened_on}"
        max="{@calendar.today}"
        required
      />
      <Field label="Note (optional)" name="note" placeholder="Bank transfer" autocomplete="off"/>
      <footer>
        <button type="button" on.click={on.close()}>"Cancel"</button>
        <button class="primary">"Record payment"</button>
      </footer>
    </form>
  </FormDialog>
}
