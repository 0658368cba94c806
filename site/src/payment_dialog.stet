// The form in which a trainer records that she has paid some of a refund.
import calls
import widgets/toasts
import ../../src/packs { Summary }
import ../../src/payments
import ./entry_fields { EntryFields }
import ./formats { cash }
import ./layout { Field, FormDialog }

pub view PaymentDialog(pack: Summary, on.close) {
  live decision = calls.deciding_on(pack.payout_changes)

  <FormDialog title="Record a payment to {pack.client}" on.close={on.close()}>
    <form
      key={pack.id}
      on.submit={
        await Server.payments.record(pack.id, @decision.seen, form)
        toasts.show("Recorded for {pack.client} to confirm.", kind: :success)
        await on.close()
      }
    >
      <p class="muted">
        "{cash(pack.owed, pack.currency)} is still owed. You pay it yourself, and this records it."
      </p>
      <Field
        label="Amount"
        name="amount"
        inputmode="decimal"
        autocomplete="off"
        required
        autofocus
      />
      <EntryFields note_example="Bank transfer" save_label="Record payment" on.cancel={on.close()}/>
    </form>
  </FormDialog>
}
