// The payments of a pack's refund.
import calls
import locale
import widgets/dialog
import ../../src/packs { Summary }
import ../../src/payments { ShownPayment }
import ./entry_row { EntryRow }
import ./formats { cash }

pub view PaymentList(payments: List<ShownPayment>, pack: Summary) {
  <ul class="entries payments">
    for payment in payments key payment.entry.position {
      <PaymentRow payment={payment} pack={pack}/>
    }
  </ul>
}

view PaymentRow(payment: ShownPayment, pack: Summary) {
  live decision = calls.deciding_on(payment)

  // allow(unchecked-edit): A payment is never rewritten, and a conversation is meant to move on.
  live seen = calls.Seen.of(payment)
  live amount = cash(payment.amount, pack.currency)
  live name = "{@amount} paid on {locale.date(payment.entry.day, :month_and_day)}"

  fn remove() {
    detail = "{pack.client} will be owed it again. This can't be undone."
    if await dialog.confirm(
      "Remove the {@name}?",
      detail,
      accept: "Remove payment",
      is_destructive: true,
    ) {
      await Server.payments.remove(@decision.seen)
    }
  }

  <EntryRow
    entry={payment.entry}
    pack={pack}
    title="{@amount} paid on {locale.date(payment.entry.day)}"
    name={@name}
    if_removed="owed again"
    on.confirm={await Server.payments.confirm(@seen)}
    on.question={await Server.payments.question(@seen, value)}
    on.answer={await Server.payments.answer(@seen, value)}
    on.remove={await remove()}
  />
}
