// Where a closed pack's refund went, and what's still owed.
import ../../share/money { Money }
import ../../src/packs { Summary }
import ../../src/payments { ShownPayment }
import ../../src/transfers { Link }
import ./formats { cash }
import ./pack_status { SettlementBadge }
import ./payment_list { PaymentList }
import ./transfer_lines { TransferLine }

pub view Payout(pack: Summary, payments: List<ShownPayment>, sent: List<Link>) {
  live paid = payments.filter(it => it.entry.status != :removed).sum(it => Money(it.amount))

  <section class="card stack payout">
    <h2>"Paying the refund" <SettlementBadge pack={pack}/></h2>
    if pack.settlement is some(:untracked) {
      <p class="muted">"This refund may already have been paid, so nothing is owed on it here."</p>
    } else {
      <dl class="receipt">
        <div><dt>"Refund"</dt><dd>{cash(pack.refund, pack.currency)}</dd></div>
        if @paid > 0 {
          <div><dt>"Payments"</dt><dd>"−{cash(@paid, pack.currency)}"</dd></div>
        }
        for link in sent {
          <TransferLine link={link} lead="Toward" sign="−" currency={pack.currency}/>
        }
        <div class="total"><dt>"Still owed"</dt><dd>{cash(pack.owed, pack.currency)}</dd></div>
      </dl>
      if not payments.is_empty() { <PaymentList payments={payments} pack={pack}/> }
    }
  </section>
}
