// Where a closed pack's refund went, and what's still owed.
import ../../src/packs { Summary }
import ./formats { cash }
import ./pack_parts { SettlementBadge }

pub view Payout(pack: Summary) {
  <section class="card stack payout">
    <h2>"Paying the refund" <SettlementBadge pack={pack}/></h2>
    if pack.settlement is some(:untracked) {
      <p class="muted">"This refund may already have been paid, so nothing is owed on it here."</p>
    } else {
      <dl class="receipt">
        <div><dt>"Refund"</dt><dd>{cash(pack.refund, pack.currency)}</dd></div>
        <div class="total"><dt>"Still owed"</dt><dd>{cash(pack.owed, pack.currency)}</dd></div>
      </dl>
    }
  </section>
}
