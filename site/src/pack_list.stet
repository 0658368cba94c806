// One client's packs: open, closed and void.
import locale
import ../../src/packs { Summary }
import ./closing_wait { WaitNotice }
import ./formats { cash }
import ./pack_status { SettlementBadge, StageBadge, is_open }
import ./pack_wording { purchase_line, title_of }
import ./standing { Standing }

// The open ones come first. `extra` is drawn in each open one.
pub view PackList(packs: List<Summary>, extra: view(Summary)) {
  live closed = packs.filter(pack => pack.stage is :closed)

  for pack in packs if is_open(pack) {
    <article class="card stack">
      <div class="row spread">
        <hgroup>
          <h2>{title_of(pack)} <StageBadge stage={pack.stage}/></h2>
          <p>{purchase_line(pack)}</p>
        </hgroup>
        <a class="button" href="/packs/{pack.id}">"Sessions and refund"</a>
      </div>
      <Standing pack={pack}/>
      <WaitNotice pack={pack}/>
      extra(pack)
    </article>
  }
  if not @closed.is_empty() {
    <section>
      <h2>"Closed packs"</h2>
      <ul class="list closed-packs">
        for pack in @closed {
          <li>
            <div>
              <a href="/packs/{pack.id}">{title_of(pack)}</a>
              <small>"{purchase_line(pack)} · {pack.used} used"</small>
            </div>
            <SettlementBadge pack={pack}/>
            if pack.owed > 0 { <strong>"{cash(pack.owed, pack.currency)} owed"</strong> }
            <span>"{cash(pack.refund, pack.currency)} refund"</span>
          </li>
        }
      </ul>
    </section>
  }
  <VoidPacks packs={packs}/>
}

view VoidPacks(packs: List<Summary>) {
  if packs.all(pack => pack.voided_at is none) { return }
  <section>
    <h2>"Void packs"</h2>
    <ul class="list void-packs">
      for pack in packs {
        at = pack.voided_at else continue
        <li>
          <div>
            <a href="/packs/{pack.id}">{title_of(pack)}</a>
            <small>{purchase_line(pack)}</small>
          </div>
          <span>"Voided on {locale.moment_date(at)}"</span>
        </li>
      }
    </ul>
  </section>
}
