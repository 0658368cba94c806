// The pieces that show a pack at a glance.
import locale
import time
import ../../src/packs { Settlement, Stage, Summary }
import ./closing_wait { WaitNotice }
import ./formats { cash }

pub fn is_open(pack: Summary) -> Bool { pack.stage is not :closed | :void }

pub fn title_of(pack: Summary) -> Text { title_for(pack.size) }

pub fn title_for(size: Int) -> Text {
  if size == 1 { "Single session" } else { "{size}-session pack" }
}

// How a link from another pack names one.
pub fn dated_title(size: Int, bought: time.Date) -> Text {
  "{title_for(size)} of {locale.date(bought)}"
}

// Who should speak next about a pack's open questions.
pub fn turn_line(pack: Summary) -> Text {
  turn = pack.turn else return ""
  if turn == pack.side { return "It's your turn." }
  if turn is :client { "It's {pack.client}'s turn." } else { "It's your trainer's turn." }
}

table look_of(stage: Stage) -> (Str, Literal) {
  :questioned  => ("Questioned", "danger")
  :stopping    => ("Asked to stop", "warning")
  :used_up     => ("Used up", "primary")
  :running_low => ("Running low", "primary")
  :active      => ("Active", "success")
  :closed      => ("Closed", "")
  :void        => ("Void", "")
}

pub fn stage_label(stage: Stage) -> Str { look_of(stage).0 }

pub view StageBadge(stage: Stage) {
  (label, tone) = look_of(stage)

  <span class="badge stage {tone}">{label}</span>
}

table settlement_look(settlement: Settlement) -> (Str, Literal) {
  :untracked  => ("Closed before payments were tracked", "")
  :questioned => ("Payment questioned", "danger")
  :owed       => ("Not settled", "warning")
  :settled    => ("Settled", "success")
}

pub view SettlementBadge(pack: Summary) {
  (label, tone) = settlement_look(pack.settlement else return)

  <span class="badge settlement {tone}">{label}</span>
}

// The two numbers that a client comes for.
pub view Standing(pack: Summary) {
  live is_closed = pack.stage is :closed

  <div class="standing" class.closed={@is_closed}>
    <dl>
      <div>
        <dt>
          if @is_closed { "Sessions used" } else { "Sessions left" }
        </dt>
        <dd>
          <strong>
            {if @is_closed { Int(pack.used) } else { pack.left }}
          </strong>
          " of {pack.size}"
        </dd>
      </div>
      <div>
        <dt>
          if @is_closed { "Final refund" } else { "Refund for stopping today" }
        </dt>
        <dd><strong>{cash(pack.refund, pack.currency)}</strong></dd>
      </div>
    </dl>
    <PunchCard pack={pack}/>
  </div>
}

// The figures say the same, so a screen reader skips this.
view PunchCard(pack: Summary) {
  <div class="punch-card" aria-hidden="true">
    for i in 0..pack.size {
      if i < pack.used - pack.questioned - pack.unconfirmed {
        <span class="punched">"✓"</span>
      } else if i < pack.used - pack.questioned {
        <span class="pending">"…"</span>
      } else if i < pack.used {
        <span class="doubted">"?"</span>
      } else {
        <span>{i + 1}</span>
      }
    }
    if pack.unconfirmed > 0 { <small>"… {pack.unconfirmed} not confirmed"</small> }
  </div>
}

// One person's packs, with the open ones first. `extra` is drawn in each open one.
pub view PackList(packs: List<Summary>, extra: view(Summary)) {
  live closed = packs.filter(pack => pack.stage is :closed)

  for pack in packs if is_open(pack) {
    <article class="card stack">
      <div class="row spread">
        <hgroup>
          <h2>{title_of(pack)} <StageBadge stage={pack.stage}/></h2>
          <p>{purchase_line(pack)}</p>
        </hgroup>
        <a class="button" href="/packs/{pack.id}">"Sessions and refund"</a>
      </div>
      <Standing pack={pack}/>
      <WaitNotice pack={pack}/>
      extra(pack)
    </article>
  }
  if not @closed.is_empty() {
    <section>
      <h2>"Closed packs"</h2>
      <ul class="list closed-packs">
        for pack in @closed {
          <li>
            <div>
              <a href="/packs/{pack.id}">{title_of(pack)}</a>
              <small>"{purchase_line(pack)} · {pack.used} used"</small>
            </div>
            <SettlementBadge pack={pack}/>
            if pack.owed > 0 { <strong>"{cash(pack.owed, pack.currency)} owed"</strong> }
            <span>"{cash(pack.refund, pack.currency)} refund"</span>
          </li>
        }
      </ul>
    </section>
  }
  <VoidPacks packs={packs}/>
}

view VoidPacks(packs: List<Summary>) {
  if packs.all(pack => pack.voided_at is none) { return }
  <section>
    <h2>"Void packs"</h2>
    <ul class="list void-packs">
      for pack in packs {
        at = pack.voided_at else continue
        <li>
          <div>
            <a href="/packs/{pack.id}">{title_of(pack)}</a>
            <small>{purchase_line(pack)}</small>
          </div>
          <span>"Voided on {locale.moment_date(at)}"</span>
        </li>
      }
    </ul>
  </section>
}

pub fn purchase_line(pack: Summary) -> Text {
  "Bought {locale.date(pack.bought)} for {cash(pack.paid, pack.currency)}"
}
