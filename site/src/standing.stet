// A pack's figures and its punch card.
import ../../src/packs { Summary }
import ./formats { cash }

// The two numbers that a client comes for.
pub view Standing(pack: Summary) {
  live is_closed = pack.stage is :closed

  <div class="standing" class.closed={@is_closed}>
    <dl>
      <div>
        <dt>
          if @is_closed { "Sessions used" } else { "Sessions left" }
        </dt>
        <dd>
          <strong>
            {if @is_closed { Int(pack.used) } else { pack.left }}
          </strong>
          " of {pack.size}"
        </dd>
      </div>
      <div>
        <dt>
          if @is_closed { "Final refund" } else { "Refund for stopping today" }
        </dt>
        <dd><strong>{cash(pack.refund, pack.currency)}</strong></dd>
      </div>
    </dl>
    <PunchCard pack={pack}/>
  </div>
}

// The figures say the same, so a screen reader skips this.
view PunchCard(pack: Summary) {
  <div class="punch-card" aria-hidden="true">
    for i in 0..pack.size {
      if i < pack.used - pack.questioned - pack.unconfirmed {
        <span class="punched">"✓"</span>
      } else if i < pack.used - pack.questioned {
        <span class="pending">"…"</span>
      } else if i < pack.used {
        <span class="doubted">"?"</span>
      } else {
        <span>{i + 1}</span>
      }
    }
    if pack.unconfirmed > 0 { <small>"… {pack.unconfirmed} not confirmed"</small> }
  </div>
}
