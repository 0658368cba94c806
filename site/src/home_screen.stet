// The first screen, which for a client has their own packs.
import ../../src/account
import ../../src/moves
import ../../src/packs { Summary }
import ../../src/payments
import ../../src/prices
import ../../src/sessions
import ./dashboard { Dashboard }
import ./formats { cash }
import ./layout { Shell }
import ./pack_list { PackList }
import ./pack_status { is_open }
import ./pack_wording { purchase_line, title_of, turn_line }
import ./payment_list { PaymentList }
import ./session_list { SessionList }

view HomeScreen() at "/" in Shell {
  live me = await Server.account.me()
  live visible = await Server.packs.list()
  live current = await Server.prices.current()

  if @me.is_trainer {
    <Dashboard packs={@visible} current={@current}/>
  } else {
    <MyPacks mine={@visible}/>
  }
}

view MyPacks(mine: List<Summary>) {
  <title>"My packs"</title>
  <h1>"My packs"</h1>
  <MyRefunds closed={mine.filter(pack => pack.stage is :closed)}/>
  if not mine.any(is_open) {
    <div class="empty">
      <p>"You have no open pack. When your trainer records a purchase, it will show here."</p>
      <a class="button" href="/prices">"See the prices"</a>
    </div>
  }
  <PackList packs={mine}>
    view extra(pack) {
      if pack.unconfirmed + pack.questioned > 0 { <SessionsToCheck pack={pack}/> }
    }
  </PackList>
}

view MyRefunds(closed: List<Summary>) {
  currency = closed.first()?.currency else return
  to_check = closed.filter(pack => pack.unconfirmed_payments + pack.questioned_payments > 0)

  <section class="card stack refunds">
    <hgroup>
      <h2>"Refunds owed to you"</h2>
      <p class="figure">{cash(closed.sum(pack => pack.owed), currency)}</p>
    </hgroup>
    if not to_check.is_empty() { <h3>"Payments for you to check"</h3> }
    for pack in to_check { <PaymentsToCheck pack={pack}/> }
  </section>
}

view PaymentsToCheck(pack: Summary) {
  live loaded = Server.payments.list(pack.id)

  recorded = @loaded else return
  to_check = recorded.filter(payment => payment.entry.status is :unconfirmed | :questioned)

  <p class="muted which-pack">
    <a href="/packs/{pack.id}">{title_of(pack)}</a>
    " · {purchase_line(pack)}"
  </p>
  if pack.turn is not none { <p class="muted turn">{turn_line(pack)}</p> }
  <PaymentList payments={to_check} pack={pack}/>
}

view SessionsToCheck(pack: Summary) {
  live loaded = Server.sessions.list(pack.id)
  live loaded_trails = Server.moves.trails(pack.id)

  recorded = @loaded else return
  trails = @loaded_trails else return
  to_check = recorded.filter(session => session.status is :unconfirmed | :questioned)

  <h3>"For you to check"</h3>
  if pack.turn is not none { <p class="muted turn">{turn_line(pack)}</p> }
  <SessionList sessions={to_check} trails={trails} pack={pack}/>
}
