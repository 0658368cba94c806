// One pack. Its client and the trainer see the same figures, with different buttons.
import ../../src/moves { Trail }
import ../../src/packs { Summary }
import ../../src/payments
import ../../src/sessions
import ../../src/shown_entry { ShownEntry }
import ../../src/transfers
import ./closing_wait { WaitNotice }
import ./layout { Shell }
import ./pack_actions { ClientActions, EndingNotice, PaymentButton, QuestionNotice, TrainerActions }
import ./pack_status { StageBadge, is_open }
import ./pack_wording { purchase_line, title_of }
import ./payout { Payout }
import ./receipt { Receipt }
import ./refund_chart { RefundChart }
import ./session_list { SessionList }
import ./standing { Standing }
import ./transfer_lines { PaidFrom }

view PackScreen(id: Text) at "/packs/{id}" in Shell {
  live detail = await Server.packs.detail(id)
  live recorded = await Server.sessions.list(id)
  live trails = await Server.moves.trails(id)
  live paid = await Server.payments.list(id)
  live links = await Server.transfers.links(id)
  live pack = @detail.summary

  <title>{title_of(@pack)}</title>
  <header>
    <hgroup>
      <h1>{title_of(@pack)} <StageBadge stage={@pack.stage}/></h1>
      <p>
        if @pack.side is :trainer {
          <a href="/people/{@pack.client_id}">{@pack.client}</a>
          " · "
        }
        {purchase_line(@pack)}
      </p>
    </hgroup>
    if is_open(@pack) {
      match @pack.side {
        :trainer => <TrainerActions pack={@pack} drawn={@links.drawn}/>
        :client => <ClientActions
          pack={@pack}
          is_stop_requested={@detail.is_stop_requested}
          stop_changes={@detail.stop_changes}
        />
      }
    } else if @pack.side is :trainer {
      <PaymentButton pack={@pack}/>
    }
  </header>
  <EndingNotice detail={@detail}/>
  <QuestionNotice pack={@pack}/>
  if is_open(@pack) { <WaitNotice pack={@pack}/> }
  if @pack.stage is :void {
    <PaidFrom pack={@pack} drawn={@links.drawn}/>
    <Sessions recorded={@recorded} trails={@trails} pack={@pack}/>
  } else {
    <Standing pack={@pack}/>
    <div class="pack-columns">
      <div class="stack">
        if @pack.stage is :closed {
          <Payout pack={@pack} payments={@paid} sent={@links.sent}/>
        }
        <Sessions recorded={@recorded} trails={@trails} pack={@pack}/>
      </div>
      <div class="stack">
        <PaidFrom pack={@pack} drawn={@links.drawn}/>
        <Receipt pack={@pack} prices={@detail.prices}/>
        if is_open(@pack) { <RefundChart pack={@pack} prices={@detail.prices}/> }
      </div>
    </div>
  }
}

view Sessions(recorded: List<ShownEntry>, trails: List<Trail>, pack: Summary) {
  <section class="card stack">
    <h2>"Sessions"</h2>
    if recorded.is_empty() { <p class="empty">"No sessions have been recorded."</p> }
    <SessionList sessions={recorded} trails={trails} pack={pack}/>
  </section>
}
