// The trainer's first screen: what she owes, who needs her, and every open pack.
import avatar { Avatar }
import icons { Icon }
import locale
import ../../share/money { Currency, Money }
import ../../src/packs { Summary }
import ../../src/prices { CurrentPrices, PriceHistory }
import ./closing_wait { hours_for_trainer }
import ./formats { cash, session_count }
import ./pack_status { StageBadge, is_open, stage_label }
import ./pack_wording { turn_line }
import ./sale_dialog { ClientPicker, SaleDialog }
import ./searchable_table { Column, SearchableTable }
import ./session_dialog { SessionDialog }

pub view Dashboard(packs: List<Summary>, current: CurrentPrices) {
  live open = packs.filter(is_open)

  <title>"Packs"</title>
  <header>
    <h1>"Packs"</h1>
    if current.prices is not none { <SaleButton packs={packs}/> }
  </header>
  if packs.is_empty() {
    <FirstSteps has_prices={current.prices is not none}/>
  } else {
    <Totals open={@open} owed={packs.sum(pack => pack.owed)} currency={current.currency}/>
    <ToDo packs={packs}/>
    <OpenPacks open={@open}/>
  }
}

view SaleButton(packs: List<Summary>) {
  live loaded = Server.prices.history()
  var is_selling = false

  <button class="primary" on.click={@is_selling = true}>
    <Icon name={icons.plus}/>
    "Record a purchase"
  </button>
  if @is_selling and @loaded is some(history) {
    <SaleToAnyone history={history} packs={packs} on.close={@is_selling = false}/>
  }
}

view SaleToAnyone(history: PriceHistory, packs: List<Summary>, on.close) {
  var client_id: Text? = none
  live theirs = packs.filter(pack => pack.client_id == @client_id)

  <SaleDialog history={history} theirs={@theirs} on.close={on.close()}>
    <ClientPicker on.choose={@client_id = value}/>
  </SaleDialog>
}

view FirstSteps(has_prices: Bool) {
  <section class="card stack">
    <h2>"Get started"</h2>
    <ol class="steps">
      <li class.done={has_prices}>
        <strong><a href="/prices/new">"Set your prices"</a></strong>
        "Give a price for one session, and for each pack that you sell."
      </li>
      <li>
        <strong><a href="/people">"Invite a client"</a></strong>
        "Or send them this page's address, and they can join by themselves."
      </li>
      <li>
        <strong>"Record their purchase"</strong>
        "From then on, you both see the same sessions and the same refund."
      </li>
    </ol>
  </section>
}

view Totals(open: List<Summary>, owed: Money, currency: Currency) {
  <div class="standing totals">
    <dl>
      <div><dt>"Open packs"</dt><dd><strong>{open.size}</strong></dd></div>
      <div><dt>"Sessions you owe"</dt><dd><strong>{open.sum(pack => pack.left)}</strong></dd></div>
      <div>
        <dt>"Refunds if everyone stopped today"</dt>
        <dd><strong>{cash(open.sum(pack => pack.refund), currency)}</strong></dd>
      </div>
      <div><dt>"Refunds you owe"</dt><dd><strong>{cash(owed, currency)}</strong></dd></div>
    </dl>
  </div>
}

view ToDo(packs: List<Summary>) {
  live waiting = packs
    .filter(pack => news_of(pack) is not none)
    .sorted_by(pack => (pack.turn is none, Int(pack.stage)))

  if @waiting.is_empty() { return }
  <div class="stack">
    <h2>"Needs your attention"</h2>
    <ul class="to-do">
      for pack in @waiting { <Reminder pack={pack}/> }
    </ul>
  </div>
}

view Reminder(pack: Summary) {
  live hours = hours_for_trainer(pack)

  <li>
    <a
      class="card person {pack.stage.name}"
      class.questioned={pack.questioned_payments > 0}
      href="/packs/{pack.id}"
    >
      <Avatar name={Str(pack.client)} aria-hidden="true"/>
      <div>
        <p><strong>{pack.client}</strong> " {news_of(pack, @hours.wait is not none) else ""}"</p>
        if is_open(pack) and @hours.wait is some(wait) { <p class="muted">{wait.describe()}</p> }
      </div>
    </a>
  </li>
}

fn news_of(pack: Summary, is_held_up: Bool = false) -> Text? {
  match pack.stage {
    :questioned => question_news(pack, session_count(pack.questioned))
    :stopping => "has asked to stop, for a refund of {cash(pack.refund, pack.currency)}."
    :used_up if is_held_up => "has no sessions left."
    :used_up => "has no sessions left, so the pack can be closed."
    :running_low => "has {session_count(pack.left)} left."
    :closed => refund_news(pack)
    :active | :void => none
  }
}

fn refund_news(pack: Summary) -> Text? {
  owed = "is owed {cash(pack.owed, pack.currency)}"
  if pack.questioned_payments == 0 {
    return if pack.owed > 0 { "{owed}." } else { none }
  }

  question = question_news(pack, pack.questioned_payments.with_noun("payment", "payments"))
  if pack.owed > 0 { "{owed}, and {question}" } else { question }
}

fn question_news(pack: Summary, subject: Str) -> Text {
  verb = if pack.turn is some(:trainer) { "is questioning" } else { "has had an answer about" }
  "{verb} {subject}. {turn_line(pack)}"
}

type PackField = client | stage | last_session | left | refund

view OpenPacks(open: List<Summary>) {
  live columns: List<Column<PackField>> = [
    Column { field: :client, label: "Client" },
    Column { field: :stage, label: "Status", cell_class: "card-top" },
    Column { field: :last_session, label: "Last session" },
    Column { field: :left, label: "Sessions left" },
    Column { field: :refund, label: "Refund today" },
  ]
  var recording_id: Text? = none

  <div class="stack">
    <SearchableTable
      records={open}
      id_of={pack => pack.id}
      columns={@columns}
      cell_text={cell_text}
      label="Open packs"
      heading="Open packs"
      empty="Every pack is closed or void."
      actions_width={130}
    >
      view cell(pack, field) { <PackCell pack={pack} field={field}/> }
      view actions(pack) {
        <SessionButton pack={pack} on.click={@recording_id = pack.id}/>
      }
    </SearchableTable>
  </div>
  if open.first_where(pack => pack.id == @recording_id) is some(pack) {
    <SessionDialog pack={pack} on.close={@recording_id = none}/>
  }
}

// What a cell shows, and so what a search finds.
fn cell_text(pack: Summary, field: PackField) -> Text {
  match field {
    :client => "{pack.client}"
    :stage => stage_label(pack.stage)
    :last_session => pack.last_session.map(day => locale.date(day)) else "None yet"
    :left => "{pack.left} of {pack.size}"
    :refund => cash(pack.refund, pack.currency)
  }
}

view PackCell(pack: Summary, field: PackField) {
  match field {
    :client => <a class="person row-link" href="/packs/{pack.id}">
      <Avatar name={Str(pack.client)} aria-hidden="true"/>
      {pack.client}
    </a>
    :stage => <StageBadge stage={pack.stage}/>
    else => "{cell_text(pack, field)}"
  }
}

view SessionButton(pack: Summary, on.click) {
  if pack.side is :trainer and pack.left > 0 {
    <button class="small" aria-label="Record a session with {pack.client}" on.click={on.click()}>
      <Icon name={icons.plus}/>
      "Session"
    </button>
  }
}
