// What has gone from a refund toward a new pack, as each of the two packs shows it.
import ../../share/money { Currency, Money }
import ../../src/packs { Summary }
import ../../src/transfers { Link }
import ./formats { cash }
import ./pack_wording { dated_title }

// A line of a receipt. `lead` comes before the other pack's name, and `sign` before the amount.
pub view TransferLine(link: Link, lead: Str, sign: Str = "", currency: Currency) {
  amount = "{sign}{cash(link.amount, currency)}"

  <div>
    <dt>
      "{lead} "
      <a href="/packs/{link.pack_id}">{dated_title(link.size, link.bought)}</a>
      if link.is_void { ", owed again since voiding" }
    </dt>
    <dd>
      if link.is_void { <del>{amount}</del> } else { "{amount}" }
    </dd>
  </div>
}

pub view PaidFrom(pack: Summary, drawn: List<Link>) {
  if drawn.is_empty() { return }

  new_money = pack.paid - drawn.sum(link => Money(link.amount))

  <section class="card stack paid-from">
    <h2>"How it was paid for"</h2>
    <dl class="receipt">
      for link in drawn {
        <TransferLine link={link} lead="Refund from" currency={pack.currency}/>
      }
      <div><dt>"New money"</dt><dd>{cash(new_money, pack.currency)}</dd></div>
      <div class="total"><dt>"Paid"</dt><dd>{cash(pack.paid, pack.currency)}</dd></div>
    </dl>
  </section>
}
