// Tells one side of a pack what the other has done. A mail has only a sentence and a link, so no
// amount or message is left in someone's inbox.
import error
import json { Json }
import smtp
import server/backend { Tx }
import server/jobs
import server/mail
import server/store
import ../share/money { Amount }
import ./access { Opened }
import ./mail_settings
import ./pack { Pack }
import ./roles { Role }
import ./state { database }

pub table News       | to: Role | subject: Str {
  session_recorded   | :client  | "You have a session to confirm"
  answered           | :client  | "Your trainer has answered your question"
  closed             | :client  | "Your pack has been closed"
  voided             | :client  | "Your pack has been voided"
  payment_recorded   | :client  | "You have a refund payment to confirm"
  payment_removed    | :client  | "A refund payment has been removed"
  drawn              | :client  | "Money that you were owed has gone toward a new pack"
  session_questioned | :trainer | "A client has a question about a session"
  payment_questioned | :trainer | "A client has a question about a payment"
  stopping           | :trainer | "A client has asked to stop"
}

// Packs save some news, under the names that it first had.
pub News is store.Row {
  session_recorded as "recorded"
  payment_recorded as "paid"
  payment_removed as "unpaid"
  session_questioned as "questioned"
  payment_questioned as "disputed"
}

// A mail that the trainers were sent about a pack.
pub data Alert { news: News, at: Moment }

// A client can take a request back and make it again, as often as they like.
const max_daily_alerts = 10

// Questions share one limit, whatever they're about.
fn News.counts_as(self) -> News {
  if self is :payment_questioned { :session_questioned } else { self }
}

data Letter { member_id: Text, pack_id: Text, subject: Text }

Letter is Json { is_saved = true }

data Letters {}

Letters is jobs.Queue {
  name = "letters"
  Value = Letter
}

// The mail is queued in the same change as the news, so a crash can't lose it. The pack counts its
// alerts, so save it after this.
pub fn tell(edit tx: Tx, news: News, edit opened: Opened) {
  claim identical(opened, Opened {
    ..old opened,
    pack: Pack { ..old opened.pack, recent_alerts: opened.pack.recent_alerts },
  })

  if news.to is :trainer {
    edit alerts = opened.pack.recent_alerts
    alerts.retain(it => tx.now - it.at < 24h)
    if alerts.count(it => it.news.counts_as() == news.counts_as()) >= max_daily_alerts { return }
    alerts.push(Alert { news, at: tx.now })
  }

  queue_letters(edit tx, news, opened.id, opened.client_id)
}

// A purchase is only news if it draws on a refund, which the client may be waiting for.
pub fn tell_of_sale(edit tx: Tx, pack_id: Str, client_id: Str, from_refunds: Amount) {
  if from_refunds > 0 { queue_letters(edit tx, :drawn, pack_id, client_id) }
}

fn queue_letters(edit tx: Tx, news: News, pack_id: Str, client_id: Str) {
  recipients: List<Text> = match news.to {
    :client => [client_id]
    :trainer =>
      tx.members.list().items.filter(it => it.role >= Role.trainer.rank()).map(it => it.id)
  }

  for member_id in recipients {
    Letters {}.add(edit tx, member_id, Letter { member_id, pack_id, subject: news.subject })
  }
}

// Sends the queued mail until the server stops. One that fails is tried again later.
pub fn send_letters() { Letters {}.run_calls(database, :one_peer, job => send(job)) }

fn send(job: jobs.Job<Letter>) {
  Letter { member_id, pack_id, subject } = job.value
  member = database.members().get(member_id) else return
  if member.disabled { return }

  address = smtp.Address.parse_international(member.name)
    else fail jobs.give_up(error.other("that address can't be mailed"))
  mailer = mail_settings.mailer()
  link: Href = "{mail_settings.site_url()}/packs/{pack_id}"
  message = smtp.Mail {
    sender: smtp.Mailbox { name: "Session Packs", address: mailer.sender },
    to: [smtp.Mailbox { name: "", address }],
    subject,
    text: "{subject}.\n\n{link}\n",
  }

  with mail.Transport = mailer.relay {
    jobs.require_sent(mail.try_send(job.idempotency_key, message))
  }
}
