// A trainer records the payments of a refund, and their client confirms or questions them.
import calls { Seen }
import time
import server/backend { Tx, User }
import ../share/money { Portion }
import ./access
import ./closing { Payment }
import ./dates
import ./entry { Decision, Entry, MessageText, Note }
import ./pack_mail
import ./sessions { ShownEntry }
import ./state { State }

// The page sends this back with each decision, which is refused if the payment has changed since.
pub data ShownPayment { amount: Portion, entry: ShownEntry }

// The latest is first.
export query list(user: User, db: State, pack_id: Text) -> List<ShownPayment> {
  closed = access.to_read(db, user, pack_id).pack.closing else return []
  var payments = List<ShownPayment>()
  for position, saved in closed.payments { payments.push(shown(pack_id, position, saved)) }
  payments.sorted_by(it => it.entry.day).reversed()
}

// `movements` is how many the trainer knew of, so that she can't pay twice from two screens.
export mutation record(
  user: User,
  edit db: State,
  edit tx: Tx,
  pack_id: Text,
  movements: Seen<Int>,
  amount: Portion,
  day: time.Date,
  note: Note,
) {
  var opened = access.as_side(db, user, pack_id, :trainer)
  var closed = opened.pack.tracked_closing()
  movements.check_unchanged(closed.movements(), message: closing.just_moved)
  dates.check_not_future(day, tx.now, "day")
  opened.pack.check_bought_by(day)
  closed.pay(Payment { amount, entry: Entry { day, note, recorded_at: tx.now } })
  opened.pack.closing = closed
  pack_mail.tell(edit tx, :paid, edit opened)
  opened.save(edit db)
}

export mutation confirm(user: User, edit db: State, edit tx: Tx, seen: Seen<ShownPayment>) {
  decide(edit db, edit tx, user, seen, :confirm)
}

export mutation question(
  user: User,
  edit db: State,
  edit tx: Tx,
  seen: Seen<ShownPayment>,
  text: MessageText?,
) {
  decide(edit db, edit tx, user, seen, :question(text))
}

export mutation answer(
  user: User,
  edit db: State,
  edit tx: Tx,
  seen: Seen<ShownPayment>,
  text: MessageText,
) {
  decide(edit db, edit tx, user, seen, :answer(text))
}

export mutation remove(user: User, edit db: State, edit tx: Tx, seen: Seen<ShownPayment>) {
  decide(edit db, edit tx, user, seen, :remove)
}

fn decide(edit db: State, edit tx: Tx, user: User, seen: Seen<ShownPayment>, decision: Decision) {
  ShownEntry { pack_id, position, .. } = seen.value.entry
  var opened = access.as_side(db, user, pack_id, decision.side())
  var closed = opened.pack.tracked_closing()
  saved = closed.payments.get(position) else fail calls.not_found()
  seen.check_unchanged(shown(pack_id, position, saved))
  closed.decide(position, decision, tx.now)
  opened.pack.closing = closed
  if news_of(decision) is some(news) { pack_mail.tell(edit tx, news, edit opened) }
  opened.save(edit db)
}

table news_of(decision: Decision) -> pack_mail.News? {
  :confirm     => none
  :question(_) => :disputed
  :answer(_)   => :answered
  :remove      => :unpaid
}

fn shown(pack_id: Str, position: Int, saved: Payment) -> ShownPayment {
  ShownPayment { amount: saved.amount, entry: sessions.shown(pack_id, position, saved.entry) }
}
