// A trainer records the payments of a refund, and their client confirms or questions them.
import calls { Seen }
import time
import server/backend { Tx, User }
import ../share/money { Portion }
import ./access
import ./closing { Payment }
import ./dates
import ./entry { Entry, Note }
import ./pack_mail
import ./sessions { ShownEntry }
import ./state { State }

pub data ShownPayment { amount: Portion, entry: ShownEntry }

// The latest is first.
export query list(user: User, db: State, pack_id: Text) -> List<ShownPayment> {
  closed = access.to_read(db, user, pack_id).pack.closing else return []
  var payments = List<ShownPayment>()
  for position, saved in closed.payments { payments.push(shown(pack_id, position, saved)) }
  payments.sorted_by(it => it.entry.day).reversed()
}

// `movements` is how many the trainer knew of, so that she can't pay twice from two screens.
export mutation record(
  user: User,
  edit db: State,
  edit tx: Tx,
  pack_id: Text,
  movements: Seen<Int>,
  amount: Portion,
  day: time.Date,
  note: Note,
) {
  var opened = access.as_side(db, user, pack_id, :trainer)
  var closed = opened.pack.tracked_closing()
  movements.check_unchanged(closed.movements(), message: closing.just_moved)
  dates.check_not_future(day, tx.now, "day")
  opened.pack.check_bought_by(day)
  closed.pay(Payment { amount, entry: Entry { day, note, recorded_at: tx.now } })
  opened.pack.closing = closed
  pack_mail.tell(edit tx, :paid, edit opened)
  opened.save(edit db)
}

fn shown(pack_id: Str, position: Int, saved: Payment) -> ShownPayment {
  ShownPayment { amount: saved.amount, entry: sessions.shown(pack_id, position, saved.entry) }
}
