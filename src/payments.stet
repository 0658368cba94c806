// A trainer records the payments of a refund, and their client confirms or questions them.
import calls { Seen }
import time
import server/backend { Tx, User }
import ../share/money { Portion }
import ./access { Opened }
import ./payout { Payout, Payment }
import ./dates
import ./entry { Decision, Entry, MessageText, Note }
import ./pack { Pack }
import ./pack_mail { News }
import ./shown_entry { ShownEntry }
import ./state { State }

// The page sends this back with each decision, which is refused if the payment has changed since.
pub data ShownPayment { amount: Portion, entry: ShownEntry }

export query list(user: User, db: State, pack_id: Text) -> List<ShownPayment> {
  // No payment is left out, since a client couldn't then question it.
  claim succeeds == access.may_see(db, user, pack_id)
  claim if succeeds {
    db.pack(pack_id) is some(pack) and shows_each(result, pack_id, pack.payout?.payments else [])
  }

  show_each(pack_id, access.to_read(db, user, pack_id).pack.payout?.payments else [])
}

spec fn shows_each(listed: [ShownPayment], pack_id: Str, recorded: [Payment]) -> Bool {
  listed.size == recorded.size and every position, saved in recorded {
    any it in listed {
      it.entry.pack_id == pack_id
        and (it.entry.position, it.amount, it.entry.status)
          == (position, saved.amount, saved.entry.status)
    }
  }
}

fn show_each(pack_id: Str, recorded: [Payment]) -> List<ShownPayment> {
  claim shows_each(result, pack_id, recorded)

  var payments = List<ShownPayment>()
  for position, saved in recorded { payments.push(shown(pack_id, position, saved)) }
  shown_entry.newest_first(payments, it => it.entry.day)
}

// `movements` is the request's name for the `payout_changes` that the trainer knew of. It keeps her
// from paying twice from two screens.
export mutation record(
  user: User,
  edit db: State,
  edit tx: Tx,
  pack_id: Text,
  movements: Seen<Int>,
  amount: Portion,
  day: time.Date,
  note: Note,
) {
  claim if succeeds { access.is_fair_settling(old db, db, user, pack_id) }
  claim if succeeds {
    (old db).pack(pack_id)?.payout is some(was)
      and db.pack(pack_id)?.payout is some(now)
      and movements.value == was.changes()
      and now.payments
        == was.payments + [Payment { amount, entry: Entry { day, note, recorded_at: old tx.now } }]
  }

  opened = access.as_side(db, user, pack_id, :trainer)
  var closed = opened.pack.tracked_payout()
  movements.check_unchanged(closed.changes(), message: payout.just_changed)
  dates.check_not_future(day, tx.now, "day")
  opened.pack.check_bought_by(day)
  closed.pay(Payment { amount, entry: Entry { day, note, recorded_at: tx.now } })
  save(edit db, edit tx, opened, closed, :payment_recorded)
}

export mutation confirm(user: User, edit db: State, edit tx: Tx, seen: Seen<ShownPayment>) {
  claim if succeeds { is_decided(old db, db, seen.value, :confirm, old tx.now) }

  decide(edit db, edit tx, user, seen, :confirm)
}

export mutation question(
  user: User,
  edit db: State,
  edit tx: Tx,
  seen: Seen<ShownPayment>,
  text: MessageText?,
) {
  claim if may_question(old db, user, seen, text) { succeeds }
  claim if succeeds {
    is_decided(old db, db, seen.value, :question(text), old tx.now)
  }

  decide(edit db, edit tx, user, seen, :question(text))
}

// A client can question any payment of theirs that counts, however old, from a screen that's up to
// date. Only its message can be one too many.
spec fn may_question(db: State, user: User, seen: Seen<ShownPayment>, text: MessageText?) -> Bool {
  ShownEntry { pack_id, position, .. } = seen.value.entry
  pack = db.pack(pack_id) else return false
  closed = pack.payout else return false
  saved = closed.payments.get(position) else return false
  db.packs.row(pack_id)?.owner == user.id
    and pack.voiding is none
    and closed.is_tracked
    and saved.entry.status != :removed
    and (text is none or saved.entry.messages.count(it => it.author == :client) < 20)
    and identical(seen, Seen.of(shown(pack_id, position, saved)))
}

export mutation answer(
  user: User,
  edit db: State,
  edit tx: Tx,
  seen: Seen<ShownPayment>,
  text: MessageText,
) {
  claim if succeeds {
    is_decided(old db, db, seen.value, :answer(text), old tx.now)
  }

  decide(edit db, edit tx, user, seen, :answer(text))
}

export mutation remove(user: User, edit db: State, edit tx: Tx, seen: Seen<ShownPayment>) {
  claim if succeeds { is_decided(old db, db, seen.value, :remove, old tx.now) }

  decide(edit db, edit tx, user, seen, :remove)
}

// The decision is saved on the payment that was picked, and no other payment or pack has changed.
spec fn is_decided(
  before: State,
  after: State,
  picked: ShownPayment,
  decision: Decision,
  at: Moment,
) -> Bool {
  ShownEntry { pack_id, position, .. } = picked.entry
  before.pack(pack_id)?.payout is some(was)
    and after.pack(pack_id)?.payout is some(now)
    and now.follows(was, position, decision, at)
    and after.packs.differs_only_at(before.packs, pack_id)
}

fn decide(edit db: State, edit tx: Tx, user: User, seen: Seen<ShownPayment>, decision: Decision) {
  claim if succeeds {
    access.is_fair_settling(old db, db, user, seen.value.entry.pack_id)
  }

  claim if succeeds { is_decided(old db, db, seen.value, decision, old tx.now) }

  ShownEntry { pack_id, position, .. } = seen.value.entry
  opened = access.as_side(db, user, pack_id, decision.side())
  var closed = opened.pack.tracked_payout()
  saved = closed.payments.get(position) else fail calls.not_found()
  seen.check_unchanged(shown(pack_id, position, saved))
  closed.decide(position, decision, tx.now)
  save(edit db, edit tx, opened, closed, news_of(decision))
}

fn save(edit db: State, edit tx: Tx, take opened: Opened, closed: Payout, news: News?) {
  claim identical(db, State { ..old db, packs: db.packs })
  claim db.packs.differs_only_at(old db.packs, old opened.id)
  claim db.packs.row(old opened.id)?.owner == old opened.client_id
  claim db.pack(old opened.id) is some(now)
    and identical(now, Pack { ..old opened.pack, payout: closed, recent_alerts: now.recent_alerts })

  opened.pack.payout = closed
  if news is some(it) { pack_mail.tell(edit tx, it, edit opened) }
  opened.save(edit db)
}

table news_of(decision: Decision) -> News? {
  :confirm     => none
  :question(_) => :payment_questioned
  :answer(_)   => :answered
  :remove      => :payment_removed
}

fn shown(pack_id: Str, position: Int, saved: Payment) -> ShownPayment {
  ShownPayment { amount: saved.amount, entry: ShownEntry(pack_id, position, saved.entry) }
}
