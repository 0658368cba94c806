// A trainer records sessions, and their client confirms or questions them.
import calls { Seen }
import time
import server/backend { Tx, User }
import ./access { Opened }
import ./account
import ./dates
import ./pack { Pack }
import ./pack_mail
import ./entry { Decision, Entry, MessageText, Note, Place }
import ./rules/move_rules
import ./rules/pack_rules
import ./shown_entry { ShownEntry }
import ./state { State }

export query list(user: User, db: State, pack_id: Text) -> List<ShownEntry> {
  // No session is left out, since a client couldn't then question it.
  claim succeeds == access.may_see(db, user, pack_id)
  claim if succeeds {
    db.pack(pack_id) is some(pack) and shows_each(result, pack_id, pack.sessions)
  }

  show_each(pack_id, access.to_read(db, user, pack_id).pack.sessions)
}

spec fn shows_each(listed: [ShownEntry], pack_id: Str, recorded: [Entry]) -> Bool {
  listed.size == recorded.size and every position, saved in recorded {
    any it in listed {
      it.pack_id == pack_id
        and (it.position, it.day, it.status) == (position, saved.day, saved.status)
    }
  }
}

fn show_each(pack_id: Str, recorded: [Entry]) -> List<ShownEntry> {
  claim shows_each(result, pack_id, recorded)

  var sessions = List<ShownEntry>()
  for position, saved in recorded { sessions.push(ShownEntry(pack_id, position, saved)) }
  shown_entry.newest_first(sessions, it => it.day)
}

// `recorded` is how many sessions the trainer knew of. It keeps her from recording one on her
// laptop that she has already recorded on her phone.
export mutation record(
  user: User,
  edit db: State,
  edit tx: Tx,
  pack_id: Text,
  recorded: Seen<Int>,
  day: time.Date,
  note: Note,
) {
  claim if succeeds { access.is_fair_edit(old db, db, user, pack_id, old tx) }
  claim if succeeds {
    (old db).pack(pack_id) is some(was)
      and db.pack(pack_id) is some(now)
      and now.sessions == was.sessions + [Entry { day, note, recorded_at: old tx.now }]
  }

  var opened = access.to_change(db, user, pack_id, :trainer)
  add(edit tx, edit opened, recorded, day, note)
  opened.save(edit db)
}

// All that recording a session checks and does, short of saving the pack.
pub fn add(
  edit tx: Tx,
  edit opened: Opened,
  recorded: Seen<Int>,
  day: time.Date,
  note: Note,
  moved_from: Place? = none,
) {
  spec was = old opened.pack
  claim identical(opened, Opened {
    ..old opened,
    pack: Pack { ..was, sessions: opened.pack.sessions, recent_alerts: opened.pack.recent_alerts },
  })

  claim if succeeds {
    opened.pack.sessions
        == was.sessions + [Entry { day, note, recorded_at: old tx.now, moved_from }]
      and opened.pack.used() == was.used() + 1
      and (old tx).members.get(opened.client_id)?.disabled != true
      and pack_rules.times_new_sessions(was, opened.pack, old tx.now)
      and pack_rules.keeps_history(was, opened.pack)
      and pack_rules.is_part_of(:trainer, was, opened.pack)
      and (moved_from is not none or move_rules.moves_nothing(was, opened.pack))
  }

  if account.is_disabled(tx, opened.client_id) {
    fail account.disabled("couldn't question a session")
  }

  recorded.check_unchanged(
    opened.pack.sessions.size,
    message: "A session has just been added to this pack. Check that it isn't this one.",
  )
  dates.check_not_future(day, tx.now, "day")
  opened.pack.record(day, note, tx.now, moved_from)
  pack_mail.tell(edit tx, :session_recorded, edit opened)
}

export mutation confirm(user: User, edit db: State, edit tx: Tx, seen: Seen<ShownEntry>) {
  claim if succeeds { is_decided(old db, db, seen.value, :confirm, old tx.now) }

  decide(edit db, edit tx, user, seen, :confirm)
}

export mutation question(
  user: User,
  edit db: State,
  edit tx: Tx,
  seen: Seen<ShownEntry>,
  text: MessageText?,
) {
  // The rule against closing a pack only protects a client whose question is saved.
  claim if may_question(old db, user, seen, text) { succeeds }
  claim if succeeds {
    is_decided(old db, db, seen.value, :question(text), old tx.now)
  }

  decide(edit db, edit tx, user, seen, :question(text))
}

// A client can question any session that counts in their open pack, from a screen that's up to
// date. Only its message can be one too many.
spec fn may_question(db: State, user: User, seen: Seen<ShownEntry>, text: MessageText?) -> Bool {
  ShownEntry { pack_id, position, .. } = seen.value
  pack = db.pack(pack_id) else return false
  saved = pack.sessions.get(position) else return false
  db.packs.row(pack_id)?.owner == user.id
    and pack.payout is none
    and pack.voiding is none
    and saved.status != :removed
    and (text is none or saved.messages.count(it => it.author == :client) < 20)
    and identical(seen, Seen.of(ShownEntry(pack_id, position, saved)))
}

export mutation answer(
  user: User,
  edit db: State,
  edit tx: Tx,
  seen: Seen<ShownEntry>,
  text: MessageText,
) {
  claim if succeeds {
    is_decided(old db, db, seen.value, :answer(text), old tx.now)
  }

  decide(edit db, edit tx, user, seen, :answer(text))
}

export mutation remove(user: User, edit db: State, edit tx: Tx, seen: Seen<ShownEntry>) {
  claim if succeeds { is_decided(old db, db, seen.value, :remove, old tx.now) }

  decide(edit db, edit tx, user, seen, :remove)
}

// The decision is saved on the session that was picked, and no other session or pack has changed.
spec fn is_decided(
  before: State,
  after: State,
  picked: ShownEntry,
  decision: Decision,
  at: Moment,
) -> Bool {
  ShownEntry { pack_id, position, .. } = picked
  was = before.pack(pack_id) else return false
  now = after.pack(pack_id) else return false
  was.sessions.get(position) is some(undecided)
    and now.sessions.get(position) is some(decided)
    and decided.follows(undecided, decision, at)
    and after.packs.differs_only_at(before.packs, pack_id)
    and every i: Int { i == position or now.sessions.get(i) == was.sessions.get(i) }
}

fn decide(edit db: State, edit tx: Tx, user: User, seen: Seen<ShownEntry>, decision: Decision) {
  claim if succeeds {
    access.is_fair_edit(old db, db, user, seen.value.pack_id, old tx)
  }

  claim if succeeds { is_decided(old db, db, seen.value, decision, old tx.now) }

  ShownEntry { pack_id, position, .. } = seen.value
  var opened = access.to_change(db, user, pack_id, decision.side())
  saved = opened.pack.sessions.get(position) else fail calls.not_found()
  seen.check_unchanged(ShownEntry(pack_id, position, saved))
  opened.pack.decide(position, decision, tx.now)
  if news_of(decision) is some(news) { pack_mail.tell(edit tx, news, edit opened) }
  opened.save(edit db)
  prove identical(db.pack(pack_id), some(opened.pack))
}

table news_of(decision: Decision) -> pack_mail.News? {
  :question(_) => :session_questioned
  :answer(_)   => :answered
  else         => none
}
