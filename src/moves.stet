// Moving a session that was put on the wrong pack.
import calls { Seen }
import time
import server/backend { Tx, User }
import ../share/price_list { PackSize }
import ../share/typed { Typed }
import ./access { Opened }
import ./account
import ./entry { Entry, Place }
import ./rules/pack_rules
import ./sessions
import ./shown_entry { ShownEntry }
import ./state { State }

// `client` is none if the session stayed with the same one.
pub data OtherPack { id: Text, client: Typed?, size: PackSize, bought: time.Date }

// The other end of a move. A client is told nothing about a pack that's someone else's.
pub type End = visible(OtherPack) | hidden

pub data Trail { from: End?, to: End? }

// Where each of a pack's sessions was moved from and to, by its position.
export query trails(user: User, db: State, pack_id: Text) -> List<Trail> {
  claim succeeds == access.may_see(db, user, pack_id)
  claim if succeeds {
    db.pack(pack_id) is some(pack)
      and result.size == pack.sessions.size
      and every i in 0..result.size {
        leads_to(db, user, result[i].from, pack.sessions[i].moved_from)
          and leads_to(db, user, result[i].to, pack.sessions[i].moved_to)
      }
  }

  opened = access.to_read(db, user, pack_id)
  opened.pack.sessions.map(it => Trail {
    from: end_at(db, user, opened.client_id, it.moved_from),
    to: end_at(db, user, opened.client_id, it.moved_to),
  })
}

// Even a pack's id is only sent to someone who may see that pack.
spec fn leads_to(db: State, user: User, end: End?, place: Place?) -> Bool {
  id = place?.pack_id else return end is none
  if not access.may_see(db, user, id) { return end == some(:hidden) }
  end is some(:visible(other))
    and db.pack(id)?.purchase is some(purchase)
    and (other.id, other.size, other.bought) == (id, purchase.size, purchase.day)
}

fn end_at(db: State, user: User, client_id: Str, place: Place?) -> End? {
  claim leads_to(db, user, result, place)

  other = access.open(db, user, try place?.pack_id) else return :hidden
  :visible(OtherPack {
    id: other.id,
    client: if other.client_id != client_id { account.name_of(db, other.client_id) } else { none },
    size: other.pack.purchase.size,
    bought: other.pack.purchase.day,
  })
}

// `recorded` is how many sessions the trainer knew of on the new pack, as when she records one.
export mutation move(
  user: User,
  edit db: State,
  edit tx: Tx,
  seen: Seen<ShownEntry>,
  to_id: Text,
  recorded: Seen<Int>,
) {
  claim if succeeds { is_moved(old db, db, seen.value, to_id, old tx.now) }
  claim if succeeds {
    access.is_fair_to_pack(old db, db, user, seen.value.pack_id, old tx)
      and access.is_fair_to_pack(old db, db, user, to_id, old tx)
  }

  // Nobody pays for the session twice, and nor does it go unpaid.
  claim if succeeds {
    used(db, seen.value.pack_id) == used(old db, seen.value.pack_id) - 1
      and used(db, to_id) == used(old db, to_id) + 1
  }

  ShownEntry { pack_id, position, .. } = seen.value
  var source = access.to_change(db, user, pack_id, :trainer)
  saved = source.pack.sessions.get(position) else fail calls.not_found()
  seen.check_unchanged(ShownEntry(pack_id, position, saved))
  if to_id == pack_id { fail calls.invalid("The session is already on that pack.") }

  var target = access.to_change(db, user, to_id, :trainer)

  // Recording checks this too, but blames a field that a move doesn't have.
  if saved.day < target.pack.purchase.day {
    fail calls.invalid("That pack was bought after this session.")
  }

  (from, to) =
    (Place { pack_id, position }, Place { pack_id: to_id, position: target.pack.sessions.size })
  source.pack.move_out(position, to, tx.now)
  sessions.add(edit tx, edit target, recorded, saved.day, saved.note, from)
  save_both(edit db, source, target)
}

fn save_both(edit db: State, source: Opened, target: Opened) {
  proved require source.id != target.id

  claim identical(db, State { ..old db, packs: db.packs })
  claim db.packs.row(source.id)?.owner == source.client_id
  claim db.packs.row(target.id)?.owner == target.client_id
  claim identical(db.pack(source.id), some(source.pack))
  claim identical(db.pack(target.id), some(target.pack))
  claim every id: Text {
    id == source.id or id == target.id or identical(db.packs.row(id), (old db).packs.row(id))
  }

  source.save(edit db)
  target.save(edit db)
}

spec fn used(db: State, pack_id: Text) -> Int {
  db.pack(pack_id)?.sessions.count(it => it.status != :removed) else 0
}

// The session that was picked is struck out, the other pack has a fresh one, and no other session
// or pack has changed.
spec fn is_moved(before: State, after: State, picked: ShownEntry, to_id: Text, at: Moment) -> Bool {
  ShownEntry { pack_id, position, .. } = picked
  (some(source), some(target)) = (before.pack(pack_id), before.pack(to_id)) else return false
  (some(left), some(joined)) = (after.pack(pack_id), after.pack(to_id)) else return false
  saved = source.sessions.get(position) else return false
  (from, to) =
    (Place { pack_id, position }, Place { pack_id: to_id, position: target.sessions.size })
  to_id != pack_id
    and pack_rules.is_open(left)
    and pack_rules.is_open(joined)
    and (picked.status, picked.times_questioned) == (saved.status, saved.times_questioned)
    and left.has_moved_out(source, position, to)
    and joined.sessions
      == target.sessions
        + [Entry { day: saved.day, note: saved.note, recorded_at: at, moved_from: from }]
    and every id: Text {
      id == pack_id or id == to_id or identical(after.packs.row(id), before.packs.row(id))
    }
}
