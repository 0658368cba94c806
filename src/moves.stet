// Moving a session that was put on the wrong pack.
import calls { Seen }
import time
import server/backend { Tx, User }
import ../share/price_list { PackSize }
import ./access
import ./account
import ./entry { Place }
import ./sessions { ShownEntry }
import ./state { State }

// `client` is none if the session stayed with the same one.
pub data OtherPack { id: Text, client: Text?, size: PackSize, bought: time.Date }

// The other end of a move. A client is told nothing about a pack that's someone else's.
pub type End = visible(OtherPack) | hidden

pub data Trail { from: End?, to: End? }

// Where each of a pack's sessions was moved from and to, by its position.
export query trails(user: User, db: State, pack_id: Text) -> List<Trail> {
  opened = access.to_read(db, user, pack_id)
  opened.pack.sessions.map(it => Trail {
    from: end_at(db, user, opened.client_id, it.moved_from),
    to: end_at(db, user, opened.client_id, it.moved_to),
  })
}

fn end_at(db: State, user: User, client_id: Str, place: Place?) -> End? {
  other = access.open(db, user, try place?.pack_id) else return :hidden
  :visible(OtherPack {
    id: other.id,
    client: if other.client_id != client_id { account.name_of(db, other.client_id) } else { none },
    size: other.pack.purchase.size,
    bought: other.pack.purchase.day,
  })
}

// `recorded` is how many sessions the trainer knew of on the new pack, as when she records one.
export mutation move(
  user: User,
  edit db: State,
  edit tx: Tx,
  seen: Seen<ShownEntry>,
  to_id: Text,
  recorded: Seen<Int>,
) {
  ShownEntry { pack_id, position, .. } = seen.value
  var source = access.to_change(db, user, pack_id, :trainer)
  saved = source.pack.sessions.get(position) else fail calls.not_found()
  seen.check_unchanged(sessions.shown(pack_id, position, saved))
  if to_id == pack_id { fail calls.invalid("The session is already on that pack.") }

  var target = access.to_change(db, user, to_id, :trainer)

  // Recording checks this too, but blames a field that a move doesn't have.
  if saved.day < target.pack.purchase.day {
    fail calls.invalid("That pack was bought after this session.")
  }

  (from, to) =
    (Place { pack_id, position }, Place { pack_id: to_id, position: target.pack.sessions.size })
  source.pack.move_out(position, to, tx.now)
  sessions.add(edit tx, edit target, recorded, saved.day, saved.note, from)
  source.save(edit db)
  target.save(edit db)
}
