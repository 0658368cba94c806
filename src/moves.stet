// Moving a session that was put on the wrong pack.
import calls { Seen }
import server/backend { Tx, User }
import ./access
import ./entry { Place }
import ./sessions { ShownEntry }
import ./state { State }

// `recorded` is how many sessions the trainer knew of on the new pack, as when she records one.
export mutation move(
  user: User,
  edit db: State,
  edit tx: Tx,
  seen: Seen<ShownEntry>,
  to_id: Text,
  recorded: Seen<Int>,
) {
  ShownEntry { pack_id, position, .. } = seen.value
  var source = access.to_change(db, user, pack_id, :trainer)
  saved = source.pack.sessions.get(position) else fail calls.not_found()
  seen.check_unchanged(sessions.shown(pack_id, position, saved))
  if to_id == pack_id { fail calls.invalid("The session is already on that pack.") }

  var target = access.to_change(db, user, to_id, :trainer)
  (from, to) =
    (Place { pack_id, position }, Place { pack_id: to_id, position: target.pack.sessions.size })
  source.pack.move_out(position, to, tx.now)
  sessions.add(edit tx, edit target, recorded, saved.day, saved.note, from)
  source.save(edit db)
  target.save(edit db)
}
