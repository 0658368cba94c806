// A client asks to stop, and the trainer closes the pack with its refund.
import calls { Seen }
import server/backend { Tx, User }
import ./access
import ./account
import ./pack_mail
import ./packs { Summary }
import ./state { State }

// `stop_changes` is how many the client knew of, so that a late request can't undo a newer one.
export mutation set_requested(
  user: User,
  edit db: State,
  edit tx: Tx,
  pack_id: Text,
  stop_changes: Seen<Int>,
  is_requested: Bool,
) {
  claim if succeeds { access.is_fair_edit(old db, db, user, pack_id, old tx) }

  var opened = access.to_change(db, user, pack_id, :client)
  if opened.pack.is_stop_requested == is_requested { return }
  stop_changes.check_unchanged(opened.pack.stop_changes, message: packs.just_changed)
  opened.pack.is_stop_requested = is_requested
  opened.pack.stop_changes += 1
  if is_requested { pack_mail.tell(edit tx, :stopping, edit opened) }
  opened.save(edit db)
}

// `seen` has what the trainer agreed to. It's only compared, and never saved.
export mutation close(user: User, edit db: State, edit tx: Tx, seen: Seen<Summary>) {
  claim if succeeds { access.is_fair_edit(old db, db, user, seen.value.id, old tx) }

  claim if succeeds { db.pack(seen.value.id)?.payout?.refund == seen.value.refund }

  // She knew how many sessions the client gives up, and whether they had asked to.
  claim if succeeds {
    (old db).pack(seen.value.id) is some(was)
      and seen.value.left == was.purchase.size - was.sessions.count(it => it.status != :removed)
      and (seen.value.stage == :stopping) == was.is_stop_requested
  }

  var opened = access.to_change(db, user, seen.value.id, :trainer)
  is_disabled = account.is_disabled(tx, opened.client_id)
  as_it_was = packs.summarize(db, opened)

  // This goes first, so that if a question has just come in, she's told about that.
  opened.pack.close(tx.now, is_disabled, db.enabled_at.get(opened.client_id))
  seen.check_unchanged(as_it_was, message: packs.just_changed)
  pack_mail.tell(edit tx, :closed, edit opened)
  opened.save(edit db)
}
