// A client asks to stop, and the trainer closes the pack with its refund.
import calls { Seen }
import server/backend { Tx, User }
import ./access
import ./pack_mail
import ./packs { Summary }
import ./state { State }

export mutation set_requested(
  user: User,
  edit db: State,
  edit tx: Tx,
  pack_id: Text,
  is_requested: Bool,
) {
  claim if succeeds { access.is_fair_edit(old db, db, user, pack_id) }

  var opened = access.to_change(db, user, pack_id, :client)
  if opened.pack.is_stop_requested == is_requested { return }
  opened.pack.is_stop_requested = is_requested
  if is_requested { pack_mail.tell(edit tx, :stopping, edit opened) }
  opened.save(edit db)
}

// `seen` has the refund that the trainer agreed to. It's only compared, and never saved.
export mutation close(user: User, edit db: State, edit tx: Tx, seen: Seen<Summary>) {
  claim if succeeds { access.is_fair_edit(old db, db, user, seen.value.id) }

  var opened = access.to_change(db, user, seen.value.id, :trainer)
  as_it_was = packs.summarize(db, opened)

  // This goes first, so that if a question has just come in, she's told about that.
  opened.pack.close(tx.now)
  seen.check_unchanged(as_it_was, message: "This pack has just changed. Check it and try again.")
  pack_mail.tell(edit tx, :closed, edit opened)
  opened.save(edit db)
}
