// The rule about moving a session from one pack to another.
import server/saved_state { Tx }
import ../entry { Entry, Place }
import ../pack { Pack }
import ../state { State }
import ./changes { inside }
import ./pack_rules

pub fn apply(before: State, after: State, edit tx: Tx) {
  kept_moves = tx.keeps_rule(
    "a move changes both of its packs, and where a session was moved is never rewritten",
    after.packs.all_changes(before.packs, (id, was, now) => {
      (some(earlier), some(later)) = (was, now) else return true
      not pack_rules.is_open(inside(earlier))
        or moves_nothing(inside(earlier), inside(later))
        or has_whole_moves(before, after, id)
    }),
  )
  proved require kept_moves
}

pub fn moves_nothing(was: Pack, now: Pack) -> Bool {
  every i in 0..now.sessions.size {
    if i < was.sessions.size {
      now.sessions[i].moved_from == was.sessions[i].moved_from
        and now.sessions[i].moved_to == was.sessions[i].moved_to
    } else {
      now.sessions[i].moved_from is none and now.sessions[i].moved_to is none
    }
  }
}

// Whether each of a pack's sessions says what it did about being moved, or is one end of a move.
fn has_whole_moves(before: State, after: State, pack_id: Text) -> Bool {
  (some(old_row), some(new_row)) =
    (before.packs.get(pack_id), after.packs.get(pack_id)) else return false
  (was, now) = (inside(old_row), inside(new_row))
  every position in 0..now.sessions.size {
    (here, it) = (Place { pack_id, position }, now.sessions[position])
    (it.moved_to == was.sessions.get(position)?.moved_to
        or (it.moved_to is some(to) and is_move(before, after, here, to)))
      and (it.moved_from == was.sessions.get(position)?.moved_from
        or (it.moved_from is some(from) and is_move(before, after, from, here)))
  }
}

// Whether a session that counted has just been struck out, and recorded afresh on another pack.
fn is_move(before: State, after: State, from: Place, to: Place) -> Bool {
  was = session_at(before, from) else return false
  (some(struck), some(added)) = (session_at(after, from), session_at(after, to)) else return false
  from.pack_id != to.pack_id
    and was.status != :removed
    and was.moved_to is none
    and struck.status == :removed
    and struck.moved_to == to
    and session_at(before, to) is none
    and (added.day, added.note, added.status) == (was.day, was.note, :unconfirmed)
    and added.moved_from == from
}

fn session_at(db: State, place: Place) -> Entry? {
  inside(try db.packs.get(place.pack_id)).sessions.get(place.position)
}
