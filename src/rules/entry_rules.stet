// What the rules about sessions and about payments have in common.
import ../entry { Entry, Status }
import ../roles { Role }

pub fn continues(was: Entry, now: Entry) -> Bool {
  now.day == was.day
    and now.note == was.note
    and now.recorded_at == was.recorded_at
    and (was.status != :removed or now.status == :removed)
    and was.messages.size <= now.messages.size
    and every i in 0..was.messages.size { now.messages[i] == was.messages[i] }
}

// Messages are only ever added, so if the other side has as many as before, none was forged.
pub fn is_step_by(side: Role, was: Entry, now: Entry) -> Bool {
  (now.status == was.status or may_set(side, now.status))
    and now.messages.count(it => it.author != side) == was.messages.count(it => it.author != side)
}

table may_set(side: Role, status: Status) -> Bool {
  :client  | :confirmed or :questioned => true
  :trainer | :removed                  => true
  _        | _                         => false
}
