// A session or a payment as the page shows it.
import time
import ../share/typed { Typed }
import ./entry { Entry, Status }
import ./roles { Role }

pub data ShownMessage { author: Role, text: Typed, at: Moment }

// The page sends this back with each decision, which is refused if the entry has changed since.
// `times_questioned` keeps a late Confirm from undoing a newer question.
pub data ShownEntry {
  pack_id: Text,
  key position: Int,
  day: time.Date,
  note: Typed,
  status: Status,
  messages: List<ShownMessage>,
  times_questioned: Int,
}

pub fn ShownEntry.new(pack_id: Str, position: Int, saved: Entry) -> ShownEntry {
  ShownEntry {
    pack_id,
    position,
    day: saved.day,
    note: Typed(saved.note),
    status: saved.status,
    messages: saved.messages.map(it => ShownMessage {
      author: it.author,
      text: Typed(it.text),
      at: it.at,
    }),
    times_questioned: saved.times_questioned,
  }
}

// Of two that are on one day, the one that was recorded later comes first.
pub fn newest_first<T: Copy + Owned>(recorded: [T], day_of: fn(T) -> time.Date) -> List<T> {
  recorded.sorted_by(day_of).reversed()
}
