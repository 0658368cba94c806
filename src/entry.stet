// Something that the trainer has recorded on a pack, and what she and its client have said about
// it.
import calls
import time
import ../share/checking { hours_to_check }
import ../share/messages { max_messages_each }
import ./roles { Role }

pub type Kind = session | payment

pub type Note = Text where it.char_count() <= 120, "Keep the note to 120 characters."

pub type MessageText = Text
  where not it.is_blank() and it.char_count() <= 500, "Write a message of up to 500 characters."

pub data Message { author: Role, text: MessageText, at: Moment }

pub type Status = unconfirmed | confirmed | questioned | removed

// Where a session is saved.
pub data Place { pack_id: Text, position: Int }

pub data Entry {
  day: time.Date,
  note: Note,
  status: Status = :unconfirmed,
  messages: List<Message> = [],
  times_questioned: Int = 0,
  recorded_at: Moment? = none,  // Earlier builds didn't save this.

  // Whether the trainer has answered since the client last asked. Nor did they save this.
  is_answered: Bool? = none,

  // A move removes a session from one pack and records it on another. Each names the other.
  moved_from: Place? = none,
  moved_to: Place? = none,
}

pub fn Entry.awaits_answer(self) -> Bool {
  if @status is not :questioned { return false }
  if @is_answered is some(is_answered) { return not is_answered }

  // A question that had no message may have come after the last answer.
  @messages.last()?.author != :trainer
    or @times_questioned > @messages.count(it => it.author == :client)
}

// When a session stops holding up its pack, or none if it doesn't have to be waited for. Its
// hours start afresh when its client's account is enabled.
pub fn Entry.wait_end(self, enabled_at: Moment?) -> Moment? {
  claim every at: Moment {
    (result is some(end) and at < end)
      == (@status == :unconfirmed
        and ((@recorded_at is some(recorded) and at < recorded + 72h)
          or (enabled_at is some(enabled) and at < enabled + 72h)))
  }

  if @status is not :unconfirmed { return none }
  start = match (@recorded_at, enabled_at) {
    (some(recorded), some(enabled)) => max(recorded, enabled)
    (some(known), none) | (none, some(known)) => known
    (none, none) => return none
  }

  start + 1h * hours_to_check
}

// A question needs no message, so a client who has none left can still ask one.
pub type Decision = confirm | question(MessageText?) | answer(MessageText) | remove

// Whose decision it is.
pub table Decision.side(self) -> Role {
  :confirm or :question(_) => :client
  :answer(_) or :remove    => :trainer
}

// When a decision has to be taken. The limit is written out, so that it doesn't follow the code's.
pub spec fn Entry.allows(self, decision: Decision) -> Bool {
  match decision {
    :confirm | :remove => @status != :removed
    :question(text) =>
      @status != :removed and (text is none or @messages.count(it => it.author == :client) < 20)
    :answer(_) => @status == :questioned and @messages.count(it => it.author == :trainer) < 20
  }
}

// Whether this entry is what `decision` has to make of `was`.
pub spec fn Entry.follows(self, was: Entry, decision: Decision, at: Moment) -> Bool {
  @day == was.day and @note == was.note and match decision {
    :confirm => @status == :confirmed and @messages == was.messages
    :remove => @status == :removed and @messages == was.messages
    :question(none) => @awaits_answer() and @messages == was.messages
    :question(some(text)) =>
      @awaits_answer() and @messages == was.messages + [Message { author: :client, text, at }]
    :answer(text) => @status == :questioned
      and not @awaits_answer()
      and @messages == was.messages + [Message { author: :trainer, text, at }]
  }
}

pub fn Entry.apply(edit self, kind: Kind, decision: Decision, at: Moment) {
  match decision {
    :confirm => @confirm(kind)
    :question(text) => @question(kind, text, at)
    :answer(text) => @answer(kind, text, at)
    :remove => @remove(kind)
  }
}

fn Entry.confirm(edit self, kind: Kind) {
  @check_not_removed(kind)
  @status = :confirmed
}

fn Entry.question(edit self, kind: Kind, reason: MessageText?, at: Moment) {
  @check_not_removed(kind)
  if reason is some(text) { @add_message(kind, Message { author: :client, text, at }) }
  @status = :questioned
  @times_questioned += 1
  @is_answered = false
}

// An answer leaves the question open, since the trainer can't overrule her client.
fn Entry.answer(edit self, kind: Kind, text: MessageText, at: Moment) {
  if @status is not :questioned {
    fail calls.invalid("This {kind.name} isn't being questioned.")
  }

  @add_message(kind, Message { author: :trainer, text, at })
  @is_answered = true
}

fn Entry.remove(edit self, kind: Kind) {
  @check_not_removed(kind)
  @status = :removed
}

fn Entry.check_not_removed(self, kind: Kind) {
  if @status is :removed {
    fail calls.invalid("This {kind.name} has been removed, so it doesn't count.")
  }
}

fn Entry.add_message(edit self, kind: Kind, take message: Message) {
  if @messages.count(earlier => earlier.author == message.author) >= max_messages_each {
    fail calls.invalid(
      "You can't write more than {max_messages_each} messages about one {kind.name}."
    )
  }

  @messages.push(message)
}
