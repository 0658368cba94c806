// A session or a payment, with its messages and what the reader can do about it.
import widgets/relative_time { RelativeTime }
import ../../share/messages { max_messages_each }
import ../../share/typed { Typed }
import ../../src/entry { MessageText, Status }
import ../../src/packs { Summary }
import ../../src/roles { Role }
import ../../src/shown_entry { ShownEntry, ShownMessage }

table look_of(status: Status) -> (Str, Literal) {
  :unconfirmed => ("Not confirmed", "warning")
  :confirmed   => ("Confirmed", "success")
  :questioned  => ("Questioned", "danger")
  :removed     => ("Removed", "")
}

// `name` tells its buttons from those of other rows. `if_removed` says what removing it has done.
// `details` is drawn under its status, and `trainer_buttons` beside Remove.
pub view EntryRow(
  entry: ShownEntry,
  pack: Summary,
  title: Str,
  name: Str,
  if_removed: Str,
  is_locked: Bool = false,
  on.confirm,
  on.question: MessageText?,
  on.answer: MessageText,
  on.remove,
  details: view(),
  trainer_buttons: view(),
) {
  live may_change = not is_locked and entry.status is not :removed
  var is_writing = false

  fn question() {
    if entry.messages.count(it => it.author is :client) < max_messages_each {
      @is_writing = true
    } else {
      await on.question(none)
    }
  }

  fn send(text: MessageText) {
    match pack.side {
      :client => await on.question(text)
      :trainer => await on.answer(text)
    }

    @is_writing = false
  }

  <li class="entry {entry.status.name}" tabindex="-1">
    <EntryHeading entry={entry} title={title} if_removed={if_removed}>details()</EntryHeading>
    if @may_change and not @is_writing {
      <EntryButtons
        status={entry.status}
        name={name}
        side={pack.side}
        on.reply={@is_writing = true}
        on.question={await question()}
        on.confirm={await on.confirm()}
        on.remove={await on.remove()}
      >
        trainer_buttons()
      </EntryButtons>
    }
    for i, message in entry.messages key i {
      <MessageBubble message={message} client={pack.client} side={pack.side}/>
    }
    if @may_change and @is_writing {
      <MessageForm
        status={entry.status}
        side={pack.side}
        on.send={await send(value)}
        on.close={@is_writing = false}
      />
    }
  </li>
}

view EntryHeading(entry: ShownEntry, title: Str, if_removed: Str, children: view()) {
  (label, tone) = look_of(entry.status)

  <div class="entry-heading">
    <p><strong>{title}</strong></p>
    if not Str(entry.note).is_blank() { <p>{entry.note}</p> }
    <small class="status {tone}">
      if entry.status is :removed { "{label}, {if_removed}" } else { "{label}" }
    </small>
    children()
  </div>
}

view EntryButtons(
  status: Status,
  name: Str,
  side: Role,
  on.reply,
  on.question,
  on.confirm,
  on.remove,
  children: view(),
) {
  <div class="row entry-buttons">
    if status is :questioned {
      <button class="small" aria-label="Reply about {name}" on.click={on.reply()}>"Reply"</button>
    } else if side is :client {
      <button class="small ghost" aria-label="Question {name}" on.click={await on.question()}>
        "Question"
      </button>
    }
    if side is :trainer {
      children()
      <button class="small ghost" aria-label="Remove {name}" on.click={await on.remove()}>
        "Remove"
      </button>
    } else if status is not :confirmed {
      <button
        class="small"
        class.primary={status is :unconfirmed}
        aria-label="Confirm {name}"
        on.click={await on.confirm()}
      >
        "Confirm"
      </button>
    }
  </div>
}

view MessageBubble(message: ShownMessage, client: Typed, side: Role) {
  author = if message.author == side {
    "You"
  } else if side is :client {
    "Your trainer"
  } else {
    "{client}"
  }

  <div class="message" class.own={message.author == side}>
    <small class="muted">
      <b>{author}</b> " · " <RelativeTime at={message.at} is_past={true}/>
    </small>
    <p>{message.text}</p>
  </div>
}

view MessageForm(status: Status, side: Role, on.send: MessageText, on.close) {
  fn send(text: MessageText) { await on.send(text) }

  <form on.submit={await send(form)}>
    <label>
      if side is :trainer or status is :questioned {
        "Your reply"
      } else {
        "What doesn't look right?"
      }
      <textarea name="text" required autofocus></textarea>
    </label>
    <footer>
      <button type="button" class="small" on.click={on.close()}>"Cancel"</button>
      <button class="small primary">"Send"</button>
    </footer>
  </form>
}
