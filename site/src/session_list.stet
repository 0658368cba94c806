// A pack's sessions, each with its messages and what the reader can do about it.
import calls
import locale
import widgets/dialog
import widgets/relative_time { RelativeTime }
import ../../share/messages { max_messages_each }
import ../../src/packs { Summary }
import ../../src/roles { Role }
import ../../src/sessions { MessageText, ShownMessage, ShownSession, Status }
import ./pack_parts { is_open }

table look_of(status: Status) -> (Str, Literal) {
  :unconfirmed => ("Not confirmed", "warning")
  :confirmed   => ("Confirmed", "success")
  :questioned  => ("Questioned", "danger")
  :removed     => ("Removed, not charged", "")
}

pub view SessionList(sessions: List<ShownSession>, pack: Summary) {
  <ul class="sessions">
    for session in sessions {
      <SessionRow session={session} pack={pack}/>
    }
  </ul>
}

view SessionRow(session: ShownSession, pack: Summary) {
  live decision = calls.deciding_on(session)
  live date = locale.date(session.day, :month_and_day)
  live may_change = is_open(pack) and session.status is not :removed
  var is_writing = false

  fn confirm() {
    // allow(unchecked-edit): What's being confirmed is the day and the note, which never change.
    await Server.sessions.confirm(calls.Seen.of(session))
  }

  fn question() {
    if session.messages.count(it => it.author is :client) < max_messages_each {
      @is_writing = true
    } else {
      // allow(unchecked-edit): The same goes for what's being questioned.
      await Server.sessions.question(calls.Seen.of(session), none)
    }
  }

  fn remove() {
    detail = "{pack.client} gets the session back. This can't be undone."
    if await dialog.confirm(
      "Remove the session on {@date}?",
      detail,
      accept: "Remove session",
      is_destructive: true,
    ) {
      await Server.sessions.remove(@decision.seen)
    }
  }

  <li class="session {session.status.name}" tabindex="-1">
    <SessionHeading session={session}/>
    if @may_change and not @is_writing {
      <SessionButtons
        status={session.status}
        date={@date}
        side={pack.side}
        on.reply={@is_writing = true}
        on.question={await question()}
        on.confirm={await confirm()}
        on.remove={await remove()}
      />
    }
    for i, message in session.messages key i {
      <MessageBubble message={message} client={pack.client} side={pack.side}/>
    }
    if @may_change and @is_writing {
      <MessageForm session={session} side={pack.side} on.close={@is_writing = false}/>
    }
  </li>
}

view SessionHeading(session: ShownSession) {
  (label, tone) = look_of(session.status)

  <div class="session-heading">
    <p>
      <strong>
        {locale.weekday_name(session.day.weekday(), short: true)} ", " {locale.date(session.day)}
      </strong>
    </p>
    if not session.note.is_blank() { <p>{session.note}</p> }
    <small class="status {tone}">{label}</small>
  </div>
}

view SessionButtons(
  status: Status,
  date: Str,
  side: Role,
  on.reply,
  on.question,
  on.confirm,
  on.remove,
) {
  <div class="row session-buttons">
    if status is :questioned {
      <button class="small" aria-label="Reply about {date}" on.click={on.reply()}>"Reply"</button>
    } else if side is :client {
      <button class="small ghost" aria-label="Question {date}" on.click={await on.question()}>
        "Question"
      </button>
    }
    if side is :trainer {
      <button class="small ghost" aria-label="Remove {date}" on.click={await on.remove()}>
        "Remove"
      </button>
    } else if status is not :confirmed {
      <button
        class="small"
        class.primary={status is :unconfirmed}
        aria-label="Confirm {date}"
        on.click={await on.confirm()}
      >
        "Confirm"
      </button>
    }
  </div>
}

view MessageBubble(message: ShownMessage, client: Str, side: Role) {
  author = if message.author == side {
    "You"
  } else if side is :client {
    "Your trainer"
  } else {
    client
  }

  <div class="message" class.own={message.author == side}>
    <small class="muted">
      <b>{author}</b> " · " <RelativeTime at={message.at} is_past={true}/>
    </small>
    <p>{message.text}</p>
  </div>
}

view MessageForm(session: ShownSession, side: Role, on.close) {
  fn send(text: MessageText) {
    match side {
      // allow(unchecked-edit): A conversation is meant to move on as they watch.
      :client => await Server.sessions.question(calls.Seen.of(session), text)
      // allow(unchecked-edit): The same goes for the trainer.
      :trainer => await Server.sessions.answer(calls.Seen.of(session), text)
    }

    await on.close()
  }

  <form on.submit={await send(form)}>
    <label>
      if side is :trainer or session.status is :questioned {
        "Your reply"
      } else {
        "What doesn't look right?"
      }
      <textarea name="text" required autofocus></textarea>
    </label>
    <footer>
      <button type="button" class="small" on.click={on.close()}>"Cancel"</button>
      <button class="small primary">"Send"</button>
    </footer>
  </form>
}
