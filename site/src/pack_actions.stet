// What each side can do with a pack, and the notices that say where it has got to.
import calls
import icons { Icon }
import locale
import widgets/dialog
import ../../share/money { Money }
import ../../src/packs { Detail, Summary }
import ../../src/sales
import ../../src/stopping
import ../../src/transfers { Link }
import ./closing_wait { hours_for_trainer }
import ./formats { cash, session_count }
import ./pack_wording { turn_line }
import ./payment_dialog { PaymentDialog }
import ./session_dialog { SessionDialog }

pub view TrainerActions(pack: Summary, drawn: List<Link>) {
  live decision = calls.deciding_on(pack)
  live hours = hours_for_trainer(pack)
  var is_recording = false

  fn close() {
    question = "Close this pack and refund {cash(pack.refund, pack.currency)}?"
    if await dialog.confirm(question, closing_warning(pack), accept: "Close and refund") {
      await Server.stopping.close(@decision.seen)
    }
  }

  fn void() {
    var detail = "This is for a purchase that was recorded by mistake. It can't be undone. "
      + "{pack.client} will still see the pack, marked as void, with no refund."
    if not drawn.is_empty() {
      amount = cash(drawn.sum(link => Money(link.amount)), pack.currency)
      detail += " The {amount} that came from earlier refunds will be owed again."
    }

    if await dialog.confirm("Void this pack?", detail, accept: "Void pack", is_destructive: true) {
      await Server.sales.void(@decision.seen)
    }
  }

  <div class="row">
    if pack.used == 0 {
      <button class="ghost" on.click={await void()}>"Void"</button>
    }
    <button disabled={pack.questioned > 0 or @hours.wait is not none} on.click={await close()}>
      "Close pack"
    </button>
    if pack.left > 0 {
      <button class="primary" on.click={@is_recording = true}>
        <Icon name={icons.plus}/>
        "Record a session"
      </button>
    }
  </div>
  if @is_recording {
    <SessionDialog pack={pack} on.close={@is_recording = false}/>
  }
}

// A question would hide a request to stop from the stage, but then the pack can't be closed.
fn closing_warning(pack: Summary) -> Text {
  var warning = ""
  if pack.left > 0 {
    unasked = if pack.stage is :stopping { "" } else { ", and hasn't asked to stop" }
    warning += "{pack.client} gives up {session_count(pack.left)}{unasked}. "
  }

  if pack.unconfirmed > 0 {
    unchecked = session_count(pack.unconfirmed)
    warning += "{pack.client} hasn't confirmed {unchecked}, and can't question any afterward. "
  }

  warning + "You pay the refund yourself, and the pack can't be reopened."
}

pub view PaymentButton(pack: Summary) {
  var is_recording = false

  if pack.owed > 0 {
    <button class="primary" on.click={@is_recording = true}>
      <Icon name={icons.plus}/>
      "Record a payment"
    </button>
  }
  if @is_recording {
    <PaymentDialog pack={pack} on.close={@is_recording = false}/>
  }
}

pub view ClientActions(pack: Summary, is_stop_requested: Bool, stop_changes: Int) {
  fn set_requested(is_requested: Bool) {
    // allow(unchecked-edit): Only the client changes this, and the button says what it will do.
    await Server.stopping.set_requested(pack.id, calls.Seen.of(stop_changes), is_requested)
  }

  fn ask_to_stop() {
    refund = cash(pack.refund, pack.currency)
    detail =
      "As things stand, you'd get {refund} back. It's final once your trainer closes the pack."
    if await dialog.confirm("Ask to stop this pack?", detail, accept: "Tell my trainer") {
      await set_requested(true)
    }
  }

  if is_stop_requested {
    <button on.click={await set_requested(false)}>"Keep training"</button>
  } else if pack.left > 0 {
    <button on.click={await ask_to_stop()}>"Ask to stop"</button>
  }
}

// Says that a pack is void or closed, or that its client has asked to stop.
pub view EndingNotice(detail: Detail) {
  pack = detail.summary

  if pack.voided_at is some(at) {
    <p class="alert">
      "Voided on {locale.moment_date(at)}. This pack offers no sessions and no refund."
    </p>
  } else if detail.closed_at is some(at) {
    <p class="alert">
      "Closed on {locale.moment_date(at)}, with a refund of {cash(pack.refund, pack.currency)}."
    </p>
  } else if detail.is_stop_requested {
    <p class="alert warning">
      match pack.side {
        :client => "You've asked to stop. Your trainer will close the pack and pay your refund."
        :trainer => "{pack.client} has asked to stop."
      }
    </p>
  }
}

pub view QuestionNotice(pack: Summary) {
  if pack.turn is none { return }
  <p class="alert">
    if pack.stage is :closed {
      "This pack isn't settled while a payment is questioned. "
    } else {
      "This pack can't be closed while a session is questioned. "
    }
    match pack.side {
      :client => "That ends when you confirm it, or your trainer removes it. "
      :trainer => "That ends when {pack.client} confirms it, or you remove it. "
    }
    <strong class="turn">{turn_line(pack)}</strong>
  </p>
}
