// What a trainer is asked before she closes a pack.
import calls { Seen }
import test_tabs { BrowserTab, css }
import server/scenarios { becomes_true, wait }
import ./main { play }
import ./sessions
import ./testing/actions { recording, requesting_stop, selling }
import ./testing/gym { Gym, confirm_each, listed, open_gym, train }
import ./testing/steps { Step }

const for_good = "You pay the refund yourself, and the pack can't be reopened."

fn ask_to_close(gym: Gym) -> BrowserTab {
  tab = gym.trainer.open_tab("/packs/{gym.pack_id}")
  tab.click("Close pack")
  tab
}

fn question(tab: BrowserTab) -> List<Text> { tab.texts(css("dialog :is(h2, p)")) }

// Ann paid 240 for a 10-pack, and has confirmed four sessions.
fn bargain() -> Gym {
  first = open_gym()
  gym = first.with_pack(selling(first.client_id, 10, 240))
  train(gym, 4)
  confirm_each(gym)
  gym
}

test "closing says what the client gives up, and whether they've asked" with scenarios, test_tabs {
  play(() => {
    gym = bargain()
    (before, tab) = (gym.summary(), ask_to_close(gym))
    title = "Close this pack and refund $0?"
    expect question(tab) == [title, "Ann gives up 6 sessions, and hasn't asked to stop. {for_good}"]
    tab.click("Cancel")
    expect gym.summary() == before

    gym.client.send(requesting_stop(gym, true))
    expect becomes_true(15s, () => tab.is_visible("Ann has asked to stop."))
    tab.click("Close pack")
    expect question(tab) == [title, "Ann gives up 6 sessions. {for_good}"]
  })
}

test "a request that's taken back while the question shows keeps the pack open"
    with scenarios, test_tabs {
  play(() => {
    gym = bargain()
    tab = gym.trainer.open_tab("/packs/{gym.pack_id}")
    gym.client.send(requesting_stop(gym, true))
    wait(15s)
    if each(true, false) { tab.reload() }
    tab.click("Close pack")
    gym.client.send(requesting_stop(gym, false))

    // Her screen may or may not have caught up.
    wait(each(0s, 15s))
    tab.click("Close and refund")
    expect gym.summary().stage is :active and tab.has_text(css("body"), "changed")
  })
}

test "closing keeps its other warnings, and a pack that's used up needs none"
    with scenarios, test_tabs {
  play(() => {
    first = open_gym()
    gym = first.with_pack(selling(first.client_id, 5, 270))
    is_used_up = each(false, true)
    train(gym, if is_used_up { 5 } else { 3 })
    confirm_each(gym)
    if not is_used_up { gym.trainer.send(recording(gym)) }
    wait(73h)

    tab = ask_to_close(gym)
    loss = "Ann gives up 1 session, and hasn't asked to stop."
    unchecked = "Ann hasn't confirmed 1 session, and can't question any afterward."
    if is_used_up {
      expect question(tab) == ["Close this pack and refund $0?", for_good]
    } else {
      expect question(tab) == ["Close this pack and refund $30?", "{loss} {unchecked} {for_good}"]
    }

    tab.click("Close and refund")
    expect gym.summary().stage is :closed
  })
}

test "whatever has happened to a pack, its question has all that the client would lose" (
  steps: [Step; 6],
  is_single: Bool,
) with scenarios, test_tabs {
  set_time_limit(5m)
  play(() => {
    (first, size) = (open_gym(), if is_single { 1 } else { 10 })
    gym = if is_single { first.with_pack(selling(first.client_id, 1, 60)) } else { first }
    var has_asked = false
    for step in steps {
      _ = step.is_accepted(gym)
      if step is :ask_to_stop | :keep_training { has_asked = step is :ask_to_stop }
    }

    for session in listed(gym).filter(it => it.status == :questioned) {
      gym.client.send(Server.sessions.confirm(Seen.of(session)))
    }

    wait(72h)
    left = size - listed(gym).count(it => it.status != :removed)
    words = question(ask_to_close(gym))[1]
    expect words.contains(if left > 0 { "gives up {left} session" } else { "gives up" })
      == (left > 0)
    expect words.contains("hasn't asked to stop") == (left > 0 and not has_asked)
    expect words.contains("hasn't confirmed") == listed(gym).any(it => it.status == :unconfirmed)
    expect words.ends_with(for_good)
  })
}
