import test_tabs { css }
import server/scenarios { becomes_true, kill, start, wait }
import ./main { play }
import ./sessions
import ./testing/actions { closing, recording, requesting_stop, voiding }
import ./testing/gym { confirm_each, newest, open_gym, train }
import ./testing/screens { figures }
import ./testing/sending { race, refusal }

test "a pack closes once its question is settled, either way" with scenarios {
  play(() => {
    gym = open_gym()
    train(gym, 3)
    wait(72h)
    before_the_question = closing(gym)
    gym.client.send(Server.sessions.question(newest(gym), "I was away."))
    gym.trainer.send(Server.sessions.answer(newest(gym), "You weren't."))
    for call in [before_the_question, closing(gym)] {
      expect refusal(gym.trainer, call)
        == "This pack can't be closed while one of its sessions is being questioned."
    }

    was_there = each(true, false)
    if was_there {
      gym.client.send(Server.sessions.confirm(newest(gym)))
    } else {
      gym.trainer.send(Server.sessions.remove(newest(gym)))
    }

    gym.trainer.send(closing(gym))
    expect gym.summary().stage is :closed
    expect gym.summary().refund == if was_there { 300 } else { 360 }
  })
}

test "a question marks the session that was picked, and the pack waits for every question"
    with scenarios {
  play(() => {
    gym = open_gym()
    for date in ["2027-02-10", "2027-02-20", "2027-02-05"] {
      gym.trainer.send(recording(gym, date))
    }

    gym.client.send(Server.sessions.confirm(newest(gym)))
    listing = Server.sessions.list(gym.pack_id)
    for row in [0, 2] {
      gym.client.send(
        Server.sessions.question(Seen.of(gym.client.send(listing)[row]), "I was away.")
      )
    }

    expect gym.client.send(listing).map(it => it.status) == [:questioned, :unconfirmed, :questioned]
    gym.trainer.send(Server.sessions.remove(newest(gym)))
    expect refusal(gym.trainer, closing(gym))
      == "This pack can't be closed while one of its sessions is being questioned."
  })
}

test "a closed pack takes no changes, even after a restart" with scenarios {
  play(() => {
    gym = open_gym()
    train(gym, 1)
    confirm_each(gym)
    gym.trainer.send(closing(gym))
    kill()
    start([])

    (seen, is_closed) = (newest(gym), "This pack has been closed, so it can't change.")
    for call in [recording(gym), closing(gym), Server.sessions.remove(seen), voiding(gym)] {
      expect refusal(gym.trainer, call) == is_closed
    }

    for call in [
      Server.sessions.confirm(seen),
      Server.sessions.question(seen, "Why?"),
      requesting_stop(gym, true),
    ] {
      expect refusal(gym.client, call) == is_closed
    }

    expect gym.summary().refund == 420
  })
}

test "only the client asks to stop, and only the trainer closes" with scenarios {
  play(() => {
    gym = open_gym()
    expect refusal(gym.client, closing(gym)) == "Only this pack's trainer can do that."
    expect refusal(gym.trainer, requesting_stop(gym, true))
      == "Only this pack's client can do that."
  })
}

test "a pack isn't closed with a made-up refund, or unaware of a change of mind" with scenarios {
  play(() => {
    gym = open_gym()
    forged = Server.stopping.close(Seen.of(Summary { ..gym.summary(), refund: 1 }))
    expect refusal(gym.trainer, forged).starts_with("This pack has just changed.")

    gym.client.send(requesting_stop(gym, true))
    as_asked = closing(gym)
    gym.client.send(requesting_stop(gym, false))
    expect refusal(gym.trainer, as_asked).starts_with("This pack has just changed.")
  })
}

test "of a question and a closing that race, exactly one is saved" with scenarios {
  play(() => {
    gym = open_gym()
    train(gym, 1)
    confirm_each(gym)
    question = Server.sessions.question(newest(gym), "Wait!")
    statuses = race((gym.trainer, closing(gym)), (gym.client, question))
    expect statuses.count(it => it == 200) == 1
    expect (gym.summary().stage is :closed) == (gym.summary().questioned == 0)
  })
}

// ## Through the page

test "a client asks to stop, and the trainer closes the pack" with scenarios, test_tabs {
  play(() => {
    gym = open_gym()
    train(gym, 6)
    wait(72h)
    ann = gym.client.open_tab("/packs/{gym.pack_id}")
    for label in ["Ask to stop", "Tell my trainer", "Keep training"] { ann.click(label) }
    expect gym.summary().stage is :active
    for label in ["Ask to stop", "Tell my trainer"] { ann.click(label) }

    tess = gym.trainer.open_tab("/packs/{gym.pack_id}")
    expect tess.is_visible("Ann has asked to stop.")
    tess.click("Close pack")
    expect tess.is_visible("Close this pack and refund $150?")
    expect tess.has_text(css("dialog"), "Ann hasn't confirmed 6 sessions")
    tess.click("Close and refund")

    expect becomes_true(15s, () => ann.is_visible("Closed on Mar 4, 2027, with a refund of $150."))
    expect figures(ann) == ["6 of 10", "$150"] and ann.is_visible("Sessions used")
    expect not ann.is_visible("Refund after each session")
    expect ann.count(css("main button")) == 0
    expect tess.texts(css("main button")) == ["Record a payment"]
  })
}

test "a question that comes while the trainer is closing the pack keeps it open"
    with scenarios, test_tabs {
  play(() => {
    gym = open_gym()
    train(gym, 1)
    wait(72h)
    tab = gym.trainer.open_tab("/packs/{gym.pack_id}")
    tab.click("Close pack")
    tab.set_network(:late_request(2s))
    tab.click("Close and refund")
    gym.client.send(Server.sessions.question(newest(gym), "Wait!"))
    expect becomes_true(
      15s,
      () => tab.has_text(css("body"), "one of its sessions is being questioned"),
    )
    expect becomes_true(15s, () => tab.is_disabled("Close pack"))
    expect gym.summary().stage is :questioned
  })
}
