import test_tabs { css }
import server/scenarios { becomes_true, wait }
import ../share/sample_prices { day }
import ./main { play }
import ./packs
import ./people
import ./stopping
import ./testing/accounts { invited }
import ./testing/actions { closing, recording, requesting_stop, voiding }
import ./testing/gym { newest, open_gym, train, with_status }
import ./testing/screens { figures, turns }
import ./testing/sending { refusal }
import ./testing/steps { Step }

test "a questioned session counts until the trainer removes it" with scenarios {
  play(() => {
    gym = open_gym()
    train(gym, 5)
    gym.client.send(Server.sessions.question(newest(gym), "I was away."))
    expect gym.summary().left == 5 and gym.summary().refund == 210
    gym.trainer.send(Server.sessions.remove(newest(gym)))
    expect gym.summary().left == 6 and gym.summary().refund == 240
    expect gym.summary().last_session == day("2027-02-04")
  })
}

test "each side can only do its own part, even a client who has become a trainer" with scenarios {
  play(() => {
    gym = open_gym()
    train(gym, 1)
    gym.client.send(Server.sessions.question(newest(gym), "I was away."))
    gym.trainer.send(Server.people.set_role(gym.client_id, each(:client, :trainer)))

    seen = newest(gym)
    for call in [Server.sessions.confirm(seen), Server.sessions.question(seen, "Why?")] {
      expect refusal(gym.trainer, call) == "Only this pack's client can do that."
    }

    for call in [
      recording(gym),
      Server.sessions.remove(seen),
      Server.sessions.answer(seen, "No."),
    ] {
      expect refusal(gym.client, call) == "Only this pack's trainer can do that."
    }
  })
}

test "another client can't read or change a pack, or tell that it exists" with scenarios {
  play(() => {
    (gym, (bo, _)) = (open_gym(), invited("Bo"))
    train(gym, 1)
    missing = refusal(bo, Server.packs.detail("no-such-pack"))
    expect missing == "That pack can't be found."
    expect refusal(bo, Server.packs.detail(gym.pack_id)) == missing
    expect refusal(bo, Server.sessions.list(gym.pack_id)) == missing
    gym.client.send(Server.sessions.question(newest(gym), "I was away."))
    (seen, before) = (newest(gym), gym.summary())
    for call in [
      recording(gym),
      Server.sessions.confirm(seen),
      Server.sessions.question(seen, "Why?"),
      Server.sessions.answer(seen, "No."),
      Server.sessions.remove(seen),
      requesting_stop(gym, true),
      Server.stopping.close(Seen.of(before)),
      voiding(gym),
    ] {
      expect refusal(bo, call) == missing
    }

    expect gym.summary() == before and newest(gym).value == seen.value
    expect bo.send(Server.packs.list()).is_empty()
    expect bo.send(Server.packs.of_client(gym.client_id)) fails e and e.kind is :forbidden
  })
}

test "a session isn't recorded twice from two screens, or before it happens" with scenarios {
  play(() => {
    gym = open_gym()
    from_laptop = recording(gym)
    gym.trainer.send(recording(gym))
    expect refusal(gym.trainer, from_laptop).starts_with("A session has just been added")
    expect refusal(gym.trainer, recording(gym, "2027-03-02")) == "That day hasn't come yet."
    expect gym.summary().used == 1
  })
}

test "a Confirm that arrives late doesn't undo a newer question" with scenarios {
  play(() => {
    gym = open_gym()
    train(gym, 1)
    gym.client.send(Server.sessions.question(newest(gym), "Was I there?"))
    confirming = Server.sessions.confirm(newest(gym))
    gym.client.send(confirming)
    gym.client.send(Server.sessions.question(newest(gym), each(some("No, I wasn't."), none)))
    expect gym.client.send(confirming) fails e and e.code == "changed_elsewhere"
  })
}

test "a session is recorded once, even if the server crashes or its disk fails" with scenarios {
  play(() => {
    gym = open_gym()
    (same_sender, call) = (gym.trainer.with_header("idempotency-key", "first"), recording(gym))
    _ = simulate(() => same_sender.post_call(call))
    same_sender.send(call)
    expect gym.summary().used == 1
  })
}

// ## Through the page

test "a session is recorded, questioned, answered and confirmed, on two open screens"
    with scenarios, test_tabs {
  play(() => {
    gym = open_gym()
    (tess, ann) = (gym.trainer.open_tab("/packs/{gym.pack_id}"), gym.client.open_tab("/"))
    tess.click("Record a session")
    tess.type("Note (optional)", "Deadlifts")
    tess.click("Record session")
    expect becomes_true(15s, () => ann.is_visible("Deadlifts"))
    expect ann.is_visible("Mon, Mar 1, 2027") and figures(ann) == ["9 of 10", "$420"]

    ann.click("Question Mar 1")
    ann.type("What doesn't look right?", "Wasn't that the free trial?")
    ann.click("Send")
    expect becomes_true(15s, () => tess.is_visible("Wasn't that the free trial?"))
    tess.click("Reply about Mar 1")
    tess.type("Your reply", "That was last week.")
    tess.click("Send")
    expect becomes_true(15s, () => ann.is_visible("That was last week."))
    expect ann.texts(css(".message b")) == ["You", "Your trainer"]
    expect tess.texts(css(".message b")) == ["Ann", "You"]

    ann.click("Confirm Mar 1")
    expect not ann.is_visible("For you to check")
    expect becomes_true(15s, () => tess.is_visible("Confirmed"))
  })
}

test "the session form says where the pack stands, and takes a note of up to 120 letters"
    with scenarios, test_tabs {
  play(() => {
    gym = open_gym()
    gym.trainer.send(recording(gym, "2027-02-10"))
    tab = gym.trainer.open_tab("/packs/{gym.pack_id}")
    tab.click("Record a session")
    expect tab.is_visible("This pack has 9 sessions left. The last was on Feb 10.")
    expect tab.is_focused("Note (optional)")
    tab.type("Note (optional)", "é".repeat(121))
    tab.click("Record session")
    expect tab.is_visible("Keep the note to 120 characters.") and gym.summary().recorded == 1

    tab.type("Note (optional)", "é".repeat(120))
    tab.click("Record session")
    expect gym.summary().used == 2 and Str(newest(gym).value.note) == "é".repeat(120)
  })
}

test "a question takes a message of up to 500 letters" with scenarios, test_tabs {
  play(() => {
    gym = open_gym()
    train(gym, 1)
    tab = gym.client.open_tab("/")
    tab.click("Question Feb 1")
    tab.type("What doesn't look right?", "é".repeat(501))
    tab.click("Send")
    expect tab.is_visible("Write a message of up to 500 characters.")
    expect newest(gym).value.status == :unconfirmed

    tab.type("What doesn't look right?", "é".repeat(500))
    tab.click("Send")
    expect newest(gym).value.status == :questioned
    expect newest(gym).value.messages.map(it => Text(it.text)) == ["é".repeat(500)]
  })
}

test "a client's first screen asks only about the sessions that aren't settled"
    with scenarios, test_tabs {
  play(() => {
    gym = open_gym()
    train(gym, 3)
    gym.trainer.send(Server.sessions.remove(newest(gym)))
    tab = gym.client.open_tab("/")
    tab.click("Confirm Feb 1")
    expect tab.texts(css(".entry strong")) == ["Tue, Feb 2, 2027"]
  })
}

test "sessions are listed by their day, and a removed one stays in the list"
    with scenarios, test_tabs {
  play(() => {
    gym = open_gym()
    for date in ["2027-02-10", "2027-02-20", "2027-02-05"] {
      gym.trainer.send(recording(gym, date))
    }

    tab = gym.trainer.open_tab("/packs/{gym.pack_id}")
    tab.click("Remove Feb 20")
    tab.click("Remove session")
    expect tab.texts(css(".entry strong"))
      == ["Sat, Feb 20, 2027", "Wed, Feb 10, 2027", "Fri, Feb 5, 2027"]
    expect tab.texts(css(".entry .status"))
      == ["Removed, not charged", "Not confirmed", "Not confirmed"]
    expect figures(tab) == ["8 of 10", "$360"]
  })
}

test "a session is recorded once, whatever the network does" with scenarios, test_tabs {
  play(() => {
    gym = open_gym()
    tab = gym.trainer.open_tab("/packs/{gym.pack_id}")
    tab.click("Record a session")
    tab.set_network(each(:lost_request(1), :lost_reply(1), :repeat(5s)))
    tab.click("Record session")
    wait(45s)
    expect gym.summary().used == 1 and not tab.is_visible("Record session")
    tab.click("Record a session")
    expect tab.has_text(css("dialog"), "9 sessions left. You've already recorded one today.")
  })
}

test "a client who confirms by mistake after a long dispute can question the session again"
    with scenarios, test_tabs {
  play(() => {
    gym = open_gym()
    train(gym, 1)
    for _ in 0..20 {
      gym.client.send(Server.sessions.question(newest(gym), "I was away."))
    }

    tab = gym.client.open_tab("/packs/{gym.pack_id}")
    tab.click("Confirm Feb 1")
    tab.click("Question Feb 1")
    expect gym.summary().questioned == 1
  })
}

test "whatever has gone before, a client can question a session and keep the pack open" (
  steps: [Step; 3],
) with scenarios, test_tabs {
  set_time_limit(5m)
  play(() => {
    gym = open_gym()
    train(gym, 1)
    for turn in 0..21 * steps.size { _ = steps[turn % steps.size].is_accepted(gym) }
    if newest(gym).value.status is :removed { gym.trainer.send(recording(gym)) }
    gym.client.send(Server.sessions.confirm(newest(gym)))

    tab = gym.client.open_tab("/packs/{gym.pack_id}")
    tab.click(css(".entry:first-child button", text: "Question"))
    if newest(gym).value.messages.count(it => it.author is :client) < 20 {
      tab.type("What doesn't look right?", "I didn't mean to confirm.")
      tab.click("Send")
    }

    expect newest(gym).value.status == :questioned
    expect refusal(gym.trainer, closing(gym)).starts_with("This pack can't be closed while")
  })
}

test "a trainer's reply is still called one if the client confirms while she types"
    with scenarios, test_tabs {
  play(() => {
    gym = open_gym()
    train(gym, 1)
    gym.client.send(Server.sessions.question(newest(gym), "I was away."))
    tab = gym.trainer.open_tab("/packs/{gym.pack_id}")
    tab.click("Reply about Feb 1")
    tab.type("Your reply", "You weren't.")
    gym.client.send(Server.sessions.confirm(newest(gym)))
    expect becomes_true(15s, () => tab.is_visible("Confirmed"))
    expect tab.value("Your reply") == "You weren't."
  })
}

test "it's the trainer's turn until she has answered every question" with scenarios, test_tabs {
  play(() => {
    gym = open_gym()
    train(gym, 2)
    expect turns(gym).is_empty()
    for session in with_status(gym, :unconfirmed) {
      gym.client.send(Server.sessions.question(Seen.of(session), "I was away."))
    }

    hers: List<Text> = [
      "Ann is questioning 2 sessions. It's your turn.",
      "It's your turn.",
      "It's your trainer's turn.",
      "It's your trainer's turn.",
    ]

    for session in with_status(gym, :questioned) {
      expect turns(gym) == hers
      gym.trainer.send(Server.sessions.answer(Seen.of(session), "You weren't."))
    }

    expect turns(gym) == [
      "Ann has had an answer about 2 sessions. It's Ann's turn.",
      "It's Ann's turn.",
      "It's your turn.",
      "It's your turn.",
    ]

    gym.client.send(Server.sessions.question(newest(gym), each(some("I was."), none)))
    expect turns(gym) == hers
  })
}
