import test_tabs { css }
import server/scenarios { becomes_true, checkpoint, wait }
import ./main { play }
import ./people
import ./sessions
import ./testing/accounts { invited, signed_in }
import ./testing/actions { closing, paying, recording, voiding }
import ./testing/gym {
  Gym, closed_gym, confirm_each, last_payment, newest, open_newer_gym, partly_paid_packs,
  set_disabled,
}
import ./testing/screens { figures, payout, reminders, totals, turns }
import ./testing/sending { mail_to, refusal }

test "a refund is paid in parts, and no more than that" with scenarios, test_tabs {
  play(() => {
    gym = closed_gym()
    wait(1m)
    since = checkpoint()
    gym.trainer.send(paying(gym, 100))
    expect totals(gym) == ["$200", "$200"] and reminders(gym) == ["Ann is owed $200."]
    expect refusal(gym.trainer, paying(gym, 200.01)) == "That's more than is still owed."
    expect refusal(gym.trainer, paying(gym, 1, "2027-02-08"))
      == "That's before the pack was bought."
    expect refusal(gym.trainer, paying(gym, 1, "2027-03-08")) == "That day hasn't come yet."

    gym.trainer.send(paying(gym, 200, "2027-02-27"))
    expect gym.summary().settlement == :settled and gym.summary().refund == 300
    expect totals(gym) == ["$0", "$0"] and reminders(gym).is_empty()
    wait(1m)
    mail = "You have a refund payment to confirm.\n\nhttps://app.example/packs/{gym.pack_id}"
    expect mail_to("ann", since) == [mail, mail] and mail_to("tess", since).is_empty()
  })
}

test "a pack that's open or void takes no payment" with scenarios {
  play(() => {
    gym = open_newer_gym()
    expect refusal(gym.trainer, paying(gym, 1))
      == "This pack is still open, so no refund is owed yet."
    gym.trainer.send(voiding(gym))
    expect refusal(gym.trainer, paying(gym, 1)) == "This pack is void, so it has no refund."
  })
}

test "a payment isn't recorded twice from two screens" with scenarios {
  play(() => {
    gym = closed_gym()
    from_laptop = paying(gym, 100)
    gym.trainer.send(paying(gym, 100))
    expect refusal(gym.trainer, from_laptop)
      == "What's owed has just changed. Check it and try again."
    expect gym.summary().owed == 200
  })
}

test "a payment is recorded once, even if the server crashes or its disk fails" with scenarios {
  play(() => {
    gym = closed_gym()
    (same_sender, call) = (gym.trainer.with_header("idempotency-key", "first"), paying(gym, 40))
    _ = simulate(() => same_sender.post_call(call))
    same_sender.send(call)
    expect gym.summary().owed == 260
  })
}

test "a session that was never confirmed holds up no payment, even to a disabled client"
    with scenarios {
  play(() => {
    gym = open_newer_gym()
    gym.trainer.send(recording(gym))
    wait(72h)
    gym.trainer.send(closing(gym))
    for is_disabled in [true, false] {
      set_disabled(gym, is_disabled)
      gym.trainer.send(paying(gym, 100))
    }

    expect gym.summary().owed == 220
  })
}

test "a payment that was confirmed is questioned a month later, and removed"
    with scenarios, test_tabs {
  play(() => {
    var gym = closed_gym()
    gym.trainer.send(paying(gym, 300))
    gym.client.send(Server.payments.confirm(last_payment(gym)))
    wait(744h)
    gym = Gym { ..gym, trainer: signed_in("tess"), client: signed_in("ann") }
    since = checkpoint()

    hers = "Ann is questioning 1 payment. It's your turn."
    gym.client.send(Server.payments.question(last_payment(gym), "It bounced."))
    expect totals(gym) == ["$0", "$0"] and reminders(gym) == [hers]
    expect gym.summary().settlement == :questioned
    gym.trainer.send(Server.payments.answer(last_payment(gym), "Did it?"))
    expect reminders(gym) == ["Ann has had an answer about 1 payment. It's Ann's turn."]
    gym.client.send(Server.payments.question(last_payment(gym), "Yes."))
    expect reminders(gym) == [hers]
    gym.trainer.send(Server.payments.remove(last_payment(gym)))
    expect totals(gym) == ["$300", "$300"] and reminders(gym) == ["Ann is owed $300."]

    removed = last_payment(gym)
    expect removed.value.amount == 300 and removed.value.entry.status == :removed
    expect removed.value.entry.messages.map(it => it.text) == ["It bounced.", "Did it?", "Yes."]
    expect refusal(gym.client, Server.payments.confirm(removed))
      == "This payment has been removed, so it doesn't count."

    wait(1m)
    link = ".\n\nhttps://app.example/packs/{gym.pack_id}"
    expect mail_to("ann", since) == [
      "A refund payment has been removed{link}",
      "Your trainer has answered your question{link}",
    ]
    expect mail_to("tess", since) == List.filled(2, "A client has a question about a payment{link}")
  })
}

test "the trainer's reminder has what's still owed, and then the question about a payment"
    with scenarios, test_tabs {
  play(() => {
    gym = closed_gym()
    gym.trainer.send(paying(gym, 100))
    gym.client.send(Server.payments.question(last_payment(gym), "It bounced."))
    expect reminders(gym) == ["Ann is owed $200, and is questioning 1 payment. It's your turn."]
    expect totals(gym) == ["$200", "$200"]

    gym.trainer.send(Server.payments.answer(last_payment(gym), "Did it?"))
    expect reminders(gym)
      == ["Ann is owed $200, and has had an answer about 1 payment. It's Ann's turn."]
    expect totals(gym) == ["$200", "$200"]
  })
}

test "only its client confirms or questions a payment, and nobody pays their own pack"
    with scenarios {
  play(() => {
    (gym, (bo, _)) = (closed_gym(), invited("Bo"))
    gym.trainer.send(paying(gym, 100))
    gym.trainer.send(Server.people.set_role(gym.client_id, each(:client, :trainer)))
    (seen, missing) = (last_payment(gym), "That pack can't be found.")
    expect refusal(bo, Server.payments.list(gym.pack_id)) == missing
    for call in [Server.payments.confirm(seen), Server.payments.question(seen, "Why?")] {
      expect refusal(bo, call) == missing
      expect refusal(gym.trainer, call) == "Only this pack's client can do that."
    }

    for call in [
      paying(gym, 1),
      Server.payments.remove(seen),
      Server.payments.answer(seen, "No."),
    ] {
      expect refusal(bo, call) == missing
      expect refusal(gym.client, call) == "Only this pack's trainer can do that."
    }

    expect last_payment(gym).value == seen.value and gym.summary().owed == 200
  })
}

test "a client who was paid while disabled can question it once they're enabled" with scenarios {
  play(() => {
    var gym = closed_gym()
    set_disabled(gym, true)
    gym.trainer.send(paying(gym, 100))
    wait(720h)
    gym.trainer = signed_in("tess")
    set_disabled(gym, false)
    gym.client = signed_in("ann")
    gym.client.send(Server.payments.question(last_payment(gym), "I never got it."))
    expect gym.summary().settlement == :questioned and gym.summary().owed == 200
  })
}

test "a late request neither undoes a newer question nor brings back a removed payment"
    with scenarios {
  play(() => {
    gym = closed_gym()
    first = paying(gym, 100)
    gym.trainer.send(first)
    gym.client.send(Server.payments.question(last_payment(gym), "Was it sent?"))
    seen = last_payment(gym)
    gym.client.send(Server.payments.confirm(seen))
    gym.client.send(Server.payments.question(last_payment(gym), each(some("It bounced."), none)))
    expect gym.client.send(Server.payments.confirm(seen)) fails e and e.code == "changed_elsewhere"
    expect gym.trainer.send(Server.payments.answer(seen, "Yes.")) fails e
      and e.code == "changed_elsewhere"

    gym.trainer.send(Server.payments.remove(last_payment(gym)))
    expect gym.trainer.send(first) fails e and e.code == "changed_elsewhere"
  })
}

test "questions about a payment have a session's limits, and share its ten mails" with scenarios {
  play(() => {
    (gym, since) = (open_newer_gym(), checkpoint())
    gym.trainer.send(recording(gym))
    for _ in 0..4 {
      gym.client.send(Server.sessions.question(newest(gym), "Was I there?"))
    }

    confirm_each(gym, :questioned)
    gym.trainer.send(closing(gym))
    gym.trainer.send(paying(gym, 100))
    for _ in 0..20 {
      gym.client.send(Server.payments.question(last_payment(gym), "Where is it?"))
    }

    expect refusal(gym.client, Server.payments.question(last_payment(gym), "Well?"))
      == "You can't write more than 20 messages about one payment."

    gym.trainer.send(Server.payments.answer(last_payment(gym), "In the post."))
    gym.client.send(Server.payments.question(last_payment(gym), none))
    expect gym.summary().turn == :trainer
    wait(1m)
    expect mail_to("tess", since).size == 10
  })
}

// ## Through the page

test "a trainer records two payments, and the client checks them on their first page"
    with scenarios, test_tabs {
  play(() => {
    gym = closed_gym()
    (tess, ann) = (gym.trainer.open_tab("/packs/{gym.pack_id}"), gym.client.open_tab("/"))
    tess.click("Record a payment")
    tess.type("Amount", "0")
    tess.click("Record payment")
    expect tess.is_visible("Enter an amount from 0.01 to 1,000,000.")
    tess.type("Amount", "100")
    tess.type("Note (optional)", "Cash")
    tess.click("Record payment")
    expect payout(tess) == "Not settled | Refund | $300 | Payments | −$100 | Still owed | $200"

    tess.click("Record a payment")
    tess.type("Amount", "200")
    tess.type("Day", "2027-02-27")
    tess.click("Record payment")
    expect payout(tess) == "Settled | Refund | $300 | Payments | −$300 | Still owed | $0"
    expect figures(tess) == ["3 of 10", "$300"] and not tess.is_visible("Record a payment")

    wait(5s)
    expect ann.texts(css(".payments p"))
      == ["$100 paid on Mar 1, 2027", "Cash", "$200 paid on Feb 27, 2027"]
    ann.click("Confirm $100 paid on Mar 1")
    expect ann.texts(css(".payments p")) == ["$200 paid on Feb 27, 2027"]
    ann.click("Confirm $200 paid on Feb 27")
    expect not ann.is_visible("Payments for you to check")
  })
}

test "a client's first page has the payments of all their packs under one heading"
    with scenarios, test_tabs {
  play(() => {
    (five, _) = partly_paid_packs()
    tab = five.client.open_tab("/")
    expect tab.texts(css(".refunds :is(h3, .which-pack, .entry strong)")) == [
      "Payments for you to check",
      "10-session pack · Bought Feb 9, 2027 for $480",
      "$10 paid on Mar 1, 2027",
      "5-session pack · Bought Feb 1, 2027 for $270",
      "$10 paid on Mar 1, 2027",
    ]
  })
}

test "a questioned payment is talked over and removed, and stays on both pages"
    with scenarios, test_tabs {
  play(() => {
    gym = closed_gym()
    gym.trainer.send(paying(gym, 300))
    gym.client.send(Server.payments.confirm(last_payment(gym)))
    (tess, ann) =
      (gym.trainer.open_tab("/packs/{gym.pack_id}"), gym.client.open_tab("/packs/{gym.pack_id}"))
    ann.click("Question $300 paid on Mar 1")
    ann.type("What doesn't look right?", "It bounced.")
    ann.click("Send")
    expect payout(ann) == "Payment questioned | Refund | $300 | Payments | −$300 | Still owed | $0"

    for (tab, text, turn) in [
      (tess, "Did it?", "It's Ann's turn."),
      (ann, "Yes.", "It's your turn."),
    ] {
      wait(5s)
      expect tab.is_visible("It's your turn.")
      tab.click("Reply about $300 paid on Mar 1")
      tab.type("Your reply", text)
      tab.click("Send")
      expect turns(gym).size == 4 and turns(gym)[1] == turn
    }

    // Her first try is stopped, since a message has come in that she may not have read.
    for owed in [0, 300] {
      wait(5s)
      tess.click("Remove $300 paid on Mar 1")
      tess.click("Remove payment")
      expect gym.summary().owed.units == owed * 100
    }

    wait(5s)
    for tab in [tess, ann] {
      expect payout(tab) == "Not settled | Refund | $300 | Still owed | $300"
      expect tab.texts(css(".payments .removed :is(p, .status)"))
        == ["$300 paid on Mar 1, 2027", "Removed, owed again", "It bounced.", "Did it?", "Yes."]
      expect tab.count(css(".turn, .payments button")) == 0
    }
  })
}

test "the payment form starts on its last day, and takes a note of up to 120 letters"
    with scenarios, test_tabs {
  play(() => {
    gym = closed_gym()
    tab = gym.trainer.open_tab("/packs/{gym.pack_id}")
    tab.click("Record a payment")
    expect tab.has_text(css("dialog"), "$300 is still owed.") and tab.is_focused("Amount")
    expect tab.value("Day") == "2027-03-01" and tab.attribute("Day", "max") == "2027-03-01"
    tab.type("Amount", "100")
    tab.type("Note (optional)", "é".repeat(121))
    tab.click("Record payment")
    expect tab.is_visible("Keep the note to 120 characters.") and gym.summary().owed == 300

    tab.type("Note (optional)", "é".repeat(120))
    tab.click("Record payment")
    expect gym.summary().owed == 200 and Str(last_payment(gym).value.entry.note) == "é".repeat(120)
  })
}

test "a payment is recorded once, whatever the network does" with scenarios, test_tabs {
  play(() => {
    gym = closed_gym()
    tab = gym.trainer.open_tab("/packs/{gym.pack_id}")
    tab.click("Record a payment")
    tab.type("Amount", "40")
    tab.set_network(each(:lost_request(1), :lost_reply(1), :repeat(5s)))
    tab.click("Record payment")
    wait(45s)
    expect gym.summary().owed == 260 and not tab.is_visible("Record payment")
  })
}

test "a payment that comes in while the form is open isn't repeated unseen"
    with scenarios, test_tabs {
  play(() => {
    gym = closed_gym()
    tab = gym.trainer.open_tab("/packs/{gym.pack_id}")
    tab.click("Record a payment")
    tab.type("Amount", "100")
    gym.trainer.send(paying(gym, 100))
    expect becomes_true(15s, () => tab.has_text(css("dialog"), "$200 is still owed."))
    tab.click("Record payment")
    expect gym.summary().owed == 200
  })
}
