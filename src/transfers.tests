import test_tabs { BrowserTab, css }
import server/scenarios { becomes_true, checkpoint, kill, start, wait }
import ./main { play }
import ./packs
import ./testing/accounts { invited }
import ./testing/actions { drawing, paying, recording, selling, voiding }
import ./testing/gym {
  Gym, close_after, closed_gym, new_client, partly_paid_packs, set_disabled, trainer_with_prices,
}
import ./testing/screens { figures, payout, punches, totals }
import ./testing/sending { mail_to, race, refusal }

fn pack_count(gym: Gym) -> Int { gym.trainer.send(Server.packs.list()).size }

test "a purchase draws on one refund and then the next, and voiding it gives them back"
    with scenarios, test_tabs {
  play(() => {
    first = closed_gym()
    second = first.with_pack(selling(first.client_id, 5, 270))
    close_after(second, 2)
    expect totals(first) == ["$450", "$450"]
    expect refusal(first.trainer, drawing(first, 450.01)) == "That's more than this client is owed."
    expect refusal(first.trainer, drawing(first, 270.01, size: 5, paid: 270))
      == "That's more than the amount paid."
    expect pack_count(first) == 2 and totals(first) == ["$450", "$450"]

    third = first.with_pack(drawing(first, 400))
    expect [first, second].map(it => it.summary().owed) == [0, 50] and third.summary().refund == 480
    first.trainer.send(paying(second, 50))
    expect [first, second].all(it => it.summary().settlement == :settled)

    first.trainer.send(voiding(third))
    expect [first, second, third].map(it => it.summary().owed) == [300, 100, 0]
    kill()
    start([])
    expect totals(first) == ["$400", "$400"]
  })
}

test "the pack that closed first is drawn on first, even if it was bought and recorded last"
    with scenarios {
  play(() => {
    gym = closed_gym()
    gym.trainer.send(paying(gym, 300))
    older = gym.with_pack(selling(gym.client_id, 5, 270, bought: "2027-02-02"))
    newer = gym.with_pack(selling(gym.client_id, 5, 270, bought: "2027-02-03"))
    for pack in [newer, older] { close_after(pack, 0) }
    _ = gym.trainer.send(drawing(gym, 100))
    expect [older, newer].map(it => it.summary().owed) == [270, 170]
  })
}

test "a purchase is mailed once if it draws on refunds, however many, and otherwise not at all"
    with scenarios {
  play(() => {
    (five, ten) = partly_paid_packs()
    wait(1m)
    since = checkpoint()
    bought = five.with_pack(drawing(five, 100, size: 5, paid: 270))
    expect [five, ten].map(it => it.summary().owed) == [0, 330]

    _ = five.trainer.send(selling(five.client_id, 5, 270))
    expect refusal(five.trainer, drawing(five, 331)) == "That's more than this client is owed."
    wait(1m)
    link = "https://app.example/packs/{bought.pack_id}"
    expect mail_to("ann", since)
      == ["Money that you were owed has gone toward a new pack.\n\n{link}"]
    expect mail_to("tess", since).is_empty()
  })
}

test "of a payment and a purchase that race for a refund, exactly one is saved" with scenarios {
  play(() => {
    (gym, (other, _)) = (closed_gym(), invited("Una", :trainer))
    statuses = race((gym.trainer, paying(gym, 200)), (other, drawing(gym, 200)))
    expect statuses.count(it => it == 200) == 1 and gym.summary().owed == 100
    expect pack_count(gym) == if statuses[1] == 200 { 2 } else { 1 }
  })
}

test "a refund isn't drawn on twice from two screens, even once it's been given back"
    with scenarios {
  play(() => {
    gym = closed_gym()
    (from_laptop, payment) = (drawing(gym, 100), paying(gym, 100))
    bought = gym.with_pack(drawing(gym, 100))
    if each(true, false) { gym.trainer.send(voiding(bought)) }
    expect [refusal(gym.trainer, from_laptop), refusal(gym.trainer, payment)].all(
      it => it == "What's owed has just changed. Check it and try again."
    )

    // A purchase that draws nothing doesn't depend on what's owed.
    _ = gym.trainer.send(selling(gym.client_id, 5, 270))
  })
}

test "a purchase draws once, even if the server crashes or its disk fails" with scenarios {
  play(() => {
    gym = closed_gym()
    (same_sender, call) = (gym.trainer.with_header("idempotency-key", "first"), drawing(gym, 100))
    _ = simulate(() => same_sender.post_call(call))
    _ = same_sender.send(call)
    expect gym.summary().owed == 200 and pack_count(gym) == 2
  })
}

test "a refund doesn't go toward someone else's pack" with scenarios {
  play(() => {
    (gym, (bo, bo_id)) = (closed_gym(), invited("Bo"))
    expect refusal(gym.trainer, drawing(Gym { ..gym, client: bo, client_id: bo_id }, 200))
      == "That's more than this client is owed."
    expect gym.summary().owed == 300
  })
}

test "a disabled client's refund isn't drawn on, but it's given back" with scenarios {
  play(() => {
    gym = closed_gym()
    bought = gym.with_pack(drawing(gym, 100))
    set_disabled(gym, true)
    expect refusal(gym.trainer, drawing(gym, 200)).starts_with("This client's account is disabled")
    expect gym.summary().owed == 200
    gym.trainer.send(voiding(bought))
    expect gym.summary().owed == 300
  })
}

// ## Through the page

fn paid_from(tab: BrowserTab) -> Text { tab.texts(css(".paid-from :is(dt, dd)")).join(" | ") }

test "the old and new packs link to each other, and a void one's transfers are struck out"
    with scenarios, test_tabs {
  play(() => {
    first = closed_gym()
    second = first.with_pack(selling(first.client_id, 5, 270))
    close_after(second, 2)
    third = first.with_pack(drawing(first, 400))
    first.trainer.send(paying(second, 50))

    tab = each(first.trainer, first.client).open_tab("/packs/{third.pack_id}")
    (ten, five) = ("10-session pack of Feb 9, 2027", "5-session pack of Feb 1, 2027")
    expect paid_from(tab)
      == "Refund from {ten} | $300 | Refund from {five} | $100 | New money | $80 | Paid | $480"
    tab.click(five)
    toward = "Refund | $150 | Payments | −$50 | Toward 10-session pack of Feb 10, 2027"
    expect payout(tab) == "Settled | {toward} | −$100 | Still owed | $0" and paid_from(tab) == ""
    expect tab.count(css("del, .receipt button")) == 0

    tess = first.trainer.open_tab("/packs/{third.pack_id}")
    tess.click("Void")
    expect tess.has_text(
      css("dialog"),
      "The $400 that came from earlier refunds will be owed again.",
    )
    tess.click("Void pack")
    tab.reload()
    expect payout(tab)
      == "Not settled | {toward}, owed again since voiding | −$100 | Still owed | $100"
    expect tab.texts(css("del")) == ["−$100"]
    tab.click("10-session pack of Feb 10, 2027")
    expect tab.texts(css("h1 .badge")) == ["Void"] and tab.texts(css("del")) == ["$300", "$100"]
  })
}

test "another client can't see a pack's links" with scenarios {
  play(() => {
    (gym, (bo, _)) = (closed_gym(), invited("Bo"))
    for id in [gym.pack_id, gym.trainer.send(drawing(gym, 100))] {
      expect refusal(bo, Server.transfers.links(id)) == "That pack can't be found."
    }
  })
}

fn told(tab: BrowserTab) -> List<Text> { tab.texts(css(".from-refunds p")) }

test "a client moves up from a 5-pack, and the trainer is told what to collect"
    with scenarios, test_tabs {
  play(() => {
    five = new_client(trainer_with_prices(), "Ann")
    Gym { trainer: tess, client: ann, client_id: ann_id, .. } = five
    close_after(five, 2)

    tab = tess.open_tab("/people/{ann_id}")
    tab.click("Record a purchase")
    tab.click("10 sessions for $480")
    expect told(tab) == ["This client is owed $150 in refunds.", "Collect $480 in new money."]
    tab.type("Put toward this purchase", "150")
    expect told(tab)[1] == "Collect $330 in new money."
    tab.click("Record purchase")
    expect five.summary().settlement == :settled and figures(tab) == ["10 of 10", "$480"]
    expect paid_from(tab)
      == "Refund from 5-session pack of Feb 1, 2027 | $150 | New money | $330 | Paid | $480"

    ten = Gym { ..five, pack_id: ann.send(Server.packs.list())[0].id }
    tess.send(recording(ten, "2027-03-01"))
    anns = ann.open_tab("/packs/{ten.pack_id}")
    expect figures(anns) == ["9 of 10", "$420"] and punches(anns) == "… 2 3 4 5 6 7 8 9 10"
    anns.click("Confirm Mar 1")
    expect punches(anns) == "✓ 2 3 4 5 6 7 8 9 10"
    close_after(ten, 0)
    expect totals(ten) == ["$420", "$420"]
  })
}

test "the form follows the client who is picked, and draws nothing unless it's told to"
    with scenarios, test_tabs {
  play(() => {
    (gym, _) = (closed_gym(), invited("Bo"))
    tab = gym.trainer.open_tab("/")
    tab.click("Record a purchase")
    tab.click("5 sessions for $270")
    tab.type("Amount paid", "250.50")
    for name in ["Ann", "Bo", "Ann"] {
      tab.type("Client", name)
      tab.click("{name} ({name.lower_ascii()}@example.com)")
      expect told(tab).is_empty() == (name == "Bo")
    }

    expect told(tab) == ["This client is owed $300 in refunds.", "Collect $250.50 in new money."]
    tab.type("Put toward this purchase", "250.51")
    tab.click("Record purchase")
    expect told(tab).size == 1 and tab.is_visible("That's more than the amount paid.")

    (typed, owed) = each(("", "$300"), ("250.50", "$49.50"))
    tab.type("Put toward this purchase", typed)
    tab.click("Record purchase")
    expect pack_count(gym) == 2 and totals(gym) == [owed, owed]
  })
}

test "a purchase is stopped if its refund is paid while the form is open"
    with scenarios, test_tabs {
  play(() => {
    gym = closed_gym()
    tab = gym.trainer.open_tab("/people/{gym.client_id}")
    tab.click("Record a purchase")
    tab.click("10 sessions for $480")
    tab.type("Put toward this purchase", "100")
    gym.trainer.send(paying(gym, each(100, 300)))
    expect becomes_true(15s, () => not tab.has_text(css("dialog"), "owed $300"))
    tab.click("Record purchase")
    expect pack_count(gym) == 1
  })
}
