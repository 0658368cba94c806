// These read back what the page shows of a pack. The answers were worked out by hand, from 60 for a
// single, 270 for five, 480 for ten and 840 for twenty.
import test_tabs { BrowserTab, css }
import server/scenarios { checkpoint, wait }
import ../share/price_list { Offer }
import ../share/sample_prices { offer }
import ./main { play }
import ./people
import ./sessions
import ./testing/accounts { invited, signed_in }
import ./testing/actions { closing, publishing, recording, requesting_stop, selling }
import ./testing/gym { confirm_each, new_client, newest, open_gym, train, trainer_with_prices }
import ./testing/screens { figures, punches }
import ./testing/sending { mail_to }

fn receipt(tab: BrowserTab) -> Text { tab.texts(css(".receipt div > *")).join(" | ") }

test "a client sees what's left and how the refund adds up, whatever prices do later"
    with scenarios, test_tabs {
  play(() => {
    gym = open_gym()
    train(gym, 7)
    gym.trainer.send(publishing(gym.trainer, [offer(1, 90), offer(5, 400)], "2027-02-02"))
    tab = gym.client.open_tab("/")
    expect figures(tab) == ["3 of 10", "$90"]
    tab.click("Sessions and refund")
    expect figures(tab) == ["3 of 10", "$90"]
    expect receipt(tab)
      == "Paid | $480 | 1 × 5-pack at $270 | −$270 | 2 × single session at $60 | −$120 | Refund | $90"
    expect tab.texts(css(".locked-prices .badge"))
      == ["1 for $60", "5 for $270", "10 for $480", "20 for $840"]
  })
}

test "the receipt still adds up when the refund stops at zero" with scenarios, test_tabs {
  play(() => {
    var gym = open_gym()
    gym.pack_id = gym.trainer.send(selling(gym.client_id, 10, 399.50))
    train(gym, 9)
    tab = gym.client.open_tab("/packs/{gym.pack_id}")
    expect figures(tab) == ["1 of 10", "$0"]
    expect tab.texts(css(".receipt dd")) == ["$399.50", "−$480", "+$80.50", "$0"]
    expect tab.is_visible(
      "That's the cheapest way to cover the 9 sessions used, even with 1 to spare."
    )
  })
}

test "a questioned session is marked, with what it's worth" with scenarios, test_tabs {
  play(() => {
    gym = open_gym()
    train(gym, 5)
    confirm_each(gym)
    gym.client.send(Server.sessions.question(newest(gym), "I was away."))
    tab = gym.client.open_tab("/packs/{gym.pack_id}")
    expect punches(tab) == "✓ ✓ ✓ ✓ ? 6 7 8 9 10"
    expect figures(tab) == ["5 of 10", "$210"]
    expect tab.is_visible("Without the 1 questioned session, the refund would be $240.")
  })
}

test "the punch card only ticks a session once it's confirmed" with scenarios, test_tabs {
  play(() => {
    gym = open_gym()
    train(gym, 4)
    tab = gym.client.open_tab("/packs/{gym.pack_id}")
    expect punches(tab) == "… … … … 5 6 7 8 9 10"

    gym.client.send(Server.sessions.question(newest(gym), "I was away."))
    tab.click("Confirm Feb 2")
    expect punches(tab) == "✓ … … ? 5 6 7 8 9 10" and tab.is_visible("… 2 not confirmed")
  })
}

test "a client's page has their open and closed packs, and nobody else's"
    with scenarios, test_tabs {
  play(() => {
    (gym, (bo, _)) = (open_gym(), invited("Bo"))
    train(gym, 2)
    confirm_each(gym)
    gym.trainer.send(closing(gym))
    _ = gym.trainer.send(selling(gym.client_id, 5, 270))
    tab = gym.client.open_tab("/")
    expect figures(tab) == ["5 of 5", "$270"]
    expect tab.is_visible("Bought Feb 1, 2027 for $480 · 2 used") and tab.is_visible("$360 refund")

    bos = bo.open_tab("/")
    expect figures(bos).is_empty() and bos.is_visible("See the prices")
    bos.visit("/packs/{gym.pack_id}")
    expect bos.is_visible("That pack can't be found.")
  })
}

test "the chart has the refund after each session, and its slider reads any of them"
    with scenarios, test_tabs {
  play(() => {
    gym = open_gym()
    train(gym, 4)
    tab = gym.client.open_tab("/packs/{gym.pack_id}")
    for used, percent in [100, 87, 75, 62, 50, 43, 31, 18, 6, 0, 0] {
      style = tab.attribute(css(".chart > :nth-child({used + 1}) .bar"), "style") else ""
      expect style.contains("height: {percent}%")
    }

    expect tab.texts(css(".chart .today")) == ["4"]
    expect tab.texts(css(".what-if")) == ["Stopping after 5 sessions refunds $210."]
    tab.type("Sessions used", "8")
    expect tab.texts(css(".what-if")) == ["Stopping after 8 sessions refunds $30."]
  })
}

test "the largest pack at the highest price is shown correctly" with scenarios, test_tabs {
  play(() => {
    var gym = open_gym()
    offers: List<Offer> = [offer(1, 10_101.02), offer(100, 1_000_000)]
    gym.trainer.send(publishing(gym.trainer, offers, "2027-02-02"))
    gym.pack_id = gym.trainer.send(selling(gym.client_id, 100, 1_000_000, "2027-02-02", offers))
    for _ in 0..98 { gym.trainer.send(recording(gym)) }
    tab = gym.client.open_tab("/packs/{gym.pack_id}")
    expect figures(tab) == ["2 of 100", "$10,100.04"]
    expect tab.texts(css(".what-if")) == ["Stopping after 99 sessions refunds $0."]
  })
}

test "a single session is active until it's used, and never running low" with scenarios, test_tabs {
  play(() => {
    gym = new_client(trainer_with_prices(), "Ann", 1, 60)
    (home, anns) = (gym.trainer.open_tab("/"), gym.client.open_tab("/packs/{gym.pack_id}"))
    expect [home, anns].all(tab => tab.texts(css(".stage")) == ["Active"])
    expect not home.is_visible("Needs your attention") and anns.is_visible("Ask to stop")

    train(gym, 1)
    wait(5s)
    expect [home, anns].all(tab => tab.texts(css(".stage")) == ["Used up"])
    expect not anns.is_visible("Ask to stop")
  })
}

// ## The trainer's screens

test "the trainer's totals, reminders and table have the open packs, and apart from them what's owed"
    with scenarios, test_tabs {
  play(() => {
    tess = open_gym().trainer
    (bo, cy, di) = (new_client(tess, "Bo"), new_client(tess, "Cy"), new_client(tess, "Di"))
    (ed, flo) = (new_client(tess, "Ed"), new_client(tess, "Flo"))
    for (pack, used) in [(bo, 1), (cy, 2), (di, 3), (ed, 5), (flo, 1)] { train(pack, used) }
    bo.client.send(requesting_stop(bo, true))
    cy.client.send(Server.sessions.question(newest(cy), "I was away."))
    wait(72h)
    tess.send(closing(flo))

    tab = tess.open_tab("/")
    expect figures(tab) == ["5", "19", "$930", "$210"]
    expect tab.texts(css(".to-do p")) == [
      "Cy is questioning 1 session. It's your turn.",
      "Bo has asked to stop, for a refund of $210.",
      "Ed has no sessions left, so the pack can be closed.",
      "Di has 2 sessions left.",
      "Flo is owed $210.",
    ]
    expect column(tab, 2) == ["Active", "Asked to stop", "Questioned", "Running low", "Used up"]
    expect column(tab, 3)
      == ["None yet", "Feb 1, 2027", "Feb 2, 2027", "Feb 3, 2027", "Feb 5, 2027"]
    expect column(tab, 4) == ["10 of 10", "4 of 5", "3 of 5", "2 of 5", "0 of 5"]
    expect not tab.is_visible("Record a session with Ed")

    tab.click("Record a session with Di")
    tab.click("Record session")
    expect column(tab, 5) == ["$480", "$210", "$150", "$30", "$0"]
  })
}

test "a client who is made a trainer has her pack in her totals, and is still only its client"
    with scenarios, test_tabs {
  play(() => {
    hers = open_gym()
    his = new_client(hers.trainer, "Bo")
    train(hers, 1)
    hers.trainer.send(Server.people.set_role(hers.client_id, :trainer))

    tab = hers.client.open_tab("/")
    expect figures(tab) == ["2", "14", "$690", "$0"]
    expect tab.is_visible("Record a session with Bo") and tab.count(css("tbody button")) == 1
    tab.visit("/packs/{hers.pack_id}")
    expect tab.texts(css("main button")) == ["Ask to stop", "Question", "Confirm"]

    wait(1m)
    since = checkpoint()
    his.client.send(requesting_stop(his, true))
    wait(1m)
    mail = "A client has asked to stop.\n\nhttps://app.example/packs/{his.pack_id}"
    expect mail_to("tess", since) == [mail] and mail_to("ann", since) == [mail]
  })
}

fn column(tab: BrowserTab, number: Int) -> List<Text> {
  tab.texts(css("tbody tr > :nth-child({number})"))
}

test "a client's screen shows the trainer just that client's packs, newest first"
    with scenarios, test_tabs {
  play(() => {
    gym = open_gym()
    train(new_client(gym.trainer, "Bo"), 1)
    _ = gym.trainer.send(selling(gym.client_id, 20, 840, bought: "2027-02-20"))
    _ = gym.trainer.send(selling(gym.client_id, 1, 60, bought: "2027-01-10"))
    expect figures(gym.trainer.open_tab("/people/{gym.client_id}"))
      == ["20 of 20", "$840", "10 of 10", "$480", "1 of 1", "$60"]
  })
}

test "a new trainer is shown where to begin" with scenarios, test_tabs {
  play(() => {
    tab = signed_in("tess").open_tab("/")
    tab.click("Set your prices")
    expect tab.is_visible("Publish prices")
  })
}
