import test_tabs { BrowserTab, css }
import server/scenarios { TestClient, becomes_true }
import ../share/sample_prices { offer, usual_offers }
import ./main { play }
import ./people
import ./testing/accounts { id_of, invited }
import ./testing/actions { publishing, selling }
import ./testing/gym { Gym, open_gym, set_disabled, trainer_with_prices }
import ./testing/screens { figures, offered }
import ./testing/sending { refusal }

test "a pack has the prices of the day that it was bought, however late it's recorded"
    with scenarios {
  play(() => {
    Gym { trainer: tess, client: ann, client_id: ann_id, pack_id } = open_gym()
    dearer: List<Offer> = [offer(1, 80), offer(10, 700)]
    tess.send(publishing(tess, dearer, "2027-02-15"))
    late = tess.send(selling(ann_id, 5, 270, bought: "2027-02-14"))
    expect refusal(tess, selling(ann_id, 10, 480, bought: "2027-02-15"))
      == "The prices have changed. Check them and try again."
    newest = tess.send(selling(ann_id, 10, 700, bought: "2027-02-15", offers: dearer))

    expect [pack_id, late, newest].map(id => ann.send(Server.packs.detail(id)).prices.offers)
      == [usual_offers(), usual_offers(), dearer]
  })
}

test "a purchase that can't be right is refused, with the reason" with scenarios {
  play(() => {
    Gym { trainer: tess, client: ann, client_id: ann_id, .. } = open_gym()
    expect refusal(tess, selling(ann_id, 7, 300)) == "That pack wasn't for sale on that day."
    expect refusal(tess, selling(ann_id, 5, 270.01)) == "That's more than the pack's price."
    expect refusal(tess, selling(ann_id, 5, 270, "2026-12-31")) == "You had no prices on that day."
    expect refusal(tess, selling(ann_id, 5, 270, "2027-03-02")) == "That day hasn't come yet."
    expect refusal(tess, selling("nobody", 5, 270)) == "That client no longer has an account."
    expect refusal(tess, selling(id_of(tess, "tess"), 5, 0)) == "You can't sell a pack to yourself."
    expect refusal(ann, selling(ann_id, 5, 0)) == "Only a trainer can record a purchase."
  })
}

// ## Through the page

fn open_sale_form(tess: TestClient) -> BrowserTab {
  tab = tess.open_tab("/people")
  tab.click("Ann")
  tab.click("Record a purchase")
  tab
}

test "a trainer records an earlier purchase, at its full price or less" with scenarios, test_tabs {
  play(() => {
    (tess, _) = (trainer_with_prices(), invited("Ann"))
    tess.send(publishing(tess, [offer(1, 80), offer(10, 700)], "2027-02-15"))
    tab = open_sale_form(tess)
    expect tab.texts(css(".choices label")) == ["1 session for $80", "10 sessions for $700"]
    tab.type("Bought on", "2027-02-14")
    tab.click("10 sessions for $480")
    (typed, shown) = each(("", "$480"), ("450.25", "$450.25"))
    tab.type("Amount paid", typed)
    tab.click("Record purchase")
    expect figures(tab) == ["10 of 10", shown]
    expect tab.has_text(css("main"), "Ann · Bought Feb 14, 2027 for {shown}")
  })
}

test "a price that changes while the form is open isn't charged unseen" with scenarios, test_tabs {
  play(() => {
    (tess, _) = (trainer_with_prices(), invited("Ann"))
    tab = open_sale_form(tess)
    tab.click("10 sessions for $480")
    tess.send(publishing(tess, [offer(1, 80), offer(10, 700)], "2027-03-01"))
    expect becomes_true(15s, () => tab.is_visible("10 sessions for $700"))
    tab.click("Record purchase")
    expect tess.send(Server.packs.list()).is_empty()
    tab.click("Record purchase")
    expect figures(tab) == ["10 of 10", "$700"]
  })
}

test "a trainer records a purchase from her first screen, by picking the client"
    with scenarios, test_tabs {
  play(() => {
    (tess, _, (bo, _)) = (trainer_with_prices(), invited("Ann"), invited("Bo"))
    tab = tess.open_tab("/")
    tab.click("Record a purchase")
    tab.type("Client", "bo")
    tab.click("Bo (bo@example.com)")
    tab.click("5 sessions for $270")
    tab.click("Record purchase")
    expect figures(bo.open_tab("/")) == ["5 of 5", "$270"]
  })
}

test "the picker offers a client who is only invited, and no trainer or disabled client"
    with scenarios, test_tabs {
  play(() => {
    (gym, _, _) = (open_gym(), invited("Bo"), invited("Una", :trainer))
    set_disabled(gym, true)
    gym.trainer.send(Server.people.invite("Cy", "cy@example.com"))
    tab = gym.trainer.open_tab("/")
    for label in ["Record a purchase", "Client"] { tab.click(label) }
    expect offered(tab) == ["Bo (bo@example.com)", "Cy (cy@example.com)"]
  })
}
