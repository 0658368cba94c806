import test_tabs { css }
import server/scenarios { wait }
import ../share/money { Money }
import ../share/sample_prices { day, offer }
import ./main { play }
import ./testing/accounts { invited, joined, signed_in }
import ./testing/actions { publishing, selling }
import ./testing/gym { trainer_with_prices }
import ./testing/sending { refusal }

test "a trainer publishes her first prices, and a client sees them" with scenarios, test_tabs {
  play(() => {
    tab = signed_in("tess").open_tab("/prices")
    expect tab.is_visible("There are no prices yet.")
    tab.click("Set prices")
    tab.type("Single session", "62.50")
    tab.type("Currency", "Euros")
    tab.click("Add a pack")
    tab.type("Sessions in pack 1", "6")
    tab.type("Price of pack 1", "375")
    tab.click("Publish prices")
    expect tab.is_visible("The 6-pack has to cost less per session than the single session.")
    tab.type("Price of pack 1", "340")
    expect tab.is_visible("€56.67 each")
    tab.click("Publish prices")

    anns = joined("ann").open_tab("/prices")
    expect anns.texts(css(".offers li > *")) == [
      "1 session", "€62.50", "Pay as you go", "6 sessions", "€340", "€56.67 a session", "Save €35",
    ]
    expect not anns.is_visible("Set prices")
  })
}

test "new prices start from the current ones, which move to the history" with scenarios, test_tabs {
  play(() => {
    tab = trainer_with_prices().open_tab("/prices/new")
    tab.type("Single session", "70")
    tab.click("Remove pack 2")
    tab.click("Publish prices")
    expect tab.is_visible("In force since Mar 1, 2027")
    expect tab.texts(css(".offers .figure")) == ["$70", "$270", "$840"]
    expect tab.texts(css(".earlier-prices small"))
      == ["1 for $60 · 5 for $270 · 10 for $480 · 20 for $840"]
  })
}

test "prices that make no sense are refused, with the reason" with scenarios {
  play(() => {
    (tess, single) = (trainer_with_prices(), offer(1, 60))
    cases: List<(List<Offer>, Text)> = [
      ([], "Give a price for a single session."),
      ([offer(5, 270)], "Give a price for a single session."),
      ([offer(5, 270), single, offer(5, 260)], "There are two prices for the 5-pack."),
      ([single, offer(10, 48)], "The 10-pack has to cost more in total than the single session."),
      (List.filled(9, single), "You can sell up to 7 packs."),
    ]

    for (offers, reason) in cases {
      expect refusal(tess, publishing(tess, offers, "2027-03-01")) == reason
    }

    expect refusal(tess, publishing(tess, [single], "2027-03-02")) == "That day hasn't come yet."
  })
}

test "the longest list is accepted in any order, and saved from the smallest up" with scenarios {
  play(() => {
    tess = signed_in("tess")
    sizes: [Int] = [20, 1, 100, 3, 2, 50, 10, 5]
    offers = sizes.map(size => offer(size, Money.units(size * (6_000 - size))))
    tess.send(publishing(tess, offers, "2027-03-01"))
    saved = tess.send(Server.prices.history()).lists[0].offers
    expect saved.map(it => Int(it.sessions)) == [1, 2, 3, 5, 10, 20, 50, 100]
    expect saved.all(it => offers.has(it))
  })
}

test "the history is in date order, and a correction replaces that day's list" with scenarios {
  play(() => {
    tess = signed_in("tess")
    tess.send(publishing(tess, [offer(1, 600)], "2027-02-01"))
    tess.send(publishing(tess, [offer(1, 60)], "2027-02-01"))
    tess.send(publishing(tess, [offer(1, 50)], "2027-01-01"))
    expect tess.send(Server.prices.history()).lists.map(it => it.offers[0])
      == [offer(1, 50), offer(1, 600), offer(1, 60)]
    expect joined("ann").send(Server.prices.current()).prices?.offers == [offer(1, 60)]
  })
}

test "prices can't be set by a client, or from a screen that's out of date" with scenarios {
  play(() => {
    tess = trainer_with_prices()
    change = publishing(tess, [offer(1, 5)], "2027-03-01")
    expect joined("ann").send(change) fails e and e.kind is :forbidden
    tess.send(publishing(tess, [offer(1, 70)], "2027-03-01"))
    expect tess.send(change) fails e and e.code == "changed_elsewhere"
  })
}

test "prices that were published in dollars aren't sold in rupees" with scenarios {
  play(() => {
    (tess, (_, ann_id)) = (trainer_with_prices(), invited("Ann"))
    tess.send(Server.prices.publish(Seen.of(1), [offer(1, 5_000)], day("2027-03-01"), :inr))
    expect refusal(tess, selling(ann_id, 10, 480, "2027-02-01")) == "You had no prices on that day."
  })
}

test "a trainer corrects her currency, and is told what that replaces" with scenarios, test_tabs {
  play(() => {
    tess = trainer_with_prices()
    (tab, in_dollars) =
      (tess.open_tab("/prices/new"), publishing(tess, [offer(1, 5)], "2027-03-01"))
    expect tab.count(css(".alert")) == 0
    tab.type("Currency", "Euros")
    expect tab.is_visible("This replaces all of your prices in US dollars, whatever their dates.")
    tab.click("Publish prices")
    expect tab.texts(css(".offers .figure")) == ["€60", "€270", "€480", "€840"]
    expect not tab.is_visible("Earlier prices")
    expect tess.send(in_dollars) fails e and e.code == "changed_elsewhere"

    tab.click("Set prices")
    tab.type("Single session", "70")
    tab.click("Publish prices")
    expect tab.texts(css(".earlier-prices small"))
      == ["1 for €60 · 5 for €270 · 10 for €480 · 20 for €840"]
  })
}

test "prices that were left half typed overnight can start the next day" with scenarios, test_tabs {
  set_time_limit(5m)
  play(() => {
    wait(14h)
    tab = trainer_with_prices().open_tab("/prices/new")
    tab.type("Single session", "70")
    wait(2h)
    tab.type(css("input[type=date]"), "2027-03-02")
    tab.click("Publish prices")
    expect tab.is_visible("In force since Mar 2, 2027") and tab.is_visible("$70")
  })
}
