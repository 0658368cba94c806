// These read back what the page shows of a pack. The answers were worked out by hand, from 60 for a
// single, 270 for five, 480 for ten and 840 for twenty.
import test_tabs { BrowserTab, css }
import server/scenarios
import ../share/price_list { offer }
import ./main { play }
import ./people { invited }
import ./prices { publishing }
import ./sales { open_gym, selling }
import ./sessions { newest, train }
import ./stopping { closing }

pub fn figures(tab: BrowserTab) -> List<Text> { tab.texts(css(".standing dd")) }

fn receipt(tab: BrowserTab) -> Text { tab.texts(css(".receipt div > *")).join(" | ") }

test "a client sees what's left and how the refund adds up, whatever prices do later"
    with scenarios, test_tabs {
  play(() => {
    gym = open_gym()
    train(gym, 7)
    gym.tess.send(publishing(gym.tess, [offer(1, 90), offer(5, 400)], "2027-02-01"))
    tab = gym.ann.open_tab("/")
    expect figures(tab) == ["3 of 10", "$90"]
    tab.click("Sessions and refund")
    expect figures(tab) == ["3 of 10", "$90"]
    expect receipt(tab)
      == "Paid | $480 | 1 × 5-pack at $270 | −$270 | 2 × single session at $60 | −$120 | Refund | $90"
    expect tab.texts(css(".locked-prices .badge"))
      == ["1 for $60", "5 for $270", "10 for $480", "20 for $840"]
  })
}

test "the receipt still adds up when the refund stops at zero" with scenarios, test_tabs {
  play(() => {
    var gym = open_gym()
    gym.pack_id = gym.tess.send(selling(gym.ann_id, 10, 399.50))
    train(gym, 9)
    tab = gym.ann.open_tab("/packs/{gym.pack_id}")
    expect figures(tab) == ["1 of 10", "$0"]
    expect tab.texts(css(".receipt dd")) == ["$399.50", "−$480", "+$80.50", "$0"]
    expect tab.is_visible(
      "That's the cheapest way to cover the 9 sessions used, even with 1 to spare."
    )
  })
}

test "a questioned session is marked, with what it's worth" with scenarios, test_tabs {
  play(() => {
    gym = open_gym()
    train(gym, 5)
    gym.ann.send(Server.sessions.question(newest(gym), "I was away."))
    tab = gym.ann.open_tab("/packs/{gym.pack_id}")
    expect tab.texts(css(".punch-card span")).join(" ") == "✓ ✓ ✓ ✓ ? 6 7 8 9 10"
    expect figures(tab) == ["5 of 10", "$210"]
    expect tab.is_visible("Without the 1 questioned session, the refund would be $240.")
  })
}

test "a client's page has their open and closed packs, and nobody else's"
    with scenarios, test_tabs {
  play(() => {
    (gym, (bo, _)) = (open_gym(), invited("Bo"))
    train(gym, 2)
    gym.tess.send(closing(gym))
    _ = gym.tess.send(selling(gym.ann_id, 5, 270))
    tab = gym.ann.open_tab("/")
    expect figures(tab) == ["5 of 5", "$270"]
    expect tab.is_visible("Bought Feb 1, 2027 for $480 · 2 used") and tab.is_visible("$360 refund")

    bos = bo.open_tab("/")
    expect figures(bos).is_empty() and bos.is_visible("See the prices")
    bos.visit("/packs/{gym.pack_id}")
    expect bos.is_visible("That pack can't be found.")
  })
}

test "the chart has the refund after each session, and its slider reads any of them"
    with scenarios, test_tabs {
  play(() => {
    gym = open_gym()
    train(gym, 4)
    tab = gym.ann.open_tab("/packs/{gym.pack_id}")
    for used, percent in [100, 87, 75, 62, 50, 43, 31, 18, 6, 0, 0] {
      style = tab.attribute(css(".chart > :nth-child({used + 1}) .bar"), "style") else ""
      expect style.contains("height: {percent}%")
    }

    expect tab.texts(css(".chart .today")) == ["4"]
    expect tab.texts(css(".what-if")) == ["Stopping after 5 sessions refunds $210."]
    tab.type("Sessions used", "8")
    expect tab.texts(css(".what-if")) == ["Stopping after 8 sessions refunds $30."]
  })
}
