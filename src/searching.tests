// A search in Open packs or People lists the rows that show each word, and no others.
import test_tabs { BrowserTab, css }
import server/scenarios
import ./disabling { set_disabled }
import ./main { play }
import ./moves { bos_pack }
import ./people { invited }
import ./sales { open_gym, selling }
import ./sessions { train }
import ./stopping { requesting_stop }

// Each name comes after its avatar's initial.
fn found(tab: BrowserTab, typed: Str) -> List<Text> {
  tab.type("Search", typed)
  tab.texts(css("tbody .row-link")).map(it => Text(it.cut(' ').1 else it))
}

test "Open packs is searched by what it shows, and sorted by what that stands for"
    with scenarios, test_tabs {
  play(() => {
    gym = open_gym()
    train(gym, 2)
    gym.ann.send(requesting_stop(gym, true))
    _ = bos_pack(gym)
    tab = gym.tess.open_tab("/")
    for typed in ["Asked to stop", "asked", "8 of 10", "$360", "Feb 2, 2027"] {
      expect found(tab, typed) == ["Ann"]
    }

    expect found(tab, "None yet") == ["Bo"]
    for typed in ["stopping", "Session", "2027-02-02"] {
      expect found(tab, typed).is_empty() and tab.is_visible("No results")
    }

    _ = gym.tess.send(selling(invited("Cy").1, 1, 60))
    tab.reload()
    expect found(tab, "") == ["Ann", "Bo", "Cy"]
    for order in ["$60 $270 $360", "$360 $270 $60"] {
      tab.click("Refund today")
      expect tab.texts(css("tbody tr > :nth-child(5)")).join(" ") == order
    }
  })
}

test "People is searched by what it shows" with scenarios, test_tabs {
  play(() => {
    (gym, _) = (open_gym(), invited("Bo"))
    set_disabled(gym, true)
    gym.tess.send(Server.people.invite("Cy", "cy@example.com"))
    tab = gym.tess.open_tab("/people")
    expect ["Disabled", "Client", "invited", "Trainer", "bo@"].map(typed => found(tab, typed))
      == [["Ann"], ["Bo"], ["Cy"], ["Trainer"], ["Bo"]]
    expect found(tab, "Manage").is_empty()
  })
}
