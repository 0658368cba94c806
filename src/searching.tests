// A search in Open packs or People lists the rows that show each word, and no others.
import test_tabs { BrowserTab, css }
import server/scenarios { TestClient }
import ../share/price_list { Offer }
import ../share/sample_prices { offer }
import ./main { play }
import ./people
import ./sessions
import ./testing/accounts { id_of, invited }
import ./testing/actions { publishing, recording, requesting_stop, selling }
import ./testing/gym { new_client, newest, open_gym, set_disabled, train, trainer_with_prices }

// Each name comes after its avatar's initial.
fn found(tab: BrowserTab, typed: Str) -> List<Text> {
  tab.type("Search", typed)
  tab.texts(css("tbody .row-link")).map(it => Text(it.cut(' ').1 else it))
}

test "Open packs is searched by what it shows, and sorted by what that stands for"
    with scenarios, test_tabs {
  play(() => {
    gym = open_gym()
    train(gym, 2)
    gym.client.send(requesting_stop(gym, true))
    _ = new_client(gym.trainer, "Bo")
    tab = gym.trainer.open_tab("/")
    for typed in ["Asked to stop", "asked", "8 of 10", "$360", "Feb 2, 2027"] {
      expect found(tab, typed) == ["Ann"]
    }

    expect found(tab, "None yet") == ["Bo"]
    for typed in ["stopping", "Session", "2027-02-02"] {
      expect found(tab, typed).is_empty() and tab.is_visible("No results")
    }

    _ = new_client(gym.trainer, "Cy", 1, 60)
    tab.reload()
    expect found(tab, "") == ["Ann", "Bo", "Cy"]
    for order in ["$60 $270 $360", "$360 $270 $60"] {
      tab.click("Refund today")
      expect tab.texts(css("tbody tr > :nth-child(5)")).join(" ") == order
    }
  })
}

test "People is searched by what it shows" with scenarios, test_tabs {
  play(() => {
    (gym, _) = (open_gym(), invited("Bo"))
    set_disabled(gym, true)
    gym.trainer.send(Server.people.invite("Cy", "cy@example.com"))
    tab = gym.trainer.open_tab("/people")
    expect ["Disabled", "Client", "invited", "Trainer", "bo@"].map(typed => found(tab, typed))
      == [["Ann"], ["Bo"], ["Cy"], ["Trainer"], ["Bo"]]
    expect found(tab, "Manage").is_empty()
  })
}

test "days sort in their order, and a name is found without its accent" with scenarios, test_tabs {
  play(() => {
    tess = trainer_with_prices()
    for (name, mailbox, date) in [
      ("Ann", "ann", "2027-02-10"),
      ("Bo", "bo", "2027-03-01"),
      ("Zoë", "z", "2027-02-02"),
    ] {
      tess.send(recording(new_client(tess, name, mailbox: mailbox), date))
    }

    tab = tess.open_tab("/")
    for order in ["Zoë Ann Bo", "Bo Ann Zoë"] {
      tab.click("Last session")
      expect found(tab, "").join(" ") == order
    }

    expect found(tab, "ZOE") == ["Zoë"] and found(tess.open_tab("/people"), "ZOE") == ["Zoë"]
  })
}

// ## Any search

// Part of one of the words that are on offer.
data Fragment { word: u16, start: u8, size: u8, is_whole: Bool, in_capitals: Bool }

// What's behind the columns, what's on the buttons, and other ways to write a number.
const unshown = "stopping used_up running_low 2027-02-01 360.00 true Session Manage 1,05 2,027 1050"

fn Fragment.among(self, words: [Text]) -> Text {
  word = words[Int(@word) % words.size]
  start = if @is_whole { 0 } else { Int(@start) % word.size }
  end = if @is_whole { word.size } else { start + 1 + Int(@size) % (word.size - start) }
  if @in_capitals { word[start..end].upper_ascii() } else { Text(word[start..end]) }
}

// The text of each row's columns, without the last, which has its buttons.
fn rows(tab: BrowserTab) -> List<Text> {
  List.filled_by(tab.count(css("tbody .row-link")), i => {
    tab.texts(css("tbody tr:nth-child({i + 1}) > :not(:last-child)")).join(" ")
  })
}

// There's a pack at each stage, and an account of each kind.
fn busy_gym() -> TestClient {
  gym = open_gym()
  tess = copy gym.trainer
  train(gym, 2)
  gym.client.send(requesting_stop(gym, true))
  (bo, cy, di) = (
    new_client(tess, "Bo"),
    new_client(tess, "Cy", mailbox: "c.y"),
    new_client(tess, "Di", mailbox: "di2"),
  )
  for (pack, used) in [(bo, 1), (cy, 4), (di, 5)] { train(pack, used) }
  bo.client.send(Server.sessions.question(newest(bo), none))
  set_disabled(di, true)

  offers: List<Offer> = [offer(1, 21.05), offer(100, 1_200)]
  tess.send(publishing(tess, offers, "2027-02-20"))
  tess.send(Server.people.invite("Ed", "ed@example.com"))
  _ = tess.send(selling(id_of(tess, "ed"), 1, 21.05, "2027-02-20", offers))
  _ = tess.send(selling(id_of(tess, "ed"), 100, 1_050, "2027-02-20", offers))
  tess
}

// `searches` is given the words that the table shows.
fn check_both_tables(searches: fn([Text]) -> List<Text>) {
  tess = busy_gym()
  for address in ["/", "/people"] {
    tab = tess.open_tab(address)
    all = rows(tab)
    expect all.size == 6
    for typed in searches(words_of(all.join(" "))) {
      tab.type("Search", typed)
      wanted = words_of(typed.lower_ascii())
      expect rows(tab) == all.filter(row => wanted.all(it => row.lower_ascii().contains(it)))
    }
  }
}

fn words_of(text: Str) -> List<Text> { text.words().list().map(it => Text(it)) }

test "each whole word lists just the rows that show it" with scenarios, test_tabs {
  set_time_limit(5m)
  play(() => check_both_tables(shown => Set.of(words_of(unshown) + shown).keys()))
}

test "any search lists just the rows that show each of its words" (
  first: Fragment,
  second: Fragment,
) with scenarios, test_tabs {
  set_time_limit(5m)
  play(() => check_both_tables(shown => {
    words = words_of(unshown) + shown
    [first.among(words), "{first.among(words)} {second.among(words)}"]
  }))
}
