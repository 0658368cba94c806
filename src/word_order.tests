// What someone types mustn't reorder the app's own words and figures. In a browser, a right-to-left
// letter or a direction control affects the rest of its paragraph, unless it's inside an isolate.
import test_tabs { BrowserTab, css }
import server/scenarios
import ../share/typed { Typed }
import ./main { play }
import ./packs
import ./people
import ./sessions
import ./testing/accounts { id_of }
import ./testing/actions { closing, paying, recording, requesting_stop, selling }
import ./testing/gym { Gym, new_client, newest, open_gym }
import ./testing/screens { offered, open_move_form, pick, reminders }

test "a name that's written from the right comes before its pack, which is in one piece"
    with scenarios, test_tabs {
  play(() => {
    gym = open_gym()
    gym.trainer.send(recording(gym, "2027-02-28"))
    _ = new_client(gym.trainer, "שרה כהן", mailbox: "sara")
    tab = open_move_form(gym)
    (row, name) = (css("[role=option] > div"), css("[role=option] strong"))
    expect tab.bounding_box(name).x == tab.bounding_box(row).x
    expect offered(tab)[0].starts_with("\u{2068}שרה כהן\u{2069} · 5-session pack")
  })
}

test "a client whose name is written from the right is found by it, and sold a pack"
    with scenarios, test_tabs {
  play(() => {
    sara = new_client(open_gym().trainer, "שרה כהן", mailbox: "sara")
    tab = sara.trainer.open_tab("/")
    tab.click("Record a purchase")
    tab.type("Client", "שרה כהן (sara")
    tab.press("enter")
    expect tab.value("Client") == "\u{2068}שרה כהן\u{2069} (sara@example.com)"
    for label in ["1 session for $60", "Record purchase"] { tab.click(label) }
    expect sara.client.send(Server.packs.list()).size == 2
  })
}

test "a name or a note that ends in an override doesn't reverse what follows"
    with scenarios, test_tabs {
  play(() => {
    gym = open_gym()
    gym.trainer.send(recording(gym, "2027-02-28", "Legs\u{202e}"))
    dis = new_client(gym.trainer, "Di\u{202e}", mailbox: "di")
    form = open_move_form(gym)
    pick(form, 1)
    expect form.texts(css("dialog .warning")) == ["Di at di@example.com will see its note: “Legs”."]

    tab = gym.trainer.open_tab("/packs/{dis.pack_id}")
    tab.click("Void")
    expect tab.has_text(
      css("dialog"),
      "Di will still see the pack, marked as void, with no refund.",
    )
    gym.trainer.send(closing(dis))
    expect reminders(gym) == ["Di is owed $270."]
  })
}

test "a name that's changed in another tab doesn't reverse the question about it"
    with scenarios, test_tabs {
  play(() => {
    ann = open_gym().client
    (first, second) = (ann.open_tab("/account"), ann.open_tab("/account"))
    (typed, shown) = each(("Di\u{202e}", "Di"), ("\u{202e}", "Unnamed"))
    first.type("Name", "Annie")
    second.type("Name", typed)
    for tab in [second, first] { tab.click("Change name") }
    expect first.has_text(css("main"), "This changed to “{shown}” while you were editing.")

    for label in ["Keep mine", "Change name"] { first.click(label) }
    expect first.has_text("Your account", "Annie")
  })
}

// ## Any text, anywhere

// One of each kind that Unicode's bidirectional algorithm treats in its own way.
table Trouble       | char: Char {
  hebrew            | 'ש'
  arabic            | 'س'
  arabic_digit      | '٣'
  adlam             | '\u{1e900}'
  right_mark        | '\u{200f}'
  left_embedding    | '\u{202a}'
  right_embedding   | '\u{202b}'
  end_of_embedding  | '\u{202c}'
  left_override     | '\u{202d}'
  right_override    | '\u{202e}'
  left_isolate      | '\u{2066}'
  right_isolate     | '\u{2067}'
  automatic_isolate | '\u{2068}'
  end_of_isolate    | '\u{2069}'
  new_line          | '\n'
  new_paragraph     | '\u{2029}'
}

// This has no Latin letter, digit or dollar sign, so any on the screen is the app's own.
fn troubled(troubles: [Trouble]) -> Text { "Ж" + troubles.map(it => "Ж{it.char}").join("") }

// Whether each trouble is shut in an isolate, and nothing of the app's is. This follows the
// algorithm, in which isolates nest, and all of them end with their paragraph.
fn keeps_its_order(text: Str) -> Bool {
  var depth = 0
  for char in text.chars {
    match char {
      '\n' | '\u{2029}' => depth = 0
      '\u{2066}'..='\u{2068}' => depth += 1
      '\u{2069}' if depth > 0 => depth -= 1
      'a'..='z' | 'A'..='Z' | '0'..='9' | '$' => if depth > 0 { return false }
      else => if depth == 0 and Trouble.all.any(it => it.char == char) { return false }
    }
  }

  true
}

test "two typed texts never reach the words between or after them" (
  first: List<Trouble>,
  second: List<Trouble>,
) {
  expect keeps_its_order("For {Typed(troubled(first))} 5 of {Typed(troubled(second))} $270")
}

// Clicks each target in turn, and reads the whole page before and after each.
fn read_through(tab: BrowserTab, targets: [Str]) {
  for step in 0..=targets.size {
    if step > 0 { tab.click(targets[step - 1]) }
    page = tab.texts(css("body"))[0].replace("@example.com", "")
    expect page.contains("Ж") and keeps_its_order(page)
  }
}

fn pack_page(gym: Gym) -> BrowserTab { gym.trainer.open_tab("/packs/{gym.pack_id}") }

test "no name, address, note or message reorders any screen or dialog" (trouble: Trouble)
    with scenarios, test_tabs {
  set_time_limit(5m)
  play(() => {
    (typed, first) = ("Жש" + troubled([trouble]), open_gym())
    (gym, tess) = (new_client(first.trainer, typed, mailbox: "client"), first.trainer)

    // Someone who is invited, at an address that's written from the right.
    tess.send(Server.people.invite(typed, "שרה@example.com"))
    invitee_id = id_of(tess, "שרה")
    read_through(tess.open_tab("/people/{invitee_id}"), [])
    other = gym.with_pack(selling(invitee_id, 5, 270))
    read_through(pack_page(other), ["Void"])

    // The browser won't send that address from a form, so the refusal is about another.
    tess.send(Server.people.invite(typed, "family@example.com"))
    tab = tess.open_tab("/people")
    read_through(tab, ["Manage client@example.com", "Make a trainer…", "Cancel", "Invite a client"])
    tab.type("Their name", "Di")
    tab.type("Their email", "family@example.com")
    read_through(tab, ["Invite"])
    expect tab.has_text(css("dialog"), "already invited")

    // A session that's questioned, answered and moved.
    tess.send(recording(gym, "2027-02-28", typed))
    gym.client.send(Server.sessions.question(newest(gym), typed))
    tess.send(Server.sessions.answer(newest(gym), typed))
    gym.client.send(requesting_stop(gym, true))
    read_through(gym.client.open_tab("/"), ["Sessions and refund"])
    read_through(tess.open_tab("/"), ["Record a purchase", "Client"])
    their_row = css("[role=option]", showing: "שרה")
    read_through(pack_page(gym), [
      "Remove Feb 28",
      "Cancel",
      "Move Feb 28",
      their_row,
      "Move session",
    ])
    read_through(pack_page(other), ["Record a session", "Record session"])
    tess.send(Server.people.set_disabled(invitee_id, true))
    read_through(pack_page(other), [])

    // A pack that's closed, and its refund paid.
    read_through(pack_page(gym), ["Close pack", "Close and refund", "Record a payment"])
    tess.send(paying(gym, 20, note: typed))
    read_through(pack_page(gym), [css(".payments button", text: "Remove")])
    for reader in [tess, gym.client] { read_through(reader.open_tab("/"), []) }
  })
}
