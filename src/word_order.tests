// What someone types mustn't reorder the app's own words and figures. In a browser, a right-to-left
// letter or a direction control affects the rest of its paragraph, unless it's inside an isolate.
import test_tabs { BrowserTab, css }
import server/scenarios
import ./main { play }
import ./moves { offered, open_move_form, pick }
import ./namesakes { pack_for }
import ./owing { reminders }
import ./sales { open_gym }
import ./sessions { recording }
import ./stopping { closing }

test "a name that's written from the right comes before its pack, which is in one piece"
    with scenarios, test_tabs {
  play(() => {
    gym = open_gym()
    gym.tess.send(recording(gym, "2027-02-28"))
    _ = pack_for(gym, "שרה כהן", "sara")
    tab = open_move_form(gym)
    (row, name) = (css("[role=option] > div"), css("[role=option] strong"))
    expect tab.bounding_box(name).x == tab.bounding_box(row).x
    expect offered(tab)[0].starts_with("\u{2068}שרה כהן\u{2069} · 5-session pack")
  })
}

test "a name or a note that ends in an override doesn't reverse what follows"
    with scenarios, test_tabs {
  play(() => {
    gym = open_gym()
    gym.tess.send(recording(gym, "2027-02-28", "Legs\u{202e}"))
    dis = pack_for(gym, "Di\u{202e}", "di")
    form = open_move_form(gym)
    pick(form, 1)
    expect form.texts(css("dialog .warning")) == ["Di at di@example.com will see its note: “Legs”."]

    tab = gym.tess.open_tab("/packs/{dis.pack_id}")
    tab.click("Void")
    expect tab.has_text(
      css("dialog"),
      "Di will still see the pack, marked as void, with no refund.",
    )
    gym.tess.send(closing(dis))
    expect reminders(gym) == ["Di is owed $270."]
  })
}

test "a name that's changed in another tab doesn't reverse the question about it"
    with scenarios, test_tabs {
  play(() => {
    ann = open_gym().ann
    (first, second) = (ann.open_tab("/account"), ann.open_tab("/account"))
    (typed, shown) = each(("Di\u{202e}", "Di"), ("\u{202e}", "Unnamed"))
    first.type("Name", "Annie")
    second.type("Name", typed)
    for tab in [second, first] { tab.click("Change name") }
    expect first.has_text(css("main"), "This changed to “{shown}” while you were editing.")

    for label in ["Keep mine", "Change name"] { first.click(label) }
    expect first.has_text("Your account", "Annie")
  })
}
