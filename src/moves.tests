import calls { ExportCall }
import test_tabs { BrowserTab, css }
import server/scenarios { TestClient, becomes_true, checkpoint, kill, start, wait }
import ../share/money { Money }
import ../share/sample_prices { day }
import ./main { play }
import ./packs { Summary }
import ./people
import ./testing/accounts { invited }
import ./testing/actions { closing, moving, moving_one, recording, selling, voiding }
import ./testing/gym {
  Gym, close_after, confirm_each, listed, new_client, newest, set_disabled, trainer_with_prices,
}
import ./testing/screens { figures, offered, open_move_form, pick }
import ./testing/sending { mail_to, race, refusal }

// Ann's 5-pack has four confirmed sessions, and her 10-pack has yesterday's, which is "Legs".
fn two_packs() -> (Gym, Gym) {
  tess = trainer_with_prices()
  five = new_client(tess, "Ann", bought: "2027-01-30")
  for _ in 0..4 { tess.send(recording(five, "2027-02-19")) }
  confirm_each(five)
  ten = five.with_pack(selling(five.client_id, 10, 480, "2027-02-24"))
  tess.send(recording(ten, "2027-02-28", "Legs"))
  (five, ten)
}

// The sessions that are left, and the refund.
fn standing(gym: Gym) -> (Int, Money) { (gym.summary().left, gym.summary().refund) }

fn contents(packs: [Gym]) -> List<(Summary, List<ShownEntry>)> {
  packs.map(it => (it.summary(), listed(it)))
}

const legs = "Sun, Feb 28, 2027 | Legs"
const the_five = "5-session pack of Jan 30, 2027"
const the_ten = "10-session pack of Feb 24, 2027"

// What the page says about each session.
fn rows(tab: BrowserTab) -> List<Text> {
  List.filled_by(tab.count(css(".entry")), i => {
    tab.texts(css(".entry:nth-child({i + 1}) .entry-heading > *")).join(" | ")
  })
}

test "a moved session is struck out on one pack, counts on the other, and is mailed once"
    with scenarios {
  play(() => {
    (five, ten) = two_packs()
    wait(1m)
    since = checkpoint()
    five.trainer.send(moving(ten, five))
    expect standing(five) == (0, 0) and standing(ten) == (10, 480)
    expect [ten, five].map(it => newest(it).value).map(it => (it.day, it.note, it.status))
      == [(day("2027-02-28"), "Legs", :removed), (day("2027-02-28"), "Legs", :unconfirmed)]

    wait(1m)
    expect mail_to("ann", since)
      == ["You have a session to confirm.\n\nhttps://app.example/packs/{five.pack_id}"]
    expect mail_to("tess", since).is_empty()
  })
}

test "a session that was confirmed has a fresh 72 hours once it's moved" with scenarios {
  play(() => {
    (five, ten) = two_packs()
    confirm_each(ten)
    wait(96h)
    five.trainer.send(moving(ten, five))
    expect newest(five).value.status is :unconfirmed
    wait(71h)
    expect refusal(five.trainer, closing(five)).starts_with("This pack can't be closed yet.")
    wait(1h)
    five.trainer.send(closing(five))
    expect five.summary().stage is :closed and five.summary().refund == 0
  })
}

test "a move ends a question and leaves its messages, and outlasts voiding the old pack"
    with scenarios, test_tabs {
  play(() => {
    (five, ten) = two_packs()
    ten.client.send(Server.sessions.question(newest(ten), "That belongs on my old pack."))
    five.trainer.send(moving(ten, five))
    expect [five, ten].all(it => it.summary().questioned == 0 and it.summary().turn is none)
    expect newest(ten).value.messages.map(it => it.text) == ["That belongs on my old pack."]
    expect newest(five).value.messages.is_empty()

    ten.trainer.send(voiding(ten))
    expect standing(five) == (0, 0)
    tab = five.client.open_tab("/packs/{five.pack_id}")
    expect rows(tab)[0] == "{legs} | Not confirmed | Moved from {the_ten}"
    tab.click(the_ten)
    expect tab.is_visible("Void") and tab.is_visible("That belongs on my old pack.")
  })
}

test "a session can be moved back, but one that's struck out can't be moved"
    with scenarios, test_tabs {
  play(() => {
    (five, ten) = two_packs()
    first_move = moving(ten, five)
    five.trainer.send(first_move)
    five.trainer.send(moving(five, ten))
    if each(true, false) {
      kill()
      start([])
    }

    expect five.trainer.send(first_move) fails e and e.code == "changed_elsewhere"
    for call in [moving(five, ten), moving_one(listed(ten)[1], five)] {
      expect refusal(five.trainer, call) == "This session has already been moved."
    }

    expect standing(five) == (1, 30) and standing(ten) == (9, 420)
    expect rows(ten.client.open_tab("/packs/{ten.pack_id}")) == [
      "{legs} | Not confirmed | Moved from {the_five}",
      "{legs} | Removed, not charged here | Moved to {the_five}",
    ]
    expect rows(five.client.open_tab("/packs/{five.pack_id}"))[0]
      == "{legs} | Removed, not charged here | Moved from {the_ten} | Moved to {the_ten}"
  })
}

// Returns the reason, once it has checked that nothing was changed or mailed.
fn refused(sender: TestClient, call: ExportCall<()>, packs: [Gym]) -> Text {
  wait(1m)
  (before, since) = (contents(packs), checkpoint())
  reason = refusal(sender, call)
  wait(1m)
  expect contents(packs) == before and mail_to("ann", since).is_empty()
  reason
}

test "a move that can't be right is refused with the reason, and changes neither pack"
    with scenarios {
  play(() => {
    (five, ten) = two_packs()
    (tess, both) = (five.trainer, [five, ten])
    expect refused(tess, moving(five, ten), both) == "That pack was bought after this session."
    expect refused(tess, moving(ten, ten), both) == "The session is already on that pack."
    expect refused(five.client, moving(ten, five), both) == "Only this pack's trainer can do that."
    expect refused(new_client(five.trainer, "Bo").client, moving(ten, five), both)
      == "That pack can't be found."
    to_nowhere = Server.moves.move(newest(ten), "no-such-pack", Seen.of(0))
    expect refused(tess, to_nowhere, both) == "That pack can't be found."

    tess.send(recording(five, "2027-02-27"))
    tess.send(Server.sessions.remove(newest(five)))
    expect refused(tess, moving(five, ten), both)
      == "This session has been removed, so it doesn't count."

    set_disabled(five, true)
    expect refused(tess, moving(ten, five), both)
      == "This client's account is disabled, so they couldn't question a session. Enable it first."
    set_disabled(five, false)
    tess.send(recording(five))
    expect refused(tess, moving(ten, five), both) == "This pack has no sessions left."
  })
}

test "a session isn't moved to or from a closed pack, or to a void one" with scenarios {
  play(() => {
    (five, ten) = two_packs()
    (tess, mistake) = (five.trainer, five.with_pack(selling(five.client_id, 5, 270)))
    tess.send(voiding(mistake))
    expect refused(tess, moving(ten, mistake), [ten, mistake])
      == "This pack is void, so it can't change."
    close_after(each(five, ten), 0)
    expect refused(tess, moving(ten, five), [five, ten])
      == "This pack has been closed, so it can't change."
  })
}

test "a session can leave a disabled client for another, who alone is mailed" with scenarios {
  play(() => {
    (_, ten) = two_packs()
    his = new_client(ten.trainer, "Bo")
    set_disabled(ten, each(true, false))
    wait(1m)
    since = checkpoint()
    ten.trainer.send(moving(ten, his))
    wait(1m)
    expect standing(ten) == (10, 480) and standing(his) == (4, 210)
    expect mail_to("ann", since).is_empty() and mail_to("bo", since).size == 1
  })
}

test "a trainer moves no session to or from a pack of her own" with scenarios {
  play(() => {
    (_, ten) = two_packs()
    his = new_client(ten.trainer, "Bo")
    ten.trainer.send(recording(his, "2027-02-28"))
    ten.trainer.send(Server.people.set_role(his.client_id, :trainer))
    for call in [moving(ten, his), moving(his, ten)] {
      expect refused(his.client, call, [ten, his]) == "Only this pack's trainer can do that."
    }
  })
}

test "of a move and a session that race for one pack, exactly one is saved" with scenarios {
  play(() => {
    ((five, ten), (other, _)) = (two_packs(), invited("Una", :trainer))

    // Where there's room for both, they may still be the same session.
    to = each(five, five.with_pack(selling(five.client_id, 5, 270)))
    (move, record, used) = (moving(ten, to), recording(to), to.summary().used)
    statuses = race((five.trainer, move), (other, record))
    expect statuses.count(it => it == 200) == 1 and to.summary().used == used + 1
    expect ten.summary().used == if statuses[0] == 200 { 0 } else { 1 }
  })
}

test "of two moves that race for one session, exactly one is saved" with scenarios {
  play(() => {
    ((five, ten), (other, _)) = (two_packs(), invited("Una", :trainer))
    his = new_client(ten.trainer, "Bo")
    statuses = race((five.trainer, moving(ten, five)), (other, moving(ten, his)))
    expect statuses.count(it => it == 200) == 1
    expect [ten, five, his].map(it => it.summary().used)
      == if statuses[0] == 200 { [0, 5, 0] } else { [0, 4, 1] }
  })
}

test "a move changes both packs or neither, even if the server crashes or its disk fails"
    with scenarios {
  play(() => {
    (five, ten) = two_packs()
    (same_sender, call) = (five.trainer.with_header("idempotency-key", "first"), moving(ten, five))
    _ = simulate(() => same_sender.post_call(call))
    expect five.summary().used + ten.summary().used == 5
    same_sender.send(call)
    expect (five.summary().recorded, five.summary().used, ten.summary().used) == (5, 5, 0)
  })
}

// ## Through the page

test "the two packs link to each other, and the client's first page says where it came from"
    with scenarios, test_tabs {
  play(() => {
    (five, ten) = two_packs()
    expect figures(five.trainer.open_tab("/"))[2] == "$450"
    five.trainer.send(moving(ten, five))
    expect figures(five.trainer.open_tab("/"))[2] == "$480"

    tab = each(five.client, five.trainer).open_tab("/packs/{ten.pack_id}")
    expect rows(tab) == ["{legs} | Removed, not charged here | Moved to {the_five}"]
    expect figures(tab) == ["10 of 10", "$480"] and tab.count(css(".entry.removed")) == 1
    tab.click(the_five)
    arrived = "{legs} | Not confirmed | Moved from {the_ten}"
    expect rows(tab)[..2] == [arrived, "Fri, Feb 19, 2027 | Confirmed"]
    expect figures(tab) == ["0 of 5", "$0"]
    tab.click(the_ten)
    expect tab.address() == "/packs/{ten.pack_id}"
    expect rows(five.client.open_tab("/")) == [arrived]
  })
}

test "a move between two clients can only be followed by a trainer" with scenarios, test_tabs {
  play(() => {
    (_, ten) = two_packs()
    his = new_client(ten.trainer, "Bo")
    ten.trainer.send(moving(ten, his))
    (anns, bos) = (ten.client.open_tab("/packs/{ten.pack_id}"), his.client.open_tab("/"))
    expect rows(anns) == ["{legs} | Removed, not charged here | Moved to another client's pack"]
    expect rows(bos) == ["{legs} | Not confirmed | Moved from another client's pack"]
    expect [anns, bos].all(tab => tab.count(css(".entry a")) == 0)
    expect refusal(his.client, Server.moves.trails(ten.pack_id)) == "That pack can't be found."

    tab = ten.trainer.open_tab("/packs/{ten.pack_id}")
    tab.click("Bo's 5-session pack of Feb 1, 2027")
    expect rows(tab) == ["{legs} | Not confirmed | Moved from Ann's {the_ten}"]
  })
}

test "a trainer picks from the other open packs, which start with the same client's"
    with scenarios, test_tabs {
  play(() => {
    ((five, ten), (_, abe_id), (una, una_id)) =
      (two_packs(), invited("Abe"), invited("Una", :trainer))
    his = new_client(ten.trainer, "Bo")
    for id in [abe_id, una_id] { _ = ten.trainer.send(selling(id, 10, 480)) }
    ten.trainer.send(closing(ten.with_pack(selling(abe_id, 1, 60))))
    ten.trainer.send(voiding(ten.with_pack(selling(abe_id, 1, 60))))

    tab = open_move_form(Gym { ..ten, trainer: una })
    expect offered(tab) == [
      "Ann · 5-session pack ann@example.com Bought Jan 30, 2027 · 1 session left",
      "Abe · 10-session pack abe@example.com Bought Feb 1, 2027 · 10 sessions left",
      "Bo · 5-session pack bo@example.com Bought Feb 1, 2027 · 5 sessions left",
    ]
    expect tab.is_disabled("Move session")
    pick(tab, 1)
    expect not tab.has_text(css("dialog"), "will see its note")
    tab.type("Which pack should it be on?", "bo")
    pick(tab, 1)
    expect tab.has_text(css("dialog"), "Bo at bo@example.com will see its note: “Legs”.")
    tab.click("Move session")
    expect [ten, five, his].map(it => it.summary().used) == [0, 4, 1]
    expect tab.is_visible("Moved for Bo to confirm.")
      and tab.count(css("dialog, .entry button")) == 0
  })
}

test "of two packs that look alike, the one that's picked gets the session"
    with scenarios, test_tabs {
  play(() => {
    (_, ten) = two_packs()
    older = new_client(ten.trainer, "Bo")
    newer = older.with_pack(selling(older.client_id, 5, 270))
    (tab, (number, to)) = (open_move_form(ten), each((2, newer), (3, older)))
    pick(tab, number)
    tab.click("Move session")
    expect to.summary().used == 1
  })
}

test "only a trainer is offered a move, and she's told if there's nowhere to go"
    with scenarios, test_tabs {
  play(() => {
    (five, ten) = two_packs()
    close_after(five, 0)
    expect open_move_form(ten).is_visible("There's no other open pack.")
    expect not ten.client.open_tab("/packs/{ten.pack_id}").is_visible("Move Feb 28")
    expect not five.trainer.open_tab("/packs/{five.pack_id}").is_visible("Move Feb 19")
  })
}

test "the form says why a move is refused, and lets her pick again" with scenarios, test_tabs {
  play(() => {
    (five, ten) = two_packs()
    _ = ten.trainer.send(selling(ten.client_id, 5, 270, "2027-03-01"))
    five.trainer.send(recording(five))
    tab = open_move_form(ten)
    for i, reason in [
      "That pack was bought after this session.",
      "This pack has no sessions left.",
    ] {
      pick(tab, i + 1)
      tab.click("Move session")
      expect tab.has_text(css("dialog"), reason)
    }

    tab.click("Cancel")
    expect ten.summary().used == 1 and tab.count(css("dialog")) == 0
  })
}

test "a move from a screen that's out of date is refused, and one that's resent is saved once"
    with scenarios, test_tabs {
  play(() => {
    (five, ten) = two_packs()
    (tab, from_old_screen) = (open_move_form(ten), moving(ten, five))
    pick(tab, 1)
    ten.client.send(Server.sessions.question(newest(ten), "Was I there?"))
    expect ten.trainer.send(from_old_screen) fails e and e.code == "changed_elsewhere"
    expect becomes_true(15s, () => tab.count(css(".message")) == 1)
    tab.click("Move session")
    expect ten.summary().used == 1

    since = checkpoint()
    tab.set_network(each(:lost_request(1), :lost_reply(1), :repeat(5s)))
    tab.click("Move session")
    wait(2m)
    expect (five.summary().recorded, five.summary().used, ten.summary().used) == (5, 5, 0)
    expect tab.count(css("dialog")) == 0 and mail_to("ann", since).size == 1
  })
}

test "a session that's added to the chosen pack while the form is open isn't repeated unseen"
    with scenarios, test_tabs {
  play(() => {
    (_, ten) = two_packs()
    his = new_client(ten.trainer, "Bo")
    tab = open_move_form(ten)
    pick(tab, 2)
    his.trainer.send(recording(his, "2027-02-28", "Legs"))
    expect becomes_true(15s, () => tab.has_text(css("dialog"), "4 sessions left"))
    tab.click("Move session")
    expect his.summary().used == 1
    tab.click("Move session")
    expect his.summary().used == 2
  })
}
