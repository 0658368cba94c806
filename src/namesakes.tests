// Names needn't be unique, so the move form tells clients apart by their addresses.
import test_tabs { BrowserTab, css }
import server/scenarios
import ./main { play }
import ./testing/actions { recording, selling }
import ./testing/gym { Gym, new_client, open_gym }
import ./testing/screens { offered, open_move_form, pick }

fn gym_with_note() -> Gym {
  gym = open_gym()
  gym.trainer.send(recording(gym, "2027-02-28", "Knee rehab"))
  gym
}

fn search(tab: BrowserTab, typed: Str) { tab.type("Which pack should it be on?", typed) }

test "a session goes to the Bo whose address is picked, and Ann is sent neither address"
    with scenarios, test_tabs {
  play(() => {
    gym = gym_with_note()
    (first, second) = (new_client(gym.trainer, "Bo"), new_client(gym.trainer, "Bo", mailbox: "bo2"))
    tab = open_move_form(gym)
    rest = "Bought Feb 1, 2027 · 5 sessions left"
    expect offered(tab)
      == ["Bo · 5-session pack bo2@example.com {rest}", "Bo · 5-session pack bo@example.com {rest}"]

    search(tab, "bo2")
    expect offered(tab) == ["Bo · 5-session pack bo2@example.com {rest}"]
    pick(tab, 1)
    expect tab.texts(css("dialog .warning"))
      == ["Bo at bo2@example.com will see its note: “Knee rehab”."]
    tab.click("Move session")
    expect (first.summary().refund, second.summary().refund) == (270, 210)

    anns = gym.client.open_tab("/packs/{gym.pack_id}")
    expect anns.texts(css(".moved")) == ["Moved to another client's pack"]
    expect anns.received_text().contains("Knee rehab")
    expect not anns.received_text().contains("@example.com")
  })
}

test "the move form fits a phone, however long a name or an address is" with scenarios, test_tabs {
  play(() => {
    gym = gym_with_note()
    _ = (
      new_client(gym.trainer, "Bo"),
      new_client(gym.trainer, "W".repeat(100), mailbox: "w".repeat(64)),
    )
    tab = open_move_form(gym)
    tab.resize(320, 800)
    pick(tab, 2)
    expect tab.has_text(css("dialog"), "{"w".repeat(64)}@example.com")
    expect not tab.overflows_horizontally(
      css("dialog, [role=listbox], [role=option], [role=status]")
    )
  })
}

// Ann is the session's own client, and anyone can name themselves after someone else's address.
const names: List<Text> = ["Bo", "Ann", "client0@example.com"]

test "whatever clients are called, the address that she reads is whose pack gets the session" (
  drawn: [u8; 3],
  choice: u8,
) with scenarios, test_tabs {
  play(() => {
    gym = gym_with_note()
    var packs: List<(Text, Gym)> = [("ann", gym.with_pack(selling(gym.client_id, 5, 270)))]
    for i, number in drawn {
      name = names[Int(number) % names.size]
      packs.push(("client{i}", new_client(gym.trainer, name, mailbox: "client{i}")))
    }

    tab = open_move_form(gym)
    expect Set.of(offered(tab)).size == packs.size

    (mailbox, wanted) = copy packs[Int(choice) % packs.size]
    address = "{mailbox}@example.com"
    search(tab, address)
    tab.click(css("[role=option] .address", text: address))
    expect tab.has_text(css("dialog [role=status]"), " at {address} will be asked to confirm it")
    expect tab.has_text(css("dialog"), " at {address} will see its note") == (mailbox != "ann")
    tab.click("Move session")
    for (_, pack) in packs {
      expect pack.summary().used == if pack.pack_id == wanted.pack_id { 1 } else { 0 }
    }
  })
}
