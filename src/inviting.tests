// An address is one account, so a second invitation to it is only ever for the same person.
import calls { Seen }
import test_tabs { css }
import server/scenarios { TestClient, anonymous, checkpoint, wait }
import ./main { play }
import ./packs
import ./people
import ./reset
import ./sales
import ./testing/accounts { id_of, invited, mailed_code, signed_in }
import ./testing/actions { selling }
import ./testing/gym { trainer_with_prices }
import ./testing/screens { figures }
import ./testing/sending { mail_to, race, refusal }

fn taken_by(name: Str) -> Text {
  "That address is already invited as “{name}”. Someone else needs an address of their own."
}

fn names_at(tess: TestClient, email: Str) -> List<Text> {
  tess.send(Server.people.list()).filter(it => Str(it.email) == email).map(it => Text(it.name))
}

test "a second invitation doesn't give one client's pack to another" with scenarios, test_tabs {
  play(() => {
    (tess, start) = (trainer_with_prices(), checkpoint())
    tess.send(Server.people.invite("Cy", "family@example.com"))
    code = mailed_code("family", start)
    _ = tess.send(selling(id_of(tess, "family"), 10, 480))

    (tab, since) = (tess.open_tab("/people"), checkpoint())
    tab.click("Invite a client")
    tab.type("Their name", "Di")
    tab.type("Their email", "Family@example.com")
    tab.click("Invite")
    wait(1m)
    expect tess.send(Server.people.list()).map(it => it.name) == ["Trainer", "Cy"]
    expect tess.send(Server.packs.list()).map(it => it.client) == ["Cy"]
    expect tab.has_text(css("dialog"), taken_by("Cy"))
    expect mail_to("family", since).is_empty() and mail_to("Family", since).is_empty()

    anonymous().send(Server.reset.set_password(code, "a-password"))
    cys = signed_in("family").open_tab("/")
    expect cys.has_text("Your account", "Cy") and figures(cys) == ["10 of 10", "$480"]
  })
}

test "an address takes the same name again, and another only once it's withdrawn" with scenarios {
  play(() => {
    (tess, start) = (signed_in("tess"), checkpoint())
    tess.send(Server.people.invite("Cy", "family@example.com"))
    first_code = mailed_code("family", start)
    wait(each(1m, 200h))  // A link lasts a week.
    for name in ["Di", "cy", "Cy "] {
      expect refusal(tess, Server.people.invite(name, "family@example.com")) == taken_by("Cy")
    }

    since = checkpoint()
    tess.send(Server.people.invite("Cy", "family@example.com"))
    expect mailed_code("family", since) != first_code
    tess.send(Server.people.withdraw(id_of(tess, "family")))
    tess.send(Server.people.invite("Di", "family@example.com"))
    expect names_at(tess, "family@example.com") == ["Di"]
  })
}

test "an invitation can't be withdrawn from someone who has a pack, even a void one"
    with scenarios {
  play(() => {
    tess = trainer_with_prices()
    tess.send(Server.people.invite("Bo", "bo@example.com"))
    bo_id = id_of(tess, "bo")
    pack_id = tess.send(selling(bo_id, 5, 270))
    has_pack = "They have a pack on record, so disable their account instead."
    expect refusal(tess, Server.people.withdraw(bo_id)) == has_pack
    tess.send(Server.sales.void(Seen.of(tess.send(Server.packs.detail(pack_id)).summary)))
    expect refusal(tess, Server.people.withdraw(bo_id)) == has_pack

    tess.send(Server.people.invite("Cy", "cy@example.com"))
    tess.send(Server.people.withdraw(id_of(tess, "cy")))
    expect not tess.send(Server.people.list()).any(it => it.name == "Cy")
  })
}

test "an address is the same one in capitals, whatever its script" with scenarios {
  play(() => {
    tess = signed_in("tess")
    tess.send(Server.people.invite("Cy", "zoë@example.com"))
    reason =
      refusal(tess, Server.people.invite("Di", each("ZOË@EXAMPLE.COM", "zoe\u{308}@example.com")))
    expect reason == taken_by("Cy")
  })
}

test "of two names that race for one address, exactly one is invited" with scenarios {
  play(() => {
    (tess, (una, _)) = (signed_in("tess"), invited("Una", :trainer))
    statuses = race(
      (tess, Server.people.invite("Ed", "new@example.com")),
      (una, Server.people.invite("Flo", "new@example.com")),
    )

    expect statuses.count(it => it == 200) == 1
    expect names_at(tess, "new@example.com") == [if statuses[0] == 200 { "Ed" } else { "Flo" }]
  })
}

test "disabling a mistyped invitation ends its link, and it still holds the address"
    with scenarios {
  play(() => {
    (tess, start) = (signed_in("tess"), checkpoint())
    tess.send(Server.people.invite("Cy", "typo@example.com"))
    code = mailed_code("typo", start)
    tess.send(Server.people.set_disabled(id_of(tess, "typo"), true))
    if each(true, false) {
      tess.send(Server.people.set_disabled(id_of(tess, "typo"), false))
    }

    expect anonymous().send(Server.reset.set_password(code, "a-password")) fails _
    expect refusal(tess, Server.people.invite("Di", "typo@example.com")) == taken_by("Cy")
  })
}
