import test_tabs { open_tab }
import server/scenarios { TestClient, anonymous, checkpoint }
import ./account { mailed_code, signed_in }
import ./main { play }
import ./people
import ./reset
import ./roles { Role }

// Returns someone whom Tess has invited, and their account's id.
pub fn invited(name: Str, role: Role = :client) -> (TestClient, Text) {
  (tess, since) = (signed_in("tess"), checkpoint())
  tess.send(Server.people.invite(name, "{name.lower_ascii()}@example.com"))
  anonymous().send(Server.reset.set_password(mailed_code(name, since), "a-password"))
  id = id_of(tess, name)
  if role is :trainer { tess.send(Server.people.set_role(id, role)) }
  (signed_in(name), id)
}

pub fn id_of(trainer: TestClient, name: Str) -> Text {
  everyone = trainer.send(Server.people.list())
  copy (everyone.first_where(it => Str(it.email) == "{name.lower_ascii()}@example.com")
    else panic("not listed")).id
}

test "a trainer invites someone, promotes them, demotes them, and disables them"
    with scenarios, test_tabs {
  play(() => {
    (tab, since) = (signed_in("tess").open_tab("/"), checkpoint())
    tab.click("People")
    tab.click("Invite a client")
    tab.type("Their name", "ann")
    tab.type("Their email", "ann@example.com")
    tab.click("Invite")
    expect tab.is_visible("Invited")
    anonymous().send(Server.reset.set_password(mailed_code("ann", since), "a-password"))

    for label in ["Manage ann@example.com", "Make a trainer…", "Make a trainer"] {
      tab.click(label)
    }

    ann = signed_in("ann")
    expect ann.send(Server.people.list()).size == 2
    for label in ["Manage ann@example.com", "Make a client"] { tab.click(label) }
    expect ann.send(Server.people.list()) fails e and e.kind is :forbidden
    for label in ["Manage ann@example.com", "Disable account"] { tab.click(label) }
    expect ann.send(Server.people.list()) fails e and e.kind is :signed_out
  })
}

test "a client can't invite anyone, give a role or disable an account" with scenarios {
  play(() => {
    ((ann, ann_id), (_, bo_id)) = (invited("ann"), invited("bo"))
    expect ann.send(Server.people.invite("cy", "cy@example.com")) fails e and e.kind is :forbidden
    expect ann.send(Server.people.disabled_ids()) fails e and e.kind is :forbidden
    expect ann.send(Server.people.set_role(ann_id, :trainer)) fails e and e.kind is :forbidden
    expect ann.send(Server.people.set_disabled(bo_id, true)) fails e and e.kind is :forbidden
  })
}

test "a trainer can disable another, even the first, but not herself" with scenarios {
  play(() => {
    ((ann, ann_id), first) = (invited("ann", :trainer), signed_in("tess"))
    ann.send(Server.people.set_disabled(id_of(ann, "tess"), true))
    expect first.send(Server.people.list()) fails e and e.kind is :signed_out
    expect ann.send(Server.people.set_disabled(ann_id, true)) fails e and e.kind is :forbidden
  })
}
