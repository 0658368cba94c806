import test_tabs
import server/scenarios { anonymous, checkpoint }
import ./main { play }
import ./reset
import ./testing/accounts { id_of, invited, mailed_code, signed_in }

test "a trainer invites someone, promotes them, demotes them, and disables them"
    with scenarios, test_tabs {
  play(() => {
    (tab, since) = (signed_in("tess").open_tab("/"), checkpoint())
    tab.click("People")
    tab.click("Invite a client")
    tab.type("Their name", "ann")
    tab.type("Their email", "ann@example.com")
    tab.click("Invite")
    expect tab.is_visible("Invited")
    anonymous().send(Server.reset.set_password(mailed_code("ann", since), "a-password"))

    for label in ["Manage ann@example.com", "Make a trainer…", "Make a trainer"] {
      tab.click(label)
    }

    ann = signed_in("ann")
    expect ann.send(Server.people.list()).size == 2
    for label in ["Manage ann@example.com", "Make a client"] { tab.click(label) }
    expect ann.send(Server.people.list()) fails e and e.kind is :forbidden
    for label in ["Manage ann@example.com", "Disable account"] { tab.click(label) }
    expect ann.send(Server.people.list()) fails e and e.kind is :signed_out
  })
}

test "a client can't invite anyone, give a role or disable an account" with scenarios {
  play(() => {
    ((ann, ann_id), (_, bo_id)) = (invited("ann"), invited("bo"))
    expect ann.send(Server.people.invite("cy", "cy@example.com")) fails e and e.kind is :forbidden
    expect ann.send(Server.people.disabled_ids()) fails e and e.kind is :forbidden
    expect ann.send(Server.people.set_role(ann_id, :trainer)) fails e and e.kind is :forbidden
    expect ann.send(Server.people.set_disabled(bo_id, true)) fails e and e.kind is :forbidden
  })
}

test "a trainer can disable another, even the first, but not herself" with scenarios {
  play(() => {
    ((ann, ann_id), first) = (invited("ann", :trainer), signed_in("tess"))
    ann.send(Server.people.set_disabled(id_of(ann, "tess"), true))
    expect first.send(Server.people.list()) fails e and e.kind is :signed_out
    expect ann.send(Server.people.set_disabled(ann_id, true)) fails e and e.kind is :forbidden
  })
}
