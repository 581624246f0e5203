import test_tabs { css, open_tab }
import server/scenarios { anonymous, checkpoint }
import ./account { mailed_code, signed_in }
import ./helpers { id_of, invited }
import ./main { play }
import ./people
import ./reset

test "a coordinator invites another, demotes them, and disables them" with scenarios, test_tabs {
  play(() => {
    (office, since) = (signed_in("admin").open_tab("/"), checkpoint())
    office.click("Accounts")
    office.click("Invite someone")
    office.type("Their name", "ann")
    office.type("Their email", "ann@example.com")
    office.type("Their role", "Coordinator")
    office.click("Invite")
    anonymous().send(Server.reset.set_password(mailed_code("ann", since), "a-password"))

    ann = signed_in("ann")
    expect ann.send(Server.people.list()).size == 2
    office.click("Change ann@example.com")
    office.click("Make a member")
    expect ann.send(Server.people.list()) fails e and e.kind is :forbidden
    office.click("Change ann@example.com")
    office.click("Disable")
    office.click("Disable it")
    expect ann.send(Server.people.list()) fails e and e.kind is :signed_out
  })
}

test "a squad leader can't invite anyone, give a role or disable an account" with scenarios {
  play(() => {
    ((ann, _), (_, bo_id)) = (invited("ann", :leader), invited("bo"))
    inviting = Server.people.invite("cy", "cy@example.com", :member)
    expect ann.send(inviting) fails e and e.kind is :forbidden
    expect ann.send(Server.people.set_role(bo_id, :leader)) fails e and e.kind is :forbidden
    expect ann.send(Server.people.set_disabled(bo_id, true)) fails e and e.kind is :forbidden
  })
}

test "a coordinator can disable another, even the first, but not themselves" with scenarios {
  play(() => {
    ((ann, ann_id), first) = (invited("ann", :coordinator), signed_in("admin"))
    ann.send(Server.people.set_disabled(id_of(ann, "admin"), true))
    expect first.send(Server.people.list()) fails e and e.kind is :signed_out
    expect ann.send(Server.people.set_disabled(ann_id, true)) fails e and e.kind is :forbidden
  })
}

test "the first coordinator gives themselves a name" with scenarios, test_tabs {
  play(() => {
    _ = invited("lee", :leader)
    tab = signed_in("admin").open_tab("/people")
    tab.click("Change admin@example.com")
    expect not tab.is_visible("Disable")
    tab.click("Rename")
    tab.type("Their name", "Cora")
    tab.click("Save")
    expect tab.texts(css("tbody td")).filter(text => not text.is_blank())
      == ["Cora", "admin@example.com", "Coordinator", "lee", "lee@example.com", "Squad leader"]
  })
}
