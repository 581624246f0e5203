import test_tabs { BrowserTab, css }
import server/scenarios { anonymous, checkpoint }
import ./account { mailed_code, signed_in }
import ./helpers { at, date, enrolled, id_of, invited, post }
import ./main { play }
import ./people
import ./reset
import ./roster
import ./schedule
import ./shifts { Details, When }

with scenarios

test "a coordinator invites another, demotes them, and disables them" with test_tabs {
  play(() => {
    (office, since) = (signed_in("admin").open_tab("/"), checkpoint())
    office.click("Accounts")
    office.click("Invite someone")
    office.type("Their name", "ann")
    office.type("Their email", "ann@example.com")
    office.type("Their role", "Coordinator")
    office.click("Invite")
    anonymous().send(Server.reset.set_password(mailed_code("ann", since), "a-password"))

    ann = signed_in("ann")
    expect ann.send(Server.people.list()).size == 2
    office.click("Change ann@example.com")
    office.click("Make a member")
    expect ann.send(Server.people.list()) fails e and e.kind is :forbidden
    office.click("Change ann@example.com")
    office.click("Disable")
    office.click("Disable it")
    expect ann.send(Server.people.list()) fails e and e.kind is :signed_out
  })
}

test "a squad leader can't invite anyone, give a role or disable an account" {
  play(() => {
    ((ann, _), (_, bo_id)) = (invited("ann", :leader), invited("bo"))
    inviting = Server.people.invite("cy", "cy@example.com", :member)
    expect ann.send(inviting) fails e and e.kind is :forbidden
    expect ann.send(Server.people.set_role(bo_id, :leader)) fails e and e.kind is :forbidden
    expect ann.send(Server.people.set_disabled(bo_id, true)) fails e and e.kind is :forbidden
  })
}

test "a coordinator can disable another, even the first, but not themselves" {
  play(() => {
    ((ann, ann_id), first) = (invited("ann", :coordinator), signed_in("admin"))
    ann.send(Server.people.set_disabled(id_of(ann, "admin"), true))
    expect first.send(Server.people.list()) fails e and e.kind is :signed_out
    expect ann.send(Server.people.set_disabled(ann_id, true)) fails e and e.kind is :forbidden
  })
}

test "the first coordinator gives themselves a name" with test_tabs {
  play(() => {
    _ = invited("lee", :leader)
    tab = signed_in("admin").open_tab("/people")
    tab.click("Change admin@example.com")
    expect not tab.is_visible("Disable")
    tab.click("Rename")
    tab.type("Their name", "Cora")
    tab.click("Save")
    expect tab.texts(css("tbody td")).filter(text => not text.is_blank())
      == ["Cora", "admin@example.com", "Coordinator", "lee", "lee@example.com", "Squad leader"]
  })
}

// ## Invitations

// Invites Lee as a squad leader, names him on some weeks of Produce, and returns his id.
fn invite_lee(weeks: Int) -> Text {
  cora = signed_in("admin")
  _ = cora.send(Server.people.invite("lee", "lee@example.com", :leader))
  id = copy cora.send(Server.roster.newcomers())[0].id
  details = Details { title: "Produce", leader_id: id }
  _ = cora.send(Server.shifts.post(details, When { ..at(2), weeks }))
  id
}

// How many of the shifts that are still to come have a leader.
fn led_count() -> Int {
  cora = signed_in("admin")
  var count = 0
  for days_on in 0..26 * 7 by 14 {
    listed = cora.send(Server.schedule.fortnight(date(days_on))).shifts
    count += listed.count(it => {
      it.shift.leader is not none and not it.has_started and not it.shift.is_called_off
    })
  }

  count
}

fn role_of(id: Str) -> Role? {
  signed_in("admin").send(Server.people.list()).first_where(it => it.id == id)?.role
}

fn invite_again(tab: BrowserTab, role: Str) {
  tab.click("Invite someone")
  tab.type("Their name", "lee")
  tab.type("Their email", "Lee@example.com")
  tab.type("Their role", role)
  tab.click("Invite")
}

test "inviting a leader again sends a new link, and leaves their role and their shifts"
    with test_tabs {
  play(() => {
    id = invite_lee(26)
    scenarios.wait(1m)
    (tab, since) = (signed_in("admin").open_tab("/people"), checkpoint())
    invite_again(tab, each("Member", "Squad leader", "Coordinator"))
    expect role_of(id) == :leader and led_count() == 26
    expect tab.is_visible("A new link is on its way. They're still a squad leader.")

    anonymous().send(Server.reset.set_password(mailed_code("lee", since), "a-password"))
    expect signed_in("lee").send(Server.account.me()).is_leader
  })
}

// The name and the role that the accounts page has for Lee's address.
fn lee_as_listed() -> (Text, Role)? {
  everyone = signed_in("admin").send(Server.people.list())
  everyone.first_where(it => it.email == "lee@example.com").map(it => (Text(it.name), it.role))
}

test "a second invitation changes only a name, and nothing once the first is accepted"
    with test_tabs {
  play(() => {
    cora = signed_in("admin")
    _ = cora.send(Server.people.invite("Le", "lee@example.com", :member))
    scenarios.wait(1m)
    _ = cora.send(Server.people.invite("Lee", "lee@example.com", :coordinator))
    expect lee_as_listed() == some(("Lee", :member))

    tab = cora.open_tab("/people")
    tab.click("Change lee@example.com")
    tab.click("Delete the invitation")
    expect tab.count(css("dialog")) == 0 and lee_as_listed() is none

    scenarios.wait(1m)
    since = checkpoint()
    _ = cora.send(Server.people.invite("Lee", "lee@example.com", :coordinator))
    expect lee_as_listed() == some(("Lee", :coordinator))
    anonymous().send(Server.reset.set_password(mailed_code("lee", since), "a-password"))
    expect cora.send(Server.people.invite("Leo", "lee@example.com", :member)) fails e
      and e.kind is :invalid
    expect lee_as_listed() == some(("Lee", :coordinator))
  })
}

test "an invitation can't be deleted once its owner is enrolled" {
  play(() => {
    cora = signed_in("admin")
    _ = cora.send(Server.people.invite("ann", "ann@example.com", :member))
    id = copy cora.send(Server.roster.newcomers())[0].id
    cora.send(Server.roster.enroll(id, date(0)))
    expect cora.send(Server.people.withdraw(id)) fails e and e.message.contains("disable")
  })
}

test "deleting an invitation ends its link, takes them off their shifts, and frees the address" {
  play(() => {
    (cora, since) = (signed_in("admin"), checkpoint())
    _ = cora.send(Server.people.invite("lee", "lee@example.com", :leader))
    (code, id) = (mailed_code("lee", since), copy cora.send(Server.roster.newcomers())[0].id)
    shift = post(cora, "Produce", at(1), leader_id: id)
    cora.send(Server.people.withdraw(id))

    expect anonymous().send(Server.reset.set_password(code, "a-password")) fails e
      and e.kind is :invalid
    expect cora.send(Server.schedule.one(shift)).shift.leader is none
    expect cora.send(Server.people.list()).map(person => person.email) == ["admin@example.com"]
    expect enrolled("lee").id != id
  })
}

// ## Asking before a leader loses their shifts

test "making a leader a member asks first, and says how many shifts would lose their leader"
    with test_tabs {
  play(() => {
    (id, tab) = (invite_lee(26), signed_in("admin").open_tab("/people"))
    for (answer, role, led) in [("Cancel", Role.leader, 26), ("Make them a member", :member, 0)] {
      tab.click("Change lee@example.com")
      tab.click("Make a member")
      expect tab.has_text(
        css("dialog"),
        "26 shifts that are still to come would lose their leader.",
      )
      tab.click(answer)
      expect role_of(id) == role and led_count() == led
    }
  })
}

test "disabling a leader asks first, and enabling them brings back no shift" with test_tabs {
  play(() => {
    (cora, lee) = (signed_in("admin"), enrolled("lee", role: :leader))
    led = [at(0, hour: 8), at(1), at(2), at(3)].map(
      it => post(cora, "Produce", it, leader_id: lee.id)
    )
    cora.send(Server.shifts.call_off(led[3]))

    tab = cora.open_tab("/people")
    tab.click("Change lee@example.com")
    tab.click("Disable")
    expect tab.has_text(css("dialog"), "2 shifts that are still to come would lose their leader.")
    tab.click("Disable it")
    tab.click("Change lee@example.com")
    tab.click("Enable")
    expect signed_in("lee").send(Server.account.me()).is_leader and role_of(lee.id) == :leader
    expect led.map(id => cora.send(Server.schedule.one(id)).shift.leader)
      == ["lee", none, none, none]
  })
}

test "the question counts the shifts that they lead now, and is asked again if that changes"
    with test_tabs {
  play(() => {
    (cora, lee) = (signed_in("admin"), enrolled("lee", role: :leader))
    tab = cora.open_tab("/people")
    _ = post(cora, "Produce", at(1), leader_id: lee.id)
    tab.click("Change lee@example.com")
    tab.click("Make a member")
    expect tab.has_text(css("dialog"), "1 shift that's still to come would lose its leader.")

    _ = post(cora, "Dairy", at(2), leader_id: lee.id)
    tab.click("Make them a member")
    expect tab.has_text(css("dialog"), "2 shifts that are") and led_count() == 2
  })
}

type Press = invite_again(Role) | choose(Pick, is_accepted: Bool)
type Pick = Int where 0 <= it <= 3  // It wraps round the menu, whatever that offers besides Rename.
type Extra = to_come | started | called_off

test "nothing on the accounts page takes a leader off a shift without saying how many" (
  steps: [(Extra, Press); 3],
) with test_tabs {
  set_time_limit(2m)
  play(() => {
    (cora, id) = (signed_in("admin"), invite_lee(2))
    for (extra, press) in steps {
      role = role_of(id) else return
      when = at(0, hour: if extra is :started { 8 } else { 10 })
      reply = cora.post_call(Server.shifts.post(Details { title: "Dairy", leader_id: id }, when))
      if extra is :called_off and reply.status() == 200 {
        cora.send(Server.shifts.call_off(reply.text_at("ids.0")))
      }

      (tab, led) = (cora.open_tab("/people"), led_count())
      var told = 0
      match press {
        :invite_again(wanted) => {
          invite_again(tab, wanted.name)
          expect role_of(id) == role
        }
        :choose(pick, is_accepted) => {
          tab.click("Change lee@example.com")
          items = tab.texts(css("[role=menuitem]"))[1..].list()
          tab.click(items[pick % items.size])
          if tab.count(css("dialog")) > 0 {
            words = tab.texts(css("dialog")).join(" ").words().list()
            if is_accepted {
              told = words.filter_map(word => word.to_int()).first() else 0
            }

            tab.click(
              if is_accepted {
                css("dialog button:last-child")
              } else {
                css("dialog button:first-child")
              }
            )
          }
        }
      }

      expect led - led_count() == told
      tab.close()
    }
  })
}
