import calls { Edit }
import test_tabs { BrowserTab, css }
import server/scenarios
import ./account { mailed_code, signed_in }
import ./helpers { at, change_shift, date, enrolled, goes_through, post }
import ./main { play }
import ./people
import ./door
import ./bookings
import ./schedule
import ./reset
import ./roster
import ./overview
import ./shifts { Details, When }
import ./roles { Role }
import ./attendance

with scenarios

test "someone who has left can't shop, holds no place, and has none saved for them" with test_tabs {
  play(() => {
    cora = signed_in("admin")
    (ann, bo) = (enrolled("ann", days_ago: 40), enrolled("bo", days_ago: 30))
    shift = post(cora, "Produce", at(2), places: 1, kept: 1)
    _ = ann.sign_up(shift)
    cora.send(Server.people.set_disabled(ann.id, true))

    expect cora.send(Server.door.look_up("ann")).is_empty()
    expect cora.send(Server.bookings.sign_up(shift, ann.id)) fails e
      and e.message == "They've left the co-op."
    expect bo.sign_up(shift) == :kept
    tab = cora.open_tab("/members/{ann.id}")
    expect tab.texts(css(".verdict")) == ["May not shop"] and tab.is_visible("Has left")
    tab.visit("/members")
    expect tab.texts(css(".stats dd")) == ["0", "1", "0", "0"]

    cora.send(Server.people.set_disabled(ann.id, false))
    expect cora.send(Server.door.look_up("ann"))[0].may_shop
  })
}

test "a leader who is demoted or disabled comes off their upcoming shifts, and no others" {
  play(() => {
    (cora, lee) = (signed_in("admin"), enrolled("lee", role: :leader))
    for hour in [8, 10] {
      _ = post(cora, "Produce", at(0, hour: hour), leader_id: lee.id)
    }

    cora.send(
      each(Server.people.set_role(lee.id, :member), Server.people.set_disabled(lee.id, true))
    )
    listed = cora.send(Server.schedule.fortnight(none)).shifts
    expect listed.map(it => it.shift.leader) == ["lee", none]
  })
}

test "a past shift's title can be corrected once its leader has left or been demoted"
    with test_tabs {
  play(() => {
    (cora, lee) = (signed_in("admin"), enrolled("lee", role: :leader))
    (past, other) = (post(cora, "Prodce", at(-1), leader_id: lee.id), post(cora, "Dairy", at(-2)))
    has_left = each(true, false)
    cora.send(
      if has_left {
        Server.people.set_disabled(lee.id, true)
      } else {
        Server.people.set_role(lee.id, :member)
      }
    )

    tab = cora.open_tab("/shifts/{past}/edit")
    tab.type("Job", "Produce")
    tab.click("Save")
    expect tab.texts(css("h1")) == ["Produce"] and tab.texts(css(".facts span"))[1] == "lee"
    tab.click("Edit")
    expect tab.value("Squad leader") == lee.id
    expect tab.texts(css("option"))
      == ["Nobody yet", "Coordinator", "lee (no longer a squad leader)"]
    if has_left {
      expect lee.client.send(Server.attendance.sheet(past)) fails e and e.kind is :signed_out
    } else {
      expect lee.client.send(Server.attendance.sheet(past)) is none
      expect lee.client.send(Server.attendance.add_walk_in(past, enrolled("ann").id)) fails e
        and e.kind is :forbidden
    }

    tab.visit("/shifts/{other}/edit")
    expect tab.texts(css("option")) == ["Nobody yet", "Coordinator"]
    expect change_shift(other, it => { it.leader_id = lee.id }) fails e
      and e.message == "That person isn't a squad leader."

    // It's no use pretending that he led it already.
    led_by_lee = Details { ..cora.send(Server.shifts.details(other)), leader_id: lee.id }
    pretense = Edit.of(led_by_lee, Details { ..led_by_lee, title: "Bulk" })
    _ = cora.post_call(Server.shifts.update(other, pretense))
    expect cora.send(Server.shifts.details(other)).leader_id is none
  })
}

// Invites Lee as a squad leader, names him on some weeks of Produce, and returns his id.
fn invite_lee(weeks: Int) -> Text {
  cora = signed_in("admin")
  _ = cora.send(Server.people.invite("lee", "lee@example.com", :leader))
  id = copy cora.send(Server.roster.newcomers())[0].id
  details = Details { title: "Produce", leader_id: id }
  _ = cora.send(Server.shifts.post(details, When { ..at(2), weeks }))
  id
}

// How many of the shifts that are still to come have a leader.
fn led_count() -> Int {
  cora = signed_in("admin")
  var count = 0
  for days_on in 0..26 * 7 by 14 {
    listed = cora.send(Server.schedule.fortnight(date(days_on))).shifts
    count += listed.count(it => {
      it.shift.leader is not none and not it.has_started and not it.shift.is_called_off
    })
  }

  count
}

fn role_of(id: Str) -> Role? {
  signed_in("admin").send(Server.people.list()).first_where(it => it.id == id)?.role
}

fn invite_again(tab: BrowserTab, role: Str) {
  tab.click("Invite someone")
  tab.type("Their name", "lee")
  tab.type("Their email", "Lee@example.com")
  tab.type("Their role", role)
  tab.click("Invite")
}

test "inviting a leader again sends a new link, and leaves their role and their shifts"
    with test_tabs {
  play(() => {
    id = invite_lee(26)
    scenarios.wait(1m)
    (tab, since) = (signed_in("admin").open_tab("/people"), scenarios.checkpoint())
    invite_again(tab, each("Member", "Squad leader", "Coordinator"))
    expect role_of(id) == :leader and led_count() == 26
    expect tab.is_visible("A new link is on its way. They're still a squad leader.")

    scenarios.anonymous().send(Server.reset.set_password(mailed_code("lee", since), "a-password"))
    expect signed_in("lee").send(Server.account.me()).is_leader
  })
}

test "making a leader a member asks first, and says how many shifts would lose their leader"
    with test_tabs {
  play(() => {
    (id, tab) = (invite_lee(26), signed_in("admin").open_tab("/people"))
    for (answer, role, led) in [("Cancel", Role.leader, 26), ("Make them a member", :member, 0)] {
      tab.click("Change lee@example.com")
      tab.click("Make a member")
      expect tab.has_text(
        css("dialog"),
        "26 shifts that are still to come would lose their leader.",
      )
      tab.click(answer)
      expect role_of(id) == role and led_count() == led
    }
  })
}

test "the question counts the shifts that they lead now, and is asked again if that changes"
    with test_tabs {
  play(() => {
    (cora, lee) = (signed_in("admin"), enrolled("lee", role: :leader))
    tab = cora.open_tab("/people")
    _ = post(cora, "Produce", at(1), leader_id: lee.id)
    tab.click("Change lee@example.com")
    tab.click("Make a member")
    expect tab.has_text(css("dialog"), "1 shift that's still to come would lose its leader.")

    _ = post(cora, "Dairy", at(2), leader_id: lee.id)
    tab.click("Make them a member")
    expect tab.has_text(css("dialog"), "2 shifts that are") and led_count() == 2
  })
}

test "an invitation can't be deleted once its owner is enrolled" {
  play(() => {
    cora = signed_in("admin")
    _ = cora.send(Server.people.invite("ann", "ann@example.com", :member))
    id = copy cora.send(Server.roster.newcomers())[0].id
    cora.send(Server.roster.enroll(id, date(0)))
    expect cora.send(Server.people.withdraw(id)) fails e and e.message.contains("disable")
  })
}

test "deleting an invitation ends its link, takes them off their shifts, and frees the address" {
  play(() => {
    (cora, since) = (signed_in("admin"), scenarios.checkpoint())
    _ = cora.send(Server.people.invite("lee", "lee@example.com", :leader))
    (code, id) = (mailed_code("lee", since), copy cora.send(Server.roster.newcomers())[0].id)
    shift = post(cora, "Produce", at(1), leader_id: id)
    cora.send(Server.people.withdraw(id))

    expect scenarios.anonymous().send(Server.reset.set_password(code, "a-password")) fails e
      and e.kind is :invalid
    expect cora.send(Server.schedule.one(shift)).shift.leader is none
    expect cora.send(Server.people.list()).map(person => person.email) == ["admin@example.com"]
    expect enrolled("lee").id != id
  })
}

test "someone who has left can't get back in by a link that they had asked for" {
  play(() => {
    (ann, since, visitor) = (enrolled("ann"), scenarios.checkpoint(), scenarios.anonymous())
    visitor.send(Server.reset.send_link("ann@example.com"))
    code = mailed_code("ann", since)
    signed_in("admin").send(Server.people.set_disabled(ann.id, true))
    expect visitor.send(Server.reset.set_password(code, "another-password")) fails e
      and e.kind is :invalid
    for password in ["a-password", "another-password"] {
      expect visitor.send(Server.account.sign_in("ann@example.com", password)) fails _
    }
  })
}

type AccountChange = invite(Role) | set_role(Role) | set_disabled(Bool) | withdraw | enroll

test "the shift book follows every change to an account" (changes: [AccountChange; 5]) {
  play(() => {
    cora = signed_in("admin")
    _ = cora.send(Server.people.invite("lee", "lee@example.com", :leader))
    id = copy cora.send(Server.roster.newcomers())[0].id
    past = post(cora, "Bulk", at(-1), leader_id: id)
    for change in changes {
      // Any of these calls may be refused.
      _ = cora.post_call(Server.shifts.post(Details { title: "Produce", leader_id: id }, at(1)))
      _ = match change {
        :invite(role) => cora.post_call(Server.people.invite("lee", "lee@example.com", role))
        :set_role(role) => cora.post_call(Server.people.set_role(id, role))
        :set_disabled(is_disabled) => cora.post_call(Server.people.set_disabled(id, is_disabled))
        :withdraw => cora.post_call(Server.people.withdraw(id))
        :enroll => cora.post_call(Server.roster.enroll(id, date(0)))
      }

      lee = cora.send(Server.people.list()).first_where(it => it.id == id)
      can_mark = lee is some(person) and person.role != :member and not person.is_disabled
      listed = cora.send(Server.schedule.fortnight(none)).shifts
      expect can_mark or listed.all(it => it.shift.leader is none)

      // Their past shift can always be edited, but they're only given another if they can mark it.
      change_shift(past, it => { it.places += 1 })
      expect cora.send(Server.shifts.details(past)).leader_id == id
      expect cora.send(Server.shifts.leaders(past)).count(leader => leader.id == id) == 1
      other = post(cora, "Dairy", at(-2))
      expect goes_through(() => change_shift(other, it => { it.leader_id = id })) == can_mark

      for row in cora.send(Server.overview.everyone()).rows {
        expect lee?.is_disabled == (row.status is :left)
      }
    }
  })
}

type Press = invite_again(Role) | choose(Pick, is_accepted: Bool)
type Pick = Int where 0 <= it <= 3  // It wraps round the menu, whatever that offers besides Rename.
type Extra = to_come | started | called_off

test "nothing on the accounts page takes a leader off a shift without saying how many" (
  steps: [(Extra, Press); 3],
) with test_tabs {
  set_time_limit(2m)
  play(() => {
    (cora, id) = (signed_in("admin"), invite_lee(2))
    for (extra, press) in steps {
      role = role_of(id) else return
      when = at(0, hour: if extra is :started { 8 } else { 10 })
      reply = cora.post_call(Server.shifts.post(Details { title: "Dairy", leader_id: id }, when))
      if extra is :called_off and reply.status() == 200 {
        cora.send(Server.shifts.call_off(reply.text_at("ids.0")))
      }

      (tab, led) = (cora.open_tab("/people"), led_count())
      var told = 0
      match press {
        :invite_again(wanted) => {
          invite_again(tab, wanted.name)
          expect role_of(id) == role
        }
        :choose(pick, is_accepted) => {
          tab.click("Change lee@example.com")
          items = tab.texts(css("[role=menuitem]"))[1..].list()
          tab.click(items[pick % items.size])
          if tab.count(css("dialog")) > 0 {
            words = tab.texts(css("dialog")).join(" ").words().list()
            if is_accepted {
              told = words.filter_map(word => word.to_int()).first() else 0
            }

            tab.click(
              if is_accepted {
                css("dialog button:last-child")
              } else {
                css("dialog button:first-child")
              }
            )
          }
        }
      }

      expect led - led_count() == told
      tab.close()
    }
  })
}
