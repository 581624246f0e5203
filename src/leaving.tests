import calls { Edit }
import test_tabs { css }
import server/scenarios
import ./account { mailed_code, signed_in }
import ./helpers { at, change_shift, date, enrolled, goes_through, post }
import ./main { play }
import ./people
import ./door
import ./bookings
import ./schedule
import ./reset
import ./roster
import ./overview
import ./shifts { Details }
import ./roles { Role }
import ./attendance

with scenarios

test "someone who has left can't shop, keeps no place, and has none saved for them" with test_tabs {
  play(() => {
    cora = signed_in("admin")
    (ann, bo) = (enrolled("ann", days_ago: 40), enrolled("bo", days_ago: 30))
    shift = post(cora, "Produce", at(2), places: 1, kept: 1)
    _ = ann.sign_up(shift)
    cora.send(Server.people.set_disabled(ann.id, true))

    expect cora.send(Server.door.look_up("ann")).is_empty()
    expect cora.send(Server.bookings.sign_up(shift, ann.id)) fails e
      and e.message == "They've left the co-op."
    expect bo.sign_up(shift) == :kept
    tab = cora.open_tab("/members/{ann.id}")
    expect tab.texts(css(".verdict")) == ["May not shop"] and tab.is_visible("Has left")
    tab.visit("/members")
    expect tab.texts(css(".stats dd")) == ["0", "1", "0", "0"]

    cora.send(Server.people.set_disabled(ann.id, false))
    expect cora.send(Server.door.look_up("ann"))[0].may_shop
  })
}

test "a leader who is demoted or disabled comes off their upcoming shifts, and no others" {
  play(() => {
    (cora, lee) = (signed_in("admin"), enrolled("lee", role: :leader))
    for hour in [8, 10] {
      _ = post(cora, "Produce", at(0, hour: hour), leader_id: lee.id)
    }

    cora.send(
      each(Server.people.set_role(lee.id, :member), Server.people.set_disabled(lee.id, true))
    )
    listed = cora.send(Server.schedule.fortnight(none)).shifts
    expect listed.map(it => it.shift.leader) == ["lee", none]
  })
}

test "a past shift's title can be corrected once its leader has left or been demoted"
    with test_tabs {
  play(() => {
    (cora, lee) = (signed_in("admin"), enrolled("lee", role: :leader))
    (past, other) = (post(cora, "Prodce", at(-1), leader_id: lee.id), post(cora, "Dairy", at(-2)))
    has_left = each(true, false)
    cora.send(
      if has_left {
        Server.people.set_disabled(lee.id, true)
      } else {
        Server.people.set_role(lee.id, :member)
      }
    )

    tab = cora.open_tab("/shifts/{past}/edit")
    tab.type("Job", "Produce")
    tab.click("Save")
    expect tab.texts(css("h1")) == ["Produce"] and tab.texts(css(".facts span"))[1] == "lee"
    tab.click("Edit")
    expect tab.value("Squad leader") == lee.id
    expect tab.texts(css("option"))
      == ["Nobody yet", "Coordinator", "lee (no longer a squad leader)"]
    if has_left {
      expect lee.client.send(Server.attendance.sheet(past)) fails e and e.kind is :signed_out
    } else {
      expect lee.client.send(Server.attendance.sheet(past)) is none
      expect lee.client.send(Server.attendance.add_walk_in(past, enrolled("ann").id)) fails e
        and e.kind is :forbidden
    }

    tab.visit("/shifts/{other}/edit")
    expect tab.texts(css("option")) == ["Nobody yet", "Coordinator"]
    expect change_shift(other, it => { it.leader_id = lee.id }) fails e
      and e.message == "That person isn't a squad leader."

    // It's no use pretending that he led it already.
    led_by_lee = Details { ..cora.send(Server.shifts.details(other)), leader_id: lee.id }
    pretense = Edit.of(led_by_lee, Details { ..led_by_lee, title: "Bulk" })
    _ = cora.post_call(Server.shifts.update(other, pretense))
    expect cora.send(Server.shifts.details(other)).leader_id is none
  })
}

test "someone who has left can't get back in by a link that they had asked for" {
  play(() => {
    (ann, since, visitor) = (enrolled("ann"), scenarios.checkpoint(), scenarios.anonymous())
    visitor.send(Server.reset.send_link("ann@example.com"))
    code = mailed_code("ann", since)
    signed_in("admin").send(Server.people.set_disabled(ann.id, true))
    expect visitor.send(Server.reset.set_password(code, "another-password")) fails e
      and e.kind is :invalid
    for password in ["a-password", "another-password"] {
      expect visitor.send(Server.account.sign_in("ann@example.com", password)) fails _
    }
  })
}

type AccountChange = invite(Role) | set_role(Role) | set_disabled(Bool) | withdraw | enroll

test "the shift book follows every change to an account" (changes: [AccountChange; 5]) {
  play(() => {
    cora = signed_in("admin")
    _ = cora.send(Server.people.invite("lee", "lee@example.com", :leader))
    id = copy cora.send(Server.roster.newcomers())[0].id
    past = post(cora, "Bulk", at(-1), leader_id: id)
    for change in changes {
      // Any of these calls may be refused.
      _ = cora.post_call(Server.shifts.post(Details { title: "Produce", leader_id: id }, at(1)))
      _ = match change {
        :invite(role) => cora.post_call(Server.people.invite("lee", "lee@example.com", role))
        :set_role(role) => cora.post_call(Server.people.set_role(id, role))
        :set_disabled(is_disabled) => cora.post_call(Server.people.set_disabled(id, is_disabled))
        :withdraw => cora.post_call(Server.people.withdraw(id))
        :enroll => cora.post_call(Server.roster.enroll(id, date(0)))
      }

      lee = cora.send(Server.people.list()).first_where(it => it.id == id)
      can_mark = lee is some(person) and person.role != :member and not person.is_disabled
      listed = cora.send(Server.schedule.fortnight(none)).shifts
      expect can_mark or listed.all(it => it.shift.leader is none)

      // Their past shift can always be edited, but they're only given another if they can mark it.
      change_shift(past, it => { it.places += 1 })
      expect cora.send(Server.shifts.details(past)).leader_id == id
      expect cora.send(Server.shifts.leaders(past)).count(leader => leader.id == id) == 1
      other = post(cora, "Dairy", at(-2))
      expect goes_through(() => change_shift(other, it => { it.leader_id = id })) == can_mark

      for row in cora.send(Server.overview.everyone()).rows {
        expect lee?.is_disabled == (row.status is :left)
      }
    }
  })
}
