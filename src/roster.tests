import test_tabs { css }
import server/scenarios { becomes_true }
import ./account { joined, signed_in }
import ./attendance
import ./helpers { Member, at, date, day, enrolled, go_to, mark_as, one_place, post }
import ./main { play }
import ./door

with scenarios

// ## Enrolling

test "someone who joins sees their standing as soon as they're enrolled" with test_tabs {
  play(() => {
    newcomer = joined("ann").open_tab("/")
    office = signed_in("admin").open_tab("/members")
    expect office.texts(css("#newcomers small")) == ["ann@example.com"]
    office.type("ann's first day", "2025-03-01")
    office.click("Enroll ann")
    expect office.is_visible("Choose a date within a year of today.")
    office.type("ann's first day", "2027-02-27")
    office.click("Enroll ann")
    expect office.count(css("#newcomers li")) == 0
    expect becomes_true(15s, () => newcomer.is_visible("Member #101, since Feb 27, 2027"))
  })
}

test "nobody is enrolled twice, and only a coordinator enrolls" {
  play(() => {
    (ann, mal) = (enrolled("ann", days_ago: 60, role: :leader), joined("mal"))
    expect signed_in("admin").send(Server.roster.enroll(ann.id, date(0))) fails e
      and e.message == "They've already been enrolled."
    enrolling = Server.roster.enroll(mal.send(Server.account.me()).id, date(0))
    for client in [mal, ann.client] {
      expect client.send(enrolling) fails e and e.kind is :forbidden
    }
  })
}

test "a coordinator can put off someone else's first cycle, but not their own" {
  play(() => {
    cora = signed_in("admin")
    own_id = copy cora.send(Server.account.me()).id
    expect cora.send(Server.roster.enroll(own_id, date(each(1, 366)))) fails e
      and e.message == "Your own first day can't be after today. Another coordinator can move it."
    cora.send(Server.roster.enroll(own_id, date(each(0, -366))))
    expect enrolled("ann", days_ago: -366).record().standing.may_shop()
  })
}

test "a member may shop before their first cycle, and a shift then settles it" with test_tabs {
  play(() => {
    (cora, ann, shift) =
      (signed_in("admin"), enrolled("ann", days_ago: -7), one_place("Produce", 2))
    expect cora.send(Server.door.look_up("ann"))[0].may_shop
    expect ann.record().standing == :good(day(34))
    _ = ann.sign_up(shift)
    go_to(2, 20h)
    mark_as(cora, shift, ann, :worked)
    expect ann.client.open_tab("/").is_visible("Worked Produce, which settled Mar 8 – Apr 4.")
    expect ann.record().standing == :good(day(62))
  })
}

test "a coordinator is reminded of what's waiting, and can enroll themselves" with test_tabs {
  play(() => {
    cora = signed_in("admin")
    _ = (
      joined("bo"),
      joined("cy"),
      enrolled("ann").sign_up(post(cora, "Produce", at(0, hour: 10))),
    )
    scenarios.wait(1h)
    tab = cora.open_tab("/")
    expect tab.texts(css(".alert"))
      == ["1 shift is waiting for marks.", "2 people are waiting to be enrolled."]
    tab.click("Enroll Coordinator")
    expect tab.is_visible("In good standing")
  })
}

// ## Start dates

test "moving a start date moves every cycle" with test_tabs {
  play(() => {
    ann = enrolled("ann", days_ago: 50)
    office = signed_in("admin").open_tab("/members/{ann.id}")
    office.click("Move start date")
    office.type("First day", "2027-02-10")
    office.click("Save")
    expect office.texts(css(".cycles small")) == ["Feb 10 – Mar 9", "Mar 10 – Apr 6"]
  })
}

// Ann started on August 13, 2026, and worked on August 23, September 22 and October 22.
fn returning_member() -> Member {
  (cora, ann) = (signed_in("admin"), enrolled("ann", days_ago: 200))
  for days_on in [-190, -160, -130] {
    cora.send(Server.attendance.add_walk_in(post(cora, "Produce", at(days_on)), ann.id))
  }

  ann
}

test "a start date can't move forward past a shift that was worked" with test_tabs {
  play(() => {
    ann = returning_member()
    office = signed_in("admin").open_tab("/members/{ann.id}")
    office.click("Move start date")
    office.type("First day", each("2027-03-01", "2026-08-24"))
    office.click("Save")
    expect ann.record().started == day(-200)
    expect office.is_visible(
      "They worked on Aug 23, 2026, so their start can't move past that. Excuse the cycles that they were away instead."
    )
  })
}

test "it can move up to that shift's day, or back" {
  play(() => {
    (ann, days_on) = (returning_member(), each(-190, -212))
    _ = signed_in("admin")
      .send(Server.roster.move_start(ann.id, Edit.of(date(-200), date(days_on))))
    expect ann.record().started == day(days_on)
  })
}

test "a shift that was missed, or was worked before the first cycle, doesn't pin a start date" {
  play(() => {
    (cora, ann) = (signed_in("admin"), enrolled("ann", days_ago: 10))
    (early, missed) = (post(cora, "Produce", at(-11)), post(cora, "Dairy", at(-5)))
    for shift in [early, missed] { cora.send(Server.attendance.add_walk_in(shift, ann.id)) }
    mark_as(cora, missed, ann, :missed)
    _ = cora.send(Server.roster.move_start(ann.id, Edit.of(date(-10), date(0))))
    expect ann.record().standing == :good(day(55))
  })
}
