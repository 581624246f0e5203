import calls { Edit }
import test_tabs { css }
import server/scenarios
import ./account { signed_in }
import ./helpers { Member, at, date, day, enrolled, mark_as, post }
import ./main { play }
import ./roster
import ./attendance

with scenarios

test "excusing a cycle lifts a suspension, and taking it back restores it" with test_tabs {
  play(() => {
    ann = enrolled("ann", days_ago: 50)
    office = signed_in("admin").open_tab("/members/{ann.id}")
    office.click("Excuse Jan 10 – Feb 6")
    office.type("Reason", "Broken wrist")
    office.click("Excuse it")
    expect office.is_visible("In good standing")

    home = ann.client.open_tab("/")
    expect home.texts(css(".cycles b")) == ["Excused", "Due now", "Still to come"]
    expect home.is_visible("Broken wrist (Coordinator, Mar 1)")
      and home.count(css(".cycles button")) == 0

    office.click("Take back Jan 10 – Feb 6")
    office.click("Take it back")
    expect office.is_visible("May not shop")
  })
}

test "a future cycle's excuse shows its reason at once, though not to a squad leader"
    with test_tabs {
  play(() => {
    (cora, ann, lee) = (signed_in("admin"), enrolled("ann"), enrolled("lee", role: :leader))
    cora.send(Server.excuses.grant(ann.id, day(28), "Surgery"))
    for tab in [ann.client.open_tab("/"), cora.open_tab("/members/{ann.id}")] {
      expect tab.texts(css(".reasons :is(time, p, small)")) == [
        "Mar 29, 2027",
        "The cycle Mar 29 – Apr 25 is excused.",
        "Surgery (Coordinator, Mar 1)",
        "Mar 1, 2027",
        "The first four-week cycle began.",
      ]
    }

    outside = lee.client.open_tab("/members/{ann.id}")
    expect outside.is_visible("There's no such member.")
      and not outside.screen().contains("Surgery")
  })
}

// The start may be in the past or still to come, and a cycle may begin today or tomorrow.
test "each excuse is shown once, with its reason, whenever its cycle is" with test_tabs {
  play(() => {
    days_ago = each(-5, 0, 27, 28, 60)
    (cora, ann) = (signed_in("admin"), enrolled("ann", days_ago: days_ago))
    var expected = List<Text>()
    for cycle in 0..4 {
      if each(true, false) { continue }
      cora.send(Server.excuses.grant(ann.id, day(28 * cycle - days_ago), "Reason {cycle}"))
      expected.insert(0, "Reason {cycle} (Coordinator, Mar 1)")
    }

    for tab in [ann.client.open_tab("/"), cora.open_tab("/members/{ann.id}")] {
      expect tab.texts(css(".reasons small")) == expected
    }
  })
}

test "moving a start date moves every cycle" with test_tabs {
  play(() => {
    ann = enrolled("ann", days_ago: 50)
    office = signed_in("admin").open_tab("/members/{ann.id}")
    office.click("Move start date")
    office.type("First day", "2027-02-10")
    office.click("Save")
    expect office.texts(css(".cycles small")) == ["Feb 10 – Mar 9", "Mar 10 – Apr 6"]
  })
}

// Ann started on August 13, 2026, and worked on August 23, September 22 and October 22.
fn returning_member() -> Member {
  (cora, ann) = (signed_in("admin"), enrolled("ann", days_ago: 200))
  for days_on in [-190, -160, -130] {
    cora.send(Server.attendance.add_walk_in(post(cora, "Produce", at(days_on)), ann.id))
  }

  ann
}

test "a start date can't move forward past a shift that was worked" with test_tabs {
  play(() => {
    ann = returning_member()
    office = signed_in("admin").open_tab("/members/{ann.id}")
    office.click("Move start date")
    office.type("First day", each("2027-03-01", "2026-08-24"))
    office.click("Save")
    expect ann.record().started == day(-200)
    expect office.is_visible(
      "They worked on Aug 23, 2026, so their start can't move past that. Excuse the cycles that they were away instead."
    )
  })
}

test "it can move up to that shift's day, or back" {
  play(() => {
    (ann, days_on) = (returning_member(), each(-190, -212))
    _ = signed_in("admin")
      .send(Server.roster.move_start(ann.id, Edit.of(date(-200), date(days_on))))
    expect ann.record().started == day(days_on)
  })
}

test "a shift that was missed, or was worked before the first cycle, doesn't pin a start date" {
  play(() => {
    (cora, ann) = (signed_in("admin"), enrolled("ann", days_ago: 10))
    (early, missed) = (post(cora, "Produce", at(-11)), post(cora, "Dairy", at(-5)))
    for shift in [early, missed] { cora.send(Server.attendance.add_walk_in(shift, ann.id)) }
    mark_as(cora, missed, ann, :missed)
    _ = cora.send(Server.roster.move_start(ann.id, Edit.of(date(-10), date(0))))
    expect ann.record().standing == :good(day(55))
  })
}

test "a coordinator can't excuse their own cycle or move their own start date" with test_tabs {
  play(() => {
    dev = enrolled("dev", days_ago: 50, role: :coordinator)
    reason = "Another coordinator has to change your own record."
    expect dev.client.send(Server.excuses.grant(dev.id, day(-50), "Busy")) fails e
      and e.message == reason
    expect dev.client.send(Server.roster.move_start(dev.id, Edit.of(date(-50), date(0)))) fails e
      and e.message == reason
    tab = dev.client.open_tab("/members/{dev.id}")
    expect tab.count(css(".cycles button")) == 0 and not tab.is_visible("Move start date")
  })
}

test "an excuse has to be for a real cycle, and pins the start date" {
  play(() => {
    (cora, ann) = (signed_in("admin"), enrolled("ann", days_ago: 50))
    expect cora.send(Server.excuses.grant(ann.id, day(each(-49, -78)), "Ill")) fails e
      and e.message.contains("None of their cycles begins on that day.")
    cora.send(Server.excuses.grant(ann.id, day(-22), "Ill"))
    expect cora.send(Server.excuses.grant(ann.id, day(-22), "Away")) fails e
      and e.message == "That cycle is already excused."
    expect cora.send(Server.roster.move_start(ann.id, Edit.of(date(-50), date(0)))) fails e
      and e.message.contains("Take back their excused cycles first")
  })
}
