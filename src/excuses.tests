import calls { Edit }
import test_tabs { css }
import server/scenarios
import ./account { signed_in }
import ./helpers { date, day, enrolled }
import ./main { play }
import ./roster

with scenarios

test "excusing a cycle lifts a suspension, and taking it back restores it" with test_tabs {
  play(() => {
    ann = enrolled("ann", days_ago: 50)
    office = signed_in("admin").open_tab("/members/{ann.id}")
    office.click("Excuse Jan 10 – Feb 6")
    office.type("Reason", "Broken wrist")
    office.click("Excuse it")
    expect office.is_visible("In good standing")

    home = ann.client.open_tab("/")
    expect home.texts(css(".cycles b")) == ["Excused", "Due now", "Still to come"]
    expect home.is_visible("Broken wrist (Coordinator, Mar 1)")
      and home.count(css(".cycles button")) == 0

    office.click("Take back Jan 10 – Feb 6")
    office.click("Take it back")
    expect office.is_visible("May not shop")
  })
}

test "a future cycle's excuse shows its reason at once, though not to a squad leader"
    with test_tabs {
  play(() => {
    (cora, ann, lee) = (signed_in("admin"), enrolled("ann"), enrolled("lee", role: :leader))
    cora.send(Server.excuses.grant(ann.id, day(28), "Surgery"))
    for tab in [ann.client.open_tab("/"), cora.open_tab("/members/{ann.id}")] {
      expect tab.texts(css(".reasons :is(time, p, small)")) == [
        "Mar 29, 2027",
        "The cycle Mar 29 – Apr 25 is excused.",
        "Surgery (Coordinator, Mar 1)",
        "Mar 1, 2027",
        "The first four-week cycle began.",
      ]
    }

    outside = lee.client.open_tab("/members/{ann.id}")
    expect outside.is_visible("There's no such member.")
      and not outside.screen().contains("Surgery")
  })
}

// The start may be in the past or still to come, and a cycle may begin today or tomorrow.
test "each excuse is shown once, with its reason, whenever its cycle is" with test_tabs {
  play(() => {
    days_ago = each(-5, 0, 27, 28, 60)
    (cora, ann) = (signed_in("admin"), enrolled("ann", days_ago: days_ago))
    var expected = List<Text>()
    for cycle in 0..4 {
      if each(true, false) { continue }
      cora.send(Server.excuses.grant(ann.id, day(28 * cycle - days_ago), "Reason {cycle}"))
      expected.insert(0, "Reason {cycle} (Coordinator, Mar 1)")
    }

    for tab in [ann.client.open_tab("/"), cora.open_tab("/members/{ann.id}")] {
      expect tab.texts(css(".reasons small")) == expected
    }
  })
}

test "a coordinator can't excuse their own cycle or move their own start date" with test_tabs {
  play(() => {
    dev = enrolled("dev", days_ago: 50, role: :coordinator)
    reason = "Another coordinator has to change your own record."
    expect dev.client.send(Server.excuses.grant(dev.id, day(-50), "Busy")) fails e
      and e.message == reason
    expect dev.client.send(Server.roster.move_start(dev.id, Edit.of(date(-50), date(0)))) fails e
      and e.message == reason
    tab = dev.client.open_tab("/members/{dev.id}")
    expect tab.count(css(".cycles button")) == 0 and not tab.is_visible("Move start date")
  })
}

test "an excuse has to be for a real cycle, and pins the start date" {
  play(() => {
    (cora, ann) = (signed_in("admin"), enrolled("ann", days_ago: 50))
    expect cora.send(Server.excuses.grant(ann.id, day(each(-49, -78)), "Ill")) fails e
      and e.message.contains("None of their cycles begins on that day.")
    cora.send(Server.excuses.grant(ann.id, day(-22), "Ill"))
    expect cora.send(Server.excuses.grant(ann.id, day(-22), "Away")) fails e
      and e.message == "That cycle is already excused."
    expect cora.send(Server.roster.move_start(ann.id, Edit.of(date(-50), date(0)))) fails e
      and e.message.contains("Take back their excused cycles first")
  })
}

// Her cycles begin on February 28, 2028, which is day 364, and on March 27.
test "a cycle can be excused up to a year ahead" {
  play(() => {
    (cora, ann) = (signed_in("admin"), enrolled("ann"))
    cora.send(Server.excuses.grant(ann.id, day(364), "Away"))
    expect cora.send(Server.excuses.grant(ann.id, day(392), "Away")) fails e
      and e.message == "That cycle is more than a year away."
    expect ann.record().excuses.map(it => it.cycle) == [13]
    expect ann.record().standing == :good(day(27))
  })
}
