import calls { Edit }
import test_tabs { css }
import server/scenarios
import ./account { signed_in }
import ./helpers { date, day, enrolled }
import ./main { play }
import ./roster

with scenarios

test "excusing a cycle lifts a suspension, and taking it back restores it" with test_tabs {
  play(() => {
    ann = enrolled("ann", days_ago: 50)
    office = signed_in("admin").open_tab("/members/{ann.id}")
    office.click("Excuse Jan 10 – Feb 6")
    office.type("Reason", "Broken wrist")
    office.click("Excuse it")
    expect office.is_visible("In good standing")

    home = ann.client.open_tab("/")
    expect home.texts(css(".cycles b")) == ["Excused", "Due now", "Still to come"]
    expect home.is_visible("Broken wrist (Coordinator, Mar 1)")
      and home.count(css(".cycles button")) == 0

    office.click("Take back Jan 10 – Feb 6")
    office.click("Take it back")
    expect office.is_visible("May not shop")
  })
}

test "moving a start date moves every cycle" with test_tabs {
  play(() => {
    ann = enrolled("ann", days_ago: 50)
    office = signed_in("admin").open_tab("/members/{ann.id}")
    office.click("Move start date")
    office.type("First day", "2027-02-10")
    office.click("Save")
    expect office.texts(css(".cycles small")) == ["Feb 10 – Mar 9", "Mar 10 – Apr 6"]
  })
}

test "a coordinator can't excuse their own cycle or move their own start date" with test_tabs {
  play(() => {
    dev = enrolled("dev", days_ago: 50, role: :coordinator)
    reason = "Another coordinator has to change your own record."
    expect dev.client.send(Server.excuses.grant(dev.id, day(-50), "Busy")) fails e
      and e.message == reason
    expect dev.client.send(Server.roster.move_start(dev.id, Edit.of(date(-50), date(0)))) fails e
      and e.message == reason
    tab = dev.client.open_tab("/members/{dev.id}")
    expect tab.count(css(".cycles button")) == 0 and not tab.is_visible("Move start date")
  })
}

test "an excuse has to be for a real cycle, and pins the start date" {
  play(() => {
    (cora, ann) = (signed_in("admin"), enrolled("ann", days_ago: 50))
    expect cora.send(Server.excuses.grant(ann.id, day(each(-49, -78)), "Ill")) fails e
      and e.message.contains("None of their cycles begins on that day.")
    cora.send(Server.excuses.grant(ann.id, day(-22), "Ill"))
    expect cora.send(Server.excuses.grant(ann.id, day(-22), "Away")) fails e
      and e.message == "That cycle is already excused."
    expect cora.send(Server.roster.move_start(ann.id, Edit.of(date(-50), date(0)))) fails e
      and e.message.contains("Take back their excused cycles first")
  })
}
