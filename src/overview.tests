import test_tabs { css }
import server/scenarios { becomes_true }
import ./account { joined, signed_in }
import ./helpers { at, date, enrolled, post }
import ./main { play }
import ./roster

with scenarios

test "a coordinator sees everyone's standing, and who is nearest suspension" with test_tabs {
  play(() => {
    cora = signed_in("admin")
    for (name, days_ago) in [("ann", 0), ("bo", 30), ("cy", 41), ("ed", 60)] {
      _ = enrolled(name, days_ago: days_ago)
    }

    _ = enrolled("di", days_ago: 35).sign_up(post(cora, "Produce", at(4)))
    _ = post(cora, "Dairy", at(5), kept: 1)

    tab = cora.open_tab("/members")
    expect tab.texts(css(".stats dd")) == ["1", "1", "2", "1"]
    expect tab.is_visible("1 kept place is free in the next eight weeks, and 2 members need one.")
    expect tab.texts(css("#line :is(a, .pill)")) == ["cy", "Last day", "bo", "11 days left"]
    expect tab.texts(css("tbody td")).chunks(5).map(cells => cells.join(" | ")) == [
      "ann #101 | In good standing | Mar 28, 2027 | – | 0",
      "bo #102 | Owes a makeup | Mar 12, 2027 | – | 1",
      "cy #103 | Owes a makeup | Mar 1, 2027 | – | 1",
      "di #105 | Makeup booked | Mar 7, 2027 | Mar 5, 2027 | 1",
      "ed #104 | Suspended | Feb 10, 2027 | – | 2",
    ]

    tab.click("ed")
    expect tab.is_visible("Member #104, since Dec 31, 2026") and tab.is_visible("May not shop")
  })
}

test "the line has a member whose only shift is waiting for its mark" with test_tabs {
  play(() => {
    (cora, ann) = (signed_in("admin"), enrolled("ann", days_ago: 30))
    _ = ann.sign_up(post(cora, "Produce", at(0, hour: 10)))
    scenarios.wait(24h)
    expect cora.open_tab("/members").texts(css("#line :is(a, .pill)")) == ["ann", "10 days left"]
  })
}

test "someone who joins sees their standing as soon as they're enrolled" with test_tabs {
  play(() => {
    newcomer = joined("ann").open_tab("/")
    office = signed_in("admin").open_tab("/members")
    expect office.texts(css("#newcomers small")) == ["ann@example.com"]
    office.type("ann's first day", "2025-03-01")
    office.click("Enroll ann")
    expect office.is_visible("Choose a date within a year of today.")
    office.type("ann's first day", "2027-02-27")
    office.click("Enroll ann")
    expect office.count(css("#newcomers li")) == 0
    expect becomes_true(15s, () => newcomer.is_visible("Member #101, since Feb 27, 2027"))
  })
}

test "nobody is enrolled twice, and only a coordinator enrolls" {
  play(() => {
    (ann, mal) = (enrolled("ann", days_ago: 60, role: :leader), joined("mal"))
    expect signed_in("admin").send(Server.roster.enroll(ann.id, date(0))) fails e
      and e.message == "They've already been enrolled."
    enrolling = Server.roster.enroll(mal.send(Server.account.me()).id, date(0))
    for client in [mal, ann.client] {
      expect client.send(enrolling) fails e and e.kind is :forbidden
    }
  })
}

test "a coordinator can put off someone else's first cycle, but not their own" {
  play(() => {
    cora = signed_in("admin")
    own_id = copy cora.send(Server.account.me()).id
    expect cora.send(Server.roster.enroll(own_id, date(each(1, 366)))) fails e
      and e.message == "Your own first day can't be after today. Another coordinator can move it."
    cora.send(Server.roster.enroll(own_id, date(each(0, -366))))
    expect enrolled("ann", days_ago: -366).record().standing.may_shop()
  })
}

test "a coordinator is reminded of what's waiting, and can enroll themselves" with test_tabs {
  play(() => {
    cora = signed_in("admin")
    _ = (
      joined("bo"),
      joined("cy"),
      enrolled("ann").sign_up(post(cora, "Produce", at(0, hour: 10))),
    )
    scenarios.wait(1h)
    tab = cora.open_tab("/")
    expect tab.texts(css(".alert"))
      == ["1 shift is waiting for marks.", "2 people are waiting to be enrolled."]
    tab.click("Enroll Coordinator")
    expect tab.is_visible("In good standing")
  })
}
