import test_tabs { css }
import server/scenarios
import ./account { signed_in }
import ./helpers { at, enrolled, post }
import ./main { play }

with scenarios

test "a coordinator sees everyone's standing, and who is nearest suspension" with test_tabs {
  play(() => {
    cora = signed_in("admin")
    for (name, days_ago) in [("ann", 0), ("bo", 30), ("cy", 41), ("ed", 60)] {
      _ = enrolled(name, days_ago: days_ago)
    }

    _ = enrolled("di", days_ago: 35).sign_up(post(cora, "Produce", at(4)))
    _ = post(cora, "Dairy", at(5), kept: 1)

    tab = cora.open_tab("/members")
    expect tab.texts(css(".stats dd")) == ["1", "1", "2", "1"]
    expect tab.is_visible("1 kept place is free in the next eight weeks, and 2 members need one.")
    expect tab.texts(css("#line :is(a, .pill)")) == ["cy", "Last day", "bo", "11 days left"]
    expect tab.texts(css("tbody td")).chunks(5).map(cells => cells.join(" | ")) == [
      "ann #101 | In good standing | Mar 28, 2027 | – | 0",
      "bo #102 | Owes a makeup | Mar 12, 2027 | – | 1",
      "cy #103 | Owes a makeup | Mar 1, 2027 | – | 1",
      "di #105 | Makeup booked | Mar 7, 2027 | Mar 5, 2027 | 1",
      "ed #104 | Suspended | Feb 10, 2027 | – | 2",
    ]

    tab.click("ed")
    expect tab.is_visible("Member #104, since Dec 31, 2026") and tab.is_visible("May not shop")
  })
}

test "the line has a member whose only shift is waiting for its mark" with test_tabs {
  play(() => {
    (cora, ann) = (signed_in("admin"), enrolled("ann", days_ago: 30))
    _ = ann.sign_up(post(cora, "Produce", at(0, hour: 10)))
    scenarios.wait(24h)
    expect cora.open_tab("/members").texts(css("#line :is(a, .pill)")) == ["ann", "10 days left"]
  })
}
