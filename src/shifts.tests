import test_tabs { css }
import server/scenarios
import ./account { signed_in }
import ./helpers { at }
import ./main { play }
import ./people { invited }

with scenarios

test "a shift that makes no sense is refused, with the reason" {
  play(() => {
    (cora, (_, ann_id)) = (signed_in("admin"), invited("ann"))
    produce = Details { title: "Produce" }
    mistakes: List<(Details, When, Text)> = [
      (produce, When { ..at(0, hour: 8), is_past: false }, "That time has already passed."),
      (produce, at(367), "Choose a date within a year of today."),
      (produce, at(1, hour: 23), "A shift has to end after it starts, on the same day."),
      (Details { ..produce, kept: 7 }, at(1), "You can't keep more places than the shift has."),
      (Details { ..produce, leader_id: ann_id }, at(1), "That person isn't a squad leader."),
    ]

    for (details, when, reason) in mistakes {
      expect cora.send(Server.shifts.post(details, when)) fails e and e.message == reason
    }
  })
}

test "one coordinator's edit doesn't overwrite another's" {
  play(() => {
    (cora, (dev, _)) = (signed_in("admin"), invited("dev", :coordinator))
    id = helpers.post(cora, "Produce", at(1))
    seen = cora.send(Server.shifts.details(id))
    _ = dev.send(Server.shifts.update(id, Edit.of(seen, Details { ..seen, places: 9 })))
    expect cora.send(Server.shifts.update(id, Edit.of(seen, Details { ..seen, places: 2 }))) fails _
    expect cora.send(Server.shifts.details(id)).places == 9
  })
}

test "a squad leader can't post, edit or call off even their own shift" {
  play(() => {
    (cora, (lee, lee_id)) = (signed_in("admin"), invited("lee", :leader))
    id = helpers.post(cora, "Produce", at(1), leader_id: lee_id)
    seen = cora.send(Server.shifts.details(id))
    expect lee.send(Server.shifts.post(seen, at(2))) fails e and e.kind is :forbidden
    expect lee.send(Server.shifts.update(id, Edit.of(seen, seen))) fails e and e.kind is :forbidden
    expect lee.send(Server.shifts.call_off(id)) fails e and e.kind is :forbidden
  })
}

// ## Through the page

test "a coordinator posts a weekly shift, edits one week's, and calls it off" with test_tabs {
  play(() => {
    _ = invited("lee", :leader)
    tab = signed_in("admin").open_tab("/shifts")
    expect tab.is_visible("No shifts have been posted for these two weeks.")
    tab.click("Post a shift")
    tab.type("Job", "Produce")
    tab.type("Squad leader", "lee")
    tab.type("Weeks in a row", "3")
    tab.click("Post")
    expect tab.texts(css(".date-tile b")) == ["2", "9"]
    expect tab.texts(css(".places small")) == List.filled(2, "5 open, 1 kept for makeups")

    tab.click("Later")
    expect tab.texts(css(".date-tile b")) == ["16"]
    tab.click("Produce")
    expect tab.is_visible("Tuesday, Mar 16, 2027")
    expect tab.texts(css(".facts span")) == ["9:00 AM – 11:45 AM", "lee"]
    tab.click("Edit")
    tab.type("Of those, kept for makeups", "4")
    tab.click("Save")
    expect tab.is_visible("2 open, 4 kept for makeups")

    tab.click("Call off")
    tab.click("Call it off")
    expect tab.is_visible("This shift has been called off.") and not tab.is_visible("Edit")
  })
}

test "a date that has passed is explained, and what was typed stays" with test_tabs {
  play(() => {
    tab = signed_in("admin").open_tab("/shifts/new")
    tab.type("Job", "Produce")
    tab.type("Date", "2027-02-20")
    tab.click("Post")
    expect tab.is_visible("That time has already passed.") and tab.value("Job") == "Produce"
    tab.click("It's a past shift that I'm copying from paper")
    tab.click("Post")
    expect tab.texts(css(".date-tile b")) == ["20"]
  })
}
