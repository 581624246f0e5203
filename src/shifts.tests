import server/scenarios
import ./account { signed_in }
import ./helpers { at }
import ./main { play }
import ./people { invited }

with scenarios

test "a shift that makes no sense is refused, with the reason" {
  play(() => {
    (cora, (_, ann_id)) = (signed_in("admin"), invited("ann"))
    produce = Details { title: "Produce" }
    mistakes: List<(Details, When, Text)> = [
      (produce, When { ..at(0, hour: 8), is_past: false }, "That time has already passed."),
      (produce, at(367), "Choose a date within a year of today."),
      (produce, at(1, hour: 23), "A shift has to end after it starts, on the same day."),
      (Details { ..produce, kept: 7 }, at(1), "You can't keep more places than the shift has."),
      (Details { ..produce, leader_id: ann_id }, at(1), "That person isn't a squad leader."),
    ]

    for (details, when, reason) in mistakes {
      expect cora.send(Server.shifts.post(details, when)) fails e and e.message == reason
    }
  })
}

test "one coordinator's edit doesn't overwrite another's" {
  play(() => {
    (cora, (dev, _)) = (signed_in("admin"), invited("dev", :coordinator))
    id = helpers.post(cora, "Produce", at(1))
    seen = cora.send(Server.shifts.details(id))
    _ = dev.send(Server.shifts.update(id, Edit.of(seen, Details { ..seen, places: 9 })))
    expect cora.send(Server.shifts.update(id, Edit.of(seen, Details { ..seen, places: 2 }))) fails _
    expect cora.send(Server.shifts.details(id)).places == 9
  })
}

test "a squad leader can't post, edit or call off even their own shift" {
  play(() => {
    (cora, (lee, lee_id)) = (signed_in("admin"), invited("lee", :leader))
    id = helpers.post(cora, "Produce", at(1), leader_id: lee_id)
    seen = cora.send(Server.shifts.details(id))
    expect lee.send(Server.shifts.post(seen, at(2))) fails e and e.kind is :forbidden
    expect lee.send(Server.shifts.update(id, Edit.of(seen, seen))) fails e and e.kind is :forbidden
    expect lee.send(Server.shifts.call_off(id)) fails e and e.kind is :forbidden
  })
}
