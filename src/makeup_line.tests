import calls
import tasks
import test_tabs { css }
import server/scenarios
import ./account { signed_in }
import ./helpers { Member, at, change_shift, enrolled, mark_as, one_place, post, set_zone }
import ./main { play }
import ./shifts
import ./bookings
import ./places { Seeker }
import ./samples { produce_on }
import ./state { Booking }

with scenarios

const saved_for_one = "The kept places are being saved for 1 member who is nearer suspension."

test "a member in good standing can't have a kept place, even from a coordinator" {
  play(() => {
    (ann, shift) = (enrolled("ann", days_ago: 27), one_place("Produce", 3, kept: 1))
    for client in [copy ann.client, signed_in("admin")] {
      expect client.send(Server.bookings.sign_up(shift, ann.id)) fails e
        and e.message == "The places left are kept for members who owe a makeup."
    }

    expect enrolled("bo", days_ago: 28).sign_up(shift) == :kept
  })
}

test "the last kept place goes to the nearest deadline, whoever asks first" {
  play(() => {
    shift = one_place("Produce", 3, kept: 1)
    racers = [
      enrolled("ann", days_ago: 30),
      enrolled("bo", days_ago: 41),
      enrolled("cy", days_ago: 42),
    ]
    simulate(only: [], () => {
      replies = tasks.map_index(racers.size, i => {
        racers[i].client.post_call(Server.bookings.sign_up(shift, racers[i].id))
      })

      expect replies.map(reply => reply.status() == 200) == [false, true, false]
    })
  })
}

test "someone further back gets a kept place once there are enough to go round" {
  play(() => {
    (near, far) = (enrolled("near", days_ago: 40), enrolled("far", days_ago: each(30, 60)))
    shift = one_place("Produce", 3, kept: 1)

    // Nobody can book these, so they're no help.
    _ = (one_place("Produce", 57, kept: 1), one_place("Begun", 0, hour: 8, kept: 1))
    signed_in("admin").send(Server.shifts.call_off(one_place("Produce", 4, kept: 1)))
    expect far.sign_up(shift) fails e and e.message == saved_for_one

    later = one_place("Produce", 56, kept: 1)
    expect far.sign_up(shift) == :kept and near.sign_up(later) == :kept
  })
}

// Ann's deadline is March 4 and Bo's is March 12. There's a kept place at 10:00 today, and one on
// March 8. Returns the two members, and then the two shifts.
fn today_and_next_week() -> (Member, Member, Text, Text) {
  today = one_place("Dairy", 0, hour: 10, kept: 1)
  (
    enrolled("ann", days_ago: 38),
    enrolled("bo", days_ago: 30),
    today,
    one_place("Produce", 7, kept: 1),
  )
}

test "the place that's saved for the nearest member isn't one that's about to start"
    with test_tabs {
  play(() => {
    (ann, bo, today, next_week) = today_and_next_week()
    for client in [copy bo.client, signed_in("admin")] {
      expect client.send(Server.bookings.sign_up(next_week, bo.id)) fails e
        and e.message == saved_for_one
    }

    tab = bo.client.open_tab("/shifts")
    expect tab.texts(css(".choices")) == ["Take a kept place", saved_for_one]
    expect bo.sign_up(today) == :kept and ann.sign_up(next_week) == :kept
  })
}

test "the nearest member may have today's place or next week's" {
  play(() => {
    (ann, _, today, next_week) = today_and_next_week()
    expect ann.sign_up(if each(true, false) { today } else { next_week }) == :kept
  })
}

test "a place isn't saved for someone who has booked, or who has the same deadline" {
  play(() => {
    (near, ann, bo) =
      (enrolled("near", days_ago: 40), enrolled("ann", days_ago: 30), enrolled("bo", days_ago: 30))
    expect near.sign_up(post(signed_in("admin"), "Dairy", at(2))) == :open
    shift = one_place("Produce", 3, kept: 1)
    expect bo.sign_up(shift) == :kept
    expect ann.sign_up(shift) fails e and e.message == "This shift is full."
  })
}

test "a member who has to wait for a kept place can still have an open one" {
  play(() => {
    (near, far) = (enrolled("near", days_ago: 40), enrolled("far", days_ago: 30))
    shift = post(signed_in("admin"), "Dairy", at(2), places: 3, kept: 1)
    expect far.sign_up(shift) == :open and near.sign_up(shift) == :kept
  })
}

test "a coordinator can release kept places, but not one that's taken" {
  play(() => {
    shift = post(signed_in("admin"), "Produce", at(3), places: 2, kept: 2)
    _ = enrolled("ann", days_ago: 30).sign_up(shift)
    expect change_shift(shift, it => { it.kept = 0 }) fails e
      and e.message == "There have to be enough kept places for the 1 already taken."

    change_shift(shift, it => { it.kept = 1 })
    expect enrolled("bo").sign_up(shift) == :open
  })
}

test "a member gets one kept place for each shift that they owe, and no more" {
  play(() => {
    ann = enrolled("ann", days_ago: 41)
    expect ann.sign_up(one_place("Produce", 21, kept: 1)) == :kept
    scenarios.wait(24h * 15)  // She now owes two, and that booking keeps her from being suspended.
    expect ann.sign_up(one_place("Produce", 22, kept: 1)) == :kept
    expect ann.sign_up(one_place("Produce", 23, kept: 1)) fails e
      and e.message == "The places left are kept for members who haven't booked their makeups."
  })
}

const one_at_a_time = "A suspended member may hold only one kept place at a time."

test "a suspended member has one kept place at a time, and may still take open ones"
    with test_tabs {
  play(() => {
    (cora, dee, ann) =
      (signed_in("admin"), enrolled("dee", days_ago: 120), enrolled("ann", days_ago: 27))
    (fourth, fifth, sixth) = (
      one_place("Produce", 3, kept: 1),
      one_place("Produce", 4, kept: 1),
      one_place("Produce", 5, kept: 1),
    )
    expect dee.record().shifts_owed == 4 and dee.sign_up(fourth) == :kept
    for client in [copy dee.client, copy cora] {
      expect client.send(Server.bookings.sign_up(fifth, dee.id)) fails e
        and e.message == one_at_a_time
    }

    tab = dee.client.open_tab("/shifts/{fifth}")
    expect tab.texts(css(".choices")) == [one_at_a_time]
    tab.close()
    expect dee.sign_up(post(cora, "Dairy", at(8), places: 2, kept: 1)) == :open
    scenarios.wait(24h)
    expect ann.sign_up(sixth) == :kept

    scenarios.wait(24h * 2 + 10h)  // Her shift on March 4 began an hour ago.
    expect dee.sign_up(fifth) fails e and e.message == one_at_a_time
    mark_as(cora, fourth, dee, :worked)
    expect dee.sign_up(fifth) == :kept
  })
}

test "a suspended member may have another once theirs is canceled, called off or over" {
  play(() => {
    (cora, dee) = (signed_in("admin"), enrolled("dee", days_ago: 120))
    (first, second) = (one_place("Produce", 1, kept: 1), one_place("Produce", 5, kept: 1))
    expect dee.sign_up(post(cora, "Dairy", at(8))) == :open and dee.sign_up(first) == :kept
    match each("canceled", "called off", "over") {
      "canceled" => dee.cancel(first)
      "called off" => cora.send(Server.shifts.call_off(first))
      else => scenarios.wait(24h * 2)
    }

    expect dee.sign_up(second) == :kept
  })
}

test "a suspended member and a coordinator race for two kept places, and get one" {
  play(() => {
    (dee, posted) = (
      enrolled("dee", days_ago: 120),
      [one_place("Produce", 3, kept: 1), one_place("Produce", 4, kept: 1)],
    )
    clients = [copy dee.client, signed_in("admin")]
    simulate(only: [], () => {
      replies =
        tasks.map_index(2, i => clients[i].post_call(Server.bookings.sign_up(posted[i], dee.id)))
      expect replies.count(reply => reply.status() == 200) == 1
      expect replies.count(reply => reply.contains(one_at_a_time)) == 1
    })
  })
}

test "a member who missed a shift keeps their place in line while it's waiting for its mark" {
  play(() => {
    (near, far) = (enrolled("near", days_ago: 27), enrolled("far", days_ago: 20))
    _ = near.sign_up(post(signed_in("admin"), "Dairy", at(0, hour: 10)))
    shift = one_place("Produce", 20, kept: 1)
    scenarios.wait(24h * 14)  // It's now the last day on which a booking can save them.
    expect far.sign_up(shift) fails e and e.message == saved_for_one
    expect near.sign_up(shift) == :kept
    scenarios.wait(24h)
    expect near.record().standing.may_shop()
  })
}

test "a makeup still counts as booked if the co-op's clock goes back to the day before" {
  play(() => {
    ann = enrolled("ann", days_ago: 30)
    expect ann.sign_up(one_place("Produce", 3, kept: 1)) == :kept
    set_zone("Pacific/Honolulu")
    expect ann.sign_up(one_place("Produce", 4, kept: 1)) fails e
      and e.message == "The places left are kept for members who haven't booked their makeups."
  })
}

test "the schedule offers a kept place to the nearest member, and tells the next why not"
    with test_tabs {
  play(() => {
    (near, far) = (enrolled("near", days_ago: 40), enrolled("far", days_ago: 30))
    _ = one_place("Produce", 3, kept: 1)
    expect far.client.open_tab("/shifts").is_visible(saved_for_one)
    tab = near.client.open_tab("/shifts")
    expect tab.texts(css(".shift button")) == ["Take a kept place"]
    tab.click(css(".shift button"))
    expect tab.is_visible("You're on this shift") and tab.is_visible("Full")
    expect tab.count(css(".dots .kept")) == 1 and tab.count(css(".dots .free")) == 0
  })
}

// ## Generated books

type Few = Int where 0 <= it <= 2
type Asker = far | farther | suspended

// It's 09:00 on day 200, and nobody has ever worked. Near's deadline is the first that's still to
// come. There's an evening shift with one kept place for each of `days_on`, whose position is its
// id.
fn book_with_kept_places(days_on: [Few]) -> State {
  var db = State {}
  for (id, days_ago) in [("near", 38), ("far", 33), ("farther", 30), ("suspended", 120)] {
    db.memberships.put(id, Membership { number: 101, started: 200 - days_ago })
  }

  for i, wait in days_on { db.shifts.put("{i}", produce_on(200 + wait, kept: 1)) }
  db
}

// The member asks for this shift at 09:00 on that day, and takes any place that they're offered.
fn asks(edit db: State, member_id: Str, position: Int, day: Day) -> Bool {
  (shift_id, now) = ("{position}", WallTime { day, time: at(0, hour: 9).starts })
  shift = db.shifts.get(shift_id) else return false
  :place(place) = places.offer(db, Seeker(db, member_id, now), shift_id, shift) else return false
  db.bookings.put(shift_id, Booking { member_id, shift_id, place, booked_on: day })
  true
}

test "whatever the others ask for, the nearest member still finds a place in the morning" (
  days_on: [Few; 3],
  requests: List<(Asker, Few)>,
) {
  var db = book_with_kept_places(days_on), found = 0
  for (asker, position) in requests { _ = asks(edit db, asker.name, position, 200) }
  for position in 0..3 { found += Int(asks(edit db, "near", position, 201)) }
  expect found == Int(days_on.any(wait => wait > 0))
}

test "however many places a suspended member asks for, they're given just one" (
  days_on: [Few; 3],
  positions: List<Few>,
) {
  var db = book_with_kept_places(days_on), found = 0
  for id in ["near", "far", "farther"] { db.memberships.remove(id) }
  for position in positions { found += Int(asks(edit db, "suspended", position, 200)) }
  expect found == min(positions.size, 1)
}
