// Days count from March 1, and Produce's weeks from March 3. So March 31 is day 30 and week 4, and
// April 28 is day 58 and week 8.
import calls
import tasks
import test_tabs { css }
import server/saved_state
import server/scenarios { becomes_true, kill, move_clock, start, wait }
import ./account { signed_in }
import ./excuses
import ./helpers {
  Member, ann_and_bo_join, at, by_office, change_shift, crew, day, enrolled, go_to, mark_as,
  places_left, post, post_produce, set_zone,
}
import ./main { play }
import ./regulars
import ./bookings
import ./samples { produce_on }
import ./people
import ./overview
import ./shifts

with scenarios

test "each of a slot's regulars is booked two weeks ahead, and no sooner" {
  play(() => {
    (produce, ann, bo) = ann_and_bo_join()
    go_to(15, 23h + 59m)
    expect crew(produce[4]) == []
    go_to(16, 1m)
    expect crew(produce[4]).sorted() == ["ann", "bo"]
    expect ann.last_booked_on() == day(16) and bo.last_booked_on() == day(16)
  })
}

// New York's summer time begins on March 14, between the joining and the booking.
test "a date is booked as the co-op's day begins, even if its zone was set after it was held" {
  play(() => {
    (produce, ann) = (post_produce(), enrolled("ann"))
    (zone, midnight) = each(("UTC", 0h), ("America/New_York", 4h), ("Pacific/Auckland", -13h))
    is_set_first = each(true, false)
    if is_set_first { set_zone(zone) }
    ann.join(produce[0])
    if not is_set_first { set_zone(zone) }

    go_to(16, midnight - 20s)
    expect crew(produce[4]) == []
    wait(1m)
    expect crew(produce[4]) == ["ann"] and ann.last_booked_on() == day(16)
    expect places_left(produce[4]) == (1, 1)
    expect ann.dates()[..2] == ["Mar 31 booked", "Apr 28 held"]
  })
}

test "a shift that's posted or renamed late is booked within a minute, and dated that day" {
  play(() => {
    (cora, ann) = (signed_in("admin"), enrolled("ann"))
    ann.join(post(cora, "Produce", at(2)))
    go_to(25)
    title = each("Produce", "Prodce")
    shift = post(cora, title, at(30))
    if title != "Produce" {
      change_shift(shift, it => { it.title = "Produce" })
    }

    expect becomes_true(1m, () => crew(shift) == ["ann"])
    expect ann.last_booked_on() == day(25)
  })
}

test "dates that fell due while the app was off are booked as it starts, unless they've started" {
  play(() => {
    (produce, ann) = (post_produce(), enrolled("ann"))
    ann.join(produce[0])
    (days_on, hour, expected) = each((30, 17, 1), (30, 18, 0), (45, 9, 0))
    kill()
    go_to(days_on, 1h * hour)
    start([])
    wait(1m)
    expect crew(produce[4]).size == expected and places_left(produce[4]) == (2 - expected, 1)
    expect crew(produce[8]).size == Int(days_on == 45)
  })
}

test "a date is booked once, even if the server crashes or its disk fails" {
  play(() => {
    (produce, ann) = (post_produce(), enrolled("ann"))
    ann.join(produce[0])
    go_to(16, -20s)
    simulate(() => wait(30s))
    expect becomes_true(2m, () => crew(produce[4]) == ["ann"])
    expect ann.record().bookings.size == 2 and places_left(produce[4]) == (1, 1)
  })
}

test "a date that's skipped or booked by hand just as it falls due has one outcome" {
  play(() => {
    (produce, ann) = (post_produce(), enrolled("ann"))
    ann.join(produce[0])
    go_to(15)
    simulate(only: [], () => {
      move_clock(24h)
      (skipping, _) = tasks.all(
        () => ann.client.post_call(Server.regulars.skip(produce[4], ann.id)),
        () => ann.client.post_call(Server.bookings.sign_up(produce[8], ann.id)),
      )

      wait(1m)
      is_booked = skipping.contains("That date has been booked.")
      expect ann.dates()[..2]
        == [if is_booked { "Mar 31 booked" } else { "Mar 31 skipped" }, "Apr 28 booked"]
      expect crew(produce[4]).size == Int(is_booked) and crew(produce[8]) == ["ann"]
    })
  })
}

test "a booking that the app made can be canceled, and isn't made again" {
  play(() => {
    (produce, ann) = (post_produce(), enrolled("ann"))
    ann.join(produce[0])
    go_to(16)
    ann.cancel(produce[4])
    kill()
    start([])
    go_to(17)
    expect crew(produce[4]) == [] and ann.dates()[0] == "Mar 31 canceled"
  })
}

// March 31 is day 30, so it's the first or the last day of a cycle, or before they all begin.
test "a date is freed if its own cycle is excused when it falls due" {
  play(() => {
    (days_ago, first_day, expected) = each(
      (-2, 30, "excused"),
      (-2, 2, "booked"),
      (-3, 3, "excused"),
      (-3, 31, "booked"),
      (-31, 31, "booked"),
    )

    (cora, produce, ann) = (signed_in("admin"), post_produce(), enrolled("ann", days_ago: days_ago))
    ann.join(produce[0])
    cora.send(Server.excuses.grant(ann.id, day(first_day), "Away"))
    go_to(15)
    expect ann.dates()[0] == "Mar 31 held"
    go_to(16)
    cora.send(Server.excuses.take_back(ann.id, day(first_day)))
    wait(1m)
    expect ann.dates()[0] == "Mar 31 {expected}"
    expect places_left(produce[4]).0 == if expected == "booked" { 1 } else { 2 }
  })
}

test "an excuse frees a date, an outage delays one, and leaving ends them all" {
  play(() => {
    ((produce, ann, _), cy) = (ann_and_bo_join(), enrolled("cy"))
    signed_in("admin").send(Server.excuses.grant(ann.id, day(28), "Away"))
    go_to(16)
    expect ann.dates()[0] == "Mar 31 excused" and cy.sign_up(produce[4]) == :open

    go_to(43)
    kill()
    go_to(46)
    start([])
    wait(1m)
    expect crew(produce[8]).sorted() == ["ann", "bo"] and by_office(ann).last_booked_on() == day(46)

    for is_disabled in [true, false] {
      signed_in("admin").send(Server.people.set_disabled(ann.id, is_disabled))
      wait(1m)
      expect crew(produce[8]) == ["bo"] and by_office(ann).record().regular is none
      expect [8, 12, 16, 20, 24].all(week => places_left(produce[week]) == (1, 1))
    }
  })
}

test "a held date is passed over if its member has walked in on another shift by then" {
  now = Moment.epoch() + 24h * 30 + 17h + 30m
  var db = State {}, tx = saved_state.fake_tx("", now)
  db.memberships.put("ann", state.Membership { number: 101, started: 0 })
  db.shifts.put("held", produce_on(30))
  db.shifts.put("other", produce_on(30, hour: 17))
  db.regular_dates.put(("ann", "held"), state.RegularDate { job: "produce", fate: :held, due: now })
  db.bookings.put("1", Booking {
    member_id: "ann",
    shift_id: "other",
    place: :walk_in,
    booked_on: 30,
  })

  before = copy db
  book(edit db, edit tx, ("ann", "held"))
  saved_state.run_rules(before, db, edit tx)
  expect db.regular_dates.get(("ann", "held"))?.fate == :busy and db.bookings.size() == 1
  expect tx.broken_rule is none
}

// ## What a date counts for, before it's booked and after

fn is_in_line(member: Member) -> Bool {
  signed_in("admin")
    .send(Server.overview.everyone()).rows
    .any(it => it.id == member.id and it.is_in_line)
}

// Ann started on February 8. She joins and misses March 3, and then it's March 8.
fn ann_falls_behind() -> (List<Text>, Member) {
  (produce, ann) = (post_produce(), enrolled("ann", days_ago: 21))
  ann.join(produce[0])
  go_to(3)
  mark_as(signed_in("admin"), produce[0], ann, :missed)
  go_to(7)
  (produce, ann)
}

test "the next regular shift covers one missed shift, but not two" {
  play(() => {
    (produce, ann) = ann_falls_behind()
    expect ann.record().standing == :owes(day(20)) and is_in_line(ann)
    go_to(16)
    go_to(21)
    expect ann.record().standing == :makeup_booked(day(20)) and ann.last_booked_on() == day(16)

    go_to(31)
    mark_as(signed_in("admin"), produce[4], ann, :missed)
    expect by_office(ann).record().standing == :suspended(day(20))
    go_to(44)
    go_to(49)
    expect by_office(ann).last_booked_on() == day(44) and crew(produce[8]) == ["ann"]
    expect by_office(ann).record().standing == :suspended(day(20))

    mark_as(signed_in("admin"), produce[0], ann, :worked)
    expect by_office(ann).record().standing == :makeup_booked(day(48))
  })
}

test "booking early uses the held place, and counts from that day" {
  play(() => {
    (produce, ann) = ann_falls_behind()
    expect ann.sign_up(produce[8]) == :open and places_left(produce[8]) == (1, 1)
    expect ann.sign_up(produce[12]) fails e and e.message == "Sign-up opens on Wed, Mar 31."
    go_to(16)
    go_to(31)
    mark_as(signed_in("admin"), produce[4], ann, :missed)
    expect by_office(ann).record().standing == :makeup_booked(day(20))
  })
}

test "a call-off gives no extra time while the date is only held" with test_tabs {
  play(() => {
    (produce, ann) = ann_falls_behind()
    signed_in("admin").send(Server.shifts.call_off(produce[4]))
    expect ann.client.open_tab("/").texts(css("#regular li:first-child :is(time b, .badge)"))
      == ["31", "Called off"]
    go_to(16)
    expect ann.record().standing == :owes(day(20))
    go_to(21)
    expect ann.record().standing == :suspended(day(20))
  })
}

test "a call-off gives extra time once the date is booked" {
  play(() => {
    (produce, ann) = ann_falls_behind()
    go_to(16)
    go_to(17)
    signed_in("admin").send(Server.shifts.call_off(produce[4]))
    expect ann.record().standing == :owes(day(44))
    go_to(44)
    go_to(45)
    expect by_office(ann).record().standing == :makeup_booked(day(44))
  })
}
