// The cases in the ticket for regular shifts. Days count from March 1, and Produce's weeks from
// March 3, so March 31 is day 30 and week 4, and April 28 is day 58 and week 8.
import test_tabs { css }
import server/scenarios { kill, start }
import ./account { signed_in }
import ./excuses
import ./helpers {
  Member, at, by_office, change_shift, crew, day, enrolled, go_to, mark_as, places_left, post,
  post_produce,
}
import ./main { play }
import ./overview
import ./people
import ./shifts { Details }

with scenarios

fn is_in_line(member: Member) -> Bool {
  signed_in("admin")
    .send(Server.overview.everyone()).rows
    .any(it => it.id == member.id and it.is_in_line)
}

fn ann_and_bo_join() -> (List<Text>, Member, Member) {
  (produce, ann, bo) = (post_produce(), enrolled("ann"), enrolled("bo"))
  for member in [ann, bo] { member.join(produce[0]) }
  (produce, ann, bo)
}

// Ann started on February 8. She joins and misses March 3, and then it's March 8.
fn ann_falls_behind() -> (List<Text>, Member) {
  (produce, ann) = (post_produce(), enrolled("ann", days_ago: 21))
  ann.join(produce[0])
  go_to(3)
  mark_as(signed_in("admin"), produce[0], ann, :missed)
  go_to(7)
  (produce, ann)
}

test "case 1: places are held every four weeks, and booked two weeks ahead" {
  play(() => {
    (produce, ann, bo) = ann_and_bo_join()
    for member in [ann, bo] {
      expect member.dates()[1..]
        == ["Mar 31", "Apr 28", "May 26", "Jun 23", "Jul 21", "Aug 18"].map(date => "{date} held")
    }

    expect enrolled("cy").sign_up(produce[4]) fails e and e.kind is :invalid
    expect change_shift(produce[12], it => { it.places = 2 }) fails e and e.kind is :invalid
    go_to(15, 23h + 59m)
    expect crew(produce[4]) == []
    go_to(16, 1m)
    expect crew(produce[4]).sorted() == ["ann", "bo"]
    expect ann.last_booked_on() == day(16) and bo.last_booked_on() == day(16)
  })
}

test "case 2: skipping frees one date, and ending frees the slot" {
  play(() => {
    ((produce, ann, bo), cy) = (ann_and_bo_join(), enrolled("cy"))
    ann.skip(produce[4])
    expect cy.sign_up(produce[4]) == :open
    expect cy.make_regular(produce[4]) fails e and e.message.contains("as many regulars")

    go_to(17)
    expect ann.dates()[..2] == ["Mar 31 skipped", "Apr 28 held"]
    bo.end_regular()
    expect crew(produce[4]) == ["cy", "bo"]
    cy.make_regular(produce[4])
    expect cy.dates()[..2] == ["Mar 31 booked", "Apr 28 held"]
  })
}

test "case 3: the next regular shift covers one missed shift, but not two" {
  play(() => {
    (produce, ann) = ann_falls_behind()
    expect ann.record().standing == :owes(day(20)) and is_in_line(ann)
    go_to(16)
    go_to(21)
    expect ann.record().standing == :makeup_booked(day(20)) and ann.last_booked_on() == day(16)

    go_to(31)
    mark_as(signed_in("admin"), produce[4], ann, :missed)
    expect by_office(ann).record().standing == :suspended(day(20))
    go_to(44)
    go_to(49)
    expect by_office(ann).last_booked_on() == day(44) and crew(produce[8]) == ["ann"]
    expect by_office(ann).record().standing == :suspended(day(20))

    mark_as(signed_in("admin"), produce[0], ann, :worked)
    expect by_office(ann).record().standing == :makeup_booked(day(48))
  })
}

test "case 4: booking early uses the held place, and counts from that day" {
  play(() => {
    (produce, ann) = ann_falls_behind()
    expect ann.sign_up(produce[8]) == :open and places_left(produce[8]) == (1, 1)
    expect ann.sign_up(produce[12]) fails e and e.message == "Sign-up opens on Wed, Mar 31."
    go_to(16)
    go_to(31)
    mark_as(signed_in("admin"), produce[4], ann, :missed)
    expect by_office(ann).record().standing == :makeup_booked(day(20))
  })
}

test "case 5: a call-off gives no extra time while the date is only held" with test_tabs {
  play(() => {
    (produce, ann) = ann_falls_behind()
    signed_in("admin").send(Server.shifts.call_off(produce[4]))
    expect ann.client.open_tab("/").texts(css("#regular li:first-child :is(time b, .badge)"))
      == ["31", "Called off"]
    go_to(16)
    expect ann.record().standing == :owes(day(20))
    go_to(21)
    expect ann.record().standing == :suspended(day(20))
  })
}

test "case 5: a call-off gives extra time once the date is booked" {
  play(() => {
    (produce, ann) = ann_falls_behind()
    go_to(16)
    go_to(17)
    signed_in("admin").send(Server.shifts.call_off(produce[4]))
    expect ann.record().standing == :owes(day(44))
    go_to(44)
    go_to(45)
    expect by_office(ann).record().standing == :makeup_booked(day(44))
  })
}

test "case 6: shifts are held as they're posted or renamed" with test_tabs {
  play(() => {
    ((_, ann, bo), cora) = (ann_and_bo_join(), signed_in("admin"))
    small = Details { title: "produce", places: 2, kept: 1 }
    report = cora.send(Server.shifts.post(small, at(198))).regulars
    expect report.held == 1 and report.left_out.map(it => it.regular.name) == ["bo"]
    expect bo.client.open_tab("/").texts(css("#regular li:last-child :is(time b, div > small)"))
      == ["15", "The shift was full."]

    misspelled = post(cora, "Prodce", at(226), places: 3, kept: 1)
    expect places_left(misspelled) == (2, 1)
    change_shift(misspelled, it => { it.title = "Produce" })
    expect places_left(post(cora, "Produce", at(254, hour: 17))) == (4, 0)
    expect ann.dates()[7..] == ["Sep 15 held", "Oct 13 held"]
    expect bo.dates()[7..] == ["Sep 15 full", "Oct 13 held"]
  })
}

test "case 7: another shift passes a date over for good, and a held date blocks another shift" {
  play(() => {
    (cora, produce, ann) = (signed_in("admin"), post_produce(), enrolled("ann"))
    dairy = [30, 58].map(days_on => post(cora, "Dairy", at(days_on, hour: 19)))
    _ = ann.sign_up(dairy[0])
    ann.join(produce[0])
    ann.cancel(dairy[0])
    go_to(16)
    expect ann.dates()[0] == "Mar 31 busy" and crew(produce[4]) == []

    expect ann.sign_up(dairy[1]) fails e and e.message.contains("Skip that date first.")
    ann.skip(produce[8])
    expect ann.sign_up(dairy[1]) == :open
  })
}

test "case 8: an excuse frees a date, an outage delays one, and leaving ends them all" {
  play(() => {
    ((produce, ann, _), cy) = (ann_and_bo_join(), enrolled("cy"))
    signed_in("admin").send(Server.excuses.grant(ann.id, day(28), "Away"))
    go_to(16)
    expect ann.dates()[0] == "Mar 31 excused" and cy.sign_up(produce[4]) == :open

    go_to(43)
    kill()
    go_to(46)
    start([])
    scenarios.wait(1m)
    expect crew(produce[8]).sorted() == ["ann", "bo"] and by_office(ann).last_booked_on() == day(46)

    for is_disabled in [true, false] {
      signed_in("admin").send(Server.people.set_disabled(ann.id, is_disabled))
      scenarios.wait(1m)
      expect crew(produce[8]) == ["bo"] and by_office(ann).record().regular is none
      expect [8, 12, 16, 20, 24].all(week => places_left(produce[week]) == (1, 1))
    }
  })
}
