// Days count from March 1, and Produce's weeks from March 3. So March 31 is day 30 and week 4, and
// April 28 is day 58 and week 8.
import calls { Seen }
import tasks
import test_tabs { css }
import server/scenarios
import ./account { signed_in }
import ./bookings
import ./helpers {
  ann_and_bo_join, at, change_shift, crew, enrolled, go_to, places_left, post, post_produce,
}
import ./main { play }
import ./people
import ./shifts { Details }
import ./regulars

with scenarios

const every_fourth_week: List<Text> = [
  "Mar 3 booked", "Mar 31 held", "Apr 28 held", "May 26 held", "Jun 23 held", "Jul 21 held",
  "Aug 18 held",
]

test "places are held every four weeks however far ahead, and count as taken" {
  play(() => {
    ((produce, ann, bo), cy) = (ann_and_bo_join(), enrolled("cy"))
    expect ann.dates() == every_fourth_week and bo.dates() == every_fourth_week
    for week, shift in produce {
      expect places_left(shift) == (if week % 4 == 0 { 0 } else { 2 }, 1)
    }

    expect cy.sign_up(produce[4]) fails e
      and e.kind is :invalid
      and e.message == "The places left are kept for members who owe a makeup."
    expect change_shift(produce[12], it => { it.places = 2 }) fails e
      and e.kind is :invalid
      and e.message == "There have to be enough open places for the 2 already taken."
  })
}

test "a shift is held as it's posted or renamed to match, for the longest regular first"
    with test_tabs {
  play(() => {
    (cora, produce) = (signed_in("admin"), post_produce())
    (one, other) = (enrolled("one"), enrolled("other"))
    (ann, bo) = if each(true, false) { (one, other) } else { (other, one) }
    for member in [ann, bo] { member.join(produce[0]) }

    small = Details { title: "produce", places: 2, kept: 1 }
    report = cora.send(Server.shifts.post(small, at(198))).regulars
    expect report.held == 1 and report.left_out.map(it => it.regular.name) == [bo.record().name]
    expect bo.client.open_tab("/").texts(css("#regular li:last-child :is(time b, div > small)"))
      == ["15", "The shift was full."]

    misspelled = post(cora, "Prodce", at(226), places: 3, kept: 1)
    early = post(cora, "Produce", at(254, hour: 17), places: 3, kept: 1)
    expect ann.dates()[7..] == ["Sep 15 held"] and bo.dates()[7..] == ["Sep 15 full"]
    expect places_left(misspelled) == (2, 1) and places_left(early) == (2, 1)

    change_shift(misspelled, it => { it.title = "Produce" })
    expect ann.dates()[7..] == ["Sep 15 held", "Oct 13 held"]
    expect bo.dates()[7..] == ["Sep 15 full", "Oct 13 held"]
  })
}

test "a regular who ends and starts again goes behind the others" {
  play(() => {
    (produce, ann, bo) = ann_and_bo_join()
    ann.end_regular()
    expect places_left(produce[4]) == (1, 1)
    ann.make_regular(produce[0])
    _ = post(signed_in("admin"), "Produce", at(198), places: 1)
    expect ann.dates() == every_fourth_week + ["Sep 15 full"]
    expect bo.dates() == every_fourth_week + ["Sep 15 held"]
  })
}

test "a held place stays through a rename, and a date that was passed over stays so" {
  play(() => {
    (produce, ann, bo) = (post_produce(), enrolled("ann"), enrolled("bo"))
    change_shift(produce[4], it => { it.places = 2 })
    for member in [ann, bo] { member.join(produce[0]) }
    change_shift(produce[4], it => { it.places = 3 })
    for title in ["Stocktaking", "Produce"] {
      for shift in [produce[0], produce[4]] {
        change_shift(shift, it => { it.title = title })
      }

      expect ann.dates() == every_fourth_week and bo.dates()[1] == "Mar 31 full"
      expect places_left(produce[4]) == (1, 1)
    }
  })
}

test "nothing is held on an earlier shift, or on one that the member is on or has canceled" {
  play(() => {
    (cora, ann) = (signed_in("admin"), enrolled("ann"))
    [earlier, first, later] =
      [0, 28, 56].map(days_on => post(cora, "Produce", at(days_on))) else panic("there are three")
    _ = ann.sign_up(later)
    has_canceled = each(false, true)
    if has_canceled { ann.cancel(later) }
    ann.join(first)
    expect ann.dates()
      == ["Mar 29 booked", if has_canceled { "Apr 26 canceled" } else { "Apr 26 booked" }]
    expect places_left(earlier) == (4, 0) and places_left(later).0 == 3 + Int(has_canceled)
  })
}

test "a shift that's posted twice is held once, and again if it replaces one that was called off" {
  play(() => {
    (cora, produce, ann) = (signed_in("admin"), post_produce(), enrolled("ann"))
    ann.join(produce[0])
    expect places_left(post(cora, "Produce", at(30))) == (4, 0)
    cora.send(Server.shifts.call_off(produce[8]))
    expect places_left(post(cora, "Produce", at(58))) == (3, 0)
    expect ann.dates()[1..5] == ["Mar 31 held", "Mar 31 busy", "Apr 28 called_off", "Apr 28 held"]
  })
}

test "a regular's first shift is held again if it's replaced, for the longest regular first" {
  play(() => {
    (cora, produce, ann, bo) = (signed_in("admin"), post_produce(), enrolled("ann"), enrolled("bo"))
    bo.join(produce[0])
    ann.join(produce[4])
    cora.send(Server.shifts.call_off(produce[4]))
    places = each(3, 2)
    posted = cora.send(Server.shifts.post(Details { title: "Produce", places, kept: 1 }, at(30)))
    expect (posted.regulars.held, posted.regulars.left_out.map(it => it.regular.name))
      == if places == 3 { (2, []) } else { (1, ["ann"]) }
    expect bo.dates()[1..3] == ["Mar 31 called_off", "Mar 31 held"]
    expect ann.dates()[..2]
      == ["Mar 31 called_off", if places == 3 { "Mar 31 held" } else { "Mar 31 full" }]
    expect enrolled("cy").sign_up(posted.ids[0]) fails e
      and e.message == "The places left are kept for members who owe a makeup."

    // Nothing is held for her before that date.
    cora.send(Server.shifts.call_off(produce[0]))
    earlier = cora.send(Server.shifts.post(Details { title: "Produce" }, at(2))).regulars
    expect earlier.held == 1
      and earlier.left_out.is_empty()
      and ann.dates()[0] == "Mar 31 called_off"
  })
}

test "that replacement is booked if it's due, unless they canceled the first or are still on it" {
  play(() => {
    (cora, produce, ann) = (signed_in("admin"), post_produce(), enrolled("ann"))
    ann.join(produce[0])
    fate = each("booked", "canceled", "busy")
    if fate == "canceled" { ann.cancel(produce[0]) }
    if fate != "busy" { cora.send(Server.shifts.call_off(produce[0])) }
    again = post(cora, "Produce", at(2))
    scenarios.wait(1m)
    expect crew(again).size == Int(fate == "booked") and ann.dates()[1] == "Mar 3 {fate}"
    expect places_left(again) == (4 - Int(fate == "booked"), 0)
  })
}

test "a held date stops a sign-up that overlaps it, unless it's called off" {
  play(() => {
    (cora, produce, ann) = (signed_in("admin"), post_produce(), enrolled("ann"))
    ann.join(produce[0])
    expect ann.sign_up(post(cora, "Bulk", at(30, hour: each(16, 20)))) == :open
    dairy = post(cora, "Dairy", at(30, hour: 18))
    expect each(ann.client, cora).send(Server.bookings.sign_up(dairy, ann.id)) fails e
      and e.message == "A place is held on Produce at that time. Skip that date first."
    cora.send(Server.shifts.call_off(produce[4]))
    expect ann.sign_up(dairy) == :open
  })
}

test "another shift passes a date over for good, and a held date blocks another shift" {
  play(() => {
    (cora, produce, ann) = (signed_in("admin"), post_produce(), enrolled("ann"))
    dairy = [30, 58].map(days_on => post(cora, "Dairy", at(days_on, hour: 19)))
    _ = ann.sign_up(dairy[0])
    ann.join(produce[0])
    ann.cancel(dairy[0])
    go_to(16)
    expect ann.dates()[0] == "Mar 31 busy" and crew(produce[4]) == []

    expect ann.sign_up(dairy[1]) fails e and e.message.contains("Skip that date first.")
    ann.skip(produce[8])
    expect ann.sign_up(dairy[1]) == :open
  })
}

test "booking early uses the held place, even on a full shift or in line for a kept one" {
  play(() => {
    (produce, ann, bo) = (post_produce(), enrolled("ann", days_ago: each(0, 70)), enrolled("bo"))
    for member in [ann, bo] { member.join(produce[0]) }
    expect each(ann.client, signed_in("admin")).send(Server.bookings.sign_up(produce[4], ann.id))
      == :open
    expect places_left(produce[4]) == (0, 1) and ann.dates()[1] == "Mar 31 booked"
    expect ann.sign_up(produce[8]) fails e and e.message == "Sign-up opens on Wed, Mar 3."

    ann.cancel(produce[4])
    expect places_left(produce[4]) == (1, 1) and ann.dates()[1] == "Mar 31 canceled"
    expect places_left(post(signed_in("admin"), "Produce", at(30))) == (4, 0)
  })
}

test "a skipped date goes back on the schedule, and its member may sign up as anyone may" {
  play(() => {
    (produce, ann, bo) = ann_and_bo_join()
    skipping = Server.regulars.skip(produce[4], ann.id)
    expect bo.client.send(skipping) fails e and e.kind is :not_found
    for _ in 0..2 { each(ann.client, signed_in("admin")).send(skipping) }
    expect places_left(produce[4]) == (1, 1)
    expect ann.dates()[1..3] == ["Mar 31 skipped", "Apr 28 held"]

    expect ann.sign_up(produce[4]) == :open and ann.dates()[1] == "Mar 31 booked"
    expect ann.skip(produce[4]) fails e
      and e.message == "That date has been booked. To give it up, cancel the booking."
    expect ann.skip(produce[5]) fails e and e.message == "No place is held on that date."
  })
}

test "a skipped date isn't held again by a rename, a second shift or a fresh start" {
  play(() => {
    (cora, produce, ann) = (signed_in("admin"), post_produce(), enrolled("ann"))
    ann.join(produce[0])
    ann.skip(produce[4])
    for title in ["Stocktaking", "Produce"] {
      change_shift(produce[4], it => { it.title = title })
    }

    ann.end_regular()
    ann.make_regular(produce[0])
    expect places_left(produce[4]) == (2, 1)

    cora.send(Server.shifts.call_off(produce[4]))
    expect places_left(post(cora, "Produce", at(30))) == (4, 0)
    expect ann.dates()[1..4] == ["Mar 31 called_off", "Mar 31 skipped", "Apr 28 held"]
  })
}

test "a new regular shift owes nothing to the dates of an old one" {
  play(() => {
    (cora, produce, ann) = (signed_in("admin"), post_produce(), enrolled("ann"))
    dairy = [2, 30].map(days_on => post(cora, "Dairy", at(days_on)))
    ann.join(produce[0])
    ann.skip(produce[4])
    ann.end_regular()
    ann.cancel(produce[0])
    ann.join(dairy[0])
    expect ann.dates() == ["Mar 3 booked", "Mar 31 held"]
  })
}

test "leaving frees every held date" {
  play(() => {
    (produce, ann) = (post_produce(), enrolled("ann"))
    ann.join(produce[0])
    signed_in("admin").send(Server.people.set_disabled(ann.id, true))
    expect produce.all(shift => places_left(shift) == (2, 1))
  })
}

test "a new regular and another member race for the last place, and exactly one has it" {
  play(() => {
    (produce, ann, bo) = (post_produce(), enrolled("ann"), enrolled("bo"))
    change_shift(produce[4], it => { it.places = 2 })
    _ = ann.sign_up(produce[0])
    simulate(only: [], () => {
      (_, reply) = tasks.all(
        () => ann.make_regular(produce[0]),
        () => bo.client.post_call(Server.bookings.sign_up(produce[4], bo.id)),
      )

      expect ann.dates()[1] == if reply.status() == 200 { "Mar 31 full" } else { "Mar 31 held" }
      expect places_left(produce[4]) == (0, 1)
    })
  })
}
