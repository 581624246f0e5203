import test_tabs { css }
import server/scenarios { wait }
import ./account { signed_in }
import ./helpers { at, change_shift, day, enrolled, invited, mark_as, sheet_of }
import ./main { play }
import ./state { Mark }
import ./attendance
import ./samples { book_with, visit }
import ./standing
import ./replay
import ./bookings

with scenarios

test "a shift that makes no sense is refused, with the reason" {
  play(() => {
    (cora, (_, ann_id)) = (signed_in("admin"), invited("ann"))
    produce = Details { title: "Produce" }
    mistakes: List<(Details, When, Text)> = [
      (produce, When { ..at(0, hour: 8), is_past: false }, "That time has already passed."),
      (produce, at(367), "Choose a date within a year of today."),
      (produce, at(1, hour: 23), "A shift has to end after it starts, on the same day."),
      (Details { ..produce, kept: 7 }, at(1), "You can't keep more places than the shift has."),
      (Details { ..produce, leader_id: ann_id }, at(1), "That person isn't a squad leader."),
    ]

    for (details, when, reason) in mistakes {
      expect cora.send(Server.shifts.post(details, when)) fails e and e.message == reason
    }
  })
}

test "one coordinator's edit doesn't overwrite another's" {
  play(() => {
    (cora, (dev, _)) = (signed_in("admin"), invited("dev", :coordinator))
    id = helpers.post(cora, "Produce", at(1))
    seen = cora.send(Server.shifts.details(id))
    _ = dev.send(Server.shifts.update(id, Edit.of(seen, Details { ..seen, places: 9 })))
    expect cora.send(Server.shifts.update(id, Edit.of(seen, Details { ..seen, places: 2 }))) fails _
    expect cora.send(Server.shifts.details(id)).places == 9
  })
}

test "a shift can't be cut below the places that are taken" {
  play(() => {
    shift = helpers.post(signed_in("admin"), "Produce", at(1), places: 3)
    for name in ["ann", "bo"] { _ = enrolled(name).sign_up(shift) }
    (places, kept) = each((1, 0), (3, 2))
    expect change_shift(shift, it => { it = Details { ..it, places, kept } }) fails e
      and e.message == "There have to be enough open places for the 2 already taken."
  })
}

test "a squad leader can't post, edit or call off even their own shift" {
  play(() => {
    (cora, (lee, lee_id)) = (signed_in("admin"), invited("lee", :leader))
    id = helpers.post(cora, "Produce", at(1), leader_id: lee_id)
    seen = cora.send(Server.shifts.details(id))
    expect lee.send(Server.shifts.post(seen, at(2))) fails e and e.kind is :forbidden
    expect lee.send(Server.shifts.update(id, Edit.of(seen, seen))) fails e and e.kind is :forbidden
    expect lee.send(Server.shifts.call_off(id)) fails e and e.kind is :forbidden
  })
}

// ## Calling off

test "calling off a makeup after the deadline doesn't suspend its member" {
  play(() => {
    (cora, ann) = (signed_in("admin"), enrolled("ann", days_ago: 41))
    makeup = helpers.post(cora, "Produce", at(5))
    _ = ann.sign_up(makeup)
    wait(24h * 2)
    cora.send(Server.shifts.call_off(makeup))
    expect ann.record().standing == :owes(day(19))
  })
}

test "calling off a shift does nothing for someone who had canceled" {
  play(() => {
    (cora, ann) = (signed_in("admin"), enrolled("ann", days_ago: 41))
    makeup = helpers.post(cora, "Produce", at(5))
    _ = ann.sign_up(makeup)
    ann.cancel(makeup)
    cora.send(Server.shifts.call_off(makeup))
    expect ann.record().standing == :owes(day(0))
  })
}

// Ann's deadline is March 1. She books March 3 with these others, and on March 4 is marked as
// missing it. Returns her and the shift's id.
fn missed_makeup(others: [helpers.Member]) -> (helpers.Member, Text) {
  (cora, ann) = (signed_in("admin"), enrolled("ann", days_ago: 41))
  shift = helpers.post(cora, "Produce", at(2))
  _ = ann.sign_up(shift)
  for other in others { _ = other.sign_up(shift) }
  wait(24h * 3)
  mark_as(cora, shift, ann, :missed)
  expect ann.record().standing == :suspended(day(0))
  (ann, shift)
}

test "a shift that was only missed can be called off, and its marks stay on record" with test_tabs {
  play(() => {
    ((ann, shift), cora) = (missed_makeup([]), signed_in("admin"))
    cora.send(Server.shifts.call_off(shift))
    expect ann.record().standing == :owes(day(16))

    (home, signed) = (ann.client.open_tab("/"), "Marked missed by Coordinator on Mar 4.")
    expect home.is_visible("May shop")
    expect home.texts(css(".reasons li:first-child :is(time, p, small, strong)")) == [
      "Mar 4, 2027",
      "The co-op called off Produce on Mar 3.",
      signed,
      "Owes a makeup by Mar 17",
    ]
    expect cora.open_tab("/shifts/{shift}").is_visible(signed)
  })
}

test "a shift that someone worked can't be called off, until that's corrected" {
  play(() => {
    (cora, bo) = (signed_in("admin"), enrolled("bo"))
    (ann, shift) = missed_makeup([copy bo])
    mark_as(cora, shift, bo, :worked)
    expect cora.send(Server.shifts.call_off(shift)) fails e and e.kind is :invalid
    expect ann.record().standing == :suspended(day(0))

    mark_as(cora, shift, bo, :missed)
    cora.send(Server.shifts.call_off(shift))
    expect ann.record().standing == :owes(day(16))
    expect sheet_of(cora, shift)[1].marks.map(it => it.mark) == [:worked, :missed]
    expect mark_as(cora, shift, bo, :worked) fails e and e.message == "This shift was called off."
  })
}

// Ann and Bo have the same history, and so have Cy and Di, but for these marks. Cy is a walk-in if
// she has any.
test "a call-off goes through unless someone worked, and leaves standings as if nobody was marked" (
  for_ann: [Mark?; 2],
  for_cy: [Mark?; 2],
) {
  play(() => {
    cora = signed_in("admin")
    [ann, bo, cy, di] = ["ann", "bo", "cy", "di"].map(name => enrolled(name, days_ago: 40))
      else panic("there are four")
    shift = helpers.post(cora, "Produce", at(0, hour: 10))
    _ = (ann.sign_up(shift), bo.sign_up(shift))
    wait(1h)
    (anns, cys) = (for_ann.filter_map(it => it), for_cy.filter_map(it => it))
    if not cys.is_empty() { cora.send(Server.attendance.add_walk_in(shift, cy.id)) }
    for mark in anns { mark_as(cora, shift, ann, mark) }
    for mark in cys { mark_as(cora, shift, cy, mark) }

    wait(24h * 2)
    (sheet, was_worked) = (sheet_of(cora, shift), anns.last() == :worked or cys.last() == :worked)
    expect cora.post_call(Server.shifts.call_off(shift)).status()
      == if was_worked { 400 } else { 200 }
    expect sheet_of(cora, shift) == sheet
    if was_worked { return }

    expect [ann, bo].all(it => it.record().standing == :owes(day(14)))
    expect [cy, di].all(it => it.record().standing == :suspended(day(1)))
  })
}

test "calling off a shift gives extra time to everyone on it but whoever called it off" {
  play(() => {
    (cora, ann) =
      (enrolled("cora", days_ago: 41, role: :coordinator), enrolled("ann", days_ago: 41))
    shift = helpers.post(cora.client, "Produce", at(56))
    _ = (cora.sign_up(shift), ann.sign_up(shift))

    // Only the first call counts.
    is_own = each(true, false)
    callers = [copy cora.client, signed_in("admin")]
    for i in if is_own { [0, 1] } else { [1, 0] } { callers[i].send(Server.shifts.call_off(shift)) }
    wait(24h)
    expect ann.record().standing == :owes(day(70))
    expect cora.record().standing == if is_own { :suspended(day(0)) } else { :owes(day(70)) }
  })
}

test "a call-off that was saved before they were signed still gives its extra time" {
  db = book_with([visit(40, 50, :called_off(45))])
  expect db.shifts.get("0")?.called_off_by is none
  expect standing.on(replay.history_of(db, "ann"), 45) == :owes(64)
}

test "a coordinator can't shed their own missed makeup by calling it off" {
  play(() => {
    cora = enrolled("cora", days_ago: 41, role: :coordinator)
    (ann, shift) = missed_makeup([copy cora])
    mark_as(signed_in("admin"), shift, cora, :missed)
    cora.client.send(Server.shifts.call_off(shift))
    expect (cora.record().standing, ann.record().standing) == (:suspended(day(0)), :owes(day(16)))
  })
}

// ## Through the page

test "a coordinator posts a weekly shift, edits one week's, and calls it off" with test_tabs {
  play(() => {
    _ = invited("lee", :leader)
    tab = signed_in("admin").open_tab("/shifts")
    expect tab.is_visible("No shifts have been posted for these two weeks.")
    tab.click("Post a shift")
    tab.type("Job", "Produce")
    tab.type("Squad leader", "lee")
    tab.type("Weeks in a row", "3")
    tab.click("Post")
    expect tab.texts(css(".date-tile b")) == ["2", "9"]
    expect tab.texts(css(".places small")) == List.filled(2, "5 open, 1 kept for makeups")

    tab.click("Later")
    expect tab.texts(css(".date-tile b")) == ["16"]
    tab.click("Produce")
    expect tab.is_visible("Tuesday, Mar 16, 2027")
    expect tab.texts(css(".facts span")) == ["9:00 AM – 11:45 AM", "lee"]
    tab.click("Edit")
    tab.type("Of those, kept for makeups", "4")
    tab.click("Save")
    expect tab.is_visible("2 open, 4 kept for makeups")

    tab.click("Call off")
    tab.click("Call it off")
    expect tab.is_visible("This shift has been called off.") and not tab.is_visible("Edit")
  })
}

test "a walk-in who was added by mistake is told why a call-off gave them no time" with test_tabs {
  play(() => {
    (cora, cy) = (signed_in("admin"), enrolled("cy", days_ago: 40))
    shift = helpers.post(cora, "Produce", at(-1))
    cora.send(Server.attendance.add_walk_in(shift, cy.id))
    mark_as(cora, shift, cy, :missed)
    cora.send(Server.shifts.call_off(shift))
    expect cy.client.open_tab("/").texts(css(".reasons li:first-child :is(p, small)")) == [
      "Produce was called off, which gives a walk-in no extra time.",
      "Marked worked by Coordinator on Mar 1. Corrected to missed by Coordinator on Mar 1.",
    ]
  })
}

test "a date that has passed is explained, and what was typed stays" with test_tabs {
  play(() => {
    tab = signed_in("admin").open_tab("/shifts/new")
    tab.type("Job", "Produce")
    tab.type("Date", "2027-02-20")
    tab.click("Post")
    expect tab.is_visible("That time has already passed.") and tab.value("Job") == "Produce"
    tab.click("It's a past shift that I'm copying from paper")
    tab.click("Post")
    expect tab.texts(css(".date-tile b")) == ["20"]
  })
}

const own_call_off = "for you it counts as your own cancellation, with no extra time."

test "a coordinator is told what their own call-off means, before and after" with test_tabs {
  play(() => {
    cora = enrolled("cora", days_ago: 41, role: :coordinator)
    shift = helpers.post(cora.client, "Produce", at(56))
    _ = cora.sign_up(shift)
    wait(24h)
    tab = cora.client.open_tab("/shifts/{shift}")
    tab.click("Call off")
    expect tab.has_text(css("dialog"), own_call_off)
    expect tab.has_text(css("dialog"), "canceling means suspension at once")
    tab.click("Keep it")
    expect cora.record().standing == :makeup_booked(day(0))

    tab.click("Call off")
    tab.click("Call it off")
    tab.click("Home")
    expect tab.texts(css(".reasons li:first-child :is(p, strong)")) == [
      "The makeup deadline of Mar 1 passed.",
      "Called off Produce on Apr 26. For whoever calls a shift off, that counts as their own cancellation, with no extra time.",
      "Suspended",
    ]
  })
}

test "a coordinator who is signed up while they're deciding is asked again" with test_tabs {
  play(() => {
    cora = enrolled("cora", days_ago: 30, role: :coordinator)
    shift = helpers.post(cora.client, "Produce", at(5))
    tab = cora.client.open_tab("/shifts/{shift}")
    tab.click("Call off")
    expect not tab.has_text(css("dialog"), own_call_off)
    _ = signed_in("admin").send(Server.bookings.sign_up(shift, cora.id))
    tab.click("Call it off")
    expect tab.has_text(css("dialog"), own_call_off)
      and not tab.has_text(css("dialog"), "suspension")
    expect cora.record().standing == :makeup_booked(day(11))
    tab.click("Call it off")
    expect cora.record().standing == :owes(day(11))
  })
}
