import calls
import sim
import test_tabs { css }
import server/saved_state
import server/scenarios { kill, start, wait }
import ./account { signed_in }
import ./helpers { Member, at, day, enrolled, mark_as, one_place, post, set_zone }
import ./main { play }
import ./samples { book_with, visit }
import ./shifts
import ./overview

with scenarios

fn standing_of(member: Member) -> Standing { member.record().standing }

test "a member falls behind, is protected by a makeup, and works it, across a restart" {
  play(() => {
    (cora, ann) = (signed_in("admin"), enrolled("ann", days_ago: 27))
    expect standing_of(ann) == :good(day(0))
    wait(24h)
    expect standing_of(ann) == :owes(day(14))

    makeup = post(cora, "Produce", at(20, hour: 8))
    _ = ann.sign_up(makeup)
    wait(24h * 19)
    kill()
    start([])
    expect standing_of(ann) == :makeup_booked(day(14))
    mark_as(cora, makeup, ann, :worked)
    expect standing_of(ann) == :good(day(28))
  })
}

test "correcting an old mark gives the standing and reasons of one that was always right" {
  play(() => {
    (cora, ann, bo) =
      (signed_in("admin"), enrolled("ann", days_ago: 20), enrolled("bo", days_ago: 20))
    shift = post(cora, "Produce", at(0, hour: 10))
    _ = (ann.sign_up(shift), bo.sign_up(shift))
    wait(2h)
    right = each(state.Mark.worked, state.Mark.missed)
    mark_as(cora, shift, ann, right)
    mark_as(cora, shift, bo, if right is :worked { :missed } else { :worked })

    wait(24h * 25)
    expect standing_of(ann).may_shop() != standing_of(bo).may_shop()
    mark_as(cora, shift, bo, right)
    (always_right, corrected) = (ann.record(), bo.record())
    expect corrected.standing == if right is :worked { :good(day(35)) } else { :suspended(day(21)) }
    expect (corrected.standing, corrected.cycles, corrected.entries)
      == (always_right.standing, always_right.cycles, always_right.entries)
  })
}

test "a deadline ends at the co-op's midnight" {
  play(() => {
    ann = enrolled("ann", days_ago: 41)
    set_zone("America/Denver")
    wait(21h + 50m)
    expect standing_of(ann) == :owes(day(0))
    wait(10m)
    expect standing_of(ann) == :suspended(day(0))
  })
}

test "calling off a makeup after the deadline doesn't suspend its member" {
  play(() => {
    (cora, ann) = (signed_in("admin"), enrolled("ann", days_ago: 41))
    makeup = post(cora, "Produce", at(5))
    _ = ann.sign_up(makeup)
    wait(24h * 2)
    cora.send(Server.shifts.call_off(makeup))
    expect standing_of(ann) == :owes(day(19))
  })
}

test "calling off a shift does nothing for someone who had canceled" {
  play(() => {
    (cora, ann) = (signed_in("admin"), enrolled("ann", days_ago: 41))
    makeup = post(cora, "Produce", at(5))
    _ = ann.sign_up(makeup)
    ann.cancel(makeup)
    cora.send(Server.shifts.call_off(makeup))
    expect standing_of(ann) == :owes(day(0))
  })
}

test "a cancellation that has come to mean suspension is refused until the member has seen that" {
  play(() => {
    (ann, makeup) = (enrolled("ann", days_ago: 41), post(signed_in("admin"), "Produce", at(5)))
    _ = ann.sign_up(makeup)
    yesterday = ann.seen_on(makeup)
    wait(24h)
    expect ann.client.send(Server.bookings.cancel(yesterday)) fails e
      and e.message.contains("would now mean suspension")
    ann.cancel(makeup)
    expect standing_of(ann) == :suspended(day(0))
  })
}

test "so is one that can no longer be replaced, though another makeup is still held" {
  play(() => {
    ann = enrolled("ann", days_ago: 41)
    makeups = [5, 6].map(days_on => post(signed_in("admin"), "Produce", at(days_on)))
    for makeup in makeups { _ = ann.sign_up(makeup) }
    yesterday = ann.seen_on(makeups[0])
    wait(24h)
    expect ann.client.send(Server.bookings.cancel(yesterday)) fails e
      and e.message.contains("The deadline has now passed.")
    ann.cancel(makeups[0])
    expect standing_of(ann) == :makeup_booked(day(0))
  })
}

test "canceling frees the place, but only for its member and before the shift starts" {
  play(() => {
    (ann, bo) = (enrolled("ann"), enrolled("bo"))
    shift = one_place("Produce", 0, hour: 10)
    _ = ann.sign_up(shift)
    canceling = Server.bookings.cancel(ann.seen_on(shift))
    expect bo.client.send(canceling) fails e and e.kind is :not_found
    ann.client.send(canceling)

    _ = bo.sign_up(shift)
    too_late = Server.bookings.cancel(bo.seen_on(shift))
    wait(1h)
    expect bo.client.send(too_late) fails e and e.message.contains("too late to cancel")
  })
}

test "a record is hidden from other members and from squad leaders" {
  play(() => {
    (ann, other) = (enrolled("ann"), enrolled("bo", role: each(:member, :leader)))
    expect other.client.send(Server.records.of_member(ann.id)) fails e and e.kind is :not_found
  })
}

// Memory stands in for time here, since it's the same on every run.
fn cost_of_record(upcoming_count: Int) -> Int {
  canceled = List.filled(500, visit(0, 60, :canceled(0)))
  db = book_with(canceled + List.filled_by(upcoming_count, i => visit(41, 51 + i, :pending)))
  ann = access.acting(saved_state.fake_tx("ann", Moment.epoch(), 0))
  now = WallTime { day: 50, time: at(0).starts }
  sim.bytes_allocated(() => {
    expect record(db, ann, "ann", now).upcoming.size == upcoming_count
  })
}

test "a long history isn't replayed again for each upcoming shift" {
  expect cost_of_record(40) < 2 * cost_of_record(1)
}

// ## Through the page

test "each standing is shown with its date" with test_tabs {
  play(() => {
    cards: List<(Int, Text, Text, Text)> = [
      (26, "May shop", "In good standing", "due by Tue, Mar 2, which is tomorrow."),
      (28, "May shop", "Owes a makeup", "by Sun, Mar 14, which is in 13 days."),
      (41, "May shop", "Owes a makeup", "by Mon, Mar 1, which is today."),
      (60, "May not shop", "Suspended", "The deadline was Feb 10, 2027, and 2 shifts are overdue."),
    ]

    for (days_ago, verdict, title, explanation) in cards {
      tab = enrolled("m{days_ago}", days_ago: days_ago).client.open_tab("/")
      expect tab.texts(css(".verdict")) == [verdict] and tab.texts(css(".standing h2")) == [title]
      expect tab.has_text(css(".explanation"), explanation)
    }
  })
}

test "a member books a makeup, and is warned before canceling it too late" with test_tabs {
  play(() => {
    (cora, ann) = (signed_in("admin"), enrolled("ann", days_ago: 41))
    _ = post(cora, "Produce", at(5), kept: 1)
    tab = ann.client.open_tab("/")
    tab.click("Find a shift")
    tab.click("Sign up for Produce on Mar 6 at 6:00 PM")
    tab.close()
    wait(24h)

    home = ann.client.open_tab("/")
    expect home.is_visible("Makeup booked") and not home.is_visible("Find a shift")
    expect home.texts(css("#upcoming a")) == ["Produce"] and home.is_visible("Kept place")
    home.click("Cancel Produce on Mar 6 at 6:00 PM")
    expect home.has_text(css("dialog"), "canceling means suspension at once")
    home.click("Give up the place")
    expect home.is_visible("May not shop") and home.is_visible("No shifts are booked.")
  })
}

test "a member is warned before canceling, even if an unmarked shift protects them for now"
    with test_tabs {
  play(() => {
    (cora, ann) = (signed_in("admin"), enrolled("ann", days_ago: 30))
    _ = ann.sign_up(post(cora, "Dairy", at(0, hour: 10)))
    _ = ann.sign_up(post(cora, "Produce", at(20)))
    wait(24h * 14)

    home = ann.client.open_tab("/")
    home.click("Cancel Produce on Mar 21 at 6:00 PM")
    expect home.has_text(css("dialog"), "The deadline has passed")
    home.click("Give up the place")
    expect home.is_visible("May shop")
    home.close()
    _ = ann.sign_up(post(cora, "Sooner", at(19)))
    wait(24h)
    expect standing_of(ann) == :suspended(day(11))
  })
}

test "the cycles and the reasons are laid out by date" with test_tabs {
  play(() => {
    (cora, ann) = (signed_in("admin"), enrolled("ann", days_ago: 90))
    for (title, days_on) in [("Dairy", -10), ("Bulk", -80), ("Produce", -50)] {
      shift = post(cora, title, at(days_on))
      cora.send(Server.attendance.add_walk_in(shift, ann.id))
      if title == "Produce" { mark_as(cora, shift, ann, :missed) }
    }

    _ = ann.sign_up(post(cora, "Checkout", at(3)))
    tab = ann.client.open_tab("/")
    expect tab.texts(css(".cycles small")) == [
      "Dec 1 – Dec 28", "Dec 29 – Jan 25", "Jan 26 – Feb 22", "Feb 23 – Mar 22", "Mar 23 – Apr 19",
    ]
    expect tab.texts(css(".cycles b"))
      == ["Worked Dec 11", "Worked Feb 19", "Overdue", "Due now", "Still to come"]
    expect tab.texts(css(".reasons :is(time, p, strong)")) == [
      "Mar 1, 2027",
      "Signed up for Checkout on Mar 4.",
      "Makeup booked",
      "Feb 23, 2027",
      "The cycle Jan 26 – Feb 22 ended without its shift.",
      "Owes a makeup by Mar 8",
      "Feb 19, 2027",
      "Worked Dairy, which settled Dec 29 – Jan 25.",
      "In good standing",
      "Feb 9, 2027",
      "The makeup deadline of Feb 8 passed.",
      "Suspended",
      "Jan 26, 2027",
      "The cycle Dec 29 – Jan 25 ended without its shift.",
      "Owes a makeup by Feb 8",
      "Jan 10, 2027",
      "Missed Produce.",
      "Dec 11, 2026",
      "Worked Bulk, which settled Dec 1 – Dec 28.",
      "Dec 1, 2026",
      "The first four-week cycle began.",
    ]
    expect tab.has_text(css(".reasons"), "Corrected to missed by Coordinator on Mar 1.")
  })
}

test "the card asks for a shift until enough are booked, and lists them in order" with test_tabs {
  play(() => {
    (cora, ann) = (signed_in("admin"), enrolled("ann", days_ago: 41))
    expect enrolled("bo").client.open_tab("/").is_visible("Find a shift")
    _ = ann.sign_up(post(cora, "Later", at(25)))
    wait(24h * 15)

    tab = ann.client.open_tab("/")
    expect tab.has_text(css(".explanation"), "2 shifts are overdue, so another is needed.")
    expect tab.is_visible("Find a shift")
    _ = ann.sign_up(post(cora, "Sooner", at(20)))
    tab.reload()
    expect not tab.has_text(css(".explanation"), "another") and not tab.is_visible("Find a shift")
    expect tab.texts(css("#upcoming a")) == ["Sooner", "Later"]
    expect cora.send(Server.overview.everyone()).rows[0].next_shift == helpers.date(20)
  })
}

test "a member whose only shift is waiting for its mark is told their deadline" with test_tabs {
  play(() => {
    ann = enrolled("ann", days_ago: 27)
    _ = ann.sign_up(post(signed_in("admin"), "Produce", at(0, hour: 10)))
    wait(24h * 13)
    tab = ann.client.open_tab("/")
    expect tab.has_text(css(".explanation"), "Mon, Mar 15, which is tomorrow.")
    expect tab.has_text(css(".explanation"), "If it was missed, another is needed.")
    expect tab.is_visible("May shop") and tab.is_visible("Find a shift")
  })
}

test "a long record is folded, but not its overdue cycles or today's" with test_tabs {
  play(() => {
    (cora, ann, keen) = (signed_in("admin"), enrolled("ann", days_ago: 285), enrolled("keen"))
    for days_on in -284..-276 {
      shift = post(cora, "Produce", at(days_on))
      cora.send(Server.attendance.add_walk_in(shift, keen.id))
      if days_on < -282 { cora.send(Server.attendance.add_walk_in(shift, ann.id)) }
    }

    expect keen.client.open_tab("/").texts(css(".cycles small"))[0] == "Mar 1 – Mar 28"
    tab = ann.client.open_tab("/")
    expect tab.texts(css(".cycles b"))
      == List<Text>.filled(8, "Overdue") + ["Due now", "Still to come"]
    tab.click("Show 2 earlier")
    expect tab.texts(css(".cycles b"))[..2] == ["Worked May 21", "Worked May 22"]
    expect tab.count(css(".reasons li")) == 10
    tab.click("Show earlier dates")
    expect tab.count(css(".reasons li")) == 12
  })
}
