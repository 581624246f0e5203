import calls
import sim
import test_tabs { css }
import server/saved_state
import server/scenarios { kill, start, wait }
import ./account { signed_in }
import ./helpers { at, day, enrolled, mark_as, post, set_zone }
import ./main { play }
import ./samples { book_with, visit }

with scenarios

test "a member falls behind, is protected by a makeup, and works it, across a restart" {
  play(() => {
    (cora, ann) = (signed_in("admin"), enrolled("ann", days_ago: 27))
    expect ann.record().standing == :good(day(0))
    wait(24h)
    expect ann.record().standing == :owes(day(14))

    makeup = post(cora, "Produce", at(20, hour: 8))
    _ = ann.sign_up(makeup)
    wait(24h * 19)
    kill()
    start([])
    expect ann.record().standing == :makeup_booked(day(14))
    mark_as(cora, makeup, ann, :worked)
    expect ann.record().standing == :good(day(28))
  })
}

test "correcting an old mark gives the standing and reasons of one that was always right" {
  play(() => {
    (cora, ann, bo) =
      (signed_in("admin"), enrolled("ann", days_ago: 20), enrolled("bo", days_ago: 20))
    shift = post(cora, "Produce", at(0, hour: 10))
    _ = (ann.sign_up(shift), bo.sign_up(shift))
    wait(2h)
    right = each(state.Mark.worked, state.Mark.missed)
    mark_as(cora, shift, ann, right)
    mark_as(cora, shift, bo, if right is :worked { :missed } else { :worked })

    wait(24h * 25)
    expect ann.record().standing.may_shop() != bo.record().standing.may_shop()
    mark_as(cora, shift, bo, right)
    (always_right, corrected) = (ann.record(), bo.record())
    expect corrected.standing == if right is :worked { :good(day(35)) } else { :suspended(day(21)) }
    expect (corrected.standing, corrected.cycles, corrected.entries)
      == (always_right.standing, always_right.cycles, always_right.entries)
  })
}

test "a deadline ends at the co-op's midnight" {
  play(() => {
    ann = enrolled("ann", days_ago: 41)
    set_zone("America/Denver")
    wait(21h + 50m)
    expect ann.record().standing == :owes(day(0))
    wait(10m)
    expect ann.record().standing == :suspended(day(0))
  })
}

test "a record is hidden from other members and from squad leaders" {
  play(() => {
    (ann, other) = (enrolled("ann"), enrolled("bo", role: each(:member, :leader)))
    expect other.client.send(Server.records.of_member(ann.id)) fails e and e.kind is :not_found
  })
}

// Memory stands in for time here, since it's the same on every run.
fn cost_of_record(upcoming_count: Int) -> Int {
  canceled = List.filled(500, visit(0, 60, :canceled(0)))
  db = book_with(canceled + List.filled_by(upcoming_count, i => visit(41, 51 + i, :pending)))
  ann = access.acting(saved_state.fake_tx("ann", Moment.epoch(), 0))
  now = WallTime { day: 50, time: at(0).starts }
  sim.bytes_allocated(() => {
    expect record(db, ann, "ann", now).upcoming.size == upcoming_count
  })
}

test "a long history isn't replayed again for each upcoming shift" {
  expect cost_of_record(40) < 2 * cost_of_record(1)
}

// ## Through the page

test "the cycles and the reasons are laid out by date" with test_tabs {
  play(() => {
    (cora, ann) = (signed_in("admin"), enrolled("ann", days_ago: 90))
    for (title, days_on) in [("Dairy", -10), ("Bulk", -80), ("Produce", -50)] {
      shift = post(cora, title, at(days_on))
      cora.send(Server.attendance.add_walk_in(shift, ann.id))
      if title == "Produce" { mark_as(cora, shift, ann, :missed) }
    }

    _ = ann.sign_up(post(cora, "Checkout", at(3)))
    tab = ann.client.open_tab("/")
    expect tab.texts(css(".cycles small")) == [
      "Dec 1 – Dec 28", "Dec 29 – Jan 25", "Jan 26 – Feb 22", "Feb 23 – Mar 22", "Mar 23 – Apr 19",
    ]
    expect tab.texts(css(".cycles b"))
      == ["Worked Dec 11", "Worked Feb 19", "Overdue", "Due now", "Still to come"]
    expect tab.texts(css(".reasons :is(time, p, strong)")) == [
      "Mar 1, 2027",
      "Signed up for Checkout on Mar 4.",
      "Makeup booked",
      "Feb 23, 2027",
      "The cycle Jan 26 – Feb 22 ended without its shift.",
      "Owes a makeup by Mar 8",
      "Feb 19, 2027",
      "Worked Dairy, which settled Dec 29 – Jan 25.",
      "In good standing",
      "Feb 9, 2027",
      "The makeup deadline of Feb 8 passed.",
      "Suspended",
      "Jan 26, 2027",
      "The cycle Dec 29 – Jan 25 ended without its shift.",
      "Owes a makeup by Feb 8",
      "Jan 10, 2027",
      "Missed Produce.",
      "Dec 11, 2026",
      "Worked Bulk, which settled Dec 1 – Dec 28.",
      "Dec 1, 2026",
      "The first four-week cycle began.",
    ]
    expect tab.has_text(css(".reasons"), "Corrected to missed by Coordinator on Mar 1.")
  })
}

test "a long record is folded, but not its overdue cycles or today's" with test_tabs {
  play(() => {
    (cora, ann, keen) = (signed_in("admin"), enrolled("ann", days_ago: 285), enrolled("keen"))
    for days_on in -284..-276 {
      shift = post(cora, "Produce", at(days_on))
      cora.send(Server.attendance.add_walk_in(shift, keen.id))
      if days_on < -282 { cora.send(Server.attendance.add_walk_in(shift, ann.id)) }
    }

    expect keen.client.open_tab("/").texts(css(".cycles small"))[0] == "Mar 1 – Mar 28"
    tab = ann.client.open_tab("/")
    expect tab.texts(css(".cycles b"))
      == List<Text>.filled(8, "Overdue") + ["Due now", "Still to come"]
    tab.click("Show 2 earlier")
    expect tab.texts(css(".cycles b"))[..2] == ["Worked May 21", "Worked May 22"]
    expect tab.count(css(".reasons li")) == 10
    tab.click("Show earlier dates")
    expect tab.count(css(".reasons li")) == 12
  })
}
