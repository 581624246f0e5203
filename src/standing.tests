// In these tests a member starts on day 0, so their cycles end on days 27, 55, 83 and so on.
import ./samples { Drawn, SmallCycle, having, visit, worked }

test "someone who never works owes a makeup after four weeks, and is suspended after six" {
  expect on(having([]), each(-5, 0, 27)) == :good(27)
  expect on(having([]), each(28, 41)) == :owes(41)
  expect on(having([]), each(42, 40_000)) == :suspended(41)
}

test "a shift settles the oldest cycle, and only that one" {
  expect on(having([worked(60)]), 59) == :suspended(41)
  expect on(having([worked(60)]), 60) == :owes(69)
  expect on(having([worked(60), worked(60)]), 60) == :good(83)
}

test "an extra shift settles the next cycle ahead of time" {
  expect on(having([worked(9), worked(3)]), 83) == :good(83)
}

test "a missed shift settles nothing, and costs nothing more" {
  expect on(having([visit(0, 5, :missed)]), 28) == :owes(41)
  expect on(having([visit(0, 5, :missed), worked(30)]), 30) == :good(55)
}

test "an excused cycle is passed over" {
  expect on(having([], excused: [1, 0]), 83) == :good(83)
  expect on(having([worked(3)], excused: [0]), 83) == :good(83)
}

test "a makeup protects its member only if it was booked by the deadline" {
  expect on(having([visit(41, 50, :pending)]), each(41, 42, 50)) == :makeup_booked(41)
  expect on(having([visit(42, 50, :pending)]), 45) == :suspended(41)
}

test "it protects them however many deadlines pass meanwhile" {
  expect on(having([visit(41, 90, :pending)]), 89) == :makeup_booked(41)
}

test "protection ends when the makeup is missed or canceled" {
  ended = having([each(visit(40, 50, :missed), visit(40, 60, :canceled(50)))])
  expect on(ended, 49) == :makeup_booked(41)
  expect on(ended, 50) == :suspended(41)
}

test "a makeup that nobody has marked protects its member for two more weeks" {
  expect on(having([visit(40, 50, :pending)]), 64) == :makeup_booked(41)
  expect on(having([visit(40, 50, :pending)]), 65) == :suspended(41)
}

test "each makeup that the co-op calls off moves the deadline" {
  first = visit(40, 50, :called_off(45))
  expect on(having([first]), 44) == :makeup_booked(41)
  expect on(having([first]), 45) == :owes(64)
  expect on(having([visit(60, 70, :called_off(66)), first]), 66) == :owes(84)
  expect on(having([visit(42, 50, :called_off(45))]), 45) == :suspended(41)
}

// ## Generated histories

// A clerk who keeps the book by hand, a day at a time, with a queue of the cycles to settle.
fn clerk(visits: [Visit], excused: [Int], last_day: Day) -> List<Standing> {
  var dues = Deque<Day>(), standings = List<Standing>()
  for cycle in 0..visits.size + 20 {
    if not excused.has(cycle) { dues.push_back(cycle * 28 + 27) }
  }

  var due = dues.pop_front() else panic("there are enough"), live_ones = Set<Int>()
  var lost = List<Visit>()
  for day in 0..=last_day {
    for i, booking in visits {
      if booking.booked_on == day { live_ones.add(i) }
      ends_on = match booking.outcome {
        :pending => booking.day + 15
        :worked | :missed => booking.day
        :canceled(when) | :called_off(when) => when
      }

      if ends_on != day { continue }
      _ = live_ones.swap_remove(i)
      if booking.outcome is :worked { due = dues.pop_front() else panic("there are enough") }
      if booking.outcome is :called_off(_) { lost.push(booking) }
    }

    var limit = due + 14
    for booking in lost.sorted_by(it => it.booked_on) {
      if booking.booked_on <= limit { limit = max(limit, booking.day + 14) }
    }

    var standing: Standing = if day <= limit { :owes(limit) } else { :suspended(limit) }
    for i in live_ones {
      if visits[i].booked_on <= limit { standing = :makeup_booked(limit) }
    }

    standings.push(if day <= due { :good(due) } else { standing })
  }

  standings
}

test "the replay agrees with a clerk on every day" (drawn: List<Drawn>, cycles: List<SmallCycle>) {
  (visits, excused) = (drawn.map(it => it.to_visit()), cycles.map(it => Int(it)))
  member = having(copy visits, excused: copy excused)
  for day, expected in clerk(visits, excused, 240) { expect on(member, day) == expected }
}

test "having worked a shift is never worse than having missed it" (
  drawn: List<Drawn>,
  last: Drawn,
) {
  others = drawn.map(it => it.to_visit())
  came = having(others + [Drawn { ..last, ending: :worked }.to_visit()])
  stayed_away = having(others + [Drawn { ..last, ending: :missed }.to_visit()])
  for day in 0..240 {
    expect on(came, day).may_shop() or not on(stayed_away, day).may_shop()
  }
}
