import ./samples { Drawn, SmallCycle, SmallDay, having, visit, worked }

fn entry(day: Day, events: List<Event>, became: Standing? = none) -> Entry {
  Entry { day, events, became }
}

test "the cycles say which shift settled each, whatever order the shifts were saved in" {
  member = having([worked(70), worked(10)], excused: [1])
  expect cycles(member, 115).map(cycle => cycle.progress)
    == [:settled(10), :excused, :settled(70), :overdue, :current, :ahead]
  expect cycles(member, 115).map(cycle => cycle.last_day) == [27, 55, 83, 111, 139, 167]
}

test "the reasons go from a missed shift to a suspension and back" {
  member = having([visit(2, 20, :missed), visit(40, 50, :canceled(44)), visit(45, 47, :worked)])
  expect entries(member, 48).reversed() == [
    entry(0, [:started]),
    entry(2, [:booked(0)]),
    entry(20, [:missed(0)]),
    entry(28, [:ended_unsettled(0)], became: :owes(41)),
    entry(40, [:booked(1)], became: :makeup_booked(41)),
    entry(42, [:deadline_passed(41)]),
    entry(44, [:canceled(1)], became: :suspended(41)),
    entry(45, [:booked(2)]),
    entry(47, [:worked(2, 0)], became: :good(55)),
  ]
}

test "a switch is one reason, on its own day, though the new booking counts from earlier" {
  member =
    having([visit(40, 60, :canceled(44)), visit(40, 50, :canceled(45)), visit(40, 45, :worked)])
  switches = [
    Switched { on: 44, given_up: 0, taken: 1 },
    Switched { on: 45, given_up: 1, taken: 2 },
  ]
  expect entries(member, 48, switches).reversed()[2..] == [
    entry(40, [:booked(0)], became: :makeup_booked(41)),
    entry(42, [:deadline_passed(41)]),
    entry(44, [:switched(0, 1)]),
    entry(45, [:switched(1, 2), :worked(2, 0)], became: :good(55)),
  ]
}

test "someone who hasn't started has no history yet" {
  expect entries(having([]), -3).is_empty()
  expect cycles(having([]), -3).map(cycle => cycle.progress) == [:ahead, :ahead]
}

test "the reasons always add up to the standing" (
  drawn: List<Drawn>,
  excused: List<SmallCycle>,
  today: SmallDay,
) {
  member = having(drawn.map(it => it.to_visit()), excused: excused.map(it => Int(it)))
  (now, all) = (standing.on(member, today), cycles(member, today))
  expect all.count(cycle => cycle.progress is :settled(_)) == member.shifts_worked(today)
  expect all.any(cycle => cycle.progress is :overdue) == (now is not :good(_))

  reasons = entries(member, today)
  expect reasons.all(it => not it.events.is_empty())
  match reasons.filter_map(it => it.became).first() {
    none | some(:good(_)) => expect now is :good(_)
    some(latest) => expect now == latest
  }
}
