// These tests break each rule on purpose. The mutations never do, so nothing else would notice if a
// rule were weakened or removed. Each names the rule that it expects to break, since another might
// refuse the same edit.
import time
import server/private_rows { Private }
import server/saved_state
import ./samples { produce_on }
import ./state { Booking, Excuse, Marking, Membership, Plan, Regular, RegularDate, Shift, Switch }

// It's noon on day 100.
const now = Moment.epoch() + 24h * 100 + 12h

// A morning shift that Lee leads, with two open places and one that's kept.
fn shift_on(day: Int, hour: time.Hour = 9) -> Shift {
  produce_on(day, hour: hour, places: 3, kept: 1, leader_id: "lee")
}

fn booking(member_id: Str, shift_id: Str = "next", place: Place = :open) -> Booking {
  Booking { member_id, shift_id, place, booked_on: 100 }
}

// A booking for yesterday's shift, with a mark by each of these people.
fn marked(member_id: Str, by_ids: [Str]) -> Booking {
  marks = by_ids.map(by_id => Marking { mark: :worked, by_id, on: 100 })
  Booking { ..booking(member_id, "past", :walk_in), marks }
}

fn excuse(member_id: Str) -> Excuse {
  Excuse { by_id: "cora", on: 100, reason: Private(member_id, "Ill") }
}

fn sample_state() -> State {
  var db = State {}
  for (id, started) in [
    ("bo", 90), ("near", 60), ("far", 70), ("cora", 95), ("lee", 95), ("cy", 95), ("ann", 95),
  ] {
    db.memberships.put(id, Membership { number: 101, started })
  }

  db.memberships.put("gone", Membership { number: 101, started: 59, has_left: true })
  for days_on in [56, 57] {
    db.shifts.put("in-{days_on}-days", Shift {
      ..shift_on(100 + days_on),
      plan: Plan { ..shift_on(0).plan, kept: 0 },
    })
  }

  db.shifts.put("past", shift_on(99))
  db.shifts.put("next", shift_on(101))
  db.shifts.put("off", Shift { ..shift_on(102), called_off_on: 98 })
  db.shifts.put("begun", shift_on(100))
  db.shifts.put("rained-off", Shift { ..shift_on(97), called_off_on: 96 })
  db.shifts.put("demoted", Shift {
    ..shift_on(98),
    plan: Plan { ..shift_on(98).plan, leader_id: "dee" },
  })

  db.bookings.put("ann-next", booking("ann"))
  db.bookings.put("ann-begun", booking("ann", "begun"))
  db.bookings.put("ann-off", booking("ann", "off"))
  db.bookings.put("ann-past", marked("ann", ["lee"]))
  db.bookings.put("bo-past", Booking { ..booking("bo", "past"), booked_on: 95, canceled_on: 96 })
  db
}

fn is_allowed(user_id: Str, make_edit: fn(edit State)) -> Bool {
  broken_by(user_id, make_edit) is none
}

fn broken_by(user_id: Str, make_edit: fn(edit State)) -> Text? {
  broken_from(sample_state(), user_id, make_edit)
}

// The first rule that this person would break by this edit. Cora is the coordinator, and Lee and
// Max are squad leaders.
fn broken_from(before: State, user_id: Str, make_edit: fn(edit State)) -> Text? {
  role: Role = match user_id {
    "cora" => :coordinator
    "lee" | "max" => :leader
    else => :member
  }

  var after = copy before, tx = saved_state.fake_tx(user_id, now, role.rank())
  make_edit(edit after)
  saved_state.run_rules(before, after, edit tx)
  tx.broken_rule.map(error => Text(error.text()))
}

fn change_booking(edit db: State, id: Str, change: fn(edit Booking)) {
  expect db.bookings.update(id, change)
}

fn call_off(edit db: State, id: Str, day: Int, by_id: Text? = "cora") {
  expect db.shifts.update(id, shift => {
    shift.called_off_on = day
    shift.called_off_by = by_id
  })
}

test "only a coordinator changes a name, or sets someone else's" {
  rule = "only a coordinator changes a name, or sets someone else's"
  expect is_allowed(each("ann", "cora"), db => db.names.put("ann", "Ann"))
  expect broken_by("bo", db => db.names.put("ann", "Ann")) == rule

  var named = sample_state()
  named.names.put("ann", "Ann")
  expect broken_from(named, "cora", db => db.names.put("ann", "Bo")) is none
  expect broken_from(named, "ann", db => db.names.put("ann", "Bo")) == rule
}

test "only a coordinator changes the settings, a membership, an excuse or a shift" {
  rule = "only a coordinator changes the settings, a membership, an excuse or a shift"
  expect is_allowed("cora", db => db.coop.zone = "Asia/Tokyo")
  expect broken_by("ann", db => db.coop.zone = "Asia/Tokyo") == rule

  membership = Membership { number: 101, started: 0 }
  expect is_allowed("cora", db => db.memberships.put("ann", membership))
  expect broken_by("ann", db => db.memberships.put("ann", membership)) == rule

  expect is_allowed("cora", db => db.excuses.put(("bo", 0), excuse("bo")))
  expect broken_by("lee", db => db.excuses.put(("bo", 0), excuse("bo"))) == rule

  expect is_allowed("cora", db => db.shifts.put("new", shift_on(105)))
  expect broken_by("lee", db => db.shifts.put("new", shift_on(105))) == rule
}

test "nobody excuses their own cycle, or moves their own start date" {
  rule = "nobody excuses their own cycle, or moves their own start date"
  expect broken_by("cora", db => db.excuses.put(("cora", 0), excuse("cora"))) == rule
  expect broken_by("cora", db => db.memberships.put("cora", Membership {
    number: 101,
    started: 99,
  })) == rule

  expect broken_by("cora", db => db.memberships.remove("cora")) == rule

  var outside = sample_state()
  outside.memberships.remove("cora")
  joining = Membership { number: 101, started: each(99, 100, 101) }
  expect broken_from(outside, "cora", db => db.memberships.put("cora", joining))
    == if joining.started > 100 { some(rule) } else { none }
}

test "an excuse is signed, and its reason is private to its member" {
  wrong =
    each(excuse("cy"), Excuse { ..excuse("bo"), by_id: "dev" }, Excuse { ..excuse("bo"), on: 99 })
  expect broken_by("cora", db => db.excuses.put(("bo", 0), wrong))
    == "an excuse is signed, and its reason is private to its member"
}

test "a membership is never erased, or moved while a cycle is excused" {
  rule = "a membership is never erased, or moved while a cycle is excused"
  var db = sample_state()
  db.excuses.put(("bo", 0), excuse("bo"))
  moved = Membership { number: 101, started: 80 }
  expect broken_from(db, "cora", it => it.memberships.put("cy", moved)) is none
  expect broken_from(db, "cora", it => it.memberships.put("bo", moved)) == rule
  expect broken_from(db, "cora", it => it.memberships.remove("cy")) == rule
}

// Ann worked on day 99, and has a shift on day 100 that hasn't been marked.
test "a start date never moves forward past a shift that its member worked" {
  (old_start, new_start) = (each(98..=101), each(98..=101))
  var db = sample_state()
  db.memberships.put("ann", Membership { number: 101, started: old_start })
  moved = Membership { number: 101, started: new_start }
  rule = "a start date never moves forward past a shift that its member worked"
  expect broken_from(db, "cora", it => it.memberships.put("ann", moved))
    == if old_start <= 99 and 99 < new_start { rule } else { none }
}

test "a shift is never moved, erased or put back on" {
  rule = "a shift is never moved, erased or put back on"
  expect is_allowed("cora", db => call_off(edit db, "next", 100))
  expect broken_by("cora", db => db.shifts.put("next", shift_on(102))) == rule
  expect broken_by("cora", db => db.shifts.remove("next")) == rule
  expect broken_by("cora", db => db.shifts.put("off", shift_on(102))) == rule
  expect broken_by("cora", db => call_off(edit db, "off", 98)) == rule
}

test "a call-off is signed and dated today, and is of a shift that nobody worked" {
  rule = "a call-off is signed and dated today, and is of a shift that nobody worked"
  expect is_allowed("cora", db => call_off(edit db, each("next", "begun"), 100))
  expect broken_by("cora", db => call_off(edit db, "next", each(99, 101))) == rule
  expect broken_by("cora", db => call_off(edit db, "next", 100, by_id: each(none, some("dev"))))
    == rule
  expect broken_by("cora", db => call_off(edit db, "past", 100)) == rule
  expect broken_by("cora", db => db.shifts.put("new", Shift { ..shift_on(105), called_off_on: 90 }))
    == rule

  expect broken_by("cora", db => {
    db.bookings.put("2", Booking { ..marked("bo", ["cora"]), shift_id: "begun" })
    call_off(edit db, "begun", 100)
  }) == rule
}

test "a call-off goes by each booking's latest mark, even if an early release canceled it too" {
  (mark, canceled_on) = (each(state.Mark.worked, state.Mark.missed), each(none, some(99)))
  var db = sample_state()
  change_booking(edit db, "ann-past", it => {
    it.marks.push(Marking { mark, by_id: "lee", on: 100 })
    it.canceled_on = canceled_on
  })

  expect broken_from(db, "cora", it => call_off(edit it, "past", 100))
    == if mark is :worked {
      "a call-off is signed and dated today, and is of a shift that nobody worked"
    } else {
      none
    }
}

test "a call-off never moves the deadline of the coordinator who made it" {
  var db = sample_state()
  db.memberships.put("cora", Membership { number: 101, started: 60 })
  db.bookings.put("cora-next", booking("cora"))
  expect broken_from(db, "cora", it => call_off(edit it, "next", 100)) is none

  // A signed call-off can't break this by itself, so the same change gets her the time another way.
  expect broken_from(db, "cora", it => {
    call_off(edit it, "next", 100)
    it.bookings.put("2", booking("cora", "off"))
  }) == "a call-off never moves the deadline of the coordinator who made it"
}

test "a booking is never backdated, moved or erased" {
  rule = "a booking is never backdated, moved or erased"
  expect broken_by("bo", db => db.bookings.put("2", Booking { ..booking("bo"), booked_on: 99 }))
    == rule

  expect broken_by("ann", db => db.bookings.put("ann-next", booking("ann", "off"))) == rule
  expect broken_by("cora", db => db.bookings.remove("ann-next")) == rule
  expect broken_by("cora", db => db.bookings.put("ann-next", booking("bo"))) == rule
  expect broken_by("cora", db => change_booking(edit db, "ann-next", it => { it.booked_on = 99 }))
    == rule
  expect broken_by("cora", db => change_booking(edit db, "ann-next", it => { it.place = :walk_in }))
    == rule
  expect broken_by("cora", db => change_booking(edit db, "bo-past", it => {
    it.canceled_on = none
  })) == rule
}

const own_bookings =
  "only its member or a coordinator signs up or cancels, unless the app books a date that's due"

test "only its member or a coordinator signs up or cancels" {
  rule = own_bookings
  expect is_allowed(each("bo", "cora"), db => db.bookings.put("2", booking("bo")))
  expect broken_by(each("ann", "lee", ""), db => db.bookings.put("2", booking("bo"))) == rule

  canceled = Booking { ..booking("ann"), canceled_on: 100 }
  expect is_allowed(each("ann", "cora"), db => db.bookings.put("ann-next", canceled))
  expect broken_by(each("bo", "lee", ""), db => db.bookings.put("ann-next", canceled)) == rule
}

test "a place is only booked in the eight weeks before a shift that's still on" {
  expect is_allowed("bo", db => db.bookings.put("2", booking("bo", "in-56-days")))
  too_late_or_early = booking("bo", each("begun", "past", "off", "in-57-days", "no-such-shift"))
  expect broken_by("cora", db => db.bookings.put("2", too_late_or_early))
    == "a place is only booked in the eight weeks before a shift that's still on"
}

test "a walk-in is added as having worked" {
  rule = "a walk-in is added as having worked"
  expect broken_by("bo", db => db.bookings.put("2", booking("bo", each("next", "past"), :walk_in)))
    == rule
  var absent = marked("bo", ["lee"])
  absent.marks[0].mark = :missed
  expect broken_by("lee", db => db.bookings.put("2", absent)) == rule
}

test "only a current member gets a booking" {
  outsider = each("gone", "never-enrolled")
  for added in [booking(outsider), marked(outsider, ["cora"])] {
    expect broken_by("cora", db => db.bookings.put("2", added))
      == "only a current member gets a booking"
  }
}

test "a cancellation is dated today, and is of a shift that's still to come" {
  (id, day) = each(("ann-next", 99), ("ann-next", 101), ("ann-begun", 100), ("ann-off", 100))
  expect broken_by("cora", db => change_booking(edit db, id, it => { it.canceled_on = day }))
    == "a cancellation is dated today, and is of a shift that's still to come"
}

test "a booking is never both canceled and marked" {
  marks = marked("bo", ["lee"]).marks
  expect broken_by("lee", db => change_booking(edit db, "bo-past", it => { it.marks = marks }))
    == "a booking is never both canceled and marked"
}

const no_overlap = "nobody is on two shifts that overlap, unless they missed one"

// Ann's shifts are from 9 to 11. She worked day 99's, is booked on day 101's, and day 102's is off.
test "nobody is on two shifts that overlap" {
  (day, hour) = (each(99, 101, 102, 103), each(7, 8, 9, 10, 11))
  var db = sample_state()
  db.shifts.put("other", shift_on(day, hour: hour))
  added = if day < 100 { marked("ann", ["cora"]) } else { booking("ann") }
  expect broken_from(db, "cora", it => it.bookings.put("2", Booking { ..added, shift_id: "other" }))
    == if day <= 101 and 7 < hour < 11 { no_overlap } else { none }
}

test "a shift that was missed or canceled leaves its time free, until it's corrected" {
  var db = sample_state()
  db.shifts.put("other", shift_on(99))
  change_booking(edit db, "ann-past", it => { it.marks[0].mark = :missed })
  for name in ["bo", "ann"] {
    walk_in = Booking { ..marked(name, ["cora"]), shift_id: "other" }
    expect broken_from(db, "cora", it => it.bookings.put(name, walk_in)) is none
    db.bookings.put(name, walk_in)
  }

  correction = Marking { mark: :worked, by_id: "cora", on: 100 }
  expect broken_from(db, "cora", after => {
    change_booking(edit after, "ann-past", it => it.marks.push(correction))
  }) == no_overlap
}

test "no shift is overbooked" {
  rule = "no shift is overbooked"
  expect broken_by("cora", db => {
    for name in ["bo", "cy"] { db.bookings.put(name, booking(name)) }
  }) == rule

  expect broken_by("cora", db => {
    _ = db.shifts.update("next", shift => { shift.plan.kept = 3 })
  }) == rule
}

test "a kept place only goes to a member whose turn it is" {
  name = each("bo", "near", "far")
  taking = booking(name, "next", :kept)
  expect broken_by("cora", db => db.bookings.put("2", taking))
    == if name == "near" { none } else { "a kept place only goes to a member whose turn it is" }
}

test "a kept place today can't be left for someone in place of a later one" {
  var db = sample_state()
  db.shifts.put("tonight", shift_on(100, hour: 18))
  expect broken_from(db, "far", it => it.bookings.put("2", booking("far", "tonight", :kept)))
    is none
  expect broken_from(db, "far", it => it.bookings.put("2", booking("far", "next", :kept)))
    == "a kept place only goes to a member whose turn it is"
}

test "it isn't the turn of a suspended member who already has a kept place" {
  var db = sample_state()
  db.memberships.put("di", Membership { number: 101, started: 0 })
  for day in 105..110 { db.shifts.put("day-{day}", shift_on(day)) }
  place = each(Place.open, Place.kept)
  db.bookings.put("1", booking("di", "next", place))
  expect broken_from(db, "cora", it => it.bookings.put("2", booking("di", "day-105", :kept)))
    == if place is :open { none } else { "a kept place only goes to a member whose turn it is" }
}

// It's Near's turn for either place, but they only owe one shift.
test "kept places are given out one at a time" {
  var db = sample_state()
  db.shifts.put("later", shift_on(105))
  expect broken_from(db, "near", after => {
    for id in ["next", "later"] { after.bookings.put(id, booking("near", id, :kept)) }
  }) == "kept places are given out one at a time"
}

test "nobody marks their own attendance" {
  rule = "nobody marks their own attendance"
  marker = each("lee", "cora")
  expect is_allowed(marker, db => db.bookings.put("2", marked("bo", [marker])))
  expect broken_by(marker, db => db.bookings.put("2", marked(marker, [marker]))) == rule
}

test "only a shift's leader or a coordinator marks it, once it has started" {
  rule = "only a shift's leader or a coordinator marks it, once it has started"
  other = each("max", "cy")
  expect broken_by(other, db => db.bookings.put("2", marked("bo", [other]))) == rule
  early = Booking { ..marked("bo", ["cora"]), shift_id: "next" }
  expect broken_by("cora", db => db.bookings.put("2", early)) == rule
  for (marker, shift_id) in [("cora", "rained-off"), ("dee", "demoted")] {
    walk_in = Booking { ..marked("bo", [marker]), shift_id }
    expect broken_by(marker, db => db.bookings.put("2", walk_in)) == rule
  }
}

test "a mark is signed, and never erased" {
  rule = "a mark is signed, and never erased"
  expect is_allowed("cora", db => db.bookings.put("ann-past", marked("ann", ["lee", "cora"])))
  expect broken_by("cora", db => db.bookings.put("ann-past", marked("ann", ["lee", "lee"]))) == rule
  expect broken_by("cora", db => db.bookings.put("ann-past", marked("ann", ["cora"]))) == rule
  expect broken_by("cora", db => db.bookings.put("ann-past", marked("ann", []))) == rule
  expect broken_by("cora", db => db.bookings.put("ann-past", marked("ann", ["max", "cora"])))
    == rule
  backdated = Marking { mark: :missed, by_id: "cora", on: 99 }
  expect broken_by(
    "cora",
    db => change_booking(edit db, "ann-past", it => it.marks.push(backdated)),
  ) == rule
}

// ## Switches

fn switched(from_id: Str, taken: Booking) -> Booking {
  Booking { ..taken, switch: Switch { from_id } }
}

// Each owes one shift, so it's nobody's turn until they give up the one that they have.
test "for a switch, it has to be the member's turn with the old place given up" {
  name = each("bo", "near", "far")
  var db = sample_state()
  db.bookings.put("1", booking(name, "in-56-days"))
  expect broken_from(db, name, it => {
    it.cancel("1", 100)
    it.bookings.put("2", switched("1", booking(name, "next", :kept)))
  }) == if name == "near" { none } else { "a kept place only goes to a member whose turn it is" }
}

test "a switch gives up its member's place on another shift, in the same change" {
  rule = "a switch gives up its member's place on another shift, in the same change"
  far = booking("ann", "in-56-days")
  expect broken_by("ann", db => db.bookings.put("later", switched("ann-next", far))) == rule

  (added, expected) = each<(Booking, Text?)>(
    (switched("ann-next", far), none),
    (switched("no-such-booking", far), some(rule)),
    (switched("ann-next", booking("ann", "next")), some(rule)),
    (switched("ann-next", booking("bo", "in-56-days")), some(rule)),
    (switched("bo-past", booking("bo", "in-56-days")), some(rule)),
  )
  expect broken_by("cora", db => {
    db.cancel("ann-next", 100)
    db.bookings.put("later", added)
  }) == expected
}

// Di's deadlines are this day and four weeks on, and day 156 is eight weeks after day 100.
test "a switch puts no booking off to over eight weeks after a deadline that it was made by" {
  rule = "a switch puts no booking off to over eight weeks after a deadline that it was made by"
  (deadline, booked_on, old_day) = (each(99, 100), each(99, 100), each(155, 156))
  var db = sample_state()
  db.memberships.put("di", Membership { number: 101, started: deadline - 41 })
  db.shifts.put("old", shift_on(old_day))
  db.bookings.put("1", Booking { ..booking("di", "old"), booked_on })
  expect broken_from(db, "di", it => {
    it.cancel("1", 100)
    it.bookings.put("2", switched("1", booking("di", "in-56-days")))
  }) == if (deadline, booked_on, old_day) == (99, 99, 155) { rule } else { none }
}

test "the day that a booking counts from is never changed" {
  backdated = switched("ann-off", booking("ann"))
  expect broken_by("cora", db => db.bookings.put("ann-next", backdated))
    == "a booking is never backdated, moved or erased"
}

// Di's deadline was day 91.
test "a switch never moves its member's deadline, or changes whether they may shop" {
  rule = "a switch never moves its member's deadline, or changes whether they may shop"
  var db = sample_state()
  db.memberships.put("di", Membership { number: 101, started: 50 })
  db.bookings.put("1", Booking { ..booking("di"), booked_on: 91 })
  db.shifts.put("later", shift_on(105))

  // A switch can't do either by itself, so the same change suspends her or lifts that another way.
  expect broken_from(db, "di", it => {
    it.cancel("1", 100)
    it.bookings.put("2", switched("1", Booking { ..booking("di", "later"), canceled_on: 100 }))
  }) == rule

  change_booking(edit db, "1", it => { it.booked_on = 100 })
  expect broken_from(db, "cora", it => {
    it.cancel("1", 100)
    it.bookings.put("2", switched("1", booking("di", "in-56-days")))
    it.excuses.put(("di", 0), excuse("di"))
  }) == rule
}

// ## Regular shifts

fn regular(seniority: Int = 1) -> Regular {
  Regular { title: "Produce", first: shift_on(101).span, seniority }
}

test "only its member or a coordinator starts or ends a regular shift, and nobody edits one" {
  rule = "only its member or a coordinator starts or ends a regular shift, and nobody edits one"
  (user, expected) = each(("ann", none), ("cora", none), ("lee", some(rule)), ("", some(rule)))
  var db = sample_state()
  expect broken_from(db, user, it => it.regulars.put("ann", regular())) == expected
  db.regulars.put("ann", regular())
  expect broken_from(db, user, it => it.regulars.remove("ann")) == expected
  expect broken_from(db, user, it => it.regulars.put("ann", regular(seniority: 0))) == rule
}

test "only a current member has a regular shift" {
  rule = "only a current member has a regular shift"
  expect broken_by("cora", db => db.regulars.put(each("gone", "never-enrolled"), regular())) == rule

  var db = sample_state()
  db.regulars.put("ann", regular())
  left = Membership { number: 101, started: 95, has_left: true }
  expect broken_from(db, "cora", it => it.memberships.put("ann", left)) == rule
}

fn date(fate: state.Fate = :held) -> RegularDate { RegularDate { job: "produce", fate, due: now } }

// Ann and Bo are regulars, and each has a place held on day 129's shift, which has no others open.
fn with_holds() -> State {
  var db = sample_state()
  db.shifts.put("again", shift_on(129))
  for name in ["ann", "bo"] {
    db.regulars.put(name, regular())
    db.regular_dates.put((name, "again"), date())
  }

  db
}

const anns_date: (Text, Text) = ("ann", "again")

test "held places count toward overbooking" {
  (rule, db) = ("no shift is overbooked", with_holds())
  expect broken_from(db, "cy", it => it.bookings.put("2", booking("cy", "again"))) == rule
  expect broken_from(db, "cora", it => {
    _ = it.shifts.update("again", shift => { shift.plan.kept = 2 })
  }) == rule

  var open = with_holds()
  open.regular_dates.remove(("bo", "again"))
  expect broken_from(open, "cora", it => it.regular_dates.put(("bo", "again"), date())) is none
  open.bookings.put("2", booking("cy", "again"))
  expect broken_from(open, "cora", it => it.regular_dates.put(("bo", "again"), date())) == rule
}

test "a place is only held for a regular, on a matching shift that's still to come" {
  rule = "a place is only held for a regular, on a matching shift that's still to come"
  var db = with_holds()
  db.shifts.put("later", shift_on(157))
  expect broken_from(db, "cora", it => it.regular_dates.put(("ann", "later"), date())) is none
  expect broken_from(db, "cora", it => it.regular_dates.put(("cy", "later"), date())) == rule

  db.regulars.put("ann", Regular { ..regular(), first: shift_on(157).span })
  expect broken_from(db, "cora", it => it.regular_dates.put(("ann", "later"), date())) is none

  db.regulars.put("ann", Regular { ..regular(), first: shift_on(129).span })
  db.shifts.put(
    "later",
    each(
      shift_on(101),
      shift_on(143),
      shift_on(157, hour: 10),
      Shift { ..shift_on(157), plan: Plan { ..shift_on(157).plan, title: "Dairy" } },
      Shift { ..shift_on(157), called_off_on: 99 },
    ),
  )
  expect broken_from(db, "cora", it => it.regular_dates.put(("ann", "later"), date())) == rule
}

const no_reason = "a held place is only freed for a reason"

test "only its member or a coordinator skips a held date, or frees it by ending the regular shift" {
  db = with_holds()
  (user, expected) =
    each(("ann", none), ("cora", none), ("bo", some(no_reason)), ("", some(no_reason)))
  expect broken_from(db, user, it => it.regular_dates.put(anns_date, date(:skipped))) == expected
  expect broken_from(db, user, it => it.regular_dates.remove(anns_date)) == no_reason
  expect broken_from(db, each("ann", "cora"), it => {
    it.regulars.remove("ann")
    it.regular_dates.remove(anns_date)
  }) is none
}

test "a held date is only marked as booked once its member has the place" {
  db = with_holds()
  fate = each(state.Fate.booked, :canceled, :called_off, :full, :busy, :excused, :too_late)
  expect broken_from(db, each("cora", ""), it => it.regular_dates.put(anns_date, date(fate)))
    == no_reason

  name = each("ann", "cy")
  expect broken_from(db, "cora", it => {
    it.regular_dates.put(anns_date, date(:booked))
    it.bookings.put("2", booking(name, "again"))
  }) == if name == "ann" { none } else { no_reason }
}

test "a date that isn't held is never held again" {
  rule = "a date that isn't held is never held again"
  var db = with_holds()
  db.regular_dates.put(anns_date, date(each(:booked, :skipped, :canceled, :full, :busy)))
  expect broken_from(db, "cora", it => it.regular_dates.put(anns_date, date())) == rule
  expect broken_from(db, "cora", it => it.regular_dates.remove(anns_date)) == rule
}

// Ann started on day 95, so days 114 and 115 are in her first cycle.
test "the app books a held date, or frees it for an excuse, at most two weeks ahead" {
  (user, day, is_excused) = (each("", "lee"), each(114, 115), each(false, true))
  var db = with_holds()
  db.shifts.put("again", shift_on(day))
  if is_excused { db.excuses.put(("ann", 0), excuse("ann")) }
  is_due = user == "" and day == 114

  expect broken_from(db, user, it => {
    it.regular_dates.put(anns_date, date(:booked))
    it.bookings.put("2", booking("ann", "again"))
  }) == if is_due and not is_excused { none } else { own_bookings }

  expect broken_from(db, user, it => it.regular_dates.put(anns_date, date(:excused)))
    == if is_due and is_excused { none } else { no_reason }
}
