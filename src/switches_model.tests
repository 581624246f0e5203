// Tries switches on generated steps, against the words of NOTES.md. There's no server, so that many
// weeks can pass quickly, but each change still has to pass `State.rules`.
import calls { Seen }
import error
import server/backend { Tx }
import server/private_rows { Private }
import server/saved_state
import ./bookings { Stake }
import ./replay
import ./roles { Role }
import ./samples { produce_on }
import ./standing { Standing }
import ./state { Excuse, Mark, Marking, Membership, Place, State }
import ./switches

type Who = good | behind | nearer | suspended
type Wait = Int where 0 <= it <= 60
type Pick = Int where 0 <= it <= 5  // It wraps round the member's bookings.
type Gap = Int where 1 <= it <= 20
type Cycle = Int where 0 <= it <= 2

type Step =
  | sign_up(Who, Wait)
  | switch(Who, Pick, Wait)
  | cancel(Who, Pick)
  | call_off(Who, Pick)
  | mark(Who, Pick, Mark)
  | excuse_or_take_back(Who, Cycle)
  | days_pass(Gap)

type Steps = List<Step> where it.size <= 30

const first_day = 200

// It's 09:00, and each day has an evening shift with one place, which is kept on every tenth. Its
// id is its day.
data Book { db: State = State {}, today: Int = first_day }

fn Book.new() -> Book {
  var book = Book {}
  for (who, days_ago) in [(Who.good, 0), (:behind, 35), (:nearer, 40), (:suspended, 60)] {
    book.db.memberships.put(who.name, Membership { number: 101, started: first_day - days_ago })
  }

  book.pass(0)
  book
}

fn Book.pass(edit self, days: Int) {
  @today += days
  for day in @today..=@today + 60 {
    if @db.shifts.has("{day}") { continue }
    @db.shifts.put("{day}", produce_on(day, kept: Int(day % 10 == 0)))
  }
}

// Makes a change for a member as the store would. It's none, and nothing is saved, if it's refused.
fn Book.change(
  edit self,
  who: Who,
  make: fn(edit State, edit Tx) -> Place fails calls.CallError | error.Error,
) -> Place? {
  // A fake's ids come from its time, so each booking needs a moment of its own.
  now = Moment.epoch() + 24h * @today + 9h + 1s * @db.bookings.size()
  var after = copy @db, tx = saved_state.fake_tx(who.name, now, Role.member.rank())
  place = make(edit after, edit tx) catch calls.CallError(e) {
    expect e.kind is :invalid
    return none
  }

  saved_state.run_rules(@db, after, edit tx)
  expect tx.broken_rule is none
  @db = after
  place
}

fn Book.sign_up(edit self, who: Who, wait: Int) -> Place? {
  shift_id = "{@today + wait}"
  @change(who, (db, tx) => bookings.sign_up(edit db, edit tx, shift_id, who.name))
}

fn Book.cancel(edit self, who: Who, booking_id: Str) -> Bool {
  seen = Seen.of(Stake { booking_id, risk: :suspension })
  @change(who, (db, tx) => {
    bookings.cancel(edit db, edit tx, seen)
    :open
  }) is not none
}

fn Book.switch(edit self, who: Who, booking_id: Str, wait: Int) -> Place? {
  shift_id = "{@today + wait}"
  @change(who, (db, tx) => switches.switch(edit db, edit tx, booking_id, shift_id))
}

fn Book.standing(self, who: Who, day: Int) -> Standing {
  standing.on(replay.history_of(@db, who.name), day)
}

fn Book.pick(self, who: Who, pick: Int) -> Text? {
  booked = replay.bookings_of(@db, who.name).filter(row => row.1.canceled_on is none)
  booked.get(pick % max(booked.size, 1))?.0
}

fn Book.shift_ids(self, who: Who) -> List<Text> {
  booked = replay.bookings_of(@db, who.name).filter(row => row.1.canceled_on is none)
  booked.map(row => row.1.shift_id).sorted()
}

// The day that this booking was made, or else the first of those that it was switched from.
fn Book.first_made(self, booking_id: Str) -> Int {
  booking = @db.bookings.get(booking_id) else panic("it's never erased")
  if booking.switch is some(made) { @first_made(made.from_id) } else { booking.booked_on }
}

// The deadlines of the member's cycles that are neither settled nor excused, for two years.
fn Book.deadlines(self, who: Who) -> List<Int> {
  started = @db.memberships.get(who.name)?.started else panic("they're all members")
  rows = replay.bookings_of(@db, who.name).sorted_by(row => @first_made(row.0))
  var found = List<Int>()
  for cycle in 0..26 {
    if @db.excuses.has((who.name, cycle)) { continue }
    var deadline = started + 28 * cycle + 41
    for (id, booking) in rows {
      shift = @db.shift_of(booking)
      is_lost = booking.canceled_on is none and shift.called_off_on is not none
      if is_lost and @first_made(id) <= deadline { deadline = max(deadline, shift.span.day + 14) }
    }

    found.push(deadline)
  }

  found[rows.count(row => row.1.mark() == :worked)..].list()
}

fn Book.check_switch(edit self, who: Who, booking_id: Str, wait: Int) {
  before = copy self
  old_shift_id = @db.bookings.get(booking_id)?.shift_id else panic("it was picked")
  is_too_far = @db.shifts.get(old_shift_id) is some(old_shift)
    and @today + wait > old_shift.span.day
    and @deadlines(who).filter(it => @first_made(booking_id) <= it).min() is some(deadline)
    and @today + wait > deadline + 56

  // It gives what canceling and signing up would, or else changes nothing.
  var by_hand = copy self
  expected = if by_hand.cancel(who, booking_id) { by_hand.sign_up(who, wait) } else { none }
  is_refused = expected is none or is_too_far or old_shift_id == "{@today + wait}"
  expect @switch(who, booking_id, wait) == if is_refused { none } else { expected }
  expect @shift_ids(who) == if is_refused { before.shift_ids(who) } else { by_hand.shift_ids(who) }

  // It changes nobody's standing, today or in the past.
  for member in Who.all {
    for day in first_day..=@today {
      expect @standing(member, day) == before.standing(member, day)
    }
  }
}

fn Book.take_step(edit self, step: Step) {
  match step {
    :sign_up(who, wait) => _ = @sign_up(who, wait)
    :switch(who, pick, wait) => if @pick(who, pick) is some(id) { @check_switch(who, id, wait) }
    :cancel(who, pick) => if @pick(who, pick) is some(id) { _ = @cancel(who, id) }
    :call_off(who, pick) => {
      booking = @db.bookings.get(@pick(who, pick) else return) else return
      var shift = @db.shift_of(booking)
      if shift.called_off_on is not none or not booking.marks.is_empty() { return }
      shift.called_off_on = @today
      @db.shifts.put(booking.shift_id, shift)
    }
    :mark(who, pick, mark) => {
      id = @pick(who, pick) else return
      var booking = @db.bookings.get(id) else return
      shift = @db.shift_of(booking)
      if shift.called_off_on is not none or shift.span.day >= @today { return }
      booking.marks.push(Marking { mark, by_id: "lee", on: @today })
      @db.bookings.put(id, booking)
    }
    :excuse_or_take_back(who, cycle) => if @db.excuses.has((who.name, cycle)) {
      @db.excuses.remove((who.name, cycle))
    } else {
      excuse = Excuse { by_id: "cora", on: @today, reason: Private(who.name, "Away") }
      @db.excuses.put((who.name, cycle), excuse)
    }
    :days_pass(days) => @pass(days)
  }
}

test "a switch is a cancellation and a sign-up, except that a makeup stays in time" (
  waits: [Wait; 4],
  steps: Steps,
) {
  var book = Book()
  for i, who in Who.all { _ = book.sign_up(who, waits[i]) }
  for step in steps {
    book.take_step(step)
    for who in Who.all {
      (:owes(deadline) | :makeup_booked(deadline) | :suspended(deadline)) =
        book.standing(who, book.today) else continue
      has_makeup = replay.bookings_of(book.db, who.name).any(((id, booking)) => {
        shift = book.db.shift_of(booking)
        (booking.canceled_on, shift.called_off_on) == (none, none)
          and booking.marks.is_empty()
          and book.today <= shift.span.day + 14
          and book.first_made(id) <= deadline
      })

      expect (book.standing(who, book.today) is :makeup_booked(_)) == has_makeup
    }
  }
}

// Far shifts are the ones that matter here, so each is drawn by how far it's short of the last.
type Short = Int where 0 <= it <= 30
type Moves = List<(Gap, Short)> where it.size <= 8

// Moving the start date stands for anything that can move a deadline afterwards.
test "however a booking was switched, it meets every deadline that the first one would have" (
  who: Who,
  moves: Moves,
) {
  var book = Book()
  expect book.sign_up(who, 55) == :open
  for (days, short) in moves {
    book.pass(days)
    id = book.pick(who, 0) else panic("they always have one")
    if book.db.bookings.get(id) is some(it) and book.db.shift_of(it).span.day < book.today { break }

    book.check_switch(who, id, 56 - short)
    for deadline in first_day - 2..book.today {
      var corrected = copy book
      corrected.db.memberships.put(who.name, Membership { number: 101, started: deadline - 41 })
      expect corrected.standing(who, book.today).may_shop() == (first_day <= deadline)
    }
  }
}

// Her deadline is day 206. With no switching, she could book day 262 then, and go unmarked for two
// weeks more.
test "however a member switches, they can't shop for longer than one booking would let them" (
  moves: List<(Gap, Wait)>,
) {
  var book = Book()
  expect book.sign_up(:behind, 55) == :open
  for (days, wait) in moves + [(20, 45), (20, 45), (20, 45), (20, 45)] {
    book.pass(days)
    _ = book.switch(:behind, book.pick(:behind, 0) else panic("she always has one"), wait)
    expect book.today <= 262 + 14 or not book.standing(:behind, book.today).may_shop()
  }
}
