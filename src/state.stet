// What the server saves. Rows stay in memory, and each change is synced to a log on disk before
// the reply is sent. The rules that every change has to follow are at the end.
import time
import unicode
import server/members
import server/private_rows { Private }
import server/saved_state
import server/store
import ../share/days { Day }
import ../share/policy { cycle_days }
import ./clock { WallTime }
import ./places
import ./roles { Role }
import ./rules

// A form shows the message that follows each `where`.
pub type UserName = Text
  where not it.is_blank() and it.char_count() <= 100, "Enter a name of up to 100 characters."

pub type Title = Text
  where not it.is_blank() and it.char_count() <= 60, "Enter a name of up to 60 characters."

pub data Coop { name: Title = "Our Food Co-op", zone: Text = "UTC" }

// Having an account isn't enough to shop or to work. A coordinator has to enroll its owner.
pub data Membership {
  number: Int,  // It tells apart two members who have the same name.
  started: Day,
  has_left: Bool = false,
}

pub type Reason = Text
  where not it.is_blank() and it.char_count() <= 200, "Give a reason of up to 200 characters."

// The reason is often medical, so only `access.reason_for` can read it.
pub data Excuse { by_id: Text, on: Day, reason: Private<Reason> }

pub type Notes = Text where it.char_count() <= 500, "Keep this to 500 characters."
pub type PlaceCount = Int where 1 <= it <= 200, "Choose from 1 to 200 places."
pub type KeptCount = Int where 0 <= it <= 200, "Keep from 0 to 200 places."

// When one shift is, by the co-op's wall clock.
pub data Span { day: Day, starts: time.TimeOfDay, ends: time.TimeOfDay }

pub fn Span.has_started(self, now: WallTime) -> Bool {
  claim result == (@day < now.day or (@day == now.day and @starts <= now.time))

  (@day, @starts) <= (now.day, now.time)
}

// The part of a shift that can be edited. Of its `places`, `kept` are for members who are behind.
pub data Plan { title: Title, notes: Notes, leader_id: Text?, places: PlaceCount, kept: KeptCount }
  where kept <= places

pub data Shift {
  span: Span,
  plan: Plan,
  called_off_on: Day? = none,
  called_off_by: Text? = none,  // This is none for a call-off from before it was recorded.
}

// This is the name that it was first saved under.
pub Shift is store.Row { span as "slot" }

pub data ShiftIndexes { day: store.Index<Int> }

pub ShiftIndexes is store.Indexes<Text, Shift> {
  fn add_keys(edit self, _id: Text, shift: Shift) { @day.add(shift.span.day) }
}

// A walk-in worked without having signed up, and takes up no place.
pub type Place = open | kept | walk_in

pub type Mark = worked | missed
pub data Marking { mark: Mark, by_id: Text, on: Day }

// How a booking took the place of another, which was canceled in the same change. To a standing,
// it was made when that one was, which the replay works out.
pub data Switch { from_id: Text }

pub Switch is store.Row { removed = ["counts_from"] }

// A canceled booking stays, since it may explain a past standing.
pub data Booking {
  member_id: Text,
  shift_id: Text,
  place: Place,
  booked_on: Day,
  canceled_on: Day? = none,
  marks: List<Marking> = [],  // Each corrects the one before it.
  switch: Switch? = none,
}

pub fn Booking.mark(self) -> Mark? { @marks.last()?.mark }

// All but `member` and `worked` leave out the bookings that were canceled. An early release could
// save one that's both canceled and worked, and it still counts.
pub data BookingIndexes {
  member: store.Index<Text>,
  worked: store.Index<Text>,        // by shift
  seat: store.Index<(Text, Text)>,  // by shift and member
  crew: store.Index<Text>,          // by shift
  unmarked: store.Index<Text>,      // by shift
  open: store.Index<Text>,          // by shift
  kept: store.Index<Text>,          // by shift
}

pub BookingIndexes is store.Indexes<Text, Booking> {
  fn add_keys(edit self, _id: Text, booking: Booking) {
    @member.add(booking.member_id)
    if booking.marks.last()?.mark == :worked { @worked.add(booking.shift_id) }
    if booking.canceled_on is not none { return }

    @seat.add_unique((booking.shift_id, booking.member_id))
    @crew.add(booking.shift_id)
    if booking.marks.is_empty() { @unmarked.add(booking.shift_id) }
    if booking.place is :open { @open.add(booking.shift_id) }
    if booking.place is :kept { @kept.add(booking.shift_id) }
  }
}

// A slot comes round every four weeks, and has its regulars. Its shifts share these: the job's name
// without its capitals, the day of the four weeks, and the start time.
pub type Slot = (Text, Int, time.TimeOfDay)

fn slot_of(title: Str, span: Span) -> Slot {
  (unicode.name_key(title), span.day.floor_mod(cycle_days), span.starts)
}

pub fn Shift.slot(self) -> Slot { slot_of(@plan.title, @span) }

// A member's regular shift, with the name and time of the shift that it was made from.
pub data Regular {
  title: Title,
  first: Span,
  seniority: Int,  // It's lowest for whoever has been the slot's regular longest.
}

pub fn Regular.slot(self) -> Slot { slot_of(@title, @first) }

pub fn Regular.job(self) -> Text { unicode.name_key(@title) }

// Whether this is the time of their first shift, or a multiple of four weeks on.
pub fn Regular.falls_on(self, span: Span) -> Bool {
  span.starts == @first.starts
    and span.day >= @first.day
    and (span.day - @first.day) % cycle_days == 0
}

pub fn Regular.matches(self, shift: Shift) -> Bool {
  spec days_on = shift.span.day - @first.day

  claim result
    == (days_on >= 0
      and days_on % 28 == 0
      and shift.span.starts == @first.starts
      and unicode.name_key(shift.plan.title) == unicode.name_key(@title))

  @falls_on(shift.span) and unicode.name_key(shift.plan.title) == @job()
}

pub data RegularIndexes { slot: store.Index<Slot> }

pub RegularIndexes is store.Indexes<Text, Regular> {
  fn add_keys(edit self, _member_id: Text, regular: Regular) { @slot.add(regular.slot()) }
}

// What became of one shift for one of its regulars. Only `held` takes up a place, or ever changes.
pub type Fate =
  | held
  | booked
  | skipped
  | canceled
  | called_off
  | full      // It was passed over, since no open place was left.
  | busy      // It was passed over, since they were on another shift then.
  | excused   // It was freed when it fell due, since its cycle was excused.
  | too_late  // The shift had started before the app could book it.

pub data RegularDate {
  job: Text,  // This is the regular shift's, which the shift may not go on having.
  fate: Fate,
  due: Moment,  // When the app books it, if it's still held then.
}

// These have only the dates that are held.
pub data RegularDateIndexes {
  held_on: store.Index<Text>,   // by shift
  held_for: store.Index<Text>,  // by member
  due: store.Due,
}

pub RegularDateIndexes is store.Indexes<(Text, Text), RegularDate> {
  fn add_keys(edit self, key: (Text, Text), date: RegularDate) {
    if date.fate is not :held { return }
    @held_on.add(key.1)
    @held_for.add(key.0)
    @due.add(date.due)
  }
}

pub type State {
  pub coop: Coop = Coop {},

  // By account id. Show these to others, and not email addresses.
  pub names: store.Table<Text, UserName> = store.Table(),
  pub memberships: store.Table<Text, Membership> = store.Table(),  // by account id
  pub excuses: store.Table<(Text, Int), Excuse> = store.Table(),   // by member and cycle
  pub shifts: store.Table<Text, Shift, store.InMemory, ShiftIndexes> = store.Table(),
  pub bookings: store.Table<Text, Booking, store.InMemory, BookingIndexes> = store.Table(),
  pub regulars: store.Table<Text, Regular, store.InMemory, RegularIndexes> = store.Table(),

  // By member and shift.
  pub regular_dates: store.Table<(Text, Text), RegularDate, store.InMemory, RegularDateIndexes> =
    store.Table(),
}

pub State is store.Tables

pub fn State.wall_time(self, now: Moment) -> WallTime { clock.wall_time(@coop.zone, now) }

// For an id that came from another row. `access.shift` is for one that a caller sent.
pub fn State.known_shift(self, id: Str) -> Shift {
  @shifts.get(id) else panic("a shift is never erased")
}

pub fn State.shift_of(self, booking: Booking) -> Shift { @known_shift(booking.shift_id) }

// The member's booking on this shift and its id, unless they've canceled.
pub fn State.seat(self, shift_id: Str, member_id: Str) -> (Text, Booking)? {
  claim every id: Text {
    if @bookings.row(id) is some(booking)
        and (booking.shift_id, booking.member_id, booking.canceled_on)
          == (shift_id, member_id, none) {
      identical(result, some((id, booking)))
    }
  }

  @bookings.find(it => it.seat, (shift_id, member_id))
}

pub type Obstacle = canceled | called_off | started

// Why this booking can't be given up, whether by canceling it, by switching or by leaving the
// co-op.
pub fn State.obstacle_to_canceling(self, booking: Booking, now: WallTime) -> Obstacle? {
  if booking.canceled_on is not none { return :canceled }

  shift = @shift_of(booking)
  if shift.called_off_on is not none { return :called_off }

  // A marked shift has started, even if the co-op's clock has gone back since.
  if shift.span.has_started(now) or not booking.marks.is_empty() { :started } else { none }
}

pub fn State.cancel(edit self, booking_id: Str, today: Day) {
  // It frees no place on any other shift.
  claim every shift_id: Text {
    every place: Place {
      (old self).bookings.row(booking_id)?.shift_id == shift_id
        or places.taken(self, shift_id, place) == places.taken(old self, shift_id, place)
    }
  }

  booking = @bookings.get(booking_id) else return
  @bookings.put(booking_id, Booking { ..booking, canceled_on: today })
}

// The book as it would be with this booking given up. It shares its rows, so it's cheap to make.
pub fn State.without(self, booking_id: Str, today: Day) -> State {
  var rest = copy self
  rest.cancel(booking_id, today)
  rest
}

// Whether a place on this shift is held for the member, who is a regular. That isn't a booking, and
// protects nobody from suspension.
pub fn State.holds(self, shift_id: Str, member_id: Str) -> Bool {
  @regular_dates.get((member_id, shift_id))?.fate == :held
}

// Whether this day is in one of the member's cycles that's excused.
pub fn State.is_excused(self, member_id: Str, day: Day) -> Bool {
  claim result
    == (@memberships.row(member_id) is some(membership) and any cycle: Int {
      cycle >= 0
        and @excuses.has((member_id, cycle))
        and 0 <= day - membership.started - 28 * cycle < 28
    })

  started = @memberships.get(member_id)?.started else return false
  started <= day and @excuses.has((member_id, (day - started) / cycle_days))
}

pub const database = saved_state.Database<State>.new()

// Users sign in with an email address that they've shown is theirs. Their session is in a cookie.
pub const store_options: saved_state.Options = saved_state.Options {
  members: members.Options {
    token_transport: :cookie,
    names: :confirmed_emails,
    // So that a coordinator who leaves can be removed by another.
    top_role: Role.coordinator.rank(),
  },
}

pub State is saved_state.Stored {
  keeps_members = true
  keeps_jobs = true
  staff_role = Role.coordinator.rank()  // The lowest rank for an export that takes `Staff`.

  // This runs after every change, whichever mutation, job or sign-up made it. If a rule is broken,
  // nothing is saved. Each with a `proved require` line is also proved of every mutation.
  fn rules(before: State, after: State, edit tx: saved_state.Tx) {
    // A new table won't compile until it's listed here, as a reminder to give it a rule.
    State {
      coop: _,
      names: _,
      memberships: _,
      excuses: _,
      shifts: _,
      bookings: _,
      regulars: _,
      regular_dates: _,
    } = after

    // ## The office

    tx.guard_rule(
      "only a coordinator changes a name, or sets someone else's",
      rules.names_are_protected(before, after, tx),
    )

    kept_office = tx.keeps_rule(
      "only a coordinator changes the settings, a membership, an excuse or a shift",
      rules.coordinators_run_the_office(before, after, tx),
    )
    proved require kept_office

    kept_no_favors = tx.keeps_rule(
      "nobody excuses their own cycle, or moves their own start date",
      rules.others_grant_the_favors(before, after, tx),
    )
    proved require kept_no_favors

    kept_excuses = tx.keeps_rule(
      "an excuse is signed, and its reason is private to its member",
      rules.excuses_are_signed(before, after, tx),
    )
    proved require kept_excuses

    kept_cycles = tx.keeps_rule(
      "a membership is never erased, or moved while a cycle is excused",
      rules.cycles_stay(before, after),
    )
    proved require kept_cycles

    kept_work = tx.keeps_rule(
      "a start date never moves forward past a shift that its member worked",
      rules.starts_pass_no_work(before, after),
    )
    proved require kept_work

    // ## Shifts and call-offs

    kept_shifts = tx.keeps_rule(
      "a shift is never moved, erased or put back on",
      rules.shifts_stay(before, after),
    )
    proved require kept_shifts

    kept_call_offs = tx.keeps_rule(
      "a call-off is signed and dated today, and is of a shift that nobody worked",
      rules.call_offs_are_fair(before, after, tx),
    )
    proved require kept_call_offs

    kept_own_deadline = tx.keeps_rule(
      "a call-off never moves the deadline of the coordinator who made it",
      rules.call_offs_are_no_favor(before, after, tx),
    )
    proved require kept_own_deadline

    // ## Bookings

    kept_dates = tx.keeps_rule(
      "a booking is never backdated, moved or erased",
      rules.bookings_stay(before, after, tx),
    )
    proved require kept_dates

    kept_own_bookings = tx.keeps_rule(
      "only its member or a coordinator signs up or cancels, unless the app books a date that's due",
      rules.members_book_for_themselves(before, after, tx),
    )
    proved require kept_own_bookings

    kept_sign_ups = tx.keeps_rule(
      "a place is only booked in the eight weeks before a shift that's still on",
      rules.sign_ups_are_in_time(before, after, tx),
    )
    proved require kept_sign_ups

    kept_walk_ins =
      tx.keeps_rule("a walk-in is added as having worked", rules.walk_ins_worked(before, after))
    proved require kept_walk_ins

    kept_to_members = tx.keeps_rule(
      "only a current member gets a booking",
      rules.bookings_go_to_members(before, after),
    )
    proved require kept_to_members

    // ## Switches

    kept_one_place = tx.keeps_rule(
      "a switch gives up its member's place on another shift, in the same change",
      rules.switches_give_up_a_place(before, after),
    )
    proved require kept_one_place

    kept_within_limit = tx.keeps_rule(
      "a switch puts no booking off to over eight weeks after a deadline that it was made by",
      rules.switches_stay_within_the_limit(before, after, tx),
    )
    proved require kept_within_limit

    kept_shopping = tx.keeps_rule(
      "a switch never moves its member's deadline, or changes whether they may shop",
      rules.switches_keep_the_right_to_shop(before, after, tx),
    )
    proved require kept_shopping

    // ## Cancellations

    kept_cancellations = tx.keeps_rule(
      "a cancellation is dated today, and is of a shift that's still to come",
      rules.cancellations_are_in_time(before, after, tx),
    )
    proved require kept_cancellations

    kept_canceled_unmarked = tx.keeps_rule(
      "a booking is never both canceled and marked",
      rules.canceled_bookings_are_unmarked(before, after),
    )
    proved require kept_canceled_unmarked

    // ## Overlaps and kept places

    kept_apart = tx.keeps_rule(
      "nobody is on two shifts that overlap, unless they missed one",
      rules.shifts_are_apart(before, after),
    )
    proved require kept_apart

    kept_turns = tx.keeps_rule(
      "a kept place only goes to a member whose turn it is",
      rules.kept_places_go_in_turn(before, after, tx),
    )
    proved require kept_turns

    kept_one_by_one = tx.keeps_rule(
      "kept places are given out one at a time",
      rules.kept_places_go_one_by_one(before, after),
    )
    proved require kept_one_by_one

    // ## Marks

    kept_not_own = tx.keeps_rule(
      "nobody marks their own attendance",
      rules.others_make_the_marks(before, after, tx),
    )
    proved require kept_not_own

    kept_markers = tx.keeps_rule(
      "only a shift's leader or a coordinator marks it, once it has started",
      rules.leaders_make_the_marks(before, after, tx),
    )
    proved require kept_markers

    kept_marks =
      tx.keeps_rule("a mark is signed, and never erased", rules.marks_stay(before, after, tx))
    proved require kept_marks

    // ## Regular shifts

    kept_own_regulars = tx.keeps_rule(
      "only its member or a coordinator starts or ends a regular shift, and nobody edits one",
      rules.members_choose_their_regular_shifts(before, after, tx),
    )
    proved require kept_own_regulars

    kept_regulars_current = tx.keeps_rule(
      "only a current member has a regular shift",
      rules.regulars_are_members(before, after),
    )
    proved require kept_regulars_current

    kept_holds = tx.keeps_rule(
      "a place is only held for a regular, on a matching shift that's still to come",
      rules.holds_go_to_regulars(before, after, tx),
    )
    proved require kept_holds

    kept_held = tx.keeps_rule(
      "a held place is only freed for a reason",
      rules.holds_are_freed_for_a_reason(before, after, tx),
    )
    proved require kept_held

    kept_decided = tx.keeps_rule(
      "a date that isn't held is never held again",
      rules.decided_dates_stay(before, after),
    )
    proved require kept_decided
  }

  // A new release also tests this on the rows that it starts with.
  fn invariants(before: State, after: State, edit checks: saved_state.Checks) {
    kept_places = checks.keeps_rule("no shift is overbooked", rules.places_suffice(before, after))
    proved require kept_places
  }
}
