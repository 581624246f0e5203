// Compares the server with a plain model of the rules for regular shifts, on generated steps. Every
// shift is on March 3 or a multiple of four weeks on, and has no kept place.
import calls
import server/scenarios
import ./account { signed_in }
import ./excuses
import ./helpers { Member, at, change_shift, crew, day, enrolled, go_to, goes_through, places_left }
import ./main { play }
import ./people
import ./shifts { Details }

with scenarios

type Who = Int where 0 <= it <= 2
type Round = Int where 0 <= it <= 3
type Pick = Int where 0 <= it <= 7  // It wraps round the shifts that there are.
type Room = Int where 1 <= it <= 3
type Job = produce | dairy

type Step =
  | post(Round, Job, Room)
  | rename(Pick, Job)
  | resize(Pick, Room)
  | call_off(Pick)
  | sign_up(Who, Pick)
  | cancel(Who, Pick)
  | switch(Who, Pick, Pick)
  | make_regular(Who, Pick)
  | skip(Who, Pick)
  | end(Who)
  | leave_and_return(Who)
  | excuse(Who, Round)
  | two_weeks_pass

type Steps = List<Step> where it.size <= 24

data Posted {
  id: Text,
  day: Int,
  job: Job,
  room: Int,
  is_off: Bool = false,
  booked: List<Who> = [],
  held: List<Who> = [],
  gave_up: List<Who> = [],         // They skipped or canceled it.
  decided: List<(Who, Job)> = [],  // It has been one of their dates, for this job.
}

data Habit { who: Who, job: Job, day: Int }

// All its shifts are at the same time of day. The longest regular is first.
data Model {
  today: Int = 0,
  shifts: List<Posted> = [],
  habits: List<Habit> = [],
  excused: List<(Who, Int)> = [],
}

fn Model.is_to_come(self, at: Int) -> Bool { not @shifts[at].is_off and @shifts[at].day >= @today }

fn Model.has_room(self, at: Int) -> Bool {
  @shifts[at].booked.size + @shifts[at].held.size < @shifts[at].room
}

fn Model.is_elsewhere(self, who: Who, at: Int) -> Bool {
  @shifts.any(it => {
    it.id != @shifts[at].id
      and it.day == @shifts[at].day
      and not it.is_off
      and (it.booked + it.held).has(who)
  })
}

// Holds whatever matches, and then books whatever is due.
fn Model.settle(edit self) {
  for at in 0..@shifts.size {
    for habit in copy @habits {
      (who, shift) = (habit.who, copy @shifts[at])
      if shift.job != habit.job or shift.day < max(habit.day, @today) { continue }
      if shift.decided.any(it => it.0 == who) { continue }

      @shifts[at].decided.push((who, habit.job))
      gave_up = @shifts.any(it => {
        is_in_slot = it.job == habit.job or it.decided.has((who, habit.job))
        it.day == shift.day and is_in_slot and it.gave_up.has(who) and not it.booked.has(who)
      })

      is_free = not shift.booked.has(who) and not @is_elsewhere(who, at)
      if @is_to_come(at) and is_free and not gave_up and @has_room(at) {
        @shifts[at].held.push(who)
      }
    }

    if @shifts[at].day - 14 > @today { continue }
    for who in replace(edit @shifts[at].held, []) {
      if @is_to_come(at) and not @excused.has((who, @shifts[at].day / 28)) {
        @shifts[at].booked.push(who)
      }
    }
  }
}

fn Model.end(edit self, who: Who) {
  @habits.retain(it => it.who != who)
  for edit shift in @shifts {
    if shift.held.has(who) { shift.decided.retain(it => it.0 != who) }
    shift.held.retain(it => it != who)
  }
}

fn Model.sign_up(edit self, who: Who, at: Int) -> Bool {
  may = @is_to_come(at)
    and @shifts[at].day - @today <= 56
    and not @shifts[at].booked.has(who)
    and not @is_elsewhere(who, at)
    and (@shifts[at].held.has(who) or @has_room(at))
  if not may { return false }
  @shifts[at].held.retain(it => it != who)
  @shifts[at].booked.push(who)
  true
}

fn Model.cancel(edit self, who: Who, at: Int) -> Bool {
  if not @is_to_come(at) or not @shifts[at].booked.has(who) { return false }
  @shifts[at].booked.retain(it => it != who)
  @shifts[at].gave_up.push(who)
  true
}

// Takes a step in both. A coordinator acts for each member, since their sessions would run out.
fn take_step(edit model: Model, ids: [Text], step: Step) {
  (cora, count) = (signed_in("admin"), max(model.shifts.size, 1))
  members = ids.map(id => Member { client: cora, id })
  match step {
    :post(round, job, room) => if 2 + 28 * round >= model.today {
      on = 2 + 28 * round
      posted =
        cora.send(Server.shifts.post(Details { title: job.name, places: room, kept: 0 }, at(on)))
      model.shifts.push(Posted { id: posted.ids[0], day: on, job, room })

      // No regular goes without a place unless the coordinator is told.
      expect posted.regulars.held + posted.regulars.left_out.size
        == model.habits.count(it => it.job == job and it.day <= on)
    }
    :rename(pick, job) => {
      change_shift(model.shifts[pick % count].id, it => { it.title = job.name.upper_ascii() })
      model.shifts[pick % count].job = job
    }
    :resize(pick, room) => {
      edit shift = model.shifts[pick % count]
      fits = shift.booked.size + shift.held.size <= room
      expect goes_through(() => change_shift(shift.id, it => { it.places = room })) == fits
      if fits { shift.room = room }
    }
    :call_off(pick) => {
      cora.send(Server.shifts.call_off(model.shifts[pick % count].id))
      model.shifts[pick % count].is_off = true
    }
    :sign_up(who, pick) => {
      may = model.sign_up(who, pick % count)
      expect goes_through(() => { _ = members[who].sign_up(model.shifts[pick % count].id) }) == may
    }
    :switch(who, from, to) => {
      var switched = copy model
      if switched.cancel(who, from % count) {
        (from_id, to_id) = (model.shifts[from % count].id, model.shifts[to % count].id)
        may = from_id != to_id and switched.sign_up(who, to % count)
        expect goes_through(() => { _ = members[who].switch(from_id, to_id) }) == may
        if may { model = switched }
      }
    }
    :cancel(who, pick) => if model.cancel(who, pick % count) {
      members[who].cancel(model.shifts[pick % count].id)
    }
    :make_regular(who, pick) => {
      shift = copy model.shifts[pick % count]
      may = model.is_to_come(pick % count)
        and shift.booked.has(who)
        and model.habits.all(it => it.who != who)
        and model.habits.count(it => it.job == shift.job) < shift.room
      expect goes_through(() => members[who].make_regular(shift.id)) == may
      if may {
        model.habits.push(Habit { who, job: shift.job, day: shift.day })
      }
    }
    :skip(who, pick) => {
      edit shift = model.shifts[pick % count]
      is_done = goes_through(() => members[who].skip(shift.id))
      if shift.held.has(who) {
        expect is_done
        shift.held.retain(it => it != who)
        shift.gave_up.push(who)
      }
    }
    :end(who) => if model.habits.any(it => it.who == who) {
      members[who].end_regular()
      model.end(who)
    }
    :leave_and_return(who) => {
      for is_disabled in [true, false] {
        cora.send(Server.people.set_disabled(ids[who], is_disabled))
      }

      model.end(who)
      for at in 0..model.shifts.size { _ = model.cancel(who, at) }
    }
    :excuse(who, round) => if not model.excused.has((who, round)) {
      cora.send(Server.excuses.grant(ids[who], day(28 * round), "Away"))
      model.excused.push((who, round))
    }
    :two_weeks_pass => {
      model.today += 14
      go_to(model.today)
    }
  }

  scenarios.wait(3s)
  model.settle()
}

// Two of the three are regulars before the generated steps begin, which few runs would reach.
const opening: List<Step> = [
  :post(0, :produce, 3), :post(1, :produce, 2), :post(2, :produce, 2), :post(1, :dairy, 2),
  :sign_up(0, 0), :sign_up(1, 0), :sign_up(2, 0), :make_regular(1, 0), :make_regular(0, 0),
]

test "the server agrees with a plain model of who is held and booked" (steps: Steps) {
  set_time_limit(2m)
  play(() => {
    names = ["ann", "bo", "cy"]
    ids = names.map(name => enrolled(name).id)
    var model = Model {}
    for step in opening { take_step(edit model, ids, step) }
    for step in steps {
      take_step(edit model, ids, step)
      for shift in model.shifts {
        expect crew(shift.id).sorted() == shift.booked.sorted().map(who => Text(names[who]))
        expect places_left(shift.id).0 == shift.room - shift.booked.size - shift.held.size
      }

      cora = signed_in("admin")
      for who, id in ids {
        dates = Member { client: cora, id }.record().regular?.dates else []
        expect dates.filter(it => it.fate is :held).map(it => it.shift.id).sorted()
          == model.shifts
            .filter(it => not it.is_off and it.held.any(other => other == who))
            .map(it => it.id)
      }
    }
  })
}
