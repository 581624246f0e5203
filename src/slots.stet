// What coordinators are told about regulars: who is in each slot, and what posting a shift held.
import server/backend { Now, Staff }
import ../share/days { Day }
import ../share/policy { booking_days, cycle_days }
import ./account
import ./holds
import ./roster { Named }
import ./state { Fate, Regular, Slot, Span, State }

pub data LeftOut { regular: Named, day: Day, why: Fate }
pub data Report { held: Int = 0, left_out: List<LeftOut> = [] }

// How the regulars fared on some shifts that have just been posted.
pub fn report(db: State, shift_ids: [Text]) -> Report {
  var found = Report {}
  for shift_id in shift_ids {
    shift = db.known_shift(shift_id)
    for (member_id, _) in holds.regulars_of(db, shift_id) {
      fate = db.regular_dates.get((member_id, shift_id))?.fate else continue
      if fate is :held {
        found.held += 1
      } else {
        found.left_out.push(LeftOut {
          regular: roster.named(db, member_id),
          day: shift.span.day,
          why: fate,
        })
      }
    }
  }

  found
}

pub type Posting = posted | called_off | missing
pub data SlotDate { key day: Day, posting: Posting }

pub data ListedSlot {
  title: Text,
  next: Span,
  regulars: List<Named>,  // The longest regular is first.
  dates: List<SlotDate>,  // These are the ones in the next eight weeks.
}

// Every slot that has a regular, in the order that they next come round.
export query list(_: Staff, db: State, now: Now) -> List<ListedSlot> {
  var by_slot = Map<Slot, List<(Text, Regular)>>()
  for (id, regular) in db.regulars.all().to_list().sorted_by(row => row.1.seniority) {
    by_slot.get_or_insert(regular.slot(), []).push((id, regular))
  }

  today = db.wall_time(now).day
  by_slot
    .map((_, regulars) => listed(db, regulars, today))
    .sorted_by(it => (it.next.day, it.next.starts, it.title[..]))
}

fn listed(db: State, regulars: [(Text, Regular)], today: Day) -> ListedSlot {
  (_, earliest) = regulars.min_by(row => row.1.first.day) else panic("a slot has a regular")
  first = earliest.first
  next_day = max(first.day, today + (first.day - today).floor_mod(cycle_days))
  var dates = List<SlotDate>()
  for day in next_day..today + booking_days + 1 by cycle_days {
    dates.push(SlotDate { day, posting: posting_on(db, regulars, day) })
  }

  ListedSlot {
    title: earliest.title,
    next: Span { ..first, day: next_day },
    regulars: regulars.map(row => roster.named(db, row.0)),
    dates,
  }
}

fn posting_on(db: State, regulars: [(Text, Regular)], day: Int) -> Posting {
  ids = regulars.flat_map(((id, regular)) => holds.shifts_on(db, id, regular, day))
  if ids.is_empty() { return :missing }
  if ids.any(id => db.shifts.get(id)?.called_off_on is none) { :posted } else { :called_off }
}
