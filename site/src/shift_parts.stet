// The pieces of a shift that several screens show.
import icons { Icon }
import locale
import ../../share/days { Day }
import ../../src/places { Places }
import ../../src/schedule { Heading }
import ../../src/state { Span }

pub fn hours(span: Span) -> Text { "{locale.time(span.starts)} – {locale.time(span.ends)}" }

// Tells a shift from all the others, for a button's label.
pub fn full_name(shift: Heading) -> Text {
  "{shift.title} on {days.brief(shift.span.day)} at {locale.time(shift.span.starts)}"
}

// A leaf from a desk calendar.
pub view DateTile(day: Day, is_today: Bool = false) {
  <time class="date-tile" class.today={is_today} datetime="{days.to_date(day)}">
    <small>
      {if is_today { "Today" } else { days.weekday(day).first_bytes(3) }}
    </small>
    <b>"{days.to_date(day).day}"</b>
    <small>{days.month(day).first_bytes(3)}</small>
  </time>
}

pub view TimeAndLeader(shift: Heading) {
  <p class="facts">
    <span><Icon name={icons.clock}/>{hours(shift.span)}</span>
    <span><Icon name={icons.clipboard_list}/>{shift.leader else "No leader yet"}</span>
  </p>
}

// A dot for each place, which is filled once it's taken, and the same in words.
pub view PlaceDots(places: Places) {
  <div class="places">
    <div class="dots" aria-hidden="true">
      for i in 0..places.open key i { <i class.free={i >= places.open - places.open_left}></i> }
      for i in 0..places.kept key i {
        <i class="kept" class.free={i >= places.kept - places.kept_left}></i>
      }
    </div>
    <small>{places_left(places)}</small>
  </div>
}

fn places_left(places: Places) -> Text {
  match (places.open_left, places.kept_left) {
    (0, 0) => "Full"
    (open, 0) => "{open} open"
    (0, kept) => "{kept} kept for makeups"
    (open, kept) => "{open} open, {kept} kept for makeups"
  }
}
