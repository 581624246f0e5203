// What a member's card warns them of. Ann started on January 19, so her first deadline is March 1,
// which is day 0, and her second is March 29, which is day 28.
import test_tabs { BrowserTab, css }
import server/scenarios
import ./account { signed_in }
import ./helpers { Member, by_office, day, enrolled, go_to, mark_as, one_place }
import ./main { play }

with scenarios, test_tabs

// Goes to one day, and has her book a shift on another.
fn book(ann: Member, booked_on: Int, shift_day: Int, hour: Int = 18) -> Text {
  go_to(booked_on, 10h)
  shift = one_place("Produce", shift_day, hour: hour)
  _ = by_office(ann).sign_up(shift)
  shift
}

// Her card's words, and whether it offers a shift. A coordinator has to read the same.
fn card_of(ann: Member) -> (Text, Bool) {
  own = read_card(signed_in("ann").open_tab("/"))
  expect read_card(signed_in("admin").open_tab("/members/{ann.id}")).0 == own.0
  own
}

fn read_card(tab: BrowserTab) -> (Text, Bool) {
  card = (tab.texts(css(".explanation")).join(" "), tab.is_visible("Find a shift"))
  tab.close()
  card
}

const in_time = "A makeup was booked in time, so there's no suspension while it's held."
const waiting = "A shift puts off suspension for up to two weeks while it waits for its mark. If it was missed, another is needed."
const not_enough = "In that case, booking another isn't enough. It has to be worked."
const first_deadline = "The deadline was Mar 1, 2027."

test "a booking after the deadline doesn't end the warning about a shift that isn't marked" {
  play(() => {
    ann = enrolled("ann", days_ago: 41)
    missed = book(ann, 0, 1)
    is_in_time = each(false, true)
    _ = book(ann, if is_in_time { 0 } else { 2 }, 25)
    go_to(2, 11h)
    expect card_of(ann)
      == if is_in_time {
        ("{in_time} {first_deadline}", false)
      } else {
        ("{waiting} {not_enough} {first_deadline}", true)
      }

    mark_as(signed_in("admin"), missed, ann, :missed)
    expect ann.record().standing.may_shop() == is_in_time
  })
}

test "on the deadline's own day, booking another is still enough" {
  play(() => {
    ann = enrolled("ann", days_ago: 41)
    _ = book(ann, 0, 0)
    deadline = "The deadline is Mon, Mar 1, which is today."
    expect card_of(ann) == ("{in_time} {deadline}", false)
    go_to(0, 19h)
    expect card_of(ann) == ("{waiting} {deadline}", true)
    _ = ann.sign_up(one_place("Dairy", 25))
    expect card_of(ann) == ("{in_time} {deadline}", false)
  })
}
