// What a member's card says, what it warns them of, and when it offers a shift.
import test_tabs { BrowserTab, css }
import server/scenarios
import ../share/days
import ./account { signed_in }
import ./helpers { Member, at, by_office, date, day, enrolled, go_to, mark_as, one_place, post }
import ./main { play }
import ./overview
import ./excuses

with scenarios, test_tabs

test "each standing is shown with its date" {
  play(() => {
    cards: List<(Int, Text, Text, Text)> = [
      (26, "May shop", "In good standing", "due by Tue, Mar 2, which is tomorrow."),
      (28, "May shop", "Owes a makeup", "by Sun, Mar 14, which is in 13 days."),
      (41, "May shop", "Owes a makeup", "by Mon, Mar 1, which is today."),
      (60, "May not shop", "Suspended", "The deadline was Feb 10, 2027, and 2 shifts are overdue."),
    ]

    for (days_ago, verdict, title, explanation) in cards {
      tab = enrolled("m{days_ago}", days_ago: days_ago).client.open_tab("/")
      expect tab.texts(css(".verdict")) == [verdict] and tab.texts(css(".standing h2")) == [title]
      expect tab.has_text(css(".explanation"), explanation)
    }
  })
}

test "the card asks for a shift until enough are booked, and lists them in order" {
  play(() => {
    (cora, ann) = (signed_in("admin"), enrolled("ann", days_ago: 41))
    expect enrolled("bo").client.open_tab("/").is_visible("Find a shift")
    _ = ann.sign_up(post(cora, "Later", at(25)))
    scenarios.wait(24h * 15)

    tab = ann.client.open_tab("/")
    expect tab.has_text(css(".explanation"), "2 shifts are overdue, so another is needed.")
    expect tab.is_visible("Find a shift")
    _ = ann.sign_up(post(cora, "Sooner", at(20)))
    tab.reload()
    expect not tab.has_text(css(".explanation"), "another") and not tab.is_visible("Find a shift")
    expect tab.texts(css("#upcoming a")) == ["Sooner", "Later"]
    expect cora.send(Server.overview.everyone()).rows[0].next_shift == date(20)
  })
}

test "a member who isn't warned is offered a shift on their own screen, but a coordinator isn't" {
  play(() => {
    ann = enrolled("ann", days_ago: each(0, 30, 60))
    expect ann.client.open_tab("/").is_visible("Find a shift")
    expect not signed_in("admin").open_tab("/members/{ann.id}").is_visible("Find a shift")
  })
}

test "an unmarked shift counts as booked for two weeks, so no other is offered meanwhile" {
  play(() => {
    ann = enrolled("ann")
    _ = ann.sign_up(one_place("Produce", 0))
    for (today, is_offered) in [(14, false), (15, true)] {
      go_to(today)
      expect read_card(ann.client.open_tab("/")).1 == is_offered
    }
  })
}

test "a member whose only shift is waiting for its mark is told their deadline" {
  play(() => {
    ann = enrolled("ann", days_ago: 27)
    _ = ann.sign_up(post(signed_in("admin"), "Produce", at(0, hour: 10)))
    scenarios.wait(24h * 13)
    tab = ann.client.open_tab("/")
    expect tab.has_text(css(".explanation"), "Mon, Mar 15, which is tomorrow.")
    expect tab.has_text(css(".explanation"), "If it was missed, another is needed.")
    expect tab.is_visible("May shop") and tab.is_visible("Find a shift")
  })
}

// ## The warnings
// Ann started on January 19, so her first deadline is March 1, which is day 0, and her second is
// March 29, which is day 28.

// Goes to one day, and has her book a shift on another.
fn book(ann: Member, booked_on: Int, shift_day: Int, hour: Int = 18) -> Text {
  go_to(booked_on, 10h)
  shift = one_place("Produce", shift_day, hour: hour)
  _ = by_office(ann).sign_up(shift)
  shift
}

// Her card's words, and whether it offers a shift. A coordinator has to read the same.
fn card_of(ann: Member) -> (Text, Bool) {
  own = read_card(signed_in("ann").open_tab("/"))
  expect read_card(signed_in("admin").open_tab("/members/{ann.id}")) == own
  own
}

fn read_card(tab: BrowserTab) -> (Text, Bool) {
  card = (tab.texts(css(".explanation")).join(" "), tab.is_visible("Find a shift"))
  tab.close()
  card
}

const in_time = "A makeup was booked in time, so there's no suspension while it's held."
const waiting = "A shift puts off suspension for up to two weeks while it waits for its mark. If it was missed, another is needed."
const not_enough = "In that case, booking another isn't enough. It has to be worked."
const first_deadline = "The deadline was Mar 1, 2027."

test "a booking after the deadline doesn't end the warning about a shift that isn't marked" {
  play(() => {
    ann = enrolled("ann", days_ago: 41)
    missed = book(ann, 0, 1)
    is_in_time = each(false, true)
    _ = book(ann, if is_in_time { 0 } else { 2 }, 25)
    go_to(2, 11h)
    expect card_of(ann)
      == if is_in_time {
        ("{in_time} {first_deadline}", false)
      } else {
        ("{waiting} {not_enough} {first_deadline}", true)
      }

    mark_as(signed_in("admin"), missed, ann, :missed)
    expect ann.record().standing.may_shop() == is_in_time
  })
}

test "on the deadline's own day, booking another is still enough" {
  play(() => {
    ann = enrolled("ann", days_ago: 41)
    _ = book(ann, 0, 0)
    deadline = "The deadline is Mon, Mar 1, which is today."
    expect card_of(ann) == ("{in_time} {deadline}", false)
    go_to(0, 19h)
    expect card_of(ann) == ("{waiting} {deadline}", true)
    _ = ann.sign_up(one_place("Dairy", 25))
    expect card_of(ann) == ("{in_time} {deadline}", false)
  })
}

const one_more = "2 shifts are overdue, so another is needed."
const too_late = "A later cycle's deadline was Mar 29, 2027. Once the shifts that were booked by then are worked, the right to shop will be suspended, unless another is worked sooner."

test "a member who owes two shifts is told the second deadline, from when its cycle ends" {
  play(() => {
    ann = enrolled("ann", days_ago: 41)
    _ = book(ann, 0, 40)
    go_to(14)
    expect card_of(ann) == ("{in_time} {first_deadline}", false)
    for (today, left) in [(15, "in 13 days"), (28, "today")] {
      go_to(today)
      warning = "A later cycle has its own deadline. To avoid suspension, book another shift by Mon, Mar 29, which is {left}."
      expect card_of(ann) == ("{in_time} {one_more} {first_deadline} {warning}", true)
    }
  })
}

test "that warning only goes for a shift that's booked by then, or comes soon enough" {
  play(() => {
    ann = enrolled("ann", days_ago: 41)
    first = book(ann, 0, 40)
    (booked_on, shift_day, is_safe) = each((28, 45, true), (29, 45, false), (29, 35, true))
    second = book(ann, booked_on, shift_day)
    expect card_of(ann)
      == if is_safe {
        ("{in_time} {first_deadline}", false)
      } else {
        ("{in_time} {first_deadline} {too_late}", true)
      }

    go_to(40, 21h)
    if shift_day < 40 { mark_as(signed_in("admin"), second, ann, :worked) }
    mark_as(signed_in("admin"), first, ann, :worked)
    expect by_office(ann).record().standing.may_shop() == is_safe
  })
}

test "looking ahead, an unmarked shift counts as worked for two weeks, and then doesn't" {
  play(() => {
    ann = enrolled("ann", days_ago: 41)
    (unmarked, _) = (book(ann, 0, 1), book(ann, 0, 40))
    go_to(15)
    expect card_of(ann) == ("{in_time} {first_deadline}", false)
    go_to(16)
    warning = "A later cycle has its own deadline. To avoid suspension, book another shift by Mon, Mar 29, which is in 12 days."
    expect card_of(ann) == ("{in_time} {one_more} {first_deadline} {warning}", true)

    mark_as(signed_in("admin"), unmarked, ann, :worked)
    expect card_of(ann) == ("{in_time} The deadline is Mon, Mar 29, which is in 12 days.", false)
    expect ann.record().standing == :makeup_booked(day(28))
  })
}

test "looking ahead passes over an excused cycle, and warns once the next one has ended" {
  play(() => {
    ann = enrolled("ann", days_ago: 41)
    _ = book(ann, 0, 55)
    signed_in("admin").send(Server.excuses.grant(ann.id, day(-13), "Away"))
    go_to(42)
    expect card_of(ann) == ("{in_time} {first_deadline}", false)
    go_to(43)
    warning = "A later cycle has its own deadline. To avoid suspension, book another shift by Mon, Apr 26, which is in 13 days."
    expect card_of(ann) == ("{in_time} {one_more} {first_deadline} {warning}", true)
  })
}

// ## The card against what then happens, on generated bookings

type Pause = Int where 0 <= it <= 12
type Wait = Int where 0 <= it <= 45
type Later = List<(Pause, Wait)> where 1 <= it.size <= 3

// She books one shift on March 1, and then each of the others after a pause, counting from a day.
// This returns the day of the last booking, and the shifts with their days.
fn book_all(ann: Member, first: Int, later: Later, from: Int = 0) -> (Int, List<(Int, Text)>) {
  var today = from, shifts: List<(Int, Text)> = [(first, book(ann, 0, first, hour: 12))]
  for i, (pause, wait) in later {
    today += pause
    shifts.push((today + wait, book(ann, today, today + wait, hour: 14 + 2 * i)))
  }

  (today, shifts)
}

test "the card only says that a member is covered if no missing mark could undo that" (
  first: Pause,
  later: Later,
) {
  set_time_limit(2m)
  play(() => {
    ann = enrolled("ann", days_ago: 41)
    (today, shifts) = book_all(ann, first, later)
    go_to(today, 21h)
    if by_office(ann).record().standing is not :makeup_booked(_) { return }

    (words, offers_a_shift) = card_of(ann)
    cora = signed_in("admin")
    for (shift_day, shift) in shifts {
      if shift_day <= today { mark_as(cora, shift, ann, :missed) }
    }

    standing = by_office(ann).record().standing
    is_covered = standing is :makeup_booked(_)
    expect words.contains(in_time) == is_covered and words.contains(waiting) != is_covered
    expect is_covered or offers_a_shift
    expect words.contains(not_enough) == (standing is :suspended(_))
  })
}

type Near = Int where -14 <= it <= 30  // It counts from March 29.

test "the card warns exactly when working every booking would still end in suspension" (
  first: Near,
  from: Near,
  later: Later,
) {
  set_time_limit(2m)
  play(() => {
    ann = enrolled("ann", days_ago: 41)
    (today, shifts) = book_all(ann, min(40 + first, 56), later, from: 28 + from)
    if by_office(ann).record().standing is not :makeup_booked(_) { return }

    (words, offers_a_shift) = card_of(ann)
    go_to(today + 60)
    cora = signed_in("admin")
    for (shift_day, shift) in shifts {
      if today <= shift_day + 14 { mark_as(cora, shift, ann, :worked) }
    }

    // These are her standings from that day on, newest first.
    changes = by_office(ann).record().entries.filter(it => it.became is not none)
    since = changes.find_where(it => it.day <= day(today)) else panic("she was behind by then")
    first_suspension = changes[..since + 1].last_where(it => it.became is some(:suspended(_)))
    if first_suspension?.became is some(:suspended(deadline)) and deadline - 14 < day(today) {
      expect words.contains("A later cycle") and words.contains(days.brief(deadline))
      expect words.contains("book another shift by") == (day(today) <= deadline) and offers_a_shift
    } else {
      expect not words.contains("A later cycle")
    }
  })
}
