# Notes

## Open questions about the spec
- When a card looks ahead, does a shift that's waiting for its mark count as worked? It does for the two
  weeks that it can protect its member. After that it doesn't, so they may be warned of a suspension that
  a late mark would prevent.

## Rules that must always hold

### Standing
- Every member owes one shift for each four-week cycle, counted from the day that they started.
- One worked shift settles exactly one cycle, and it's the oldest that isn't settled or excused.
- A member is in good standing until a cycle ends unsettled. Then they owe a makeup by a deadline,
  and may still shop. After the deadline they're suspended, and may not.
- The deadline is two weeks from the end of the cycle. If several are owed, it's that of the oldest.
- Nobody is suspended while holding an upcoming makeup that they booked by their deadline. The booking
  has to be made by the end of that day, but the shift may come later.
- If working all their bookings wouldn't save a member from suspension over a cycle that has ended,
  their card warns them.
- A no-show settles nothing, and costs no extra shift.
- Correcting an old mark gives the same standing as if it had always been right. So it brings no fresh
  deadline, and can suspend someone at once. A coordinator can excuse the cycle if that's unfair.
- A membership is never erased, and its start date isn't moved while a cycle is excused.
- A start date never moves forward past a shift that its member worked: one that's on or after the
  old date, and before the new one. The refusal points to excusing the cycles that they were away.
- An excuse says who granted it and when.
- No new call-off moves the deadline of the coordinator who made it. If they're on the shift, it
  counts as their own cancellation. They're told so before they confirm, and in their reasons.

### Attendance
- Nobody marks their own attendance, not even a coordinator.
- Only a shift's squad leader or a coordinator marks it, and only once it has started.
- A mark is never erased. A correction is added after it, and each says who made it and when.

### Places
- A shift never has more people signed up than it has places, and nobody has two places on one.
- Nobody is on two shifts that overlap, unless they're marked as having missed one.
- A kept place only goes to a member who is behind by more shifts than they have to come. A shift is
  to come until it's marked or its day is over, since after that it may have been missed.
- A suspended member gets no kept place while they hold one on a shift that's to come, whoever books
  for them. They may take open places, and places that are already booked stay.
- Nearest suspension are the members who can still avoid it, earliest deadline first. Those who are
  already suspended come after them.
- Nobody gets a kept place unless that leaves one, on some shift that can be booked, for everyone
  who is nearer suspension and has no shift to come.
- Nobody gets a kept place after today unless one after today is left for each of those members.
- A booking is never backdated, moved or erased, and nor is a shift.
- Only a current member gets a booking. Sign-up opens eight weeks before a shift, which limits how
  long one booking can put off a suspension. It closes when the shift starts or is called off.
- A walk-in is marked as worked, and doesn't need a place.
- A booking is only canceled before its shift starts, and a shift is only called off while nobody's
  latest mark on it is "worked". Each is dated the day that it's done.
- A called-off shift's marks stay on record, but each standing is as if they'd never been made.
- No booking is both canceled and marked, even if the co-op's clock goes back.

### Switches
- Any booking that can be canceled can be switched to another shift, by its member or a coordinator. A
  held date isn't a booking yet, so it can't be.
- A switch happens whole or not at all. Nobody ends up with both places, or with neither. If it's
  refused, they're told why and keep the old booking.
- The new shift has to be one that they could sign up for with the old place given up, so the two may
  overlap. They get the kind of place that signing up would then give them.
- The old place goes back on the schedule, as after a cancellation. A regular keeps their regular shift.
- A switched booking counts as made on the day that the first one was, however often it's switched,
  and whatever is corrected afterwards.
- A switch to a later date is refused if that's more than eight weeks after the earliest deadline that
  the booking was made by, among the cycles that are neither settled nor excused. That's only asked as
  the switch is made, so a booking stays good if a deadline then moves.
- A member who may shop just before a switch may shop just after it, and one who is suspended stays so.
- The member's reasons show a switch on the day that it was made, and name both shifts.

### Regular shifts
- A current member has one regular shift at most, made from a shift to come that they're signed up for.
  Shifts match it if they have that job name, ignoring capitals, and that start time, on its date or a
  multiple of four weeks on. Together they make a slot. Nothing before that first date is held.
- A regular shift keeps the job name that its shift had when it was made. Renaming that shift later
  moves nobody to another slot.
- Nobody becomes a regular if the slot already has as many as their shift has open places.
- An open place is held for a regular on each matching shift to come, in the same change that makes
  them a regular, or that posts or renames it. The slot's longest regular comes first. A date is passed
  over if no open place is left, or they're on another shift then.
- A kept place is never held. Held and booked open places together never exceed a shift's open places.
- A held place never goes to anyone else until it's freed: by a skip, by the end of the regular shift,
  or because it can't be booked when its time comes. It stays if the shift is renamed.
- Nobody signs up for a shift that overlaps a date that's held for them, until they skip that.
- A held date counts for nothing in a standing or in the line for kept places, and gives no extra time
  if it's called off.
- The app books a held date as the co-op's day begins two weeks before the shift, and never earlier.
  If that has passed, it does so within a minute of being able to, unless the shift has started. A date
  in an excused cycle is freed instead. That's the only booking that the app makes by itself.
- Booking a held date early uses the held place, even for a member who could have a kept one.
- A date that was skipped, canceled or passed over is never held or booked again by itself, even if
  the regular shift is ended and started again. That does hold the dates that ending it freed.
- If a slot has two shifts on one date, as when one is called off and posted again, a regular is held
  on the second, even if they were passed over for the first. They aren't if they skipped or canceled
  the first, or still have a place on it. So call off the first before posting its replacement. A
  regular's first date is no different, and the report of a posting counts or names each of them.
- Ending a regular shift frees every held date, and leaves bookings alone. Leaving the co-op ends it for
  good. Missing shifts or being suspended doesn't.

### Who may see and do what
| Who | Sees | Does |
|-|-|-|
| A visitor | The sign-in form | Creates an account |
| Someone who has joined | That they're waiting | Nothing, until a coordinator enrolls them |
| A member | Their own standing, history and regular shift. The schedule, with counts of places and no names but the leaders' | Signs up, and cancels or switches before the shift starts. Starts and ends their regular shift, and skips its dates |
| A squad leader | Also the names and marks on the shifts that they lead, and at the door, whether someone may shop, but not why | Marks those shifts, corrects the marks, and adds walk-ins |
| A coordinator | Everything | Posts, edits and calls off shifts. Enrolls members, books, cancels and switches for them, looks after their regular shifts, and excuses cycles. Marks any shift. Gives out roles |

- Nobody excuses their own cycle, moves their own start date, or enrolls themselves from a future one.
  Such rules go by accounts, and coordinators are trusted to keep one.
- Sending an invitation again changes no role and no shift, whatever role the form shows.
- A member who is behind learns a little about others, since the line has to work that way: whether
  it's their turn for a kept place, and if it isn't, how many members are ahead of them. They aren't
  told who those are, their deadlines or why the number changed, though in a small co-op they may guess.
- A squad leader who can't credit someone because they're on another shift at that time is told so,
  but not which shift it is, or whether they worked it or are only signed up.
- Only a member and the coordinators are told that they're a regular. To anyone else a held place is
  just taken, and a squad leader sees them on the sheet once they're booked. A shift's page names
  the regulars whose places are held on it, to coordinators only.
- Why a cycle was excused is seen only by that member and the coordinators. They see it, who granted
  it and when, from the moment that it's granted.

## Other rules that a user would notice
- Dates and times are the co-op's, in the time zone that a coordinator sets. It's UTC until then.
- A shift that's worked when nothing is owed settles the next cycle ahead of time. So does one
  that's worked before a member's first cycle begins.
- Any shift that's booked counts as a makeup once its member is behind, whichever kind of place it is.
- A makeup that has started goes on protecting its member until it's marked, for up to two weeks, so
  that nobody is suspended while their squad leader catches up.
- While only such a shift protects a member, their card warns them and offers "Find a shift", whatever
  they've booked since the deadline. Once that has passed, it adds that if the shift was missed, another
  has to be worked, and not just booked.
- A "Makeup booked" card looks ahead, as if the member works each booking on its day and books nothing
  more. If a cycle that has ended would still suspend them, it gives the first such cycle's deadline and
  offers "Find a shift". Up to that deadline it says to book by then, and afterwards that they'll be
  suspended unless they work another shift sooner.
- A coordinator sees both warnings on the member's page, with "Find a shift" leading to the whole
  schedule. Neither changes a standing, or the line for kept places.
- There's no limit on signing up and canceling. A member can hold a place on every shift that doesn't
  clash, and each cancellation is kept for good.
- Canceling after the deadline comes with a warning, even if another booking protects the member for
  now, since a new one wouldn't.
- The limit on a switch goes by deadlines as call-offs have moved them. Another time on the same date
  isn't a later date.
- For a switch, a member's turn for a kept place is what it would be had they just canceled. So if
  only that booking holds off their suspension, they're in line as a suspended member would be.
- A regular's date that they switched away from is listed as canceled.
- If the co-op calls off a shift that was booked by the deadline, the deadline is at least two weeks
  after that shift's date. A walk-in hadn't booked it, and gets no extra time. An older call-off
  that doesn't say who made it gives the time to everyone who had booked.
- Someone who may have a kept place is given one, unless a place is held for them on that shift.
  Otherwise they get an open place, if there is one.
- Kept places never open up by themselves. A coordinator releases them by editing the shift.
- Members with the same deadline get kept places in the order that they ask.
- A squad leader isn't told who has a kept place, but on a small crew may guess it from the counts.
  And one who keeps asking at the door, or asks after making a mark, can see when the answer changes.
- Spaces around a job's name don't stop it from matching a regular shift.
- A shift that a member canceled before they became a regular isn't held for them either.
- A held date doesn't stop a walk-in on another shift. If they overlap, the held date is passed over.
- Whether a date's cycle is excused is asked once, when it's due to be booked. An excuse that's granted
  or taken back after that neither cancels the booking nor brings the date back.
- The list of regulars flags a slot's dates from its earliest regular's first shift on, and also flags
  one whose shift is called off.
- Nobody is emailed about shifts or standings. A called-off shift shows on its members' first screen.
- An edit may leave a shift's leader as it was, even if they've left or been demoted, and the form
  shows who that was. It gives them no right to the sheet. A new leader has to be able to lead.
- A shift in the past can be posted only on purpose, to copy it from a paper book.
- A member may shop as soon as they're enrolled, even if their first cycle begins later.
- A shift's date and a start date have to be within a year of today when they're entered, and so
  does a future cycle that's excused.
- A search lists up to ten members, with an exact number first and then an exact name.
- Only a coordinator can rename someone, since the door goes by names.
- Disabling an account ends the right to shop and any regular shift, cancels its upcoming bookings, and
  takes it off the upcoming shifts that it leads. Its cycles keep running, so excuse them if the member
  comes back.
- Inviting again someone who hasn't accepted sends a new link, and takes the name that's typed. The page
  says which role they've kept.
- "Make a member", "Disable" and "Delete the invitation" each take someone off the shifts to come that
  they lead. If there are any, the page asks first and says how many, leaving out those that are called off.
