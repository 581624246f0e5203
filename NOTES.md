# Notes

The rules here add to SPEC.md and README.md. A shift is *to come* until it starts or is called off.
A member is *expected* on a shift that they've booked until it's marked or called off, or its day is
over. A place is *held* for a regular who isn't booked in it yet.

## Rules that must always hold

### Standing
- Every member owes one shift for each four-week cycle, counted from the day that they started.
- One worked shift settles exactly one cycle, the oldest that isn't settled or excused, even if that
  hasn't begun. A no-show settles nothing, and costs no extra shift.
- A member is in good standing, from the moment that they're enrolled, until a cycle ends unsettled.
  Then they owe a makeup by a deadline, and may still shop. After the deadline they're suspended, and
  may not. It's two weeks from the end of the oldest cycle that's owed.
- Nobody is suspended while they have an upcoming makeup that they booked by the end of their deadline's
  day. Any booking counts, in either kind of place, and its shift may come after the deadline. Once that
  has started, it goes on protecting them until it's marked, for up to two weeks.
- Correcting an old mark gives the same standing as if it had always been right. So it brings no fresh
  deadline, and can suspend someone at once.
- A membership is never erased. Its start date isn't moved while a cycle is excused, and never forward
  past a shift that was worked on or after the old date. That refusal points to excusing the cycles.
- An excuse says who granted it and when.

### The card's warnings
- A "Makeup booked" card warns its member, and offers "Find a shift", in two cases. A coordinator reads
  the same on the member's page, where the button leads to the whole schedule.
  - Only shifts that are waiting for their marks protect them, whatever they've booked since the deadline.
    Once that has passed, the card adds that a missed one has to be made up by working, and not by booking.
  - A cycle that has ended would suspend them, even if they worked each booking on its day and booked
    nothing more. The card gives the first such deadline. Up to that day it says to book by then, and
    afterwards that they'll be suspended unless they work another shift sooner. In looking ahead, a shift
    that's waiting for its mark counts as worked for the two weeks that it can protect them, and then
    doesn't, even though a late mark could still save them.

### Attendance
- Only a shift's squad leader or a coordinator marks it, and only once it has started. Nobody marks
  their own attendance, not even a coordinator.
- A mark is never erased. A correction is added after it, and each says who made it and when.
- A walk-in is added as having worked, and doesn't need a place.

### Bookings and places
- A shift never has more people signed up than it has places, and nobody has two places on one.
- Nobody is on two shifts that overlap, unless they're marked as having missed one.
- Only a current member gets a booking, and only in the eight weeks before a shift that's to come.
- A booking is never backdated, moved or erased, and nor is a shift.
- A booking is only canceled while its shift is to come, and that's dated the day that it's done. No
  booking is both canceled and marked, even if the co-op's clock goes back.
- A kept place only goes to a member who owes more shifts than they're expected on. A suspended member
  gets none while they're expected in another, whoever books for them, but may take open places.
- Nobody gets a kept place unless that leaves one, on some shift that can be booked, for everyone who is
  nearer suspension and isn't expected on any shift. If it's after today, so must those be. Nearest are the
  members who can still avoid suspension, earliest deadline first, and then those who are suspended.

### Call-offs
- A shift is only called off while nobody's latest mark on it is "worked", and that's dated the day that
  it's done. Its marks stay on record, but each standing is as if they'd never been made.
- A call-off puts a member's deadline at least two weeks after the shift's date, if they had booked it by
  that deadline. A walk-in gets no extra time, and nor does a regular whose date was only held. Nor does the
  coordinator who called it off, for whom it counts as their own cancellation, as they're told before they
  confirm and in their reasons. A saved call-off that doesn't say who made it leaves out no coordinator.

### Switches
- Any booking that can be canceled can be switched to another shift. A held date isn't a booking, so it
  can't be.
- A switch happens whole or not at all. If it's refused, they're told why and keep the old booking.
- A switch gives what canceling and then signing up would, so the two shifts may overlap, and the old
  place goes back on the schedule. That includes the member's turn for a kept place, so if only that
  booking holds off their suspension, they're in line as a suspended member would be. A regular keeps
  their regular shift, and the date that they left is listed as canceled.
- A switched booking counts as made on the day that the first one was, however often it's switched, and
  whatever is corrected afterwards. So a switch never changes whether its member may shop.
- A switch to a later date is refused if that's more than eight weeks after the earliest deadline that
  the booking was made by, as call-offs have moved it, among the cycles that are neither settled nor
  excused. Another time on the same date isn't later. That's only asked as the switch is made, so a
  booking stays good if a deadline then moves.
- The member's reasons show a switch on the day that it was made, and name both shifts.

### Regular shifts
- A current member has one regular shift at most, made from a shift to come that they're signed up for.
  Shifts match it if they have the job name that it had then, ignoring capitals and spaces around it, and
  that start time, on its date or a multiple of four weeks on. Together they make a slot.
- Nobody becomes a regular if the slot already has as many as their shift has open places.
- An open place is held for a regular on each matching shift to come, in the same change that makes
  them a regular, or that posts or renames it. The slot's longest regular comes first. A date is passed
  over if no open place is left, or they're on another shift then. The report of a posting counts the
  places that were held, and names each regular who was left out.
- A kept place is never held. Held and booked open places together never exceed a shift's open places.
- A held place never goes to anyone else until it's freed: by a skip, by the end of the regular shift,
  or because it can't be booked when its time comes. It stays if the shift is renamed.
- Nobody signs up for a shift that overlaps a date that's held for them, until they skip that. They may be
  a walk-in on one, and the held date is then passed over.
- A held date counts for nothing in a standing, or in the line for kept places.
- The app books a held date as the co-op's day begins two weeks before the shift, and never earlier.
  If that has passed, it does so within a minute of being able to, unless the shift has started. A date
  whose cycle is excused at that moment is freed instead, and no later excuse, or taking one back, undoes
  either. That's the only booking that the app makes by itself.
- Booking a held date early uses the held place, even for a member who could have a kept one.
- A date that was skipped, canceled or passed over is never held or booked again by itself, even if it was
  canceled before they became a regular, or the regular shift is ended and started again.
- If a slot has two shifts on one date, as when one is called off and posted again, a regular is held
  on the second, even if they were passed over for the first. They aren't if they skipped or canceled
  the first, or still have a place on it.
- Ending a regular shift frees every held date, which a new one may hold again, and leaves bookings alone.
  Leaving the co-op ends it for good. Missing shifts or being suspended doesn't.

### Who may see and do what
| Who | Sees | Does |
|-|-|-|
| A visitor | The sign-in form | Creates an account |
| Someone who has joined | That they're waiting | Nothing, until a coordinator enrolls them |
| A member | Their own standing, history and regular shift. The schedule, with counts of places and no names but the leaders' | Signs up, and cancels or switches before the shift starts. Starts and ends their regular shift, and skips its dates |
| A squad leader | Also the names and marks on the shifts that they lead, and at the door, whether someone may shop, but not why | Marks those shifts, corrects the marks, and adds walk-ins |
| A coordinator | Everything | Posts, edits and calls off shifts. Enrolls members, books, cancels and switches for them, looks after their regular shifts, and excuses cycles. Marks any shift. Gives out roles, and renames people |

- Nobody excuses their own cycle, moves their own start date, or enrolls themselves from a future one.
- Inviting again someone who hasn't accepted sends a new link, and takes the name that's typed. It changes
  no shift and no role, whatever role the form shows, and the page says which role they've kept.
- A member who is behind learns whether it's their turn for a kept place, and if it isn't, how many
  members are ahead of them. They aren't told who those are, their deadlines or why the number changed,
  though in a small co-op they may guess.
- A squad leader who can't credit someone because they're on another shift at that time is told so, but not
  which shift it is, or whether they worked it. Nor is a leader told who has a kept place, though on a small
  crew they may guess it from the counts, and by asking again at the door they can see when an answer changes.
- Only a member and the coordinators are told that they're a regular. To anyone else a held place is just
  taken. A shift's page names the regulars whose places are held on it to coordinators only, so a squad
  leader sees them on the sheet once they're booked.
- Why a cycle was excused is seen only by that member and the coordinators. They see it, who granted
  it and when, from the moment that it's granted.

## Other rules that a user would notice
- Dates and times are the co-op's, in the time zone that a coordinator sets. It's UTC until then.
- Someone who may have a kept place is given one, and anyone else gets an open place, if there is one.
  Members with the same deadline get kept places in the order that they ask.
- The kept place that's left for a member in line is only sure to last through today. It may be tomorrow's,
  or if there are too few after today, one that's about to start.
- Kept places never open up by themselves. A coordinator releases them by editing the shift.
- A member's first screen also offers "Find a shift" while they have no booking, or fewer than they owe. A
  shift that's waiting for its mark counts as one for two weeks.
- A member may book every shift that doesn't clash, and cancel as often as they like.
- Canceling after the deadline comes with a warning, even if another booking protects the member for
  now, since a new one wouldn't.
- The list of regulars flags a slot's dates that have no shift, or whose shift is called off, from its
  earliest regular's first shift on.
- Nobody is emailed about shifts or standings. A called-off shift shows on its members' first screen.
- A shift's new leader has to be able to lead. One who has since left or been demoted may stay on it through
  an edit, and the form shows who that was, but they have no right to the sheet.
- A shift in the past can be posted only on purpose, to copy it from a paper book.
- A shift's date and a start date have to be within a year of today when they're entered, and so
  does a future cycle that's excused.
- A search lists up to ten members, with an exact number first and then an exact name.
- Disabling an account ends the right to shop, and cancels its bookings that are to come. Its cycles keep
  running, so excuse them if the member comes back.
- "Make a member", "Disable" and "Delete the invitation" each take someone off the shifts that they lead
  and that haven't started. If any of those are to come, the page asks first and says how many.
