# Reviews

## January 9, 2027, after switches were added

**What I tried.** I read the server and the page, and played scenes where switches, corrections, excuses, call-offs, kept places and regular shifts meet. I also tried stale tabs, a second press on a slow network, the door left open overnight, and pictures at a phone's size. On the built server I tried a visitor, someone waiting to be enrolled, another member and a leader, a repeated request, 40 races of eight switches for one place, three kills in the middle of switching, odd names, extreme dates, and 2,000 switches by one member. That server lost nothing, leaked nothing and stayed fast.

Each case below begins on March 1, 2027, at 09:00, with a new book. Shifts are at 18:00 unless it says otherwise. I saw each in a scene, by `stet eval src/main.stet`.

### Bugs, worst first

**1. After a switch, correcting a mark suspends a member who could shop if the mark had always been right.**
- *Input.* Ann started on January 25, and is wrongly marked as having worked on February 20. On March 1 she books Produce on March 24. On March 10 she switches it to Dairy on May 4, which goes through with no warning. On March 11 the mark is corrected to missed, so her deadline was March 7.
- *Right answer.* She may shop. SPEC.md says that a correction "gives the same standing as if it had always been right", and with the right mark that switch is refused, she keeps March 24, and she may shop. The ticket also says that if the old booking was made by the deadline, the new one counts as made by it too.
- *What it did.* She's suspended, and may not shop. Her reasons for March 10 read "Switched from Produce on Mar 24 to Dairy on May 4. Suspended", though a switch must never change that. She's suspended even if she switched straight back on March 10, and so holds a place on the very shift that she booked on March 1. Taking back an excuse, in place of the correction, suspends her too.
- NOTES.md's "never from more than eight weeks before its own shift" foresees part of this, but that clashes with SPEC.md, and with its own rules on corrections and on switches.

**2. A regular loses their place when their first shift is called off and posted again, and the coordinator isn't told.**
- *Input.* Produce is posted for 26 Wednesdays from March 3, with three places, of which one is kept. Bo makes March 3 his regular shift. Ann signs up for March 31, and makes it hers. A coordinator calls off March 31, and then posts it again. Cy signs up for the new one.
- *Right answer.* It's held for Ann and Bo, and Cy is refused. NOTES.md says that when a slot's shift "is called off and posted again, a regular is held on the second", and none of its exceptions fits. At the least, the coordinator should be told that Ann was left out.
- *What it did.* It's held for Bo alone. The report of the posting has one place held and nobody left out. Cy gets the other open place, and Ann is then refused. The same happens if she's the slot's only regular.

**3. Calling off an old shift moves a past suspension to the day of the call-off, in the reasons.**
- *Input.* Ann started on January 19, so her deadline is March 1. That day she books March 3, which is never marked. Her reasons show her suspended from March 18. On April 10 a coordinator calls that shift off.
- *Right answer.* The reasons still show her suspended from March 18. Her deadline is now March 17, and NOTES.md lets a shift that has started protect her for two weeks at most.
- *What it did.* The March 18 entry is gone. She's shown as "Makeup booked" from March 1 until April 10, which reads "The co-op called off Produce on Mar 3. Suspended". So 23 days on which she was suspended are shown as days on which she could shop, and the call-off looks like the cause. Today's standing is right. It also happens if she had been marked as missing it.

**4. The reasons can't tell apart the two shifts of a switch within one day.**
- *Input.* Ann is on Produce on March 3 at 09:00, and switches to Produce on March 3 at 18:00.
- *Right answer.* Her reasons say which shift she left and which she took, since the ticket has them "name both shifts".
- *What it did.* They read "Switched from Produce on Mar 3 to Produce on Mar 3."

### For the owner to decide
These follow the rules as they're written, but could hurt a member.

1. **Switching a second makeup can silently cost it its protection.** Ann started on January 19, so her deadlines are March 1 and March 29. She books April 10 on March 1, and April 15 on March 21. On April 5 she switches the second to May 26, in a dialog that says "A makeup that was booked in time still counts". Once she has worked April 10, she's suspended. Without the switch she may shop.
2. **A member who owes two shifts isn't told the second deadline.** With just April 10 booked, the same Ann is told on March 29 that "another is needed. The deadline was Mar 1", and not that this is the last day. She books April 15 on March 30, and the warning goes. Once she has worked April 10, she's suspended.
3. **A member who may shop can be refused a switch as if suspended.** The same Ann books a kept place for March 31 on March 1, and one for April 2 on March 17. She then can't switch the first to a free kept place on March 26, and is told "A suspended member may hold only one kept place at a time".
4. **A shift that's over, but not marked, keeps a member from a kept place on their last day.** The same Ann books March 1 at 10:00, and misses it. That evening she's refused a free kept place. She's marked the next morning, and is suspended.
5. **Disabling an account by mistake can't be undone.** The same Ann books March 21 on March 1. On March 4 her account is disabled and enabled at once. She books March 21 again, and is suspended.
6. **Posting a replacement before calling off the first shift drops its regulars.** They're passed over as being on another shift, and aren't held once that one is called off. The coordinator is told who was left out, but only NOTES.md gives the right order.
7. **One member can take an open place on every shift,** even while suspended. One took the only place on six days in a row, and another member was refused each.

Two more are already before the owner, and behave as described. A makeup can't be switched to more than eight weeks after its deadline (NOTES.md's open question). And the kept place that's left for the nearest member can be at 06:00 tomorrow (README.md).

## January 9, 2027, a second look

**What I tried.** I looked where the review above didn't, and don't repeat its findings. In scenes I tried the wording of the standing card, start dates, invitations and roles, two crews at one time, changes of time zone, names at the door, forms left open, Back during a question, browsers in other zones and languages, random presses, and long names on a phone. I also tried a full disk, a power loss and days of downtime as held dates fell due, and a year of midnights in all 598 zones. On the built server I tried data from two earlier releases, a journal that was cut short or damaged, 150 races of two coordinators demoting each other, and 3,000 members with a year of history. That server lost nothing, refused the bad journals, and answered each call that I timed within 60 ms. I couldn't try `stet deploy docker` or its backup, since this toolchain lacks them.

Each case below begins on March 1, 2027, at 09:00 UTC, with a new book. Shifts are at 18:00. I saw each in a scene, by `stet eval src/main.stet`.

### Bugs, worst first

**1. A member who books too late is told that she's covered.**
- *Input.* Ann started on January 19, so her deadline is March 1. That day she books Produce on March 2, and misses it. On March 3 it isn't marked yet, and her card says "If it was missed, another is needed", above "Find a shift". So she books Dairy on March 26.
- *Right answer.* The card goes on warning her. Dairy was booked after her deadline, so it holds off nothing, and she's still protected only by the missing mark. Had she known, she could have picked the soonest shift.
- *What it did.* The warning and the button go, and the card reads "A makeup was booked in time, so there's no suspension while it's held". Dairy is the only shift under Coming up. On March 4 Produce is marked as missed, and she's suspended while she holds Dairy. If nobody marks it, that happens on March 17. The standing itself is right throughout.

**2. A suspended coordinator can backdate her own booking, and shop for eight more weeks.**
- *Input.* Cora, a coordinator, started on January 18, so she's suspended from March 1. Under Settings she changes the zone from UTC to Pacific/Honolulu, signs up for April 25, and changes it back.
- *Right answer.* She's still suspended. NOTES.md says that a booking "is never backdated", and has to be made by the end of the deadline's day. It also keeps a coordinator from excusing her own cycle, moving her own start date or gaining by her own call-off.
- *What it did.* The door says that she may shop, and still does on April 25. Her reasons have her signing up on February 28, and show neither the suspension nor the change of zone. This only works while it's still the deadline's day in some zone.

**3. A wrong mark lets a start date move past a shift that was worked, and correcting it then gives a different standing.**
- *Input.* Ann started on March 1. She works Produce on March 3, and is wrongly marked as missing it. On March 29 a coordinator moves her start to that day, and the mark is then corrected to worked.
- *Right answer.* Her next shift is due by April 25, and with no more work she may not shop on May 10. That's what happens if the mark was always right, since the move is refused. SPEC.md says that a correction gives the same standing, and NOTES.md that a start date "never moves forward past a shift that its member worked".
- *What it did.* Both go through with no warning. March 3 now settles March 29 – April 25, her next shift is due by May 23, and she may shop on May 10. The same move goes through if the shift was simply not marked yet. README.md names this gap, and the first review's bug 1 is another case of it.

**4. A regular's date that she switched away from is listed as "Passed over".**
- *Input.* Produce is posted weekly from March 3, with two open places and a kept one. Bo and Cy sign up for March 31, and Ann then makes March 3 her regular shift. Cy cancels. Ann signs up for March 31, and switches it to April 7.
- *Right answer.* March 31 reads "Canceled", as NOTES.md says of a date that a regular switched away from.
- *What it did.* It reads "Passed over. The shift was full", though she had a place on it, and that place is free.

### For the owner to decide
These break no written rule, but could hurt someone.

1. **Sending a leader's invitation again can take them off every shift.** Lee is invited as a squad leader, and named on 26 shifts. The invitation expires, so a coordinator sends another, and leaves the role at "Member", where the form starts. All 26 lose their leader, and the page says only "The invitation is on its way". One press of "Make a member" does the same, with no question, and making Lee a leader again brings none back.
2. **With two crews on one job at one time, a regular is put on the wrong crew.** Checkout is posted weekly for Lee's crew and then for Max's, with two places each. Ann makes Max's March 3 her regular shift. She's held and then booked on Lee's March 31, and passed over for Max's. If Lee's is called off, she gets neither. And the four places take only two regulars in all.
3. **A slip in posting costs the regulars half a year.** Ann is a regular, and 26 weeks of her job are posted with one place, which is kept. The coordinator is told that she was left out, and edits each to six places. Her six dates stay "Passed over", even if she ends her regular shift and starts it again.
4. **When the network is down, the door keeps the last person's answer.** A leader looks up 101, loses the connection, and types 102, who is suspended. The green "May shop" for 101 stays under it, undimmed. It has 101's name, and a notice at the foot of the window says that the page couldn't be brought up to date.
5. **A squad leader isn't told that their shift is called off,** unless they're signed up for it. It just goes from their Attendance screen, and their first screen says nothing.
6. **The reasons can blame a member for what someone else did.** If a coordinator cancels Ann's makeup after her deadline, they read "Canceled Produce on Mar 21. Suspended", and don't say who did it. A walk-in who was added by mistake can only be corrected to "Missed Produce", for good.
