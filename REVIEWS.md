# Reviews

## January 9, 2027, after switches were added

**What I tried.** I read the server and the page, and played scenes where switches, corrections, excuses, call-offs, kept places and regular shifts meet. I also tried stale tabs, a second press on a slow network, the door left open overnight, and pictures at a phone's size. On the built server I tried a visitor, someone waiting to be enrolled, another member and a leader, a repeated request, 40 races of eight switches for one place, three kills in the middle of switching, odd names, extreme dates, and 2,000 switches by one member. That server lost nothing, leaked nothing and stayed fast.

Each case below begins on March 1, 2027, at 09:00, with a new book. Shifts are at 18:00 unless it says otherwise. I saw each in a scene, by `stet eval src/main.stet`.

### Bugs, worst first

**1. After a switch, correcting a mark suspends a member who could shop if the mark had always been right.**
- *Input.* Ann started on January 25, and is wrongly marked as having worked on February 20. On March 1 she books Produce on March 24. On March 10 she switches it to Dairy on May 4, which goes through with no warning. On March 11 the mark is corrected to missed, so her deadline was March 7.
- *Right answer.* She may shop. SPEC.md says that a correction "gives the same standing as if it had always been right", and with the right mark that switch is refused, she keeps March 24, and she may shop. The ticket also says that if the old booking was made by the deadline, the new one counts as made by it too.
- *What it did.* She's suspended, and may not shop. Her reasons for March 10 read "Switched from Produce on Mar 24 to Dairy on May 4. Suspended", though a switch must never change that. She's suspended even if she switched straight back on March 10, and so holds a place on the very shift that she booked on March 1. Taking back an excuse, in place of the correction, suspends her too.
- NOTES.md's "never from more than eight weeks before its own shift" foresees part of this, but that clashes with SPEC.md, and with its own rules on corrections and on switches.

**2. A regular loses their place when their first shift is called off and posted again, and the coordinator isn't told.**
- *Input.* Produce is posted for 26 Wednesdays from March 3, with three places, of which one is kept. Bo makes March 3 his regular shift. Ann signs up for March 31, and makes it hers. A coordinator calls off March 31, and then posts it again. Cy signs up for the new one.
- *Right answer.* It's held for Ann and Bo, and Cy is refused. NOTES.md says that when a slot's shift "is called off and posted again, a regular is held on the second", and none of its exceptions fits. At the least, the coordinator should be told that Ann was left out.
- *What it did.* It's held for Bo alone. The report of the posting has one place held and nobody left out. Cy gets the other open place, and Ann is then refused. The same happens if she's the slot's only regular.

**3. Calling off an old shift moves a past suspension to the day of the call-off, in the reasons.**
- *Input.* Ann started on January 19, so her deadline is March 1. That day she books March 3, which is never marked. Her reasons show her suspended from March 18. On April 10 a coordinator calls that shift off.
- *Right answer.* The reasons still show her suspended from March 18. Her deadline is now March 17, and NOTES.md lets a shift that has started protect her for two weeks at most.
- *What it did.* The March 18 entry is gone. She's shown as "Makeup booked" from March 1 until April 10, which reads "The co-op called off Produce on Mar 3. Suspended". So 23 days on which she was suspended are shown as days on which she could shop, and the call-off looks like the cause. Today's standing is right. It also happens if she had been marked as missing it.

**4. The reasons can't tell apart the two shifts of a switch within one day.**
- *Input.* Ann is on Produce on March 3 at 09:00, and switches to Produce on March 3 at 18:00.
- *Right answer.* Her reasons say which shift she left and which she took, since the ticket has them "name both shifts".
- *What it did.* They read "Switched from Produce on Mar 3 to Produce on Mar 3."

### For the owner to decide
These follow the rules as they're written, but could hurt a member.

1. **Switching a second makeup can silently cost it its protection.** Ann started on January 19, so her deadlines are March 1 and March 29. She books April 10 on March 1, and April 15 on March 21. On April 5 she switches the second to May 26, in a dialog that says "A makeup that was booked in time still counts". Once she has worked April 10, she's suspended. Without the switch she may shop.
2. **A member who owes two shifts isn't told the second deadline.** With just April 10 booked, the same Ann is told on March 29 that "another is needed. The deadline was Mar 1", and not that this is the last day. She books April 15 on March 30, and the warning goes. Once she has worked April 10, she's suspended.
3. **A member who may shop can be refused a switch as if suspended.** The same Ann books a kept place for March 31 on March 1, and one for April 2 on March 17. She then can't switch the first to a free kept place on March 26, and is told "A suspended member may hold only one kept place at a time".
4. **A shift that's over, but not marked, keeps a member from a kept place on their last day.** The same Ann books March 1 at 10:00, and misses it. That evening she's refused a free kept place. She's marked the next morning, and is suspended.
5. **Disabling an account by mistake can't be undone.** The same Ann books March 21 on March 1. On March 4 her account is disabled and enabled at once. She books March 21 again, and is suspended.
6. **Posting a replacement before calling off the first shift drops its regulars.** They're passed over as being on another shift, and aren't held once that one is called off. The coordinator is told who was left out, but only NOTES.md gives the right order.
7. **One member can take an open place on every shift,** even while suspended. One took the only place on six days in a row, and another member was refused each.

Two more are already before the owner, and behave as described. A makeup can't be switched to more than eight weeks after its deadline (NOTES.md's open question). And the kept place that's left for the nearest member can be at 06:00 tomorrow (README.md).
