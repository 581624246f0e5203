# Shift Book

A food co-op's shift book. Each member owes one work shift every four weeks in return for shopping there. Coordinators post shifts, members sign up, and squad leaders record who came. The app replays that history to say who is in good standing, who owes a makeup by when, and who is suspended, with the reasons laid out by date. Some places are kept for makeups, and go first to those nearest suspension.

A member can make a shift that they're signed up for their regular shift, under Coming up on their first screen. An open place is then held for them every four weeks, and the app books each date two weeks ahead. Coordinators see who is in each slot, and which dates still need a shift, under Regulars. A shift's page tells them whose places are held on it.

“Switch”, beside a booking, trades it for a place on another shift in one step. If that place has gone, the member keeps the old one. The new booking counts as made when the first one was, so a makeup that was booked in time still is. It can't be put off to more than eight weeks after the deadline.

A saved place is only sure to last through today, so a member who is in line should book at once. The one that's left for them may be tomorrow's, and if there are too few after today, it may be one of today's that's about to start.

[NOTES.md](NOTES.md) has the rules, and who may see and do what.

## Starting it

    ADMIN_EMAIL=you@example.com ADMIN_PASSWORD=… stet run --watch

That needs Node 22.15 or later. Open http://127.0.0.1:8081 and sign in, and you're the first coordinator. Your first screen lists what to set up. Other people join with a code that's mailed to them, or you invite them, and `stet run` prints that mail. Then enroll them under Members. To see someone fall behind without waiting, give them a start date five weeks ago.

Coordinators can demote or disable each other. The rules go by accounts, so they trust a coordinator not to keep a second one.

## What's proved

The proofs are about calls that return, and take Stet's word for how its store works. Those that need today's date or the time get it from `clock.wall_time`, as the code does, so time zones are only tested.

**Today's standing,** for every history (src/history.stet and src/standing.stet):
- Each worked shift settles its own cycle, the oldest that's neither settled nor excused.
- A member is in good standing exactly when they've worked as many shifts as their ended cycles call for. Otherwise their deadline is two weeks after the oldest unsettled cycle, and a called-off shift puts it off just as far as NOTES.md says.
- They're suspended exactly when that deadline has passed and they hold no makeup that counts as booked by it. They hold one until it's marked, canceled or called off, or has waited two weeks for a mark.
- So nobody is suspended while such a makeup is still to come, or if they've worked every shift that was due two weeks ago. Anyone who is further behind than that may not shop, once every shift that they booked is over two weeks past.

**The history that it comes from** (src/replay.stet):
- It has the member's start date, their excused cycles and each of their bookings once, and nothing else. So a held date changes nobody's standing until it's booked.
- A booking that came by a switch counts as made on the day that the first one was, however often it was switched. No mark, excuse or start date has a say in that, so it holds whatever is corrected afterwards.
- When a shift is called off, those who had signed up no longer count as having missed it. A walk-in who is marked as missing it still does, and gets no extra time. For the coordinator who called it off, it counts as a cancellation.
- Only a booking's latest mark counts, and marking or correcting changes nothing else in the book. So with the same bookings, a corrected mark gives the same standing as one that was always right. A correction doesn't undo what the wrong mark allowed meanwhile, such as a switch to a far date or a later start date.
- The standing in a member's record is the one that their history gives, and so is each yes or no at the door. The sentence that explains a standing includes its date.

**Looking ahead** (src/outlook.stet): take a member who has a makeup booked, and suppose that they work each booking that they hold on its day, and book nothing more. Their record has a deadline to warn them of exactly when they'd still be suspended over a cycle that has already ended, and it's the first that they'd miss. The warning's sentence includes that date. That the card shows it and offers “Find a shift” is only tested, and so is the warning about a shift that's waiting for its mark.

The coordinators' overview, the list of cycles, the reasons by date, the warnings before a cancellation or a call-off, and finding someone at the door and showing their name are only tested.

**Places** (src/makeup_line.stet and src/places.stet):
- It's a member's turn for a kept place exactly when these three things are true. Finding everyone's deadlines and counting the free places are proved too.
  - They owe more shifts than they have to come.
  - If they're suspended, they have no kept place to come.
  - Taking one would leave one for each current member who is nearer suspension and has no shift to come. For a place after today, the ones that are left have to be after today too.
- Given whose turn it is, a member is offered a place exactly when sign-up is open, they have no other booking or held date then, and there's one that they may have. Held places count as taken, and a member who has one is offered that and never a kept one. That signing up then saves it is only tested.

**Regular shifts** (src/regulars.stet and src/holds.stet): starting one, skipping a date and ending one change no booking, or anything else that a standing depends on. The function that ends one frees every date that's held for its member. The rules below say when a place may be held, freed or booked, but not that it will be. So these are only tested: that “End” calls that function, that each date is held and is booked on time, who comes first, and the limit on a slot's regulars.

**Switches** (src/switches.stet): one that goes through cancels the old booking, gives its member one on the chosen shift, and touches no other booking and no regular shift. One that's refused changes nothing. The rules below say the rest. These are only tested: that a switch goes through whenever it should, that it gives a kept place whenever signing up would, the list of shifts to choose from, and the line in the reasons.

**Every request that changes the book,** and each booking that the app makes by itself, keeps these rules, which are also checked before each save (`State.rules`, in src/state.stet):
- Nobody marks their own attendance. Only a shift's leader or a coordinator marks it, once it has started. A mark is signed and never erased.
- No shift is overbooked, in its open places or its kept ones. Held places count against the open ones, so a kept place is never held. Kept places go one at a time, each to a member whose turn it is. For a switch, that's with the old place given up.
- Only its member or a coordinator signs up or cancels, except that the app books an open place that's held for the member, at most two weeks ahead and never in an excused cycle. Only a current member gets a booking. A place is booked in the eight weeks before a shift that's still on, and a walk-in is added as having worked.
- Nobody is put on two shifts that overlap, unless they missed one, whether by signing up, as a walk-in or by a correction.
- A booking, a cancellation and a call-off are each dated the day that they're made. A cancellation comes before the shift starts. No booking is both canceled and marked.
- A switch gives up its member's place on another shift in the same change. It's never to a later date that's more than eight weeks after a deadline that the booking was made by, of any cycle that's neither settled nor excused at the time. Just after it, the member has the same deadline and the same right to shop as just before.
- A shift is only called off while nobody's latest mark on it is "worked", and can't be marked afterwards. A call-off is signed, and doesn't move the deadline of the coordinator who made it.
- Only a current member has a regular shift, and only they or a coordinator start or end it. A place is only held for a regular, on a matching shift that's still to come.
- A held place stays held until its member is booked in it, or they or a coordinator skip it or end the regular shift, or it can't be booked: its cycle is excused when it falls due, the shift is called off or has started, or they're on a shift then. Once a shift has been booked, skipped or passed over for a regular, it's never held for them again.
- No booking or shift is moved or erased, and no membership is erased.
- Only a coordinator changes shifts, memberships, excuses or settings. Nobody excuses their own cycle, moves their own start date or enrolls themselves from a future one. An excuse is signed, and no start date moves while a cycle is excused, or forward past a shift that its member worked.

They're about changes, so they say nothing of rows that were saved before a rule was added. Only overbooking is checked for those, when a new release starts.

**Invitations** (src/people.stet): sending one changes no shift, or anything else in the book but a name. That a second one leaves the role alone is only tested, and so is the question before a leader is taken off their shifts.

**Who may see what** (src/access.stet): the one function that can read an excuse's reason gives it only to its member or a coordinator. The one that fetches a sheet gives it only to that shift's leader or a coordinator, and the one that says whose places are held on a shift tells only a coordinator. That replies give nothing else away is only tested.

## What's only checked at run time

Before each save, it's checked that only a coordinator changes a name or sets someone else's, and that nobody has two places on one shift. When a held date is booked, it's checked that its shift isn't then overbooked, and if the app books it, that it's still held and its member hasn't left. The proofs above rest on those checks of a held date.

## What's only tested

Everything else, including that allowed changes go through, and the rest of the page. The replay is also compared, on generated histories, with a separate model that keeps the book a day at a time, and who is held and booked with another, on generated steps. So are switches, with canceling and then signing up. The card's warnings, cancellation warnings, searches, changes to accounts, requests for kept places and call-offs after marks are tried on generated cases too. Scenes run the real page and server with races, stale screens, lost replies, crashes and strangers.

src/access.tests tries every route as another squad's leader and member. It and src/secrets.tests also play scenes twice, changing only a secret, to see that a member who is behind, or a squad leader, learns no more than NOTES.md allows, and that nobody else can tell whose place is held. They don't compare how long a reply takes.

    stet prove --thorough
    stet test --thorough --scripts

## Finding your way

- src/ is the server. Start with history.stet, standing.stet and makeup_line.stet, which are the idea. state.stet has the saved data, rules.stet what no change may break, and access.stet who may do what. outlook.stet looks ahead for the card. switches.stet trades one booking for another. holds.stet holds places for regulars, and booking_held.stet is the job that books them. Run `stet accept` after changing a saved type.
- site/ is the page, which starts in site/src/app.stet. share/policy.stet has the co-op's numbers, which the claims and the page's wording repeat.
- The page uses Stet's look, icons, avatars, data tables, dialogs, menus, toasts and combobox. The schedule, the attendance sheet, a regular's dates and the shifts to switch to are lists rather than data tables, since they have one natural order and nothing to sort or page. That last isn't a combobox, since it also says why a shift can't be had, and two shifts may have the same label. It has no tabs, since each screen has an address of its own.

No standing is saved. Finding whose turn it is replays everyone, which took about 26 ms for 1,000 members with five years of history each.

Posting 26 weeks of a shift for 800 regulars, which holds 5,200 places, took about 150 ms.

With 1,000 members, a year of history and 560 shifts to choose from, listing those shifts or switching took about 15 ms for a member who is behind, and 5 ms or less for one who isn't.

## Putting it online
Stet's pages are experimental.

For a hosting service, run `stet release --verify --target x86_64-linux-gnu` and then `stet deploy docker`, which adds a Dockerfile and out/backup. Ship everything in out/, and give it these settings. `stet doc DEPLOY BACKUPS` has the rest.
- HOST=0.0.0.0 serves other machines, and PORT is 8080 by default. HOSTS lists the names that people call it by, separated by commas, such as shifts.example.com or a router's nas.lan or nas.fritz.box. The server refuses any other, apart from an address or a local name such as localhost.
- STET_BEHIND_PROXY=https says that a proxy in front of it handles TLS. With no proxy, as on a local network, set it to `none`. Passwords and cookies then travel unencrypted.
- DATA is the folder that it saves in, which has to be on a disk that lasts. After the first start, set DATA_THERE=1, so that it won't start empty if that disk is missing. Back it up with `out/backup --from FOLDER --to NEW_FOLDER`, and never with cp.
- ADMIN_EMAIL and ADMIN_PASSWORD add a coordinator. Use an address that's yours, since its mail can reset the password. If no coordinator can sign in, a new address adds another.
- SMTP is the mail relay's HOST:PORT, and SMTP_LOGIN is user:password@HOST if it needs a login. MAIL_FROM is the sender's address, and SITE_URL is where a mail's links lead.
