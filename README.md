# Shift Book

This is the shift book of a food co-op, where each member owes one work shift every four weeks in return for shopping. Coordinators post shifts, members sign up, and squad leaders record who came. The app replays that history to say who is in good standing, who owes a makeup by a deadline, and who is suspended, with the reasons laid out by date.

Some places are kept for makeups, and go first to those nearest suspension. A member can switch a booking to another shift, or make it their regular shift and have a place held every four weeks. [NOTES.md](NOTES.md) has the rules, and says who may see and do what.

## Running it

You need Stet, and Node 22.15 or later. Start the app from this folder:

    ADMIN_EMAIL=you@example.com ADMIN_PASSWORD=change-me-soon stet run --watch

The first start makes an empty book in data/. Open http://127.0.0.1:8081 and sign in with that address and password, and you're the first coordinator. Mail is printed in the terminal, and isn't sent. Now take one member through a makeup:

1. Under **Accounts**, press **Invite someone**. Enter the name `Ann` and the email `ann@example.com`, and press **Invite**. She needn't accept for the rest to work.
2. Under **Members**, set the date beside her name to five weeks ago today, and press **Enroll**. Her first four weeks ended without a shift, so she's listed as “Owes a makeup”, with “6 days left”.
3. Under **Shifts**, press **Post a shift**. Enter the job `Produce`, leave the rest, and press **Post**. Tomorrow now has a shift with “5 open, 1 kept for makeups”.
4. Open **Produce**. Type `Ann` under “Sign a member up”, choose **Ann #101**, and press **Add to the shift**. She gets the kept place, since she's behind.
5. Under **Members**, open **Ann**. Her card says “Makeup booked”, and “How it adds up” gives the reasons.
6. Under **Door**, type `Ann`. The answer is “May shop”.

Once that shift has started, its page has the buttons to mark whether she came. Before real use, set the co-op's time zone under **Settings**. Coordinators can demote or disable each other, and the rules go by accounts, so they trust a coordinator not to keep a second one.

## What's proved, and what's only tested

    stet prove --thorough
    stet test --thorough --scripts

These things are proved. The proofs are about calls that return, and take Stet's word for how its store works.

- **A standing follows from the member's history.** Each worked shift settles one cycle, oldest first. A member is suspended exactly when their deadline has passed and no booking that was made by it still protects them. Their record and the door both give that standing.
- **A corrected mark counts as one that was always right,** given the same bookings, excuses and start date. A correction doesn't undo what the wrong mark allowed meanwhile.
- **Kept places go in turn,** nearest suspension first. A member is offered a place exactly when there's one that they may have.
- **A switch happens whole or not at all.** It counts as made when the first booking was, and leaves the member's deadline and right to shop as they were.
- **A member's record has a later deadline to warn of** exactly when they have a makeup booked, and working all their bookings would still leave them suspended over a cycle that has ended.
- **No change breaks the rules in `State.rules`,** in src/state.stet, though the one on names is only checked. Among them, nobody marks their own attendance, no mark or booking is erased, and a held place is only freed for a reason. No change overbooks a shift either. These rules are also checked before each save, but say nothing of rows that were saved before they were added.
- **Three lookups keep their secrets.** An excuse's reason is only given to its member or a coordinator, and a shift's sheet to its leader or a coordinator. Only a coordinator is told whose places are held on a shift.

A few rules aren't proved, but are checked on every change: that only a coordinator changes a name, that nobody has two places on one shift, that booking a held date doesn't overbook its shift, and that the app only books a date that's still held for a current member. The proofs rest on those checks of a held date.

Everything else is only tested. That includes that allowed changes go through, that regulars' dates are held and booked on time, time zones, the reasons by date, the coordinators' overview, finding someone at the door, the other warnings, what the page shows, and that replies give no secret away. The tests run the real page and server through races, crashes and lost replies, and compare standings, regulars and switches with separate models. src/readme.tests follows the six steps above.

## Known limits

These five bugs haven't been mended:

- A suspended coordinator can backdate her own booking, and so go on shopping, by switching the co-op to a time zone where it's still her deadline's day.
- A start date can be moved past a shift that's unmarked or wrongly marked as missed, and marking it as worked can then give a better standing than if the mark had always been right.
- Calling off an old shift can make the reasons show a past suspension as beginning on the day of the call-off, though today's standing is right.
- The reasons name a shift by its job and date alone, so a switch between two times of one job on one day reads “Switched from Produce on Mar 3 to Produce on Mar 3”.
- A regular's date that was passed over still reads “Passed over”, and not “Canceled”, after they sign up for it by hand and then switch away.

These four traps follow from the rules:

- Two crews on one job at one time make one slot, so a regular may be put on the wrong crew unless the two jobs have different names.
- A replacement has to be posted after the first shift is called off, or that shift's regulars are passed over for it.
- Disabling an account can't be fully undone, since enabling it brings back none of its bookings, its regular shift or the shifts that it led, and a makeup that's booked again may be too late.
- Posting too few places for the regulars can't be fully undone, since a date that was passed over isn't held when places are added.

## Finding your way

The server is in src/. Start with history.stet, replay.stet, standing.stet and makeup_line.stet, which are the idea. state.stet has the saved data, rules.stet says what no change may break, and access.stet says who may do what. The co-op's numbers are in share/policy.stet, and the claims and the page's wording repeat them. [AGENTS.md](AGENTS.md) has what to know before you change anything.

The page starts in site/src/app.stet. It uses Stet's look, icons, avatars, data tables, dialogs, menus, toasts and combobox. The schedule, the attendance sheet, a regular's dates and the shifts to switch to are lists rather than data tables, since they have one natural order and nothing to sort or page. That last isn't a combobox, since it also says why a shift can't be had, and two shifts may have the same label. There are no tabs, since each screen has an address of its own.

## Putting it online
Stet's pages are experimental.

For a hosting service, run `stet release --verify --target x86_64-linux-gnu` and then `stet deploy docker`, which adds a Dockerfile and out/backup. Ship everything in out/, and give it these settings. `stet doc DEPLOY BACKUPS` has the rest.
- HOST=0.0.0.0 serves other machines, and PORT is 8080 by default. HOSTS lists the names that people call it by, separated by commas, such as shifts.example.com or a router's nas.lan or nas.fritz.box. The server refuses any other, apart from an address or a local name such as localhost.
- STET_BEHIND_PROXY=https says that a proxy in front of it handles TLS. With no proxy, as on a local network, set it to `none`. Passwords and cookies then travel unencrypted.
- DATA is the folder that it saves in, which has to be on a disk that lasts. After the first start, set DATA_THERE=1, so that it won't start empty if that disk is missing. Back it up with `out/backup --from FOLDER --to NEW_FOLDER`, and never with cp.
- ADMIN_EMAIL and ADMIN_PASSWORD add a coordinator. Use an address that's yours, since its mail can reset the password. If no coordinator can sign in, a new address adds another.
- SMTP is the mail relay's HOST:PORT, and SMTP_LOGIN is user:password@HOST if it needs a login. MAIL_FROM is the sender's address, and SITE_URL is where a mail's links lead.
