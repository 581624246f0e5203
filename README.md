# Shift Book

A food co-op's shift book. Each member owes one work shift every four weeks in return for shopping there. Coordinators post shifts, members sign up, and squad leaders record who came. The app replays that history to say who is in good standing, who owes a makeup by when, and who is suspended, with the reasons laid out by date. Some places are kept for makeups, and go first to those nearest suspension.

[NOTES.md](NOTES.md) has the rules, who may see and do what, and the open questions.

## Starting it

    ADMIN_EMAIL=you@example.com ADMIN_PASSWORD=… stet run --watch

That needs Node 22.15 or later. Open http://127.0.0.1:8081 and sign in, and you're the first coordinator. Your first screen lists what to set up. Other people join with a code that's mailed to them, or you invite them, and `stet run` prints that mail. Then enroll them under Members. To see someone fall behind without waiting, give them a start date five weeks ago.

Coordinators can demote or disable each other. The rules go by accounts, so they trust a coordinator not to keep a second one.

## What's proved

These are proved of the replay, for every history (src/history.stet and src/standing.stet):
- Each worked shift settles its own cycle, the oldest that's neither settled nor excused.
- A member is in good standing exactly when they've worked as many shifts as their ended cycles call for.
- Nobody is suspended while holding an upcoming makeup that they booked by their deadline, or if they've worked every shift that was due two weeks ago.
- A booking counts only by its last mark, whatever it was marked before, and whoever marked it and when (src/replay.stet).

Collecting a member's bookings and excuses for the replay is only tested. So are when a booking stops protecting, and the list of cycles and reasons.

These are proved of every mutation, and also checked before each save (`State.rules`, in src/state.stet):
- Nobody marks their own attendance. Only a shift's leader or a coordinator marks it, once it has started. A mark is signed and never erased.
- No shift is overbooked, in its open places or its kept ones.
- Only its member or a coordinator signs up or cancels. No booking is backdated, and no booking or shift is moved or erased.
- Only a coordinator changes shifts, memberships, excuses or settings. Nobody excuses their own cycle or moves their own start date.
- A kept place goes only to a member whose turn it is. The functions that decide that are proved to refuse anyone who isn't behind by more than they've booked, to leave a place for each earlier deadline, and never to make the nearest deadline wait while there is a place. Finding everyone's deadlines and counting the free places are only tested.

It's also proved that the one function which can read an excuse's reason gives it only to its owner or a coordinator.

## What's only tested

Everything else, including that allowed changes go through, who may see what, time zones, and all of the page. The replay is compared, on generated histories, with a separate model that keeps the book a day at a time. Scenes run the real page and server with races, stale screens, lost replies, crashes and strangers.

    stet prove --thorough
    stet test --thorough --scripts

## Finding your way

- src/ is the server. Start with history.stet, standing.stet and makeup_line.stet, which are the idea. state.stet has the saved data, rules.stet what no change may break, and access.stet who may do what. Run `stet accept` after changing a saved type.
- site/ is the page, which starts in site/src/app.stet. share/policy.stet has the co-op's numbers, which the claims and the page's wording repeat.
- The page uses Stet's look, icons, avatars, data tables, dialogs, menus, toasts and combobox. The schedule and the attendance sheet are lists rather than data tables, since they have one natural order and nothing to sort or page. It has no tabs, since each screen has an address of its own.

No standing is saved. Finding whose turn it is replays everyone, which took about 26 ms for 1,000 members with five years of history each.

## Putting it online
Stet's pages are experimental.

For a hosting service, run `stet release --verify --target x86_64-linux-gnu` and then `stet deploy docker`, which adds a Dockerfile and out/backup. Ship everything in out/, and give it these settings. `stet doc DEPLOY BACKUPS` has the rest.
- HOST=0.0.0.0 serves other machines, and PORT is 8080 by default. HOSTS lists the names that people call it by, separated by commas, such as shifts.example.com or a router's nas.lan or nas.fritz.box. The server refuses any other, apart from an address or a local name such as localhost.
- STET_BEHIND_PROXY=https says that a proxy in front of it handles TLS. With no proxy, as on a local network, set it to `none`. Passwords and cookies then travel unencrypted.
- DATA is the folder that it saves in, which has to be on a disk that lasts. After the first start, set DATA_THERE=1, so that it won't start empty if that disk is missing. Back it up with `out/backup --from FOLDER --to NEW_FOLDER`, and never with cp.
- ADMIN_EMAIL and ADMIN_PASSWORD add a coordinator. Use an address that's yours, since its mail can reset the password. If no coordinator can sign in, a new address adds another.
- SMTP is the mail relay's HOST:PORT, and SMTP_LOGIN is user:password@HOST if it needs a login. MAIL_FROM is the sender's address, and SITE_URL is where a mail's links lead.
