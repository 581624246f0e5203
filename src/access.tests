import calls { Edit, Seen }
import server/access_test { Customer }
import server/request_search
import server/scenarios { anonymous, checkpoint }
import server/two_worlds
import ./account { joined, mailed_code, signed_in }
import ./bookings { Stake }
import ./helpers {
  Member, at, day, enrolled, invited, mark_as, date, post, sheet_of, try_the_office,
}
import ./main { play }
import ./people
import ./reset
import ./roster
import ./attendance
import ./excuses
import ./switches

// This fails if a user can see or change what's another's, or use what's only for staff. It finds
// each export by itself. What the app is meant to share is listed here.
test "each route keeps users apart" with scenarios {
  set_time_limit(5m)
  access_test.run(play, set_up_users, [
    :shared("/_calls/account/join"),
    :shared_input("/_calls/account/change_password", "new_password"),  // It may be any text.
    :shared("/_calls/reset/*"),
    :shared("/_calls/schedule/*"),
    :shared_input("/_calls/bookings/sign_up", "shift_id"),
    :shared_input("/_calls/regulars/start", "shift_id"),
    :shared_input("/_calls/switches/switch", "shift_id"),
    :shared_reply("/_calls/switches/alternatives"),  // It lists shifts from the schedule.

    // A leader may look up any member, and add them to a shift that they lead.
    :shared_reply("/_calls/door/look_up /_calls/duties/find_members"),
    :shared_input("/_calls/attendance/add_walk_in", "member_id"),
  ])
}

// The test above lets a `:shared` route send anything. This one plays a scene twice, changing only
// a secret, and fails if any route then sends an outsider something different.
test "only coordinators can tell what a member's email address is" with scenarios {
  set_time_limit(5m)
  two_worlds.run(play, worlds => {
    (admin, (bo, bo_id)) = (signed_in("admin"), invited("bo"))
    _ = worlds.secretly_either(
      owner: admin,
      outsiders: [bo, anonymous()],
      () => admin.post_call(Server.people.invite("Ann", "ann@example.com", :member)),
      () => admin.post_call(Server.people.invite("Ann", "amy@example.com", :member)),
    )
    try_the_office(bo, bo_id)
  })
}

test "only its member and coordinators can tell why a cycle was excused" with scenarios {
  set_time_limit(5m)
  two_worlds.run(play, worlds => {
    (admin, ann, bo, lee) =
      (signed_in("admin"), enrolled("ann"), enrolled("bo"), enrolled("lee", role: :leader))
    _ = worlds.secretly_either(
      owner: admin,
      outsiders: [copy bo.client, copy lee.client],
      () => admin.post_call(Server.excuses.grant(ann.id, day(0), "Surgery")),
      () => admin.post_call(Server.excuses.grant(ann.id, day(0), "Vacation")),
    )
    for outsider in [bo.client, lee.client] { try_the_office(outsider, ann.id) }
  })
}

test "a member in good standing can't tell how another was marked" with scenarios {
  set_time_limit(5m)
  two_worlds.run(play, worlds => {
    (admin, ann, bo) = (signed_in("admin"), enrolled("ann", days_ago: 50), enrolled("bo"))
    shift = post(admin, "Produce", at(0, hour: 10))
    _ = (ann.sign_up(shift), bo.sign_up(shift))
    scenarios.wait(1h)
    seen = Seen.of(sheet_of(admin, shift)[0].tick)
    _ = worlds.secretly_either(
      owner: admin,
      outsiders: [copy bo.client, anonymous()],
      () => admin.post_call(Server.attendance.mark(seen, :worked)),
      () => admin.post_call(Server.attendance.mark(seen, :missed)),
    )
    try_the_office(bo.client, ann.id, days_ago: 50)
    _ = bo.client.post_call(Server.attendance.add_walk_in(shift, ann.id))
    _ = bo.client.post_call(Server.bookings.cancel(Seen.of(Stake {
      booking_id: seen.value.booking_id,
      risk: :safe,
    })))

    _ = bo.client.post_call(Server.switches.switch(seen.value.booking_id, shift))
  })
}

test "no request breaks a rule or crashes" (seed: request_search.Seed) with scenarios {
  set_time_limit(10m)
  request_search.run(play, seed, set_up_users)
}

const only_for_coordinators: List<Text> = [
  "/_calls/coop/*", "/_calls/excuses/*", "/_calls/overview/*", "/_calls/people/*",
  "/_calls/roster/*", "/_calls/shifts/*", "/_calls/slots/*",
]

const only_for_leaders: List<Text> = [
  "/_calls/attendance/mark", "/_calls/attendance/add_walk_in", "/_calls/door/*", "/_calls/duties/*",
]

// This is called for each of two squads, on one server. If the test can't make an export work, it
// prints a line to add here, and a release waits for that.
fn set_up_users(name: Str) -> Customer {
  (admin, member, signed_out) = (signed_in("admin"), enrolled(name), enrolled("old-{name}").client)
  expect signed_out.post("/_calls/sign_out", "").status() == 204
  (leader, leaver) =
    (enrolled("leader-{name}", role: :leader), enrolled("left-{name}", role: :coordinator))
  job = "Produce for {name}"
  produce = post(admin, job, at(1), leader_id: leader.id)
  member.join(produce)
  member.end_regular()
  member.make_regular(produce)
  member.skip(post(admin, job, at(29)))
  _ = post(admin, job, at(57))
  dairy = post(admin, "Dairy", at(2))
  _ = member.sign_up(dairy)
  member.cancel(dairy)
  (bakery, deli) = (post(admin, "Bakery", at(3)), post(admin, "Deli", at(4)))
  _ = member.sign_up(bakery)
  booking_id = member.booking_on(bakery)
  past = post(admin, "Bulk", at(-1), leader_id: leader.id)
  admin.send(Server.excuses.grant(member.id, day(0), "{name} is ill"))
  _ = admin.send(Server.people.shifts_led(leader.id))

  // The search replays these with new ids, which it can only follow if each has a reply to itself.
  waiting = joined("new-{name}")
  newcomer = Member { id: waiting.send(Server.account.me()).id, client: waiting }
  admin.send(Server.roster.enroll(newcomer.id, date(0)))
  _ = admin.send(Server.roster.move_start(newcomer.id, Edit.of(date(0), date(-30))))
  _ = admin.send(Server.people.invite("guest-{name}", "guest-{name}@example.com", :leader))
  guest_id = copy admin.send(Server.roster.newcomers())[0].id

  // It can't read mail, so this shows it a code that hasn't been used up.
  since = checkpoint()
  member.client.send(Server.reset.send_link("old-{name}@example.com"))
  _ = member.client.post_call(Server.reset.set_password(mailed_code("old-{name}", since), "short"))

  // These only work once, so the others try each of them first, with all the access that they get.
  leader.client.send(Server.attendance.add_walk_in(past, newcomer.id))
  mark_as(leader.client, past, newcomer, :missed)
  _ = admin.send(Server.people.rename(newcomer.id, Edit.of("new-{name}", "renamed-{name}")))
  admin.send(Server.people.withdraw(guest_id))
  _ = member.client.send(Server.switches.switch(booking_id, deli))
  Customer {
    people: [copy leader.client, copy member.client],
    staff: [copy admin],  // They may see other users' data.
    staff_only: only_for_coordinators,
    refused: [(signed_out, "/_calls/account/me"), (member.client, only_for_leaders.join(" "))],
    leavers: [(leaver.client, admin.new_call(Server.people.set_disabled(leaver.id, true)))],
  }
}
