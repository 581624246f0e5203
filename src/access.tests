import server/access_test { Customer }
import server/scenarios { anonymous }
import server/two_worlds
import ./account { joined, signed_in }
import ./helpers { at, day, enrolled, post }
import ./main { play }
import ./people { invited }
import ./attendance
import ./excuses

// This fails if a user can see or change what's another's, or use what's only for staff. It finds
// each export by itself. What the app is meant to share is listed here.
test "each route keeps users apart" with scenarios {
  set_time_limit(5m)
  access_test.run(play, set_up_users, [
    :shared("/_calls/account/join"),
    :shared("/_calls/reset/*"),
    :shared("/_calls/schedule/*"),
    :shared_input("/_calls/attendance/sheet", "shift_id"),  // It's none unless they run the shift.
    :shared_input("/_calls/bookings/sign_up", "shift_id"),
  ])
}

// The test above lets a `:shared` route send anything. This one plays a scene twice, changing only
// a secret, and fails if any route then sends an outsider something different.
test "only coordinators can tell what a member's email address is" with scenarios {
  set_time_limit(5m)
  two_worlds.run(play, worlds => {
    (admin, (bo, _)) = (signed_in("admin"), invited("bo"))
    _ = worlds.secretly_either(
      owner: admin,
      outsiders: [bo, anonymous()],
      () => admin.post_call(Server.people.invite("Ann", "ann@example.com", :member)),
      () => admin.post_call(Server.people.invite("Ann", "amy@example.com", :member)),
    )
  })
}

test "only its member and coordinators can tell why a cycle was excused" with scenarios {
  set_time_limit(5m)
  two_worlds.run(play, worlds => {
    (admin, ann, bo, lee) =
      (signed_in("admin"), enrolled("ann"), enrolled("bo"), enrolled("lee", role: :leader))
    _ = worlds.secretly_either(
      owner: admin,
      outsiders: [copy bo.client, copy lee.client],
      () => admin.post_call(Server.excuses.grant(ann.id, day(0), "Surgery")),
      () => admin.post_call(Server.excuses.grant(ann.id, day(0), "Vacation")),
    )
  })
}

const only_for_coordinators: List<Text> = [
  "/_calls/coop/*", "/_calls/excuses/*", "/_calls/overview/*", "/_calls/people/*",
  "/_calls/roster/*", "/_calls/shifts/*",
]

const only_for_leaders: List<Text> = [
  "/_calls/attendance/mark", "/_calls/attendance/add_walk_in", "/_calls/door/*", "/_calls/duties/*",
]

// This is called for each of two users, on one server. If the test can't make an export work, it
// prints a line to add here, and a release waits for that.
fn set_up_users(name: Str) -> Customer {
  (member, signed_out, admin) = (enrolled(name), joined("old-{name}"), signed_in("admin"))
  expect signed_out.post("/_calls/sign_out", "").status() == 204
  (leader, leaver) =
    (enrolled("leader-{name}", role: :leader), enrolled("left-{name}", role: :coordinator))
  _ = member.sign_up(post(admin, "Produce", at(1), leader_id: leader.id))
  _ = post(admin, "Dairy", at(2))
  past = post(admin, "Bulk", at(-1), leader_id: leader.id)
  leader.client.send(Server.attendance.add_walk_in(past, member.id))
  admin.send(Server.excuses.grant(member.id, day(0), "{name} is ill"))
  _ = enrolled("new-{name}")
  Customer {
    people: [member.client],
    staff: [copy admin, copy leader.client],  // They may see other users' data.
    staff_only: only_for_coordinators + only_for_leaders,
    refused: [(signed_out, "/_calls/account/me"), (leader.client, only_for_coordinators.join(" "))],
    leavers: [(leaver.client, admin.new_call(Server.people.set_disabled(leaver.id, true)))],
  }
}
