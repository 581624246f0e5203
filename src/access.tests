import calls { Seen }
import server/access_test { Customer }
import server/request_search
import server/scenarios { TestClient, anonymous }
import server/two_worlds
import ./account { joined, signed_in }
import ./bookings { Held }
import ./helpers { at, day, enrolled, mark_as, post, sheet_of }
import ./main { play }
import ./shifts
import ./people { invited }
import ./attendance
import ./excuses

// This fails if a user can see or change what's another's, or use what's only for staff. It finds
// each export by itself. What the app is meant to share is listed here.
test "each route keeps users apart" with scenarios {
  set_time_limit(5m)
  access_test.run(play, set_up_users, [
    :shared("/_calls/account/join"),
    :shared("/_calls/reset/*"),
    :shared("/_calls/schedule/*"),
    :shared_input("/_calls/attendance/sheet", "shift_id"),  // It's none unless they run the shift.
    :shared_input("/_calls/bookings/sign_up", "shift_id"),
  ])
}

// The test above lets a `:shared` route send anything. This one plays a scene twice, changing only
// a secret, and fails if any route then sends an outsider something different.
test "only coordinators can tell what a member's email address is" with scenarios {
  set_time_limit(5m)
  two_worlds.run(play, worlds => {
    (admin, (bo, _)) = (signed_in("admin"), invited("bo"))
    _ = worlds.secretly_either(
      owner: admin,
      outsiders: [bo, anonymous()],
      () => admin.post_call(Server.people.invite("Ann", "ann@example.com", :member)),
      () => admin.post_call(Server.people.invite("Ann", "amy@example.com", :member)),
    )
    try_to_post(bo)
  })
}

test "only its member and coordinators can tell why a cycle was excused" with scenarios {
  set_time_limit(5m)
  two_worlds.run(play, worlds => {
    (admin, ann, bo, lee) =
      (signed_in("admin"), enrolled("ann"), enrolled("bo"), enrolled("lee", role: :leader))
    _ = worlds.secretly_either(
      owner: admin,
      outsiders: [copy bo.client, copy lee.client],
      () => admin.post_call(Server.excuses.grant(ann.id, day(0), "Surgery")),
      () => admin.post_call(Server.excuses.grant(ann.id, day(0), "Vacation")),
    )
    for outsider in [bo.client, lee.client] { try_to_post(outsider) }
  })
}

test "a member in good standing can't tell how another was marked" with scenarios {
  set_time_limit(5m)
  two_worlds.run(play, worlds => {
    (admin, ann, bo) = (signed_in("admin"), enrolled("ann", days_ago: 50), enrolled("bo"))
    shift = post(admin, "Produce", at(0, hour: 10))
    _ = (ann.sign_up(shift), bo.sign_up(shift))
    scenarios.wait(1h)
    seen = Seen.of(sheet_of(admin, shift)[0].tick)
    _ = worlds.secretly_either(
      owner: admin,
      outsiders: [copy bo.client, anonymous()],
      () => admin.post_call(Server.attendance.mark(seen, :worked)),
      () => admin.post_call(Server.attendance.mark(seen, :missed)),
    )
    try_to_post(bo.client)
    _ = bo.client.post_call(Server.attendance.add_walk_in(shift, ann.id))
    _ = bo.client.post_call(Server.bookings.cancel(Seen.of(Held {
      booking_id: seen.value.booking_id,
      would_suspend: false,
    })))
  })
}

// The tests above can't make up a shift's details, so this sends them for an outsider.
fn try_to_post(outsider: TestClient) {
  _ = outsider.post_call(Server.shifts.post(shifts.Details { title: "Produce" }, at(1)))
}

test "no request breaks a rule or crashes" (seed: request_search.Seed) with scenarios {
  set_time_limit(10m)
  request_search.run(play, seed, set_up_users)
}

const only_for_coordinators: List<Text> = [
  "/_calls/coop/*", "/_calls/excuses/*", "/_calls/overview/*", "/_calls/people/*",
  "/_calls/roster/*", "/_calls/shifts/*",
]

const only_for_leaders: List<Text> = [
  "/_calls/attendance/mark", "/_calls/attendance/add_walk_in", "/_calls/door/*", "/_calls/duties/*",
]

// This is called for each of two users, on one server. If the test can't make an export work, it
// prints a line to add here, and a release waits for that.
fn set_up_users(name: Str) -> Customer {
  (member, signed_out, admin) = (enrolled(name), joined("old-{name}"), signed_in("admin"))
  expect signed_out.post("/_calls/sign_out", "").status() == 204
  (leader, leaver) =
    (enrolled("leader-{name}", role: :leader), enrolled("left-{name}", role: :coordinator))
  _ = member.sign_up(post(admin, "Produce", at(1), leader_id: leader.id))
  _ = post(admin, "Dairy", at(2))
  past = post(admin, "Bulk", at(-1), leader_id: leader.id)
  leader.client.send(Server.attendance.add_walk_in(past, member.id))
  mark_as(leader.client, past, member, :missed)
  admin.send(Server.excuses.grant(member.id, day(0), "{name} is ill"))
  _ = enrolled("new-{name}")
  Customer {
    people: [member.client],
    staff: [copy admin, copy leader.client],  // They may see other users' data.
    staff_only: only_for_coordinators + only_for_leaders,
    refused: [(signed_out, "/_calls/account/me"), (leader.client, only_for_coordinators.join(" "))],
    leavers: [(leaver.client, admin.new_call(Server.people.set_disabled(leaver.id, true)))],
  }
}
