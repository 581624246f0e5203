// Each of these plays a scene twice, changing only a secret, and fails if any route then sends an
// outsider something different. So where NOTES.md lets someone learn a little, both worlds agree on
// that much, and differ in the rest.
import calls { Edit, Seen }
import server/scenarios { Reply, TestClient, wait }
import server/two_worlds
import ./account { signed_in }
import ./attendance
import ./helpers { Member, at, date, day, enrolled, mark_as, post, sheet_of }
import ./main { play }
import ./people { invited }
import ./roster
import ./shifts { Details }
import ./state { Mark }
import ./door

with scenarios

// two_worlds can't make up the arguments of these, so each outsider has to send them in the scene.
pub fn try_the_office(outsider: TestClient, member_id: Str, days_ago: Int = 0) {
  _ = outsider.post_call(Server.shifts.post(Details { title: "Produce" }, at(1)))
  _ = outsider.post_call(Server.roster.move_start(member_id, Edit.of(date(-days_ago), date(1))))
}

// Marks the first person on a shift.
fn marking(coordinator: TestClient, shift_id: Str, mark: Mark) -> Reply {
  seen = Seen.of(sheet_of(coordinator, shift_id)[0].tick)
  coordinator.post_call(Server.attendance.mark(seen, mark))
}

// ## A squad leader

test "a leader who is refused for a clash isn't told which shift it's with" {
  set_time_limit(5m)
  had_signed_up = each(false, true)
  two_worlds.run(play, worlds => {
    (cora, ann, lee) = (signed_in("admin"), enrolled("ann"), enrolled("lee", role: :leader))
    own = post(cora, "Produce", at(0, hour: 10), leader_id: lee.id)
    (dairy, bulk) = (post(cora, "Dairy", at(0, hour: 9)), post(cora, "Bulk", at(0, hour: 11)))
    if had_signed_up { _ = ann.sign_up(own) }
    wait(2h)
    if had_signed_up { mark_as(lee.client, own, ann, :missed) }

    _ = worlds.secretly_either(
      owner: cora,
      outsiders: [copy lee.client],
      () => cora.post_call(Server.attendance.add_walk_in(dairy, ann.id)),
      () => cora.post_call(Server.attendance.add_walk_in(bulk, ann.id)),
    )
    refusal = if had_signed_up {
      marking(lee.client, own, :worked)
    } else {
      lee.client.post_call(Server.attendance.add_walk_in(own, ann.id))
    }

    expect refusal.contains("for another shift at")
    try_the_office(lee.client, ann.id)
  })
}

// Ann may shop in both worlds if she started 30 days ago, and in neither if it was 90.
test "a leader can't tell how another squad was marked, unless that changes who may shop" {
  set_time_limit(5m)
  days_ago = each(30, 90)
  two_worlds.run(play, worlds => {
    (cora, ann) = (signed_in("admin"), enrolled("ann", days_ago: days_ago))
    (lee, max) = (enrolled("lee", role: :leader), enrolled("max", role: :leader))
    own = post(cora, "Produce", at(0, hour: 12), leader_id: lee.id)
    other = post(cora, "Dairy", at(0, hour: 10), leader_id: max.id)
    _ = (ann.sign_up(own), ann.sign_up(other))
    wait(3h)
    mark_as(lee.client, own, ann, :missed)
    seen = Seen.of(sheet_of(cora, other)[0].tick)

    _ = worlds.secretly_either(
      owner: cora,
      outsiders: [copy lee.client],
      () => marking(cora, other, :worked),
      () => marking(cora, other, :missed),
    )
    expect lee.client.send(Server.door.look_up("ann"))[0].may_shop == (days_ago == 30)
    _ = lee.client.post_call(Server.attendance.mark(seen, :worked))
    _ = lee.client.post_call(Server.attendance.add_walk_in(other, ann.id))
    try_the_office(lee.client, ann.id, days_ago: days_ago)
  })
}

test "a leader who is refused for a clash can't tell whether the other shift has been marked" {
  set_time_limit(5m)
  two_worlds.run(play, worlds => {
    (cora, ann, lee) = (signed_in("admin"), enrolled("ann"), enrolled("lee", role: :leader))
    own = post(cora, "Produce", at(0, hour: 10), leader_id: lee.id)
    other = post(cora, "Dairy", at(0, hour: 10))
    _ = ann.sign_up(other)
    wait(1h)
    _ = worlds.secretly(
      owner: cora,
      outsiders: [copy lee.client],
      () => marking(cora, other, :worked),
    )
    expect lee.client.send(Server.attendance.add_walk_in(own, ann.id)) fails e
      and e.message == "Already signed up for another shift at that time."
    try_the_office(lee.client, ann.id)
  })
}

// Ann is further behind in the second world, but the door says the same. It still does if Lee adds
// her as a walk-in, which wouldn't be so if one shift were enough to lift her suspension.
test "the door doesn't say why someone may shop, or how far behind they are if they may not" {
  set_time_limit(5m)
  (first, second) = each((5, 35), (90, 200))
  two_worlds.run(play, worlds => {
    (cora, (_, ann_id)) = (signed_in("admin"), invited("ann"))
    lee = enrolled("lee", role: :leader)
    _ = post(cora, "Produce", at(-1), leader_id: lee.id)
    _ = post(cora, "Dairy", at(1), kept: 1, leader_id: lee.id)
    _ = worlds.secretly_either(
      owner: cora,
      outsiders: [copy lee.client],
      () => cora.post_call(Server.roster.enroll(ann_id, date(-first))),
      () => cora.post_call(Server.roster.enroll(ann_id, date(-second))),
    )
    expect lee.client.send(Server.door.look_up("ann"))[0].may_shop == (first == 5)
    try_the_office(lee.client, ann_id, days_ago: first)
  })
}
