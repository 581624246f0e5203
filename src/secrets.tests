// Each of these plays a scene twice, changing only a secret, and fails if any route then sends an
// outsider something different. So where NOTES.md lets someone learn a little, both worlds agree on
// that much, and differ in the rest.
import calls { Seen }
import server/scenarios { Reply, TestClient, wait }
import server/two_worlds
import ./account { signed_in }
import ./attendance
import ./helpers {
  Member, at, date, day, enrolled, invited, mark_as, post, sheet_of, try_the_office,
}
import ./main { play }
import ./excuses
import ./roster
import ./schedule
import ./state { Mark }
import ./door
import ./regulars
import ./switches

with scenarios

// Marks whoever is on this line of a shift's sheet.
fn marking(marker: TestClient, shift_id: Str, mark: Mark, line: Int = 0) -> Reply {
  seen = Seen.of(sheet_of(marker, shift_id)[line].tick)
  marker.post_call(Server.attendance.mark(seen, mark))
}

// ## A squad leader

test "a leader who is refused for a clash isn't told which shift it's with" {
  set_time_limit(5m)
  had_signed_up = each(false, true)
  two_worlds.run(play, worlds => {
    (cora, ann, lee) = (signed_in("admin"), enrolled("ann"), enrolled("lee", role: :leader))
    own = post(cora, "Produce", at(0, hour: 10), leader_id: lee.id)
    (dairy, bulk) = (post(cora, "Dairy", at(0, hour: 9)), post(cora, "Bulk", at(0, hour: 11)))
    if had_signed_up { _ = ann.sign_up(own) }
    wait(2h)
    if had_signed_up { mark_as(lee.client, own, ann, :missed) }

    _ = worlds.secretly_either(
      owner: cora,
      outsiders: [copy lee.client],
      () => cora.post_call(Server.attendance.add_walk_in(dairy, ann.id)),
      () => cora.post_call(Server.attendance.add_walk_in(bulk, ann.id)),
    )
    refusal = if had_signed_up {
      marking(lee.client, own, :worked)
    } else {
      lee.client.post_call(Server.attendance.add_walk_in(own, ann.id))
    }

    expect refusal.contains("for another shift at")
    try_the_office(lee.client, ann.id)
  })
}

// Ann may shop in both worlds if she started 30 days ago, and in neither if it was 90.
test "a leader can't tell how another squad was marked, unless that changes who may shop" {
  set_time_limit(5m)
  days_ago = each(30, 90)
  two_worlds.run(play, worlds => {
    (cora, ann) = (signed_in("admin"), enrolled("ann", days_ago: days_ago))
    (lee, max) = (enrolled("lee", role: :leader), enrolled("max", role: :leader))
    own = post(cora, "Produce", at(0, hour: 12), leader_id: lee.id)
    other = post(cora, "Dairy", at(0, hour: 10), leader_id: max.id)
    _ = (ann.sign_up(own), ann.sign_up(other))
    wait(3h)
    mark_as(lee.client, own, ann, :missed)
    seen = Seen.of(sheet_of(cora, other)[0].tick)

    _ = worlds.secretly_either(
      owner: cora,
      outsiders: [copy lee.client],
      () => marking(cora, other, :worked),
      () => marking(cora, other, :missed),
    )
    expect lee.client.send(Server.door.look_up("ann"))[0].may_shop == (days_ago == 30)
    _ = lee.client.post_call(Server.attendance.mark(seen, :worked))
    _ = lee.client.post_call(Server.attendance.add_walk_in(other, ann.id))
    try_the_office(lee.client, ann.id, days_ago: days_ago)
  })
}

test "a leader who is refused for a clash can't tell whether the other shift has been marked" {
  set_time_limit(5m)
  two_worlds.run(play, worlds => {
    (cora, ann, lee) = (signed_in("admin"), enrolled("ann"), enrolled("lee", role: :leader))
    own = post(cora, "Produce", at(0, hour: 10), leader_id: lee.id)
    other = post(cora, "Dairy", at(0, hour: 10))
    _ = ann.sign_up(other)
    wait(1h)
    _ = worlds.secretly(
      owner: cora,
      outsiders: [copy lee.client],
      () => marking(cora, other, :worked),
    )
    expect lee.client.send(Server.attendance.add_walk_in(own, ann.id)) fails e
      and e.message == "Already signed up for another shift at that time."
    try_the_office(lee.client, ann.id)
  })
}

// Ann is further behind in the second world, but the door says the same. It still does if Lee adds
// her as a walk-in, which wouldn't be so if one shift were enough to lift her suspension.
test "the door doesn't say why someone may shop, or how far behind they are if they may not" {
  set_time_limit(5m)
  (first, second) = each((5, 35), (90, 200))
  two_worlds.run(play, worlds => {
    (cora, (_, ann_id)) = (signed_in("admin"), invited("ann"))
    lee = enrolled("lee", role: :leader)
    _ = post(cora, "Produce", at(-1), leader_id: lee.id)
    _ = post(cora, "Dairy", at(1), kept: 1, leader_id: lee.id)
    _ = worlds.secretly_either(
      owner: cora,
      outsiders: [copy lee.client],
      () => cora.post_call(Server.roster.enroll(ann_id, date(-first))),
      () => cora.post_call(Server.roster.enroll(ann_id, date(-second))),
    )
    expect lee.client.send(Server.door.look_up("ann"))[0].may_shop == (first == 5)
    try_the_office(lee.client, ann_id, days_ago: first)
  })
}

// ## A member who is behind
// Bo started 30 days ago. He's told how many members a kept place is being saved for, and no more.

// Posts a shift whose only place is kept, and returns Bo and that shift's id.
fn bo_and_kept_place(coordinator: TestClient) -> (Member, Text) {
  (enrolled("bo", days_ago: 30), post(coordinator, "Dairy", at(3), places: 1, kept: 1))
}

// Posts a shift that these members sign up for, and returns its id once it has started.
fn started_shift(coordinator: TestClient, crew: [Member]) -> Text {
  shift = post(coordinator, "Produce", at(0, hour: 10))
  for member in crew { _ = member.sign_up(shift) }
  wait(1h)
  shift
}

const saved_for_one = "The kept places are being saved for 1 member who is nearer suspension."

test "a member who is behind learns whether a kept place is being saved for someone else" {
  play(() => {
    (cora, ann) = (signed_in("admin"), enrolled("ann", days_ago: 40))
    (bo, kept) = bo_and_kept_place(cora)
    mark = each(Mark.worked, Mark.missed)
    mark_as(cora, started_shift(cora, [ann]), ann, mark)
    expect bo.client.send(Server.schedule.one(kept)).choice
      == if mark is :worked { :sign_up(bo.id, :kept) } else { :refused(saved_for_one) }
  })
}

// In one world Ann missed the shift, and in the other Cy did, whose deadline is a week later.
test "he can't tell who it's being saved for, or when their deadline is" {
  set_time_limit(5m)
  two_worlds.run(play, worlds => {
    (cora, ann, cy) =
      (signed_in("admin"), enrolled("ann", days_ago: 40), enrolled("cy", days_ago: 33))
    (bo, kept) = bo_and_kept_place(cora)
    shift = started_shift(cora, [ann, cy])
    _ = worlds.secretly_either(
      owner: cora,
      outsiders: [copy bo.client],
      () => marking(cora, shift, :missed, line: 0),
      () => marking(cora, shift, :missed, line: 1),
    )
    expect bo.sign_up(kept) fails e and e.message == saved_for_one
    try_the_office(bo.client, ann.id, days_ago: 40)
  })
}

// Her deadline is after his, or the same day, or she's suspended in both worlds.
test "he can't tell how someone was marked who isn't ahead of him either way" {
  set_time_limit(5m)
  days_ago = each(29, 30, 90)
  two_worlds.run(play, worlds => {
    (cora, ann) = (signed_in("admin"), enrolled("ann", days_ago: days_ago))
    (bo, kept) = bo_and_kept_place(cora)
    shift = started_shift(cora, [ann])
    _ = worlds.secretly_either(
      owner: cora,
      outsiders: [copy bo.client],
      () => marking(cora, shift, :worked),
      () => marking(cora, shift, :missed),
    )
    expect bo.client.send(Server.schedule.one(kept)).choice == :sign_up(bo.id, :kept)
    try_the_office(bo.client, ann.id, days_ago: days_ago)
  })
}

// Ann drops out of the line in both worlds: by working in one, and by an excuse in the other.
test "he can't tell why someone is no longer ahead of him" {
  set_time_limit(5m)
  two_worlds.run(play, worlds => {
    (cora, ann) = (signed_in("admin"), enrolled("ann", days_ago: 40))
    (bo, kept) = bo_and_kept_place(cora)
    shift = started_shift(cora, [ann])
    mark_as(cora, shift, ann, :missed)
    expect bo.sign_up(kept) fails e and e.message == saved_for_one
    _ = worlds.secretly_either(
      owner: cora,
      outsiders: [copy bo.client],
      () => marking(cora, shift, :worked),
      () => cora.post_call(Server.excuses.grant(ann.id, day(-40), "Ill")),
    )
    expect bo.client.send(Server.schedule.one(kept)).choice == :sign_up(bo.id, :kept)
    try_the_office(bo.client, ann.id, days_ago: 40)
  })
}

// Ann missed her shift in the second world, but there's a place for each of them.
test "he can't tell that anyone is ahead of him while there are places enough" {
  set_time_limit(5m)
  two_worlds.run(play, worlds => {
    (cora, ann) = (signed_in("admin"), enrolled("ann", days_ago: 40))
    (bo, kept) = bo_and_kept_place(cora)
    _ = post(cora, "Bulk", at(4), places: 1, kept: 1)
    shift = started_shift(cora, [ann])
    _ = worlds.secretly_either(
      owner: cora,
      outsiders: [copy bo.client],
      () => marking(cora, shift, :worked),
      () => marking(cora, shift, :missed),
    )
    expect bo.client.send(Server.schedule.one(kept)).choice == :sign_up(bo.id, :kept)
    try_the_office(bo.client, ann.id, days_ago: 40)
  })
}

// ## Regulars

test "neither a shift's leader nor another member can tell whose place is held on it" {
  set_time_limit(5m)
  two_worlds.run(play, worlds => {
    (cora, ann, bo) = (signed_in("admin"), enrolled("ann"), enrolled("bo"))
    (cy, lee) = (enrolled("cy"), enrolled("lee", role: :leader))
    first = post(cora, "Produce", at(2), places: 3, kept: 0, leader_id: lee.id)
    later = post(cora, "Produce", at(30), places: 1, leader_id: lee.id)
    _ = (ann.sign_up(first), bo.sign_up(first), cy.sign_up(first))
    _ = worlds.secretly_either(
      owner: cora,
      outsiders: [copy lee.client, copy cy.client],
      () => cora.post_call(Server.regulars.start(first, ann.id)),
      () => cora.post_call(Server.regulars.start(first, bo.id)),
    )
    expect sheet_of(lee.client, later).is_empty()
    expect cy.sign_up(later) fails e and e.message == "This shift is full."
    for outsider in [lee.client, cy.client] {
      _ = outsider.post_call(Server.regulars.start(first, ann.id))
      _ = outsider.post_call(Server.regulars.skip(later, ann.id))
      try_the_office(outsider, ann.id)
    }
  })
}

// ## Switches

// As above, either Ann or Cy missed the shift. Bo has an open place, and wants the kept one
// instead.
test "a member who is refused a switch can't tell who the kept place is being saved for" {
  set_time_limit(5m)
  two_worlds.run(play, worlds => {
    (cora, ann, cy) =
      (signed_in("admin"), enrolled("ann", days_ago: 40), enrolled("cy", days_ago: 33))
    ((bo, kept), own) = (bo_and_kept_place(cora), post(cora, "Bulk", at(4)))
    _ = bo.sign_up(own)
    shift = started_shift(cora, [ann, cy])
    _ = worlds.secretly_either(
      owner: cora,
      outsiders: [copy bo.client],
      () => marking(cora, shift, :missed, line: 0),
      () => marking(cora, shift, :missed, line: 1),
    )
    expect bo.client.send(Server.switches.alternatives(bo.booking_on(own))).map(it => it.chance)
      == [:refused(saved_for_one)]
    expect bo.switch(own, kept) fails e and e.message == saved_for_one
    try_the_office(bo.client, ann.id, days_ago: 40)
  })
}
