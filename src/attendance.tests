import tasks
import server/scenarios { wait }
import ./account { signed_in }
import ./helpers { Member, at, crew, day, enrolled, mark_as, one_place, post, sheet_of }
import ./main { play }
import ./people
import ./shifts

with scenarios

// Lee leads a shift that starts in an hour, and Ann has signed up. Returns them and the shift's id.
fn lee_and_ann() -> (Member, Member, Text) {
  (lee, ann) = (enrolled("lee", role: :leader), enrolled("ann"))
  shift = post(signed_in("admin"), "Produce", at(0, hour: 10), leader_id: lee.id)
  _ = ann.sign_up(shift)
  (lee, ann, shift)
}

test "a mark has to wait for the shift to start, and a correction is added after it" {
  play(() => {
    (lee, ann, shift) = lee_and_ann()
    expect mark_as(lee.client, shift, ann, :worked) fails e
      and e.message == "A shift can't be marked until it has started."

    wait(1h)
    mark_as(lee.client, shift, ann, :missed)
    mark_as(signed_in("admin"), shift, ann, :worked)
    expect sheet_of(lee.client, shift)[0].marks.map(it => "{it.mark.name} {it.by}")
      == ["missed lee", "worked Coordinator"]
  })
}

test "nobody marks their own attendance, or adds themselves as a walk-in" {
  play(() => {
    (cora, me) = (signed_in("admin"), enrolled("me", role: each(:leader, :coordinator)))
    shift = post(cora, "Produce", at(0, hour: 10), leader_id: me.id)
    earlier = post(cora, "Dairy", at(-1), leader_id: me.id)
    _ = me.sign_up(shift)
    wait(1h)
    reason = "Nobody marks their own attendance. Ask a coordinator to mark yours."
    expect mark_as(me.client, shift, me, :worked) fails e and e.message == reason
    expect me.client.send(Server.attendance.add_walk_in(earlier, me.id)) fails e
      and e.message == reason
    mark_as(cora, shift, me, :worked)
  })
}

test "a member, another squad's leader and a demoted leader can't see or mark a sheet" {
  play(() => {
    (lee, ann, shift) = lee_and_ann()
    (bo, max) = (enrolled("bo"), enrolled("max", role: :leader))
    wait(1h)
    seen = Seen.of(sheet_of(lee.client, shift)[0].tick)
    signed_in("admin").send(Server.people.set_role(lee.id, :member))
    for other in [copy bo.client, max.client, lee.client] {
      expect other.send(Server.attendance.sheet(shift)) is none
      expect other.send(Server.attendance.mark(seen, :worked)) fails e and e.kind is :not_found
      expect other.send(Server.attendance.add_walk_in(shift, bo.id)) fails e
        and e.kind is :forbidden
    }

    expect ann.client.send(Server.attendance.mark(seen, :worked)) fails e and e.kind is :forbidden
  })
}

test "a mark from a sheet that's out of date doesn't overwrite a newer one" {
  play(() => {
    (lee, ann, shift) = lee_and_ann()
    wait(1h)
    seen = Seen.of(sheet_of(lee.client, shift)[0].tick)
    mark_as(signed_in("admin"), shift, ann, :worked)
    lee.client.send(Server.attendance.mark(seen, :worked))
    expect lee.client.send(Server.attendance.mark(seen, :missed)) fails e
      and e.message == "Someone else has just marked them. Look again."
    expect sheet_of(lee.client, shift)[0].marks.map(it => it.mark) == [:worked]
  })
}

test "someone who canceled can't be marked from an old sheet, but can be added as a walk-in" {
  play(() => {
    (cora, ann, shift) = (signed_in("admin"), enrolled("ann"), one_place("Produce", 0, hour: 10))
    _ = ann.sign_up(shift)
    seen = Seen.of(sheet_of(cora, shift)[0].tick)
    ann.cancel(shift)
    wait(2h)
    expect cora.send(Server.attendance.mark(seen, :worked)) fails e
      and e.message == "They canceled before the shift."
    cora.send(Server.attendance.add_walk_in(shift, ann.id))
    expect crew(shift) == ["ann"] and ann.record().standing == :good(day(55))
  })
}

test "a walk-in is marked as worked once, and only if they're a member" {
  play(() => {
    (lee, _, shift) = lee_and_ann()
    adding = Server.attendance.add_walk_in(shift, enrolled("bo").id)
    expect lee.client.send(adding) fails e and e.message.contains("until it has started")
    wait(1h)
    lee.client.send(adding)
    expect lee.client.send(adding) fails e and e.message == "Already signed up for this shift."
    expect lee.client.send(Server.attendance.add_walk_in(shift, "nobody")) fails e
      and e.message == "They aren't a member of the co-op."
    expect sheet_of(lee.client, shift).map(line => line.tick.mark) == [none, :worked]
  })
}

test "someone who went to the wrong squad is credited with one shift, and never both" {
  play(() => {
    ((lee, ann, shift), cora) = (lee_and_ann(), signed_in("admin"))
    adding = Server.attendance.add_walk_in(post(cora, "Dairy", at(0, hour: 10)), ann.id)
    wait(1h)
    expect cora.send(adding) fails e and e.message == "Already signed up for Produce at that time."
    mark_as(lee.client, shift, ann, :missed)
    cora.send(adding)
    for (marker, other) in [(cora, "Dairy"), (copy lee.client, "another shift")] {
      expect mark_as(marker, shift, ann, :worked) fails e
        and e.message
          == "They're down for {other} at the same time. That has to be corrected first."
    }
  })
}

test "a shift is either worked or called off, and never both" {
  play(() => {
    ((lee, ann, shift), cora) = (lee_and_ann(), signed_in("admin"))
    wait(1h)
    if each(true, false) {
      mark_as(lee.client, shift, ann, :worked)
      expect cora.send(Server.shifts.call_off(shift)) fails e
        and e.message == "Someone is marked as having worked this shift, so it can't be called off."
    } else {
      cora.send(Server.shifts.call_off(shift))
      expect mark_as(lee.client, shift, ann, :worked) fails e
        and e.message == "This shift was called off."
    }
  })
}

test "two squads race to credit one member for the same hours, and only one does" {
  play(() => {
    (cora, ann, lee) = (signed_in("admin"), enrolled("ann"), enrolled("lee", role: :leader))
    posted = [post(cora, "Dairy", at(-1)), post(cora, "Bulk", at(-1, hour: 19), leader_id: lee.id)]
    markers = [cora, lee.client]
    simulate(only: [], () => {
      replies = tasks.map_index(2, i => {
        markers[i].post_call(Server.attendance.add_walk_in(posted[i], ann.id))
      })

      expect replies.map(reply => reply.status()).sorted() == [200, 400]
      expect ann.record().bookings.size == 1
    })
  })
}

test "a mark races a call-off, and only one of them is saved" {
  play(() => {
    ((lee, ann, shift), cora) = (lee_and_ann(), signed_in("admin"))
    wait(1h)
    seen = Seen.of(sheet_of(lee.client, shift)[0].tick)
    simulate(only: [], () => {
      statuses = tasks.map_index(2, i => match i {
        0 => lee.client.post_call(Server.attendance.mark(seen, :worked)).status()
        else => cora.post_call(Server.shifts.call_off(shift)).status()
      })

      booked = copy ann.record().bookings[0]
      expect (statuses[0], statuses[1], booked.marks.size)
        == if booked.shift.is_called_off { (400, 200, 0) } else { (200, 400, 1) }
    })
  })
}
