import tasks
import server/scenarios { wait }
import ./account { signed_in }
import ./helpers { ann_and_bo_join, at, crew, enrolled, go_to, post, post_produce }
import ./main { play }
import ./people
import ./shifts
import ./records

with scenarios

const slot_is_full = "This slot already has as many regulars as the shift has open places."

test "a regular shift is made from a shift to come that the member is signed up for" {
  play(() => {
    (cora, ann) = (signed_in("admin"), enrolled("ann"))
    (soon, off) = (post(cora, "Soon", at(0, hour: 10)), post(cora, "Off", at(3)))
    (dairy, bulk) = (post(cora, "Dairy", at(4)), post(cora, "Bulk", at(5)))
    _ = (ann.sign_up(soon), ann.sign_up(off))
    cora.send(Server.shifts.call_off(off))
    wait(1h)
    for (shift, reason) in [
      (soon, "This shift has already started."),
      (off, "This shift has been called off."),
      (dairy, "Sign up for this shift first."),
    ] {
      expect ann.make_regular(shift) fails e and e.message == reason
    }

    expect ann.record().regular is none
    ann.join(dairy)
    expect ann.join(bulk) fails e
      and e.message == "A member has one regular shift at most. End the other one first."
    expect ann.record().regular?.habit.title == "Dairy"
  })
}

test "only a coordinator starts or ends someone else's regular shift" {
  play(() => {
    (cora, ann, lee) = (signed_in("admin"), enrolled("ann"), enrolled("lee", role: :leader))
    shift = post(cora, "Produce", at(1), leader_id: lee.id)
    _ = ann.sign_up(shift)
    starting = Server.regulars.start(shift, ann.id)
    expect lee.client.send(starting) fails e and e.kind is :not_found
    cora.send(starting)

    ending = Server.regulars.end(Seen.of(ann.regular().habit))
    expect lee.client.send(ending) fails e and e.kind is :not_found
    cora.send(ending)
    expect ann.record().regular is none and ann.record().upcoming.size == 1
  })
}

test "a slot's regulars are counted together, whichever of its shifts they started from" {
  play(() => {
    (cora, ann, bo) = (signed_in("admin"), enrolled("ann"), enrolled("bo"))
    ann.join(post(cora, "Épicerie", at(2), places: 1))
    (title, when, is_same_slot) = each(
      ("ÉPICERIE", at(30), true),
      ("épicerie ", at(30), true),
      ("Epicerie", at(30), false),
      ("Épicerie", at(30, hour: 17), false),
      ("Épicerie", at(16), false),
    )

    ann.end_regular()
    later = post(cora, title, when, places: 1)
    bo.join(later)
    first = ann.record().upcoming[0].shift.id
    if is_same_slot {
      expect ann.make_regular(first) fails e and e.message == slot_is_full
    } else {
      expect ann.make_regular(first) succeeds
    }
  })
}

test "skipping frees one date, but only ending makes room for another regular" {
  play(() => {
    ((produce, ann, bo), cy) = (ann_and_bo_join(), enrolled("cy"))
    ann.skip(produce[4])
    expect cy.sign_up(produce[4]) == :open
    expect cy.make_regular(produce[4]) fails e and e.message.contains("as many regulars")

    go_to(17)
    expect ann.dates()[..2] == ["Mar 31 skipped", "Apr 28 held"]
    bo.end_regular()
    expect crew(produce[4]) == ["cy", "bo"]
    cy.make_regular(produce[4])
    expect cy.dates()[..2] == ["Mar 31 booked", "Apr 28 held"]
  })
}

test "a kept place doesn't make room for a regular" {
  play(() => {
    (shift, ann) = (post_produce()[0], enrolled("ann", days_ago: 30))
    for name in ["bo", "cy"] { enrolled(name).join(shift) }
    expect ann.sign_up(shift) == :kept
    expect ann.make_regular(shift) fails e and e.message == slot_is_full
  })
}

test "three members race to be a slot's regulars, and exactly two are" {
  play(() => {
    shift = post_produce()[0]
    racers = [enrolled("ann"), enrolled("bo"), enrolled("cy", days_ago: 30)]
    for racer in racers { _ = racer.sign_up(shift) }
    simulate(only: [], () => {
      replies = tasks.map_index(racers.size, i => {
        racers[i].client.post_call(Server.regulars.start(shift, racers[i].id))
      })

      expect replies.count(reply => reply.contains(slot_is_full)) == 1
      expect racers.count(racer => racer.record().regular is not none) == 2
    })
  })
}

test "a stale screen doesn't end a newer regular shift" {
  play(() => {
    (produce, ann) = (post_produce(), enrolled("ann"))
    ann.join(produce[0])
    stale = Server.regulars.end(Seen.of(ann.regular().habit))
    ann.end_regular()
    ann.join(produce[1])
    expect ann.client.send(stale) fails e and e.message.contains("has changed")
    expect ann.record().regular is not none
  })
}

test "leaving the co-op ends a regular shift for good" {
  play(() => {
    (cora, shift, ann) = (signed_in("admin"), post_produce()[0], enrolled("ann"))
    ann.join(shift)
    cora.send(Server.people.set_disabled(ann.id, true))
    expect cora.send(Server.regulars.start(shift, ann.id)) fails e
      and e.message == "They've left the co-op."
    cora.send(Server.people.set_disabled(ann.id, false))
    expect cora.send(Server.records.of_member(ann.id)).regular is none
  })
}
