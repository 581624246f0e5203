import tasks
import server/scenarios { kill, start, wait }
import ./account { joined, signed_in }
import ./helpers { at, change_shift, enrolled, mark_as, post, set_zone }
import ./people
import ./main { play }
import ./shifts { Details }
import ./schedule
import ./history { Visit }
import ./samples { Drawn, book_with, having, visit }

with scenarios

test "five members race for three places, and exactly three get one" {
  play(() => {
    shift = post(signed_in("admin"), "Produce", at(1), places: 3)
    racers = ["ann", "bo", "cy", "di", "ed"].map(name => enrolled(name))
    simulate(only: [], () => {
      replies = tasks.map_index(racers.size, i => {
        racers[i].client.post_call(Server.bookings.sign_up(shift, racers[i].id))
      })

      expect replies.count(reply => reply.status() == 200) == 3
      expect replies.count(reply => reply.contains("This shift is full.")) == 2
    })
  })
}

test "a sign-up that's sent again after a restart takes one place" {
  play(() => {
    (shift, ann) = (post(signed_in("admin"), "Produce", at(1), places: 2), enrolled("ann"))
    same_call = ann.client.with_header("idempotency-key", "k1")
    _ = same_call.send(Server.bookings.sign_up(shift, ann.id))
    kill()
    start([])
    expect same_call.send(Server.bookings.sign_up(shift, ann.id)) == :open
    expect ann.sign_up(shift) fails e and e.message == "Already signed up for this shift."
    expect enrolled("bo").sign_up(shift) == :open
  })
}

test "a sign-up is saved once, even if the server crashes or its disk fails" {
  play(() => {
    (shift, ann) = (post(signed_in("admin"), "Produce", at(1), places: 2), enrolled("ann"))
    same_call = ann.client.with_header("idempotency-key", "k1")
    _ = simulate(() => same_call.post_call(Server.bookings.sign_up(shift, ann.id)))
    expect same_call.send(Server.bookings.sign_up(shift, ann.id)) == :open
    expect ann.client.send(Server.schedule.one(shift)).places.open_left == 1
  })
}

test "sign-up is open from eight weeks before a shift until it starts or is called off" {
  play(() => {
    (cora, ann) = (signed_in("admin"), enrolled("ann"))
    expect ann.sign_up(post(cora, "Far", at(56))) == :open
    expect ann.sign_up(post(cora, "Too far", at(57))) fails e
      and e.message == "Sign-up opens on Tue, Mar 2."

    (soon, off) = (post(cora, "Soon", at(0, hour: 10)), post(cora, "Off", at(3)))
    cora.send(Server.shifts.call_off(off))
    wait(1h)
    expect ann.sign_up(soon) fails e and e.message == "This shift has already started."
    expect ann.sign_up(off) fails e and e.message == "This shift has been called off."
  })
}

test "a member can work two shifts in a row, but not two at once" {
  play(() => {
    (cora, ann) = (signed_in("admin"), enrolled("ann"))
    _ = ann.sign_up(post(cora, "Produce", at(1, hour: 10)))
    expect ann.sign_up(post(cora, "Dairy", at(1, hour: each(9, 11)))) fails e
      and e.message == "Already signed up for Produce at that time."
    expect ann.sign_up(post(cora, "Bulk", at(1, hour: each(8, 12)))) == :open
  })
}

test "only a coordinator signs someone else up, and a stranger can't sign up at all" {
  play(() => {
    (cora, ann, bo, mal) = (signed_in("admin"), enrolled("ann"), enrolled("bo"), joined("mal"))
    shift = post(cora, "Produce", at(1))
    expect bo.client.send(Server.bookings.sign_up(shift, ann.id)) fails e and e.kind is :not_found
    expect mal.send(Server.bookings.sign_up(shift, mal.send(Server.account.me()).id)) fails e
      and e.message == "A coordinator has to enroll you first."
    expect cora.send(Server.bookings.sign_up(shift, ann.id)) == :open
  })
}

test "a shift can't be cut below the places that are taken" {
  play(() => {
    shift = post(signed_in("admin"), "Produce", at(1), places: 3)
    for name in ["ann", "bo"] { _ = enrolled(name).sign_up(shift) }
    (places, kept) = each((1, 0), (3, 2))
    expect change_shift(shift, it => { it = Details { ..it, places, kept } }) fails e
      and e.message == "There have to be enough open places for the 2 already taken."
  })
}

// The clock goes back when the zone is changed, and also when summer time ends.
test "a shift that was worked can't be given up and worked again, even if the clock goes back" {
  play(() => {
    (cora, ann) = (signed_in("admin"), enrolled("ann"))
    shift = post(cora, "Produce", at(0, hour: 10))
    _ = ann.sign_up(shift)
    canceling = Server.bookings.cancel(ann.seen_on(shift))
    wait(1h)
    mark_as(cora, shift, ann, :worked)
    set_zone("America/Denver")

    if each(true, false) {
      expect ann.client.send(canceling) fails e and e.message.contains("too late to cancel")
    } else {
      for is_disabled in [true, false] {
        cora.send(Server.people.set_disabled(ann.id, is_disabled))
      }
    }

    expect cora.send(Server.bookings.sign_up(shift, ann.id)) fails e
      and e.message == "Already signed up for this shift."
  })
}

// ## The warning before a cancellation, on generated histories

test "a cancellation that comes with no warning can be undone by booking again" (
  drawn: List<Drawn>,
  last: Drawn,
) {
  (others, kept) = (drawn.map(it => it.to_visit()), Drawn { ..last, ending: :pending }.to_visit())
  (db, before) = (book_with([kept] + others), having([kept] + others))
  for today in kept.booked_on..=kept.day {
    canceled = [Visit { ..kept, outcome: :canceled(today) }] + others
    rebooked = having(canceled + [visit(today, kept.day, :pending)])
    suspends_at_once =
      standing.on(before, today).may_shop() and not standing.on(having(canceled), today).may_shop()

    risk = Stakes(db, "ann", today).held("0").risk
    expect (risk is :suspension) == suspends_at_once
    if standing.on(having(canceled), today) is :good(_) | :owes(_) { expect risk is :safe }
    if risk is not :safe { continue }
    for day in today..=kept.day + 14 {
      expect standing.on(rebooked, day) == standing.on(before, day)
    }
  }
}
