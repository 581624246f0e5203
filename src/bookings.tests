import tasks
import test_tabs { css }
import server/scenarios { kill, start, wait }
import ./account { joined, signed_in }
import ./helpers { at, day, enrolled, mark_as, one_place, post, set_zone }
import ./people
import ./main { play }
import ./shifts
import ./schedule
import ./history { Visit }
import ./samples { Drawn, book_with, having, visit }

with scenarios

// ## Signing up

test "five members race for three places, and exactly three get one" {
  play(() => {
    shift = post(signed_in("admin"), "Produce", at(1), places: 3)
    racers = ["ann", "bo", "cy", "di", "ed"].map(name => enrolled(name))
    simulate(only: [], () => {
      replies = tasks.map_index(racers.size, i => {
        racers[i].client.post_call(Server.bookings.sign_up(shift, racers[i].id))
      })

      expect replies.count(reply => reply.status() == 200) == 3
      expect replies.count(reply => reply.contains("This shift is full.")) == 2
    })
  })
}

test "a sign-up that's sent again after a restart takes one place" {
  play(() => {
    (shift, ann) = (post(signed_in("admin"), "Produce", at(1), places: 2), enrolled("ann"))
    same_call = ann.client.with_header("idempotency-key", "k1")
    _ = same_call.send(Server.bookings.sign_up(shift, ann.id))
    kill()
    start([])
    expect same_call.send(Server.bookings.sign_up(shift, ann.id)) == :open
    expect ann.sign_up(shift) fails e and e.message == "Already signed up for this shift."
    expect enrolled("bo").sign_up(shift) == :open
  })
}

test "a sign-up is saved once, even if the server crashes or its disk fails" {
  play(() => {
    (shift, ann) = (post(signed_in("admin"), "Produce", at(1), places: 2), enrolled("ann"))
    same_call = ann.client.with_header("idempotency-key", "k1")
    _ = simulate(() => same_call.post_call(Server.bookings.sign_up(shift, ann.id)))
    expect same_call.send(Server.bookings.sign_up(shift, ann.id)) == :open
    expect ann.client.send(Server.schedule.one(shift)).places.open_left == 1
  })
}

test "sign-up is open from eight weeks before a shift until it starts or is called off" {
  play(() => {
    (cora, ann) = (signed_in("admin"), enrolled("ann"))
    expect ann.sign_up(post(cora, "Far", at(56))) == :open
    expect ann.sign_up(post(cora, "Too far", at(57))) fails e
      and e.message == "Sign-up opens on Tue, Mar 2."

    (soon, off) = (post(cora, "Soon", at(0, hour: 10)), post(cora, "Off", at(3)))
    cora.send(Server.shifts.call_off(off))
    wait(1h)
    expect ann.sign_up(soon) fails e and e.message == "This shift has already started."
    expect ann.sign_up(off) fails e and e.message == "This shift has been called off."
  })
}

test "a member can work two shifts in a row, but not two at once" {
  play(() => {
    (cora, ann) = (signed_in("admin"), enrolled("ann"))
    _ = ann.sign_up(post(cora, "Produce", at(1, hour: 10)))
    expect ann.sign_up(post(cora, "Dairy", at(1, hour: each(9, 11)))) fails e
      and e.message == "Already signed up for Produce at that time."
    expect ann.sign_up(post(cora, "Bulk", at(1, hour: each(8, 12)))) == :open
  })
}

test "only a coordinator signs someone else up, and a stranger can't sign up at all" {
  play(() => {
    (cora, ann, bo, mal) = (signed_in("admin"), enrolled("ann"), enrolled("bo"), joined("mal"))
    shift = post(cora, "Produce", at(1))
    expect bo.client.send(Server.bookings.sign_up(shift, ann.id)) fails e and e.kind is :not_found
    expect mal.send(Server.bookings.sign_up(shift, mal.send(Server.account.me()).id)) fails e
      and e.message == "A coordinator has to enroll you first."
    expect cora.send(Server.bookings.sign_up(shift, ann.id)) == :open
  })
}

// ## Canceling

test "canceling frees the place, but only for its member and before the shift starts" {
  play(() => {
    (ann, bo) = (enrolled("ann"), enrolled("bo"))
    shift = one_place("Produce", 0, hour: 10)
    _ = ann.sign_up(shift)
    canceling = Server.bookings.cancel(ann.seen_on(shift))
    expect bo.client.send(canceling) fails e and e.kind is :not_found
    ann.client.send(canceling)

    _ = bo.sign_up(shift)
    too_late = Server.bookings.cancel(bo.seen_on(shift))
    wait(1h)
    expect bo.client.send(too_late) fails e and e.message.contains("too late to cancel")
  })
}

test "a cancellation that has come to mean suspension is refused until the member has seen that" {
  play(() => {
    (ann, makeup) = (enrolled("ann", days_ago: 41), post(signed_in("admin"), "Produce", at(5)))
    _ = ann.sign_up(makeup)
    yesterday = ann.seen_on(makeup)
    wait(24h)
    expect ann.client.send(Server.bookings.cancel(yesterday)) fails e
      and e.message.contains("would now mean suspension")
    ann.cancel(makeup)
    expect ann.record().standing == :suspended(day(0))
  })
}

test "so is one that can no longer be replaced, though another makeup is still booked" {
  play(() => {
    ann = enrolled("ann", days_ago: 41)
    makeups = [5, 6].map(days_on => post(signed_in("admin"), "Produce", at(days_on)))
    for makeup in makeups { _ = ann.sign_up(makeup) }
    yesterday = ann.seen_on(makeups[0])
    wait(24h)
    expect ann.client.send(Server.bookings.cancel(yesterday)) fails e
      and e.message.contains("The deadline has now passed.")
    ann.cancel(makeups[0])
    expect ann.record().standing == :makeup_booked(day(0))
  })
}

test "a member books a makeup, and is warned before canceling it too late" with test_tabs {
  play(() => {
    (cora, ann) = (signed_in("admin"), enrolled("ann", days_ago: 41))
    _ = post(cora, "Produce", at(5), kept: 1)
    tab = ann.client.open_tab("/")
    tab.click("Find a shift")
    tab.click("Sign up for Produce on Mar 6 at 6:00 PM")
    tab.close()
    wait(24h)

    home = ann.client.open_tab("/")
    expect home.is_visible("Makeup booked") and not home.is_visible("Find a shift")
    expect home.texts(css("#upcoming a")) == ["Produce"] and home.is_visible("Kept place")
    home.click("Cancel Produce on Mar 6 at 6:00 PM")
    expect home.has_text(css("dialog"), "canceling means suspension at once")
    home.click("Give up the place")
    expect home.is_visible("May not shop") and home.is_visible("No shifts are booked.")
  })
}

test "a member is warned before canceling, even if an unmarked shift protects them for now"
    with test_tabs {
  play(() => {
    (cora, ann) = (signed_in("admin"), enrolled("ann", days_ago: 30))
    _ = ann.sign_up(post(cora, "Dairy", at(0, hour: 10)))
    _ = ann.sign_up(post(cora, "Produce", at(20)))
    wait(24h * 14)

    home = ann.client.open_tab("/")
    home.click("Cancel Produce on Mar 21 at 6:00 PM")
    expect home.has_text(css("dialog"), "The deadline has passed")
    home.click("Give up the place")
    expect home.is_visible("May shop")
    home.close()
    _ = ann.sign_up(post(cora, "Sooner", at(19)))
    wait(24h)
    expect ann.record().standing == :suspended(day(11))
  })
}

// The clock goes back when the zone is changed, and also when summer time ends.
test "a shift that was worked can't be given up and worked again, even if the clock goes back" {
  play(() => {
    (cora, ann) = (signed_in("admin"), enrolled("ann"))
    shift = post(cora, "Produce", at(0, hour: 10))
    _ = ann.sign_up(shift)
    canceling = Server.bookings.cancel(ann.seen_on(shift))
    wait(1h)
    mark_as(cora, shift, ann, :worked)
    set_zone("America/Denver")

    if each(true, false) {
      expect ann.client.send(canceling) fails e and e.message.contains("too late to cancel")
    } else {
      for is_disabled in [true, false] {
        cora.send(Server.people.set_disabled(ann.id, is_disabled))
      }
    }

    expect cora.send(Server.bookings.sign_up(shift, ann.id)) fails e
      and e.message == "Already signed up for this shift."
  })
}

// ## The warning before a cancellation, on generated histories

test "a cancellation that comes with no warning can be undone by booking again" (
  drawn: List<Drawn>,
  last: Drawn,
) {
  (others, kept) = (drawn.map(it => it.to_visit()), Drawn { ..last, ending: :pending }.to_visit())
  (db, before) = (book_with([kept] + others), having([kept] + others))
  for today in kept.booked_on..=kept.day {
    canceled = [Visit { ..kept, outcome: :canceled(today) }] + others
    rebooked = having(canceled + [visit(today, kept.day, :pending)])
    suspends_at_once =
      standing.on(before, today).may_shop() and not standing.on(having(canceled), today).may_shop()

    risk = Stakes(db, "ann", today).on("0").risk
    expect (risk is :suspension) == suspends_at_once
    if standing.on(having(canceled), today) is :good(_) | :owes(_) { expect risk is :safe }
    if risk is not :safe { continue }
    for day in today..=kept.day + 14 {
      expect standing.on(rebooked, day) == standing.on(before, day)
    }
  }
}
