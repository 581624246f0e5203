// Days count from March 1, so March 3 is day 2, and someone who started on January 25 did so 35
// days ago.
import tasks
import test_tabs { BrowserTab, css }
import server/scenarios { becomes_true }
import ./account { signed_in }
import ./attendance
import ./excuses
import ./helpers {
  Member, by_office, change_shift, crew, day, enrolled, go_to, mark_as, one_place, places_left,
  post_produce,
}
import ./main { play }
import ./shifts

with scenarios

test "a switch takes the new place and frees the old one" with test_tabs {
  play(() => {
    (ann, bo) = (enrolled("ann"), enrolled("bo"))
    (produce, dairy) = (one_place("Produce", 2), one_place("Dairy", 4))
    bulk = one_place("Bulk", 4, hour: 19)
    _ = ann.sign_up(produce)
    expect ann.switch(produce, dairy) == :open
    expect crew(dairy) == ["ann"] and bo.sign_up(produce) == :open
    expect ann.client.open_tab("/").texts(css("#reasons :is(time, li p)")) == [
      "Mar 1, 2027",
      "The first four-week cycle began.",
      "Signed up for Produce on Mar 3.",
      "Switched from Produce on Mar 3 to Dairy on Mar 5.",
    ]

    to_bulk = Server.switches.switch(ann.booking_on(dairy), bulk)
    expect bo.client.send(to_bulk) fails e and e.kind is :not_found
    expect signed_in("admin").send(to_bulk) == :open
    expect [produce, dairy, bulk].map(id => crew(id).join(" ")) == ["bo", "", "ann"]
  })
}

test "a refused switch says why, and leaves the old booking" {
  play(() => {
    (ann, bo, produce) = (enrolled("ann"), enrolled("bo"), one_place("Produce", 2))
    (dairy, off, far) = (one_place("Dairy", 4), one_place("Bulk", 5), one_place("Deli", 57))
    _ = (ann.sign_up(produce), bo.sign_up(dairy))
    signed_in("admin").send(Server.shifts.call_off(off))
    for (wanted, why) in [
      (dairy, "This shift is full."),
      (off, "This shift has been called off."),
      (far, "Sign-up opens on Tue, Mar 2."),
    ] {
      expect ann.switch(produce, wanted) fails e and e.message == why
      expect ann.shift_ids() == [produce] and crew(produce) == ["ann"]
    }

    too_late = Server.switches.switch(ann.booking_on(produce), far)
    go_to(2, 18h)
    expect ann.client.send(too_late) fails e
      and e.message == "Produce has already started, so it's too late to switch."
    expect crew(produce) == ["ann"] and crew(far) == []
  })
}

test "only a booking that could be canceled is switched, and only to another shift" {
  play(() => {
    (ann, produce, dairy) = (enrolled("ann"), one_place("Produce", 2), one_place("Dairy", 4))
    _ = ann.sign_up(produce)
    expect ann.switch(produce, produce) fails e and e.message == "Already signed up for this shift."

    stale = Server.switches.switch(ann.booking_on(produce), dairy)
    is_called_off = each(false, true)
    if is_called_off { signed_in("admin").send(Server.shifts.call_off(produce)) }
    if not is_called_off { ann.cancel(produce) }
    expect ann.client.send(stale) fails e
      and e.message
        == if is_called_off {
          "Produce has been called off, so there's no place to switch."
        } else {
          "That booking has already been canceled or switched."
        }

    expect crew(dairy) == []
  })
}

test "neither another member nor a squad leader can switch a booking, or see its alternatives" {
  play(() => {
    (ann, produce, dairy) = (enrolled("ann"), one_place("Produce", 2), one_place("Dairy", 4))
    _ = ann.sign_up(produce)
    (id, other) = (ann.booking_on(produce), enrolled("bo", role: each(:member, :leader)).client)
    expect other.send(Server.switches.switch(id, dairy)) fails e and e.kind is :not_found
    expect other.send(Server.switches.alternatives(id)) fails e and e.kind is :not_found
  })
}

test "the new shift may overlap the old one, but not another booking or a held date" {
  play(() => {
    (ann, produce) = (enrolled("ann"), post_produce())
    ann.join(produce[0])
    _ = ann.sign_up(produce[1])
    expect ann.switch(produce[1], one_place("Dairy", 2, hour: 19)) fails e
      and e.message == "Already signed up for Produce at that time."
    expect ann.switch(produce[1], one_place("Dairy", 30, hour: 19)) fails e
      and e.message.contains("Skip that date first.")
    expect ann.switch(produce[1], one_place("Dairy", 9, hour: 19)) == :open
  })
}

// ## Regulars and kept places

test "a regular who switches one date keeps the rest" with test_tabs {
  play(() => {
    (ann, produce) = (enrolled("ann"), [2, 30, 58].map(days_on => one_place("Produce", days_on)))
    dairy = one_place("Dairy", 31)
    ann.join(produce[0])
    go_to(17)
    _ = ann.switch(produce[1], dairy)
    go_to(19)
    expect crew(produce[1]) == [] and crew(dairy) == ["ann"]
    expect ann.dates() == ["Mar 31 canceled", "Apr 28 held"]

    (bo, lee) = (enrolled("bo"), enrolled("lee", role: :leader))
    change_shift(produce[2], it => { it.leader_id = lee.id })
    for (reader, is_told) in [(signed_in("admin"), true), (lee.client, false), (bo.client, false)] {
      page = reader.open_tab("/shifts/{produce[2]}")
      expect page.is_visible("Full") and page.is_visible("ann") == is_told
    }
  })
}

test "a switch to a date that's held for the member uses the held place" {
  play(() => {
    (ann, produce) = (enrolled("ann", days_ago: 35), post_produce())
    ann.join(produce[0])
    expect ann.switch(produce[0], produce[4]) == :open
    expect places_left(produce[4]) == (1, 1) and places_left(produce[0]) == (2, 1)
    expect ann.dates()[..3] == ["Mar 3 canceled", "Mar 31 booked", "Apr 28 held"]
  })
}

test "the kept place that's given up counts as one that's left for those ahead" {
  play(() => {
    (third, fifth) = (one_place("Produce", 2, kept: 1), one_place("Dairy", 4, kept: 1))
    ann = enrolled("ann", days_ago: 35)
    _ = ann.sign_up(fifth)
    bo = enrolled("bo", days_ago: 40)
    if each(true, false) {
      expect ann.switch(fifth, third) == :kept and bo.sign_up(fifth) == :kept
    } else {
      _ = enrolled("cy", days_ago: 40)
      expect ann.switch(fifth, third) fails e
        and e.message == "The kept places are being saved for 2 members who are nearer suspension."
      expect ann.shift_ids() == [fifth] and ann.record().upcoming[0].is_kept
    }
  })
}

test "a suspended member can trade their one kept place for another" {
  play(() => {
    dee = enrolled("dee", days_ago: 120)
    (first, second) = (one_place("Produce", 2, kept: 1), one_place("Dairy", 4, kept: 1))
    expect dee.sign_up(first) == :kept and dee.switch(first, second) == :kept
    expect dee.shift_ids() == [second] and not dee.record().standing.may_shop()
  })
}

// ## Deadlines

// Her deadline is March 7. She books March 24 on this day, and then it's March 10.
fn ann_books_a_makeup(days_on: Int) -> (Member, Text, Text) {
  (ann, late, soon) =
    (enrolled("ann", days_ago: 35), one_place("Produce", 23), one_place("Dairy", 11))
  go_to(days_on, 10h)
  _ = ann.sign_up(late)
  go_to(9)
  (ann, late, soon)
}

test "a makeup that was booked in time still is after a switch" with test_tabs {
  play(() => {
    (ann, late, soon) = ann_books_a_makeup(0)
    _ = ann.switch(late, soon)
    expect ann.record().standing == :makeup_booked(day(6))
    expect ann.client.open_tab("/").texts(css("#reasons li:first-child :is(time, p, strong)"))
      == ["Mar 10, 2027", "Switched from Produce on Mar 24 to Dairy on Mar 12."]

    go_to(11, 20h)
    mark = each(state.Mark.worked, state.Mark.missed)
    mark_as(signed_in("admin"), soon, ann, mark)
    expect ann.record().standing
      == if mark is :worked { :good(day(20)) } else { :suspended(day(6)) }
  })
}

test "a makeup that was booked too late still is after a switch" {
  play(() => {
    (ann, late, soon) = ann_books_a_makeup(7)
    expect ann.record().standing == :suspended(day(6))
    expect ann.switch(late, soon) == :open and ann.shift_ids() == [soon]
    expect ann.record().standing == :suspended(day(6))
  })
}

test "calling off the new shift gives extra time, and calling off the old one doesn't" {
  play(() => {
    (ann, late, soon) = ann_books_a_makeup(0)
    _ = ann.switch(late, soon)
    go_to(10)
    is_new = each(true, false)
    signed_in("admin").send(Server.shifts.call_off(if is_new { soon } else { late }))
    expect ann.record().standing == if is_new { :owes(day(25)) } else { :makeup_booked(day(6)) }
  })
}

// Her deadline is March 7, and May 2 is eight weeks after that.
test "a makeup stays in time through several switches, but can't be put off for ever" {
  play(() => {
    (ann, shifts) =
      (enrolled("ann", days_ago: 35), [9, 20, 62, 63].map(it => one_place("Dairy", it)))
    _ = ann.sign_up(shifts[0])
    go_to(8)
    _ = ann.switch(shifts[0], shifts[1])
    go_to(19)
    _ = ann.switch(shifts[1], shifts[2])
    expect ann.switch(shifts[2], shifts[3]) fails e
      and e.message == "A makeup can't be put off past Sun, May 2, eight weeks after its deadline."
    _ = ann.switch(shifts[2], shifts[1])
    expect ann.record().standing == :makeup_booked(day(6))
  })
}

// Her deadline was March 7, and the call-off moves it to March 24.
test "the limit on a switch goes by the deadline as a call-off has moved it" {
  play(() => {
    ann = enrolled("ann", days_ago: 35)
    (off, makeup) = (one_place("Produce", 9), one_place("Dairy", 40))
    _ = (ann.sign_up(off), ann.sign_up(makeup))
    go_to(1)
    signed_in("admin").send(Server.shifts.call_off(off))
    expect ann.record().standing == :makeup_booked(day(23))

    go_to(25)
    expect ann.switch(makeup, one_place("Deli", 80)) fails e
      and e.message == "A makeup can't be put off past Wed, May 19, eight weeks after its deadline."
    expect ann.switch(makeup, one_place("Bulk", 79)) == :open
    expect ann.record().standing == :makeup_booked(day(23))
  })
}

// If she worked on March 1, her deadline is March 21, and otherwise it's February 21.
test "whether a switched booking was in time follows a correction, made before or after" {
  play(() => {
    (cora, ann) = (signed_in("admin"), enrolled("ann", days_ago: 49))
    (first, late, soon) = (one_place("Bulk", 0), one_place("Produce", 28), one_place("Dairy", 26))
    _ = (ann.sign_up(first), ann.sign_up(late))
    go_to(24)
    (wrong, right) = each((state.Mark.missed, state.Mark.worked), (:worked, :missed))
    mark_as(cora, first, ann, wrong)
    if each(true, false) { mark_as(cora, first, ann, right) }
    _ = ann.switch(late, soon)
    mark_as(cora, first, ann, right)
    expect ann.record().standing
      == if right is :worked { :makeup_booked(day(20)) } else { :suspended(day(-8)) }
  })
}

// Ann started on January 25, and seems to owe nothing when she switches March 24 to May 4. On
// March 11 that's put right, so her deadline was March 7.
fn ann_switches_in_error(was_excused: Bool, switches_back: Bool) -> (Member, Text) {
  (cora, ann) = (signed_in("admin"), enrolled("ann", days_ago: 35))
  (past, soon, far) = (one_place("Bulk", -9), one_place("Produce", 23), one_place("Dairy", 64))
  if was_excused {
    cora.send(Server.excuses.grant(ann.id, day(-35), "Away"))
  } else {
    cora.send(Server.attendance.add_walk_in(past, ann.id))
  }

  _ = ann.sign_up(soon)
  go_to(9)
  _ = ann.switch(soon, far)
  if switches_back { _ = ann.switch(far, soon) }

  go_to(10)
  if was_excused {
    cora.send(Server.excuses.take_back(ann.id, day(-35)))
  } else {
    mark_as(cora, past, ann, :missed)
  }

  (ann, far)
}

test "a switched booking is in time for a deadline that a correction brings to light" {
  play(() => {
    (ann, _) = ann_switches_in_error(each(false, true), each(false, true))
    record = ann.record()
    expect record.standing == :makeup_booked(day(6))
    expect record.entries.all(it => it.became is not some(:suspended(_)))
  })
}

test "a makeup that's already past the limit can be brought forward, but not put off" {
  play(() => {
    (ann, far) = ann_switches_in_error(false, false)
    expect ann.switch(far, one_place("Deli", 65)) fails e
      and e.message == "A makeup can't be put off past Sun, May 2, eight weeks after its deadline."
    same_day = one_place("Bakery", 64, hour: 20)
    _ = (ann.switch(far, same_day), ann.switch(same_day, one_place("Checkout", 63)))
    go_to(63)
    expect by_office(ann).record().standing == :makeup_booked(day(6))
  })
}

// Her deadlines are March 1 and March 29, and May 24 is eight weeks after the second.
test "a second makeup is limited by the deadline that it was booked by, and stays in time" {
  play(() => {
    ann = enrolled("ann", days_ago: 41)
    (first, second) = (one_place("Produce", 40), one_place("Dairy", 45))
    _ = ann.sign_up(first)
    go_to(20)
    _ = ann.sign_up(second)
    go_to(35)
    expect by_office(ann).switch(second, one_place("Deli", 85)) fails e
      and e.message == "A makeup can't be put off past Mon, May 24, eight weeks after its deadline."
    _ = by_office(ann).switch(second, one_place("Bulk", 84))
    go_to(40, 21h)
    mark_as(signed_in("admin"), first, ann, :worked)
    expect by_office(ann).record().standing == :makeup_booked(day(28))
  })
}

// ## Races and crashes

test "two members race to switch to the last place, and the loser keeps their own" {
  play(() => {
    (racers, wanted) = ([enrolled("ann"), enrolled("bo")], one_place("Dairy", 4))
    own = [one_place("Produce", 2), one_place("Bulk", 3)]
    for i, racer in racers { _ = racer.sign_up(own[i]) }
    ids = [0, 1].map(i => racers[i].booking_on(own[i]))
    simulate(only: [], () => {
      replies =
        tasks.map_index(2, i => racers[i].client.post_call(Server.switches.switch(ids[i], wanted)))
      expect replies.count(reply => reply.status() == 200) == 1
      for i, racer in racers {
        expect racer.shift_ids() == [if replies[i].status() == 200 { wanted } else { own[i] }]
      }
    })
  })
}

test "a member and a coordinator race to switch one booking, and it ends up on one shift" {
  play(() => {
    (ann, produce) = (enrolled("ann"), one_place("Produce", 2))
    _ = ann.sign_up(produce)
    (id, wanted) = (ann.booking_on(produce), [one_place("Dairy", 4), one_place("Bulk", 5)])
    clients = [copy ann.client, signed_in("admin")]
    simulate(only: [], () => {
      replies = tasks.map_index(2, i => clients[i].post_call(Server.switches.switch(id, wanted[i])))
      expect replies.count(reply => reply.status() == 200) == 1
      expect ann.shift_ids() == [wanted[if replies[0].status() == 200 { 0 } else { 1 }]]
    })
  })
}

test "a switch is saved whole or not at all, even if the server crashes or its disk fails" {
  play(() => {
    (ann, produce, dairy) = (enrolled("ann"), one_place("Produce", 2), one_place("Dairy", 4))
    _ = ann.sign_up(produce)
    switching = Server.switches.switch(ann.booking_on(produce), dairy)
    same_call = ann.client.with_header("idempotency-key", "k1")
    _ = simulate(() => same_call.post_call(switching))
    expect ann.shift_ids().size == 1
    expect same_call.send(switching) == :open and ann.shift_ids() == [dairy]
  })
}

// ## The page

const switch_produce = "Switch Produce on Mar 3 at 6:00 PM"
const to_dairy = "Switch to Dairy on Mar 5 at 6:00 PM"

fn alternatives_on(tab: BrowserTab) -> List<Text> {
  tab.texts(css("dialog li :is(div > b, .badge, div > small, button)"))
}

test "Switch is beside each Cancel, for the member and for a coordinator" with test_tabs {
  play(() => {
    (ann, produce, dairy) = (enrolled("ann"), one_place("Produce", 2), one_place("Dairy", 4))
    _ = ann.sign_up(produce)
    path = each("/", "/shifts", "/shifts/{produce}", "/members/{ann.id}")
    reader = if path.starts_with("/members") { signed_in("admin") } else { copy ann.client }
    tab = reader.open_tab(path)
    tab.click(switch_produce)
    tab.click("Keep it")
    expect ann.shift_ids() == [produce]

    tab.click(switch_produce)
    tab.click(to_dairy)
    expect tab.is_visible("Switched to Dairy on Mar 5 at 6:00 PM.")
      and tab.count(css("dialog")) == 0
    expect ann.shift_ids() == [dairy] and not tab.is_visible(switch_produce)
  })
}

test "the choices are the member's own, in order, and say why a shift can't be had" with test_tabs {
  play(() => {
    (cora, ann, produce) =
      (signed_in("admin"), enrolled("ann", days_ago: 35), one_place("Produce", 2))
    _ = ann.sign_up(produce)
    tab = cora.open_tab("/members/{ann.id}")
    tab.click(switch_produce)
    expect tab.is_visible("There's no other shift in the next eight weeks.")

    _ = (one_place("Last day", 56), one_place("Too far", 57), one_place("Begun", 0, hour: 8))
    _ = (one_place("Overlaps", 2, hour: 19), one_place("Kept", 2, hour: 7, kept: 1))
    _ = enrolled("bo").sign_up(one_place("Taken", 3))
    cora.send(Server.shifts.call_off(one_place("Off", 4)))
    tab.reload()
    tab.click(switch_produce)
    expect alternatives_on(tab) == [
      "Kept",
      "Kept place",
      "Switch",
      "Overlaps",
      "Switch",
      "Taken",
      "This shift is full.",
      "Last day",
      "Switch",
    ]
  })
}

test "a member whose page still offers a place is told that it's gone" with test_tabs {
  play(() => {
    (ann, bo) = (enrolled("ann"), enrolled("bo"))
    (produce, dairy) = (one_place("Produce", 2), one_place("Dairy", 4))
    _ = ann.sign_up(produce)
    tab = ann.client.open_tab("/")
    tab.click(switch_produce)
    tab.set_network(:late_request(2s))
    tab.click(to_dairy)
    _ = bo.sign_up(dairy)
    expect becomes_true(5s, () => tab.has_text(css("#notices"), "This shift is full."))
    expect ann.shift_ids() == [produce]
  })
}

test "a switch is made once, whatever the network does" with test_tabs {
  play(() => {
    (ann, produce, dairy) = (enrolled("ann"), one_place("Produce", 2), one_place("Dairy", 4))
    _ = ann.sign_up(produce)
    tab = ann.client.open_tab("/")
    tab.click(switch_produce)
    tab.set_network(each(:lost_request(1), :lost_reply(1), :repeat(5s)))
    tab.click(to_dairy)
    scenarios.wait(45s)
    expect ann.shift_ids() == [dairy] and not tab.has_text(css("body"), "already been")
  })
}

test "there's no Switch for a held date, or a shift that has started or is called off"
    with test_tabs {
  play(() => {
    (ann, produce, off) = (enrolled("ann"), post_produce(), one_place("Dairy", 4))
    ann.join(produce[0])
    _ = ann.sign_up(off)
    signed_in("admin").send(Server.shifts.call_off(off))
    go_to(2, 18h)
    tab = ann.client.open_tab(each("/", "/shifts", "/shifts/{produce[4]}"))
    expect tab.count(css("button", text: "Switch")) == 0
  })
}
