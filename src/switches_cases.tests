// The cases in the ticket for switches. Days count from March 1, so March 3 is day 2, and someone
// who started on January 25 did so 35 days ago.
import test_tabs { css }
import server/scenarios
import ./account { signed_in }
import ./helpers { Member, change_shift, crew, day, enrolled, go_to, mark_as, one_place }
import ./main { play }
import ./shifts
import ./switches
import ./state

with scenarios

test "case 1: a switch takes the new place and frees the old one" with test_tabs {
  play(() => {
    (ann, bo) = (enrolled("ann"), enrolled("bo"))
    (produce, dairy) = (one_place("Produce", 2), one_place("Dairy", 4))
    bulk = one_place("Bulk", 4, hour: 19)
    _ = ann.sign_up(produce)
    expect ann.switch(produce, dairy) == :open
    expect crew(dairy) == ["ann"] and bo.sign_up(produce) == :open
    expect ann.client.open_tab("/").texts(css("#reasons :is(time, li p)")) == [
      "Mar 1, 2027",
      "The first four-week cycle began.",
      "Signed up for Produce on Mar 3.",
      "Switched from Produce on Mar 3 to Dairy on Mar 5.",
    ]

    to_bulk = Server.switches.switch(ann.booking_on(dairy), bulk)
    expect bo.client.send(to_bulk) fails e and e.kind is :not_found
    expect signed_in("admin").send(to_bulk) == :open
    expect [produce, dairy, bulk].map(id => crew(id).join(" ")) == ["bo", "", "ann"]
  })
}

test "case 2: a refused switch says why, and leaves the old booking" {
  play(() => {
    (ann, bo, produce) = (enrolled("ann"), enrolled("bo"), one_place("Produce", 2))
    (dairy, off, far) = (one_place("Dairy", 4), one_place("Bulk", 5), one_place("Deli", 57))
    _ = (ann.sign_up(produce), bo.sign_up(dairy))
    signed_in("admin").send(Server.shifts.call_off(off))
    for (wanted, why) in [
      (dairy, "This shift is full."),
      (off, "This shift has been called off."),
      (far, "Sign-up opens on Tue, Mar 2."),
    ] {
      expect ann.switch(produce, wanted) fails e and e.message == why
      expect ann.shift_ids() == [produce] and crew(produce) == ["ann"]
    }

    too_late = Server.switches.switch(ann.booking_on(produce), far)
    go_to(2, 18h)
    expect ann.client.send(too_late) fails e
      and e.message == "Produce has already started, so it's too late to switch."
    expect crew(produce) == ["ann"] and crew(far) == []
  })
}

// Her deadline is March 7. She books March 24 on this day, and then it's March 10.
fn ann_books_a_makeup(days_on: Int) -> (Member, Text, Text) {
  (ann, late, soon) =
    (enrolled("ann", days_ago: 35), one_place("Produce", 23), one_place("Dairy", 11))
  go_to(days_on, 10h)
  _ = ann.sign_up(late)
  go_to(9)
  (ann, late, soon)
}

test "case 3: a makeup that was booked in time still is after a switch" with test_tabs {
  play(() => {
    (ann, late, soon) = ann_books_a_makeup(0)
    _ = ann.switch(late, soon)
    expect ann.record().standing == :makeup_booked(day(6))
    expect ann.client.open_tab("/").texts(css("#reasons li:first-child :is(time, p, strong)"))
      == ["Mar 10, 2027", "Switched from Produce on Mar 24 to Dairy on Mar 12."]

    go_to(11, 20h)
    mark = each(state.Mark.worked, state.Mark.missed)
    mark_as(signed_in("admin"), soon, ann, mark)
    expect ann.record().standing
      == if mark is :worked { :good(day(20)) } else { :suspended(day(6)) }
  })
}

test "case 4: calling off the new shift gives extra time, and calling off the old one doesn't" {
  play(() => {
    (ann, late, soon) = ann_books_a_makeup(0)
    _ = ann.switch(late, soon)
    go_to(10)
    is_new = each(true, false)
    signed_in("admin").send(Server.shifts.call_off(if is_new { soon } else { late }))
    expect ann.record().standing == if is_new { :owes(day(25)) } else { :makeup_booked(day(6)) }
  })
}

test "case 5: a makeup that was booked too late still is after a switch" {
  play(() => {
    (ann, late, soon) = ann_books_a_makeup(7)
    expect ann.record().standing == :suspended(day(6))
    expect ann.switch(late, soon) == :open and ann.shift_ids() == [soon]
    expect ann.record().standing == :suspended(day(6))
  })
}

test "case 6: the kept place that's given up counts as one that's left for those ahead" {
  play(() => {
    (third, fifth) = (one_place("Produce", 2, kept: 1), one_place("Dairy", 4, kept: 1))
    ann = enrolled("ann", days_ago: 35)
    _ = ann.sign_up(fifth)
    bo = enrolled("bo", days_ago: 40)
    if each(true, false) {
      expect ann.switch(fifth, third) == :kept and bo.sign_up(fifth) == :kept
    } else {
      _ = enrolled("cy", days_ago: 40)
      expect ann.switch(fifth, third) fails e
        and e.message == "The kept places are being saved for 2 members who are nearer suspension."
      expect ann.shift_ids() == [fifth] and ann.record().upcoming[0].is_kept
    }
  })
}

test "case 7: a regular who switches one date keeps the rest" with test_tabs {
  play(() => {
    (ann, produce) = (enrolled("ann"), [2, 30, 58].map(days_on => one_place("Produce", days_on)))
    dairy = one_place("Dairy", 31)
    ann.join(produce[0])
    go_to(17)
    _ = ann.switch(produce[1], dairy)
    go_to(19)
    expect crew(produce[1]) == [] and crew(dairy) == ["ann"]
    expect ann.dates() == ["Mar 31 canceled", "Apr 28 held"]

    (bo, lee) = (enrolled("bo"), enrolled("lee", role: :leader))
    change_shift(produce[2], it => { it.leader_id = lee.id })
    for (reader, is_told) in [(signed_in("admin"), true), (lee.client, false), (bo.client, false)] {
      page = reader.open_tab("/shifts/{produce[2]}")
      expect page.is_visible("Full") and page.is_visible("ann") == is_told
    }
  })
}
