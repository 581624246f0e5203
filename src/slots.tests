import test_tabs { BrowserTab, css }
import server/scenarios
import ./account { signed_in }
import ./helpers { at, change_shift, enrolled, go_to, post, post_produce }
import ./main { play }
import ./shifts
import ./attendance

with scenarios

fn table_of(tab: BrowserTab) -> List<Text> {
  tab.texts(css("tbody td")).chunks(4).map(cells => cells.join(" | "))
}

test "coordinators see the regulars by slot, and each date that has no shift" with test_tabs {
  play(() => {
    (cora, produce) = (signed_in("admin"), post_produce())
    tab = cora.open_tab("/members")
    tab.click(css("main a", text: "Regulars"))
    expect tab.is_visible("Nobody has a regular shift yet.")

    (ann, bo, cy, di) = (enrolled("ann"), enrolled("bo"), enrolled("cy"), enrolled("di"))
    for member in [bo, ann] { member.join(produce[0]) }
    cy.join(post(cora, "Dairy", at(0, hour: 10)))
    _ = (post(cora, "Dairy", at(28, hour: 11)), post(cora, "Diary", at(56, hour: 10)))
    di.join(post(cora, "Bulk", at(50)))
    tab.reload()
    expect table_of(tab) == [
      "Dairy | Monday at 10:00 AM | cy #103 | Mar 1 Mar 29 No shift posted Apr 26 No shift posted",
      "Produce | Wednesday at 6:00 PM | bo #102 ann #101 | Mar 3 Mar 31",
      "Bulk | Tuesday at 6:00 PM | di #104 | Apr 20",
    ]
    expect tab.is_visible("2 dates in the next eight weeks have no shift posted.")

    // A renamed shift keeps its held places, so it isn't missing.
    change_shift(produce[4], it => { it.title = "Stocktaking" })
    cora.send(Server.shifts.call_off(produce[8]))
    go_to(3)
    tab.reload()
    expect table_of(tab)[1].ends_with("| Mar 31 Apr 28 Called off")
  })
}

test "nobody else gets the list of regulars" {
  play(() => {
    outsider = enrolled("lee", role: each(:member, :leader))
    expect outsider.client.send(Server.slots.list()) fails e and e.kind is :forbidden
  })
}

test "after posting, a coordinator is told how many places were held and who was left out"
    with test_tabs {
  play(() => {
    (cora, ann, bo) = (signed_in("admin"), enrolled("ann"), enrolled("bo"))
    first = post(cora, "Produce", at(2))
    for member in [ann, bo] { member.join(first) }
    places = each(2, 3)
    if places == 2 { _ = ann.sign_up(post(cora, "Dairy", at(30, hour: 19))) }

    tab = cora.open_tab("/shifts/new")
    for (field, text) in [
      ("Job", "produce"), ("Places in all", "{places}"), ("Date", "2027-03-10"),
      ("Weeks in a row", "8"), ("Starts", "18:00"), ("Ends", "20:00"),
    ] {
      tab.type(field, text)
    }

    tab.click("Post")
    if places == 2 {
      expect tab.texts(css("dialog :is(p, li)")) == [
        "Posted 8 shifts. 2 places were held for regulars.",
        "ann #101 was left out on Mar 31. On another shift at that time.",
        "bo #102 was left out on Apr 28. The shift was full.",
      ]
      tab.click("Done")
    } else {
      expect tab.is_visible("Posted 8 shifts. 4 places were held for regulars.")
    }

    expect tab.address() == "/shifts?from=2027-03-10"
  })
}

fn sheet_on(tab: BrowserTab) -> List<Text> { tab.texts(css(".sheet :is(.who, .badge)")) }

test "a shift's page names the regulars whose places are held, to coordinators only"
    with test_tabs {
  play(() => {
    (cora, produce) = (signed_in("admin"), post_produce())
    (ann, bo, lee) = (enrolled("ann"), enrolled("bo"), enrolled("lee", role: :leader))
    change_shift(produce[4], it => { it.leader_id = lee.id })
    for member in [bo, ann] { member.join(produce[0]) }

    tab = cora.open_tab("/shifts/{produce[4]}")
    expect sheet_on(tab) == ["ann #101", "Held as a regular", "bo #102", "Held as a regular"]
    expect not tab.is_visible("Nobody has signed up.")
    leading = lee.client.open_tab("/shifts/{produce[4]}")
    expect sheet_on(leading) == [] and leading.is_visible("Nobody has signed up.")
    for outsider in [ann, lee] {
      expect outsider.client.send(Server.attendance.held_for(produce[4])) is none
    }

    _ = bo.sign_up(produce[4])
    tab.reload()
    expect sheet_on(tab) == ["bo #102", "ann #101", "Held as a regular"]
    ann.skip(produce[4])
    tab.reload()
    expect sheet_on(tab) == ["bo #102"]

    cora.send(Server.shifts.call_off(produce[8]))
    tab.visit("/shifts/{produce[8]}")
    expect sheet_on(tab) == [] and tab.is_visible("Nobody has signed up.")
  })
}
