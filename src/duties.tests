import test_tabs { css }
import server/scenarios { wait }
import ./account { signed_in }
import ./helpers { at, enrolled, post }
import ./main { play }

with scenarios

test "a leader finds their sheet, marks it, corrects it and adds a walk-in" with test_tabs {
  play(() => {
    (cora, lee, ann) = (signed_in("admin"), enrolled("lee", role: :leader), enrolled("ann"))
    shift = post(cora, "Produce", at(0, hour: 10), leader_id: lee.id)
    _ = (ann.sign_up(shift), lee.sign_up(shift), enrolled("bo"))
    _ = post(cora, "Dairy", at(3), leader_id: lee.id)
    _ = post(cora, "Someone else's", at(4))
    wait(1h)

    tab = lee.client.open_tab("/attendance")
    expect tab.texts(css("#upcoming a")) == ["Dairy"] and tab.is_visible("2 of 2 to mark")
    tab.click("Produce")
    expect tab.is_visible("Someone else has to mark yours.") and not tab.is_visible("lee worked")
    tab.click("ann missed")
    tab.click("ann worked")
    expect tab.attribute("ann worked", "aria-pressed") == "true"
    expect tab.is_visible("Marked missed by lee on Mar 1. Corrected to worked by lee on Mar 1.")

    tab.type("Someone who worked without signing up", "103")
    tab.click("bo #103")
    tab.click("Add as worked")
    expect tab.texts(css(".sheet b")) == ["ann", "lee", "bo"] and tab.is_visible("2 of 3 marked")

    office = cora.open_tab("/attendance")
    expect office.is_visible("1 of 3 to mark")
    office.click("Produce")
    office.click("lee worked")
    office.click("Attendance")
    expect office.is_visible("You're all caught up.")
    expect office.texts(css("#marked a")) == ["Produce"]
    expect office.texts(css("#upcoming a")) == ["Dairy", "Someone else's"]
  })
}

test "a coordinator signs a member up, who then sees no names on the shift" with test_tabs {
  play(() => {
    (cora, ann, bo) = (signed_in("admin"), enrolled("ann"), enrolled("bo"))
    shift = post(cora, "Produce", at(1))
    _ = bo.sign_up(shift)
    office = cora.open_tab("/shifts/{shift}")
    office.type("Sign a member up", "an")
    office.click("ann #101")
    office.click("Add to the shift")
    expect office.texts(css(".sheet b")) == ["bo", "ann"] and not office.is_visible("bo worked")

    tab = ann.client.open_tab("/shifts/{shift}")
    expect tab.is_visible("You're on this shift") and tab.count(css(".sheet")) == 0
    expect ann.client.send(Server.duties.find_members("bo")) fails e and e.kind is :forbidden
    expect ann.client.send(Server.duties.list()) fails e and e.kind is :forbidden
  })
}

test "a shift that's never been marked stays on the list, however old" {
  play(() => {
    cora = signed_in("admin")
    _ = enrolled("ann").sign_up(post(cora, "Forgotten", at(1)))
    _ = post(cora, "Empty", at(2))
    wait(24h * 20)
    duties = cora.send(Server.duties.list())
    expect duties.to_mark.map(it => it.shift.title) == ["Forgotten"] and duties.marked.is_empty()
  })
}

test "a sheet that's left open gets its buttons when the shift starts" with test_tabs {
  play(() => {
    (cora, ann) = (signed_in("admin"), enrolled("ann", days_ago: 30))
    shift = post(cora, "Produce", at(0, hour: 10))
    _ = ann.sign_up(shift)
    wait(55m)
    (sheet, home) = (cora.open_tab("/shifts/{shift}"), ann.client.open_tab("/"))
    expect not sheet.is_visible("ann worked") and home.texts(css("#upcoming a")) == ["Produce"]
    wait(7m)
    expect sheet.is_enabled("ann worked")
    expect home.is_visible("1 shift is waiting to be marked, and can't count until then.")
  })
}
