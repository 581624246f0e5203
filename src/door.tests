import test_tabs { css }
import server/scenarios { becomes_true, wait }
import ./account { signed_in }
import ./helpers { at, enrolled, post }
import ./main { play }
import ./attendance
import ./duties

with scenarios

test "the door says who may shop, and follows a correction" with test_tabs {
  play(() => {
    (_, late) = (enrolled("anna", days_ago: 41), enrolled("annie", days_ago: 42))
    tab = enrolled("lee", role: :leader).client.open_tab("/door")
    tab.type("Name or member number", "ANN")
    wait(2s)
    expect tab.texts(css(".shoppers :is(b, strong)"))
      == ["anna", "May shop", "annie", "May not shop"]

    tab.type("Name or member number", "102")
    cora = signed_in("admin")
    cora.send(Server.attendance.add_walk_in(post(cora, "Produce", at(-9)), late.id))
    expect becomes_true(
      15s,
      () => tab.texts(css(".shoppers :is(b, strong)")) == ["annie", "May shop"],
    )

    tab.type("Name or member number", "zed")
    expect becomes_true(5s, () => tab.is_visible("No current member matches that."))
  })
}

test "a search that's cut short says so" with test_tabs {
  play(() => {
    for number in 0..11 { _ = enrolled("ann{number}") }
    tab = signed_in("admin").open_tab("/door?search=ann")
    expect tab.count(css(".shoppers li")) == 10
    expect tab.is_visible("There may be others. Keep typing to find them.")
  })
}

test "a member whose whole name is part of ten others can still be found" {
  play(() => {
    for number in 0..10 { _ = enrolled("lisa{number}") }
    (li, cora) = (enrolled("li"), signed_in("admin"))
    expect cora.send(Server.door.look_up("Li"))[0].name == "li"
    expect cora.send(Server.duties.find_members("Li"))[0].id == li.id
  })
}

test "a member can't look anyone up" {
  play(() => {
    expect enrolled("ann").client.send(Server.door.look_up("ann")) fails e and e.kind is :forbidden
  })
}
