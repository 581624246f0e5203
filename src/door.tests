import test_tabs { css }
import server/saved_state
import server/scenarios { becomes_true, wait }
import ./account { signed_in }
import ./helpers { at, enrolled, post }
import ./main { play }
import ./attendance
import ./duties
import ./roles { Role }
import ./state { Membership }

with scenarios

test "the door says who may shop, and follows a correction" with test_tabs {
  play(() => {
    (_, late) = (enrolled("anna", days_ago: 41), enrolled("annie", days_ago: 42))
    tab = enrolled("lee", role: :leader).client.open_tab("/door")
    tab.type("Name or member number", "ANN")
    wait(2s)
    expect tab.texts(css(".shoppers :is(b, strong)"))
      == ["anna", "May shop", "annie", "May not shop"]

    tab.type("Name or member number", "102")
    cora = signed_in("admin")
    cora.send(Server.attendance.add_walk_in(post(cora, "Produce", at(-9)), late.id))
    expect becomes_true(
      15s,
      () => tab.texts(css(".shoppers :is(b, strong)")) == ["annie", "May shop"],
    )

    tab.type("Name or member number", "zed")
    expect becomes_true(5s, () => tab.is_visible("No current member matches that."))
  })
}

test "a search that's cut short says so" with test_tabs {
  play(() => {
    for number in 0..11 { _ = enrolled("ann{number}") }
    tab = signed_in("admin").open_tab("/door?search=ann")
    expect tab.count(css(".shoppers li")) == 10
    expect tab.is_visible("There may be others. Keep typing to find them.")
  })
}

test "a member whose whole name is part of ten others can still be found" {
  play(() => {
    for number in 0..10 { _ = enrolled("lisa{number}") }
    (li, cora) = (enrolled("li"), signed_in("admin"))
    expect cora.send(Server.door.look_up("Li"))[0].name == "li"
    expect cora.send(Server.duties.find_members("Li"))[0].id == li.id
  })
}

test "a search can hold the longest name and a number, but one that's far longer isn't run" {
  longest = "é ".repeat(49) + "éé"
  expect numbers_found([longest], "{longest} #1010") == [1010]
  expect numbers_found([longest], "é ".repeat(1000)).is_empty()
}

test "a member can't look anyone up" {
  play(() => {
    expect enrolled("ann").client.send(Server.door.look_up("ann")) fails e and e.kind is :forbidden
  })
}

// ## Searching, on generated names and numbers

// Each is part of the next, so a search for one matches many others.
table Word | spelling: Str {
  an       | "An"
  ann      | "Ánn"
  anna     | "Anna"
  hannah   | "Hannah"
}

const numbers: List<Int> = [
  1010, 1011, 1012, 1013, 1014, 1015, 1016, 1017, 1018, 1019, 1101, 110, 101,
]

// The members have those numbers, in that order.
fn numbers_found(names: [Text], search: Str) -> List<Int> {
  var db = State {}
  for i, name in names {
    db.names.put(i.zero_pad(2), name)
    db.memberships.put(i.zero_pad(2), Membership { number: numbers[i], started: 0 })
  }

  lee = access.acting(saved_state.fake_tx("lee", Moment.epoch(), Role.leader.rank()))
  access.members_matching(db, lee, search).map(row => row.1.number)
}

test "a member's own number or whole name finds them first" (drawn: [(Word, Word); 13]) {
  names: List<Text> = drawn.map(((first, last)) => "{first.spelling} {last.spelling}")
  for i, (first, last) in drawn {
    for search in ["{numbers[i]}", " #{numbers[i]}", "{first.name} {numbers[i]}"] {
      expect numbers_found(names, search).first() == numbers[i]
    }

    namesakes_before = names[..i].count(name => name == names[i])
    if namesakes_before < 10 {
      expect numbers_found(names, " {first.name}  {last.name}").get(namesakes_before) == numbers[i]
    }
  }

  expect numbers_found(names, "HANN").size == min(names.count(name => name.contains("Hannah")), 10)
}
