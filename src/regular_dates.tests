import test_tabs { BrowserTab, css }
import server/scenarios { becomes_true }
import ./account { signed_in }
import ./excuses
import ./helpers { at, change_shift, day, enrolled, go_to, places_left, post, post_produce }
import ./main { play }
import ./shifts

with scenarios

fn shown(tab: BrowserTab) -> List<Text> {
  tab.texts(css("#regular li :is(time b, .badge, div > small)"))
}

test "a member, or a coordinator for them, starts a regular shift, books, skips and ends it"
    with test_tabs {
  play(() => {
    (produce, ann) = (post_produce(), enrolled("ann"))
    _ = ann.sign_up(produce[0])
    tab = if each(true, false) {
      ann.client.open_tab("/")
    } else {
      signed_in("admin").open_tab("/members/{ann.id}")
    }

    expect shown(tab) == []
    tab.click("Make regular: Produce on Mar 3 at 6:00 PM")
    expect tab.is_visible("Produce on Wednesday at 6:00 PM, every four weeks")
    expect shown(tab).join(" ") == "3 Booked 31 Held 28 Held 26 Held 23 Held 21 Held 18 Held"
    expect tab.texts(css("#upcoming button")) == ["Switch", "Cancel"]
    expect tab.count(css("#regular button", text: "Book now")) == 1

    tab.click("Book Produce on Mar 31 at 6:00 PM now")
    tab.click("Skip Produce on Apr 28 at 6:00 PM")
    tab.click("Skip it")
    expect shown(tab)[..8].join(" ") == "3 Booked 31 Booked 28 Skipped 26 Held"

    tab.click("End the regular shift")
    tab.click("End it")
    expect shown(tab) == [] and tab.texts(css("#upcoming a")) == ["Produce", "Produce"]
    expect places_left(produce[12]) == (2, 1)
  })
}

test "the first screen says why each date isn't held, and follows the app's own changes"
    with test_tabs {
  play(() => {
    (cora, produce, ann) = (signed_in("admin"), post_produce(), enrolled("ann"))
    change_shift(produce[12], it => { it.places = 1 })
    cora.send(Server.shifts.call_off(produce[16]))
    cora.send(Server.excuses.grant(ann.id, day(28), "Away"))
    go_to(2)
    _ = ann.sign_up(post(cora, "Dairy", at(58, hour: 19)))
    ann.join(produce[0])
    ann.cancel(produce[0])
    tab = ann.client.open_tab("/")
    expect shown(tab) == [
      "3", "Canceled", "31", "Held", "28", "Passed over", "On another shift at that time.",
      "26", "Passed over", "The shift was full.", "23", "Called off", "21", "Held", "18", "Held",
    ]

    go_to(16)
    expect becomes_true(1m, () => shown(tab)[..3] == ["31", "Freed", "Its cycle was excused."])
  })
}

test "a regular whose dates have run out is told so" with test_tabs {
  play(() => {
    ann = enrolled("ann")
    ann.join(post(signed_in("admin"), "Produce", at(2)))
    go_to(3)
    expect ann.client.open_tab("/").is_visible("No more dates have been posted yet.")
  })
}

test "the schedule tells only its member that a place is held" with test_tabs {
  play(() => {
    (produce, ann, bo) = (post_produce(), enrolled("ann"), enrolled("bo"))
    ann.join(produce[0])
    (own, other) =
      (ann.client.open_tab("/shifts/{produce[4]}"), bo.client.open_tab("/shifts/{produce[4]}"))
    expect own.texts(css(".choices :is(b, button)")) == ["Held for you", "Book now"]
    expect other.texts(css(".choices :is(b, button)")) == ["Sign up"]
    expect other.is_visible("1 open, 1 kept for makeups")

    own.click("Sign up for Produce on Mar 31 at 6:00 PM")
    expect own.is_visible("You're on this shift") and not own.is_visible("Held for you")
    own.visit("/shifts/{produce[8]}")
    expect own.is_visible("Held for you") and own.is_visible("Sign-up opens on Wed, Mar 3.")
  })
}
