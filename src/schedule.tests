import test_tabs { css }
import server/scenarios { anonymous, becomes_true }
import ./account { joined, signed_in }
import ./helpers { at, enrolled, post }
import ./main { play }

with scenarios

test "the schedule has two weeks of shifts in order, with the places left" with test_tabs {
  play(() => {
    (cora, ann, bo) = (signed_in("admin"), enrolled("ann"), enrolled("bo"))
    _ = post(cora, "Next page", at(14))
    _ = post(cora, "Yesterday", at(-1))
    _ = bo.sign_up(post(cora, "Last day", at(13), places: 1))
    _ = bo.sign_up(post(cora, "Evening", at(1), places: 5, kept: 2))
    _ = bo.sign_up(post(cora, "Morning", at(1, hour: 7), places: 2, kept: 1))

    tab = ann.client.open_tab("/shifts")
    expect tab.texts(css("h3")) == ["Morning", "Evening", "Last day"]
    expect tab.texts(css(".places small"))
      == ["1 kept for makeups", "2 open, 2 kept for makeups", "Full"]
    expect tab.count(css(".dots i")) == 8 and tab.count(css(".dots .free")) == 5
    expect tab.count(css(".dots .kept.free")) == 3
    expect tab.is_visible("The places left are kept for members who owe a makeup.")

    tab.click("Only shifts I can join")
    expect tab.texts(css("h3")) == ["Evening"]
    tab.click("Later")
    expect tab.is_visible("Mar 15 – Mar 28, 2027") and tab.texts(css("h3")) == ["Next page"]
  })
}

test "of two members who both see the last place, the second is told that it's gone"
    with test_tabs {
  play(() => {
    _ = post(signed_in("admin"), "Produce", at(1), places: 1)
    (ann, bo) =
      (enrolled("ann").client.open_tab("/shifts"), enrolled("bo").client.open_tab("/shifts"))
    bo.set_network(:late_request(2s))
    bo.click("Sign up for Produce on Mar 2 at 6:00 PM")
    ann.click("Sign up for Produce on Mar 2 at 6:00 PM")
    expect ann.is_visible("You're on this shift")
    expect becomes_true(5s, () => bo.has_text(css("#notices"), "This shift is full."))
    expect not bo.is_visible("You're on this shift")
  })
}

test "a member signs up and cancels without leaving the schedule" with test_tabs {
  play(() => {
    _ = post(signed_in("admin"), "Produce", at(1), places: 3)
    tab = enrolled("ann").client.open_tab("/shifts")
    tab.click("Sign up for Produce on Mar 2 at 6:00 PM")
    expect tab.is_visible("2 open")
    tab.click("Cancel Produce on Mar 2 at 6:00 PM")
    expect tab.is_visible("The place goes back on the schedule.")
    tab.click("Give up the place")
    expect tab.is_visible("3 open") and tab.is_enabled("Sign up for Produce on Mar 2 at 6:00 PM")
  })
}

test "a sign-up is made once, whatever the network does" with test_tabs {
  play(() => {
    _ = post(signed_in("admin"), "Produce", at(1), places: 3)
    tab = enrolled("ann").client.open_tab("/shifts")
    tab.set_network(each(:lost_request(1), :lost_reply(1), :repeat(5s)))
    tab.click("Sign up for Produce on Mar 2 at 6:00 PM")
    scenarios.wait(45s)
    expect tab.is_visible("You're on this shift") and tab.is_visible("2 open")
    expect not tab.has_text(css("body"), "Already signed up")
  })
}

test "someone who hasn't been enrolled can't see the schedule" {
  play(() => {
    expect anonymous().send(Server.schedule.fortnight(none)) fails e and e.kind is :signed_out
    expect joined("mal").send(Server.schedule.fortnight(none)) fails e and e.kind is :forbidden
  })
}

test "a date at the end of the calendar is refused" with test_tabs {
  play(() => {
    tab = signed_in("admin").open_tab(each("/shifts?from=9999-12-31", "/shifts?from=0000-01-01"))
    expect tab.is_visible("The schedule doesn't go that far.")
  })
}
