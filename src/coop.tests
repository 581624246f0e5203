import test_tabs { css }
import server/scenarios
import ./account { joined, signed_in }
import ./main { play }

test "a coordinator names the co-op and picks its time zone" with scenarios, test_tabs {
  play(() => {
    cora = signed_in("admin")
    tab = cora.open_tab("/settings")
    tab.type("The co-op's name", "Elm Street Co-op")
    tab.type("Time zone", "new york")
    tab.click("America/New York")
    tab.click("Save")
    expect tab.texts(css(".brand")) == ["Elm Street Co-op"]
    expect cora.send(Server.coop.details()).zone == "America/New_York"
  })
}

test "a made-up zone is refused, and so is a member" with scenarios {
  play(() => {
    cora = signed_in("admin")
    saved = cora.send(Server.coop.details())
    to_mars = Server.coop.update(Edit.of(saved, Details { ..saved, zone: "Mars/Olympus" }))
    expect cora.send(to_mars) fails e and e.message == "Choose a time zone from the list."
    expect joined("ann").send(to_mars) fails e and e.kind is :forbidden
  })
}
