// The walk through the main job in README.md, step by step. Change the two together.
import test_tabs { css, open_tab }
import server/scenarios { becomes_true }
import ./account { sign_in_by_form }
import ./helpers { date }
import ./main { play }

test "a coordinator enrolls someone who is behind, and books their makeup"
    with scenarios, test_tabs {
  play(() => {
    tab = open_tab("/")
    sign_in_by_form(tab, "admin", "a-password")

    tab.click("Accounts")
    tab.click("Invite someone")
    tab.type("Their name", "Ann")
    tab.type("Their email", "ann@example.com")
    tab.click("Invite")

    tab.click("Members")
    tab.type("Ann's first day", "{date(-35)}")
    tab.click("Enroll Ann")
    expect tab.texts(css("#line :is(a, .pill)")) == ["Ann", "6 days left"]
    expect tab.texts(css("tbody .pill")) == ["Owes a makeup"]

    tab.click("Shifts")
    tab.click("Post a shift")
    tab.type("Job", "Produce")
    tab.click("Post")
    expect tab.is_visible("5 open, 1 kept for makeups")

    tab.click("Produce")
    tab.type("Sign a member up", "Ann")
    tab.click("Ann #101")
    tab.click("Add to the shift")
    expect tab.is_visible("5 open")

    tab.click("Members")
    tab.click("Ann")
    expect tab.texts(css(".standing :is(.verdict, h2)")) == ["May shop", "Makeup booked"]
    expect tab.texts(css("#upcoming :is(a, .badge)")) == ["Produce", "Kept place"]
    expect tab.is_visible("How it adds up") and tab.is_visible("Signed up for Produce on Mar 2.")

    tab.click("Door")
    tab.type("Name or member number", "Ann")
    expect becomes_true(5s, () => tab.texts(css(".shoppers :is(b, strong)")) == ["Ann", "May shop"])
  })
}
