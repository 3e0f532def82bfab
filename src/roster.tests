import test_tabs { css }
import server/scenarios
import ./account { signed_in }
import ./main { play }

test "the secretary adds a member, but not without a name" with scenarios, test_tabs {
  play(() => {
    tab = signed_in("sue").open_tab("/members")
    expect tab.is_visible("No members yet. Add those whose renewals are due.")
    tab.click("Add a member")
    tab.type("Name", " ")
    tab.type("Renewal due", "2027-03-31")
    tab.click("Add")
    expect tab.is_visible("Enter a name of up to 100 characters.")

    tab.type("Name", " Mo Farrow ")
    tab.click("Add")
    expect tab.texts(css("tbody td")) == ["Mo Farrow", "Mar 31, 2027"]
    expect tab.value("Name") == ""
  })
}
