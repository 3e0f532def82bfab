import test_tabs { BrowserTab, css, open_tab }
import server/scenarios { Checkpoint, TestClient, anonymous, as_user, becomes_true, last_as_reply }
import ./main { play, play_with }
import ./people
import ./users { invited, sign_in_by_form, signed_in }

test "signing in takes the right password, which its owner can change" with scenarios, test_tabs {
  play(() => {
    (_, tab) = (invited("ann"), open_tab("/"))
    sign_in_by_form(tab, "ann", "a-wrong-one")
    expect tab.is_visible("Those details don't match an account.")
    sign_in_by_form(tab, "ann", "a-password")
    tab.visit("/account")
    tab.type("Current password", "a-password")
    tab.type("New password", "another-password")
    tab.click("Change password")
    expect tab.is_visible("Your password has been changed.")
  })
}

test "a volunteer changes the name that the secretary sees" with scenarios, test_tabs {
  play(() => {
    tab = invited("ann").0.open_tab("/account")
    tab.type("Your name", "Ann Lee")
    tab.click("Save name")
    expect signed_in("sue").send(Server.people.list()).any(person => person.name == "Ann Lee")
  })
}

test "a server with no settings starts, and says that it needs a secretary"
    with scenarios, test_tabs {
  play_with([], () => {
    expect open_tab("/").has_text(css(".alert"), "This club has no secretary yet.")
  })
}

test "signing out clears every tab" with scenarios, test_tabs {
  play(() => {
    tab = open_tab("/")
    expect tab.is_visible("A Call From a Friend") and tab.count(css(".alert")) == 0
    sign_in_by_form(tab, "sue", "a-password")
    open_tab("/account").click("Sign out")
    expect tab.is_visible("Sign in") and not tab.is_visible("Members")
  })
}
