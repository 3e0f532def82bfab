// Keeps README.md's example true, along with the warnings that no other test shows.
import test_tabs { css, open_tab }
import server/scenarios { checkpoint }
import ./main { play }
import ./roster
import ./ticks
import ./users { invited, mailed_code, sign_in_by_form, signed_in }

with scenarios

const example_rows = """
  Mo Farrow,555 0101,2027-03-31,Tuesday doubles
  Ned Okafor,555 0102,2027-04-30
  Una Reyes,555 0103,2027-03-15,Joined in the fall
  """

test "the example leads from an empty club to a confirmed call" with test_tabs {
  play(() => {
    (office, since) = (open_tab("/"), checkpoint())
    sign_in_by_form(office, "sue", "a-password")
    for button in ["Members", "Paste a list"] { office.click(button) }
    office.paste("One member on each line", example_rows)
    for button in ["Add them all", "Volunteers", "Invite a volunteer"] { office.click(button) }
    office.type("Their name", "Ann")
    office.type("Their email", "ann@example.com")
    office.click("Send invitation")

    home = open_tab("/reset#{mailed_code("ann", since)}", browser: "private")
    home.type("Password", "another-password")
    for button in ["Set password", "Sign in with it"] { home.click(button) }
    sign_in_by_form(home, "ann", "another-password")
    home.click("Who I know")
    home.type("Calls I can make", "2")
    for button in ["Save", "I know Mo Farrow"] { home.click(button) }

    for button in ["Suggestions", "Confirm Ann for Mo Farrow", "Welcome"] { office.click(button) }
    expect office.texts(css(".stranger .who a")) == ["Una Reyes", "Ned Okafor"]
    home.click("My calls")
    expect home.texts(css(".call :is(.person strong, .phone)")) == ["Mo Farrow", "555 0101"]
  })
}

test "a pasted name with a different space or apostrophe makes a second member" {
  variant = each("Mo  O'Brien", "Mo\u{a0}O'Brien", "Mo O’Brien")
  play(() => {
    rows = "Mo O'Brien,555 0101,2027-03-31\n{variant},555 0101,2027-03-31"
    expect signed_in("sue").send(Server.roster.add_pasted(rows, none)).count == 2
  })
}

test "every volunteer sees a paste's fourth column, whatever its heading says" {
  play(() => {
    rows = "Name,Phone,Due,Email\nMo,555 0101,2027-03-31,mo@example.com"
    _ = signed_in("sue").send(Server.roster.add_pasted(rows, none))
    expect invited("ann").0.send(Server.ticks.list()).rows[0].face.hint == "mo@example.com"
  })
}
