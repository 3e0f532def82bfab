// The people who sign in during a scene, and the mail that they're sent.
import test_tabs { BrowserTab }
import server/scenarios {
  Checkpoint, OutgoingCall, TestClient, anonymous, as_user, becomes_true, checkpoint, last_as_reply,
}
import ./account
import ./people
import ./reset
import ./roles { Role }

// The settings in `play` add a secretary, who is `signed_in("sue")`.
pub fn signed_in(name: Str) -> TestClient {
  signing_in = Server.account.sign_in("{name}@example.com", "a-password")
  as_user(name).with_login(anonymous().post_call(signing_in))
}

pub fn sign_in_by_form(tab: BrowserTab, name: Str, password: Str) {
  tab.type("Email", "{name}@example.com")
  tab.type("Password", password)
  tab.click("Sign in")
}

// Returns someone whom the secretary has invited, and their account's id.
pub fn invited(name: Str, role: Role = :volunteer) -> (TestClient, Text) {
  (sue, since) = (signed_in("sue"), checkpoint())
  sue.send(Server.people.invite(name, "{name}@example.com", role))
  anonymous().send(Server.reset.set_password(mailed_code(name, since), "a-password"))
  (signed_in(name), id_of(sue, name))
}

pub fn id_of(secretary: TestClient, name: Str) -> Text {
  everyone = secretary.send(Server.people.list())
  copy (everyone.first_where(it => it.email == "{name}@example.com") else panic("not listed")).id
}

// ## Mail

pub fn mails_to(since: Checkpoint, name: Str) -> List<OutgoingCall> {
  since.outgoing_calls("MAIL {name.lower_ascii()}@example.com")
}

pub fn mail_count(since: Checkpoint, name: Str) -> Int { mails_to(since, name).size }

pub fn total_mail_count(since: Checkpoint) -> Int { since.outgoing_calls("MAIL").size }

// Returns the code in the newest mail to them, which starts with that or with a link that ends in
// it.
pub fn mailed_code(name: Str, since: Checkpoint) -> Text {
  expect becomes_true(20s, () => mail_count(since, name) > 0)
  line = copy last_as_reply(mails_to(since, name)).body.lines()[0]
  Text(line.cut('#').1 else line)
}
