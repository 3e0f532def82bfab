// What becomes of a secretary's invitations when they're demoted or step down.
import calls { ExportCall }
import random
import tasks
import test_tabs { css }
import server/scenarios { TestClient, anonymous, checkpoint, wait }
import ./account
import ./earlier_releases { invite_vic_before_senders }
import ./main { play, play_after }
import ./people { Withdrawn }
import ./reset
import ./roles { Role }
import ./users { id_of, invited, mailed_code, signed_in, total_mail_count }

with scenarios

type Removal = demotion | stepping_down

// Returns the code in the link that they're mailed.
fn invite(sender: TestClient, name: Str, role: Role = :volunteer) -> Text {
  since = checkpoint()
  sender.send(Server.people.invite(name, "{name.lower_ascii()}@example.com", role))
  mailed_code(name, since)
}

fn lets_in(code: Text) -> Bool {
  status = anonymous().post_call(Server.reset.set_password(code, "a-password")).status()
  expect status < 500
  status == 200
}

fn removing(id: Text, removal: Removal) -> ExportCall<List<Withdrawn>> {
  match removal {
    :demotion => Server.people.set_role(id, :volunteer)
    :stepping_down => Server.people.set_disabled(id, true)
  }
}

// Returns the names and addresses that the remover is told of.
fn remove(by: TestClient, id: Text, removal: Removal) -> List<Text> {
  by.send(removing(id, removal)).map(withdrawn => "{withdrawn.name} {withdrawn.email}")
}

fn restore(by: TestClient, id: Text, removal: Removal) {
  restoring = match removal {
    :demotion => Server.people.set_role(id, :secretary)
    :stepping_down => Server.people.set_disabled(id, false)
  }

  expect by.send(restoring).is_empty()
}

fn still_invited(secretary: TestClient) -> List<Text> {
  everyone = secretary.send(Server.people.list())
  everyone.filter(person => person.is_invited).map(person => person.name).sorted()
}

test "a removed secretary's invitations let nobody in, even once the secretary is back" {
  removal: Removal = each(:demotion, :stepping_down)
  play(() => {
    (sue, (tom, tom_id)) = (signed_in("sue"), invited("tom", :secretary))
    codes = [invite(tom, "Tom2", :secretary), invite(tom, "Vic")]
    expect remove(sue, tom_id, removal) == ["Tom2 tom2@example.com", "Vic vic@example.com"]
    expect not codes.any(code => lets_in(code))
    expect sue.send(Server.people.list()).map(person => person.name) == ["Club secretary", "tom"]

    // By now an invitee who asked would be mailed another link.
    wait(11m)
    since = checkpoint()
    for name in ["tom2", "vic"] {
      anonymous().send(Server.reset.send_link("{name}@example.com"))
    }

    wait(1m)
    expect total_mail_count(since) == 0

    restore(sue, tom_id, removal)
    expect not codes.any(code => lets_in(code))
    expect lets_in(invite(sue, "Vic"))
    expect not signed_in("vic").send(Server.account.me()).is_secretary
  })
}

test "an invitation belongs to whoever sent it last, and an accepted one stays" {
  play(() => {
    (sue, (tom, tom_id)) = (signed_in("sue"), invited("tom", :secretary))
    wes = invite(sue, "Wes")
    xan = [invite(tom, "Xan"), invite(sue, "Xan")]
    expect lets_in(invite(tom, "Yan"))
    zed = [invite(sue, "Zed"), invite(tom, "Zed")]

    expect remove(sue, tom_id, :demotion) == ["Zed zed@example.com"]
    expect still_invited(sue) == ["Wes", "Xan"]
    expect not zed.any(code => lets_in(code))
    expect lets_in(wes) and lets_in(xan[1])
    expect signed_in("yan").send(Server.account.me()).name == "Yan"
  })
}

test "whoever removes a secretary is shown what was withdrawn, and can invite them again"
    with test_tabs {
  buttons: List<Text> = each(["Make a volunteer"], ["Mark as stepped down", "Sign them out"])
  play(() => {
    tom = invited("tom", :secretary).0
    _ = [invite(tom, "Tom2", :secretary), invite(tom, "Vic")]
    tab = signed_in("sue").open_tab("/account")
    tab.click("Volunteers")
    tab.click("Manage tom")
    tab.set_network(each(:lost_reply(1), :late_request(5s)))
    for button in buttons { tab.click(button) }
    tab.back()
    wait(1m)
    tab.set_network(:ok)
    tab.forward()
    wait(1m)
    expect tab.texts(css(".report h2")) == ["Withdrew 2 invitations"]
    expect tab.texts(css(".report strong, .report small"))
      == ["Tom2", "tom2@example.com", "Vic", "vic@example.com"]

    since = checkpoint()
    tab.click("Invite Vic again")
    tab.click("Send invitation")
    expect lets_in(mailed_code("vic", since))
    expect tab.texts(css(".report li > :last-child")) == ["Invite again", "Invited again"]
    tab.click("Close")
    expect tab.count(css("dialog")) == 0
    expect tab.texts(css(".person strong")) == ["Club secretary", "tom", "Vic"]
  })
}

test "nobody stays invited by a secretary who is removed as they invite" {
  removal: Removal = each(:demotion, :stepping_down)
  play(() => {
    (sue, (tom, tom_id)) = (signed_in("sue"), invited("tom", :secretary))
    attempts = [
      tom.new_call(Server.people.invite("Tom2", "tom2@example.com", :secretary)),
      sue.new_call(removing(tom_id, removal)),
    ]

    simulate(only: [], () => {
      replies = tasks.map_index(2, i => attempts[i].send())
      expect replies[1].status() == 200 and still_invited(sue).is_empty()
      expect (replies[0].status() == 200) == replies[1].contains("tom2@example.com")
    })
  })
}

test "someone who accepts as their sender is removed either joins or is named as withdrawn" {
  play(() => {
    (sue, (tom, tom_id)) = (signed_in("sue"), invited("tom", :secretary))
    attempts = [
      anonymous().new_call(Server.reset.set_password(invite(tom, "Vic"), "a-password")),
      sue.new_call(removing(tom_id, :demotion)),
    ]

    simulate(only: [], () => {
      replies = tasks.map_index(2, i => attempts[i].send())
      has_joined = replies[0].status() == 200
      expect replies[1].status() == 200 and replies[1].contains("vic@example.com") != has_joined
      expect sue.send(Server.people.list()).any(person => person.name == "Vic") == has_joined
    })
  })
}

// ## Invitations with no known sender

test "an invitation from before senders were saved ends when any secretary is next removed" {
  removal: Removal = each(:demotion, :stepping_down)
  play_after(invite_vic_before_senders, since => {
    (code, sue) = (mailed_code("vic", since), signed_in("sue"))
    ((_, tom_id), (_, bo_id)) = (invited("tom", :secretary), invited("bo"))
    _ = invite(sue, "Wes", :secretary)

    // None of these removes a secretary.
    for id in [bo_id, id_of(sue, "wes")] { expect remove(sue, id, removal).is_empty() }
    restore(sue, tom_id, removal)
    expect still_invited(sue) == ["Vic", "Wes"]

    expect remove(sue, tom_id, removal) == ["Vic vic@example.com"]
    expect still_invited(sue) == ["Wes"] and not lets_in(code)
  })
}

// ## Random histories

// `sender` is none once they've accepted.
data Account { role: Role, sender: Text? = none, code: Text = "", is_disabled: Bool = false }

// What the server should have, by name, and every link that has been mailed.
data Model { accounts: Map<Text, Account>, codes: List<Text> = [] }

fn Model.secretaries(self) -> List<Text> {
  @accounts
    .filter((_, it) => it.role is :secretary and it.sender is none and not it.is_disabled)
    .keys()
}

fn Model.invitees(self) -> List<Text> {
  @accounts.filter((_, it) => it.sender is not none).keys().sorted()
}

fn take_random_step(edit rng: random.Rng, edit model: Model, edit clients: Map<Text, TestClient>) {
  names: List<Text> = ["sue", "tom", "uma", "vic", "wes", "xan", "yan"]
  by = model.secretaries()[rng.below(model.secretaries().size)]
  name = names.filter(other => other != by)[rng.below(names.size - 1)]
  (client, role) = (copy clients[by], Role.all[rng.below(2)])
  saved = model.accounts.get(name)
  if saved is none or (saved?.sender is not none and rng.below(3) == 0) {
    code = invite(client, name, role)
    model.accounts[name] = Account { role, sender: by, code }
    model.codes.push(code)
    return
  }

  account = saved else panic("they'd have been invited")
  id = id_of(client, name)
  var told = List<Withdrawn>()
  match rng.below(5) {
    0 if account.sender is not none => {
      expect lets_in(account.code)
      model.accounts[name] = Account { role: account.role }
      clients[name] = signed_in(name)
    }
    1 if account.sender is not none => {
      client.send(Server.people.withdraw(id))
      _ = model.accounts.swap_remove(name)
    }
    2..=3 if account.sender is none => {
      told = client.send(Server.people.set_disabled(id, not account.is_disabled))
      model.accounts[name].is_disabled = not account.is_disabled
      if account.is_disabled { clients[name] = signed_in(name) }
    }
    else => {
      told = client.send(Server.people.set_role(id, role))
      model.accounts[name].role = role
    }
  }

  (serving, earlier) = (model.secretaries(), model.invitees())
  model.accounts.retain((_, it) => it.sender is none or serving.has(it.sender else ""))
  expect told.map(it => it.name).sorted() == earlier.filter(it => not model.accounts.has(it))
}

test "a link lets someone in just if whoever last invited them has been a secretary ever since" (
  seed: u32,
) {
  set_time_limit(5m)
  play(() => {
    var clients = Map<Text, TestClient>(), rng = random.new(seed)
    clients["sue"] = signed_in("sue")
    for name in ["tom", "uma"] { clients[name] = invited(name, :secretary).0 }
    var model = Model {
      accounts: Map.of(clients.keys(), name => (name, Account { role: :secretary })),
    }

    for _ in 0..30 {
      take_random_step(edit rng, edit model, edit clients)
      expect still_invited(clients[model.secretaries()[0]]) == model.invitees()
    }

    for code in model.codes {
      expect lets_in(code) == model.accounts.any((_, account) => account.code == code)
    }
  })
}
