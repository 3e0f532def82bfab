// What becomes of a secretary's invitations when they're demoted or step down.
import random
import server/scenarios { TestClient, anonymous, checkpoint, wait }
import ./account { mailed_code, signed_in }
import ./main { play }
import ./people { id_of, invited }
import ./reset
import ./roles { Role }

with scenarios

type Removal = demotion | stepping_down

// Returns the code in the link that they're mailed.
fn invite(sender: TestClient, name: Str, role: Role = :volunteer) -> Text {
  since = checkpoint()
  sender.send(Server.people.invite(name, "{name.lower_ascii()}@example.com", role))
  mailed_code(name, since)
}

fn lets_in(code: Text) -> Bool {
  status = anonymous().post_call(Server.reset.set_password(code, "a-password")).status()
  expect status < 500
  status == 200
}

fn remove(by: TestClient, id: Text, removal: Removal) {
  match removal {
    :demotion => by.send(Server.people.set_role(id, :volunteer))
    :stepping_down => by.send(Server.people.set_disabled(id, true))
  }
}

fn restore(by: TestClient, id: Text, removal: Removal) {
  match removal {
    :demotion => by.send(Server.people.set_role(id, :secretary))
    :stepping_down => by.send(Server.people.set_disabled(id, false))
  }
}

fn still_invited(secretary: TestClient) -> List<Text> {
  everyone = secretary.send(Server.people.list())
  everyone.filter(person => person.is_invited).map(person => person.name).sorted()
}

test "a removed secretary's invitations let nobody in, even once the secretary is back" {
  removal: Removal = each(:demotion, :stepping_down)
  play(() => {
    (sue, (tom, tom_id)) = (signed_in("sue"), invited("tom", :secretary))
    codes = [invite(tom, "Tom2", :secretary), invite(tom, "Vic")]
    remove(sue, tom_id, removal)
    expect not codes.any(code => lets_in(code))
    expect sue.send(Server.people.list()).map(person => person.name) == ["Club secretary", "tom"]

    // By now an invitee who asked would be mailed another link.
    wait(11m)
    since = checkpoint()
    for name in ["tom2", "vic"] {
      anonymous().send(Server.reset.send_link("{name}@example.com"))
    }

    wait(1m)
    expect since.outgoing_calls("MAIL").is_empty()

    restore(sue, tom_id, removal)
    expect not codes.any(code => lets_in(code))
    expect lets_in(invite(sue, "Vic"))
    expect not signed_in("vic").send(Server.account.me()).is_secretary
  })
}

test "an invitation belongs to whoever sent it last, and an accepted one stays" {
  play(() => {
    (sue, (tom, tom_id)) = (signed_in("sue"), invited("tom", :secretary))
    wes = invite(sue, "Wes")
    xan = [invite(tom, "Xan"), invite(sue, "Xan")]
    expect lets_in(invite(tom, "Yan"))
    zed = [invite(sue, "Zed"), invite(tom, "Zed")]

    remove(sue, tom_id, :demotion)
    expect still_invited(sue) == ["Wes", "Xan"]
    expect not zed.any(code => lets_in(code))
    expect lets_in(wes) and lets_in(xan[1])
    expect signed_in("yan").send(Server.account.me()).name == "Yan"
  })
}

// ## Random histories

// `sender` is none once they've accepted.
data Account { role: Role, sender: Text? = none, code: Text = "", is_disabled: Bool = false }

// What the server should have, by name, and every link that has been mailed.
data Model { accounts: Map<Text, Account>, codes: List<Text> = [] }

fn Model.secretaries(self) -> List<Text> {
  @accounts
    .filter((_, it) => it.role is :secretary and it.sender is none and not it.is_disabled)
    .keys()
}

fn Model.invitees(self) -> List<Text> {
  @accounts.filter((_, it) => it.sender is not none).keys().sorted()
}

fn take_random_step(edit rng: random.Rng, edit model: Model, edit clients: Map<Text, TestClient>) {
  names: List<Text> = ["sue", "tom", "uma", "vic", "wes", "xan", "yan"]
  by = model.secretaries()[rng.below(model.secretaries().size)]
  name = names.filter(other => other != by)[rng.below(names.size - 1)]
  (client, role) = (copy clients[by], Role.all[rng.below(2)])
  saved = model.accounts.get(name)
  if saved is none or (saved?.sender is not none and rng.below(3) == 0) {
    code = invite(client, name, role)
    model.accounts[name] = Account { role, sender: by, code }
    model.codes.push(code)
    return
  }

  account = saved else panic("they'd have been invited")
  id = id_of(client, name)
  match rng.below(5) {
    0 if account.sender is not none => {
      expect lets_in(account.code)
      model.accounts[name] = Account { role: account.role }
      clients[name] = signed_in(name)
    }
    1 if account.sender is not none => {
      client.send(Server.people.withdraw(id))
      _ = model.accounts.swap_remove(name)
    }
    2..=3 if account.sender is none => {
      client.send(Server.people.set_disabled(id, not account.is_disabled))
      model.accounts[name].is_disabled = not account.is_disabled
      if account.is_disabled { clients[name] = signed_in(name) }
    }
    else => {
      client.send(Server.people.set_role(id, role))
      model.accounts[name].role = role
    }
  }

  serving = model.secretaries()
  model.accounts.retain((_, it) => it.sender is none or serving.has(it.sender else ""))
}

test "a link lets someone in just if whoever last invited them has been a secretary ever since" (
  seed: u32,
) {
  set_time_limit(5m)
  play(() => {
    var clients = Map<Text, TestClient>(), rng = random.new(seed)
    clients["sue"] = signed_in("sue")
    for name in ["tom", "uma"] { clients[name] = invited(name, :secretary).0 }
    var model = Model {
      accounts: Map.of(clients.keys(), name => (name, Account { role: :secretary })),
    }

    for _ in 0..30 {
      take_random_step(edit rng, edit model, edit clients)
      expect still_invited(clients[model.secretaries()[0]]) == model.invitees()
    }

    for code in model.codes {
      expect lets_in(code) == model.accounts.any((_, account) => account.code == code)
    }
  })
}
