// What becomes of a secretary's invitations when they're demoted or step down.
import server/scenarios { TestClient, anonymous, checkpoint, wait }
import ./account { mailed_code, signed_in }
import ./main { play }
import ./people { invited }
import ./reset
import ./roles { Role }

with scenarios

type Removal = demotion | stepping_down

// Returns the code in the link that they're mailed.
fn invite(sender: TestClient, name: Str, role: Role = :volunteer) -> Text {
  since = checkpoint()
  sender.send(Server.people.invite(name, "{name.lower_ascii()}@example.com", role))
  mailed_code(name, since)
}

fn lets_in(code: Text) -> Bool {
  status = anonymous().post_call(Server.reset.set_password(code, "a-password")).status()
  expect status < 500
  status == 200
}

fn remove(by: TestClient, id: Text, removal: Removal) {
  match removal {
    :demotion => by.send(Server.people.set_role(id, :volunteer))
    :stepping_down => by.send(Server.people.set_disabled(id, true))
  }
}

fn restore(by: TestClient, id: Text, removal: Removal) {
  match removal {
    :demotion => by.send(Server.people.set_role(id, :secretary))
    :stepping_down => by.send(Server.people.set_disabled(id, false))
  }
}

fn still_invited(secretary: TestClient) -> List<Text> {
  everyone = secretary.send(Server.people.list())
  everyone.filter(person => person.is_invited).map(person => person.name).sorted()
}

test "a removed secretary's invitations let nobody in, even once the secretary is back" {
  removal: Removal = each(:demotion, :stepping_down)
  play(() => {
    (sue, (tom, tom_id)) = (signed_in("sue"), invited("tom", :secretary))
    codes = [invite(tom, "Tom2", :secretary), invite(tom, "Vic")]
    remove(sue, tom_id, removal)
    expect not codes.any(code => lets_in(code))
    expect sue.send(Server.people.list()).map(person => person.name) == ["Club secretary", "tom"]

    // By now an invitee who asked would be mailed another link.
    wait(11m)
    since = checkpoint()
    for name in ["tom2", "vic"] {
      anonymous().send(Server.reset.send_link("{name}@example.com"))
    }

    wait(1m)
    expect since.outgoing_calls("MAIL").is_empty()

    restore(sue, tom_id, removal)
    expect not codes.any(code => lets_in(code))
    expect lets_in(invite(sue, "Vic"))
    expect not signed_in("vic").send(Server.account.me()).is_secretary
  })
}

test "an invitation belongs to whoever sent it last, and an accepted one stays" {
  play(() => {
    (sue, (tom, tom_id)) = (signed_in("sue"), invited("tom", :secretary))
    wes = invite(sue, "Wes")
    xan = [invite(tom, "Xan"), invite(sue, "Xan")]
    expect lets_in(invite(tom, "Yan"))
    zed = [invite(sue, "Zed"), invite(tom, "Zed")]

    remove(sue, tom_id, :demotion)
    expect still_invited(sue) == ["Wes", "Xan"]
    expect not zed.any(code => lets_in(code))
    expect lets_in(wes) and lets_in(xan[1])
    expect signed_in("yan").send(Server.account.me()).name == "Yan"
  })
}
