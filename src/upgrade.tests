// Drives that began under earlier releases.
import test_tabs { css }
import server/members
import server/password_reset
import server/rules
import server/saved_state
import server/scenarios { anonymous }
import server/store
import ../share/answers { Limit }
import ../share/details { Name }
import ./main { play_after }
import ./people
import ./reset
import ./roster
import ./state { Member, Outcome, Tick }
import ./steps {
  add_member, call_counts, day, mark_paid, offer, pair, planned_pairs, sheet_of, undo, waiting,
}
import ./users { id_of, mailed_code, signed_in }
import ./welcome

data OldVolunteer {
  name: Name,
  limit: Limit? = none,
  is_active: Bool = true,
  invited_by: Text? = none,
}

data OldCall { caller_id: Text, is_welcome: Bool }

// The part of the store that holds a call, from before there were offers of welcomes or waivers.
type OldState {
  volunteers: store.Table<Text, OldVolunteer> = store.Table(),
  members: store.Table<Text, Member> = store.Table(),
  ticks: store.Table<(Text, Text), Tick> = store.Table(),
  calls: store.Table<Text, OldCall> = store.Table(),
  outcomes: store.Table<Text, Outcome> = store.Table(),
}

OldState is store.Tables

OldState is saved_state.Stored {
  keeps_members = true
  keeps_jobs = true

  fn rules(_before: OldState, _after: OldState, edit _tx: saved_state.Tx) {}
}

const old_database = saved_state.Database<OldState>.new()

fn give_una_to_ann_as_previous_release() {
  with saved_state.Store = old_database.open(state.store_options) {
    old_database.change(rules.no_caller(), (db, tx) => {
      ann = password_reset.invite(
        edit tx,
        "ann@example.com",
        members.allowed_by_app(),
        old_database,
      )
      db.volunteers.put(ann.id, OldVolunteer { name: "ann", limit: 3 })
      db.members.put("una", Member { name: "Una", phone: "", due: day("2027-03-21"), hint: "" })
      db.calls.put("una", OldCall { caller_id: ann.id, is_welcome: true })
    })
  }
}

test "a welcome from the previous release stays, and counts toward the first offer"
    with scenarios, test_tabs {
  play_after(give_una_to_ann_as_previous_release, since => {
    anonymous().send(Server.reset.set_password(mailed_code("ann", since), "a-password"))
    (sue, ann) = (signed_in("sue"), signed_in("ann"))
    (vi, _) = (add_member(sue, "Vi", "2027-03-22"), add_member(sue, "Wes", "2027-03-23"))
    expect sheet_of(ann, "una").is_welcome and planned_pairs(sue).is_empty()
    expect ann.open_tab("/").texts(css(".step")).has("Say how many of your calls may be welcomes")
    expect sue.send(Server.welcome.ask(pair(vi, id_of(sue, "ann")))) fails e
      and e.message == "ann hasn't offered to make any more welcomes."

    offer(ann, 4, welcomes: none)
    expect offer(ann, 3, welcomes: 0) fails e
      and e.message.starts_with("You've already been given 1 welcome.")
    offer(ann, 3, welcomes: 2)
    expect planned_pairs(sue) == [pair(vi, id_of(sue, "ann"))]
  })
}

test "such a welcome can be marked as paid and undone, with no offer of welcomes" with scenarios {
  play_after(give_una_to_ann_as_previous_release, _ => {
    sue = signed_in("sue")
    mark_paid(sue, "una")
    expect call_counts(sue) == [0, 0]
    undo(sue, "una")
    expect call_counts(sue) == [1, 0]
  })
}

// Ann has her welcome though she hasn't accepted her invitation.
test "someone who holds a call can't be removed, even once it's waived" with scenarios {
  is_waived = each(false, true)
  play_after(give_una_to_ann_as_previous_release, _ => {
    sue = signed_in("sue")
    if is_waived { mark_paid(sue, "una") }
    expect sue.send(Server.people.withdraw(id_of(sue, "ann"))) fails e
      and e.message == "Take back their calls first."
    expect sue.send(Server.roster.one("una")).caller == "ann"
  })
}

fn renew_pat_as_previous_release() {
  with saved_state.Store = old_database.open(state.store_options) {
    old_database.change(rules.no_caller(), (db, tx) => {
      bo = password_reset.invite(edit tx, "bo@example.com", members.allowed_by_app(), old_database)
      db.volunteers.put(bo.id, OldVolunteer { name: "bo", limit: 1 })
      for name in ["Mo", "Pat", "Quin"] {
        db.members.put(name, Member {
          name: Name(name),
          phone: "",
          due: day("2027-03-21"),
          hint: "",
        })

        db.ticks.put((name, bo.id), Tick {})
      }

      db.calls.put("Pat", OldCall { caller_id: bo.id, is_welcome: false })
      db.outcomes.put("Pat", Outcome { status: :renewed, recorded: tx.now })
    })
  }
}

test "a renewal from the previous release still uses up its call" with scenarios, test_tabs {
  play_after(renew_pat_as_previous_release, since => {
    anonymous().send(Server.reset.set_password(mailed_code("bo", since), "a-password"))
    (sue, tab) = (signed_in("sue"), signed_in("bo").open_tab("/calls"))
    expect tab.texts(css(".call .badge")) == ["Renewed"]
    expect not tab.has_text(css("main"), "Paid already")
    expect call_counts(sue) == [1, 0] and waiting(sue) == ["Mo", "Quin"]
  })
}
