// What the server saves, and the rules that it follows. Rows are held in memory, and each change is
// synced to a log on disk before the reply is sent.
import time
import server/members
import server/saved_state
import server/store
import ../share/details { Hint, Name, Phone }
import ./roles { secretary_rank }

// Everyone who has an account, including the secretary. One who has stepped down isn't active.
pub data Volunteer { name: Name, is_active: Bool = true }

// Someone whose renewal is due. Members have no accounts.
pub data Member { name: Name, phone: Phone, due: time.Date, hint: Hint }

pub type State {
  pub volunteers: store.Table<Text, Volunteer> = store.Table(),  // by account id
  pub members: store.Table<Text, Member> = store.Table(),        // by id
}

pub State is store.Tables

pub fn State.name_of(self, volunteer_id: Str) -> Text {
  @volunteers.get(volunteer_id)?.name else ""
}

pub const database = saved_state.Database<State>.new()

// Users sign in with an email address that they've shown is theirs. Their session is in a cookie.
pub const store_options: saved_state.Options = saved_state.Options {
  members: members.Options {
    token_transport: :cookie,
    names: :confirmed_emails,
    top_role: secretary_rank,  // A secretary who leaves can then be removed by the next one.
  },
}

pub State is saved_state.Stored {
  keeps_members = true
  keeps_jobs = true
  staff_role = secretary_rank  // The lowest rank for an export that takes `Staff`.

  // This runs after every change, whichever mutation, job or sign-up made it. If a rule is broken,
  // nothing is saved. To add a rule, copy one of these, and test it in state.tests.
  fn rules(before: State, after: State, edit tx: saved_state.Tx) {
    // A new table won't compile until it's listed here. Give it a rule, or write `name: _`.
    State { volunteers, members: roster } = after

    only_own_row = volunteers.all_changes(before.volunteers, (id, _, _) => id == tx.user_id)
    tx.guard_rule(
      "only the secretary changes another volunteer",
      only_own_row or tx.role >= secretary_rank,
    )

    is_roster_unchanged = roster.all_changes(before.members, (_, _, _) => false)
    tx.guard_rule(
      "only the secretary changes the list of members",
      is_roster_unchanged or tx.role >= secretary_rank,
    )
  }
}
