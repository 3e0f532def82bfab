// Data as two earlier releases saved it, for `play_after`. Each is named for what it didn't have
// yet, and has only the tables that its scenes need.
import server/members
import server/password_reset
import server/rules
import server/saved_state { Tx }
import server/store
import ../share/answers { Limit }
import ../share/details { Name }
import ./state { Member, Outcome, Tick }
import ./steps { day }

// Returns the new account's id.
fn add_invitee<D: members.Database>(edit tx: D.Tx, name: Str, database: D) -> Text {
  password_reset.invite(edit tx, "{name}@example.com", members.allowed_by_app(), database).id
}

// ## Before an invitation's sender was saved (the layout as of saved/0002)

data VolunteerBeforeSenders { name: Name, limit: Limit? = none, is_active: Bool = true }
type StateBeforeSenders { volunteers: store.Table<Text, VolunteerBeforeSenders> = store.Table() }

StateBeforeSenders is store.Tables

StateBeforeSenders is saved_state.Stored {
  keeps_members = true
  keeps_jobs = true

  fn rules(_before: StateBeforeSenders, _after: StateBeforeSenders, edit _tx: Tx) {}
}

const before_senders = saved_state.Database<StateBeforeSenders>.new()

pub fn invite_vic_before_senders() {
  with saved_state.Store = before_senders.open(state.store_options) {
    before_senders.change(rules.no_caller(), (db, tx) => {
      vic_id = add_invitee(edit tx, "vic", before_senders)
      db.volunteers.put(vic_id, VolunteerBeforeSenders { name: "Vic" })
    })
  }
}

// ## Before offers of welcomes, and so before waivers too (the layout as of saved/0003)

data VolunteerBeforeOffers {
  name: Name,
  limit: Limit? = none,
  is_active: Bool = true,
  invited_by: Text? = none,
}

data CallBeforeOffers { caller_id: Text, is_welcome: Bool }

type StateBeforeOffers {
  volunteers: store.Table<Text, VolunteerBeforeOffers> = store.Table(),
  members: store.Table<Text, Member> = store.Table(),
  ticks: store.Table<(Text, Text), Tick> = store.Table(),
  calls: store.Table<Text, CallBeforeOffers> = store.Table(),
  outcomes: store.Table<Text, Outcome> = store.Table(),
}

StateBeforeOffers is store.Tables

StateBeforeOffers is saved_state.Stored {
  keeps_members = true
  keeps_jobs = true

  fn rules(_before: StateBeforeOffers, _after: StateBeforeOffers, edit _tx: Tx) {}
}

const before_offers = saved_state.Database<StateBeforeOffers>.new()

fn member_called(name: Name) -> Member {
  Member { name, phone: "", due: day("2027-03-21"), hint: "" }
}

pub fn give_una_to_ann_before_offers() {
  with saved_state.Store = before_offers.open(state.store_options) {
    before_offers.change(rules.no_caller(), (db, tx) => {
      ann_id = add_invitee(edit tx, "ann", before_offers)
      db.volunteers.put(ann_id, VolunteerBeforeOffers { name: "ann", limit: 3 })
      db.members.put("una", member_called("Una"))
      db.calls.put("una", CallBeforeOffers { caller_id: ann_id, is_welcome: true })
    })
  }
}

pub fn renew_pat_before_offers() {
  with saved_state.Store = before_offers.open(state.store_options) {
    before_offers.change(rules.no_caller(), (db, tx) => {
      bo_id = add_invitee(edit tx, "bo", before_offers)
      db.volunteers.put(bo_id, VolunteerBeforeOffers { name: "bo", limit: 1 })
      for name in ["Mo", "Pat", "Quin"] {
        db.members.put(name, member_called(Name(name)))
        db.ticks.put((name, bo_id), Tick {})
      }

      db.calls.put("Pat", CallBeforeOffers { caller_id: bo_id, is_welcome: false })
      db.outcomes.put("Pat", Outcome { status: :renewed, recorded: tx.now })
    })
  }
}
