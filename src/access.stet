// Who may see and do what. Queries and mutations get their rows from these functions, and don't
// test the user themselves. A function that takes `Staff` is for the secretary alone.
import calls
import extra/text_order
import server/backend { Staff, User }
import server/private_rows
import ../share/answers { Reason }
import ./roles { secretary_rank }
import ./state { Member, State, Volunteer }
import ./terms

pub fn is_secretary(user: User) -> Bool { user.role >= secretary_rank }

pub fn own_row(db: State, user: User) -> Volunteer {
  db.volunteers.get(user.id) else panic("every account is added with a volunteer's row")
}

fn saved_member(db: State, id: Str) -> Member {
  db.members.get(id) else fail calls.not_found("That member is no longer in the drive.")
}

// ## What every volunteer sees

// Enough of a member to recognize them.
pub data Face { id: Text, name: Text, hint: Text }

pub fn face(db: State, _user: User, id: Str) -> Face {
  saved = saved_member(db, id)
  Face { id, name: saved.name, hint: saved.hint }
}

// The members who haven't decided yet.
pub fn faces(db: State, user: User) -> List<Face> {
  db.undecided_ids().map(id => face(db, user, id))
}

// ## What a member's caller and the secretary see

// The whole member, with their phone number.
pub fn member_to_call(db: State, user: User, id: Str) -> Member {
  claim if succeeds {
    user.role >= secretary_rank or db.calls.row(id)?.caller_id == user.id
  }

  saved = saved_member(db, id)
  if not is_secretary(user) and db.caller_of(id) != user.id {
    fail calls.forbidden("That isn't one of your calls.")
  }

  saved
}

// This is the only way to look inside a reason, as main.stet claims. That its owner is the member's
// caller is one of State's invariants.
pub fn reason(db: State, user: User, member_id: Str) -> Reason? {
  claim (result is not none)
    == (db.reasons.row(member_id) is some(row)
      and (row.owner == user.id or user.role >= secretary_rank))
  claim if terms.is_valid(db) and user.id != "" and db.reasons.row(member_id) is not none {
    (result is not none)
      == (db.calls.row(member_id)?.caller_id == user.id or user.role >= secretary_rank)
  }

  stored = try db.reasons.get(member_id)
  reader = private_rows.read_as(if is_secretary(user) { stored.owner } else { user.id })
  saved = try stored.read(reader)
  Reason { cause: saved.cause, note: saved.note }
}

// ## What the secretary sees

pub fn all_members(db: State, _secretary: Staff) -> List<(Text, Member)> {
  db.members.all().to_list()
}

pub fn member(db: State, _secretary: Staff, id: Str) -> Member { saved_member(db, id) }

// They're in the order of their names.
pub fn active_volunteers(db: State, _secretary: Staff) -> List<(Text, Volunteer)> {
  var active = db.volunteers.all().to_list().filter(((_, volunteer)) => volunteer.is_active)
  text_order.sort_by(edit active, ((_, volunteer)) => volunteer.name)
  active
}
