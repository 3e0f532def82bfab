// The secretary's list of the members whose renewals are due.
import calls { Edit, Seen }
import fields
import time
import unicode
import server/backend { Staff, Tx, User }
import ../share/answers { Status }
import ../share/details { Details, Name, namesake_advice }
import ./access
import ./calling { CallSheet, Standing }
import ./pairing
import ./pasted
import ./state { Member, State }
import ./terms

pub data MemberRow {
  key id: Text,
  name: Text,
  hint: Text,
  due: time.Date,
  known_by: Int,
  caller: Text,
  status: Status,
}

pub MemberRow is fields.Fields

export query list(secretary: Staff, db: State) -> List<MemberRow> {
  access.all_members(db, secretary).map(((id, member)) => MemberRow {
    id,
    name: member.name,
    hint: member.hint,
    due: member.due,
    known_by: db.acquaintances(id).size,
    caller: db.caller_name(id) else "",
    status: db.status_of(id),
  })
}

pub data MemberFile { sheet: CallSheet, caller: Text?, known_by: List<Text> }

export query one(secretary: Staff, db: State, id: Text) -> MemberFile {
  MemberFile {
    sheet: calling.call_sheet(db, User.of_staff(secretary), id),
    caller: db.caller_name(id),
    known_by: pairing.friends_of(db, id).map(friend => friend.name),
  }
}

export mutation add(_: Staff, edit db: State, edit tx: Tx, entered: Details) -> Text {
  claim terms.disturbs_nobody(old db, db)

  (id, member) = (tx.new_id(), to_member(entered))
  check_not_listed(db, id, member)
  db.members.insert(id, member)
  id
}

// A pasted row that has the name and number of someone on the list.
pub data Skipped { name: Text, hint: Text }

pub data Added { count: Int = 0, skipped: List<Skipped> = [] }

export mutation add_pasted(
  _: Staff,
  edit db: State,
  edit tx: Tx,
  rows: Text,
  usual_due: time.Date?,
) -> Added {
  claim terms.disturbs_nobody(old db, db)

  var added = Added {}
  for entered in pasted.read_members(rows, usual_due) {
    invariant every id: Text {
      (old db).members.row(id) is none or db.members.row(id) is not none
    }

    member = to_member(entered)
    if db.members.find(it => it.identity, member.identity()) is none {
      db.members.insert(tx.new_id(), member)
      added.count += 1
    } else {
      added.skipped.push(Skipped { name: member.name, hint: member.hint })
    }
  }

  added
}

export mutation update(
  secretary: Staff,
  edit db: State,
  id: Text,
  change: Edit<Details>,
) -> Details {
  claim terms.disturbs_nobody(old db, db)

  member = to_member(change.over(access.member(db, secretary, id).details()))
  check_not_listed(db, id, member)
  db.members.put(id, member)
  member.details()
}

export mutation remove(_: Staff, edit db: State, seen: Seen<Standing>) {
  claim terms.disturbs_only(old db, db, seen.value.member_id)

  id = seen.value.member_id
  if not db.members.has(id) { return }
  seen.check_unchanged(calling.standing_of(db, id))
  erase(edit db, id)
}

// Removes a member, and all that's been said about them.
pub fn erase(edit db: State, id: Text) {
  db.members.remove(id)
  db.calls.remove(id)
  db.outcomes.remove(id)
  db.reasons.remove(id)
  _ = db.ticks.remove_range(:under(id))
  _ = db.hand_backs.remove_range(:under(id))
}

fn to_member(entered: Details) -> Member {
  name = Name.of(unicode.trim(entered.name)) else fail calls.invalid("Enter a name.")
  Member { name, phone: entered.phone, due: entered.due, hint: entered.hint }
}

fn check_not_listed(db: State, id: Str, member: Member) {
  if db.members.find(it => it.identity, member.identity()) is some((other_id, other))
      and other_id != id {
    fail calls.invalid(
      "{other.name} is already on the list, with the same phone number. {namesake_advice}"
    )
  }
}
