// The secretary's list of the members whose renewals are due.
import calls
import fields
import time
import unicode
import server/backend { Staff, Tx }
import ../share/details { Details, Name }
import ./access
import ./state { Member, State }

pub data MemberRow { key id: Text, name: Text, hint: Text, phone: Text, due: time.Date }

pub MemberRow is fields.Fields

export query list(secretary: Staff, db: State) -> List<MemberRow> {
  access.all_members(db, secretary).map(((id, member)) => MemberRow {
    id,
    name: member.name,
    hint: member.hint,
    phone: member.phone,
    due: member.due,
  })
}

export mutation add(_: Staff, edit db: State, edit tx: Tx, entered: Details) -> Text {
  id = tx.new_id()
  db.members.insert(id, to_member(entered))
  id
}

fn to_member(entered: Details) -> Member {
  name = Name.of(unicode.trim(entered.name)) else fail calls.invalid("Enter a name.")
  Member { name, phone: entered.phone, due: entered.due, hint: entered.hint }
}
