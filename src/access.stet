// Who may see and do what. Queries and mutations get their rows from these functions, and don't
// test the user themselves. A function that takes `Staff` is for the secretary alone.
import server/backend { Staff, User }
import ./roles { secretary_rank }
import ./state { Member, State, Volunteer }

pub fn is_secretary(user: User) -> Bool { user.role >= secretary_rank }

pub fn own_row(db: State, user: User) -> Volunteer {
  db.volunteers.get(user.id) else panic("every account is added with a volunteer's row")
}

pub fn all_members(db: State, _secretary: Staff) -> List<(Text, Member)> {
  db.members.all().to_list()
}
