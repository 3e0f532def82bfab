// Who may see and do what. Queries and mutations get their rows from these functions, and don't
// test the user themselves. A function that takes `Staff` is for the secretary alone.
import server/backend { Staff }
import ./state { Member, State }

pub fn all_members(db: State, _secretary: Staff) -> List<(Text, Member)> {
  db.members.all().to_list()
}
