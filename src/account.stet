// Signing in, and a user's own account. Nobody can join by themselves, since every volunteer sees
// the members' names.
import calls { Edit }
import server/backend { Password, Session, User }
import ../share/details { Name }
import ./access
import ./state { database, State, Volunteer }
import ./terms

pub data Me { name: Name, is_secretary: Bool }

export query me(user: User, db: State) -> Me {
  Me { name: access.own_row(db, user).name, is_secretary: access.is_secretary(user) }
}

// The sign-in form asks this, so that it can say why nobody can get into a new server.
export query has_secretary(_user: User?, db: State) -> Bool by anyone { db.volunteers.size() > 0 }

export mutation rename(user: User, edit db: State, change: Edit<Name>) -> Name {
  claim terms.disturbs_nobody(old db, db)

  saved = access.own_row(db, user)
  name = change.over(saved.name)
  db.volunteers.put(user.id, Volunteer { ..saved, name })
  name
}

export mutation sign_in(edit session: Session, email: Text, password: Password) by anyone {
  safe to repeat

  backend.sign_in(edit session, email, password, database)
}

export mutation change_password(
  edit session: Session,
  user: User,
  old_password: Password,
  new_password: Password,
) {
  backend.change_password(edit session, user, old_password, new_password, database, (_, _) => {})
}
