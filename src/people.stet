// What the secretary does to other people's accounts. Secretaries can demote or disable each other.
// Nobody can change their own, so a secretary is always left.
//
// Nothing here sets a password or an address, since whoever can do that can sign in as anyone, and
// read what's private to them. People choose their own passwords, by a link that's mailed to them.
import calls
import server/backend { After, Staff, Tx }
import server/members
import server/password_reset
import ../share/details { Name }
import ./account_mail
import ./roles { Role }
import ./state { database, State, Volunteer }
import ./terms

// The first secretary comes from the server's settings. If no secretary can sign in, a new
// ADMIN_EMAIL adds another, who can then disable the old ones.
pub fn add_first_secretary() {
  members.add_admin_from_env_with(
    "ADMIN_EMAIL",
    "ADMIN_PASSWORD",
    database,
    Role.secretary.rank(),
    (draft, added) => {
      draft.state.volunteers.insert(added.id, Volunteer { name: "Club secretary" })
    },
  )
}

pub data Person {
  key id: Text,
  name: Text,
  email: Text,
  role: Role,
  is_invited: Bool,
  is_disabled: Bool,
  may_change: Bool,
  effort: Effort,
}

pub data Effort {
  tick_count: Int,
  limit: Int?,
  welcome_limit: Int?,
  call_count: Int,
  finished_count: Int,
}

export query list(secretary: Staff) -> List<Person> {
  database.members().list().items.map(account => Person {
    id: account.id,
    name: database.state().name_of(account.id),
    email: account.name,
    role: roles.with_rank(account.role),
    is_invited: account.invited,
    is_disabled: account.disabled,
    may_change: account.id != secretary.id,
    effort: effort_of(database.state(), account.id),
  })
}

fn effort_of(db: State, id: Text) -> Effort {
  member_ids = db.counted_calls_of(id)
  Effort {
    tick_count: db.members.all().keys().count(member_id => db.ticks.has((member_id, id))),
    limit: db.volunteers.get(id)?.limit,
    welcome_limit: db.volunteers.get(id)?.welcome_limit,
    call_count: member_ids.size,
    finished_count: member_ids.count(member_id => db.status_of(member_id).is_decided()),
  }
}

// Adds an account, and mails them a link. Until they've used it, inviting them again sends a new
// one. Checking the mail settings needs a port, which a transaction can't use. So this returns
// `After`, and Invitation's `save` is the transaction.
export mutation invite(_: Staff, name: Name, email: Text, role: Role) -> After<Invitation, ()> {
  account_mail.check_can_send()
  After(Invitation { name, email, role })
}

data Invitation { name: Name, email: Text, role: Role }

Invitation is backend.Change {
  fn save(self, secretary: Staff, edit db: State, edit tx: Tx) {
    claim terms.disturbs_nobody(old db, db)

    account = password_reset.invite(edit tx, @email, members.as_staff(secretary), database)
    members.set_role(edit tx, account.id, @role.rank(), members.as_staff(secretary), database)
    earlier = db.volunteers.get(account.id) else Volunteer { name: @name }
    db.volunteers.put(account.id, Volunteer { ..earlier, name: @name, invited_by: secretary.id })
  }
}

// Removes someone who hasn't accepted, which ends their link and frees their address.
export mutation withdraw(secretary: Staff, edit db: State, edit tx: Tx, id: Text) {
  claim terms.disturbs_nobody(old db, db)

  members.withdraw_invitation(edit tx, id, members.as_staff(secretary), database)
  if db.holds_a_call(id) { fail calls.invalid("Take back their calls first.") }
  db.volunteers.remove(id)
}

// Someone whose invitation ended when a secretary was removed.
pub data Withdrawn { name: Text, email: Text }

export mutation set_role(
  secretary: Staff,
  edit db: State,
  edit tx: Tx,
  id: Text,
  role: Role,
) -> List<Withdrawn> {
  claim terms.disturbs_nobody(old db, db)

  is_removal = role is not :secretary and is_secretary(tx, id)
  members.set_role(edit tx, id, role.rank(), members.as_staff(secretary), database)
  if is_removal { end_invitations(secretary, edit db, edit tx, id) } else { [] }
}

// For someone who has left. They're signed out and can't sign in, and their rows stay.
export mutation set_disabled(
  secretary: Staff,
  edit db: State,
  edit tx: Tx,
  id: Text,
  is_disabled: Bool,
) -> List<Withdrawn> {
  claim terms.disturbs_nobody(old db, db)

  if is_disabled {
    members.disable(edit tx, id, members.as_staff(secretary), database)
  } else {
    members.enable(edit tx, id, members.as_staff(secretary), database)
  }

  _ = db.volunteers.update(id, volunteer => { volunteer.is_active = not is_disabled })
  is_removal = is_disabled and is_secretary(tx, id)
  if is_removal { end_invitations(secretary, edit db, edit tx, id) } else { [] }
}

// Someone who has only been invited as one isn't a secretary yet.
fn is_secretary(tx: Tx, id: Str) -> Bool {
  tx.members.get(id) is some(account)
    and roles.with_rank(account.role) is :secretary
    and not account.invited
}

// Otherwise a removed secretary could come back by inviting another address of their own. An
// invitation with no known sender may be theirs, so it ends too.
fn end_invitations(
  secretary: Staff,
  edit db: State,
  edit tx: Tx,
  removed_id: Text,
) -> List<Withdrawn> {
  claim only_drops_the_idle(old db, db)

  var withdrawn = List<Withdrawn>()
  for account in tx.members.list().items {
    invariant only_drops_the_idle(old db, db)

    sender_id = db.volunteers.get(account.id)?.invited_by
    if account.invited and (sender_id is none or sender_id == removed_id) {
      withdrawn.push(Withdrawn { name: db.name_of(account.id), email: account.name })
      withdraw(secretary, edit db, edit tx, account.id)
    }
  }

  withdrawn
}

// What the proofs of State's rules need to know.
spec fn only_drops_the_idle(before: State, after: State) -> Bool {
  identical(after, State { ..before, volunteers: after.volunteers }) and every id: Text {
    identical(after.volunteers.row(id), before.volunteers.row(id))
      or (after.volunteers.row(id) is none
        and not terms.holds_a_call(after, id)
        and terms.calls_held(after, id) == 0)
  }
}
