// What a volunteer offers: the members they know, and how many calls they can make.
import calls { Edit }
import extra/text_order
import server/backend { User }
import ../share/answers { Limit }
import ./access { Face }
import ./state { PhoneCall, State, Tick, Volunteer }
import ./terms

pub data TickRow {
  face: Face,
  is_ticked: Bool,
  is_handed_back: Bool,
  is_my_call: Bool,
  is_known: Bool,  // by anyone
}

pub data TickList { limit: Limit?, call_count: Int, rows: List<TickRow> }

export query list(user: User, db: State) -> TickList {
  var rows = access.faces(db, user).map(face => tick_row(db, user, face))
  text_order.sort_by(edit rows, row => row.face.name)
  TickList { limit: access.own_row(db, user).limit, call_count: db.call_count(user.id), rows }
}

fn tick_row(db: State, user: User, face: Face) -> TickRow {
  tick = db.ticks.get((face.id, user.id))
  TickRow {
    face,
    is_ticked: tick is not none,
    is_handed_back: tick?.will_call == false,
    is_my_call: db.caller_of(face.id) == user.id,
    is_known: not db.acquaintances(face.id).is_empty(),
  }
}

// Ticking someone again offers to call them after all.
export mutation set_known(user: User, edit db: State, member_id: Text, is_known: Bool) {
  claim terms.disturbs_nobody(old db, db)

  name = access.face(db, user, member_id).name
  if is_known {
    db.ticks.put((member_id, user.id), Tick {})
  } else if db.calls.get(member_id) == PhoneCall { caller_id: user.id, is_welcome: false } {
    fail calls.invalid("You're {name}'s caller. Hand the call back before you untick them.")
  } else {
    db.ticks.remove((member_id, user.id))
  }
}

export mutation set_limit(user: User, edit db: State, change: Edit<Limit?>) -> Limit? {
  claim terms.disturbs_nobody(old db, db)

  saved = access.own_row(db, user)
  (limit, count) = (change.over(saved.limit), db.call_count(user.id))
  if (limit else 0) < count {
    fail calls.invalid(
      "You've already been given {count.with_noun("call", "calls")}. To offer fewer, hand one back first."
    )
  }

  db.volunteers.put(user.id, Volunteer { ..saved, limit })
  limit
}
