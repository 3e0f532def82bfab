// What a volunteer offers: the members they know, and how many calls and welcomes they can make.
import calls { Edit }
import extra/text_order
import server/backend { User }
import ../share/answers { Offer }
import ./access { Face }
import ./state { State, Volunteer }
import ./terms

pub data TickRow {
  face: Face,
  is_ticked: Bool,
  is_handed_back: Bool,
  is_my_call: Bool,
  is_known: Bool,  // by anyone
}

pub data TickList { offer: Offer, call_count: Int, welcome_count: Int, rows: List<TickRow> }

export query list(user: User, db: State) -> TickList {
  var rows = access.faces(db, user).map(face => tick_row(db, user, face))
  text_order.sort_by(edit rows, row => row.face.name)
  TickList {
    offer: access.own_row(db, user).offer(),
    call_count: db.call_count(user.id),
    welcome_count: db.welcome_count(user.id),
    rows,
  }
}

fn tick_row(db: State, user: User, face: Face) -> TickRow {
  TickRow {
    face,
    is_ticked: db.ticks.has((face.id, user.id)),
    is_handed_back: db.can_offer_again(user.id, face.id),
    is_my_call: db.caller_of(face.id) == user.id,
    is_known: not db.acquaintances(face.id).is_empty(),
  }
}

export mutation set_known(user: User, edit db: State, member_id: Text, is_known: Bool) {
  claim terms.disturbs_nobody(old db, db)

  name = access.face(db, user, member_id).name
  if is_known {
    db.tick(user.id, member_id)
  } else if db.calls_as_friend(user.id, member_id) {
    fail calls.invalid("You're {name}'s caller. Hand the call back before you untick them.")
  } else {
    db.untick(user.id, member_id)
  }
}

// Undoes a hand-back, of a welcome or of a friend's call.
export mutation offer_again(user: User, edit db: State, member_id: Text) {
  claim terms.disturbs_nobody(old db, db) and terms.knows_the_same(old db, db)
  claim if succeeds { not terms.has_handed_back(db, user.id, member_id) }

  _ = access.face(db, user, member_id)
  db.clear_hand_back(user.id, member_id)
}

export mutation set_offer(user: User, edit db: State, change: Edit<Offer>) -> Offer {
  claim terms.disturbs_nobody(old db, db)

  saved = access.own_row(db, user)
  offer = change.over(saved.offer())
  Offer { limit, welcome_limit } = offer
  check_covers(limit else 0, db.call_count(user.id), "call", "calls")
  if (welcome_limit else 0) > (limit else 0) {
    fail calls.invalid(
      "Welcomes count among your calls, so you can't offer more welcomes than calls."
    )
  }

  // Someone whom an earlier release gave a welcome may still leave this unsaid.
  if welcome_limit != saved.welcome_limit {
    check_covers(welcome_limit else 0, db.welcome_count(user.id), "welcome", "welcomes")
  }

  db.volunteers.put(user.id, Volunteer { ..saved, limit, welcome_limit })
  offer
}

fn check_covers(offered: Int, held: Int, one: Str, many: Str) {
  if offered < held {
    fail calls.invalid(
      "You've already been given {held.with_noun(one, many)}. To offer fewer, hand one back first."
    )
  }
}
