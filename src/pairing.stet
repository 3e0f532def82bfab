// The secretary looks over the suggestions, and turns them into calls.
import calls { Seen }
import time
import extra/text_order
import server/backend { Staff }
import ./access
import ./assignment { Pair }
import ./plan
import ./plan_lists { Load, are_confirmed }
import ./state { State }
import ./terms { comes_before, knows, needs_caller, nobody_knows }

// One of a member's acquaintances. `room` leaves out calls that are only suggested.
pub data Friend { key id: Text, name: Text, has_offered: Bool, room: Int, will_call: Bool }

// A member whom someone knows, and who has no caller yet.
pub data Candidate {
  key id: Text,
  name: Text,
  due: time.Date,
  friends: List<Friend>,
  suggested: Friend?,
  handed_back_by: List<Text>,
}

pub data Board { candidates: List<Candidate>, loads: List<Load> }

export query board(secretary: Staff, db: State) -> Board {
  // It has each member who needs a caller and whom someone knows, and nobody else.
  claim succeeds and every id: Text {
    result.candidates.any(member => member.id == id)
      == (needs_caller(db, id) and not nobody_knows(db, id))
  }

  // The least known come first, and nobody comes twice.
  claim succeeds and every j in 0..result.candidates.size {
    every i in 0..j {
      comes_before(db, result.candidates[i].id, result.candidates[j].id)
    }
  }

  // It shows all of the plan's suggestions and no others, so what's claimed of those is true of it.
  claim if succeeds and plan.calls(db) returns planned {
    (every member in result.candidates {
      member.suggested?.id == planned.get(member.id)?.caller_id
    })
      and every id, call in planned {
        result.candidates.any(member => member.id == id) != call.is_welcome
      }
  }

  planned = plan.calls(db)
  waiting = plan.without_callers(db)
    .map(id => candidate(db, secretary, id, plan.caller_in(planned, id, is_welcome: false)))
  prove every j in 0..waiting.size {
    every i in 0..j { comes_before(db, waiting[i].id, waiting[j].id) }
  }

  Board {
    candidates: waiting.filter(member => not member.friends.is_empty()),
    loads: plan_lists.loads(db, secretary, planned.values()),
  }
}

fn candidate(db: State, secretary: Staff, id: Text, caller_id: Text?) -> Candidate {
  claim succeeds == (db.members.row(id) is not none)
  claim if succeeds {
    result.id == id and result.friends.is_empty() == nobody_knows(db, id)
  }

  claim if succeeds and (if caller_id is some(planned) { knows(db, planned, id) }) {
    result.suggested?.id == caller_id
  }

  (member, friends) = (access.member(db, secretary, id), friends_of(db, id))
  suggested = friends.first_where(friend => caller_id == friend.id)
  Candidate {
    id,
    name: member.name,
    due: member.due,
    friends,
    suggested,
    handed_back_by: db.handed_back_by(id),
  }
}

pub fn friends_of(db: State, member_id: Text) -> List<Friend> {
  claim every id: Text {
    result.any(friend => friend.id == id) == knows(db, id, member_id)
  }

  var friends = db.acquaintances(member_id).map(id => Friend {
    id,
    name: db.name_of(id),
    has_offered: db.limit_of(id) > 0,
    room: db.room_of(id),
    will_call: db.will_call_as_friend(id, member_id),
  })

  text_order.sort_by(edit friends, friend => friend.name)
  friends
}

// Confirms all of the suggestions that the secretary saw, or none if any of them has changed.
export mutation confirm(secretary: Staff, edit db: State, seen: Seen<List<Pair>>) {
  claim terms.disturbs_nobody(old db, db)
  claim if succeeds { are_confirmed(old db, db, seen.value, is_welcome: false) }

  plan_lists.confirm(
    edit db,
    secretary,
    seen,
    is_welcome: false,
    "The suggestions have just changed, so nothing was confirmed. Please look again.",
  )
}

export mutation confirm_one(secretary: Staff, edit db: State, seen: Seen<Pair>) {
  claim terms.disturbs_nobody(old db, db)
  claim if succeeds { are_confirmed(old db, db, [seen.value], is_welcome: false) }

  confirm(secretary, edit db, Seen.of([seen.value]))
}

// Gives a call to a friend whom the secretary has picked, whatever is suggested.
export mutation choose(secretary: Staff, edit db: State, pair: Pair) {
  claim terms.disturbs_nobody(old db, db)

  assignment.give_call(edit db, secretary, pair, is_welcome: false)
}
