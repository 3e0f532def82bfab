// The secretary looks over the suggestions, and turns them into calls.
import calls { Seen }
import time
import extra/text_order
import server/backend { Staff }
import ./access
import ./plan
import ./state { PhoneCall, State }

pub data Pair { member_id: Text, caller_id: Text }

// One of a member's acquaintances. `room` leaves out calls that are only suggested.
pub data Friend { key id: Text, name: Text, has_offered: Bool, room: Int, will_call: Bool }

// A member whom someone knows, and who has no caller yet.
pub data Candidate {
  key id: Text,
  name: Text,
  due: time.Date,
  friends: List<Friend>,
  suggested: Friend?,
}

pub data Load { key id: Text, name: Text, limit: Int?, confirmed: Int, suggested: Int }

pub data Board { candidates: List<Candidate>, loads: List<Load> }

export query board(secretary: Staff, db: State) -> Board {
  callers = plan.suggestions(db)
  var candidates = List<Candidate>()
  for id in plan.without_callers(db) {
    (member, friends) = (access.member(db, secretary, id), friends_of(db, id))
    if friends.is_empty() { continue }
    suggested = friends.first_where(friend => callers.get(id) == friend.id)
    candidates.push(Candidate { id, name: member.name, due: member.due, friends, suggested })
  }

  Board { candidates, loads: loads(db, secretary, callers.values()) }
}

pub fn friends_of(db: State, member_id: Text) -> List<Friend> {
  var friends = db.acquaintances(member_id).map(id => Friend {
    id,
    name: db.name_of(id),
    has_offered: db.limit_of(id) > 0,
    room: db.room_of(id),
    will_call: db.ticks.get((member_id, id))?.will_call == true,
  })

  text_order.sort_by(edit friends, friend => friend.name)
  friends
}

pub fn loads(db: State, secretary: Staff, suggested_callers: [Text]) -> List<Load> {
  access.active_volunteers(db, secretary).map(((id, volunteer)) => Load {
    id,
    name: volunteer.name,
    limit: volunteer.limit,
    confirmed: db.call_count(id),
    suggested: suggested_callers.count(caller => caller == id),
  })
}

// Confirms all of the suggestions that the secretary saw, or none if any of them has changed.
export mutation confirm(secretary: Staff, edit db: State, seen: Seen<List<Pair>>) {
  callers = plan.suggestions(db)
  seen.check_unchanged(
    seen.value.filter(pair => callers.get(pair.member_id) == pair.caller_id),
    "The suggestions have just changed, so nothing was confirmed. Please look again.",
  )

  for pair in seen.value { give_call(edit db, secretary, pair, is_welcome: false) }
}

// Confirms one call, whether it's to the suggested friend or to another.
export mutation choose(secretary: Staff, edit db: State, pair: Pair) {
  give_call(edit db, secretary, pair, is_welcome: false)
}

// Every call is given out here.
pub fn give_call(edit db: State, secretary: Staff, pair: Pair, is_welcome: Bool) {
  // Giving out a call leaves every confirmed one as it was.
  claim every id: Text {
    if (old db).calls.row(id) is some(call) { db.calls.row(id) == call }
  }

  Pair { member_id, caller_id } = pair
  (member, caller) = (access.member(db, secretary, member_id).name, db.name_of(caller_id))
  if db.status_of(member_id).is_decided() { fail calls.invalid("{member} has already decided.") }
  if db.caller_of(member_id) is some(earlier) {
    fail calls.invalid("{db.name_of(earlier)} is already calling {member}.")
  }

  if not db.is_active(caller_id) { fail calls.invalid("That volunteer has stepped down.") }
  if is_welcome {
    if not db.acquaintances(member_id).is_empty() {
      fail calls.invalid("Someone knows {member} now, so look for them under Suggestions.")
    }
  } else {
    tick = db.ticks.get((member_id, caller_id))
      else fail calls.invalid("{caller} doesn't know {member}.")
    if not tick.will_call { fail calls.invalid("{caller} has handed this call back.") }
  }

  if db.room_of(caller_id) == 0 { fail calls.invalid("{caller} has no room for another call.") }
  db.calls.put(member_id, PhoneCall { caller_id, is_welcome })
}
