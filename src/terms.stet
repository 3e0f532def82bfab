// The words of NOTES.md, for claims to use. Each is defined from the saved rows alone, and calls
// none of the app's code, so that a slip there can't change a claim along with what it judges.
import ./state { State }

pub spec fn is_undecided(db: State, member_id: Text) -> Bool {
  db.members.row(member_id) is not none
    and db.outcomes.row(member_id)?.status is not some(:renewed | :left)
}

pub spec fn is_active(db: State, volunteer_id: Text) -> Bool {
  db.volunteers.row(volunteer_id) is some(volunteer) and volunteer.is_active
}

// Someone who has handed the call back still knows the member. Someone who has stepped down
// doesn't.
pub spec fn knows(db: State, volunteer_id: Text, member_id: Text) -> Bool {
  is_active(db, volunteer_id) and db.ticks.row((member_id, volunteer_id)) is not none
}

pub spec fn nobody_knows(db: State, member_id: Text) -> Bool {
  every volunteer_id: Text { not knows(db, volunteer_id, member_id) }
}

pub spec fn needs_caller(db: State, member_id: Text) -> Bool {
  is_undecided(db, member_id) and db.calls.row(member_id) is none
}

// They know the member, haven't stepped down, and haven't handed this call back.
pub spec fn is_willing(db: State, volunteer_id: Text, member_id: Text) -> Bool {
  is_active(db, volunteer_id)
    and db.ticks.row((member_id, volunteer_id)) is some(tick)
    and tick.will_call
}

// They handed back this member's welcome, or their call as a friend, and haven't offered again.
pub spec fn has_handed_back(db: State, volunteer_id: Text, member_id: Text) -> Bool {
  db.hand_backs.row((member_id, volunteer_id)) is not none
    or (db.ticks.row((member_id, volunteer_id)) is some(tick) and not tick.will_call)
}

pub spec fn would_welcome(db: State, volunteer_id: Text, member_id: Text) -> Bool {
  is_active(db, volunteer_id) and not has_handed_back(db, volunteer_id, member_id)
}

pub spec fn calls_offered(db: State, volunteer_id: Text) -> Int {
  volunteer = db.volunteers.row(volunteer_id) else return 0
  volunteer.limit else 0
}

// It may be finished, or waived.
pub spec fn holds_a_call(db: State, volunteer_id: Text) -> Bool {
  any member_id: Text { db.calls.row(member_id)?.caller_id == volunteer_id }
}

// A finished call counts too, unless it's waived.
pub spec fn counts_for(db: State, volunteer_id: Text, member_id: Text) -> Bool {
  db.calls.row(member_id) is some(call) and call.caller_id == volunteer_id and call.waiver is none
}

// How many count. The app fills this index, so `State.counted_calls_of` claims that it's right.
pub spec fn calls_held(db: State, volunteer_id: Text) -> Int {
  db.calls.rows_with(it => it.counted, volunteer_id).size()
}

pub spec fn calls_left(db: State, volunteer_id: Text) -> Int {
  max(0, calls_offered(db, volunteer_id) - calls_held(db, volunteer_id))
}

// Each of their friends, if they have any, has handed the call back or has no calls left.
pub spec fn no_friend_can_call(db: State, member_id: Text) -> Bool {
  every id: Text { not is_willing(db, id, member_id) or calls_left(db, id) == 0 }
}

pub spec fn welcomes_offered(db: State, volunteer_id: Text) -> Int {
  volunteer = db.volunteers.row(volunteer_id) else return 0
  volunteer.welcome_limit else 0
}

// How many of those are welcomes. `State.counted_welcomes_of` claims that this index is right.
pub spec fn welcomes_held(db: State, volunteer_id: Text) -> Int {
  db.calls.rows_with(it => it.welcomer, volunteer_id).size()
}

// How many more welcomes they could be given.
pub spec fn welcomes_left(db: State, volunteer_id: Text) -> Int {
  unused = welcomes_offered(db, volunteer_id) - welcomes_held(db, volunteer_id)
  max(0, min(unused, calls_left(db, volunteer_id)))
}

// If the member's call is waived, its caller has room for it to count again.
pub spec fn can_reopen(db: State, member_id: Text) -> Bool {
  if db.calls.row(member_id) is some(call) and call.waiver is some(waiver) {
    calls_left(db, call.caller_id) > 0
      and (not call.is_welcome
        or welcomes_left(db, call.caller_id) > 0
        or (waiver.predates_offers and db.volunteers.row(call.caller_id)?.welcome_limit is none))
  }
}

pub spec fn acquaintance_count(db: State, member_id: Text) -> Int {
  db.volunteers.entries().count(((volunteer_id, _)) => knows(db, volunteer_id, member_id))
}

// The less known comes first, then the one who is due sooner, and then the one who was entered
// sooner, whose id is lower.
pub spec fn comes_before(db: State, first_id: Text, second_id: Text) -> Bool {
  db.members.row(first_id) is some(first)
    and db.members.row(second_id) is some(second)
    and (acquaintance_count(db, first_id), first.due, first_id)
      < (acquaintance_count(db, second_id), second.due, second_id)
}

pub spec fn is_forgotten(db: State, member_id: Text) -> Bool {
  db.members.row(member_id) is none
    and db.calls.row(member_id) is none
    and db.outcomes.row(member_id) is none
    and db.reasons.row(member_id) is none
    and every volunteer_id: Text {
      db.ticks.row((member_id, volunteer_id)) is none
        and db.hand_backs.row((member_id, volunteer_id)) is none
    }
}

// ## What a change leaves alone

// The member's answer and reason are as they were, and so is any call that they had.
pub spec fn is_undisturbed(before: State, after: State, member_id: Text) -> Bool {
  identical(after.outcomes.row(member_id), before.outcomes.row(member_id))
    and identical(after.reasons.row(member_id), before.reasons.row(member_id))
    and (before.calls.row(member_id) is none
      or identical(after.calls.row(member_id), before.calls.row(member_id)))
}

pub spec fn disturbs_nobody(before: State, after: State) -> Bool {
  every id: Text { is_undisturbed(before, after, id) }
}

pub spec fn disturbs_only(before: State, after: State, member_id: Text) -> Bool {
  every id: Text { id == member_id or is_undisturbed(before, after, id) }
}

// No call has begun, ended or changed, except that this member's may have gained or lost a waiver.
pub spec fn keeps_calls(before: State, after: State, member_id: Text) -> Bool {
  (old_call, new_call) = (before.calls.row(member_id), after.calls.row(member_id))
  new_call?.caller_id == old_call?.caller_id
    and new_call?.is_welcome == old_call?.is_welcome
    and every id: Text {
      id == member_id or identical(after.calls.row(id), before.calls.row(id))
    }
}

pub spec fn knows_the_same(before: State, after: State) -> Bool {
  every key: (Text, Text) {
    (after.ticks.row(key) is none) == (before.ticks.row(key) is none)
  }
}

// ## What's true of all the saved rows, at all times

pub spec fn is_valid(db: State) -> Bool { callers_are_friends(db) and reasons_are_the_callers(db) }

pub spec fn callers_are_friends(db: State) -> Bool {
  every member_id: Text {
    if db.calls.row(member_id) is some(call) {
      call.is_welcome or db.ticks.row((member_id, call.caller_id)) is not none
    }
  }
}

pub spec fn reasons_are_the_callers(db: State) -> Bool {
  every member_id: Text {
    if db.reasons.row(member_id) is some(reason) {
      db.outcomes.row(member_id)?.status is some(:left)
        and reason.owner == (db.calls.row(member_id)?.caller_id else "")
    }
  }
}

pub proof fn new_state_is_valid() { claim is_valid(State {}) }
