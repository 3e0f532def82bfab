// What the plan's two lists share: the suggestions in pairing.stet, and the planned welcomes in
// welcome.stet.
import calls { Seen }
import server/backend { Staff }
import ./access
import ./assignment { Pair }
import ./plan
import ./state { PhoneCall, State }
import ./terms { nobody_knows }

// A volunteer's share. `planned` counts their planned welcomes, which `welcome_room` leaves out.
pub data Load {
  key id: Text,
  name: Text,
  limit: Int?,
  confirmed: Int,
  suggested: Int,
  planned: Int,
  welcome_limit: Int,
  welcome_room: Int,
}

pub fn loads(db: State, secretary: Staff, planned: [PhoneCall]) -> List<Load> {
  access.active_volunteers(db, secretary).map(((id, volunteer)) => Load {
    id,
    name: volunteer.name,
    limit: volunteer.limit,
    confirmed: db.call_count(id),
    suggested: planned.count(call => call.caller_id == id and not call.is_welcome),
    planned: planned.count(call => call.caller_id == id and call.is_welcome),
    welcome_limit: db.welcome_limit_of(id),
    welcome_room: db.welcome_room_of(id),
  })
}

// Gives all of the calls that the secretary saw on one list, or none if any is no longer on it.
pub fn confirm(
  edit db: State,
  secretary: Staff,
  seen: Seen<List<Pair>>,
  is_welcome: Bool,
  refusal: Str,
) {
  check_planned(db, seen, is_welcome, refusal)
  assignment.give_calls(edit db, secretary, seen.value, is_welcome)
}

fn check_planned(db: State, seen: Seen<List<Pair>>, is_welcome: Bool, refusal: Str) {
  claim if succeeds { are_planned(db, seen.value, is_welcome) }
  claim if succeeds and is_welcome {
    every pair in seen.value { nobody_knows(db, pair.member_id) }
  }

  planned = plan.calls(db)
  seen.check_unchanged(
    seen.value.filter(
      pair => plan.caller_in(planned, pair.member_id, is_welcome) == pair.caller_id
    ),
    refusal,
  )
}

spec fn are_planned(db: State, pairs: [Pair], is_welcome: Bool) -> Bool {
  if plan.calls(db) returns planned {
    every pair in pairs {
      planned.get(pair.member_id) == PhoneCall { caller_id: pair.caller_id, is_welcome }
    }
  }
}

// Each pair was on that list and is now a call, and no other call has changed.
pub spec fn are_confirmed(before: State, after: State, pairs: [Pair], is_welcome: Bool) -> Bool {
  are_planned(before, pairs, is_welcome) and assignment.are_given(before, after, pairs, is_welcome)
}
