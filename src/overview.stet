// How the drive is going, and what each person should do next.
import server/backend { User }
import ../share/answers { Reason }
import ./access { Face }
import ./plan
import ./state { State }

// Each member is at exactly one stage.
pub type Stage = renewed | left | being_called | needs_caller | unknown

pub data Tally { stage: Stage, count: Int }
pub data Departure { member: Face, reason: Reason }

// The part that's only for the secretary. `stranded` are the members whose caller has stepped down.
pub data Desk {
  volunteer_count: Int,
  suggestion_count: Int,
  planned_welcome_count: Int,
  stranded: List<Face>,
  departures: List<Departure>,
}

pub data Overview {
  tallies: List<Tally>,
  has_offered: Bool,
  has_offered_welcomes: Bool,
  open_call_count: Int,
  desk: Desk?,
}

export query get(user: User, db: State) -> Overview {
  stages = db.members.all().keys().map(id => stage_of(db, id))
  Overview {
    tallies: Stage.all.map(stage => Tally { stage, count: stages.count(other => other == stage) }),
    has_offered: access.own_row(db, user).limit is not none,
    has_offered_welcomes: access.own_row(db, user).welcome_limit is not none,
    open_call_count: db.undecided_ids().count(id => db.caller_of(id) == user.id),
    desk: if access.is_secretary(user) { desk(db, user) } else { none },
  }
}

fn stage_of(db: State, id: Str) -> Stage {
  match db.status_of(id) {
    :renewed => :renewed
    :left => :left
    _ if db.calls.has(id) => :being_called
    _ if db.acquaintances(id).is_empty() => :unknown
    else => :needs_caller
  }
}

fn desk(db: State, user: User) -> Desk {
  stranded_ids =
    db.undecided_ids().filter(id => db.caller_of(id) is some(caller) and not db.is_active(caller))
  planned = plan.calls(db)
  Desk {
    volunteer_count: db.volunteers.size(),
    suggestion_count: planned.count((_, call) => not call.is_welcome),
    planned_welcome_count: planned.count((_, call) => call.is_welcome),
    stranded: stranded_ids.map(id => access.face(db, user, id)),
    departures: db.reasons.all().keys().filter_map(id => {
      Departure { member: access.face(db, user, id), reason: try access.reason(db, user, id) }
    }),
  }
}
