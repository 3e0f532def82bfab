// The members whom nobody knows, and who is going to welcome each.
import calls { Seen }
import time
import server/backend { Staff }
import ../share/answers { Status }
import ./access
import ./assignment { Pair }
import ./pairing
import ./plan
import ./plan_lists { Load, are_confirmed }
import ./state { State }
import ./terms { is_undecided, needs_caller, nobody_knows }

pub data Stranger {
  key id: Text,
  name: Text,
  hint: Text,
  due: time.Date,
  caller: Text?,
  planned_id: Text?,  // their planned welcomer's
  status: Status,
  handed_back_by: List<Text>,
}

// `unheard` names the volunteers who haven't said how many calls they can make, and so probably
// haven't ticked anyone either.
pub data WelcomeList { strangers: List<Stranger>, loads: List<Load>, unheard: List<Text> }

export query list(secretary: Staff, db: State) -> WelcomeList {
  // It has each undecided member whom nobody knows, once, and nobody else.
  claim succeeds and every id: Text {
    result.strangers.any(member => member.id == id)
      == (is_undecided(db, id) and nobody_knows(db, id))
  }

  claim succeeds and result.strangers.all_distinct(member => member.id)

  // It shows all of the planned welcomes and no others.
  claim if succeeds and plan.calls(db) returns planned {
    (every member in result.strangers { member.planned_id == planned.get(member.id)?.caller_id })
      and every id, call in planned {
        result.strangers.any(member => member.id == id) == call.is_welcome
      }
  }

  planned = plan.calls(db)
  loads = plan_lists.loads(db, secretary, planned.values())
  strangers = unknown_ids(db)
    .map(id => stranger(db, secretary, id, plan.caller_in(planned, id, is_welcome: true)))
  WelcomeList {
    strangers: strangers.sorted_by(member => member.due),
    loads,
    unheard: loads.filter(load => load.limit is none).map(load => load.name),
  }
}

// No member who needs a caller falls between the secretary's two screens, or is on both.
pub proof fn is_on_one_screen(secretary: Staff, db: State, id: Text) {
  require needs_caller(db, id)
  claim if list(secretary, db) returns welcomes and pairing.board(secretary, db) returns board {
    welcomes.strangers.any(member => member.id == id)
      != board.candidates.any(member => member.id == id)
  }
}

fn unknown_ids(db: State) -> List<Text> {
  claim every id: Text {
    result.has(id) == (is_undecided(db, id) and nobody_knows(db, id))
  }

  claim result.all_distinct(id => id)

  db.undecided_ids().filter(id => db.acquaintances(id).is_empty())
}

fn stranger(db: State, secretary: Staff, id: Text, planned_id: Text?) -> Stranger {
  claim succeeds == (db.members.row(id) is not none)
  claim if succeeds { result.id == id and result.planned_id == planned_id }

  member = access.member(db, secretary, id)
  Stranger {
    id,
    name: member.name,
    hint: member.hint,
    due: member.due,
    caller: db.caller_name(id),
    planned_id,
    status: db.status_of(id),
    handed_back_by: db.handed_back_by(id),
  }
}

// Gives all of the planned welcomes that the secretary saw, or none if any of them has changed.
export mutation give(secretary: Staff, edit db: State, seen: Seen<List<Pair>>) {
  claim terms.disturbs_nobody(old db, db)
  claim if succeeds { are_confirmed(old db, db, seen.value, is_welcome: true) }

  plan_lists.confirm(
    edit db,
    secretary,
    seen,
    is_welcome: true,
    "The planned welcomes have just changed, so none was given. Please look again.",
  )
}

export mutation give_one(secretary: Staff, edit db: State, seen: Seen<Pair>) {
  claim terms.disturbs_nobody(old db, db)
  claim if succeeds { are_confirmed(old db, db, [seen.value], is_welcome: true) }

  give(secretary, edit db, Seen.of([seen.value]))
}

// Gives a welcome to a volunteer whom the secretary has picked, whatever is planned. The member may
// have friends, so long as none of them could take the call.
export mutation ask(secretary: Staff, edit db: State, pair: Pair) {
  claim terms.disturbs_nobody(old db, db)

  assignment.give_call(edit db, secretary, pair, is_welcome: true)
}
