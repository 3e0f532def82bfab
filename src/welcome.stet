// The members whom nobody knows, and who is going to welcome each.
import time
import server/backend { Staff }
import ../share/answers { Status }
import ./access
import ./assignment
import ./pairing { Load, Pair }
import ./plan
import ./state { State }
import ./terms { is_undecided, needs_caller, nobody_knows }

pub data Stranger {
  key id: Text,
  name: Text,
  hint: Text,
  due: time.Date,
  caller: Text?,
  status: Status,
  handed_back_by: List<Text>,
}

// `free` has the volunteers who have room for another welcome. `unheard` names those who haven't
// said how many calls they can make, and so probably haven't ticked anyone either.
pub data WelcomeList { strangers: List<Stranger>, free: List<Load>, unheard: List<Text> }

export query list(secretary: Staff, db: State) -> WelcomeList {
  // It has each undecided member whom nobody knows, once, and nobody else.
  claim succeeds and every id: Text {
    result.strangers.any(member => member.id == id)
      == (is_undecided(db, id) and nobody_knows(db, id))
  }

  claim succeeds and result.strangers.all_distinct(member => member.id)

  loads = pairing.loads(db, secretary, plan.calls(db).values())
  strangers = unknown_ids(db).map(id => stranger(db, secretary, id))
  WelcomeList {
    strangers: strangers.sorted_by(member => member.due),
    free: loads.filter(load => db.welcome_room_of(load.id) > 0),
    unheard: loads.filter(load => load.limit is none).map(load => load.name),
  }
}

// No member who needs a caller falls between the secretary's two screens, or is on both.
pub proof fn is_on_one_screen(secretary: Staff, db: State, id: Text) {
  require needs_caller(db, id)
  claim if list(secretary, db) returns welcomes and pairing.board(secretary, db) returns board {
    welcomes.strangers.any(member => member.id == id)
      != board.candidates.any(member => member.id == id)
  }
}

fn unknown_ids(db: State) -> List<Text> {
  db.undecided_ids().filter(id => db.acquaintances(id).is_empty())
}

fn stranger(db: State, secretary: Staff, id: Text) -> Stranger {
  member = access.member(db, secretary, id)
  Stranger {
    id,
    name: member.name,
    hint: member.hint,
    due: member.due,
    caller: db.caller_name(id),
    status: db.status_of(id),
    handed_back_by: pairing.handed_back_by(db, id),
  }
}

export mutation ask(secretary: Staff, edit db: State, pair: Pair) {
  claim terms.disturbs_nobody(old db, db)

  assignment.give_call(edit db, secretary, pair, is_welcome: true)
}
