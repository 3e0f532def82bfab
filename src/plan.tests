// These use real drives, in which the number who know a member isn't the number who can call them.
import random
import time
import ../share/answers { Status }
import ./state { Member, Outcome, PhoneCall, Tick, Volunteer }

fn add_member(edit db: State, id: Str, due_in: Int, willing: [Text], handed_back: [Text] = []) {
  due = time.date(Moment.epoch() + 24h * due_in)
  db.members.put(id, Member { name: id, phone: "", due, hint: "" })
  for friend in willing { db.ticks.put((id, friend), Tick {}) }
  for friend in handed_back { db.ticks.put((id, friend), Tick { will_call: false }) }
}

// Ann has the only call to give, since Bo offers none and Cy has stepped down.
fn drive_with_one_call() -> State {
  var db = State {}
  db.volunteers.put("ann", Volunteer { name: "Ann", limit: 1 })
  db.volunteers.put("bo", Volunteer { name: "Bo" })
  db.volunteers.put("cy", Volunteer { name: "Cy", limit: 5, is_active: false })
  db
}

expect suggestions(State {}).is_empty()

test "someone who handed a call back still makes that member better known" {
  var db = drive_with_one_call()
  add_member(edit db, "mo", due_in: 0, willing: ["ann"], handed_back: ["bo"])
  add_member(edit db, "ned", due_in: 9, willing: ["ann"])
  expect suggestions(db).keys() == ["ned"] and without_callers(db) == ["ned", "mo"]
}

test "someone who has stepped down doesn't" {
  var db = drive_with_one_call()
  add_member(edit db, "mo", due_in: 0, willing: ["ann", "bo"])
  add_member(edit db, "ned", due_in: 9, willing: ["ann", "cy"])
  expect suggestions(db).keys() == ["ned"] and without_callers(db) == ["ned", "mo"]
}

// ## Against every possible plan

const volunteers: List<Text> = ["ann", "bo", "cy", "di"]

// A member who needs a caller, as the test noted them down while it made the drive.
data Waiting { id: Text, known_by: Int, due_in: Int, willing: List<Text> }

data Drive { db: State = State {}, waiting: List<Waiting> = [], room: Map<Text, Int> = Map() }

fn random_drive(seed: u64) -> Drive {
  var rng = random.new(seed), drive = Drive {}
  active = volunteers.filter(_ => rng.below(5) > 0)
  for i in 0..rng.below(10) {
    (id, due_in, ticked) = ("m{i}", rng.below(3), volunteers.filter(_ => rng.below(2) == 0))
    handed_back = ticked.filter(_ => rng.below(4) == 0)
    willing = ticked.filter(friend => not handed_back.has(friend))
    add_member(edit drive.db, id, due_in, willing, handed_back)

    status = if rng.below(3) == 0 { Status.all[rng.below(5)] } else { :due }
    if status != :due {
      drive.db.outcomes.put(id, Outcome { status, recorded: Moment.epoch() })
    }

    if willing.first() is some(caller_id) and rng.below(5) == 0 {
      drive.db.calls.put(id, PhoneCall { caller_id, is_welcome: false })
    } else if status is :due | :no_answer | :thinking {
      known_by = ticked.count(friend => active.has(friend))
      drive.waiting.push(Waiting {
        id,
        known_by,
        due_in,
        willing: willing.filter(friend => active.has(friend)),
      })
    }
  }

  for id in volunteers {
    drive.room[id] = rng.below(3)
    limit = drive.room[id] + drive.db.calls.all().values().count(call => call.caller_id == id)
    drive.db.volunteers.put(id, Volunteer { name: id, limit, is_active: active.has(id) })
  }

  drive
}

// Each plan says, for each of these members, whether they get a caller.
fn all_plans(waiting: [Waiting], free: Map<Text, Int>) -> List<List<Bool>> {
  first = waiting.first() else return [[]]
  var plans = all_plans(waiting[1..], free).map(rest => [false] + rest)
  for friend in first.willing {
    if free[friend] == 0 { continue }
    var left = copy free
    left[friend] -= 1
    plans += all_plans(waiting[1..], left).map(rest => [true] + rest)
  }

  plans
}

test "no plan calls more members, or less known ones" (seed: u32) {
  for round in 0..10 {
    drive = random_drive(u64(seed) * 10 + u64(round))
    in_turn = drive.waiting.sorted_by(member => (member.known_by, member.due_in))
    (callers, plans) = (suggestions(drive.db), all_plans(in_turn, drive.room))
    expect without_callers(drive.db) == in_turn.map(member => member.id)
    expect plans.max() == in_turn.map(member => callers.has(member.id))
    expect plans.map(plan => plan.count(is_called => is_called)).max() == callers.size
  }
}
