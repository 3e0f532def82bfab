// These use real drives, in which the number who know a member isn't the number who can call them.
import random
import time
import ../share/answers { Limit, Status }
import ./state { HandBack, Member, Outcome, Tick, Volunteer, Waiver }

fn add_member(edit db: State, id: Str, due_in: Int, willing: [Text], handed_back: [Text] = []) {
  due = time.date(Moment.epoch() + 24h * due_in)
  db.members.put(id, Member { name: id, phone: "", due, hint: "" })
  for friend in willing { db.ticks.put((id, friend), Tick {}) }
  for friend in handed_back { db.ticks.put((id, friend), Tick { will_call: false }) }
}

// Ann has the only call to give, since Bo offers none and Cy has stepped down.
fn drive_with_one_call() -> State {
  var db = State {}
  db.volunteers.put("ann", Volunteer { name: "Ann", limit: 1 })
  db.volunteers.put("bo", Volunteer { name: "Bo" })
  db.volunteers.put("cy", Volunteer { name: "Cy", limit: 5, is_active: false })
  db
}

expect calls(State {}).is_empty()

test "someone who handed a call back still makes that member better known" {
  var db = drive_with_one_call()
  add_member(edit db, "mo", due_in: 0, willing: ["ann"], handed_back: ["bo"])
  add_member(edit db, "ned", due_in: 9, willing: ["ann"])
  expect calls(db).keys() == ["ned"] and without_callers(db) == ["ned", "mo"]
}

test "someone who has stepped down doesn't" {
  var db = drive_with_one_call()
  add_member(edit db, "mo", due_in: 0, willing: ["ann", "bo"])
  add_member(edit db, "ned", due_in: 9, willing: ["ann", "cy"])
  expect calls(db).keys() == ["ned"] and without_callers(db) == ["ned", "mo"]
}

// ## Welcomes

fn offer(edit db: State, id: Str, limit: Limit, welcomes: Limit?) {
  db.volunteers.put(id, Volunteer { name: id, limit, welcome_limit: welcomes })
}

// A suggestion is "ned:ann", and a planned welcome is "una+ann".
fn planned_in(db: State) -> List<Text> {
  calls(db)
    .map((id, call) => "{id}{if call.is_welcome { "+" } else { ":" }}{call.caller_id}")
    .sorted()
}

test "a welcome is moved to make room for a friend, but never dropped for one" {
  (friend, other) = each(("ann", "bo"), ("bo", "ann"))
  var db = State {}
  for id in ["ann", "bo"] { offer(edit db, id, 1, welcomes: 1) }
  add_member(edit db, "una", due_in: 900_000, willing: [])
  add_member(edit db, "ned", due_in: 0, willing: [friend])
  expect planned_in(db) == ["ned:{friend}", "una+{other}"]
  add_member(edit db, "vi", due_in: 900_001, willing: [])
  expect planned_in(db) == ["una+ann", "vi+bo"]
}

test "an offer that no stranger needs holds nothing back from friends" {
  var db = State {}
  offer(edit db, "ann", 2, welcomes: 2)
  for id in ["mo", "ned"] { add_member(edit db, id, due_in: 0, willing: ["ann"]) }
  expect planned_in(db) == ["mo:ann", "ned:ann"]
}

test "a welcome or a suggestion goes to whoever has the most calls left, of either kind" {
  var db = State {}
  offer(edit db, "ann", 3, welcomes: 3)
  offer(edit db, "bo", 4, welcomes: 2)
  offer(edit db, "cy", 9, welcomes: each(some(0), none))
  add_member(edit db, "una", due_in: 0, willing: [])
  expect planned_in(db) == ["una+bo"]

  offer(edit db, "di", 2, welcomes: 0)
  add_member(edit db, "ned", due_in: 0, willing: ["bo", "di"])
  add_member(edit db, "mo", due_in: 1, willing: ["ann", "di"])
  expect planned_in(db) == ["mo:ann", "ned:bo", "una+bo"]
}

// ## Against every possible plan

const volunteers: List<Text> = ["ann", "bo", "cy", "di"]

// A member who needs a caller, as the test noted them down while it made the drive.
data Waiting { id: Text, known_by: Int, due_in: Int, willing: List<Text> }

// How many more of each a volunteer has offered. Their welcomes may not all fit among their calls.
data Room { calls: Int, welcomes: Int }

data Drive { db: State = State {}, waiting: List<Waiting> = [], room: Map<Text, Room> = Map() }

fn random_drive(seed: u64) -> Drive {
  var rng = random.new(seed), drive = Drive {}
  active = volunteers.filter(_ => rng.below(5) > 0)
  for i in 0..rng.below(10) {
    (id, due_in, is_new) = ("m{i}", rng.below(3), rng.below(4) == 0)
    ticked = volunteers.filter(_ => not is_new and rng.below(2) == 0)
    handed_back = ticked.filter(_ => rng.below(4) == 0)
    willing = ticked.filter(friend => not handed_back.has(friend))
    add_member(edit drive.db, id, due_in, willing, handed_back)
    wont_welcome = volunteers.filter(_ => rng.below(4) == 0)
    for other in wont_welcome { drive.db.hand_backs.put((id, other), HandBack {}) }

    status = if rng.below(3) == 0 { Status.all[rng.below(5)] } else { :due }
    if status != :due {
      drive.db.outcomes.put(id, Outcome { status, recorded: Moment.epoch() })
    }

    if rng.below(5) == 0 {
      caller_id = willing.first() else volunteers[rng.below(4)]
      waiver: Waiver? = if status is :renewed and rng.below(2) == 0 {
        Waiver { predates_offers: false }
      } else {
        none
      }

      drive.db.calls.put(id, PhoneCall { caller_id, is_welcome: willing.is_empty(), waiver })
    } else if status is :due | :no_answer | :thinking {
      known_by = ticked.count(friend => active.has(friend))
      suitable = active.filter(other => if known_by == 0 {
        not wont_welcome.has(other)
      } else {
        willing.has(other)
      })

      drive.waiting.push(Waiting { id, known_by, due_in, willing: suitable })
    }
  }

  for id in volunteers {
    held =
      drive.db.calls.all().values().filter(call => call.caller_id == id and call.waiver is none)
    limit = held.size + rng.below(4)
    welcome_limit: Limit? = if rng.below(5) == 0 { none } else { rng.below(limit + 1) }
    welcomes = (welcome_limit else 0) - held.count(call => call.is_welcome)
    drive.room[id] = Room { calls: limit - held.size, welcomes }
    drive.db.volunteers.put(id, Volunteer {
      name: id,
      limit,
      welcome_limit,
      is_active: active.has(id),
    })
  }

  drive
}

// Each plan says, for each of these members, whether they get a caller.
fn all_plans(waiting: [Waiting], free: Map<Text, Room>) -> List<List<Bool>> {
  first = waiting.first() else return [[]]
  var plans = all_plans(waiting[1..], free).map(rest => [false] + rest)
  for caller in first.willing {
    if free[caller].calls == 0 or (first.known_by == 0 and free[caller].welcomes <= 0) { continue }
    var left = copy free
    left[caller].calls -= 1
    if first.known_by == 0 { left[caller].welcomes -= 1 }
    plans += all_plans(waiting[1..], left).map(rest => [true] + rest)
  }

  plans
}

test "no plan calls more members, or less known ones" (seed: u32) {
  for round in 0..10 {
    drive = random_drive(u64(seed) * 10 + u64(round))
    in_turn = drive.waiting.sorted_by(member => (member.known_by, member.due_in))
    (callers, plans) = (calls(drive.db), all_plans(in_turn, drive.room))
    expect without_callers(drive.db) == in_turn.map(member => member.id)
    expect plans.max() == in_turn.map(member => callers.has(member.id))
    expect plans.map(plan => plan.count(is_called => is_called)).max() == callers.size
  }
}

test "confirming any part of either list, in any order, costs nobody else their place" (seed: u32) {
  var rng = random.new(seed)
  for round in 0..10 {
    var db = random_drive(u64(seed) * 10 + u64(round)).db
    var planned = calls(db)
    while not planned.is_empty() {
      for id in planned.keys().filter(_ => rng.below(3) == 0) {
        db.calls.put(id, planned.swap_remove(id) else panic("that's one of its keys"))
      }

      expect Set.of(calls(db).keys()) == Set.of(planned.keys())
      planned = calls(db)
    }
  }
}
