import random

fn quota_of(volunteer_id: Text) -> Quota { Quota { volunteer_id, allows_welcomes: false } }

// These tests give each volunteer one quota, and plan.tests has those with two.
fn callers_for(needs: Map<Text, Need>, room: Map<Text, Size>) -> Map<Text, Text> {
  places = suggest(needs, Map.of_pairs(room.map((id, size) => (quota_of(id), size))))
  Map.of_pairs(places.map((member, quota) => (member, quota.volunteer_id)))
}

fn known_by(friends: List<Text>, due_in: Int = 0, has_caller: Bool = false) -> Need {
  due = time.date(Moment.epoch() + 24h * due_in)
  Need { acquaintance_count: friends.size, quotas: friends.map(quota_of), due, has_caller }
}

// Returns each suggestion as "member:caller", in alphabetical order.
fn pairs(needs: List<(Text, Need)>, room: List<(Text, Size)>) -> List<Text> {
  callers = callers_for(Map.of(needs, entry => entry), Map.of(room, entry => entry))
  callers.map((member, caller) => "{member}:{caller}").sorted()
}

expect pairs([], []).is_empty()
expect pairs([("mo", known_by([]))], [("ann", 5)]).is_empty()
expect pairs([("mo", known_by(["ann"]))], []).is_empty()
expect pairs([("mo", known_by(["ann"], has_caller: true))], [("ann", 5)]).is_empty()

test "the last call goes to the member whom fewer people know, even if another is due sooner" {
  (mo, ned) = (known_by(["ann", "bo"]), known_by(["ann"], due_in: 900_000))
  expect pairs([("mo", mo), ("ned", ned)], [("ann", 1), ("bo", 0)]) == ["ned:ann"]
}

test "a tie goes to the member who is due sooner, and then to the one who was entered sooner" {
  (later, sooner) = (known_by(["ann"], due_in: 2), known_by(["ann"], due_in: 1))
  expect pairs([("3", sooner), ("1", later), ("2", sooner)], [("ann", 1)]) == ["2:ann"]
}

test "a call goes to the friend with the most room" {
  expect pairs([("mo", known_by(["ann", "bo", "cy"]))], [("ann", 1), ("bo", 3), ("cy", 2)])
    == ["mo:bo"]
}

test "earlier suggestions are shuffled along a chain to fit one more member in" {
  // Each member is first given to the lower numbered of their friends, so only the last volunteer
  // is free.
  length = each(2, 300)
  var needs = Map<Text, Need>(), room = Map<Text, Size>()
  for i in 0..=length { room["v{i}"] = 1 }
  for i in 0..length { needs["m{i}"] = known_by(["v{i}", "v{i + 1}"], due_in: i) }
  needs["last"] = known_by(["v0", "busy"], due_in: length)
  callers = callers_for(needs, room)
  expect callers.size == length + 1 and callers.get("last") == "v0" and callers.get("m0") == "v1"
}

// ## A slow, plain model

// Tries every way to give all of these members a friend.
fn can_all_be_called(needs: [Need], room: Map<Text, Size>) -> Bool {
  first = needs.first() else return true
  for friend in first.quotas.map(quota => quota.volunteer_id) {
    free = room.get(friend) else 0
    if free == 0 { continue }
    var rest = copy room
    rest[friend] = free - 1
    if can_all_be_called(needs[1..], rest) { return true }
  }

  false
}

// Goes from the least known to the best known, and takes each who can be called along with those
// already taken.
fn deserving(needs: Map<Text, Need>, room: Map<Text, Size>) -> List<Text> {
  entries = needs.map((member, need) => (member, need))
  var taken = Map<Text, Need>()
  for (member, need) in entries.sorted_by(((id, it)) => (it.acquaintance_count, it.due, id[..])) {
    if not need.has_caller and can_all_be_called(taken.values() + [need], room) {
      taken[member] = need
    }
  }

  taken.keys().sorted()
}

test "nobody goes without a caller unless less known members need all of their friends" (
  seed: u32,
) {
  var rng = random.new(seed)
  for _ in 0..20 {
    volunteers: List<Text> = ["ann", "bo", "cy", "di", "ed"]
    var needs = Map<Text, Need>(), room = Map<Text, Size>()
    for volunteer in volunteers { room[volunteer] = rng.below(3) }
    for i in 0..rng.below(10) {
      friends = volunteers.filter(_ => rng.below(5) < 2)
      needs["m{i}"] = known_by(friends, due_in: rng.below(3), has_caller: rng.below(8) == 0)
    }

    expect callers_for(needs, room).keys().sorted() == deserving(needs, room)
  }
}
