// Works out who should call whom. Members and volunteers are known only by their ids here.
//
// Members are placed one at a time, beginning with those whom the fewest people know. If all of a
// member's friends are full, earlier suggestions are shuffled to make room, but none is dropped. So
// as many members as possible get a caller, and it's the better known who have to wait.
import time

// A member who hasn't decided. `friends` are the acquaintances who are willing to call them.
pub data Need { acquaintance_count: Int, friends: List<Text>, due: time.Date, has_caller: Bool }

// Returns a caller for each member who can have one. `room` is how many more calls each volunteer
// can make, beyond those that are confirmed.
pub fn suggest(needs: Map<Text, Need>, room: Map<Text, Size>) -> Map<Text, Text> {
  // A suggestion never pairs strangers, and never moves a confirmed call.
  claim every member, caller in result {
    needs.get(member) is some(need) and need.friends.has(caller) and not need.has_caller
  }

  // Even if every suggestion is confirmed, nobody goes past their limit.
  claim every volunteer: Text {
    result.values().count(caller => caller == volunteer) <= (room.get(volunteer) else 0)
  }

  // Nobody is asked to make a call that they never offered.
  claim every _, caller in result { room.get(caller) is some(offered) and offered > 0 }

  var matching = Matching { needs, room, spare: room }, tried = Set<Text>()
  for member in placing_order(needs) {
    // A search that fails changes nothing, so the next needn't try the same volunteers.
    if matching.place(member, edit tried) { tried = Set() }
  }

  matching.callers
}

// The members who have no caller, with the least known first. Of equals, the one who is due sooner
// goes first, and then the one who was entered sooner.
pub fn placing_order(needs: Map<Text, Need>) -> List<Text> {
  claim every member: Text {
    result.has(member) == (needs.get(member)?.has_caller == false)
  }

  claim result.all_distinct(member => member)

  waiting = needs.keys().filter(member => not needs[member].has_caller)
  waiting.sorted_by(member => (needs[member].acquaintance_count, needs[member].due, member[..]))
}

// The suggestions so far, by member. `spare` is what's left of each volunteer's room.
type Matching {
  needs: Map<Text, Need>,
  room: Map<Text, Size>,
  spare: Map<Text, Size>,
  callers: Map<Text, Text> = Map(),
}
  claim every member, caller in @callers {
    @needs.get(member) is some(need) and need.friends.has(caller) and not need.has_caller
  }
  claim every volunteer: Text {
    @callers.values().count(caller => caller == volunteer) + (@spare.get(volunteer) else 0)
      == (@room.get(volunteer) else 0)
  }

fn Matching.spare_of(self, volunteer: Str) -> Size { @spare.get(volunteer) else 0 }

// Finds the member a caller, or a different one, and returns whether it could. `tried` has the full
// volunteers whom this search has already tried to relieve.
// allow(may-not-terminate): each level adds a volunteer to `tried`, so it ends when they run out.
fn Matching.place(edit self, member: Text, edit tried: Set<Text>) -> Bool {
  claim identical(@needs, old @needs) and identical(@room, old @room)

  need = copy (@needs.get(member) else return false)
  if need.has_caller { return false }

  // Choosing the friend with the most room spreads the work.
  if need.friends.max_by(friend => @spare_of(friend)) is some(freest) and @spare_of(freest) > 0 {
    @give(member, freest)
    return true
  }

  for friend in need.friends {
    if not tried.add(friend) { continue }
    for other in @members_of(friend) {
      _ = @place(other, edit tried)
      if @spare_of(friend) > 0 {
        @give(member, friend)
        return true
      }
    }
  }

  false
}

fn Matching.members_of(self, volunteer: Str) -> List<Text> {
  @callers.filter((_, caller) => caller == volunteer).keys()
}

fn Matching.give(edit self, member: Text, volunteer: Text) {
  proved require @needs.get(member) is some(need)
    and need.friends.has(volunteer)
    and not need.has_caller
  proved require @spare_of(volunteer) > 0
  claim identical(@needs, old @needs) and identical(@room, old @room)

  @spare.get_or_insert(volunteer, 0) -= 1
  if @callers.get(member) is some(relieved) { @spare.get_or_insert(relieved, 0) += 1 }
  @callers[member] = volunteer
}
