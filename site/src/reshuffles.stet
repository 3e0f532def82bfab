// Confirming one row may give other rows a new caller. `calls.deciding_on` takes that for someone
// else's change, and would stop their next press. So a row's key is how often the secretary's own
// presses have changed it, and each time it starts over with a new decision.
import ../../src/assignment { Pair }

pub helper reshuffles() {
  var counts = Map<Text, Int>()  // by member

  pub fn key_of(member_id: Str) -> Int { @counts.get(member_id) else 0 }

  // The other rows keep their decisions, which may have someone else's change to tell of.
  pub fn record(before_press: [Pair], after_press: [Pair]) {
    earlier = Set.of(before_press)
    for pair in after_press {
      if not earlier.has(pair) { @counts.get_or_insert(pair.member_id, 0) += 1 }
    }
  }
}
