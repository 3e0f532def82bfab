// What Suggestions and the welcome list share: a button that saves one row's pair, and one that
// saves them all.
import calls { Seen }
import icons { Icon }
import widgets/toasts
import ../../src/assignment { Pair }
import ../../src/pairing
import ../../src/welcome

pub table PlanList | verb: Str | saved: Str {
  suggestions      | "Confirm" | "calls confirmed"
  welcomes         | "Give"    | "welcomes given"
}

// `shown_pairs` is a function because, just after a save, a list would still be the one last drawn.
//
// Saving one row may give other rows a new caller. `calls.deciding_on` takes that for someone
// else's change, and would stop the secretary's next press. So give each row the `key_of` its
// member, which changes when their own press has changed that row, and it starts a new decision.
pub helper list_presses(list: PlanList, shown_pairs: fn() -> List<Pair>) {
  var reshuffle_counts = Map<Text, Int>()  // by member
  live pairs = shown_pairs()
  live decision = calls.deciding_on(@pairs)
  pub live verb = list.verb
  pub live count = @pairs.size

  pub fn key_of(member_id: Str) -> Int { @reshuffle_counts.get(member_id) else 0 }

  pub fn save_one(seen: Seen<Pair>) {
    earlier = Set.of(@pairs)
    match list {
      :suggestions => await Server.pairing.confirm_one(seen)
      :welcomes => await Server.welcome.give_one(seen)
    }

    // The other rows keep their decisions, which may have someone else's change to tell of.
    for pair in @pairs {
      if not earlier.has(pair) { @reshuffle_counts.get_or_insert(pair.member_id, 0) += 1 }
    }
  }

  pub fn save_all() {
    sent_count = @pairs.size
    match list {
      :suggestions => await Server.pairing.confirm(@decision.seen)
      :welcomes => await Server.welcome.give(@decision.seen)
    }

    toasts.show("{sent_count} {list.saved}.", kind: :success)
  }
}

pub view RowButton(presses: list_presses, pair: Pair, label: Str) {
  live decision = calls.deciding_on(pair)

  <button aria-label={label} on.click={await presses.save_one(@decision.seen)}>
    {presses.verb}
  </button>
}

pub view AllButton(presses: list_presses) {
  if presses.count > 1 {
    <button class="primary" on.click={await presses.save_all()}>
      <Icon name={icons.check_check}/>"{presses.verb} all {presses.count}"
    </button>
  }
}
