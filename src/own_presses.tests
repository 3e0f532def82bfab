// Each press on Suggestions or the welcome list may reshuffle the other rows. That mustn't stop the
// secretary's next press, as someone else's change does.
import random
import test_tabs { BrowserTab, css }
import server/scenarios { TestClient, wait }
import ../share/details { Name }
import ./club { Crew, crew }
import ./main { play }
import ./roster
import ./steps { add_member, call_counts, offer, pair, suggested_pairs }
import ./ticks

with scenarios, test_tabs

table Screen | address: Href  | row: Str                             | verb: Str {
  friends    | "/suggestions" | ".suggestions > li"                  | "Confirm"
  welcomes   | "/welcome"     | "[aria-label='Ready to give'] .card" | "Give"
}

// These are the names of a member and of their caller.
type Row = (Text, Text)

fn Screen.rows(self, tab: BrowserTab) -> List<Row> {
  callers = tab.texts(css("{@row} .person strong"))
  List.filled_by(callers.size, i => (tab.texts(css("{@row} .who a"))[i], callers[i]))
}

fn Screen.button_for(self, row: Row) -> Text {
  match self {
    :friends => "Confirm {row.1} for {row.0}"
    :welcomes => "Give {row.0}'s welcome to {row.1}"
  }
}

fn saved_rows(sue: TestClient) -> Set<Row> {
  called = sue.send(Server.roster.list()).filter(member => not member.caller.is_empty())
  Set.of(called.map(member => (member.name, member.caller)))
}

// The press has to save just those rows, with no warning.
fn press(sue: TestClient, tab: BrowserTab, button: Str, rows: [Row]) {
  var expected = saved_rows(sue)
  for row in rows { expected.add(row) }
  tab.click(button)
  wait(2s)
  expect (button, saved_rows(sue)) == (button, expected)
  expect not tab.has_text(css("body"), "changed")
}

// Mo, Ned and Pat are due on the same day. Ann and Bo each know all three, or offer three welcomes.
fn even_club(screen: Screen) -> (Crew, List<Text>) {
  club = crew()
  ids = [
    add_member(club.sue, "Mo", "2027-03-10"),
    add_member(club.sue, "Ned", "2027-03-10"),
    add_member(club.sue, "Pat", "2027-03-10"),
  ]

  for volunteer in [copy club.ann, copy club.bo] {
    if screen is :friends { offer(volunteer, 3, ids) } else { offer(volunteer, 3, welcomes: 3) }
  }

  (club, ids)
}

test "the secretary presses the bottom row, and then the rows that it has reshuffled" {
  (screen, is_all) = (Screen.all[each(0..2)], each(false, true))
  play(() => {
    sue = even_club(screen).0.sue
    tab = sue.open_tab(screen.address)
    expect screen.rows(tab) == [("Mo", "ann"), ("Ned", "bo"), ("Pat", "ann")]
    press(sue, tab, screen.button_for(("Pat", "ann")), [("Pat", "ann")])
    expect screen.rows(tab) == [("Mo", "bo"), ("Ned", "ann")]
    if is_all {
      press(sue, tab, "{screen.verb} all 2", screen.rows(tab))
    } else {
      for _ in 0..2 {
        top = screen.rows(tab)[0]
        press(sue, tab, screen.button_for(top), [top])
      }
    }

    expect call_counts(sue) == [2, 1, 0]
  })
}

test "a press whose reply was slow or lost doesn't stop the next" {
  (screen, is_all) = (Screen.all[each(0..2)], each(false, true))
  play(() => {
    sue = even_club(screen).0.sue
    tab = sue.open_tab(screen.address)
    tab.set_network(each(:late_reply(1s), :lost_reply(2), :repeat(5s)))
    tab.click(screen.button_for(("Pat", "ann")))
    wait(15s)
    if is_all {
      press(sue, tab, "{screen.verb} all 2", [("Mo", "bo"), ("Ned", "ann")])
    } else {
      press(sue, tab, screen.button_for(("Mo", "bo")), [("Mo", "bo")])
    }
  })
}

test "a reshuffled pair isn't saved if its friend unticks the member just before the press arrives" {
  play(() => {
    (Crew { sue, bo, ann_id, .. }, ids) = even_club(:friends)
    tab = sue.open_tab("/suggestions")
    press(sue, tab, "Confirm ann for Pat", [("Pat", "ann")])
    tab.set_network(:late_request(5s))
    tab.click("Confirm bo for Mo")
    bo.send(Server.ticks.set_known(ids[0], false))
    tab.set_network(:ok)
    wait(8s)
    expect tab.has_text(css("body"), "The suggestions have just changed, so nothing was confirmed.")
    expect call_counts(sue) == [1, 0, 0] and suggested_pairs(sue).has(pair(ids[0], ann_id))
    press(sue, tab, "Confirm ann for Mo", [("Mo", "ann")])
  })
}

test "someone else's change to a row stops its press, whether it came before the secretary's or after" {
  (screen, is_before) = (Screen.all[each(0..2)], each(true, false))
  play(() => {
    Crew { sue, bo, .. } = even_club(screen).0
    tab = sue.open_tab(screen.address)
    if not is_before {
      press(sue, tab, screen.button_for(("Pat", "ann")), [("Pat", "ann")])
    }

    // This gives Bo the row that's pressed last, which the secretary's own press doesn't change.
    offer(bo, 9, welcomes: 3)
    wait(5s)
    if is_before {
      press(sue, tab, screen.button_for(("Ned", "bo")), [("Ned", "bo")])
    }

    changed: Row = (if is_before { "Mo" } else { "Ned" }, "bo")
    tab.click(screen.button_for(changed))
    expect tab.has_text(css("body"), "has changed since") and saved_rows(sue).size == 1
    press(sue, tab, screen.button_for(changed), [changed])
  })
}

// Picks another caller from that member's menu, if it offers one.
fn pick_by_hand(sue: TestClient, tab: BrowserTab, screen: Screen, member: Text) {
  menu = match screen {
    :friends => "Another friend for {member}"
    :welcomes => "Choose who welcomes {member}"
  }

  if not tab.is_visible(menu) or tab.is_disabled(menu) { return }
  tab.click(menu)
  item = tab.texts(css("[role=menuitem]:not([disabled], [aria-disabled=true])")).first() else {
    tab.press("escape")
    return
  }

  press(sue, tab, item, [(member, item.replace("Confirm ", "").cut(' ').0)])
}

test "while nobody else acts, each of the secretary's presses saves just what it showed" (
  seed: u32,
) {
  set_time_limit(5m)
  play(() => {
    var rng = random.new(seed)
    Crew { sue, ann, bo, .. } = crew()
    ids = List.filled_by(10, n => add_member(sue, Name("Member {n}"), "2027-03-10"))
    for volunteer in [ann, bo] {
      var known = List<Text>()
      for id in ids[..6] {
        if rng.below(6) > 0 { known.push(id) }
      }

      offer(volunteer, 6 + rng.below(2), known, welcomes: 2 + rng.below(3))
    }

    tab = sue.open_tab("/")
    for screen in if rng.below(2) == 0 { Screen.all[..] } else { Screen.all.reversed() } {
      tab.click(if screen is :friends { "Suggestions" } else { "Welcome" })
      var earlier = screen.rows(tab)
      for _ in ids {
        rows = screen.rows(tab)
        if rows.is_empty() { break }

        // A row that the last press changed is the likeliest to go wrong.
        row = rows.last_where(shown => not earlier.has(shown)) else rows[rng.below(rows.size)]
        earlier = rows
        match rng.below(10) {
          0 if rows.size > 1 => press(sue, tab, "{screen.verb} all {rows.size}", rows)
          1..=2 => pick_by_hand(sue, tab, screen, row.0)
          else => press(sue, tab, screen.button_for(row), [row])
        }
      }
    }
  })
}
