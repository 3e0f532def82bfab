// Saving an answer moves the cards about, so a second press on the same spot may land on another
// button. These tests need a layout, so they run in Chromium.
import random
import test_tabs { BrowserTab, css }
import server/scenarios { TestClient, becomes_true, checkpoint, wait }
import ../share/answers { Status }
import ../share/details { Hint, Name }
import ./calling
import ./club { Club, Crew, club_with_calls, crew }
import ./main { play }
import ./roster
import ./steps { add_member, confirm_all, lost_job, mark_paid, offer, renew, seen_by }

with scenarios, test_tabs

// Presses the middle of a button, and after `pause` presses whatever is at that spot by then. A
// test's tab holds that press back to about 0.7 seconds, so that it isn't half of a double click.
fn press_twice(tab: BrowserTab, button: Str, pause: Duration) {
  tab.hover(button)
  for delay in [0s, pause] {
    wait(delay)
    tab.pointer_down()
    tab.pointer_up()
  }
}

test "a second press on Renewing doesn't renew the next member, and a later one does" {
  set_time_limit(5m)
  (width, pause) = (each(390, 1280), each(150ms, 350ms, 800ms))
  play(() => {
    tab = club_with_calls().ann.open_tab("/calls")
    tab.resize(width, 800)
    press_twice(tab, "Ned is renewing", pause)
    expect tab.texts(css(".call :is(.person strong, .badge)"))
      == ["Mo", "Not called yet", "Ned", "Renewed"]
    wait(2s)
    tab.click("Mo is renewing")
    expect tab.texts(css(".call .badge")) == ["Renewed", "Renewed"]
  })
}

// Ann is calling five members. Their hints differ in length, and so their cards do in height.
fn club_with_five_calls(edit rng: random.Rng) -> (Crew, List<Text>) {
  club = crew()
  var ids = List<Text>()
  for name in ["Mo", "Ned", "Pat", "Quin", "Una"] {
    hint = Hint("Tuesday doubles. ".repeat(rng.below(3)))
    ids.push(add_member(club.sue, Name(name), "2027-03-10", hint: hint))
  }

  offer(club.ann, 5, ids)
  confirm_all(club.sue)
  (club, ids)
}

fn answers_and_callers(sue: TestClient) -> List<(Text, Status, Text)> {
  sue.send(Server.roster.list()).map(member => (member.name, member.status, member.caller))
}

// Presses that spot again at once, and again a second from now, which has to change nothing.
fn keep_pressing(sue: TestClient, tab: BrowserTab, first: Str) {
  (began, saved) = (checkpoint().at, answers_and_callers(sue))
  for due in [began, began + 1_000] {
    wait(Duration.from_ms(max(0, due - checkpoint().at)))
    tab.pointer_down()
    tab.pointer_up()
    expect (first, answers_and_callers(sue), tab.count(css("dialog"))) == (first, saved, 0)
  }
}

// Each of these buttons has to work, and the last is pressed at a random point, and then again.
fn press_through(edit rng: random.Rng, sue: TestClient, tab: BrowserTab, buttons: [Text]) {
  for button in buttons[..buttons.size - 1] { tab.click(button) }
  last = buttons[buttons.size - 1]
  tab.hover(last)
  box = tab.bounding_box(last)
  tab.point_at(last, box.width * (0.1 + 0.8 * rng.float()), box.height * (0.1 + 0.8 * rng.float()))
  tab.pointer_down()
  tab.pointer_up()
  keep_pressing(sue, tab, last)
  wait(6s)  // for any toast to go
}

test "no press on a card or in its dialogs does anything more if it's repeated for a second" {
  set_time_limit(5m)
  (width, is_secretary) = (each(320, 390, 800, 1280), each(false, true))
  play(() => {
    var rng = random.new(width)
    (Crew { sue, ann, .. }, ids) = club_with_five_calls(edit rng)
    tab = if is_secretary { sue.open_tab("/members/{ids[1]}") } else { ann.open_tab("/calls") }
    tab.resize(width, 800)
    (undo, accept) = (Text("Undo Ned's answer"), css("dialog .primary"))
    release = if is_secretary { "Take back Ned" } else { "Hand back Ned" }
    var steps: List<(List<Text>, Status)> = [
      (["No answer from Ned"], :no_answer),
      (["Ned is thinking it over"], :thinking),
      (["Ned is renewing"], :renewed),
      ([undo], :due),
      (["Ned is leaving", "Cancel"], :due),
      (["Ned is leaving", "Health", "Record it"], :left),
      ([undo, "Cancel"], :left),
      ([undo, accept], :due),
      ([release, "Cancel"], :due),
    ]

    if is_secretary { steps += [(["Paid already"], :renewed), ([undo], :due)] }
    steps.push(([release, accept], :due))
    for (buttons, status) in steps {
      press_through(edit rng, sue, tab, buttons)
      expect answers_and_callers(sue).map(member => member.1) == [:due, status, :due, :due, :due]
    }

    expect answers_and_callers(sue).map(member => member.2) == ["ann", "", "ann", "ann", "ann"]
  })
}

test "the second is counted from when the screen changes, however slow the answer, or if it's refused" {
  set_time_limit(5m)
  (width, is_taken_back) = (each(390, 1280), each(false, true))
  play(() => {
    Club { sue, ann, ned, .. } = club_with_calls()
    tab = ann.open_tab("/calls")
    tab.resize(width, 800)
    tab.set_network(:late_request(1_500ms))
    press_twice(tab, "Ned is renewing", 800ms)
    if is_taken_back { sue.send(Server.calling.release(seen_by(ann, ned))) }
    expect becomes_true(5s, () => tab.texts(css(".call .person strong"))[0] == "Mo")
    keep_pressing(sue, tab, "Ned is renewing")
    expect tab.texts(css(".call .badge"))[0] == "Not called yet"
  })
}

test "a dialog closes before its save is answered, and the cards behind it can't be tapped meanwhile" {
  set_time_limit(5m)
  question = each("Hand back", "Reopen", "Undo and hand back")
  play(() => {
    Club { sue, ann, ned, .. } = club_with_calls()
    if question == "Reopen" {
      ann.send(Server.calling.record_leaving(seen_by(ann, ned), lost_job))
    }

    if question == "Undo and hand back" {
      mark_paid(sue, ned)
      offer(ann, 1)
    }

    // Any of Mo's buttons could be where the dialog's was.
    tab = ann.open_tab("/calls")
    behind = tab.bounding_box("Mo is renewing")
    tab.click(if question == "Hand back" { "Hand back Ned" } else { "Undo Ned's answer" })
    tab.set_network(:late_request(1_900ms))
    tab.click(css("dialog .primary"))
    wait(1_500ms)
    tab.point_at(css("html"), behind.x + 10.0, behind.y + 10.0)
    tab.pointer_down()
    tab.pointer_up()
    wait(5s)
    expect tab.texts(css(".call .badge")).all(badge => badge == "Not called yet")
  })
}

test "the cards wait for a slow Undo or take-back to be saved, but not for a slow answer" {
  chosen = each(0..5)
  play(() => {
    Club { sue, ned, .. } = club_with_calls()
    presses: List<(List<Text>, Bool)> = [
      (["No answer from Ned"], false),
      (["Paid already"], false),
      (["Ned is leaving", "Health", "Record it"], false),
      (["Undo Ned's answer"], true),
      (["Take back Ned", css("dialog .primary")], true),
    ]

    (buttons, is_waited_for) = presses[chosen]
    if buttons[0] == "Undo Ned's answer" { renew(sue, ned) }
    tab = sue.open_tab("/members/{ned}")
    tab.set_network(:late_request(3s))
    for button in buttons { tab.click(button) }
    wait(2s)
    expect tab.count(css(".settling")) == Int(is_waited_for)
    expect becomes_true(2s, () => tab.count(css(".settling")) == 1)
    wait(3s)
    expect tab.count(css(".settling")) == 0
  })
}
