// What people do and see in a scene. `sue` is a secretary.
import calls { Edit, Seen }
import test_tabs { BrowserTab, css }
import time
import server/scenarios { TestClient }
import ../share/answers { Limit, Offer, Reason }
import ../share/details { Details, Hint, Name, Phone }
import ./assignment { Pair }
import ./calling { CallSheet, Standing }
import ./next_drive
import ./pairing
import ./roster
import ./ticks
import ./welcome

// ## Members and offers

pub fn day(text: Str) -> time.Date { time.Date.parse(text) else panic("that's a date") }

pub fn add_member(
  sue: TestClient,
  name: Name,
  due: Str,
  phone: Phone = "",
  hint: Hint = "",
) -> Text {
  sue.send(Server.roster.add(Details { name, phone, due: day(due), hint }))
}

pub fn offer(volunteer: TestClient, limit: Limit, known_ids: [Text] = [], welcomes: Limit? = 0) {
  earlier = volunteer.send(Server.ticks.list()).offer
  _ = volunteer.send(Server.ticks.set_offer(Edit.of(earlier, Offer {
    limit,
    welcome_limit: welcomes,
  })))

  for id in known_ids { volunteer.send(Server.ticks.set_known(id, true)) }
}

// ## The two lists

pub fn pair(member_id: Str, caller_id: Str) -> Pair { Pair { member_id, caller_id } }

pub fn suggested_pairs(sue: TestClient) -> List<Pair> {
  candidates = sue.send(Server.pairing.board()).candidates
  candidates.filter_map(member => member.suggested.map(friend => pair(member.id, friend.id)))
}

pub fn planned_pairs(sue: TestClient) -> List<Pair> {
  strangers = sue.send(Server.welcome.list()).strangers
  strangers.filter_map(member => member.planned_id.map(id => pair(member.id, id)))
}

// The names on the suggestions screen that have no suggestion.
pub fn waiting(sue: TestClient) -> List<Text> {
  candidates = sue.send(Server.pairing.board()).candidates
  candidates.filter(member => member.suggested is none).map(member => member.name)
}

// Ann's, Bo's and then the secretary's own.
pub fn call_counts(sue: TestClient) -> List<Int> {
  sue.send(Server.pairing.board()).loads.map(load => load.confirmed)
}

pub fn confirm_all(sue: TestClient) {
  sue.send(Server.pairing.confirm(Seen.of(suggested_pairs(sue))))
}

pub fn give_all(sue: TestClient) { sue.send(Server.welcome.give(Seen.of(planned_pairs(sue)))) }

// ## Calls and answers

// A member's standing as the secretary sees it, whether or not they have a caller.
pub fn standing(sue: TestClient, member_id: Text) -> Seen<Standing> {
  Seen.of(sue.send(Server.roster.one(member_id)).sheet.standing)
}

pub fn sheet_of(caller: TestClient, member_id: Str) -> CallSheet {
  sheets = caller.send(Server.calling.mine()).sheets
  sheets.first_where(sheet => sheet.standing.member_id == member_id) else panic("not their call")
}

// A member's standing as their caller sees it on "My calls".
pub fn seen_by(caller: TestClient, member_id: Str) -> Seen<Standing> {
  Seen.of(sheet_of(caller, member_id).standing)
}

pub const lost_job = Reason { cause: :cost, note: "Lost his job" }

pub fn renew(sue: TestClient, id: Text) {
  sue.send(Server.calling.record(standing(sue, id), :renewed))
}

pub fn mark_paid(sue: TestClient, id: Text) {
  sue.send(Server.calling.mark_paid(standing(sue, id)))
}

pub fn undo(sue: TestClient, id: Text) { sue.send(Server.calling.record(standing(sue, id), :due)) }

pub fn start_next(sue: TestClient) {
  sue.send(Server.next_drive.start(Seen.of(sue.send(Server.next_drive.finished()))))
}

// ## Screens

// The relative width of each part of the bar that's in this element.
pub fn bar_widths(tab: BrowserTab, selector: Str) -> List<Int> {
  List.filled_by(tab.count(css("{selector} .bar span")), i => {
    style = tab.attribute(css("{selector} .bar span:nth-child({i + 1})"), "style") else ""
    style.replace("flex-grow:", "").replace(";", "").trim().to_int() else panic("it has no width")
  })
}
