// A small club for the scenes to start from.
import calls { Edit }
import test_tabs { BrowserTab, css }
import time
import server/scenarios { TestClient }
import ../share/answers { Limit, Offer }
import ../share/details { Details, Hint, Name, Phone }
import ./roster
import ./ticks
import ./users { invited, signed_in }

// The members are given by their ids.
pub data Club {
  sue: TestClient,
  ann: TestClient,
  bo: TestClient,
  ann_id: Text,
  bo_id: Text,
  mo: Text,
  ned: Text,
  pat: Text,
  quin: Text,
  una: Text,
}

// Sue is the secretary. Ann offers two calls, and Bo one. Only Ann knows Ned, only Bo knows Pat,
// both know Mo and Quin, and nobody knows Una. Scenes start on March 1, so Ned is overdue.
pub fn small_club() -> Club {
  (sue, (ann, ann_id), (bo, bo_id)) = (signed_in("sue"), invited("ann"), invited("bo"))
  una = add_member(sue, "Una", "2027-03-01", "555 0105", "Joined in the fall")
  quin = add_member(sue, "Quin", "2027-04-10", "555 0104")
  mo = add_member(sue, "Mo", "2027-03-10", "555 0101", "Tuesday doubles")
  pat = add_member(sue, "Pat", "2027-03-20", "555 0103")
  ned = add_member(sue, "Ned", "2027-02-20", "555 0102")
  offer(ann, 2, [mo, ned, quin])
  offer(bo, 1, [mo, pat, quin])
  Club { sue, ann, bo, ann_id, bo_id, mo, ned, pat, quin, una }
}

// Sue is the secretary, and offers no calls. Ann and Bo haven't offered anything yet.
pub data Crew { sue: TestClient, ann: TestClient, bo: TestClient, ann_id: Text, bo_id: Text }

pub fn crew() -> Crew {
  (sue, (ann, ann_id), (bo, bo_id)) = (signed_in("sue"), invited("ann"), invited("bo"))
  offer(sue, 0)
  Crew { sue, ann, bo, ann_id, bo_id }
}

// Una, Vi and Wes are due in that order, and are entered the other way round.
pub fn add_strangers(sue: TestClient) -> (Text, Text, Text) {
  (wes, vi) = (add_member(sue, "Wes", "2027-03-23"), add_member(sue, "Vi", "2027-03-22"))
  (add_member(sue, "Una", "2027-03-21"), vi, wes)
}

pub fn day(text: Str) -> time.Date { time.Date.parse(text) else panic("that's a date") }

pub fn add_member(
  sue: TestClient,
  name: Name,
  due: Str,
  phone: Phone = "",
  hint: Hint = "",
) -> Text {
  sue.send(Server.roster.add(Details { name, phone, due: day(due), hint }))
}

pub fn offer(volunteer: TestClient, limit: Limit, known_ids: [Text] = [], welcomes: Limit? = 0) {
  earlier = volunteer.send(Server.ticks.list()).offer
  _ = volunteer.send(Server.ticks.set_offer(Edit.of(earlier, Offer {
    limit,
    welcome_limit: welcomes,
  })))

  for id in known_ids { volunteer.send(Server.ticks.set_known(id, true)) }
}

// The relative width of each part of the bar that's in this element.
pub fn bar_widths(tab: BrowserTab, selector: Str) -> List<Int> {
  List.filled_by(tab.count(css("{selector} .bar span")), i => {
    style = tab.attribute(css("{selector} .bar span:nth-child({i + 1})"), "style") else ""
    style.replace("flex-grow:", "").replace(";", "").trim().to_int() else panic("it has no width")
  })
}
