// The clubs for scenes to start from.
import server/scenarios { TestClient }
import ./steps { add_member, confirm_all, offer }
import ./users { invited, signed_in }

// The members are given by their ids.
pub data Club {
  sue: TestClient,
  ann: TestClient,
  bo: TestClient,
  ann_id: Text,
  bo_id: Text,
  mo: Text,
  ned: Text,
  pat: Text,
  quin: Text,
  una: Text,
}

// Sue is the secretary. Ann offers two calls, and Bo one. Only Ann knows Ned, only Bo knows Pat,
// both know Mo and Quin, and nobody knows Una. Scenes start on March 1, so Ned is overdue.
pub fn small_club() -> Club {
  (sue, (ann, ann_id), (bo, bo_id)) = (signed_in("sue"), invited("ann"), invited("bo"))
  una = add_member(sue, "Una", "2027-03-01", "555 0105", "Joined in the fall")
  quin = add_member(sue, "Quin", "2027-04-10", "555 0104")
  mo = add_member(sue, "Mo", "2027-03-10", "555 0101", "Tuesday doubles")
  pat = add_member(sue, "Pat", "2027-03-20", "555 0103")
  ned = add_member(sue, "Ned", "2027-02-20", "555 0102")
  offer(ann, 2, [mo, ned, quin])
  offer(bo, 1, [mo, pat, quin])
  Club { sue, ann, bo, ann_id, bo_id, mo, ned, pat, quin, una }
}

// Ann is calling Ned and Mo, and Bo is calling Pat.
pub fn club_with_calls() -> Club {
  club = small_club()
  confirm_all(club.sue)
  club
}

// Ann offers two calls, of which one may be a welcome.
pub fn club_with_a_welcome() -> Club {
  club = small_club()
  offer(club.ann, 2, welcomes: 1)
  club
}

// Sue is the secretary, and offers no calls. Ann and Bo haven't offered anything yet.
pub data Crew { sue: TestClient, ann: TestClient, bo: TestClient, ann_id: Text, bo_id: Text }

pub fn crew() -> Crew {
  (sue, (ann, ann_id), (bo, bo_id)) = (signed_in("sue"), invited("ann"), invited("bo"))
  offer(sue, 0)
  Crew { sue, ann, bo, ann_id, bo_id }
}

// Una, Vi and Wes are due in that order, and are entered the other way round.
pub fn add_strangers(sue: TestClient) -> (Text, Text, Text) {
  (wes, vi) = (add_member(sue, "Wes", "2027-03-23"), add_member(sue, "Vi", "2027-03-22"))
  (add_member(sue, "Una", "2027-03-21"), vi, wes)
}
