// What's remembered when a volunteer hands a call back, so that it isn't planned straight back to
// them. The app reads and writes that through this file. terms.stet and rules.stet look at the rows
// for themselves, since they check it.
//
// It's saved in two places, because there are two things to bar:
//
// - A tick whose `will_call` is false bars a friend's call, and a welcome too. It still counts as
//   knowing the member.
// - A row in `hand_backs` only bars a welcome. It needs no tick, so it suits someone who doesn't
//   know the member, and it outlasts ticking and unticking.
//
// So these are the cases, as far as hand-backs go:
//
//   Their tick   Row      A friend's call   A welcome   "Offer again?"
//   none         no       not a friend      allowed     hidden
//   none         yes      not a friend      barred      shown
//   will call    no       allowed           allowed     hidden
//   will call    yes      allowed           barred      hidden
//   won't call   either   barred            barred      shown
//
// The fourth line is someone who handed the member back, and has ticked them since.
part of state

// ## Reading

// They've ticked the member, and haven't handed the call back since. They may have stepped down.
pub fn State.will_call_as_friend(self, volunteer_id: Text, member_id: Text) -> Bool {
  @ticks.get((member_id, volunteer_id))?.will_call == true
}

// Either record will do. This is what bars a welcome.
pub fn State.has_handed_back(self, volunteer_id: Text, member_id: Text) -> Bool {
  claim result == terms.has_handed_back(self, volunteer_id, member_id)

  key = (member_id, volunteer_id)
  @hand_backs.has(key) or @ticks.get(key)?.will_call == false
}

// The ids of everyone for whom `has_handed_back` is true. Someone with both records comes twice.
pub fn State.handed_back_by(self, member_id: Text) -> List<Text> {
  as_friends = @ticks.all().under(member_id).to_list().filter(((_, tick)) => not tick.will_call)
  keys = @hand_backs.keys_in(:under(member_id)) + as_friends.map(((key, _)) => key)
  keys.map(((_, volunteer_id)) => volunteer_id)
}

// Whether "Who I know" shows "Offer again?". A fresh tick is an offer already, so it hides the row.
pub fn State.can_offer_again(self, volunteer_id: Text, member_id: Text) -> Bool {
  key = (member_id, volunteer_id)
  if @ticks.get(key) is some(tick) { not tick.will_call } else { @hand_backs.has(key) }
}

// ## Writing

// A welcomer who has ticked the member gets both records.
pub fn State.record_hand_back(edit self, member_id: Text, call: PhoneCall) {
  key = (member_id, call.caller_id)
  _ = @ticks.update(key, tick => { tick.will_call = false })
  if call.is_welcome { @hand_backs.put(key, HandBack {}) }
}

// This is the only way to clear both records, short of removing the member.
pub fn State.clear_hand_back(edit self, volunteer_id: Text, member_id: Text) {
  key = (member_id, volunteer_id)
  _ = @ticks.update(key, tick => { tick.will_call = true })
  @hand_backs.remove(key)
}

// A tick offers to call as a friend, even after a hand-back. It leaves any row as it is.
pub fn State.tick(edit self, volunteer_id: Text, member_id: Text) {
  @ticks.put((member_id, volunteer_id), Tick {})
}

// A hand-back moves from the tick to a row, or the call could be planned for them as a welcome.
pub fn State.untick(edit self, volunteer_id: Text, member_id: Text) {
  key = (member_id, volunteer_id)
  if @has_handed_back(volunteer_id, member_id) { @hand_backs.put(key, HandBack {}) }
  @ticks.remove(key)
}
