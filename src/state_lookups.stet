// Looks up a volunteer, a member's caller and status, and who knows whom.
part of state

// ## Volunteers

pub fn State.name_of(self, volunteer_id: Str) -> Text {
  @volunteers.get(volunteer_id)?.name else ""
}

pub fn State.is_active(self, volunteer_id: Str) -> Bool {
  @volunteers.get(volunteer_id)?.is_active else false
}

// ## Members

pub fn State.caller_of(self, member_id: Str) -> Text? {
  // The rules share this too, and it decides who can read a reason.
  claim if @calls.row(member_id) is some(call) { result == call.caller_id } else { result is none }

  @calls.get(member_id)?.caller_id
}

pub fn State.caller_name(self, member_id: Str) -> Text? {
  @caller_of(member_id).map(id => @name_of(id))
}

// They hold this member's call, and it isn't a welcome.
pub fn State.calls_as_friend(self, volunteer_id: Str, member_id: Str) -> Bool {
  @calls.get(member_id) is some(call) and call.caller_id == volunteer_id and not call.is_welcome
}

pub fn State.status_of(self, member_id: Str) -> Status {
  @outcomes.get(member_id)?.status else :due
}

pub fn State.undecided_ids(self) -> List<Text> {
  claim every id: Text { result.has(id) == terms.is_undecided(self, id) }
  claim result.all_distinct(id => id)

  @members.all().keys().filter(id => not @status_of(id).is_decided())
}

// ## Who knows whom

// The ids of the active volunteers who know this member.
pub fn State.acquaintances(self, member_id: Text) -> List<Text> {
  claim every id: Text { result.has(id) == terms.knows(self, id, member_id) }
  claim result.is_empty() == terms.nobody_knows(self, member_id)
  claim result.all_distinct(id => id)
  claim result.size == terms.acquaintance_count(self, member_id) by {
    lists_each_once(self, member_id, result)
  }

  @ticked_by(member_id).filter(id => @is_active(id))
}

// A call that's only suggested or planned takes up no room here.
pub fn State.has_free_friend(self, member_id: Text) -> Bool {
  claim result != terms.no_friend_can_call(self, member_id)

  @acquaintances(member_id).any(id => @will_call_as_friend(id, member_id) and @room_of(id) > 0)
}

fn State.ticked_by(self, member_id: Text) -> List<Text> {
  claim every id: Text { result.has(id) == (@ticks.row((member_id, id)) is not none) }
  claim result.all_distinct(id => id)

  keys = @ticks.keys_in(:under(member_id))
  prove every key in keys { key == (member_id, key.1) }
  keys.map(((_, volunteer_id)) => volunteer_id)
}

proof fn lists_each_once(db: State, member_id: Text, ids: [Text]) {
  require ids.all_distinct(id => id)
  require every id: Text { ids.has(id) == terms.knows(db, id, member_id) }
  claim ids.size == terms.acquaintance_count(db, member_id)

  counted =
    db.volunteers.entries().filter(((id, _)) => terms.knows(db, id, member_id)).map(((id, _)) => id)
  pigeonhole(ids, id => id, counted)
  pigeonhole(counted, id => id, ids)
}
