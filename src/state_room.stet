// What each volunteer has offered, the calls that they hold, and the room that's left. A call
// counts toward an offer unless it's waived, so a finished one still does.
part of state

// ## What they've offered

// Someone who hasn't said how many calls they can make gets none.
pub fn State.limit_of(self, volunteer_id: Str) -> Limit {
  // The rules and the code both call this, so only this claim would notice a mistake in it.
  claim if @volunteers.row(volunteer_id) is some(saved) and saved.limit is some(offered) {
    result == offered
  } else {
    result == 0
  }

  volunteer = @volunteers.get(volunteer_id) else return 0
  volunteer.limit else 0
}

// Nor does someone get a welcome until they've offered one.
pub fn State.welcome_limit_of(self, volunteer_id: Str) -> Limit {
  claim if @volunteers.row(volunteer_id) is some(saved) and saved.welcome_limit is some(offered) {
    result == offered
  } else {
    result == 0
  }

  volunteer = @volunteers.get(volunteer_id) else return 0
  volunteer.welcome_limit else 0
}

// ## What they hold

// The ids of the members whose calls this volunteer has, finished, waived or not.
pub fn State.all_calls_of(self, volunteer_id: Text) -> List<Text> {
  claim every id: Text {
    result.has(id) == (@calls.row(id)?.caller_id == volunteer_id)
  }

  claim result.all_distinct(id => id)

  @calls.all_with_key(it => it.caller, volunteer_id).keys()
}

pub fn State.holds_a_call(self, volunteer_id: Text) -> Bool {
  claim result == terms.holds_a_call(self, volunteer_id)
  claim result or terms.calls_held(self, volunteer_id) == 0

  not @all_calls_of(volunteer_id).is_empty()
}

// The ids of the members whose calls count toward this volunteer's limit.
pub fn State.counted_calls_of(self, volunteer_id: Text) -> List<Text> {
  // The claims about limits count calls by this index too, so these say that it leaves none out.
  claim every id: Text { result.has(id) == terms.counts_for(self, volunteer_id, id) }
  claim result.all_distinct(id => id) and result.size == terms.calls_held(self, volunteer_id)

  @calls.all_with_key(it => it.counted, volunteer_id).keys()
}

// The same for the welcomes among those.
pub fn State.counted_welcomes_of(self, volunteer_id: Text) -> List<Text> {
  claim every id: Text {
    result.has(id)
      == (terms.counts_for(self, volunteer_id, id) and @calls.row(id)?.is_welcome == true)
  }

  claim result.all_distinct(id => id) and result.size == terms.welcomes_held(self, volunteer_id)

  @calls.all_with_key(it => it.welcomer, volunteer_id).keys()
}

// These two are the sizes of those lists, without making them.
pub fn State.call_count(self, volunteer_id: Str) -> Int {
  @calls.count_by(it => it.counted, volunteer_id)
}

pub fn State.welcome_count(self, volunteer_id: Str) -> Int {
  @calls.count_by(it => it.welcomer, volunteer_id)
}

// ## What's left

pub fn State.room_of(self, volunteer_id: Text) -> Size {
  claim result
    == max(0, terms.calls_offered(self, volunteer_id) - terms.calls_held(self, volunteer_id))

  max(0, @limit_of(volunteer_id) - @call_count(volunteer_id))
}

// A welcome is a call too, so it has to fit both limits.
pub fn State.welcome_room_of(self, volunteer_id: Text) -> Size {
  claim result == terms.welcomes_left(self, volunteer_id)

  unused = max(0, @welcome_limit_of(volunteer_id) - @welcome_count(volunteer_id))
  min(unused, @room_of(volunteer_id))
}

// Whether this call is a welcome that its caller may hold without having offered it.
pub fn State.needs_no_offer(self, call: PhoneCall) -> Bool {
  call.waiver?.predates_offers == true and @volunteers.get(call.caller_id)?.welcome_limit is none
}

// Returns false if the member's call is waived, and its caller's room has gone since.
pub fn State.can_reopen(self, member_id: Text) -> Bool {
  claim result == terms.can_reopen(self, member_id)

  call = @calls.get(member_id) else return true
  if call.waiver is none { return true }
  if call.is_welcome and not @needs_no_offer(call) {
    @welcome_room_of(call.caller_id) > 0
  } else {
    @room_of(call.caller_id) > 0
  }
}
