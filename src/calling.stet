// Making a call: what the caller needs to know, and recording how it went.
import calls { Seen }
import server/backend { Staff, Tx, User }
import server/private_rows { Private }
import ../share/answers { Reason, Status, no_room_code }
import ../share/details { Details }
import ./access
import ./state { Outcome, PhoneCall, SavedReason, State, Waiver }
import ./terms

// Where a member stood when someone pressed a button. Nothing is saved if this has changed since.
pub data Standing { member_id: Text, caller_id: Text?, status: Status, recorded: Moment? }

// What the caller and the secretary see of a member.
pub data CallSheet {
  standing: Standing,
  details: Details,
  is_welcome: Bool,
  is_waived: Bool,
  reason: Reason?,
}

pub data MyCalls { limit: Int?, sheets: List<CallSheet> }

export query mine(user: User, db: State) -> MyCalls {
  // A sheet has a phone number, so the user gets one for each of their own calls, and no others.
  claim if succeeds {
    every id: Text {
      result.sheets.any(sheet => sheet.standing.member_id == id)
        == (db.calls.row(id)?.caller_id == user.id)
    }
  }

  claim if succeeds {
    every sheet in result.sheets {
      db.members.row(sheet.standing.member_id)?.phone == sheet.details.phone
    }
  }

  sheets = db.all_calls_of(user.id).map(id => call_sheet(db, user, id))
  MyCalls {
    limit: access.own_row(db, user).limit,
    sheets: sheets.sorted_by(sheet => sheet.details.due),
  }
}

pub fn call_sheet(db: State, user: User, member_id: Text) -> CallSheet {
  member = access.member_to_call(db, user, member_id)
  CallSheet {
    standing: standing_of(db, member_id),
    details: member.details(),
    is_welcome: db.calls.get(member_id)?.is_welcome else false,
    is_waived: db.calls.get(member_id)?.waiver is not none,
    reason: access.reason(db, user, member_id),
  }
}

pub fn standing_of(db: State, member_id: Text) -> Standing {
  Standing {
    member_id,
    caller_id: db.caller_of(member_id),
    status: db.status_of(member_id),
    recorded: db.outcomes.get(member_id)?.recorded,
  }
}

// Returns the member's id, if the user may act on them and their screen was up to date.
fn checked_id(db: State, user: User, seen: Seen<Standing>) -> Text {
  id = seen.value.member_id
  _ = access.member_to_call(db, user, id)
  seen.check_unchanged(standing_of(db, id))
  id
}

// Recording `:due` undoes an answer.
export mutation record(
  user: User,
  edit db: State,
  edit tx: Tx,
  seen: Seen<Standing>,
  status: Status,
) {
  claim terms.disturbs_only(old db, db, seen.value.member_id)
    and terms.keeps_calls(old db, db, seen.value.member_id)
  claim if succeeds { db.calls.row(seen.value.member_id)?.waiver is none }

  id = checked_id(db, user, seen)
  if status is :left { fail calls.invalid("Say why they're leaving.") }
  end_waiver(edit db, id)
  save_answer(edit db, id, status, tx.now)
}

// Any reason for leaving is erased with the answer that it explained.
fn save_answer(edit db: State, id: Text, status: Status, now: Moment) {
  db.outcomes.put(id, Outcome { status, recorded: now })
  db.reasons.remove(id)
}

export mutation record_leaving(
  user: User,
  edit db: State,
  edit tx: Tx,
  seen: Seen<Standing>,
  reason: Reason,
) {
  claim terms.disturbs_only(old db, db, seen.value.member_id)

  // This is the one mutation that holds a reason, and it saves nothing else that could carry it.
  claim identical(db, State {
    ..old db,
    calls: db.calls,
    outcomes: db.outcomes,
    reasons: db.reasons,
  })

  claim terms.keeps_calls(old db, db, seen.value.member_id)
  claim if succeeds {
    db.outcomes.row(seen.value.member_id) == Outcome { status: :left, recorded: tx.now }
      and db.calls.row(seen.value.member_id)?.waiver is none
  }

  id = checked_id(db, user, seen)
  end_waiver(edit db, id)
  db.outcomes.put(id, Outcome { status: :left, recorded: tx.now })
  saved = SavedReason { cause: reason.cause, note: reason.note }
  db.reasons.put(id, Private(db.caller_of(id) else "", saved))
}

// The member has renewed without being rung, so any call to them is waived.
export mutation mark_paid(secretary: Staff, edit db: State, edit tx: Tx, seen: Seen<Standing>) {
  spec member_id = seen.value.member_id
  claim terms.disturbs_only(old db, db, member_id) and terms.keeps_calls(old db, db, member_id)

  // It only works from "Not called yet". They have then renewed, and use up nobody's call.
  claim if succeeds {
    (old db).outcomes.row(member_id)?.status is none | some(:due)
      and db.outcomes.row(member_id)?.status is some(:renewed)
      and every id: Text { not terms.counts_for(db, id, member_id) }
  }

  id = seen.value.member_id
  (name, status) = (access.member(db, secretary, id).name, db.status_of(id))
  if status is not :due {
    why = "{name} is now down as “{status.label}”, so they weren't marked as paid already."
    seen.check_unchanged(standing_of(db, id), why)
    fail calls.invalid(why)
  }

  seen.check_unchanged(standing_of(db, id))
  save_answer(edit db, id, :renewed, tx.now)
  call = db.calls.get(id) else return
  predates_offers = call.is_welcome and db.volunteers.get(call.caller_id)?.welcome_limit is none
  db.calls.put(id, PhoneCall { ..call, waiver: Waiver { predates_offers } })
}

// Any new answer replaces "Paid already", and then the call counts again.
fn end_waiver(edit db: State, id: Text) {
  claim succeeds == terms.can_reopen(old db, id)

  call = db.calls.get(id) else return
  if call.waiver is none { return }
  if not db.can_reopen(id) {
    why = "{db.name_of(call.caller_id)} no longer has room for this call, so nothing was changed."
    fail calls.invalid(why).with_code(no_room_code)
  }

  db.calls.put(id, PhoneCall { ..call, waiver: none })
}

// The caller hands a call back, or the secretary takes it back.
export mutation release(user: User, edit db: State, seen: Seen<Standing>) {
  claim terms.disturbs_only(old db, db, seen.value.member_id)
  claim identical(db.outcomes, (old db).outcomes) and identical(db.reasons, (old db).reasons)

  // A hand-back is remembered, and being taken back isn't. Neither says who knows the member.
  spec call = (old db).calls.row(seen.value.member_id)
  claim if succeeds and call?.caller_id == user.id and terms.is_valid(old db) {
    terms.has_handed_back(db, user.id, seen.value.member_id)
  }

  claim if call?.caller_id != user.id {
    identical(db.hand_backs, (old db).hand_backs) and identical(db.ticks, (old db).ticks)
  }

  claim terms.knows_the_same(old db, db)

  id = checked_id(db, user, seen)
  if db.status_of(id).is_decided() {
    fail calls.invalid("That call is finished, so it stays with its caller.")
  }

  end_call(edit db, user, id)
}

// Undoes "Paid already" and releases the call in one change. Otherwise a payment that bounces
// couldn't be undone once the caller's room has gone.
export mutation undo_and_release(user: User, edit db: State, edit tx: Tx, seen: Seen<Standing>) {
  spec member_id = seen.value.member_id
  claim terms.disturbs_only(old db, db, member_id) and terms.knows_the_same(old db, db)
  claim if succeeds {
    (old db).calls.row(member_id)?.waiver is not none and terms.needs_caller(db, member_id)
  }

  // As with `release`, only a hand-back is remembered.
  spec is_own = (old db).calls.row(member_id)?.caller_id == user.id
  claim if succeeds and is_own and terms.is_valid(old db) {
    terms.has_handed_back(db, user.id, member_id)
  }

  claim if not is_own {
    identical(db.hand_backs, (old db).hand_backs) and identical(db.ticks, (old db).ticks)
  }

  id = checked_id(db, user, seen)
  if db.calls.get(id)?.waiver is none {
    fail calls.invalid("That member isn't marked as paid already.")
  }

  save_answer(edit db, id, :due, tx.now)
  end_call(edit db, user, id)
}

// Whoever ends their own call has handed it back, even if they're the secretary.
fn end_call(edit db: State, user: User, id: Text) {
  if db.calls.get(id) is some(call) and call.caller_id == user.id { db.record_hand_back(id, call) }
  db.calls.remove(id)
}
