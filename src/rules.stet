// The tests behind the rules in state_rules.stet. Each compares the State before a change with the
// State after it, and looks only at the rows that changed.
import server/members { Members }
import server/saved_state { Tx }
import ./call_mail
import ./roles { secretary_rank }
import ./state { State }
import ./terms

// ## Who may change what

pub fn only_own_row(before: State, after: State, user_id: Str) -> Bool {
  after.volunteers.all_changes(before.volunteers, (id, _, _) => id == user_id)
}

pub fn same_members(before: State, after: State) -> Bool {
  after.members.all_changes(before.members, (_, _, _) => false)
}

// Everyone's ticks go when a member is removed.
pub fn only_own_ticks(before: State, after: State, user_id: Str) -> Bool {
  after.ticks.all_changes(before.ticks, ((member_id, volunteer_id), _, tick) => {
    volunteer_id == user_id or (tick is none and not after.members.has(member_id))
  })
}

pub fn only_own_hand_backs(before: State, after: State, user_id: Str) -> Bool {
  after.hand_backs.all_changes(before.hand_backs, ((member_id, volunteer_id), _, row) => {
    volunteer_id == user_id or (row is none and not after.members.has(member_id))
  })
}

pub fn only_own_limits(before: State, after: State, user_id: Str) -> Bool {
  after.volunteers.all_changes(before.volunteers, (id, _, volunteer) => {
    id == user_id
      or volunteer is none
      or (after.limit_of(id) == before.limit_of(id) and keeps_welcome_limit(before, after, id))
  })
}

fn keeps_welcome_limit(before: State, after: State, id: Str) -> Bool {
  after.volunteers.get(id)?.welcome_limit == before.volunteers.get(id)?.welcome_limit
}

pub fn no_call_moves(before: State, after: State) -> Bool {
  after.calls.all_changes(before.calls, (_, old_call, new_call) => {
    (some(was), some(call)) = (old_call, new_call) else return true
    call.caller_id == was.caller_id and call.is_welcome == was.is_welcome
  })
}

pub fn callers_stay(before: State, after: State) -> Bool {
  after.volunteers.all_changes(before.volunteers, (id, _, volunteer) => {
    volunteer is not none or not after.holds_a_call(id)
  })
}

// A caller may hand a call back, or undo its waiver.
pub fn only_own_calls(before: State, after: State, user_id: Str) -> Bool {
  after.calls.all_changes(before.calls, (_, old_call, _) => old_call?.caller_id == user_id)
}

pub fn only_waives_untried(before: State, after: State, is_secretary: Bool) -> Bool {
  after.calls.all_changes(before.calls, (member_id, _, new_call) => {
    call = new_call else return true
    waiver = call.waiver else return true
    is_secretary
      and before.status_of(member_id) is :due
      and not (waiver.predates_offers
        and before.volunteers.get(call.caller_id)?.welcome_limit is not none)
  })
}

pub fn only_own_outcomes(before: State, after: State, user_id: Str) -> Bool {
  after.outcomes.all_changes(before.outcomes, (id, _, _) => before.caller_of(id) == user_id)
    and after.reasons.all_changes(before.reasons, (id, _, _) => before.caller_of(id) == user_id)
}

// The accounts have no earlier copy to compare with, so this looks at them all.
pub fn invitations_have_senders(db: State, accounts: Members) -> Bool {
  accounts.list().items.filter(account => account.invited).all(invitee => {
    sender_id = db.volunteers.get(invitee.id)?.invited_by else return true
    accounts.get(sender_id) is some(sender)
      and sender.role >= secretary_rank
      and not sender.disabled
  })
}

// ## When a call may begin or end

// This is only about the moment that it's given. A welcome stays if someone ticks the member later.
pub fn welcomes_replace_no_friend(before: State, after: State) -> Bool {
  after.calls.all_changes(before.calls, (member_id, old_call, new_call) => {
    old_call is not none or new_call?.is_welcome != true or not before.has_free_friend(member_id)
  })
}

// `callers_stay` keeps a volunteer who has any call from being removed.
pub fn within_welcome_limits(before: State, after: State) -> Bool {
  new_welcomes_fit = after.calls.all_changes(before.calls, (_, old_call, new_call) => {
    call = new_call else return true
    not call.is_welcome
      or call.waiver is not none
      or (old_call is some(waived) and after.needs_no_offer(waived))
      or after.welcome_count(call.caller_id) <= after.welcome_limit_of(call.caller_id)
  })

  new_offers_fit = after.volunteers.all_changes(before.volunteers, (id, _, volunteer) => {
    volunteer is none
      or keeps_welcome_limit(before, after, id)
      or after.welcome_count(id) <= after.welcome_limit_of(id)
  })

  new_welcomes_fit and new_offers_fit
}

pub fn new_calls_are_wanted(before: State, after: State) -> Bool {
  after.calls.all_changes(before.calls, (member_id, old_call, new_call) => {
    (none, some(call)) = (old_call, new_call) else return true
    not after.status_of(member_id).is_decided()
      and after.is_active(call.caller_id)
      and if call.is_welcome {
        not after.has_handed_back(call.caller_id, member_id)
      } else {
        after.ticks.get((member_id, call.caller_id))?.will_call == true
      }
  })
}

pub fn finished_calls_stay(before: State, after: State) -> Bool {
  after.calls.all_changes(before.calls, (member_id, _, new_call) => {
    new_call is not none or not after.status_of(member_id).is_decided()
  })
}

// ## Mail about calls

pub fn new_calls_are_mailed(before: State, after: State, now: Moment) -> Bool {
  after.calls.all_changes(before.calls, (_, old_call, new_call) => {
    (none, some(call)) = (old_call, new_call) else return true
    after.mailed.get(call.caller_id) is some(sent) and sent <= now and now - sent <= 1h
  })
}

pub fn recorded_mails_are_queued(before: State, after: State, tx: Tx) -> Bool {
  after.mailed.all_changes(before.mailed, (id, _, sent) => {
    sent is none or (sent == tx.now and call_mail.is_queued(tx, id))
  })
}

// ## When a reason may change

// Removing the member and starting the next drive both clear the answer too.
pub fn reasons_stay(before: State, after: State, now: Moment) -> Bool {
  after.reasons.all_changes(before.reasons, (member_id, _, new_reason) => {
    if new_reason is none {
      after.status_of(member_id) is not :left
    } else {
      after.outcomes.get(member_id)?.recorded == now
    }
  })
}

// ## How the tables agree
//
// A claim here says that looking at the changed rows is enough to keep a rule true of all of them.

// `all_changes` can only compare a table with an earlier copy of itself.
spec fn is_one_change(before: State, after: State) -> Bool {
  after.ticks.has_same_origin(before.ticks)
    and after.calls.has_same_origin(before.calls)
    and after.outcomes.has_same_origin(before.outcomes)
    and after.reasons.has_same_origin(before.reasons)
}

// This can be broken by adding a call, or by removing a tick. Waiving a call doesn't add one.
pub fn callers_are_friends(before: State, after: State) -> Bool {
  claim if result and is_one_change(before, after) and terms.callers_are_friends(before) {
    terms.callers_are_friends(after)
  }

  calls_have_ticks = after.calls.all_changes(before.calls, (member_id, _, new_call) => {
    call = new_call else return true
    call.is_welcome
      or after.ticks.has((member_id, call.caller_id))
      or before.calls_as_friend(call.caller_id, member_id)
  })

  needed_ticks_stay = after.ticks.all_changes(before.ticks, ((member_id, caller_id), _, tick) => {
    tick is not none or not after.calls_as_friend(caller_id, member_id)
  })

  calls_have_ticks and needed_ticks_stay
}

// This can be broken by adding a call, undoing a waiver or lowering a limit.
pub fn within_limits(before: State, after: State) -> Bool {
  new_calls_fit = after.calls.all_changes(before.calls, (_, _, new_call) => {
    call = new_call else return true
    call.waiver is not none or after.call_count(call.caller_id) <= after.limit_of(call.caller_id)
  })

  new_limits_fit = after.volunteers.all_changes(before.volunteers, (id, _, _) => {
    after.limit_of(id) >= before.limit_of(id) or after.call_count(id) <= after.limit_of(id)
  })

  new_calls_fit and new_limits_fit
}

pub fn offers_fit(before: State, after: State) -> Bool {
  after.volunteers.all_changes(before.volunteers, (id, _, _) => {
    offer_fits(after, id) or not offer_fits(before, id)
  })
}

fn offer_fits(db: State, id: Str) -> Bool { db.welcome_limit_of(id) <= db.limit_of(id) }

// Otherwise a call that has to be made wouldn't count toward a limit.
pub fn waivers_fit(before: State, after: State) -> Bool {
  after.calls.all_changes(before.calls, (id, _, _) => waiver_fits(after, id))
    and after.outcomes.all_changes(before.outcomes, (id, _, _) => waiver_fits(after, id))
}

fn waiver_fits(db: State, member_id: Str) -> Bool {
  db.calls.get(member_id)?.waiver is none or db.status_of(member_id) is :renewed
}

// Whoever owns a reason can read it, so its owner has to be right.
pub fn reasons_fit(before: State, after: State) -> Bool {
  claim if result and is_one_change(before, after) and terms.reasons_are_the_callers(before) {
    terms.reasons_are_the_callers(after)
  }

  after.reasons.all_changes(before.reasons, (id, _, _) => reason_fits(after, id))
    and after.outcomes.all_changes(before.outcomes, (id, _, _) => reason_fits(after, id))
    and after.calls.all_changes(before.calls, (id, _, _) => {
      reason_fits(after, id) or not reason_fits(before, id)
    })
}

fn reason_fits(db: State, member_id: Str) -> Bool {
  reason = db.reasons.get(member_id) else return true
  db.status_of(member_id) is :left and reason.owner == (db.caller_of(member_id) else "")
}

// This can be broken by adding a row, or by removing a member.
pub fn rows_have_members(before: State, after: State) -> Bool {
  after.members.all_changes(before.members, (id, _, _) => is_listed_or_forgotten(after, id))
    and after.ticks.all_changes(
      before.ticks,
      ((id, _), _, row) => row is none or after.members.has(id),
    )
    and after.hand_backs.all_changes(
      before.hand_backs,
      ((id, _), _, row) => row is none or after.members.has(id),
    )
    and after.calls.all_changes(before.calls, (id, _, row) => row is none or after.members.has(id))
    and after.outcomes.all_changes(
      before.outcomes,
      (id, _, row) => row is none or after.members.has(id),
    )
    and after.reasons.all_changes(
      before.reasons,
      (id, _, row) => row is none or after.members.has(id),
    )
}

fn is_listed_or_forgotten(db: State, id: Text) -> Bool {
  claim result == (db.members.row(id) is not none or terms.is_forgotten(db, id))

  if db.members.has(id) { return true }
  db.ticks.count_under(id) == 0
    and db.hand_backs.count_under(id) == 0
    and not (db.calls.has(id) or db.outcomes.has(id) or db.reasons.has(id))
}
