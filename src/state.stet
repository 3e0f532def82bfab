// What the server saves, and the rules that every change has to keep. rules.stet spells each one
// out.
part hand_backs

import time
import unicode
import server/members
import server/private_rows { Private }
import server/saved_state
import server/store
import ../share/answers { Cause, Limit, Note, Offer, Status }
import ../share/details { Details, Hint, Name, Phone }
import ./call_mail
import ./roles { secretary_rank }
import ./rules
import ./terms

// Everyone who has an account, including the secretary. `limit` is none until they've said how many
// calls they can make, and `welcome_limit` until they've said how many of those may be welcomes.
// One who has stepped down isn't active. `invited_by` is the id of whoever last invited them, which
// earlier releases didn't save.
pub data Volunteer {
  name: Name,
  limit: Limit? = none,
  is_active: Bool = true,
  invited_by: Text? = none,
  welcome_limit: Limit? = none,
}

pub fn Volunteer.offer(self) -> Offer { Offer { limit: @limit, welcome_limit: @welcome_limit } }

// Someone whose renewal is due. Members have no accounts.
pub data Member { name: Name, phone: Phone, due: time.Date, hint: Hint }

pub fn Member.details(self) -> Details {
  Details { name: @name, phone: @phone, due: @due, hint: @hint }
}

// Two entries are the same person if the name and the digits of the phone number match.
pub fn Member.identity(self) -> Text {
  digits = unicode.split_where(@phone, c => not unicode.is_digit(c)).join("")
  "{digits} {unicode.name_key(@name)}"
}

pub data MemberIndexes { identity: store.Index<Text> }

pub MemberIndexes is store.Indexes<Text, Member> {
  fn add_keys(edit self, _id: Text, member: Member) { @identity.add_unique(member.identity()) }
}

// A volunteer's word that they know a member. hand_backs.stet explains `will_call`.
pub data Tick { will_call: Bool = true }

// A volunteer's word that they won't welcome a member. It doesn't say that they know them.
pub data HandBack {}

// The secretary's word that a call needn't be made, since its member has paid already.
// `predates_offers` marks a welcome that an earlier release gave, to someone who had offered none.
pub data Waiver { predates_offers: Bool }

// A call that the secretary has confirmed. A welcome is for a member whom no friend could call at
// the time.
pub data PhoneCall { caller_id: Text, is_welcome: Bool, waiver: Waiver? = none }

// Each is by the caller's id. The last two leave out a waived call, which uses up no offer.
pub data CallIndexes {
  caller: store.Index<Text>,
  counted: store.Index<Text>,
  welcomer: store.Index<Text>,
}

pub CallIndexes is store.Indexes<Text, PhoneCall> {
  fn add_keys(edit self, _member_id: Text, call: PhoneCall) {
    @caller.add(call.caller_id)
    if call.waiver is not none { return }
    @counted.add(call.caller_id)
    if call.is_welcome { @welcomer.add(call.caller_id) }
  }
}

// The latest news of a member.
pub data Outcome { status: Status, recorded: Moment }

pub data SavedReason { cause: Cause, note: Note }

pub type State {
  pub volunteers: store.Table<Text, Volunteer> = store.Table(),  // by account id
  pub members: store.Table<Text, Member, store.InMemory, MemberIndexes> = store.Table(),  // by id
  pub ticks: store.Table<(Text, Text), Tick> = store.Table(),  // by member and volunteer
  pub hand_backs: store.Table<(Text, Text), HandBack> = store.Table(),  // by the same

  // These are by member, so nobody can have two callers.
  pub calls: store.Table<Text, PhoneCall, store.InMemory, CallIndexes> = store.Table(),
  pub outcomes: store.Table<Text, Outcome> = store.Table(),

  // A reason's owner is the member's caller, or "" if they left without a call.
  pub reasons: store.Table<Text, Private<SavedReason>> = store.Table(),

  // When each volunteer was last mailed about calls. Their row goes once one of their calls ends,
  // or has an answer recorded or undone.
  pub mailed: store.Table<Text, Moment> = store.Table(),
}

pub State is store.Tables

pub const database = saved_state.Database<State>.new()

// Users sign in with an email address that they've shown is theirs. Their session is in a cookie.
pub const store_options: saved_state.Options = saved_state.Options {
  members: members.Options {
    token_transport: :cookie,
    names: :confirmed_emails,
    top_role: secretary_rank,  // A secretary who leaves can then be removed by the next one.
  },
}

pub State is saved_state.Stored {
  keeps_members = true
  keeps_jobs = true
  staff_role = secretary_rank

  fn add_to_change(before: State, edit after: State, edit tx: saved_state.Tx) {
    call_mail.queue(before, edit after, edit tx)
  }

  // Who may change what. Each `proved require` holds for every mutation, even one that's added
  // later.
  fn rules(before: State, after: State, edit tx: saved_state.Tx) {
    // A new table won't compile until it's listed here, as a reminder to give it a rule.
    State {
      volunteers: _,
      members: _,
      ticks: _,
      hand_backs: _,
      calls: _,
      outcomes: _,
      reasons: _,
      mailed: _,
    } = after

    is_secretary = tx.role >= secretary_rank

    // This one isn't proved, since the server itself adds the first secretary.
    tx.guard_rule(
      "only the secretary changes another volunteer",
      is_secretary or rules.only_own_row(before, after, tx.user_id),
    )

    // Nor is this one, which is about the library's accounts. Only a secretary can remove another.
    tx.guard_rule(
      "an invitation ends when its sender stops being a secretary",
      not is_secretary or rules.invitations_have_senders(after, tx.members),
    )

    // Nor this, which is about the library's jobs. The rule about mail below goes by that record.
    tx.guard_rule(
      "a mail is only recorded as it's queued",
      rules.recorded_mails_are_queued(before, after, tx),
    )

    kept_roster = tx.keeps_rule(
      "only the secretary changes the list of members",
      is_secretary or rules.same_members(before, after),
    )
    proved require kept_roster

    kept_ticks = tx.keeps_rule(
      "only you can say whom you know",
      rules.only_own_ticks(before, after, tx.user_id),
    )
    proved require kept_ticks

    kept_hand_backs = tx.keeps_rule(
      "only you can hand a welcome back, or offer it again",
      rules.only_own_hand_backs(before, after, tx.user_id),
    )
    proved require kept_hand_backs

    kept_offers = tx.keeps_rule(
      "only you can set your limit, and your offer of welcomes",
      rules.only_own_limits(before, after, tx.user_id),
    )
    proved require kept_offers

    kept_callers =
      tx.keeps_rule("a confirmed call never changes hands", rules.no_call_moves(before, after))
    proved require kept_callers

    kept_holders = tx.keeps_rule(
      "a volunteer who holds any call, even a waived one, isn't removed",
      rules.callers_stay(before, after),
    )
    proved require kept_holders

    kept_calls = tx.keeps_rule(
      "only the secretary gives out a call, or ends someone else's",
      is_secretary or rules.only_own_calls(before, after, tx.user_id),
    )
    proved require kept_calls

    kept_news = tx.keeps_rule(
      "only the caller and the secretary record how a call went",
      is_secretary or rules.only_own_outcomes(before, after, tx.user_id),
    )
    proved require kept_news

    kept_waivers = tx.keeps_rule(
      "only the secretary waives a call, and only before it's been tried",
      rules.only_waives_untried(before, after, is_secretary),
    )
    proved require kept_waivers

    kept_welcomes = tx.keeps_rule(
      "a welcome is only given while no friend could take the call",
      rules.welcomes_replace_no_friend(before, after),
    )
    proved require kept_welcomes

    // This isn't an invariant, since earlier releases gave welcomes to people who had offered none.
    kept_welcome_limits = tx.keeps_rule(
      "nobody is given more welcomes than they offered, or offers fewer than they hold",
      rules.within_welcome_limits(before, after),
    )
    proved require kept_welcome_limits

    kept_wanted = tx.keeps_rule(
      "a call is only given for an undecided member, to someone who is willing",
      rules.new_calls_are_wanted(before, after),
    )
    proved require kept_wanted

    kept_told = tx.keeps_rule(
      "nobody is given a call without a mail, then or within the hour before",
      rules.new_calls_are_mailed(before, after, tx.now),
    )
    proved require kept_told

    kept_finished = tx.keeps_rule(
      "a finished call stays for as long as its answer does",
      rules.finished_calls_stay(before, after),
    )
    proved require kept_finished

    kept_explained = tx.keeps_rule(
      "a reason stays for as long as its answer does",
      rules.reasons_stay(before, after, tx.now),
    )
    proved require kept_explained
  }

  // How the tables agree. A release also tests these on the rows that it starts with.
  fn invariants(before: State, after: State, edit checks: saved_state.Checks) {
    kept_friends = checks.keeps_rule(
      "only a welcome comes from a stranger",
      rules.callers_are_friends(before, after),
    )
    proved require kept_friends
    proved require if terms.is_valid(before) and checks.have_passed() {
      terms.callers_are_friends(after)
    }

    kept_limits = checks.keeps_rule(
      "nobody has more calls than they offered to make",
      rules.within_limits(before, after),
    )
    proved require kept_limits

    kept_shares =
      checks.keeps_rule("nobody offers more welcomes than calls", rules.offers_fit(before, after))
    proved require kept_shares

    kept_paid = checks.keeps_rule(
      "a call is only waived while its member has renewed",
      rules.waivers_fit(before, after),
    )
    proved require kept_paid

    kept_reasons = checks.keeps_rule(
      "a reason belongs to the caller of a member who left",
      rules.reasons_fit(before, after),
    )
    proved require kept_reasons
    proved require if terms.is_valid(before) and checks.have_passed() {
      terms.reasons_are_the_callers(after)
    }

    kept_tidy = checks.keeps_rule(
      "nothing is kept about a member who has been removed",
      rules.rows_have_members(before, after),
    )
    proved require kept_tidy

    // So every State that a query can see is valid, and other proofs may rest on that.
    proved require if terms.is_valid(before) and checks.have_passed() { terms.is_valid(after) }
  }
}

// ## Looking things up

pub fn State.name_of(self, volunteer_id: Str) -> Text {
  @volunteers.get(volunteer_id)?.name else ""
}

pub fn State.is_active(self, volunteer_id: Str) -> Bool {
  @volunteers.get(volunteer_id)?.is_active else false
}

// Someone who hasn't said how many calls they can make gets none.
pub fn State.limit_of(self, volunteer_id: Str) -> Limit {
  // The rules and the code both call this, so only this claim would notice a mistake in it.
  claim if @volunteers.row(volunteer_id) is some(saved) and saved.limit is some(offered) {
    result == offered
  } else {
    result == 0
  }

  volunteer = @volunteers.get(volunteer_id) else return 0
  volunteer.limit else 0
}

pub fn State.call_count(self, volunteer_id: Str) -> Int {
  @calls.count_by(it => it.counted, volunteer_id)
}

// Nor does someone get a welcome until they've offered one.
pub fn State.welcome_limit_of(self, volunteer_id: Str) -> Limit {
  claim if @volunteers.row(volunteer_id) is some(saved) and saved.welcome_limit is some(offered) {
    result == offered
  } else {
    result == 0
  }

  volunteer = @volunteers.get(volunteer_id) else return 0
  volunteer.welcome_limit else 0
}

pub fn State.welcome_count(self, volunteer_id: Str) -> Int {
  @calls.count_by(it => it.welcomer, volunteer_id)
}

// The ids of the members whose calls this volunteer has, finished, waived or not.
pub fn State.all_calls_of(self, volunteer_id: Text) -> List<Text> {
  claim every id: Text {
    result.has(id) == (@calls.row(id)?.caller_id == volunteer_id)
  }

  claim result.all_distinct(id => id)

  @calls.all_with_key(it => it.caller, volunteer_id).keys()
}

pub fn State.holds_a_call(self, volunteer_id: Text) -> Bool {
  claim result == terms.holds_a_call(self, volunteer_id)
  claim result or terms.calls_held(self, volunteer_id) == 0

  not @all_calls_of(volunteer_id).is_empty()
}

// The ids of the members whose calls count toward this volunteer's limit.
pub fn State.counted_calls_of(self, volunteer_id: Text) -> List<Text> {
  // The claims about limits count calls by this index too, so these say that it leaves none out.
  claim every id: Text { result.has(id) == terms.counts_for(self, volunteer_id, id) }
  claim result.all_distinct(id => id) and result.size == terms.calls_held(self, volunteer_id)

  @calls.all_with_key(it => it.counted, volunteer_id).keys()
}

// The same for the welcomes among those.
pub fn State.counted_welcomes_of(self, volunteer_id: Text) -> List<Text> {
  claim every id: Text {
    result.has(id)
      == (terms.counts_for(self, volunteer_id, id) and @calls.row(id)?.is_welcome == true)
  }

  claim result.all_distinct(id => id) and result.size == terms.welcomes_held(self, volunteer_id)

  @calls.all_with_key(it => it.welcomer, volunteer_id).keys()
}

pub fn State.room_of(self, volunteer_id: Text) -> Size {
  claim result
    == max(0, terms.calls_offered(self, volunteer_id) - terms.calls_held(self, volunteer_id))

  max(0, @limit_of(volunteer_id) - @call_count(volunteer_id))
}

// A welcome is a call too, so it has to fit both limits.
pub fn State.welcome_room_of(self, volunteer_id: Text) -> Size {
  claim result == terms.welcomes_left(self, volunteer_id)

  unused = max(0, @welcome_limit_of(volunteer_id) - @welcome_count(volunteer_id))
  min(unused, @room_of(volunteer_id))
}

// Whether this call is a welcome that its caller may hold without having offered it.
pub fn State.needs_no_offer(self, call: PhoneCall) -> Bool {
  call.waiver?.predates_offers == true and @volunteers.get(call.caller_id)?.welcome_limit is none
}

// Returns false if the member's call is waived, and its caller's room has gone since.
pub fn State.can_reopen(self, member_id: Text) -> Bool {
  claim result == terms.can_reopen(self, member_id)

  call = @calls.get(member_id) else return true
  if call.waiver is none { return true }
  if call.is_welcome and not @needs_no_offer(call) {
    @welcome_room_of(call.caller_id) > 0
  } else {
    @room_of(call.caller_id) > 0
  }
}

pub fn State.caller_of(self, member_id: Str) -> Text? {
  // The rules share this too, and it decides who can read a reason.
  claim if @calls.row(member_id) is some(call) { result == call.caller_id } else { result is none }

  @calls.get(member_id)?.caller_id
}

pub fn State.calls_as_friend(self, volunteer_id: Str, member_id: Str) -> Bool {
  @calls.get(member_id) is some(call) and call.caller_id == volunteer_id and not call.is_welcome
}

pub fn State.caller_name(self, member_id: Str) -> Text? {
  @caller_of(member_id).map(id => @name_of(id))
}

pub fn State.status_of(self, member_id: Str) -> Status {
  @outcomes.get(member_id)?.status else :due
}

// The ids of the active volunteers who know this member.
pub fn State.acquaintances(self, member_id: Text) -> List<Text> {
  claim every id: Text { result.has(id) == terms.knows(self, id, member_id) }
  claim result.is_empty() == terms.nobody_knows(self, member_id)
  claim result.all_distinct(id => id)
  claim result.size == terms.acquaintance_count(self, member_id) by {
    lists_each_once(self, member_id, result)
  }

  @ticked_by(member_id).filter(id => @is_active(id))
}

// A call that's only suggested or planned takes up no room here.
pub fn State.has_free_friend(self, member_id: Text) -> Bool {
  claim result != terms.no_friend_can_call(self, member_id)

  @acquaintances(member_id).any(id => @will_call_as_friend(id, member_id) and @room_of(id) > 0)
}

fn State.ticked_by(self, member_id: Text) -> List<Text> {
  claim every id: Text { result.has(id) == (@ticks.row((member_id, id)) is not none) }
  claim result.all_distinct(id => id)

  keys = @ticks.keys_in(:under(member_id))
  prove every key in keys { key == (member_id, key.1) }
  keys.map(((_, volunteer_id)) => volunteer_id)
}

proof fn lists_each_once(db: State, member_id: Text, ids: [Text]) {
  require ids.all_distinct(id => id)
  require every id: Text { ids.has(id) == terms.knows(db, id, member_id) }
  claim ids.size == terms.acquaintance_count(db, member_id)

  counted =
    db.volunteers.entries().filter(((id, _)) => terms.knows(db, id, member_id)).map(((id, _)) => id)
  pigeonhole(ids, id => id, counted)
  pigeonhole(counted, id => id, ids)
}

pub fn State.undecided_ids(self) -> List<Text> {
  claim every id: Text { result.has(id) == terms.is_undecided(self, id) }
  claim result.all_distinct(id => id)

  @members.all().keys().filter(id => not @status_of(id).is_decided())
}
