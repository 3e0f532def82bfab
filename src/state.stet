// What the server saves. The parts have its rules and its lookups.
part state_rules
part state_lookups
part state_room
part hand_backs

import time
import unicode
import server/members
import server/private_rows { Private }
import server/saved_state
import server/store
import ../share/answers { Cause, Limit, Note, Offer, Status }
import ../share/details { Details, Hint, Name, Phone }
import ./call_mail
import ./roles { secretary_rank }
import ./rules
import ./terms

// Everyone who has an account, including the secretary. `limit` is none until they've said how many
// calls they can make, and `welcome_limit` until they've said how many of those may be welcomes.
// One who has stepped down isn't active. `invited_by` is the id of whoever last invited them, which
// earlier releases didn't save.
pub data Volunteer {
  name: Name,
  limit: Limit? = none,
  is_active: Bool = true,
  invited_by: Text? = none,
  welcome_limit: Limit? = none,
}

pub fn Volunteer.offer(self) -> Offer { Offer { limit: @limit, welcome_limit: @welcome_limit } }

// Someone whose renewal is due. Members have no accounts.
pub data Member { name: Name, phone: Phone, due: time.Date, hint: Hint }

pub fn Member.details(self) -> Details {
  Details { name: @name, phone: @phone, due: @due, hint: @hint }
}

// Two entries are the same person if the name and the digits of the phone number match.
pub fn Member.identity(self) -> Text {
  digits = unicode.split_where(@phone, c => not unicode.is_digit(c)).join("")
  "{digits} {unicode.name_key(@name)}"
}

pub data MemberIndexes { identity: store.Index<Text> }

pub MemberIndexes is store.Indexes<Text, Member> {
  fn add_keys(edit self, _id: Text, member: Member) { @identity.add_unique(member.identity()) }
}

// A volunteer's word that they know a member. hand_backs.stet explains `will_call`.
pub data Tick { will_call: Bool = true }

// A volunteer's word that they won't welcome a member. It doesn't say that they know them.
pub data HandBack {}

// The secretary's word that a call needn't be made, since its member has paid already.
// `predates_offers` marks a welcome that an earlier release gave, to someone who had offered none.
pub data Waiver { predates_offers: Bool }

// A call that the secretary has confirmed. A welcome is for a member whom no friend could call at
// the time.
pub data PhoneCall { caller_id: Text, is_welcome: Bool, waiver: Waiver? = none }

// Each is by the caller's id. The last two leave out a waived call, which uses up no offer.
pub data CallIndexes {
  caller: store.Index<Text>,
  counted: store.Index<Text>,
  welcomer: store.Index<Text>,
}

pub CallIndexes is store.Indexes<Text, PhoneCall> {
  fn add_keys(edit self, _member_id: Text, call: PhoneCall) {
    @caller.add(call.caller_id)
    if call.waiver is not none { return }
    @counted.add(call.caller_id)
    if call.is_welcome { @welcomer.add(call.caller_id) }
  }
}

// The latest news of a member.
pub data Outcome { status: Status, recorded: Moment }

pub data SavedReason { cause: Cause, note: Note }

pub type State {
  pub volunteers: store.Table<Text, Volunteer> = store.Table(),  // by account id
  pub members: store.Table<Text, Member, store.InMemory, MemberIndexes> = store.Table(),  // by id
  pub ticks: store.Table<(Text, Text), Tick> = store.Table(),  // by member and volunteer
  pub hand_backs: store.Table<(Text, Text), HandBack> = store.Table(),  // by the same

  // These are by member, so nobody can have two callers.
  pub calls: store.Table<Text, PhoneCall, store.InMemory, CallIndexes> = store.Table(),
  pub outcomes: store.Table<Text, Outcome> = store.Table(),

  // A reason's owner is the member's caller, or "" if they left without a call.
  pub reasons: store.Table<Text, Private<SavedReason>> = store.Table(),

  // When each volunteer was last mailed about calls. Their row goes once one of their calls ends,
  // or has an answer recorded or undone.
  pub mailed: store.Table<Text, Moment> = store.Table(),
}

pub State is store.Tables

pub const database = saved_state.Database<State>.new()

// Users sign in with an email address that they've shown is theirs. Their session is in a cookie.
pub const store_options: saved_state.Options = saved_state.Options {
  members: members.Options {
    token_transport: :cookie,
    names: :confirmed_emails,
    top_role: secretary_rank,  // A secretary who leaves can then be removed by the next one.
  },
}
