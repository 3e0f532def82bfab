// These tests break each rule on purpose. The mutations never do, so nothing else would notice if
// a rule were weakened or removed.

// Ann offered two calls, and has Mo and Ned, who has left. Bo offered two and has none. Both know
// Mo, Ned and Pat, and nobody knows Una. Cy knew Wes, and has stepped down. Di has handed Vi back,
// and has called Rex, who renewed. Di has handed Una's welcome back too. Each of them offered one
// welcome.
fn sample_state() -> State {
  var sample = State {}
  for id in ["ann", "bo", "di"] { offer(edit sample, id, 2) }
  for id in ["mo", "ned", "pat", "rex", "una", "vi", "wes"] { sample.members.put(id, someone()) }
  for id in ["mo", "ned", "pat"] {
    sample.ticks.put((id, "ann"), Tick {})
    sample.ticks.put((id, "bo"), Tick {})
  }

  for id in ["mo", "ned"] { give(edit sample, id, "ann") }
  mark(edit sample, "ned", :left)
  explain(edit sample, "ned", "ann", "Too dear")

  sample.volunteers.put("cy", Volunteer {
    name: "Cy",
    limit: 2,
    welcome_limit: 1,
    is_active: false,
  })

  sample.ticks.put(("wes", "cy"), Tick {})
  sample.ticks.put(("vi", "di"), Tick { will_call: false })
  sample.hand_backs.put(("una", "di"), HandBack {})
  sample.ticks.put(("rex", "di"), Tick {})
  give(edit sample, "rex", "di")
  mark(edit sample, "rex", :renewed)
  sample
}

fn someone() -> Member {
  Member { name: "Someone", phone: "", due: time.date(Moment.epoch()), hint: "" }
}

fn offer(edit db: State, id: Str, limit: Limit, welcomes: Limit? = 1) {
  db.volunteers.put(id, Volunteer { name: "Someone", limit, welcome_limit: welcomes })
}

fn give(edit db: State, member_id: Str, caller_id: Str, is_welcome: Bool = false) {
  db.calls.put(member_id, PhoneCall { caller_id, is_welcome })
}

// Marks a member who has a caller as paid already.
fn waive(edit db: State, member_id: Str, predates_offers: Bool = false) {
  _ = db.calls.update(member_id, call => { call.waiver = Waiver { predates_offers } })
  mark(edit db, member_id, :renewed)
}

fn reopen(edit db: State, member_id: Str) {
  _ = db.calls.update(member_id, call => { call.waiver = none })
  mark(edit db, member_id, :due)
}

fn mark(edit db: State, member_id: Str, status: Status) {
  db.outcomes.put(member_id, Outcome { status, recorded: Moment.epoch() })
}

fn explain(edit db: State, member_id: Str, owner: Str, note: Note = "") {
  db.reasons.put(member_id, Private(owner, SavedReason { cause: :cost, note }))
}

// Returns whether the rules let this user make this edit. Sue is the secretary.
fn is_allowed(
  user_id: Str,
  now: Moment = Moment.epoch(),
  before: State = sample_state(),
  make_edit: fn(edit State),
) -> Bool {
  role = if user_id == "sue" { secretary_rank } else { 0 }
  var after = copy before, tx = saved_state.fake_tx(user_id, now, role)
  make_edit(edit after)
  saved_state.run_rules(before, after, edit tx)
  tx.broken_rule is none
}

test "only the secretary changes another volunteer" {
  retired = Volunteer { name: "Ann", limit: 2, welcome_limit: 1, is_active: false }
  expect is_allowed(each("ann", "sue"), db => db.volunteers.put("ann", retired))
  expect not is_allowed("bo", db => db.volunteers.put("ann", retired))
}

test "an invitation ends when its sender stops being a secretary" {
  (fate, is_withdrawn) = (each("stays", "is demoted", "steps down"), each(true, false))
  var tx = saved_state.fake_tx("sue", Moment.epoch(), secretary_rank), before = State {}
  tom = members.add_account(edit tx, "tom@example.com", members.no_password(), database).id
  vic = members.add_account(edit tx, "vic@example.com", members.no_password(), database).id
  before.volunteers.put(vic, Volunteer { name: "Vic", invited_by: tom })

  var after = copy before
  permission = members.allowed_by_app()
  if fate != "is demoted" {
    members.set_role(edit tx, tom, secretary_rank, permission, database)
  }

  if fate == "steps down" { members.disable(edit tx, tom, permission, database) }
  if is_withdrawn {
    members.withdraw_invitation(edit tx, vic, permission, database)
    after.volunteers.remove(vic)
  }

  saved_state.run_rules(before, after, edit tx)
  expect (tx.broken_rule is none) == (fate == "stays" or is_withdrawn)
}

test "only the secretary changes the list of members" {
  expect is_allowed("sue", db => db.members.put("zed", someone()))
  expect not is_allowed("ann", db => db.members.put("zed", someone()))
  expect not is_allowed("ann", db => db.members.remove("una"))
}

test "only you can say whom you know" {
  expect is_allowed("bo", db => db.ticks.put(("una", "bo"), Tick {}))
  other = each("ann", "sue")
  expect not is_allowed(other, db => db.ticks.put(("una", "bo"), Tick {}))
  expect not is_allowed(other, db => db.ticks.remove(("pat", "bo")))
}

test "only you can hand a welcome back, or offer it again" {
  user_id = each("ann", "di", "sue")
  expect is_allowed(user_id, db => db.hand_backs.put(("wes", "di"), HandBack {}))
    == (user_id == "di")
  expect is_allowed(user_id, db => db.hand_backs.remove(("una", "di"))) == (user_id == "di")
}

test "only you can set your limit, and your offer of welcomes" {
  expect is_allowed("bo", db => offer(edit db, "bo", 9))
  expect is_allowed("bo", db => offer(edit db, "bo", 2, welcomes: 2))
  other = each("ann", "sue")
  expect not is_allowed(other, db => offer(edit db, "bo", 9))
  expect not is_allowed(other, db => offer(edit db, "bo", 2, welcomes: 2))
}

test "a confirmed call never changes hands" {
  expect not is_allowed("sue", db => give(edit db, "mo", "bo"))
  expect not is_allowed("sue", db => give(edit db, "mo", "ann", is_welcome: true))
}

test "a volunteer who holds any call, even a waived one, isn't removed" {
  (fate, is_welcome) = (each("untried", "finished", "waived", "taken back"), each(true, false))
  var before = sample_state()
  give(edit before, "pat", "bo", is_welcome)
  if fate == "finished" { mark(edit before, "pat", :renewed) }
  if fate == "waived" { waive(edit before, "pat") }
  if fate == "taken back" { before.calls.remove("pat") }
  expect is_allowed("sue", before: before, db => db.volunteers.remove("bo"))
    == (fate == "taken back")
}

test "only the secretary gives out a call, or ends someone else's" {
  expect is_allowed("sue", db => give(edit db, "pat", "bo"))
  expect not is_allowed("bo", db => give(edit db, "pat", "bo"))
  expect is_allowed(each("ann", "sue"), db => db.calls.remove("mo"))
  expect not is_allowed("bo", db => db.calls.remove("mo"))
}

test "only the caller and the secretary record how a call went" {
  expect is_allowed(each("ann", "sue"), db => mark(edit db, "mo", :renewed))
  expect not is_allowed("bo", db => mark(edit db, "mo", :renewed))
  expect not is_allowed("bo", db => explain(edit db, "ned", "ann"))
}

test "only the secretary waives a call, and only before it's been tried" {
  (user_id, status) = (each("ann", "bo", "sue"), Status.all[each(0..5)])
  var before = sample_state()
  mark(edit before, "mo", status)
  expect is_allowed(user_id, before: before, db => waive(edit db, "mo"))
    == (user_id == "sue" and status is :due)
  expect not is_allowed("sue", db => waive(edit db, "mo", predates_offers: true))
}

test "a call is only waived while its member has renewed" {
  var before = sample_state()
  waive(edit before, "mo")
  expect not is_allowed("sue", before: before, db => mark(edit db, "mo", :due))
  expect not is_allowed("sue", db => {
    waive(edit db, "mo")
    db.outcomes.remove("mo")
  })
}

test "undoing a waiver can't pass a limit" {
  (user_id, is_room_used) = (each("ann", "bo", "sue"), each(true, false))
  var before = sample_state()
  waive(edit before, "mo")
  if is_room_used { give(edit before, "pat", "ann") }
  expect is_allowed(user_id, before: before, db => reopen(edit db, "mo"))
    == (user_id != "bo" and not is_room_used)
}

test "nor an offer of welcomes, unless the welcome is older and the offer is blank" {
  welcomes: Limit? = each(none, 0, 1)
  predates_offers = each(true, false)
  var before = sample_state()
  give(edit before, "una", "bo", is_welcome: true)
  waive(edit before, "una", predates_offers)
  offer(edit before, "bo", 2, welcomes)
  expect is_allowed("sue", before: before, db => reopen(edit db, "una"))
    == (welcomes == 1 or (welcomes is none and predates_offers))
}

test "a welcome is only given while no friend could take the call" {
  expect is_allowed("sue", db => give(edit db, "una", "bo", is_welcome: true))
  expect not is_allowed("sue", db => give(edit db, "pat", "bo", is_welcome: true))

  expect not is_allowed("sue", db => give(edit db, "pat", "di", is_welcome: true))

  // Vi's only friend has handed her back, and Wes's has stepped down.
  expect is_allowed("sue", db => give(edit db, "vi", "bo", is_welcome: true))
  expect is_allowed("sue", db => give(edit db, "wes", "bo", is_welcome: true))
}

test "nobody is given more welcomes than they offered, or offers fewer than they hold" {
  expect not is_allowed("sue", db => {
    for id in ["una", "wes"] { give(edit db, id, "bo", is_welcome: true) }
  })

  // An earlier release gave Bo two welcomes, and he hasn't made an offer.
  var before = sample_state()
  offer(edit before, "bo", 3, welcomes: none)
  for id in ["una", "wes"] { give(edit before, id, "bo", is_welcome: true) }
  welcomes: Limit? = each(none, 0, 1, 2)
  var after = copy before, tx = saved_state.fake_tx("bo", Moment.epoch(), 0)
  offer(edit after, "bo", 4, welcomes)
  saved_state.run_rules(before, after, edit tx)
  expect (tx.broken_rule is none) == (welcomes is none or welcomes == 2)
}

test "a call is only given for an undecided member, to someone who is willing" {
  expect not is_allowed("sue", db => give(edit db, "vi", "di"))
  expect not is_allowed("sue", db => give(edit db, "wes", "cy"))
  expect not is_allowed("sue", db => give(edit db, "una", "cy", is_welcome: true))
  expect not is_allowed("sue", db => give(edit db, "una", "di", is_welcome: true))
  expect not is_allowed("sue", db => give(edit db, "vi", "di", is_welcome: true))
  for status in Status.all {
    is_given = is_allowed("sue", db => {
      mark(edit db, "pat", status)
      give(edit db, "pat", "bo")
    })

    expect is_given == (status is :due | :no_answer | :thinking)
  }
}

// Every change queues its own mail before the rules run, so this one has to be asked directly.
test "nobody is given a call without a mail, then or within the hour before" {
  (mailed_id, minutes_ago) = (each("ann", "bo"), each(-1, 0, 59, 61))
  (before, now) = (sample_state(), Moment.epoch() + 24h)
  var after = copy before
  give(edit after, "pat", "bo")
  after.mailed.put(mailed_id, now - 1m * minutes_ago)
  expect rules.new_calls_are_mailed(before, after, now)
    == (mailed_id == "bo" and minutes_ago is 0 | 59)
}

test "a mail is only recorded as it's queued" {
  expect not is_allowed("sue", db => {
    db.mailed.put("bo", Moment.epoch())
    give(edit db, "pat", "bo")
  })
}

test "a finished call stays for as long as its answer does" {
  expect not is_allowed(each("di", "sue"), db => db.calls.remove("rex"))
  expect is_allowed("sue", db => {
    db.calls.remove("rex")
    db.outcomes.remove("rex")
  })
}

test "a reason stays for as long as its answer does" {
  user_id = each("ann", "sue")
  expect not is_allowed(user_id, db => db.reasons.remove("ned"))
  expect is_allowed(user_id, db => {
    db.reasons.remove("ned")
    mark(edit db, "ned", :due)
  })

  // An hour later, it can only be replaced along with its answer.
  is_recorded_again = each(true, false)
  is_replaced = is_allowed(user_id, now: Moment.epoch() + 1h, db => {
    explain(edit db, "ned", "ann")
    if is_recorded_again {
      db.outcomes.put("ned", Outcome { status: :left, recorded: Moment.epoch() + 1h })
    }
  })

  expect is_replaced == is_recorded_again
}

test "only a welcome comes from a stranger" {
  expect is_allowed("sue", db => give(edit db, "una", "bo", is_welcome: true))
  expect not is_allowed("sue", db => give(edit db, "una", "bo"))
  expect not is_allowed("ann", db => db.ticks.remove(("mo", "ann")))
}

test "nobody has more calls than they offered to make" {
  expect not is_allowed("sue", db => give(edit db, "pat", "ann"))
  expect not is_allowed("sue", db => give(edit db, "una", "ann", is_welcome: true))
  expect not is_allowed("ann", db => offer(edit db, "ann", 1))
}

test "nobody offers more welcomes than calls" {
  expect not is_allowed("bo", db => offer(edit db, "bo", 2, welcomes: 3))
  expect not is_allowed("bo", db => offer(edit db, "bo", 0))
}

test "a reason belongs to the caller of a member who left" {
  expect is_allowed("sue", db => explain(edit db, "ned", "ann"))
  expect not is_allowed("sue", db => explain(edit db, "ned", "bo"))
  expect not is_allowed("sue", db => explain(edit db, "mo", "ann"))
  expect not is_allowed("sue", db => mark(edit db, "ned", :renewed))
  expect not is_allowed("sue", db => db.calls.remove("ned"))
}

test "nothing is kept about a member who has been removed" {
  expect not is_allowed("bo", db => db.ticks.put(("zed", "bo"), Tick {}))
  expect not is_allowed("sue", db => give(edit db, "zed", "bo", is_welcome: true))
  expect not is_allowed("sue", db => mark(edit db, "zed", :renewed))

  kept = each("nothing", "a tick", "the outcome")
  is_removed = is_allowed("sue", db => {
    db.members.remove("rex")
    db.calls.remove("rex")
    if kept != "a tick" { db.ticks.remove(("rex", "di")) }
    if kept != "the outcome" { db.outcomes.remove("rex") }
  })

  expect is_removed == (kept == "nothing")
  expect not is_allowed("bo", db => db.hand_backs.put(("zed", "bo"), HandBack {}))
  expect not is_allowed("sue", db => db.members.remove("una"))
  expect is_allowed("sue", db => {
    db.members.remove("una")
    db.hand_backs.remove(("una", "di"))
  })
}
