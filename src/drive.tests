// Plays random drives on the real server and on a plain model of NOTES.md. The proofs say what no
// change may do. This checks that each one is accepted when it should be, and saves what was asked.
import calls { Edit, Seen }
import random
import server/scenarios { Checkpoint, TestClient, checkpoint, kill, start, wait }
import ../share/answers { Limit, Offer, Status }
import ./assignment { Pair }
import ./calling
import ./club { crew, small_club }
import ./main { play }
import ./next_drive
import ./overview
import ./pairing
import ./people
import ./roster
import ./steps { add_member, lost_job, offer, pair, planned_pairs, standing, suggested_pairs }
import ./ticks
import ./users { id_of, mail_count, signed_in }
import ./welcome

type Person = ann | bo | sue

type Action =
  | tick
  | untick
  | offer_again
  | offer(limit: Limit, welcomes: Limit)
  | choose(Person)
  | welcome(Person)
  | confirm(List<Pair>)
  | give_welcomes(List<Pair>)
  | record(Status)
  | mark_paid
  | release
  | undo_and_release
  | remove
  | set_disabled(Person, Bool)
  | next_drive

// Some actions ignore the member.
data Step { by: Person, member_id: Text, action: Action }

// ## The model

data Entry {
  ticks: Map<Person, Bool> = Map(),  // false after a hand-back
  wont_welcome: Set<Person> = Set(),
  caller: Person? = none,
  is_welcome: Bool = false,
  status: Status = :due,
  has_paid: Bool = false,  // before their caller rang
}

fn Entry.is_open(self) -> Bool { @status is :due | :no_answer | :thinking }

// Something that bears on a volunteer's mail. News is a call that ends, or an answer to one.
type Event = mailed(minute: Int) | news

data Model {
  ids: List<Text>,
  members: Map<Text, Entry>,
  limits: List<Int>,
  welcome_limits: List<Int>,
  stepped_down: Set<Person> = Set(),
  minute: Int = 0,
  events: List<(Person, Event)> = [],
}

fn Model.call_count(self, person: Person) -> Int {
  @members.count((_, entry) => entry.caller == person and not entry.has_paid)
}

fn Model.welcome_count(self, person: Person) -> Int {
  @members.count((_, entry) => entry.caller == person and entry.is_welcome and not entry.has_paid)
}

fn Model.known_by(self, entry: Entry) -> Int {
  entry.ticks.count((person, _) => not @stepped_down.has(person))
}

fn Model.can_take(self, person: Person, entry: Entry) -> Bool {
  entry.is_open()
    and entry.caller is none
    and not @stepped_down.has(person)
    and @call_count(person) < @limits[Int(person)]
}

fn Model.can_welcome(self, person: Person, entry: Entry) -> Bool {
  @can_take(person, entry)
    and not entry.ticks.any((friend, will_call) => will_call and @can_take(friend, entry))
    and entry.ticks.get(person) != false
    and not entry.wont_welcome.has(person)
    and @welcome_count(person) < @welcome_limits[Int(person)]
}

// Whether the caller would be within both offers if this call counted again.
fn Model.would_fit(self, entry: Entry) -> Bool {
  caller = entry.caller else return true
  @call_count(caller) + 1 <= @limits[Int(caller)]
    and (not entry.is_welcome or @welcome_count(caller) + 1 <= @welcome_limits[Int(caller)])
}

fn Model.allows(self, step: Step) -> Bool {
  (entry, is_sue) = (@members[step.member_id], step.by is :sue)
  is_caller = entry.caller == step.by
  if @stepped_down.has(step.by) { return false }
  match step.action {
    :tick | :offer_again => true
    :untick => not is_caller or entry.is_welcome
    :offer(limit, welcomes) =>
      limit >= @call_count(step.by) and @welcome_count(step.by) <= welcomes <= limit
    :choose(friend) => is_sue and @can_take(friend, entry) and entry.ticks.get(friend) == true
    :welcome(stranger) => is_sue and @can_welcome(stranger, entry)
    :record(_) => (is_sue or is_caller) and (not entry.has_paid or @would_fit(entry))
    :mark_paid => is_sue and entry.status is :due
    :undo_and_release => (is_sue or is_caller) and entry.has_paid
    :release => (is_sue or is_caller) and entry.is_open()
    :set_disabled(other, _) => is_sue and other != :sue
    :confirm(_) | :give_welcomes(_) | :remove | :next_drive => is_sue
  }
}

fn Model.give(edit self, member_id: Text, caller: Person, is_welcome: Bool = false) {
  @members[member_id] = Entry { ..@members[member_id], caller, is_welcome }
  latest = @events.last_where(((person, _)) => person == caller)
  if latest is some((_, :mailed(minute))) and @minute - minute < 60 { return }
  @events.push((caller, :mailed(@minute)))
}

fn Model.add_news(edit self, member_id: Text) {
  if @members[member_id].caller is some(caller) { @events.push((caller, :news)) }
}

fn Model.apply(edit self, step: Step) {
  Step { by, member_id, action } = step
  if action is :record(_) | :mark_paid | :release | :undo_and_release | :remove {
    @add_news(member_id)
  }

  match action {
    :tick => @members[member_id].ticks[by] = true
    :untick => {
      edit entry = @members[member_id]
      if entry.ticks.swap_remove(by) == false { entry.wont_welcome.add(by) }
    }
    :offer_again => {
      edit entry = @members[member_id]
      if entry.ticks.has(by) { entry.ticks[by] = true }
      entry.wont_welcome.swap_remove(by)
    }
    :offer(limit, welcomes) => {
      @limits[Int(by)] = limit
      @welcome_limits[Int(by)] = welcomes
    }
    :choose(friend) => @give(member_id, friend)
    :welcome(stranger) => @give(member_id, stranger, is_welcome: true)
    :confirm(pairs) | :give_welcomes(pairs) => for given in pairs {
      caller = Person.all[@ids.find(given.caller_id) else panic("not in the club")]
      (entry, is_welcome) = (copy @members[given.member_id], action is :give_welcomes(_))
      expect if is_welcome {
        @can_welcome(caller, entry) and @known_by(entry) == 0
      } else {
        @can_take(caller, entry)
      }

      @give(given.member_id, caller, is_welcome)
    }
    :record(status) => @members[member_id] = Entry {
      ..@members[member_id],
      status,
      has_paid: false,
    }
    :mark_paid => {
      edit entry = @members[member_id]
      entry.status = :renewed
      entry.has_paid = entry.caller is not none
    }
    :release | :undo_and_release => {
      edit entry = @members[member_id]
      if entry.has_paid { entry.status = :due }
      entry.has_paid = false
      if entry.caller == by and entry.ticks.has(by) { entry.ticks[by] = false }
      if entry.caller == by and entry.is_welcome { entry.wont_welcome.add(by) }
      entry.caller = none
    }
    :remove => @members.retain((id, _) => id != member_id)
    :set_disabled(other, true) => @stepped_down.add(other)
    :set_disabled(other, false) => @stepped_down.swap_remove(other)
    :next_drive => {
      for id in @members.keys() {
        if not @members[id].is_open() { @add_news(id) }
      }

      @members.retain((_, entry) => entry.status != :left)
      for id in @members.keys() {
        if @members[id].status is :renewed {
          @members[id] = Entry { ..@members[id], caller: none, status: :due, has_paid: false }
        }
      }
    }
  }
}

// A member's own caller acts more often than chance would have it, and so does the secretary.
fn random_step(
  edit rng: random.Rng,
  model: Model,
  suggested: List<Pair>,
  planned: List<Pair>,
) -> Step {
  member_id = model.members.keys()[rng.below(model.members.size)]
  (anyone, other) = (Person.all[rng.below(3)], Person.all[rng.below(3)])
  (usual, action): (Person, Action) = match rng.below(27) {
    0..=1 => (anyone, :tick)
    2..=3 => (anyone, :untick)
    4..=5 => (anyone, :offer(rng.below(4), rng.below(3)))
    6..=8 => (:sue, :choose(other))
    9..=10 => (:sue, :welcome(other))
    11 => (:sue, :confirm(suggested))
    12..=14 => (model.members[member_id].caller else :sue, :record(Status.all[rng.below(5)]))
    15..=16 => (model.members[member_id].caller else :sue, :release)
    17..=18 => (:sue, :set_disabled(other, rng.below(3) == 0))
    19 => (anyone, :offer_again)
    20 => (:sue, :give_welcomes(planned))
    21..=23 => (:sue, :mark_paid)
    24 => (model.members[member_id].caller else :sue, :record(:due))
    25 => (model.members[member_id].caller else :sue, :undo_and_release)
    else => (:sue, :next_drive)
  }

  Step { by: if rng.below(3) == 0 { anyone } else { usual }, member_id, action }
}

// ## The server

fn is_accepted(clients: [TestClient], ids: [Text], step: Step) -> Bool {
  (client, sue, id) = (clients[Int(step.by)], clients[Int(Person.sue)], step.member_id)
  seen = standing(sue, id)
  reply = match step.action {
    :tick => client.post_call(Server.ticks.set_known(id, true))
    :untick => client.post_call(Server.ticks.set_known(id, false))
    :offer_again => client.post_call(Server.ticks.offer_again(id))
    :offer(limit, welcome_limit) => {
      effort = sue.send(Server.people.list())
          .first_where(person => person.id == ids[Int(step.by)])?.effort
        else panic("not in the club")
      saved = Offer {
        limit: effort.limit.map(n => Limit(n)),
        welcome_limit: effort.welcome_limit.map(n => Limit(n)),
      }

      client.post_call(Server.ticks.set_offer(Edit.of(saved, Offer { limit, welcome_limit })))
    }
    :choose(friend) => client.post_call(Server.pairing.choose(pair(id, ids[Int(friend)])))
    :welcome(stranger) => client.post_call(Server.welcome.ask(pair(id, ids[Int(stranger)])))
    :confirm(pairs) => client.post_call(Server.pairing.confirm(Seen.of(pairs)))
    :give_welcomes(pairs) => client.post_call(Server.welcome.give(Seen.of(pairs)))
    :record(:left) => client.post_call(Server.calling.record_leaving(seen, lost_job))
    :record(status) => client.post_call(Server.calling.record(seen, status))
    :mark_paid => client.post_call(Server.calling.mark_paid(seen))
    :release => client.post_call(Server.calling.release(seen))
    :undo_and_release => client.post_call(Server.calling.undo_and_release(seen))
    :remove => client.post_call(Server.roster.remove(seen))
    :set_disabled(other, is_disabled) =>
      client.post_call(Server.people.set_disabled(ids[Int(other)], is_disabled))
    :next_drive =>
      client.post_call(Server.next_drive.start(Seen.of(sue.send(Server.next_drive.finished()))))
  }

  expect reply.status() < 500
  reply.status() == 200
}

fn check_secretary(sue: TestClient, model: Model) {
  expect sue.send(Server.roster.list()).map(row => (row.id, row.known_by, row.status))
    == model.members.map((id, entry) => (id, model.known_by(entry), entry.status))

  unknown = model.members.filter((_, entry) => entry.is_open() and model.known_by(entry) == 0)
  expect Set.of(sue.send(Server.welcome.list()).strangers.map(member => member.id))
    == Set.of(unknown.keys())

  uncalled = model.members.filter((_, entry) => entry.is_open() and entry.caller is none).keys()
  known = uncalled.filter(id => not unknown.has(id))
  expect Set.of(sue.send(Server.pairing.board()).candidates.map(member => member.id))
    == Set.of(known)

  expect sue.send(Server.overview.get()).tallies.map(tally => tally.count) == [
    model.members.count((_, entry) => entry.status is :renewed),
    model.members.count((_, entry) => entry.status is :left),
    model.members.count((_, entry) => entry.is_open() and entry.caller is not none),
    known.size,
    uncalled.size - known.size,
  ]
}

fn check_volunteer(client: TestClient, person: Person, model: Model) {
  sheets = client.send(Server.calling.mine()).sheets
  calls_held = model.members.filter((_, entry) => entry.caller == person)
  expect sheets
      .map(sheet => (sheet.standing.member_id, sheet.is_welcome, sheet.reason == lost_job))
      .sorted()
    == calls_held.map((id, entry) => (id, entry.is_welcome, entry.status is :left))

  expect sheets.all(sheet => sheet.is_waived == model.members[sheet.standing.member_id].has_paid)

  offered = client.send(Server.ticks.list())
  expect offered.call_count == model.call_count(person)
  expect offered.welcome_count == model.welcome_count(person)
  undecided = model.members.filter((_, entry) => entry.is_open())
  expect (offered.offer.limit else 0) == model.limits[Int(person)]
  expect (offered.offer.welcome_limit else 0) == model.welcome_limits[Int(person)]
  expect offered.rows
      .map(row => (row.face.id, row.is_ticked, row.is_handed_back, row.is_known))
      .sorted()
    == undecided.map(
      (id, entry) => (
        id,
        entry.ticks.has(person),
        if entry.ticks.get(person) is some(will_call) {
          not will_call
        } else {
          entry.wont_welcome.has(person)
        },
        model.known_by(entry) > 0,
      )
    )
}

fn ticked_by(friends: [Person]) -> Entry {
  Entry { ticks: Map.of(friends, friend => (friend, true)) }
}

test "the server agrees with a plain model of the drive" (seed: u32) with scenarios {
  set_time_limit(5m)
  play(() => {
    club = small_club()
    offer(club.ann, 2, welcomes: 1)
    offer(club.bo, 1, welcomes: 1)
    var clients = [copy club.ann, copy club.bo, copy club.sue]
    entries = [
      (club.una, ticked_by([])),
      (club.quin, ticked_by([:ann, :bo])),
      (club.mo, ticked_by([:ann, :bo])),
      (club.pat, ticked_by([:bo])),
      (club.ned, ticked_by([:ann])),
    ]

    var rng = random.new(seed)
    var model = Model {
      ids: [club.ann_id, club.bo_id, id_of(club.sue, "sue")],
      members: Map.of(entries, entry => entry),
      limits: [2, 1, 0],
      welcome_limits: [1, 1, 0],
    }

    for _ in 0..75 {
      if model.members.is_empty() { break }
      step = random_step(edit rng, model, suggested_pairs(club.sue), planned_pairs(club.sue))
      is_allowed = model.allows(step)
      expect (step, is_accepted(clients, model.ids, step)) == (step, is_allowed)
      if is_allowed { model.apply(step) }

      // Stepping down ends a session for good.
      if is_allowed and step.action is :set_disabled(returned, false) {
        clients[Int(returned)] = signed_in(returned.name)
      }

      check_secretary(club.sue, model)
      for person in Person.all {
        if not model.stepped_down.has(person) {
          check_volunteer(clients[Int(person)], person, model)
        }
      }
    }
  })
}

// ## Mail

// These are only the steps that give calls or bring news, so that those often follow each other.
fn random_call_step(edit rng: random.Rng, model: Model) -> Step {
  member_id = model.members.keys()[rng.below(model.members.size)]
  (entry, volunteer) = (model.members[member_id], Person.all[rng.below(2)])
  by = if rng.below(2) == 0 { entry.caller else :sue } else { :sue }
  if entry.caller is none and entry.is_open() and rng.below(8) > 0 {
    action: Action = if entry.ticks.is_empty() { :welcome(volunteer) } else { :choose(volunteer) }
    return Step { by, member_id, action }
  }

  Step {
    by,
    member_id,
    action: match rng.below(12) {
      0..=2 => :record(Status.all[rng.below(5)])
      3..=4 => :record(:due)
      5..=6 => :mark_paid
      7..=8 => :release
      9 => :undo_and_release
      10 => :remove
      else => :next_drive
    },
  }
}

fn check_mail(since: Checkpoint, model: Model) {
  expect Person.all.map(person => mail_count(since, person.name)) == Person.all.map(
    person => model.events.count(((to, event)) => to == person and event != :news)
  )
}

test "the server sends just the mail about calls that the model does" (seed: u32) with scenarios {
  set_time_limit(5m)
  play(() => {
    // Ann and Bo both know the first eight members, and nobody knows the other four.
    club = crew()
    ids = List.filled_by(12, n => add_member(club.sue, "Member {n}", "2027-03-10"))
    clients = [copy club.ann, copy club.bo, copy club.sue]
    for volunteer in clients[..2] { offer(volunteer, 12, ids[..8], welcomes: 4) }
    var model = Model {
      ids: [club.ann_id, club.bo_id, id_of(club.sue, "sue")],
      members: Map.of(ids, id => (id, ticked_by(if ids[..8].has(id) { [:ann, :bo] } else { [] }))),
      limits: [12, 12, 0],
      welcome_limits: [4, 4, 0],
    }

    var rng = random.new(seed)
    since = checkpoint()
    for _ in 0..50 {
      if model.members.is_empty() { break }
      step = random_call_step(edit rng, model)
      is_allowed = model.allows(step)
      expect (step, is_accepted(clients, model.ids, step)) == (step, is_allowed)
      if is_allowed { model.apply(step) }
      wait(2s)
      check_mail(since, model)

      // No sum of these pauses comes near enough to an hour for the seconds to matter.
      minutes = [0, 0, 0, 7, 14, 56][rng.below(6)]
      wait(1m * minutes)
      model.minute += minutes
      if rng.below(25) == 0 {
        kill()
        start([])
      }
    }
  })
}
