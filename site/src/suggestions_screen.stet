// Where the secretary confirms who calls whom.
import calls
import icons { Icon }
import locale
import widgets/menus { Menu, MenuItem }
import widgets/toasts
import ../../src/pairing { Candidate, Friend, Load, Pair }
import ./layout { Shell }
import ./parts { DueDate, EmptyState, PersonTag }

view SuggestionsScreen() at "/suggestions" in Shell {
  live board = await Server.pairing.board()
  live waiting = @board.candidates.filter(member => member.suggested is none)
  live pairs =
    @board.candidates.filter_map(member => member.suggested.map(friend => pair_of(member, friend)))
  live decision = calls.deciding_on(@pairs)

  <title>"Suggestions"</title>
  <header>
    <hgroup>
      <h1>"Who should call whom"</h1>
      <p>"Those with the fewest acquaintances come first. Nobody is asked until you confirm."</p>
    </hgroup>
    if @pairs.size > 1 {
      <button
        class="primary"
        on.click={
          count = @pairs.size
          await Server.pairing.confirm(@decision.seen)
          toasts.show("{count} calls confirmed.", kind: :success)
        }
      >
        <Icon name={icons.check_check}/>"Confirm all {@pairs.size}"
      </button>
    }
  </header>
  <div class="with-aside">
    <div class="stack">
      if @pairs.is_empty() {
        <EmptyState title="Nothing to confirm">
          "Suggestions appear here as volunteers tick people and offer calls."
        </EmptyState>
      }
      <ul class="list suggestions" tabindex="-1">
        for member in @board.candidates {
          if member.suggested is some(caller) { <SuggestionRow member={member} caller={caller}/> }
        }
      </ul>
      if not @waiting.is_empty() { <WaitingList waiting={@waiting}/> }
    </div>
    <LoadCard loads={@board.loads}/>
  </div>
}

fn pair_of(member: Candidate, friend: Friend) -> Pair {
  Pair { member_id: member.id, caller_id: friend.id }
}

view SuggestionRow(member: Candidate, caller: Friend) {
  live others = member.friends.filter(friend => friend.id != caller.id)
  live decision = calls.deciding_on(pair_of(member, caller))

  <li>
    <div class="who">
      <a href="/members/{member.id}">{member.name}</a>
      <DueDate due={member.due}/>
    </div>
    <Icon name={icons.arrow_right} class="muted wide-only"/>
    <PersonTag
      name={caller.name}
      note={
        if @others.is_empty() {
          "Nobody else knows them"
        } else {
          "One of {member.friends.size} who know them"
        }
      }
    />
    <div class="actions">
      <button
        aria-label="Confirm {caller.name} for {member.name}"
        on.click={await Server.pairing.confirm_one(@decision.seen)}
      >
        "Confirm"
      </button>
      <Menu
        class="ghost icon"
        aria-label="Another friend for {member.name}"
        data-tip="Choose another friend"
        disabled={@others.is_empty()}
      >
        view label() { <Icon name={icons.arrow_left_right}/> }
        for friend in @others {
          <MenuItem
            disabled={obstacle(friend) is not none}
            on.click={await Server.pairing.choose(pair_of(member, friend))}
          >
            {obstacle(friend) else "Confirm {friend.name} instead"}
          </MenuItem>
        }
      </Menu>
    </div>
  </li>
}

// Says why this friend can't be given the call, or returns none if they can.
fn obstacle(friend: Friend) -> Text? {
  if not friend.will_call { return "{friend.name} handed it back" }
  if not friend.has_offered { return "{friend.name} hasn't offered any calls" }
  if friend.room == 0 { "{friend.name} is full" } else { none }
}

view WaitingList(waiting: List<Candidate>) {
  <section class="stack">
    <hgroup>
      <h2>"No friend is free"</h2>
      <p class="muted">
        "Ask a friend to offer another call, or open the member and ring them yourself."
      </p>
    </hgroup>
    <ul class="list waiting">
      for member in waiting {
        reasons =
          member.friends.map(friend => obstacle(friend) else "{friend.name} is needed for others")
        <li>
          <div class="who">
            <a href="/members/{member.id}">{member.name}</a>
            <DueDate due={member.due}/>
          </div>
          <p class="muted">"{locale.list(reasons)}."</p>
        </li>
      }
    </ul>
  </section>
}

view LoadCard(loads: List<Load>) {
  <aside class="card stack">
    <h2>"Everyone's share"</h2>
    for load in loads {
      <div class="load">
        <strong>{load.name}</strong>
        if load.limit is some(limit) {
          <small>"{load.confirmed} + {load.suggested} of {limit}"</small>
          <div class="bar" aria-hidden="true">
            <span class="solid" style.flex-grow="{load.confirmed}"></span>
            <span class="striped" style.flex-grow="{load.suggested}"></span>
            <span style.flex-grow="{limit - load.confirmed - load.suggested}"></span>
          </div>
        } else {
          <small>"Hasn't said yet"</small>
        }
      </div>
    }
    <p class="legend">
      <span class="key solid"></span>"Confirmed"<span class="key striped"></span>"Suggested"
    </p>
  </aside>
}
