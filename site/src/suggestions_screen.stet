// Where the secretary confirms who calls whom.
import icons { Icon }
import locale
import widgets/menus { Menu, MenuItem }
import ../../src/assignment { Pair }
import ../../src/pairing { Candidate, Friend }
import ../../src/plan_lists { Load }
import ./layout { Shell }
import ./list_presses { AllButton, RowButton, list_presses }
import ./parts { DueDate, EmptyState, PersonTag }
import ./welcomer_menu { WelcomerMenu }

view SuggestionsScreen() at "/suggestions" in Shell {
  live board = await Server.pairing.board()
  live waiting = @board.candidates.filter(member => member.suggested is none)
  live presses = list_presses(:suggestions, () => @board.candidates.filter_map(suggested_pair))

  <title>"Suggestions"</title>
  <header>
    <hgroup>
      <h1>"Who should call whom"</h1>
      <p>"Those with the fewest acquaintances come first. Nobody is asked until you confirm."</p>
    </hgroup>
    <AllButton presses={@presses}/>
  </header>
  <div class="with-aside">
    <div class="stack">
      if @presses.count == 0 {
        <EmptyState title="Nothing to confirm">
          "Suggestions appear here as volunteers tick people and offer calls."
        </EmptyState>
      }
      <ul class="list suggestions" tabindex="-1">
        for member in @board.candidates {
          if member.suggested is some(caller) {
            <SuggestionRow
              key={@presses.key_of(member.id)}
              member={member}
              caller={caller}
              presses={@presses}
            />
          }
        }
      </ul>
      if not @waiting.is_empty() { <WaitingList waiting={@waiting} loads={@board.loads}/> }
    </div>
    <LoadCard loads={@board.loads}/>
  </div>
}

fn pair_of(member: Candidate, friend: Friend) -> Pair {
  Pair { member_id: member.id, caller_id: friend.id }
}

fn suggested_pair(member: Candidate) -> Pair? { pair_of(member, try member.suggested) }

view SuggestionRow(member: Candidate, caller: Friend, presses: list_presses) {
  live others = member.friends.filter(friend => friend.id != caller.id)

  <li>
    <div class="who">
      <a href="/members/{member.id}">{member.name}</a>
      <DueDate due={member.due}/>
    </div>
    <Icon name={icons.arrow_right} class="muted wide-only"/>
    <PersonTag
      name={caller.name}
      note={
        if @others.is_empty() {
          "Nobody else knows them"
        } else {
          "One of {member.friends.size} who know them"
        }
      }
    />
    <div class="actions">
      <RowButton
        presses={presses}
        pair={pair_of(member, caller)}
        label="Confirm {caller.name} for {member.name}"
      />
      <Menu
        class="ghost icon"
        aria-label="Another friend for {member.name}"
        data-tip="Choose another friend"
        disabled={@others.is_empty()}
      >
        view label() { <Icon name={icons.arrow_left_right}/> }
        for friend in @others {
          <FriendItem member={member} friend={friend}>"Confirm {friend.name} instead"</FriendItem>
        }
      </Menu>
    </div>
  </li>
}

view FriendItem(member: Candidate, friend: Friend, children: view()) {
  <MenuItem
    disabled={obstacle(friend) is not none}
    on.click={await Server.pairing.choose(pair_of(member, friend))}
  >
    if obstacle(friend) is some(why) { "{friend.name} {why.of_one}" } else { children() }
  </MenuItem>
}

// Why a friend isn't suggested for a member who is waiting.
table Why     | of_one: Str                | of_several: Str {
  kept        | "is kept for a welcome"    | "are kept for welcomes"
  needed      | "is needed for others"     | "are needed for others"
  full        | "is full"                  | "are full"
  no_offer    | "hasn't offered any calls" | "haven't offered any calls"
  handed_back | "handed it back"           | "handed it back"
}

// Says why this friend can't be given the call, even by hand, or returns none if they can.
fn obstacle(friend: Friend) -> Why? {
  if not friend.will_call { return :handed_back }
  if not friend.has_offered { return :no_offer }
  if friend.room == 0 { :full } else { none }
}

// There's a sentence for each reason, which names all the friends that it's true of.
fn why_waiting(member: Candidate, kept_ids: Set<Text>) -> Text {
  reasons = member.friends.map(friend => {
    (friend.name, obstacle(friend) else if kept_ids.has(friend.id) { Why.kept } else { Why.needed })
  })

  sentences = Why.all.filter_map(why => {
    names = reasons.filter(((_, reason)) => reason == why).map(((name, _)) => name)
    if names.is_empty() { return none }
    "{locale.list(names)} {if names.size == 1 { why.of_one } else { why.of_several }}."
  })

  sentences.join(" ")
}

view WaitingList(waiting: List<Candidate>, loads: List<Load>) {
  live kept_ids = Set.of(loads.filter(load => load.planned > 0).map(load => load.id))

  <section class="stack">
    <hgroup>
      <h2>"No friend is free"</h2>
      <p class="muted">
        "Ask a friend to offer another call, or open the member and ring them yourself. "
        "If no friend can call at all, you may choose a welcomer who has room."
      </p>
    </hgroup>
    <ul class="list waiting" tabindex="-1">
      for member in waiting {
        <li>
          <div class="who">
            <a href="/members/{member.id}">{member.name}</a>
            <DueDate due={member.due}/>
          </div>
          <p class="muted">{why_waiting(member, @kept_ids)}</p>
          if member.friends.any(friend => obstacle(friend) is none) {
            <Menu aria-label="Choose a friend for {member.name}">
              view label() { <Icon name={icons.handshake}/>"Choose a friend" }
              for friend in member.friends {
                <FriendItem member={member} friend={friend}>
                  "Confirm {friend.name} anyway"
                </FriendItem>
              }
            </Menu>
          } else {
            <WelcomerMenu
              member_id={member.id}
              name={member.name}
              handed_back_by={member.handed_back_by}
              loads={loads}
            />
          }
        </li>
      }
    </ul>
  </section>
}

fn share_in_words(load: Load, limit: Int) -> Text {
  counts = locale.list([
    load.confirmed.with_noun("confirmed call", "confirmed calls"),
    load.suggested.with_noun("suggestion", "suggestions"),
    load.planned.with_noun("planned welcome", "planned welcomes"),
  ])

  "Offered {limit}. Has {counts}."
}

view LoadCard(loads: List<Load>) {
  <aside class="card stack">
    <h2>"Everyone's share"</h2>
    for load in loads {
      <div class="load">
        <strong>{load.name}</strong>
        if load.limit is some(limit) {
          <small>{share_in_words(load, limit)}</small>
          <div class="bar" aria-hidden="true">
            <span class="solid" style.flex-grow="{load.confirmed}"></span>
            <span class="striped" style.flex-grow="{load.suggested}"></span>
            <span class="planned" style.flex-grow="{load.planned}"></span>
            <span style.flex-grow="{limit - load.confirmed - load.suggested - load.planned}"></span>
          </div>
        } else {
          <small>"Hasn't said yet"</small>
        }
      </div>
    }
    <p class="legend">
      <span><span class="key solid"></span>"Confirmed"</span>
      <span><span class="key striped"></span>"Suggested"</span>
      <span><span class="key planned"></span>"Planned welcome"</span>
    </p>
  </aside>
}
