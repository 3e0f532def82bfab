// The members whom nobody knows, where the secretary picks someone to welcome each.
import icons { Icon }
import locale
import widgets/menus { Menu, MenuItem }
import ../../src/pairing { Load, Pair }
import ../../src/welcome { Stranger }
import ./layout { Shell }
import ./parts { DueDate, EmptyState, PersonTag, StatusBadge }

view WelcomeScreen() at "/welcome" in Shell {
  live list = await Server.welcome.list()

  <title>"Welcome list"</title>
  <header>
    <hgroup>
      <h1>"Nobody knows them yet"</h1>
      <p>"These members could slip away unnoticed. Ask someone to ring and say hello."</p>
    </hgroup>
  </header>
  if @list.strangers.is_empty() {
    <EmptyState title="No strangers here">
      "Someone knows every member who has yet to decide."
    </EmptyState>
  } else if not @list.unheard.is_empty() {
    <p class="alert">
      "This list may still shrink. We haven't heard from {locale.list(@list.unheard)}."
    </p>
  }
  <ul class="cards">
    for member in @list.strangers {
      <StrangerCard member={member} free={@list.loads.filter(load => load.welcome_room > 0)}/>
    }
  </ul>
}

view StrangerCard(member: Stranger, free: List<Load>) {
  <li class="card stranger" class.alone={member.caller is none} tabindex="-1">
    <div class="who">
      <a href="/members/{member.id}">{member.name}</a>
      <DueDate due={member.due}/>
    </div>
    <p class="muted">{member.hint}</p>
    if member.caller is some(caller) {
      <div class="row spread">
        <PersonTag name={caller} note="has the call"/>
        <StatusBadge status={member.status}/>
      </div>
    } else if free.is_empty() {
      <small class="muted">"No volunteer has room for another welcome."</small>
    } else {
      <Menu aria-label="Choose who welcomes {member.name}">
        view label() { <Icon name={icons.hand_heart}/>"Choose a welcomer" }
        for load in free {
          is_unwilling = member.handed_back_by.has(load.id)
          <MenuItem
            disabled={is_unwilling}
            on.click={await Server.welcome.ask(Pair { member_id: member.id, caller_id: load.id })}
          >
            if is_unwilling {
              "{load.name} handed it back"
            } else {
              "{load.name} ({spare_calls(load)})"
            }
          </MenuItem>
        }
      </Menu>
    }
  </li>
}

// A welcome may use up a call that's been suggested for a friend, so the secretary is warned.
fn spare_calls(load: Load) -> Text {
  spare = (load.limit else 0) - load.confirmed - load.suggested - load.planned
  if spare > 0 { "{spare} to spare" } else { "in place of a suggested call" }
}
