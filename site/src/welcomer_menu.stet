// Where the secretary picks a member's welcomer by hand.
import icons { Icon }
import widgets/menus { Menu, MenuItem }
import ../../src/assignment { Pair }
import ../../src/plan_lists { Load }
import ../../src/welcome

// It's only drawn if someone other than the planned welcomer has room for a welcome.
pub view WelcomerMenu(
  member_id: Text,
  name: Text,
  handed_back_by: List<Text>,
  loads: List<Load>,
  planned_id: Text? = none,
) {
  live free = loads.filter(load => load.welcome_room > 0 and planned_id != load.id)

  if not @free.is_empty() {
    <Menu aria-label="Choose who welcomes {name}">
      view label() {
        <Icon name={icons.hand_heart}/>
        if planned_id is none { "Choose a welcomer" } else { "Someone else" }
      }
      for load in @free {
        is_unwilling = handed_back_by.has(load.id)
        <MenuItem
          disabled={is_unwilling}
          on.click={await Server.welcome.ask(Pair { member_id, caller_id: load.id })}
        >
          if is_unwilling {
            "{load.name} handed it back"
          } else {
            "{load.name} ({spare_welcomes(load)})"
          }
        </MenuItem>
      }
    </Menu>
  }
}

// A welcome may use up a call that the plan has for someone else, so the secretary is warned.
fn spare_welcomes(load: Load) -> Text {
  welcomes = load.welcome_room - load.planned
  spare = (load.limit else 0) - load.confirmed - load.suggested - load.planned
  if welcomes == 0 { return "in place of a planned welcome" }
  if spare == 0 { "in place of a suggested call" } else { "{min(spare, welcomes)} to spare" }
}
