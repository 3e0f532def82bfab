// The secretary's list of volunteers, and the form that invites another.
import icons { Icon }
import widgets/dialog
import widgets/menus { Menu, MenuItem }
import widgets/toasts
import ../../src/people { Effort, Person, Withdrawn }
import ../../src/roles { Role }
import ./layout { Field, Shell }
import ./parts { PersonTag, Report }

// The invitations that ended with a secretary. This outlasts the screen, so that only closing the
// message loses it.
var withdrawn: List<Withdrawn> = []

view VolunteersScreen() at "/volunteers" in Shell {
  live everyone = await Server.people.list()
  var is_inviting = false

  <title>"Volunteers"</title>
  <header>
    <hgroup>
      <h1>"Volunteers"</h1>
      <p>"The more people you ask, the fewer members will be left without a friend."</p>
    </hgroup>
    <button class="primary" on.click={@is_inviting = true}>
      <Icon name={icons.user_plus}/>"Invite a volunteer"
    </button>
  </header>
  <ul class="list volunteers">
    for person in @everyone { <VolunteerRow person={person}/> }
  </ul>
  if @is_inviting { <InviteDialog on.close={@is_inviting = false}/> }
  if not @withdrawn.is_empty() { <WithdrawnDialog everyone={@everyone}/> }
}

view VolunteerRow(person: Person) {
  <li tabindex="-1">
    <PersonTag name={person.name} note={person.email}/>
    if person.role is :secretary { <span class="badge primary">"Secretary"</span> }
    if person.is_invited { <span class="badge warning">"Invited"</span> }
    if person.is_disabled { <span class="badge">"Stepped down"</span> }
    <EffortBar effort={person.effort}/>
    <ManageMenu person={person}/>
  </li>
}

fn offer_in_words(effort: Effort) -> Text {
  limit = effort.limit else return "no offer yet"
  welcomes = effort.welcome_limit else return "offered {limit}, no word on welcomes"
  "offered {limit}, up to {welcomes.with_noun("welcome", "welcomes")}"
}

view EffortBar(effort: Effort) {
  <div class="load">
    <small>"Knows {effort.tick_count}, {offer_in_words(effort)}"</small>
    if effort.call_count > 0 {
      <small>"{effort.finished_count} of {effort.call_count} finished"</small>
      <div class="bar" aria-hidden="true">
        <span class="solid" style.flex-grow="{effort.finished_count}"></span>
        <span style.flex-grow="{effort.call_count - effort.finished_count}"></span>
      </div>
    }
  </div>
}

view ManageMenu(person: Person) {
  fn set_role(role: Role) {
    ended = await Server.people.set_role(person.id, role)
    @withdrawn += ended
  }

  fn set_disabled(is_disabled: Bool) {
    ended = await Server.people.set_disabled(person.id, is_disabled)
    @withdrawn += ended
  }

  action promote() {
    skip if running

    detail = "They will be able to read every reason for leaving, and to demote you."
    if await dialog.confirm("Make {person.name} a secretary?", detail, accept: "Make secretary") {
      await set_role(:secretary)
    }
  }

  action step_down() {
    skip if running

    detail =
      "They won't be able to sign in or be suggested. Their calls stay until you take them back."
    if await dialog.confirm("Has {person.name} stepped down?", detail, accept: "Sign them out") {
      await set_disabled(true)
    }
  }

  <Menu class="ghost icon" aria-label="Manage {person.name}" disabled={not person.may_change}>
    view label() { <Icon name={icons.ellipsis}/> }
    if person.role is :secretary {
      <MenuItem on.click={await set_role(:volunteer)}>"Make a volunteer"</MenuItem>
    } else {
      <MenuItem on.click={promote()}>"Make a secretary"</MenuItem>
    }
    if person.is_invited {
      <MenuItem on.click={await Server.people.withdraw(person.id)}>
        "Withdraw the invitation"
      </MenuItem>
    } else if person.is_disabled {
      <MenuItem on.click={await set_disabled(false)}>"Bring back"</MenuItem>
    } else {
      <MenuItem on.click={step_down()}>"Mark as stepped down"</MenuItem>
    }
  </Menu>
}

view WithdrawnDialog(everyone: [Person]) {
  var inviting: Withdrawn? = none

  <Report
    title="Withdrew {@withdrawn.size.with_noun("invitation", "invitations")}"
    on.close={@withdrawn = []}
  >
    <p>"The secretary you removed sent these, or may have, so their links no longer work."</p>
    <ul class="list">
      for i, invitee in @withdrawn key i {
        <li>
          <PersonTag name={invitee.name} note={invitee.email}/>
          if everyone.any(person => person.email == invitee.email) {
            <span class="badge">"Invited again"</span>
          } else {
            <button
              class="small"
              aria-label="Invite {invitee.name} again"
              on.click={@inviting = invitee}
            >
              "Invite again"
            </button>
          }
        </li>
      }
    </ul>
  </Report>
  if @inviting is some(inviting) {
    <InviteDialog name={inviting.name} email={inviting.email} on.close={@inviting = none}/>
  }
}

view InviteDialog(name: Str = "", email: Str = "", on.close) {
  <dialog.AlertDialog aria-label="New volunteer" on.close={on.close()}>
    // allow(unchecked-edit): these suggest an invitation that's no longer saved.
    <form
      on.submit={
        await Server.people.invite(form)
        toasts.show("The invitation is on its way.", kind: :success)
        on.close()
      }
    >
      <h2>"New volunteer"</h2>
      <Field label="Their name" name="name" value={name} required autocomplete="off"/>
      <Field
        label="Their email"
        hint="We'll send a link to choose a password. Invite them again if it gets lost."
        name="email"
        value={email}
        type="email"
        required
        autocomplete="off"
      />
      <div>
        <label>
          "Their role"
          <select name="role" value="volunteer">
            <option value="volunteer">"Volunteer"</option>
            <option value="secretary">"Secretary"</option>
          </select>
        </label>
        <small class="muted">
          "A secretary can read every reason for leaving, and can demote you."
        </small>
      </div>
      <footer>
        <button type="button" on.click={on.close()}>"Cancel"</button>
        <button class="primary">"Send invitation"</button>
      </footer>
    </form>
  </dialog.AlertDialog>
}
