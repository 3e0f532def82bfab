// The members whom nobody knows, where the secretary gives out their welcomes.
import locale
import ../../src/assignment { Pair }
import ../../src/plan_lists { Load }
import ../../src/welcome { Stranger }
import ./layout { Shell }
import ./list_presses { AllButton, RowButton, list_presses }
import ./parts { DueDate, EmptyState, PersonTag, StatusBadge }
import ./welcomer_menu { WelcomerMenu }

view WelcomeScreen() at "/welcome" in Shell {
  live list = await Server.welcome.list()
  live lacking =
    @list.strangers.filter(member => member.caller is none and member.planned_id is none)
  live called = @list.strangers.filter(member => member.caller is not none)
  live presses = list_presses(:welcomes, () => @list.strangers.filter_map(planned_pair))

  <title>"Welcome list"</title>
  <header>
    <hgroup>
      <h1>"Nobody knows them yet"</h1>
      <p>"These members could slip away unnoticed. Ask someone to ring and say hello."</p>
    </hgroup>
    <AllButton presses={@presses}/>
  </header>
  if @list.strangers.is_empty() {
    <EmptyState title="No strangers here">
      "Someone knows every member who has yet to decide."
    </EmptyState>
  } else if not @list.unheard.is_empty() {
    <p class="alert">
      "This list may still shrink. We haven't heard from {locale.list(@list.unheard)}."
    </p>
  }
  <Group title="Ready to give" count={@presses.count}>
    for member in @list.strangers {
      if @list.loads.first_where(load => member.planned_id == load.id) is some(welcomer) {
        <PlannedCard
          key={@presses.key_of(member.id)}
          member={member}
          welcomer={welcomer}
          loads={@list.loads}
          presses={@presses}
        />
      }
    }
  </Group>
  <Group title="No welcomer yet" count={@lacking.size}>
    for member in @lacking {
      <StrangerCard member={member}>
        <small class="why">{why_nobody(member, @list.loads)}</small>
        <WelcomerMenu
          member_id={member.id}
          name={member.name}
          handed_back_by={member.handed_back_by}
          loads={@list.loads}
        />
      </StrangerCard>
    }
  </Group>
  <Group title="Being called" count={@called.size}>
    for member in @called {
      <StrangerCard member={member}>
        <div class="row spread">
          <PersonTag name={member.caller else ""} note="has the call"/>
          <StatusBadge status={member.status}/>
        </div>
      </StrangerCard>
    }
  </Group>
}

fn planned_pair(member: Stranger) -> Pair? {
  Pair { member_id: member.id, caller_id: try member.planned_id }
}

view Group(title: Str, count: Int, children: view()) {
  if count > 0 {
    <section class="stack" aria-label={title}>
      <h2>"{title} ({count})"</h2>
      <ul class="cards">children()</ul>
    </section>
  }
}

view StrangerCard(member: Stranger, children: view()) {
  <li
    class="card stranger"
    class.alone={member.caller is none and member.planned_id is none}
    tabindex="-1"
  >
    <div class="who">
      <a href="/members/{member.id}">{member.name}</a>
      <DueDate due={member.due}/>
    </div>
    <p class="muted">{member.hint}</p>
    children()
  </li>
}

view PlannedCard(member: Stranger, welcomer: Load, loads: List<Load>, presses: list_presses) {
  <StrangerCard member={member}>
    <PersonTag name={welcomer.name} note="is planned, and hasn't been asked yet"/>
    <div class="actions">
      <RowButton
        presses={presses}
        pair={Pair { member_id: member.id, caller_id: welcomer.id }}
        label="Give {member.name}'s welcome to {welcomer.name}"
      />
      <WelcomerMenu
        member_id={member.id}
        name={member.name}
        handed_back_by={member.handed_back_by}
        loads={loads}
        planned_id={welcomer.id}
      />
    </div>
  </StrangerCard>
}

// Says why no welcome is planned for this member.
fn why_nobody(member: Stranger, loads: [Load]) -> Text {
  unwilling = loads.filter(load => member.handed_back_by.has(load.id)).map(load => load.name)
  others = loads.filter(load => load.welcome_limit > 0 and not member.handed_back_by.has(load.id))
  (handed_back, other) = if unwilling.is_empty() {
    (Text(""), "")
  } else {
    ("{locale.list(unwilling)} handed it back. ", " other")
  }

  if others.is_empty() {
    return "{handed_back}No{other} volunteer has offered a welcome."
  }

  if others.all(load => load.welcome_room == 0) {
    return "{handed_back}No{other} volunteer has room for another welcome."
  }

  "{handed_back}Every{other} free welcome is planned for someone ahead of them."
}
