// The first screen, which shows how the drive is going and what to do next.
import icons { Icon }
import ../../share/answers { Cause }
import ../../src/overview { Departure, Desk, Overview, Stage, Tally }
import ./layout { Shell }

view OverviewScreen() at "/" in Shell {
  live drive = await Server.overview.get()

  <title>"The renewal drive"</title>
  <header>
    <h1>"The renewal drive"</h1>
    if @drive.desk is not none {
      <a class="button ghost" href="/next-drive">
        <Icon name={icons.calendar_sync}/>"Next year's drive"
      </a>
    }
  </header>
  <Progress tallies={@drive.tallies}/>
  <div class="columns top">
    <NextSteps drive={@drive}/>
    if @drive.desk is some(desk) { <Departures departures={desk.departures}/> }
  </div>
}

table label(stage: Stage) -> Str {
  :renewed      => "Renewed"
  :left         => "Left"
  :being_called => "Being called"
  :needs_caller => "Need a caller"
  :unknown      => "Need a welcomer"
}

fn count_at(tallies: [Tally], stage: Stage) -> Int {
  tallies.sum(tally => if tally.stage == stage { tally.count } else { 0 })
}

view Progress(tallies: List<Tally>) {
  live total = tallies.sum(tally => tally.count)

  <div class="card drive">
    <p class="headline">
      if @total == 0 {
        "Every member deserves a call from someone they know."
      } else {
        <strong>"{count_at(tallies, :renewed)}"</strong>
        " of {@total.with_noun("member", "members")} renewed so far"
      }
    </p>
    <div class="bar" aria-hidden="true">
      for tally in tallies if tally.count > 0 key tally.stage {
        <span class="stage-{tally.stage.name}" style.flex-grow="{tally.count}"></span>
      }
    </div>
    <dl class="stages">
      for tally in tallies key tally.stage {
        <div>
          <dt><span class="key stage-{tally.stage.name}"></span>{label(tally.stage)}</dt>
          <dd>"{tally.count}"</dd>
        </div>
      }
    </dl>
  </div>
}

view NextSteps(drive: Overview) {
  <div class="stack next-steps">
    <h2>"What needs you"</h2>
    if drive.desk is some(desk) { <SecretarySteps desk={desk} tallies={drive.tallies}/> }
    if drive.open_call_count > 0 {
      <Step href="/calls">"Make {drive.open_call_count.with_noun("call", "calls")}"</Step>
    }
    if not drive.has_offered {
      <Step href="/who-i-know">"Tick the people you know, and offer some calls"</Step>
    } else if drive.desk is none and count_at(drive.tallies, :unknown) > 0 {
      <Step href="/who-i-know?only_unknown=true">
        "See if you know someone whom nobody else does"
      </Step>
    }
    if not drive.has_offered_welcomes {
      <Step href="/who-i-know">"Say how many of your calls may be welcomes"</Step>
    }
    // The style sheet hides this if a step comes before it.
    <p class="muted">"Nothing just now. Thank you for helping."</p>
  </div>
}

view SecretarySteps(desk: Desk, tallies: List<Tally>) {
  live lacking_count = count_at(tallies, :unknown) - desk.planned_welcome_count
  live waiting_count = count_at(tallies, :needs_caller) - desk.suggestion_count

  if tallies.all(tally => tally.count == 0) {
    <Step href="/members">"Add the members whose renewals are due"</Step>
  }
  if desk.volunteer_count <= 1 { <Step href="/volunteers">"Invite some volunteers"</Step> }
  for member in desk.stranded key member.id {
    <Step href="/members/{member.id}">
      "Take back {member.name}, whose caller has stepped down"
    </Step>
  }
  if desk.suggestion_count > 0 {
    <Step href="/suggestions">
      "Confirm {desk.suggestion_count.with_noun("suggestion", "suggestions")}"
    </Step>
  }
  if desk.planned_welcome_count > 0 {
    <Step href="/welcome">
      "{desk.planned_welcome_count.with_noun("welcome is", "welcomes are")} ready to give"
    </Step>
  }
  if @lacking_count > 0 {
    <Step href="/welcome">
      "{@lacking_count.with_noun("stranger still lacks", "strangers still lack")} a welcomer"
    </Step>
  }
  if @waiting_count > 0 {
    <Step href="/suggestions">
      "Find a free friend for {@waiting_count.with_noun("member", "members")}"
    </Step>
  }
}

view Step(children: view(), ...a) {
  <a class="step" ...><span>children()</span><Icon name={icons.arrow_right}/></a>
}

view Departures(departures: List<Departure>) {
  live groups = Cause.all
    .map(cause => (cause, departures.filter(departure => departure.reason.cause == cause)))
    .sorted_by(((_, group)) => -group.size)

  <div class="stack">
    <h2>"Why people are leaving"</h2>
    if departures.is_empty() { <p class="muted">"Nobody has left."</p> }
    for (cause, group) in @groups if not group.is_empty() key cause {
      <div class="cause">
        <h3>"{cause.label} ({group.size})"</h3>
        for departure in group key departure.member.id {
          <p>
            <a href="/members/{departure.member.id}">{departure.member.name}</a>
            if not departure.reason.note.is_blank() {
              <span class="muted">" · {departure.reason.note}"</span>
            }
          </p>
        }
      </div>
    }
  </div>
}
