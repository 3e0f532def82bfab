// One member's card, on which their caller or the secretary records how the call went.
import calls
import icons { Icon }
import widgets/dialog
import widgets/relative_time { RelativeTime }
import widgets/toasts
import ../../share/answers { Cause, Reason, Status, no_room_code }
import ../../src/calling { CallSheet }
import ./parts { DueDate, PersonTag, StatusBadge }

// As a press ends, cards move or a dialog closes, which can put another button under the finger. So
// each press ends by starting this. It outlasts a tap that begins a second later.
action settle() {
  restart if running

  await sleep(1_250ms)
}

// No card's buttons can be tapped meanwhile. That includes the wait for a save that a question led
// to, since its dialog has closed already.
live is_settling = settle.running
  or Server.calling.record.pending.any(call => call.args.status is :due)
  or not Server.calling.release.pending.is_empty()
  or not Server.calling.undo_and_release.pending.is_empty()

// A card that isn't on "My calls" is on the member's screen, whose heading has their name and date.
pub view CallCard(sheet: CallSheet, is_mine: Bool) {
  live member = sheet.details
  live status = sheet.standing.status
  live decision = calls.deciding_on(sheet.standing)
  live release_label = if is_mine { "Hand back" } else { "Take back" }
  var is_leaving = false

  action record(news: Status) {
    skip if running

    on_exit(() => settle())
    name = copy @member.name
    if @status is :left {
      detail = "Their reason for leaving will be erased."
      if not await dialog.confirm("Reopen {name}'s renewal?", detail, accept: "Reopen") { return }
    }

    await Server.calling.record(@decision.seen, news) catch e {
      if e.code != no_room_code { fail e }
      undo_and_release()
      return
    }

    if news is :renewed { toasts.show("{name} is staying. Well done!", kind: :success) }
  }

  action mark_paid() {
    skip if running

    on_exit(() => settle())
    await Server.calling.mark_paid(@decision.seen)
  }

  action undo_and_release() {
    skip if running

    on_exit(() => settle())
    who = if is_mine { "You no longer have" } else { "Their caller no longer has" }
    if await dialog.confirm(
      "{@release_label} the call to {@member.name} too?",
      "{who} room for it. If you undo “Paid already”, {@member.name} will wait for another caller.",
      accept: "Undo and {@release_label.lower_ascii()}",
    ) {
      await Server.calling.undo_and_release(@decision.seen)
    }
  }

  action release() {
    skip if running

    on_exit(() => settle())
    detail = "They will wait for another caller."
    if await dialog.confirm(
      "{@release_label} the call to {@member.name}?",
      detail,
      accept: @release_label,
    ) {
      await Server.calling.release(@decision.seen)
    }
  }

  <article
    class="card call"
    class.finished={@status.is_decided()}
    class.settling={@is_settling}
    aria-label={@member.name}
    tabindex="-1"
  >
    <div class="row spread">
      if is_mine {
        <PersonTag name={@member.name} note={@member.hint}/>
      } else {
        <p class="hint muted">{@member.hint}</p>
      }
      <StatusBadge status={@status}/>
    </div>
    if sheet.reason is some(reason) { <ReasonNote reason={reason}/> }
    if sheet.is_waived { <p class="inset">"Paid already. No need to ring."</p> }
    if not @status.is_decided() {
      <div class="row spread">
        <PhoneLink number={@member.phone}/>
        if is_mine { <DueDate due={@member.due}/> }
      </div>
      if sheet.is_welcome {
        <p class="inset">
          "A personal welcome. They may not know you, so say hello before you mention renewing."
        </p>
      }
      <Answers
        name={@member.name}
        on.pick={if value is :left { @is_leaving = true } else { record(value) }}
      >
        if @status is :due and not is_mine {
          <button class="paid" on.click={mark_paid()}>
            <Icon name={icons.wallet}/>"Paid already"
          </button>
        }
      </Answers>
    }
    <div class="row small-print">
      if sheet.standing.recorded is some(recorded) {
        <span>"Updated " <RelativeTime at={recorded} is_past={true}/></span>
      }
      if @status.is_decided() {
        <button class="link end" aria-label="Undo {@member.name}'s answer" on.click={record(:due)}>
          "Undo"
        </button>
      } else if sheet.standing.caller_id is not none {
        <button class="link end" aria-label="{@release_label} {@member.name}" on.click={release()}>
          {@release_label}
        </button>
      }
    </div>
    if @is_leaving {
      <LeavingDialog
        name={@member.name}
        on.save={
          on_exit(() => settle())
          await Server.calling.record_leaving(@decision.seen, value)
        }
        on.close={
          @is_leaving = false
          settle()
        }
      />
    }
  </article>
}

view PhoneLink(number: Str) {
  if Href.tel(number) is some(link) {
    <a class="phone" href={link}><Icon name={icons.phone}/>{number}</a>
  } else if number.is_blank() {
    <span class="muted">"No number on file"</span>
  } else {
    <span class="phone">{number}</span>
  }
}

view Answers(name: Str, on.pick: Status, children: view()) {
  <div class="answers">
    <button aria-label="No answer from {name}" on.click={on.pick(:no_answer)}>
      <Icon name={icons.phone_missed}/>"No answer"
    </button>
    <button aria-label="{name} is thinking it over" on.click={on.pick(:thinking)}>
      <Icon name={icons.hourglass}/>"Thinking it over"
    </button>
    <button aria-label="{name} is leaving" on.click={on.pick(:left)}>
      <Icon name={icons.door_open}/>"Leaving"
    </button>
    <button class="primary" aria-label="{name} is renewing" on.click={on.pick(:renewed)}>
      <Icon name={icons.check}/>"Renewing"
    </button>
    children()
  </div>
}

view ReasonNote(reason: Reason) {
  <div class="inset reason">
    <strong>{reason.cause.label}</strong>
    if not reason.note.is_blank() { <p>{reason.note}</p> }
    <small class="muted">"Only the caller and the secretary can read this."</small>
  </div>
}

view LeavingDialog(name: Str, on.save: Reason, on.close) {
  <dialog.AlertDialog aria-label="Why is {name} leaving?" on.close={on.close()}>
    // The device may be shared, so a half-typed reason isn't kept on it.
    <form
      data-never-store=""
      on.submit={
        await on.save(form)
        await on.close()
      }
    >
      <hgroup>
        <h2>"Why is {name} leaving?"</h2>
        <p class="muted">"Only their caller and the secretary can read this."</p>
      </hgroup>
      <fieldset class="causes" name="cause">
        <legend>"The main reason"</legend>
        for cause in Cause.all {
          <label><input type="radio" name="cause" value={cause.name} required/>{cause.label}</label>
        }
      </fieldset>
      <label>"Anything more? (optional)" <textarea name="note"></textarea></label>
      <footer>
        <button type="button" on.click={on.close()}>"Cancel"</button>
        <button class="primary">"Record it"</button>
      </footer>
    </form>
  </dialog.AlertDialog>
}
