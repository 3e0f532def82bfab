// One member's card, on which their caller or the secretary records how the call went.
import icons { Icon }
import widgets/dialog
import widgets/relative_time { RelativeTime }
import widgets/toasts
import ../../share/answers { Cause, Reason, Status, no_room_code }
import ../../src/calling { CallSheet }
import ./parts { DueDate, PersonTag, StatusBadge }
import ./tap_guard { tap_guard }

// Where a card is shown. The member's screen is the secretary's, and its heading has their name and
// due date.
pub table Place | release_label: Str | lacks_room: Str {
  my_calls      | "Hand back"        | "You no longer have"
  member_screen | "Take back"        | "Their caller no longer has"
}

pub view CallCard(sheet: CallSheet, place: Place) {
  live member = sheet.details
  live status = sheet.standing.status
  live guard = tap_guard(sheet.standing)
  var is_leaving = false

  action record(answer: Status) {
    skip if running

    name = copy @member.name
    await @guard.save_answer(seen => await Server.calling.record(seen, answer))
    if answer is :renewed { toasts.show("{name} is staying. Well done!", kind: :success) }
  }

  action mark_paid() {
    skip if running

    await @guard.save_answer(seen => await Server.calling.mark_paid(seen))
  }

  // To the server, this is recording "Not called yet".
  action undo() {
    skip if running

    if @status is :left {
      detail = "Their reason for leaving will be erased."
      if not await @guard.confirm("Reopen {@member.name}'s renewal?", detail, "Reopen") { return }
    }

    await @guard.save(seen => await Server.calling.record(seen, :due)) catch e {
      if e.code != no_room_code { fail e }
      undo_and_release()
    }
  }

  // This is offered when the caller's room has gone since "Paid already".
  action undo_and_release() {
    skip if running

    outcome = "If you undo “Paid already”, {@member.name} will wait for another caller."
    if await @guard.confirm(
      "{place.release_label} the call to {@member.name} too?",
      "{place.lacks_room} room for it. {outcome}",
      accept: "Undo and {place.release_label.lower_ascii()}",
    ) {
      await @guard.save(seen => await Server.calling.undo_and_release(seen))
    }
  }

  action release() {
    skip if running

    if await @guard.confirm(
      "{place.release_label} the call to {@member.name}?",
      "They will wait for another caller.",
      accept: place.release_label,
    ) {
      await @guard.save(seen => await Server.calling.release(seen))
    }
  }

  <article
    class="card call"
    class.finished={@status.is_decided()}
    class.settling={@guard.is_blocking}
    aria-label={@member.name}
    tabindex="-1"
  >
    <div class="row spread">
      if place is :my_calls {
        <PersonTag name={@member.name} note={@member.hint}/>
      } else {
        <p class="hint muted">{@member.hint}</p>
      }
      <StatusBadge status={@status}/>
    </div>
    if sheet.reason is some(reason) { <ReasonNote reason={reason}/> }
    if sheet.is_waived { <p class="inset">"Paid already. No need to ring."</p> }
    if not @status.is_decided() {
      <div class="row spread">
        <PhoneLink number={@member.phone}/>
        if place is :my_calls { <DueDate due={@member.due}/> }
      </div>
      if sheet.is_welcome {
        <p class="inset">
          "A personal welcome. They may not know you, so say hello before you mention renewing."
        </p>
      }
      <Answers
        name={@member.name}
        on.pick={if value is :left { @is_leaving = true } else { record(value) }}
      >
        if @status is :due and place is :member_screen {
          <button class="paid" on.click={mark_paid()}>
            <Icon name={icons.wallet}/>"Paid already"
          </button>
        }
      </Answers>
    }
    <div class="row small-print">
      if sheet.standing.recorded is some(recorded) {
        <span>"Updated " <RelativeTime at={recorded} is_past={true}/></span>
      }
      if @status.is_decided() {
        <button class="link end" aria-label="Undo {@member.name}'s answer" on.click={undo()}>
          "Undo"
        </button>
      } else if sheet.standing.caller_id is not none {
        <button
          class="link end"
          aria-label="{place.release_label} {@member.name}"
          on.click={release()}
        >
          {place.release_label}
        </button>
      }
    </div>
    if @is_leaving {
      <LeavingDialog
        name={@member.name}
        on.save={await @guard.save_answer(seen => await Server.calling.record_leaving(seen, value))}
        on.close={
          @is_leaving = false
          @guard.dialog_closed()
        }
      />
    }
  </article>
}

view PhoneLink(number: Str) {
  if Href.tel(number) is some(link) {
    <a class="phone" href={link}><Icon name={icons.phone}/>{number}</a>
  } else if number.is_blank() {
    <span class="muted">"No number on file"</span>
  } else {
    <span class="phone">{number}</span>
  }
}

view Answers(name: Str, on.pick: Status, children: view()) {
  <div class="answers">
    <button aria-label="No answer from {name}" on.click={on.pick(:no_answer)}>
      <Icon name={icons.phone_missed}/>"No answer"
    </button>
    <button aria-label="{name} is thinking it over" on.click={on.pick(:thinking)}>
      <Icon name={icons.hourglass}/>"Thinking it over"
    </button>
    <button aria-label="{name} is leaving" on.click={on.pick(:left)}>
      <Icon name={icons.door_open}/>"Leaving"
    </button>
    <button class="primary" aria-label="{name} is renewing" on.click={on.pick(:renewed)}>
      <Icon name={icons.check}/>"Renewing"
    </button>
    children()
  </div>
}

view ReasonNote(reason: Reason) {
  <div class="inset reason">
    <strong>{reason.cause.label}</strong>
    if not reason.note.is_blank() { <p>{reason.note}</p> }
    <small class="muted">"Only the caller and the secretary can read this."</small>
  </div>
}

view LeavingDialog(name: Str, on.save: Reason, on.close) {
  <dialog.AlertDialog aria-label="Why is {name} leaving?" on.close={on.close()}>
    // The device may be shared, so a half-typed reason isn't kept on it.
    <form
      data-never-store=""
      on.submit={
        await on.save(form)
        await on.close()
      }
    >
      <hgroup>
        <h2>"Why is {name} leaving?"</h2>
        <p class="muted">"Only their caller and the secretary can read this."</p>
      </hgroup>
      <fieldset class="causes" name="cause">
        <legend>"The main reason"</legend>
        for cause in Cause.all {
          <label><input type="radio" name="cause" value={cause.name} required/>{cause.label}</label>
        }
      </fieldset>
      <label>"Anything more? (optional)" <textarea name="note"></textarea></label>
      <footer>
        <button type="button" on.click={on.close()}>"Cancel"</button>
        <button class="primary">"Record it"</button>
      </footer>
    </form>
  </dialog.AlertDialog>
}
