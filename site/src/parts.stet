// Small pieces that several screens draw.
import avatar { Avatar }
import locale
import time
import widgets/dialog
import ../../share/answers { Status }

pub view PersonTag(name: Str, note: Str = "") {
  <div class="person">
    <Avatar name={name}/>
    <div>
      <strong>{name}</strong>
      if not note.is_empty() { <small>{note}</small> }
    </div>
  </div>
}

// Due dates are judged by the reader's own calendar.
var today = locale.local_date(Clock.now())

// One long sleep until midnight would end late if the device had slept too.
task follow_calendar {
  loop {
    await sleep(1m)
    @today = locale.local_date(Clock.now())
  }
}

pub view DueDate(due: time.Date) {
  live days_late = time.days_between(due, @today else due)

  if @days_late > 0 {
    <small class="due danger">"{@days_late.with_noun("day", "days")} overdue"</small>
  } else if @days_late == 0 {
    <small class="due warning">"Due today"</small>
  } else {
    <small class="due muted">"Due {locale.date(due)}"</small>
  }
}

// This follows a due date that's written out, once that day has come.
pub view Lateness(due: time.Date) {
  live days_late = time.days_between(due, @today else due)

  if @days_late > 0 {
    " · " <DueDate due={due}/>
  } else if @days_late == 0 {
    " · " <small class="due warning">"today"</small>
  }
}

pub view EmptyState(title: Str, children: view()) {
  <div class="empty">
    <h2>{title}</h2>
    <p>children()</p>
  </div>
}

// A result that stays until it's closed. A long one scrolls, and its button stays in sight.
pub view Report(title: Str, on.close, children: view()) {
  <dialog.AlertDialog class="report" aria-label={title} on.close={on.close()}>
    <h2>{title}</h2>
    <div class="stack" tabindex="0">children()</div>
    <footer><button class="primary" on.click={on.close()}>"Close"</button></footer>
  </dialog.AlertDialog>
}

table tone(status: Status) -> Literal {
  :due                    => "muted"
  :no_answer or :thinking => "warning"
  :renewed                => "success"
  :left                   => "danger"
}

pub view StatusBadge(status: Status) {
  <span class="badge {tone(status)}">{status.label}</span>
}
