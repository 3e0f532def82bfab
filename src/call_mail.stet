// The mail that tells a volunteer that they have calls to make. It names no member.
import error
import smtp
import server/jobs
import server/mail
import server/saved_state { Tx }
import server/store
import ./account_mail
import ./mail_settings { Mailer }
import ./state { database, State }

// Each job holds a volunteer's id.
data CallMails {}

CallMails is jobs.Queue { name = "call_mails" }

// Confirming five calls one by one sends one mail, so long as nothing else happens to them.
const quiet_time = 1h

// Mails each volunteer whom this change gives a call, unless their last mail still covers it.
pub fn queue(before: State, edit after: State, edit tx: Tx) {
  for id in callers_with_news(before, after) { after.mailed.remove(id) }
  mail_each(edit after.mailed, edit tx, callers_given_calls(before, after))
}

fn mail_each(edit mailed: store.Table<Text, Moment>, edit tx: Tx, ids: [Text]) {
  claim every id in ids { is_recent(mailed.row(id), (old tx).now) }

  for at, id in ids {
    invariant every done in ids[..at] { is_recent(mailed.row(done), (old tx).now) }

    if is_recent(mailed.get(id), tx.now) { continue }
    CallMails {}.add(edit tx, id, id)
    mailed.put(id, tx.now)
  }
}

// A mail may seem to be from the future, if the clock has been put right since.
fn is_recent(mailed: Moment?, now: Moment) -> Bool {
  mailed is some(sent) and sent <= now and now - sent < quiet_time
}

pub fn is_queued(tx: Tx, volunteer_id: Str) -> Bool { CallMails {}.count_for(tx, volunteer_id) > 0 }

// One of their calls has ended, or has had an answer recorded or undone.
fn callers_with_news(before: State, after: State) -> List<Text> {
  var member_ids = List<Text>()
  _ = after.calls.all_changes(before.calls, (id, _, call) => {
    if call is none { member_ids.push(id) }
    true
  })

  _ = after.outcomes.all_changes(before.outcomes, (id, _, _) => {
    member_ids.push(id)
    true
  })

  member_ids.filter_map(id => before.caller_of(id))
}

fn callers_given_calls(before: State, after: State) -> List<Text> {
  claim every id: Text {
    if after.calls.has_same_origin(before.calls) and before.calls.row(id) is none {
      if after.calls.row(id) is some(call) { result.has(call.caller_id) }
    }
  }

  // Most changes give no call, and this only reads the rows that they edited.
  if after.calls.all_changes(before.calls, (_, old_call, _) => old_call is not none) { return [] }
  after.calls.all()
    .keys()
    .filter(id => not before.calls.has(id))
    .filter_map(id => after.caller_of(id))
}

// Runs until the server stops. account_mail logs what's wrong with the settings.
pub fn send_queued() {
  (mailer, site_url) = account_mail.read_settings() catch _ { return }
  CallMails {}.run_calls(database, :one_peer, job => send(mailer, site_url, job))
}

fn send(mailer: Mailer, site_url: Href, job: jobs.Job<Text>) {
  account = database.members().get(job.value) else return
  if account.disabled { return }
  address = smtp.Address.parse_international(account.name)
    else fail jobs.give_up(error.other("bad address"))

  link: Href = "{site_url}/calls"
  message = smtp.Mail {
    sender: smtp.Mailbox { name: "", address: mailer.sender },
    to: [smtp.Mailbox { name: "", address }],
    subject: "You have renewal calls to make",
    text: "Someone would be glad to hear from you. Your calls are here:\n\n{link}\n",
  }

  with mail.Transport = mailer.relay {
    jobs.require_sent(mail.try_send(job.idempotency_key, message))
  }
}
