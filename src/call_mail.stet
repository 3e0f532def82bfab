// The mail that tells a volunteer that they have calls to make. It names no member.
import error
import smtp
import server/jobs
import server/mail
import server/saved_state { Tx }
import server/store
import ./account_mail
import ./mail_settings { Mailer }
import ./state { database, State }

// Each job holds a volunteer's id.
data CallMails {}

CallMails is jobs.Queue { name = "call_mails" }

// Confirming five calls one by one sends one mail, so long as nothing else happens to them.
const quiet_time = 1h

// Every change ends with this. It forgets the last mail of each volunteer who has news, so that it
// no longer covers new calls. Then it mails each who has been given a call that no mail covers.
pub fn forget_and_queue(before: State, edit after: State, edit tx: Tx) {
  for id in callers_with_news(before, after) { after.mailed.remove(id) }
  mail_each(edit after.mailed, edit tx, callers_given_calls(before, after))
}

fn mail_each(edit mailed: store.Table<Text, Moment>, edit tx: Tx, ids: [Text]) {
  claim every id in ids { is_recent(mailed.row(id), (old tx).now) }

  for at, id in ids {
    invariant every done in ids[..at] { is_recent(mailed.row(done), (old tx).now) }

    if is_recent(mailed.get(id), tx.now) { continue }
    CallMails {}.add(edit tx, id, id)
    mailed.put(id, tx.now)
  }
}

// A mail may seem to be from the future, if the clock has been put right since.
fn is_recent(mailed: Moment?, now: Moment) -> Bool {
  mailed is some(sent) and sent <= now and now - sent < quiet_time
}

pub fn is_queued(tx: Tx, volunteer_id: Str) -> Bool { CallMails {}.count_for(tx, volunteer_id) > 0 }

// One of their calls has ended, or has had an answer recorded or undone.
fn callers_with_news(before: State, after: State) -> List<Text> {
  ended = changed_keys(before.calls, after.calls).filter(id => not after.calls.has(id))
  answered = changed_keys(before.outcomes, after.outcomes)
  (ended + answered).filter_map(id => before.caller_of(id))
}

// The keys of the rows that this change added, edited or removed.
fn changed_keys<V: Copy + Owned + Equal, By: store.Indexes<Text, V>>(
  before: store.Table<Text, V, store.InMemory, By>,
  after: store.Table<Text, V, store.InMemory, By>,
) -> List<Text> {
  // The store has no list of a change's edits, and comparing whole tables would slow every change.
  // `all_changes` visits just those rows, and goes on for as long as its test is true.
  var keys = List<Text>()
  _ = after.all_changes(before, (key, _, _) => {
    keys.push(key)
    true
  })

  keys
}

fn callers_given_calls(before: State, after: State) -> List<Text> {
  claim every id: Text {
    if after.calls.has_same_origin(before.calls) and before.calls.row(id) is none {
      if after.calls.row(id) is some(call) { result.has(call.caller_id) }
    }
  }

  // The proof that each new call is mailed rests on that claim. The prover can't tell that
  // `changed_keys` misses no row, so this looks through all of the calls instead. It's spared that
  // if every row that changed was already there, as in most changes.
  if after.calls.all_changes(before.calls, (_, old_call, _) => old_call is not none) { return [] }
  after.calls.all()
    .keys()
    .filter(id => not before.calls.has(id))
    .filter_map(id => after.caller_of(id))
}

// Runs until the server stops. account_mail logs what's wrong with the settings.
pub fn send_queued() {
  (mailer, site_url) = account_mail.read_settings() catch _ { return }
  CallMails {}.run_calls(database, :one_peer, job => send(mailer, site_url, job))
}

fn send(mailer: Mailer, site_url: Href, job: jobs.Job<Text>) {
  account = database.members().get(job.value) else return
  if account.disabled { return }
  address = smtp.Address.parse_international(account.name)
    else fail jobs.give_up(error.other("bad address"))

  link: Href = "{site_url}/calls"
  message = smtp.Mail {
    sender: smtp.Mailbox { name: "", address: mailer.sender },
    to: [smtp.Mailbox { name: "", address }],
    subject: "You have renewal calls to make",
    text: "Someone would be glad to hear from you. Your calls are here:\n\n{link}\n",
  }

  with mail.Transport = mailer.relay {
    jobs.require_sent(mail.try_send(job.idempotency_key, message))
  }
}
