// The mail that tells a volunteer that they have calls to make. It names no member.
import error
import smtp
import server/jobs
import server/mail
import server/saved_state { Tx }
import ./account_mail
import ./mail_settings { Mailer }
import ./state { database, State }

// Each job holds a volunteer's id.
data CallMails {}

CallMails is jobs.Queue { name = "call_mails" }

// Someone who still has an untried call isn't told again, so confirming five calls one by one sends
// one mail.
pub fn queue(before: State, after: State, edit tx: Tx) {
  if after.calls.size() <= before.calls.size() { return }
  for id in after.volunteers.all().keys() {
    if after.call_count(id) > before.call_count(id) and not has_untried_call(before, id) {
      CallMails {}.add(edit tx, id, id)
    }
  }
}

fn has_untried_call(db: State, caller_id: Str) -> Bool {
  db.called_by(caller_id).any(id => db.status_of(id) is :due)
}

// Runs until the server stops. account_mail logs what's wrong with the settings.
pub fn send_queued() {
  (mailer, site_url) = account_mail.read_settings() catch _ { return }
  CallMails {}.run_calls(database, :one_peer, job => send(mailer, site_url, job))
}

fn send(mailer: Mailer, site_url: Href, job: jobs.Job<Text>) {
  account = database.members().get(job.value) else return
  if account.disabled { return }
  address = smtp.Address.parse_international(account.name)
    else fail jobs.give_up(error.other("bad address"))

  link: Href = "{site_url}/calls"
  message = smtp.Mail {
    sender: smtp.Mailbox { name: "", address: mailer.sender },
    to: [smtp.Mailbox { name: "", address }],
    subject: "You have renewal calls to make",
    text: "Someone would be glad to hear from you. Your calls are here:\n\n{link}\n",
  }

  with mail.Transport = mailer.relay {
    jobs.require_sent(mail.try_send(job.idempotency_key, message))
  }
}
