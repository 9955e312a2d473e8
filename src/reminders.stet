// The mail that tells a reviewer that flags are waiting. It names no employee or system.
import error
import smtp
import server/backend { Tx }
import server/jobs
import server/mail
import ./mail_settings { Mailer }
import ./state { database }

// Each job holds an account's id. Its flags are counted when the mail is sent.
data Reminders {}
Reminders is jobs.Queue { name = "reminders" }

// This replaces any that's queued, which may already have counted their flags.
pub fn add(edit tx: Tx, account_id: Str) {
  Reminders {}.remove_for(edit tx, account_id)
  Reminders {}.add(edit tx, account_id, account_id)
}

// Sends the reminders until the server stops. account_mail.stet logs what's wrong with the
// settings.
pub fn send_all() {
  mailer = mail_settings.mailer() catch _ { return }
  site_url = mail_settings.site_url() catch _ { return }
  Reminders {}.run_calls(database, :one_peer, job => send(mailer, site_url, job.value))
}

fn send(mailer: Mailer, site_url: Href, account_id: Str) {
  member = database.members().get(account_id) else return
  (review, count) = database.state().count_for_reminder(member) else return
  address =
    smtp.Address.parse_international(member.name) else fail jobs.give_up(error.other("bad address"))
  message = smtp.Mail {
    sender: smtp.Mailbox { name: "Unusual Access Review", address: mailer.sender },
    to: [smtp.Mailbox { name: "", address }],
    subject: "Unusual access is waiting for your review",
    text: "Please keep or withdraw {count.with_noun("permission", "permissions")} by {review.due}.\n\n{site_url}\n",
  }

  with mail.Transport = mailer.relay { jobs.require_sent(mail.try_send("", message)) }
}
