// The mail that tells a household's head that someone has asked to remove them.
import error
import json { Json }
import smtp
import time { Date }
import server/backend { Tx }
import server/jobs
import server/mail
import ./account_mail
import ./mail_settings { Mailer }
import ./state { database }

// All that the mail says. It isn't read from the request, which may have ended and been made again
// by the time that a mail can be sent. `household` and `asker` are names.
pub data Warning {
  household_id: Text,
  head_id: Text,
  household: Text,
  asker: Text,
  removable_from: Date,
}

pub Warning is Json { is_saved = true }

data Warnings {}

Warnings is jobs.Queue {
  name = "head_warnings"
  Value = Warning
}

// This takes the place of any that's still unsent, so an outage doesn't end in a pile of them.
pub fn enqueue(edit tx: Tx, warning: Warning) {
  Warnings {}.remove_for(edit tx, warning.household_id)
  Warnings {}.add(edit tx, warning.household_id, warning)
}

// Sends them until the server stops. `account_mail.send_links` logs what's wrong with the settings.
pub fn send_warnings() {
  (mailer, site_url) = account_mail.read_settings() catch _ { return }

  // A late one is still of use, for as long as the wait lasts.
  options = jobs.Options { give_up: :after(720h) }
  Warnings {}.run_calls(database, :one_peer, job => send(mailer, site_url, job), options: options)
}

// If this fails, it's called again later.
fn send(mailer: Mailer, site_url: Href, job: jobs.Job<Warning>) {
  warning = job.value
  if database.state().household_of(warning.head_id) != warning.household_id { return }
  head = database.members().get(warning.head_id) else panic("a member has an account")
  address = smtp.Address.parse_international(head.name)
    else fail jobs.give_up(error.other("a head's address can't be mailed"))

  message = smtp.Mail {
    sender: smtp.Mailbox { name: "", address: mailer.sender },
    to: [smtp.Mailbox { name: "", address }],
    subject: "Someone has asked to remove you from your household",
    text: text_of(warning, site_url),
  }

  with mail.Transport = mailer.relay {
    jobs.require_sent(mail.try_send(job.idempotency_key, message))
  }
}

fn text_of(warning: Warning, site_url: Href) -> Text {
  Date { year, month, day } = warning.removable_from
  link: Href = "{site_url}/household"
  """
    {warning.asker} has asked to remove you from the household "{warning.household}".

    From {time.month_names[month - 1]} {day}, {year}, by the date in Tainan, any other member can remove you.
    Until someone does, you can turn the request down here:

    {link}

    """
}
