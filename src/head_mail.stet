// The mail that tells a household's head that someone has asked to remove them.
import error
import json { Json }
import smtp
import time { Date }
import server/backend { Tx }
import server/jobs
import server/mail
import ./dates
import ./mail_settings { Mailer }
import ./state { database }

// All that the mail says. It isn't read from the request, which may have ended and been made again
// by the time that a mail can be sent. `household` and `asker` are names.
pub data Warning {
  household_id: Text,
  head_id: Text,
  household: Text,
  asker: Text,
  removable_from: Date,
}

pub Warning is Json { is_saved = true }

data Warnings {}

Warnings is jobs.Queue {
  name = "head_warnings"
  Value = Warning
}

// This takes the place of any that's still unsent, so an outage doesn't end in a pile of them.
pub fn enqueue(edit tx: Tx, warning: Warning) {
  Warnings {}.remove_for(edit tx, warning.household_id)
  Warnings {}.add(edit tx, warning.household_id, warning)
}

// Sends them until the server stops.
pub fn send_warnings() {
  mailer = mail_settings.mailer() catch _ { return }

  // A late one is still of use, for as long as the wait lasts.
  options = jobs.Options { give_up: :after(720h) }
  Warnings {}.run_calls(database, :one_peer, job => send(mailer, job), options: options)
}

// If this fails, it's called again later.
fn send(mailer: Mailer, job: jobs.Job<Warning>) {
  warning = job.value
  if database.state().household_of(warning.head_id) != warning.household_id { return }
  head = database.members().get(warning.head_id) else panic("a member has an account")
  address = smtp.Address.parse_international(head.name)
    else fail jobs.give_up(error.other("a head's address can't be mailed"))

  subject = "Someone has asked to remove you from your household"
  message = mailer.compose(address, subject, text_of(warning, mailer.site_url))
  with mail.Transport = mailer.relay {
    jobs.require_sent(mail.try_send(job.idempotency_key, message))
  }
}

fn text_of(warning: Warning, site_url: Href) -> Text {
  link: Href = "{site_url}/household"
  """
    {warning.asker} has asked to remove you from the household "{warning.household}".

    From {dates.in_english(warning.removable_from)}, by the date in Tainan, any other member can remove you.
    Until someone does, you can turn the request down here:

    {link}

    """
}
