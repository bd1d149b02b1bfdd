// Hands one reminder to the relay.
import logging
import smtp
import server/jobs
import server/mail
import ./dates { date_in_tainan }
import ./letters { Letter }
import ./mail_settings { Mailer }
import ./reminder_records { Mailed }
import ./reminder_text
import ./state { database }

// How a morning ended. `at` is when its last try began.
pub data Outcome { at: Moment, mailed: Mailed? = none }

// If this fails, it's called again later.
pub fn send(mailer: Mailer, id: Str) -> Outcome {
  // Each try sends one mail at most, and only to the address on a letter that it has just written.
  claim mail.try_send_smtp_if.calls.size <= 1
  claim before mail.try_send_smtp_if(_, _, sent) {
    last current_letter(id, _) returned some(written)
      and sent.to.size == 1
      and smtp.Address.parse_international(written.address) == sent.to[0].address
      and sent.cc.is_empty()
      and sent.bcc.is_empty()
  }

  now = Clock.now()
  letter = current_letter(id, now) else return Outcome { at: now }
  message = message_of(letter, mailer) else return refused(now)

  // A relay may be slow, so it isn't given the last line if anything has changed meanwhile.
  verdict = mail.try_send_smtp_if(
    mailer.relay,
    "",
    message,
    () => current_letter(id, Clock.now()) == letter,
  )
  if verdict is :give_up(_, _) { return refused(now) }
  is_sure = verdict is not :outcome_unknown(_)
  if is_sure { jobs.require_sent(verdict) }
  mailed = Mailed { letter, date: date_in_tainan(Clock.now()), is_sure }
  reminder_records.record_at_once(id, mailed)
  Outcome { at: now, mailed }
}

fn current_letter(id: Str, now: Moment) -> Letter? {
  letters.letter_for(database.state(), try database.members().get(id), now)
}

fn message_of(letter: Letter, mailer: Mailer) -> smtp.Mail? {
  link: Href = "{mailer.site_url}/household#reminders"
  mailer.compose(
    try smtp.Address.parse_international(letter.address),
    reminder_text.subject(letter.choices.language),
    reminder_text.body(letter.news, letter.choices, letter.notices, "{link}"),
  )
}

// This leaves out the relay's reason, which might quote the mail.
fn refused(now: Moment) -> Outcome {
  logging.warn("a reminder or its address was refused, so that member waits for the next morning")
  Outcome { at: now }
}
