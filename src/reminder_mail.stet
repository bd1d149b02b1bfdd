// Each morning's reminder. At 07:00 a member is given a job, which works their mail out afresh at
// each try. Their next morning is only set as that job ends, so they never have two.
import logging
import smtp
import tasks
import time { Date }
import server/backend { Tx }
import server/jobs
import server/mail
import server/members
import server/rules
import ../share/reminder_choices { Choices }
import ./access
import ./agenda
import ./dates { date_in_tainan, next_morning }
import ./due { Due, Told }
import ./mail_settings { Mailer }
import ./notices
import ./reminder_text
import ./state { database, Notice, Reminders, State }

// A job holds just the member's id.
data Mornings {}

Mornings is jobs.Queue { name = "reminders" }

pub fn watch_for_mornings() {
  jobs.when_due(database, db => db.reminders.times(it => it.looks), begin_morning)
}

fn begin_morning(edit db: State, edit tx: Tx, id: Str) {
  var row = saved_row(db, id)
  if due.shortfall(db.almanac, date_in_tainan(tx.now), row.choices.days_ahead) is none {
    row.is_warned = false
  }

  if row.choices.is_on {
    row.is_queued = true
    Mornings {}.add(edit tx, id, id)
  } else {
    row.next_look = next_morning(tx.now)
  }

  db.reminders.put(id, row)
}

// ## A clock that goes back

// After a smaller step back, waiting for the clock to catch up repeats no mail.
const longest_wait = 168h

// Nothing comes due when the clock is set back, so this looks for itself, until the server stops.
pub fn watch_the_clock() {
  while tasks.sleep(1s) is :woke {
    if stranded(database.state(), Clock.now()).is_empty() { continue }
    database.change(rules.no_caller(), (db, tx) => start_again(edit db, tx.now)) catch e {
      logging.warn("the clock has gone back, and reminders can't be started again yet: {e}")
      _ = tasks.sleep(1m)
    }
  }
}

// Returns those whose next morning is too far away to wait for.
fn stranded(db: State, now: Moment) -> List<Text> {
  db.reminders.all_by(it => it.looks.index).after(now + longest_wait).keys()
}

fn start_again(edit db: State, now: Moment) {
  for id in stranded(db, now) {
    var row = saved_row(db, id)
    row.next_look = next_morning(now)

    // Otherwise they'd have no mail when that date really comes.
    if row.last_mailed is some(date) and date > date_in_tainan(now) { row.last_mailed = none }
    db.reminders.put(id, row)
  }
}

// ## Writing and sending

// All that one mail is made from. `told` is what its member had been told before it.
pub data Letter {
  address: Text,
  household_id: Text,
  choices: Choices,
  news: Due,
  notices: List<Notice>,
  told: Told,
  is_table_short: Bool,
}

// Returns none unless this account is to be mailed now.
pub fn letter_for(db: State, account: members.Member, now: Moment) -> Letter? {
  // It's for a member who has turned reminders on, at their own address, as they chose it.
  claim if result is some(letter) {
    letter.address == account.name
      and not account.disabled
      and db.memberships.row(account.id)?.household_id == letter.household_id
      and db.reminders.row(account.id)?.choices == letter.choices
      and letter.choices.is_on
  }

  // Their morning has come, and they haven't been mailed on this date.
  claim if result is not none {
    db.reminders.row(account.id) is some(saved)
      and saved.next_look <= now
      and saved.last_mailed != date_in_tainan(now)
  }

  // Anyone like that is written all that's due to them, unless that's nothing.
  claim if db.reminders.row(account.id) is some(saved)
      and access.find_recipient(db, account) is some(it)
      and saved.choices.is_on
      and not account.disabled
      and saved.next_look <= now
      and saved.last_mailed != date_in_tainan(now) {
    owed = due.on_morning(
      db.almanac,
      agenda.sources_for(db, it),
      date_in_tainan(now),
      saved.choices.days_ahead,
      it.told(db),
      saved.is_warned,
    )
    if owed.moved.size + owed.entries.size == 0 and owed.shortfall is none {
      result is none
    } else {
      result?.news == owed
    }
  }

  (row, today) = (try db.reminders.get(account.id), date_in_tainan(now))
  if not row.choices.is_on or account.disabled { return none }
  if now < row.next_look or row.last_mailed == today { return none }
  member = try access.find_recipient(db, account)
  (sources, told) = (agenda.sources_for(db, member), member.told(db))
  news = due.on_morning(db.almanac, sources, today, row.choices.days_ahead, told, row.is_warned)
  if news.is_empty() { return none }
  Letter {
    address: account.name,
    household_id: member.household_id,
    choices: row.choices,
    news,
    notices: notices.showing(db, now),
    told,
    is_table_short: due.shortfall(db.almanac, today, row.choices.days_ahead) is not none,
  }
}

fn current_letter(id: Str, now: Moment) -> Letter? {
  letter_for(database.state(), try database.members().get(id), now)
}

// Sends them until the server stops.
pub fn send_reminders() {
  mailer = mail_settings.mailer() catch _ { return }

  // Giving a job up would end its member's mornings, so the tries never run out. They're counted
  // because that takes a write before each, so no mail goes while the disk couldn't record it.
  options = jobs.Options {
    waits: jobs.doubling(1s, 1m),
    give_up: :after_tries(1 << 50),
    max_concurrent: 32,
  }

  // There's just one relay, but it may hang on one address, which mustn't slow the others.
  Mornings {}.run(
    database,
    :peer_per_owner,
    job => look(mailer, job.value),
    end_morning,
    options: options,
  )
}

data Look { at: Moment, mailed: Mailed? = none }

// Unless `is_sure`, the relay got all of the mail, but never said whether it took it.
data Mailed { letter: Letter, date: Date, is_sure: Bool }

// If this fails, it's called again later.
fn look(mailer: Mailer, id: Str) -> Look {
  // Each try sends one mail at most, and only to the address on a letter that it has just written.
  claim mail.try_send_smtp_if.calls.size <= 1
  claim before mail.try_send_smtp_if(_, _, sent) {
    last current_letter(id, _) returned some(written)
      and sent.to.size == 1
      and smtp.Address.parse_international(written.address) == sent.to[0].address
      and sent.cc.is_empty()
      and sent.bcc.is_empty()
  }

  now = Clock.now()
  letter = current_letter(id, now) else return Look { at: now }
  message = message_of(letter, mailer) else return refused(now)

  // A relay may be slow, so it isn't given the last line if anything has changed meanwhile.
  verdict = mail.try_send_smtp_if(
    mailer.relay,
    "",
    message,
    () => current_letter(id, Clock.now()) == letter,
  )
  if verdict is :give_up(_, _) { return refused(now) }
  is_sure = verdict is not :outcome_unknown(_)
  if is_sure { jobs.require_sent(verdict) }
  mailed = Mailed { letter, date: date_in_tainan(Clock.now()), is_sure }
  record_at_once(id, mailed)
  Look { at: now, mailed }
}

// If a shutdown has stopped waiting for the relay, the job runs again after the restart, and has to
// find this. A failure here mustn't make it run again, and `end_morning` records the mail anyway.
fn record_at_once(id: Str, mailed: Mailed) {
  tasks.uncanceled(
    1s,
    () => database.change(rules.no_caller(), (db, _) => record(edit db, id, mailed)),
  ) catch e {
    logging.warn("a reminder that may have been sent isn't recorded yet: {e}")
  }
}

fn message_of(letter: Letter, mailer: Mailer) -> smtp.Mail? {
  link: Href = "{mailer.site_url}/household#reminders"
  mailer.compose(
    try smtp.Address.parse_international(letter.address),
    reminder_text.subject(letter.choices.language),
    reminder_text.body(letter.news, letter.choices, letter.notices, "{link}"),
  )
}

// This leaves out the relay's reason, which might quote the mail.
fn refused(now: Moment) -> Look {
  logging.warn("a reminder or its address was refused, so that member waits for the next morning")
  Look { at: now }
}

fn end_morning(edit db: State, edit _tx: Tx, id: Text, done: Look) {
  claim db.reminders.row(id) is some(saved)
    and saved.next_look >= next_morning(done.at)
    and saved.last_mailed == (done.mailed?.date else (old db).reminders.row(id)?.last_mailed)

  if done.mailed is some(mailed) { record(edit db, id, mailed) }
  var row = saved_row(db, id)
  row.is_queued = false
  row.next_look = max(row.next_look, next_morning(done.at))
  db.reminders.put(id, row)
}

// This is safe to repeat.
fn record(edit db: State, id: Str, mailed: Mailed) {
  Mailed { letter, date, is_sure } = mailed
  var row = saved_row(db, id)
  row.last_mailed = date
  if is_sure { row.is_warned = letter.is_table_short }
  db.reminders.put(id, row)
  access.save_told(edit db, letter.household_id, id, letter.told.after(letter.news, is_sure))
}

fn saved_row(db: State, id: Str) -> Reminders {
  db.reminders.get(id) else panic("nobody's reminders are ever deleted")
}
