// Each member's morning. At 07:00 they're given a job, which works their mail out afresh at each
// try. Their next morning is only set as that job ends, so they never have two.
import server/backend { Tx }
import server/jobs
import ./dates { date_in_tainan, next_morning }
import ./due
import ./mail_settings
import ./reminder_mail { Outcome }
import ./reminder_records
import ./reminders { saved_row }
import ./state { database, State }

// A job holds just the member's id.
data Mornings {}

Mornings is jobs.Queue { name = "reminders" }

pub fn watch_for_mornings() {
  jobs.when_due(database, db => db.reminders.times(it => it.mornings), begin_morning)
}

fn begin_morning(edit db: State, edit tx: Tx, id: Str) {
  var row = saved_row(db, id)
  if due.shortfall(db.almanac, date_in_tainan(tx.now), row.choices.days_ahead) is none {
    row.knows_of_shortfall = false
  }

  if row.choices.is_on {
    row.is_queued = true
    Mornings {}.add(edit tx, id, id)
  } else {
    row.next_morning = next_morning(tx.now)
  }

  db.reminders.put(id, row)
}

// Sends them until the server stops.
pub fn send_reminders() {
  mailer = mail_settings.mailer() catch _ { return }

  // Giving a job up would end its member's mornings, so the tries never run out. They're counted
  // because that takes a write before each, so no mail goes while the disk couldn't record it.
  options = jobs.Options {
    waits: jobs.doubling(1s, 1m),
    give_up: :after_tries(1 << 50),
    max_concurrent: 32,
  }

  // There's just one relay, but it may hang on one address, which mustn't slow the others.
  Mornings {}.run(
    database,
    :peer_per_owner,
    job => reminder_mail.send(mailer, job.value),
    end_morning,
    options: options,
  )
}

fn end_morning(edit db: State, edit _tx: Tx, id: Text, done: Outcome) {
  claim db.reminders.row(id) is some(saved)
    and saved.next_morning >= next_morning(done.at)
    and saved.last_mailed == (done.mailed?.date else (old db).reminders.row(id)?.last_mailed)

  if done.mailed is some(mailed) { reminder_records.record(edit db, id, mailed) }
  var row = saved_row(db, id)
  row.is_queued = false
  row.next_morning = max(row.next_morning, next_morning(done.at))
  db.reminders.put(id, row)
}
