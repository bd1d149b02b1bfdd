// Records that a member has been mailed a reminder, and what it told them.
import logging
import tasks
import time { Date }
import server/rules
import ./access
import ./letters { Letter }
import ./reminders { saved_row }
import ./state { database, State }

// Unless `is_sure`, the relay got all of the mail, but never said whether it took it.
pub data Mailed { letter: Letter, date: Date, is_sure: Bool }

// This is safe to repeat.
pub fn record(edit db: State, id: Str, mailed: Mailed) {
  Mailed { letter, date, is_sure } = mailed
  var row = saved_row(db, id)
  row.last_mailed = date
  if is_sure { row.knows_of_shortfall = letter.is_table_short }
  db.reminders.put(id, row)
  access.save_told(edit db, letter.household_id, id, letter.told.after(letter.news, is_sure))
}

// If a shutdown has stopped waiting for the relay, the job runs again after the restart, and has to
// find this. A failure here mustn't make it run again, and `end_morning` records the mail anyway.
pub fn record_at_once(id: Str, mailed: Mailed) {
  tasks.uncanceled(
    1s,
    () => database.change(rules.no_caller(), (db, _) => record(edit db, id, mailed)),
  ) catch e {
    logging.warn("a reminder that may have been sent isn't recorded yet: {e}")
  }
}
