// Starts reminders again if the server's clock goes back, and leaves their next morning far away.
import logging
import tasks
import server/rules
import ./dates { date_in_tainan, next_morning }
import ./reminders { saved_row }
import ./state { database, State }

// After a smaller step back, waiting for the clock to catch up repeats no mail.
const longest_wait = 168h

// Nothing comes due when the clock is set back, so this looks for itself, until the server stops.
pub fn watch_the_clock() {
  while tasks.sleep(1s) is :woke {
    if stranded(database.state(), Clock.now()).is_empty() { continue }
    database.change(rules.no_caller(), (db, tx) => start_again(edit db, tx.now)) catch e {
      logging.warn("the clock has gone back, and reminders can't be started again yet: {e}")
      _ = tasks.sleep(1m)
    }
  }
}

// Returns those whose next morning is too far away to wait for.
fn stranded(db: State, now: Moment) -> List<Text> {
  db.reminders.all_by(it => it.mornings.index).after(now + longest_wait).keys()
}

fn start_again(edit db: State, now: Moment) {
  for id in stranded(db, now) {
    var row = saved_row(db, id)
    row.next_morning = next_morning(now)

    // Otherwise they'd have no mail when that date really comes.
    if row.last_mailed is some(date) and date > date_in_tainan(now) { row.last_mailed = none }
    db.reminders.put(id, row)
  }
}
