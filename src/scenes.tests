// What many files' scenes share. A helper that calls one feature's exports is in that feature's
// tests, as `householder` is in households.tests.
import test_tabs { BrowserTab }
import time
import server/scenarios { TestClient, checkpoint, move_clock, wait }
import ../share/lunar { year_2027, year_2028 }
import ./account { signed_in }
import ./dates { next_morning }
import ./households { householder }
import ./observances { post }
import ./samples
import ./yearly { yearly }
import ./years

// ## The clock

// Sets the server's clock to this time in Tainan. A session may not last through that.
pub fn set_clock(time_in_tainan: Str) { move_clock(moment_of(time_in_tainan) - server_time()) }

// Lets time pass until this time in Tainan. A session may not last through that either.
pub fn wait_until(time_in_tainan: Str) {
  wanted = moment_of(time_in_tainan)

  // A long wait moves the clock in jumps, so the minutes around each 07:00 get a short one.
  while server_time() < wanted {
    till_morning = next_morning(server_time()) - server_time()
    wait(min(wanted - server_time(), if till_morning > 2m { till_morning - 1m } else { 3m }))
  }
}

fn moment_of(time_in_tainan: Str) -> Moment {
  time.parse("{time_in_tainan}:00+08:00") else panic("not a time")
}

fn server_time() -> Moment { moment_at(checkpoint().at) }
pub fn moment_at(ms: Int) -> Moment { Moment.checked_from_ms(ms) else panic("that's a time") }

// ## Setting up

// Signs the admin in, and has them enter 2027 and 2028. A scene starts on 2027-03-01, which is the
// 24th day of 2027's first month.
pub fn temple_office() -> TestClient {
  admin = signed_in("admin")
  for year in [year_2027(), year_2028()] { _ = admin.send(Server.years.add(year)) }
  admin
}

// Sets the clock, and returns the admin, who has loaded the samples.
pub fn office_with_samples(time_in_tainan: Str = "2027-01-08T12:00") -> TestClient {
  set_clock(time_in_tainan)
  admin = signed_in("admin")
  admin.send(Server.samples.load(false))
  admin
}

// Does the same, and returns Ann, who has started a household.
pub fn ann_with_samples(time_in_tainan: Str = "2027-01-08T12:00") -> TestClient {
  _ = office_with_samples(time_in_tainan)
  householder("ann")
}

// ## Steps

// Returns how far apart the ids are of two things that staff post, before and after these steps.
// The store's ids begin with the time, or with one more than the last if the clock is behind that.
// So set the clock back first, and the gap counts the ids that the steps used.
pub fn gap_in_ids(staff: TestClient, steps: fn()) -> Int {
  first = next_serial(staff)
  steps()
  next_serial(staff) - first
}

fn next_serial(staff: TestClient) -> Int {
  post(staff, "Lanterns", yearly(1, 15))[..14].parse_digits(16) else panic("an id is in hex")
}

// Fills in a remembrance day's form from a Gregorian date, and folds that part away again.
pub fn fill_in_gregorian(tab: BrowserTab, day: Str) {
  tab.click("I only know the Gregorian date")
  tab.type("Gregorian date", day)
  tab.click("Use this date")
  tab.click("I only know the Gregorian date")
}
