// Today's date, when a yearly day will next come round, and one date in the other calendar.
import time { Date }
import server/backend { Now, User }
import ../share/lunar { LunarDate }
import ./almanac { Almanac }
import ./state { State }
import ./yearly { IfMissing, Yearly }

// One day, in both calendars.
pub data Day { date: Date, lunar: LunarDate }

// Where a yearly day falls in one year. It has two of these if it's kept in both months.
pub data Turn { year: Int, in_leap_month: Bool, adjustment: IfMissing?, day: Day? }

// Taiwan is eight hours ahead of UTC all year.
pub fn date_in_tainan(now: Moment) -> Date { time.date(now + 8h) }

export query current(_user: User, now: Now) -> Date { date_in_tainan(now) }

pub fn day_of(almanac: Almanac, date: Date) -> Day? {
  Day { date, lunar: try almanac.to_lunar(date) }
}

// This stops at a gap in the table, since the next time may be in the gap.
pub fn next_day(almanac: Almanac, when: Yearly, today: Date) -> Day? {
  known = when.between(almanac, today, try almanac.known_through(today))
  day_of(almanac, try known.first()?.date)
}

export query schedule(_user: User, db: State, now: Now, when: Yearly) -> List<Turn> {
  turns_from(db.almanac, when, date_in_tainan(now))
}

// Lists where a day falls in this lunar year, and in each later one that has been entered.
fn turns_from(almanac: Almanac, when: Yearly, today: Date) -> List<Turn> {
  var turns = List<Turn>()
  for year in almanac.all_years() {
    for kept in when.in_year(almanac, year.number()) {
      // Last year's last day may have been moved to today.
      if year.last_day() < today and kept.date != today { continue }
      day = if kept.date is some(date) { day_of(almanac, date) } else { none }
      turns.push(Turn {
        year: kept.year,
        in_leap_month: kept.in_leap_month,
        adjustment: kept.adjustment,
        day,
      })
    }
  }

  turns
}

// ## Converting one date

pub type LunarLookup = found(LunarDate) | outside_table
pub type GregorianLookup = found(Date) | outside_table | not_repeated | no_30th

export query to_lunar(_user: User, db: State, date: Date) -> LunarLookup {
  :found(db.almanac.to_lunar(date) else return :outside_table)
}

export query to_gregorian(_user: User, db: State, lunar: LunarDate) -> GregorianLookup {
  if db.almanac.to_gregorian(lunar) is some(date) { return :found(date) }
  year = db.almanac.year(lunar.year) else return :outside_table
  if lunar.is_leap and year.leap_month(lunar.month) is none { :not_repeated } else { :no_30th }
}
