// Today's date, when a yearly day will next come round, and one date in the other calendar.
import time { Date }
import server/backend { Now, User }
import ../share/lunar { LunarDate }
import ./almanac { Almanac }
import ./state { State }
import ./yearly { IfMissing, Occurrence, Yearly }

// One day, in both calendars.
pub data Day { date: Date, lunar: LunarDate }

// Where a yearly day falls in one year. It has two of these if it's kept in both months.
pub data Turn { year: Int, in_leap_month: Bool, adjustment: IfMissing?, day: Day? }

spec fn Turn.occurrence(self) -> Occurrence {
  Occurrence {
    year: @year,
    in_leap_month: @in_leap_month,
    adjustment: @adjustment,
    date: @day?.date,
  }
}

// Taiwan is eight hours ahead of UTC all year.
pub fn date_in_tainan(now: Moment) -> Date { time.date(now + 8h) }

// Returns the first 07:00 in Tainan that's after `now`.
pub fn next_morning(now: Moment) -> Moment { date_in_tainan(now + 17h).start_of_day() - 1h }

// Spells a date as a mail does, such as "February 9, 2027".
pub fn in_english(date: Date) -> Text {
  "{time.month_names[date.month - 1]} {date.day}, {date.year}"
}

export query current(_user: User, now: Now) -> Date { date_in_tainan(now) }

pub fn day_of(almanac: Almanac, date: Date) -> Day? {
  claim (result is not none) == almanac.covers(date)
  claim if result is some(day) { day.date == date and day.is_in(almanac) }

  Day { date, lunar: try almanac.to_lunar(date) }
}

// Whether the table agrees that its two dates are the same day.
pub spec fn Day.is_in(self, almanac: Almanac) -> Bool { almanac.to_gregorian(@lunar) == @date }

// This stops at a gap in the table, since the next time may be in the gap.
pub fn next_day(almanac: Almanac, when: Yearly, today: Date) -> Day? {
  claim if result is some(day) {
    day.is_in(almanac) and today <= day.date and when.falls_on(almanac, day.date)
  }

  // Nobody misses a day that the table knows of by being told a later one, or none.
  claim if result is some(day) { almanac.covers_all(today, day.date) }
  claim every date: Date {
    if today <= date and almanac.covers_all(today, date) and when.falls_on(almanac, date) {
      result is some(day) and day.date <= date
    }
  }

  known = when.between(almanac, today, try almanac.known_through(today))
  day_of(almanac, try known.first()?.date)
}

export query schedule(_user: User, db: State, now: Now, when: Yearly) -> List<Turn> {
  turns_from(db.almanac, when, date_in_tainan(now))
}

// Lists where a day falls in this lunar year, and in each later one that has been entered.
fn turns_from(almanac: Almanac, when: Yearly, today: Date) -> List<Turn> {
  claim every turn in result { is_scheduled(almanac, when, today, turn.occurrence()) }
  claim every turn in result {
    if turn.day is some(day) { day.is_in(almanac) }
  }

  claim every kept: Occurrence {
    if is_scheduled(almanac, when, today, kept) {
      any turn in result { turn.occurrence() == kept }
    }
  }

  years = almanac.all_years()
  var turns = List<Turn>()
  for done, year in years {
    invariant every turn in turns { is_scheduled(almanac, when, today, turn.occurrence()) }
    invariant every i in 0..done {
      every kept: Occurrence {
        if kept.year == years[i].number() and is_scheduled(almanac, when, today, kept) {
          any turn in turns { turn.occurrence() == kept }
        }
      }
    }

    spec earlier = turns
    times = when.in_year(almanac, year.number())
    prove almanac.year(year.number()) == year
    for at, kept in times {
      invariant every turn in turns { is_scheduled(almanac, when, today, turn.occurrence()) }
      invariant every turn in earlier { turns.has(turn) }
      invariant every it in times[..at] {
        if is_scheduled(almanac, when, today, it) {
          any turn in turns { turn.occurrence() == it }
        }
      }

      // Last year's last day may have been moved to today.
      if year.last_day() < today and kept.date != today { continue }
      day = if kept.date is some(date) { day_of(almanac, date) } else { none }
      turns.push(Turn {
        year: kept.year,
        in_leap_month: kept.in_leap_month,
        adjustment: kept.adjustment,
        day,
      })
    }
  }

  turns
}

spec fn is_scheduled(almanac: Almanac, when: Yearly, today: Date, kept: Occurrence) -> Bool {
  year = almanac.year(kept.year) else return false
  when.occurs(almanac, kept) and (today.day_number() < year.end() or kept.date == today)
}

// ## Converting one date

pub type LunarLookup = found(LunarDate) | outside_table
pub type GregorianLookup = found(Date) | outside_table | not_repeated | no_30th

export query to_lunar(_user: User, db: State, date: Date) -> LunarLookup {
  :found(db.almanac.to_lunar(date) else return :outside_table)
}

export query to_gregorian(_user: User, db: State, lunar: LunarDate) -> GregorianLookup {
  if db.almanac.to_gregorian(lunar) is some(date) { return :found(date) }
  year = db.almanac.year(lunar.year) else return :outside_table
  if lunar.is_leap and year.leap_month(lunar.month) is none { :not_repeated } else { :no_30th }
}
