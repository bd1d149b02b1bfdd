// The hundredth day after a passing (百日), which comes just once.
import time { Date }
import ../share/lunar { LunarDate }
import ./almanac { Almanac }
import ./dates { Day, day_of }
import ./passings { in_both_months, is_passing, may_be_passing }
import ./state { Remembrance }
import ./yearly
import ./yearly { IfDoubled, Occurrence, Yearly }

pub type Hundredth = on(Day) | beyond_table

// Returns none unless the table has a date for the passing.
pub fn look_up(almanac: Almanac, saved: Remembrance) -> Hundredth? {
  claim (result is not none) == any passing: Date { is_passing(almanac, saved, passing) }
  claim every date: Date {
    (result is some(:on(day)) and day.date == date) == falls_on(almanac, saved, date)
  }

  claim if result is some(:on(day)) { day.is_in(almanac) }

  :on(day_of(almanac, try count_from_passing(almanac, saved)) else return :beyond_table)
}

// Returns the hundredth day if the table has it, and it's from `first` through `last`.
pub fn between(almanac: Almanac, saved: Remembrance, first: Date, last: Date) -> Day? {
  claim every date: Date {
    (result?.date == date) == (first <= date <= last and falls_on(almanac, saved, date))
  }

  claim if result is some(day) { day.is_in(almanac) }

  date = try count_from_passing(almanac, saved)
  if first <= date <= last { day_of(almanac, date) } else { none }
}

// Returns the hundredth day if the table has it, and it's today or later.
pub fn unless_past(almanac: Almanac, saved: Remembrance, today: Date) -> Day? {
  claim every date: Date {
    (result?.date == date) == (today <= date and falls_on(almanac, saved, date))
  }

  claim if result is some(day) { day.is_in(almanac) }

  date = try count_from_passing(almanac, saved)
  if today <= date { day_of(almanac, date) } else { none }
}

// The passing counts as day 1. The table may not have the date that this returns.
fn count_from_passing(almanac: Almanac, saved: Remembrance) -> Date? {
  Date.from_day_number((try passings.date_of(almanac, saved)).day_number() + 99)
}

// A family is never given two hundredth days, or one on an anniversary. The page and the calendar
// file rely on that too, since they tell a day's entries apart by their dates.
pub proof fn comes_once_and_alone(almanac: Almanac, saved: Remembrance, date: Date, other: Date) {
  claim if falls_on(almanac, saved, date) and falls_on(almanac, saved, other) { date == other }
  claim not (falls_on(almanac, saved, date) and saved.when.falls_on(almanac, date))

  prove every a: Occurrence, b: Occurrence {
    if may_be_passing(almanac, saved, a)
        and saved.when.occurs(almanac, b)
        and a.date is some(passing)
        and b.date is some(later) {
      time.days_between(passing, later) != 99
    }
  } by {
    yearly.are_a_month_or_a_year_apart(in_both_months(saved.when), almanac, a, b)
  }
}

// Once a family has said which month the passing was in, where they keep its anniversaries never
// moves the hundredth day. It's counted from the day that they named.
pub proof fn stays_once_answered(almanac: Almanac, saved: Remembrance, choice: IfDoubled) {
  spec rechosen = Remembrance { ..saved, when: Yearly { ..saved.when, if_doubled: choice } }
  claim if saved.passed_in is not none {
    passings.date_of(almanac, rechosen) == passings.date_of(almanac, saved)
      and look_up(almanac, rechosen) == look_up(almanac, saved)
  }

  claim if saved.occasion is :passing
      and saved.passed_in is some(which)
      and saved.year is some(year)
      and almanac.to_gregorian(LunarDate {
        year,
        month: saved.when.month,
        is_leap: which is :leap,
        day: saved.when.day,
      }) is some(named) {
    passings.date_of(almanac, saved) == named
  }
}

// ## What the claims mean

// Whether `date` is in the table, and is this day's hundredth.
pub spec fn falls_on(almanac: Almanac, saved: Remembrance, date: Date) -> Bool {
  almanac.covers(date) and any passing: Date {
    is_passing(almanac, saved, passing) and time.days_between(passing, date) == 99
  }
}
