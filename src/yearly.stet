// A day that comes round each lunar year, and where it falls when its date is missing or doubled.
import time { Date }
import ../share/lunar { DayOfMonth, LunarDate, LunarYear, Month, MonthNumber }
import ./almanac { Almanac }

// What to do with a 30th when the month has 29 days.
pub type IfMissing = day_before | day_after | skip

// Which month to keep a day in when its month is repeated.
pub type IfDoubled = ordinary | leap | both

pub data Yearly {
  month: MonthNumber,
  day: DayOfMonth,
  if_missing: IfMissing,
  if_doubled: IfDoubled,
}

// One time that a yearly day comes round. `adjustment` is the choice that was applied because its
// date is missing. It has no `date` if it's skipped, or has moved past the end of the table.
pub data Occurrence { year: Int, in_leap_month: Bool, adjustment: IfMissing?, date: Date? }

pub fn Yearly.in_year(self, almanac: Almanac, number: Int) -> List<Occurrence> {
  // A doubled day is kept in the months that were chosen, and any other day just once.
  spec is_doubled = almanac.year(number)?.leap?.number == @month
  claim if almanac.year(number) is none {
    result.is_empty()
  } else if is_doubled and @if_doubled is :both {
    result.size == 2 and not result[0].in_leap_month and result[1].in_leap_month
  } else {
    result.size == 1 and result[0].in_leap_month == (is_doubled and @if_doubled is :leap)
  }

  claim every kept in result { kept.year == number and @has_chosen_date(almanac, kept) }
  claim every kept: Occurrence {
    result.has(kept) == (kept.year == number and @occurs(almanac, kept))
  }

  claim is_in_order(result)

  // Whatever was chosen, nobody is given a date that the table doesn't have.
  claim every kept in result {
    if kept.date is some(date) { almanac.covers(date) }
  }

  year = almanac.year(number) else return []
  @months_in(year).map(month => @in_month(almanac, number, month))
}

fn Yearly.months_in(self, year: LunarYear) -> List<Month> {
  ordinary = year.ordinary_month(@month)
  leap = year.leap_month(@month) else return [ordinary]
  match @if_doubled {
    :ordinary => [ordinary]
    :leap => [leap]
    :both => [ordinary, leap]
  }
}

fn Yearly.in_month(self, almanac: Almanac, year: Int, month: Month) -> Occurrence {
  adjustment: IfMissing? = if @day > month.length { @if_missing } else { none }
  date: Date? = match adjustment {
    none => Date.from_day_number(month.start + @day - 1)
    some(:day_before) => Date.from_day_number(month.start + month.length - 1)
    some(:day_after) => {
      next = Date.from_day_number(month.start + month.length)
      if almanac.to_lunar(next) is none { none } else { next }
    }
    some(:skip) => none
  }

  Occurrence { year, in_leap_month: month.is_leap, adjustment, date }
}

// Whether `kept` is one of the times that this day comes round, in any year of the table.
pub spec fn Yearly.occurs(self, almanac: Almanac, kept: Occurrence) -> Bool {
  year = almanac.year(kept.year) else return false
  is_chosen_month = if year.leap?.number == @month {
    @if_doubled is :both or kept.in_leap_month == (@if_doubled is :leap)
  } else {
    not kept.in_leap_month
  }

  is_chosen_month and @has_chosen_date(almanac, kept)
}

pub spec fn Yearly.falls_on(self, almanac: Almanac, date: Date) -> Bool {
  any kept: Occurrence { @occurs(almanac, kept) and kept.date == date }
}

// Says where a day has to fall by converting dates, and shares no arithmetic with `in_month`.
spec fn Yearly.has_chosen_date(self, almanac: Almanac, kept: Occurrence) -> Bool {
  wanted = LunarDate { year: kept.year, month: @month, is_leap: kept.in_leap_month, day: @day }
  if almanac.to_gregorian(wanted) is some(exact) {
    return kept.adjustment is none and kept.date == exact
  }

  last = almanac.to_gregorian(LunarDate { ..wanted, day: 29 }) else return false
  next = Date.from_day_number(last.day_number() + 1)
  kept.adjustment == @if_missing and match @if_missing {
    :day_before => kept.date == last
    :day_after => if almanac.covers(next) { kept.date == next } else { kept.date is none }
    :skip => kept.date is none
  }
}

// Returns the times that it falls from `first` through `last`, in order.
pub fn Yearly.between(self, almanac: Almanac, first: Date, last: Date) -> List<Occurrence> {
  claim every kept in result { @occurs(almanac, kept) and kept.is_within(first, last) }
  claim every kept: Occurrence {
    if @occurs(almanac, kept) and kept.is_within(first, last) { result.has(kept) }
  }

  // So no date is listed twice.
  claim is_in_order(result)

  var found = List<Occurrence>()

  // January and February begin in the lunar year before.
  for number in first.year - 1..=last.year {
    invariant every kept in found { @occurs(almanac, kept) and kept.year < number }
    invariant every kept: Occurrence {
      if @occurs(almanac, kept) and first.year - 1 <= kept.year < number { found.has(kept) }
    }

    invariant is_in_order(found)

    found.append(@in_year(almanac, number))
  }

  found.retain(kept => kept.date is some(date) and first <= date <= last)
  found
}

pub spec fn Occurrence.is_within(self, first: Date, last: Date) -> Bool {
  @date is some(date) and first <= date <= last
}

pub spec fn is_in_order(times: [Occurrence]) -> Bool {
  every j, later in times {
    every i in 0..j {
      if times[i].date is some(a) and later.date is some(b) { a < b }
    }
  }
}

// A day falls in its own lunar year, or on the day after that ends.
proof fn stays_by_its_year(when: Yearly, almanac: Almanac, kept: Occurrence) {
  about when.occurs(almanac, kept)
  claim if when.occurs(almanac, kept)
      and kept.date is some(date)
      and almanac.year(kept.year) is some(year) {
    almanac.covers(date)
      and kept.year <= date.year <= kept.year + 1
      and if when.day == 30 {
        year.start() < date.day_number() <= year.end()
      } else {
        year.has_day(date.day_number())
      }
  }

  if almanac.year(kept.year) is some(year) { year.ends_in_the_next_year() }
}

proof fn later_years_come_later(when: Yearly, almanac: Almanac, a: Occurrence, b: Occurrence) {
  about when.occurs(almanac, a), when.occurs(almanac, b)
  claim if when.occurs(almanac, a) and when.occurs(almanac, b) and a.year < b.year {
    if a.date is some(earlier) and b.date is some(later) { earlier < later }
  }
}

// Two dates of one day are in a month and its repeat, or else in different years.
pub proof fn are_a_month_or_a_year_apart(
  when: Yearly,
  almanac: Almanac,
  a: Occurrence,
  b: Occurrence,
) {
  claim if when.occurs(almanac, a)
      and when.occurs(almanac, b)
      and a.date is some(earlier)
      and b.date is some(later) {
    not 31 < time.days_between(earlier, later) < 300
  }

  stays_by_its_month(when, almanac, a)
  stays_by_its_month(when, almanac, b)
}

proof fn stays_by_its_month(when: Yearly, almanac: Almanac, kept: Occurrence) {
  claim if when.occurs(almanac, kept)
      and kept.date is some(date)
      and almanac.year(kept.year) is some(year) {
    year.start() + 29 * (when.month - 1) <= date.day_number() <= year.end() - 29 * (12 - when.month)
      and -1 <= date.day_number() - (year.ordinary_month(when.month).start + when.day - 1) <= 30
  }
}
