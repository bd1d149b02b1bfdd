// One lunar year, as the temple enters it, and where its months fall in the Gregorian calendar.
import json { Json }
import time { Date }

pub type MonthNumber = Int where 1 <= it <= 12, "Choose a month from 1 to 12."
pub type DayOfMonth = Int where 1 <= it <= 30, "Choose a day from 1 to 30."
pub type MonthLength = Int where 29 <= it <= 30, "A month has 29 or 30 days."

pub type NewYearsDay = Date
  where 1900 <= it.year <= 2199
      and ((it.month == 1 and it.day >= 21) or (it.month == 2 and it.day <= 20)),
    "A lunar year begins between January 21 and February 20, in a year from 1900 to 2199."

pub type TwelveLengths = List<MonthLength>
  where it.size == 12, "Give each of the 12 months a length."

// A leap month comes straight after the ordinary month whose number it repeats.
pub data LeapMonth { number: MonthNumber, length: MonthLength }

pub data LunarYear { first_day: NewYearsDay, lengths: TwelveLengths, leap: LeapMonth? }

// All of a saved year is meant for the page.
pub LunarYear is Json

// `start` is the day number of its first day, as `Date.day_number` counts them.
pub data Month { number: MonthNumber, is_leap: Bool, start: Int, length: MonthLength }

pub fn Month.first_day(self) -> Date { Date.from_day_number(@start) }

// A lunar year goes by the Gregorian year that it begins in.
pub fn LunarYear.number(self) -> Int { @first_day.year }

pub fn LunarYear.day_count(self) -> Int { @lengths.sum() + (@leap?.length else 0) }

// The day numbers of its first day, and of the day after its last.
pub fn LunarYear.start(self) -> Int { @first_day.day_number() }
pub fn LunarYear.end(self) -> Int { @start() + @day_count() }

pub fn LunarYear.last_day(self) -> Date { Date.from_day_number(@end() - 1) }

// So a year that's left out always leaves a gap, and no lunar year reaches a third Gregorian one.
pub proof fn LunarYear.ends_in_the_next_year(self) {
  claim 348 <= @day_count() <= 390
  claim @number() <= Date.from_day_number(@end()).year <= @number() + 1
}

// Returns the day number that follows its first `count` months, and the leap month if that repeats
// one of them.
fn LunarYear.day_after_months(self, count: Int) -> Int {
  leap_days = if @leap is some(leap) and leap.number <= count { leap.length } else { 0 }
  @start() + @lengths[..count].sum() + leap_days
}

pub fn LunarYear.ordinary_month(self, number: MonthNumber) -> Month {
  Month {
    number,
    is_leap: false,
    start: @day_after_months(number - 1),
    length: @lengths[number - 1],
  }
}

// Returns none unless this year repeats that month.
pub fn LunarYear.leap_month(self, number: MonthNumber) -> Month? {
  leap = try @leap
  if leap.number != number { return none }
  repeated = @ordinary_month(number)
  Month { number, is_leap: true, start: repeated.start + repeated.length, length: leap.length }
}

pub fn LunarYear.repeats(self, number: MonthNumber) -> Bool { @leap?.number == number }

// All twelve or thirteen, in order.
pub fn LunarYear.months(self) -> List<Month> {
  var months = List<Month>()
  for number in 1..=12 {
    months.push(@ordinary_month(number))
    if @leap_month(number) is some(month) { months.push(month) }
  }

  months
}

// ## Years that can't be real

// This isn't a `where` on LunarYear, since years that were saved with a flaw still have to open.
pub type Flaw = wrong_length | wrong_end(next_first_day: Date)

// Returns the first reason that this can't be a real year. One that has none may still be
// miscopied.
pub fn LunarYear.flaw(self) -> Flaw? {
  claim (result is some(:wrong_length)) == not [353, 354, 355, 383, 384, 385].has(@day_count())
  claim if result is not some(:wrong_length) {
    (result is none)
      == (Date { year: @number() + 1, month: 1, day: 21 }.day_number() <= @end()
        and @end() <= Date { year: @number() + 1, month: 2, day: 20 }.day_number())
  }

  has_real_length = if @leap is none {
    353 <= @day_count() <= 355
  } else {
    383 <= @day_count() <= 385
  }

  if not has_real_length { return :wrong_length }
  next_first_day = Date.from_day_number(@end())
  if can_begin_a_year(next_first_day) { none } else { :wrong_end(next_first_day) }
}

fn can_begin_a_year(day: Date) -> Bool {
  (day.month == 1 and day.day >= 21) or (day.month == 2 and day.day <= 20)
}

// Unless the next year begins on February 19 or 20, since a month before that is January 21 or 22.
pub proof fn a_forgotten_leap_month_is_caught(year: LunarYear) {
  claim if year.leap is not none
      and year.flaw() is none
      and year.end() < Date { year: year.number() + 1, month: 2, day: 19 }.day_number() {
    LunarYear { ..year, leap: none }.flaw() is not none
  }
}

// ## Converting dates

pub data LunarDate { year: Int, month: MonthNumber, is_leap: Bool, day: DayOfMonth }

pub fn LunarYear.has_day(self, day_number: Int) -> Bool { @start() <= day_number < @end() }

// Returns none if this year has no such month, or if that month has no such day.
pub fn LunarYear.day_number_of(self, date: LunarDate) -> Int? {
  claim if result is some(day_number) { @has_day(day_number) }

  if date.year != @number() { return none }
  month = if date.is_leap { try @leap_month(date.month) } else { @ordinary_month(date.month) }
  if date.day <= month.length { month.start + date.day - 1 } else { none }
}

pub fn LunarYear.date_of(self, day_number: Int) -> LunarDate? {
  claim (result is not none) == @has_day(day_number)
  claim if result is some(date) { @day_number_of(date) == day_number }

  if day_number < @start() { return none }
  for number in 1..=12 {
    invariant day_number >= @day_after_months(number - 1)

    if @date_in(@ordinary_month(number), day_number) is some(date) { return date }
    if @leap_month(number) is some(month) and @date_in(month, day_number) is some(date) {
      return date
    }
  }

  none
}

fn LunarYear.date_in(self, month: Month, day_number: Int) -> LunarDate? {
  if not month.start <= day_number < month.start + month.length { return none }
  LunarDate {
    year: @number(),
    month: month.number,
    is_leap: month.is_leap,
    day: day_number - month.start + 1,
  }
}

pub proof fn no_day_has_two_dates(year: LunarYear, a: LunarDate, b: LunarDate) {
  claim if year.day_number_of(a) is some(day_number) and year.day_number_of(b) == day_number {
    a == b
  }
}

// Returns the date that follows `date` when a year's days are counted off, or none after its last.
pub spec fn LunarYear.date_after(self, date: LunarDate) -> LunarDate? {
  length = if date.is_leap { @leap?.length else 0 } else { @lengths[date.month - 1] }
  if date.day < length { return LunarDate { ..date, day: date.day + 1 } }
  if not date.is_leap and @leap?.number == date.month {
    return LunarDate { ..date, is_leap: true, day: 1 }
  }

  if date.month == 12 { return none }
  LunarDate { ..date, month: date.month + 1, is_leap: false, day: 1 }
}

// The round trips would also hold if the months were in the wrong order. This fixes every date.
pub proof fn days_are_counted_off(year: LunarYear, date: LunarDate) {
  claim year.day_number_of(LunarDate {
    year: year.first_day.year,
    month: 1,
    is_leap: false,
    day: 1,
  }) == year.first_day.day_number()

  claim if year.day_number_of(date) is some(day_number) {
    if year.date_after(date) is some(next) {
      year.day_number_of(next) == day_number + 1
    } else {
      day_number + 1 == year.end()
    }
  }
}
