// One lunar year, as the temple enters it, and where its months fall in the Gregorian calendar.
import json { Json }
import time { Date }

pub type MonthNumber = Int where 1 <= it <= 12, "Choose a month from 1 to 12."
pub type DayOfMonth = Int where 1 <= it <= 30, "Choose a day from 1 to 30."
pub type MonthLength = Int where 29 <= it <= 30, "A month has 29 or 30 days."

pub type NewYearsDay = Date
  where 1900 <= it.year <= 2199
      and ((it.month == 1 and it.day >= 21) or (it.month == 2 and it.day <= 20)),
    "A lunar year begins between January 21 and February 20, in a year from 1900 to 2199."

pub type TwelveLengths = List<MonthLength>
  where it.size == 12, "Give each of the 12 months a length."

// A leap month comes straight after the ordinary month whose number it repeats.
pub data LeapMonth { number: MonthNumber, length: MonthLength }

pub data LunarYear { first_day: NewYearsDay, lengths: TwelveLengths, leap: LeapMonth? }

// All of a saved year is meant for the page.
pub LunarYear is Json

// `start` is the day number of its first day, as `Date.day_number` counts them.
pub data Month { number: MonthNumber, is_leap: Bool, start: Int, length: MonthLength }

pub fn Month.first_day(self) -> Date { Date.from_day_number(@start) }

// A lunar year goes by the Gregorian year that it begins in.
pub fn LunarYear.number(self) -> Int { @first_day.year }

pub fn LunarYear.day_count(self) -> Int { @lengths.sum() + (@leap?.length else 0) }

// The day numbers of its first day, and of the day after its last.
pub fn LunarYear.start(self) -> Int { @first_day.day_number() }
pub fn LunarYear.end(self) -> Int { @start() + @day_count() }

pub fn LunarYear.last_day(self) -> Date { Date.from_day_number(@end() - 1) }

pub fn LunarYear.ordinary_month(self, number: MonthNumber) -> Month {
  leap_days = if @leap is some(leap) and leap.number < number { leap.length } else { 0 }
  start = @start() + @lengths[..number - 1].sum() + leap_days
  Month { number, is_leap: false, start, length: @lengths[number - 1] }
}

// Returns none unless this year repeats that month.
pub fn LunarYear.leap_month(self, number: MonthNumber) -> Month? {
  leap = try @leap
  if leap.number != number { return none }
  repeated = @ordinary_month(number)
  Month { number, is_leap: true, start: repeated.start + repeated.length, length: leap.length }
}

// All twelve or thirteen, in order.
pub fn LunarYear.months(self) -> List<Month> {
  var months = List<Month>()
  for number in 1..=12 {
    months.push(@ordinary_month(number))
    if @leap_month(number) is some(month) { months.push(month) }
  }

  months
}
