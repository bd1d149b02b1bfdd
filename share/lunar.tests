pub fn date(text: Str) -> Date { Date.parse(text) else panic("not a date") }

// These are the real years. 2028 repeats its fifth month.
pub fn year_2026() -> LunarYear {
  LunarYear {
    first_day: date("2026-02-17"),
    lengths: [30, 29, 30, 29, 29, 30, 29, 29, 30, 30, 30, 29],
    leap: none,
  }
}

pub fn year_2027() -> LunarYear {
  LunarYear {
    first_day: date("2027-02-06"),
    lengths: [30, 30, 29, 30, 29, 29, 30, 29, 29, 30, 30, 29],
    leap: none,
  }
}

pub fn year_2028() -> LunarYear {
  LunarYear {
    first_day: date("2028-01-26"),
    lengths: [30, 30, 30, 29, 30, 29, 30, 29, 29, 30, 30, 29],
    leap: LeapMonth { number: 5, length: 29 },
  }
}

// The shape of a year, for a test to generate.
pub data YearShape { lengths: [MonthLength; 12], leap: LeapMonth? }

pub fn YearShape.beginning(self, first_day: NewYearsDay) -> LunarYear {
  LunarYear { first_day, lengths: @lengths.map(length => length), leap: @leap }
}

// Lists a year's dates as someone would count them off, with no arithmetic.
pub fn count_off(year: LunarYear) -> List<LunarDate> {
  var dates = List<LunarDate>()
  for month in 1..=12 {
    for day in 1..=year.lengths[month - 1] {
      dates.push(LunarDate { year: year.first_day.year, month, is_leap: false, day })
    }

    if year.leap is some(leap) and leap.number == month {
      for day in 1..=leap.length {
        dates.push(LunarDate { year: year.first_day.year, month, is_leap: true, day })
      }
    }
  }

  dates
}

test "a leap month follows the month that it repeats, and delays the rest" {
  months = year_2028().months()
  expect months.map(month => month.number) == [1, 2, 3, 4, 5, 5, 6, 7, 8, 9, 10, 11, 12]
  expect months.find_where(month => month.is_leap) == 5
  expect months[4..7].map(month => "{month.first_day()}")
    == ["2028-05-24", "2028-06-23", "2028-07-22"]
  expect year_2028().day_count() == 384 and year_2028().last_day() == date("2029-02-12")
}

test "a year begins between January 21 and February 20" {
  expect NewYearsDay.of(date(each("1966-01-21", "1985-02-20"))) is not none
  expect NewYearsDay.of(date(each("2027-01-20", "2027-02-21", "2027-06-02", "0116-02-06"))) is none
}
