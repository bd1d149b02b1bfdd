pub fn date(text: Str) -> Date { Date.parse(text) else panic("not a date") }

// These are the real years. 2028 repeats its fifth month.
pub fn year_2026() -> LunarYear {
  LunarYear {
    first_day: date("2026-02-17"),
    lengths: [30, 29, 30, 29, 29, 30, 29, 29, 30, 30, 30, 29],
    leap: none,
  }
}

pub fn year_2027() -> LunarYear {
  LunarYear {
    first_day: date("2027-02-06"),
    lengths: [30, 30, 29, 30, 29, 29, 30, 29, 29, 30, 30, 29],
    leap: none,
  }
}

pub fn year_2028() -> LunarYear {
  LunarYear {
    first_day: date("2028-01-26"),
    lengths: [30, 30, 30, 29, 30, 29, 30, 29, 29, 30, 30, 29],
    leap: LeapMonth { number: 5, length: 29 },
  }
}

// It follows the samples, and repeats its third month.
pub fn year_2031() -> LunarYear {
  LunarYear {
    first_day: date("2031-01-23"),
    lengths: [29, 30, 30, 30, 29, 30, 30, 29, 30, 29, 30, 29],
    leap: LeapMonth { number: 3, length: 29 },
  }
}

// The shape of a year, for a test to generate.
pub data YearShape { lengths: [MonthLength; 12], leap: LeapMonth? }

pub fn YearShape.beginning(self, first_day: NewYearsDay) -> LunarYear {
  LunarYear { first_day, lengths: @lengths.map(length => length), leap: @leap }
}

// Lists a year's dates as someone would count them off, with no arithmetic.
pub fn count_off(year: LunarYear) -> List<LunarDate> {
  var dates = List<LunarDate>()
  for month in 1..=12 {
    for day in 1..=year.lengths[month - 1] {
      dates.push(LunarDate { year: year.first_day.year, month, is_leap: false, day })
    }

    if year.leap is some(leap) and leap.number == month {
      for day in 1..=leap.length {
        dates.push(LunarDate { year: year.first_day.year, month, is_leap: true, day })
      }
    }
  }

  dates
}

test "a leap month follows the month that it repeats, and delays the rest" {
  months = year_2028().months()
  expect months.map(month => month.number) == [1, 2, 3, 4, 5, 5, 6, 7, 8, 9, 10, 11, 12]
  expect months.find_where(month => month.is_leap) == 5
  expect months[4..7].map(month => "{month.first_day()}")
    == ["2028-05-24", "2028-06-23", "2028-07-22"]
  expect year_2028().day_count() == 384 and year_2028().last_day() == date("2029-02-12")
}

test "a year begins between January 21 and February 20" {
  expect NewYearsDay.of(date(each("1966-01-21", "1985-02-20"))) is not none
  expect NewYearsDay.of(date(each("2027-01-20", "2027-02-21", "2027-06-02", "0116-02-06"))) is none
}

// Returns a year of that many days, whose long months come first. Over 360 takes a leap month.
pub fn year_of(first_day: Str, day_count: Int) -> LunarYear {
  leap: LeapMonth? = if day_count > 360 {
    LeapMonth { number: 6, length: if day_count == 390 { 30 } else { 29 } }
  } else {
    none
  }

  long_count = day_count - 12 * 29 - (leap?.length else 0)
  lengths = List.filled_by(12, i => MonthLength(if i < long_count { 30 } else { 29 }))
  LunarYear { first_day: date(first_day), lengths, leap }
}

test "a year's length is looked at first, and then the day after it ends" {
  expect year_of("2031-02-10", each(353, 354, 355)).flaw() is none
  expect year_of("2031-01-23", each(383, 384, 385)).flaw() is none
  expect year_of("2031-01-23", each(348, 352, 356, 360, 377, 382, 386, 390)).flaw()
    is some(:wrong_length)
  expect year_of("2033-01-31", 354).flaw() == Flaw.wrong_end(date("2034-01-20"))
  expect year_of("2035-02-01", 385).flaw() == Flaw.wrong_end(date("2036-02-21"))
}

test "the last year that can be entered may end in 2200" {
  expect year_of("2199-02-10", 354).flaw() is none
}
