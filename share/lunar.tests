pub fn date(text: Str) -> Date { Date.parse(text) else panic("not a date") }

// These are the real years. 2028 repeats its fifth month.
pub fn year_2026() -> LunarYear {
  LunarYear {
    first_day: date("2026-02-17"),
    lengths: [30, 29, 30, 29, 29, 30, 29, 29, 30, 30, 30, 29],
    leap: none,
  }
}

pub fn year_2027() -> LunarYear {
  LunarYear {
    first_day: date("2027-02-06"),
    lengths: [30, 30, 29, 30, 29, 29, 30, 29, 29, 30, 30, 29],
    leap: none,
  }
}

pub fn year_2028() -> LunarYear {
  LunarYear {
    first_day: date("2028-01-26"),
    lengths: [30, 30, 30, 29, 30, 29, 30, 29, 29, 30, 30, 29],
    leap: LeapMonth { number: 5, length: 29 },
  }
}

test "a leap month follows the month that it repeats, and delays the rest" {
  months = year_2028().months()
  expect months.map(month => month.number) == [1, 2, 3, 4, 5, 5, 6, 7, 8, 9, 10, 11, 12]
  expect months.find_where(month => month.is_leap) == 5
  expect months[4..7].map(month => "{month.first_day()}")
    == ["2028-05-24", "2028-06-23", "2028-07-22"]
  expect year_2028().day_count() == 384 and year_2028().last_day() == date("2029-02-12")
}

test "a year begins between January 21 and February 20" {
  expect NewYearsDay.of(date(each("1966-01-21", "1985-02-20"))) is not none
  expect NewYearsDay.of(date(each("2027-01-20", "2027-02-21", "2027-06-02", "0116-02-06"))) is none
}
