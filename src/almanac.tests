import ../share/lunar { YearShape, count_off, date, year_2026, year_2027, year_2028 }

pub fn almanac_of(years: [LunarYear]) -> Almanac {
  var almanac = Almanac()
  for year in years {
    almanac.put(year) catch _ { panic("the years don't meet") }
  }

  almanac
}

test "well-known days convert both ways" {
  almanac = almanac_of([year_2026(), year_2027(), year_2028()])
  (day, lunar) = each(
    ("2026-09-25", LunarDate { year: 2026, month: 8, is_leap: false, day: 15 }),
    ("2027-02-05", LunarDate { year: 2026, month: 12, is_leap: false, day: 29 }),
    ("2027-02-06", LunarDate { year: 2027, month: 1, is_leap: false, day: 1 }),
    ("2028-05-28", LunarDate { year: 2028, month: 5, is_leap: false, day: 5 }),
    ("2028-06-27", LunarDate { year: 2028, month: 5, is_leap: true, day: 5 }),
    ("2028-10-03", LunarDate { year: 2028, month: 8, is_leap: false, day: 15 }),
  )
  expect almanac.to_lunar(date(day)) == lunar and almanac.to_gregorian(lunar) == date(day)
}

test "nothing is guessed before the table, after it or in a year that it leaves out" {
  almanac = almanac_of([year_2026(), year_2028()])
  expect almanac.to_lunar(date(each("2026-02-16", "2027-02-06", "2028-01-25", "2029-02-13")))
    is none
  expect almanac.to_gregorian(LunarDate { year: 2027, month: 1, is_leap: false, day: 1 }) is none
  expect almanac.to_gregorian(LunarDate { year: 2026, month: 2, is_leap: false, day: 30 }) is none
  expect almanac.to_gregorian(LunarDate { year: 2028, month: 4, is_leap: true, day: 1 }) is none
}

test "any year converts as counting off its days would" (shape: YearShape) {
  year = shape.beginning(date("2027-02-06"))
  almanac = almanac_of([year])
  for days_in, lunar in count_off(year) {
    expect almanac.to_gregorian(lunar) == year.first_day.plus_days(days_in)
  }
}

test "a year between two others has to meet both, and correcting it leaves them alone" {
  var almanac = almanac_of([year_2026(), year_2028()]), year = year_2027()
  year.lengths[0] = 29
  expect almanac.put(year) fails Misfit { neighbor } and neighbor == year_2028()
  almanac.put(year_2027())
  year.lengths[2] = 30
  almanac.put(year)
  expect almanac.all_years() == [year_2026(), year, year_2028()]
}
