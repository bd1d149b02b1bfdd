import ../share/lunar { date, year_2026, year_2027, year_2028 }
import ./almanac { almanac_of }
import ./yearly { yearly }

test "the date changes at midnight in Tainan" {
  midnight = date("2027-03-01").start_of_day() + 16h
  expect date_in_tainan(midnight - 1ms) == date("2027-03-01")
  expect date_in_tainan(midnight) == date("2027-03-02")
}

test "a day is next until it's over, and then next year's is" {
  almanac = almanac_of([year_2026(), year_2027(), year_2028()])
  expect next_day(almanac, yearly(8, 15), date("2026-09-25"))?.date == date("2026-09-25")
  expect next_day(almanac, yearly(8, 15), date("2026-09-26"))?.date == date("2027-09-15")
  expect next_day(almanac, yearly(5, 30, :skip), date("2026-03-01"))?.date == date("2028-06-22")
}

test "a date beyond a gap in the table isn't passed off as the next one" {
  almanac = almanac_of([year_2026(), year_2028()])
  expect next_day(almanac, yearly(8, 15), date(each("2025-01-01", "2026-09-26", "2027-06-01")))
    is none
}
