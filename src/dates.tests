import test_tabs { css }
import server/scenarios { move_clock }
import ../share/lunar { date, year_2026, year_2027, year_2028 }
import ./account { signed_in }
import ./almanac { DrawnTable, almanac_of, counted_days, telling_days, unbroken_from }
import ./main { play, play_on_saved_years }
import ./scenes { temple_office }
import ./yearly { awkward_versions, walk, yearly }

test "the date changes at midnight in Tainan" {
  midnight = date("2027-03-01").start_of_day() + 16h
  expect date_in_tainan(midnight - 1ms) == date("2027-03-01")
  expect date_in_tainan(midnight) == date("2027-03-02")
}

test "a day is next until it's over, and then next year's is" {
  almanac = almanac_of([year_2026(), year_2027(), year_2028()])
  expect next_day(almanac, yearly(8, 15), date("2026-09-25"))?.date == date("2026-09-25")
  expect next_day(almanac, yearly(8, 15), date("2026-09-26"))?.date == date("2027-09-15")
  expect next_day(almanac, yearly(5, 30, :skip), date("2026-03-01"))?.date == date("2028-06-22")
}

test "a date beyond a gap in the table isn't passed off as the next one" {
  almanac = almanac_of([year_2026(), year_2028()])
  expect next_day(almanac, yearly(8, 15), date(each("2025-01-01", "2026-09-26", "2027-06-01")))
    is none
}

test "a schedule leaves out last year, unless its day was moved to today" {
  (almanac, eve) = (almanac_of([year_2026(), year_2027()]), yearly(12, 30, :day_after))
  expect turns_from(almanac, eve, date("2027-02-06")).map(turn => turn.year) == [2026, 2027]
  expect turns_from(almanac, eve, date("2027-02-07")).map(turn => turn.year) == [2027]
}

test "in any table, the next day and the schedule agree with a walk" (
  table: DrawnTable,
  drawn: Yearly,
) {
  years = table.entered()
  (almanac, days) = (almanac_of(years), counted_days(years))
  for when in awkward_versions(drawn, years) {
    dates = walk(when, years).map(((day, _)) => day)
    for today in telling_days(years) + dates {
      known = unbroken_from(days, today)
      expect next_day(almanac, when, today)?.date == dates.first_where(day => known.has(day))

      // A schedule has the same dates in the same order, but doesn't stop at a gap.
      scheduled = turns_from(almanac, when, today).filter_map(turn => turn.day?.date)
      expect scheduled.filter(day => day >= today) == dates.filter(day => day >= today)
    }
  }
}

test "the converter goes both ways, and says why when it can't" with scenarios, test_tabs {
  play(() => {
    (tab, answers) = (temple_office().open_tab("/calendar"), css("output"))
    tab.type("Gregorian date", "2028-01-25")
    tab.type("Lunar year", "2028")
    tab.type("Lunar month", "5")
    tab.type("Lunar day", "30")
    expect tab.texts(answers) == ["2027 · 12th month, day 29", "Thursday, June 22, 2028"]

    tab.click("In the leap month")
    expect tab.texts(answers)[1] == "That month has only 29 days in that year."
    tab.type("Lunar year", "2027")
    expect tab.texts(answers)[1] == "That month isn't repeated in that year."

    tab.type("Gregorian date", "2027-02-05")
    tab.type("Lunar year", "2029")
    unknown = "That's outside the temple's month table, so it isn't known."
    expect tab.texts(answers) == [unknown, unknown]
  })
}

test "in January, the converter starts in the lunar year that's still going on"
    with scenarios, test_tabs {
  play(() => {
    _ = temple_office()
    move_clock(date("2028-01-05").start_of_day() - date("2027-03-01").start_of_day())
    tab = signed_in("admin").open_tab("/calendar")
    tab.type("Lunar month", "12")
    tab.type("Lunar day", "24")
    expect tab.texts(css("output")) == ["Thursday, January 20, 2028"]
  })
}

// Scenes begin in March, which hides a Gregorian year that's passed off as a lunar one.
test "on any day, the screens take the lunar year from the table, or name none" (
  table: DrawnTable,
  which: u8,
) with scenarios, test_tabs {
  set_time_limit(2m)
  (years, opening_day) = (table.entered(), date("2027-03-01"))
  days = [opening_day] + telling_days(years).filter(day => day > opening_day)
  today = days[Int(which) % days.size]
  lunar_year = counted_days(years).get(today)?.year
  play_on_saved_years(years, () => {
    move_clock(today.start_of_day() - opening_day.start_of_day())
    tab = signed_in("admin").open_tab("/calendar")
    expect tab.value("Lunar year") == (lunar_year.map(year => "{year}") else "")
    tab.visit("/")
    expect tab.has_text(css(".plaque"), lunar_year.map(animal_of) else "No lunar date yet")
  })
}

fn animal_of(year: Int) -> Text { ["Horse", "Goat", "Monkey", "Rooster"][year - 2026] }

test "the next morning is the first 07:00 in Tainan after now" {
  (now, next) = each(
    ("2027-01-08T00:00:00", "2027-01-08T07:00:00"),
    ("2027-01-08T06:59:59.999", "2027-01-08T07:00:00"),
    ("2027-01-08T07:00:00", "2027-01-09T07:00:00"),
    ("2027-12-31T23:59:59", "2028-01-01T07:00:00"),
  )
  expect time.parse("{now}+08:00").map(it => next_morning(it)) == time.parse("{next}+08:00")
}
