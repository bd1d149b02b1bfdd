import ../share/lunar { YearShape, count_off, date, year_2027, year_2028 }
import ./almanac { DrawnTable, almanac_of, counted_days, days_after, telling_days }

pub fn yearly(
  month: MonthNumber,
  day: DayOfMonth,
  if_missing: IfMissing = :day_before,
  if_doubled: IfDoubled = :ordinary,
) -> Yearly {
  Yearly { month, day, if_missing, if_doubled }
}

fn dates_in(number: Int, when: Yearly) -> List<Text> {
  when.in_year(almanac_of([year_2027(), year_2028()]), number)
    .map(kept => kept.date.map(day => "{day}") else "no date")
}

test "a missing 30th follows its choice" {
  expect dates_in(2027, yearly(3, 30, :day_before)) == ["2027-05-05"]
  expect dates_in(2027, yearly(3, 30, :day_after)) == ["2027-05-06"]
  expect dates_in(2027, yearly(3, 30, :skip)) == ["no date"]
  expect dates_in(2028, yearly(3, 30, each(:day_before, :day_after, :skip))) == ["2028-04-24"]
}

test "a doubled day follows its choice, which makes no difference in other years" {
  expect dates_in(2028, yearly(5, 5, if_doubled: :ordinary)) == ["2028-05-28"]
  expect dates_in(2028, yearly(5, 5, if_doubled: :leap)) == ["2028-06-27"]
  expect dates_in(2028, yearly(5, 5, if_doubled: :both)) == ["2028-05-28", "2028-06-27"]
  expect dates_in(2027, yearly(5, 5, if_doubled: each(:ordinary, :leap, :both))) == ["2027-06-09"]
}

test "a day can be doubled and missing at once" {
  expect dates_in(2028, yearly(5, 30, :day_after, :both)) == ["2028-06-22", "2028-07-22"]
  expect dates_in(2028, yearly(5, 30, :skip, :leap)) == ["no date"]
}

test "a day moves into the next year only if that has been entered" {
  expect dates_in(2027, yearly(12, 30, :day_after)) == ["2028-01-26"]
  expect dates_in(2028, yearly(12, 30, :day_after)) == ["no date"]
  expect dates_in(2029, yearly(1, 1)).is_empty()
}

// Goes through the year a day at a time, and asks of each whether it's the day.
test "any day in any year falls where a walk through it would" (shape: YearShape, drawn: Yearly) {
  // Few drawn days would be missing or doubled by chance.
  month = each(drawn.month, shape.leap?.number else 12)
  when = Yearly { ..drawn, month, day: each(drawn.day, 30) }
  year = shape.beginning(date("2027-02-06"))
  days = count_off(year)

  var expected = List<Date?>()
  for at, day in days {
    is_chosen = shape.leap?.number != month
      or when.if_doubled is :both
      or day.is_leap == (when.if_doubled is :leap)
    if day.month != month or not is_chosen { continue }

    is_cut_short = when.day == 30 and day.day == 29 and days.get(at + 1)?.day != 30
    if day.day == when.day or (is_cut_short and when.if_missing is :day_before) {
      expected.push(year.first_day.plus_days(at))
    } else if is_cut_short and when.if_missing is :day_after and at + 1 < days.size {
      expected.push(year.first_day.plus_days(at + 1))
    }
  }

  found = when.between(almanac_of([year]), date("2020-01-01"), date("2030-01-01"))
  expect found.map(kept => kept.date) == expected
}

test "a range includes both of its ends, and the end of the lunar year before" {
  (almanac, day) = (almanac_of([year_2027()]), date("2028-01-20"))
  expect yearly(12, 24).between(almanac, day, day).map(kept => kept.date) == [some(day)]
}

// ## Tables of several years

// Goes through a table a day at a time, and returns the times that `when` is given a date.
pub fn walk(when: Yearly, years: [LunarYear]) -> List<(Date, Occurrence)> {
  days = counted_days(years)
  var found = List<(Date, Occurrence)>()
  for day, lunar in days {
    if lunar.month != when.month { continue }
    is_doubled =
      years.any(year => year.first_day.year == lunar.year and year.leap?.number == lunar.month)
    is_other_month = when.if_doubled == if lunar.is_leap { :ordinary } else { :leap }
    if is_doubled and is_other_month { continue }

    next = days_after(day, 1)
    is_cut_short = when.day == 30 and lunar.day == 29 and days.get(next)?.day != 30
    kept = Occurrence {
      year: lunar.year,
      in_leap_month: lunar.is_leap,
      adjustment: none,
      date: day,
    }

    if lunar.day == when.day {
      found.push((day, kept))
    } else if is_cut_short and when.if_missing is :day_before {
      found.push((day, Occurrence { ..kept, adjustment: :day_before }))
    } else if is_cut_short and when.if_missing is :day_after and days.has(next) {
      found.push((next, Occurrence { ..kept, adjustment: :day_after, date: next }))
    }
  }

  found
}

// Few drawn days would be missing, doubled or at the turn of a year by chance.
pub fn awkward_versions(drawn: Yearly, years: [LunarYear]) -> List<Yearly> {
  doubled = years.filter_map(year => year.leap?.number).first() else 12
  [
    drawn,
    Yearly { ..drawn, month: doubled, day: 30 },
    Yearly { ..drawn, month: 12, day: 30 },
    Yearly { ..drawn, month: 1, day: 1 },
  ]
}

test "any range of any table has the days that a walk finds, across year ends and gaps" (
  table: DrawnTable,
  drawn: Yearly,
) {
  years = table.entered()
  (almanac, ends) = (almanac_of(years), telling_days(years))
  for when in awkward_versions(drawn, years) {
    walked = walk(when, years)
    for first in ends {
      for last in ends {
        expected = walked.filter(((day, _)) => first <= day <= last).map(((_, kept)) => kept)
        expect when.between(almanac, first, last) == expected
      }
    }
  }
}
