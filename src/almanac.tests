import ../share/lunar {
  LeapMonth, MonthLength, YearShape, count_off, date, year_2026, year_2027, year_2028,
}

// These may have flaws, as years that an earlier release saved may.
pub fn almanac_of(years: [LunarYear]) -> Almanac {
  expect years.all(a => years.all(b => a.number() >= b.number() or fit(a, b)))
  Almanac { years: Map.of(years, year => (year.number(), copy year)) }
}

// ## Drawn tables

type DaysLate = Int where 0 <= it <= 30
pub data DrawnYear { lengths: [MonthLength; 12], leap: LeapMonth, is_left_out: Bool }

// Four years in a row from 2026, any of which the temple may have left out.
pub data DrawnTable { days_late: DaysLate, years: [DrawnYear; 4] }

// As in the real calendar, a year has its leap month only if it would otherwise end too early.
pub fn DrawnTable.entered(self) -> List<LunarYear> {
  var entered = List<LunarYear>(), first_day = days_after(date("2026-01-21"), @days_late)
  for drawn in @years {
    is_short = days_after(first_day, drawn.lengths.sum()) < date("{first_day.year + 1}-01-21")
    leap: LeapMonth? = if is_short { drawn.leap } else { none }
    year = YearShape { lengths: drawn.lengths, leap }.beginning(first_day)
    first_day = days_after(first_day, count_off(year).size)
    if not drawn.is_left_out { entered.push(year) }
  }

  entered
}

// Gives each year's twelve months 354 or 355 days, so that staff can enter it.
pub fn DrawnTable.without_flaws(self) -> DrawnTable {
  var table = copy self
  for edit drawn in table.years {
    for month in 0..12 {
      if drawn.lengths.sum() < 354 { drawn.lengths[month] = 30 }
      if drawn.lengths.sum() > 355 { drawn.lengths[month] = 29 }
    }
  }

  table
}

pub fn days_after(day: Date, count: Int) -> Date { day.plus_days(count) else panic("too far") }

// Gives each day of these years its lunar date, by counting them off.
pub fn counted_days(years: [LunarYear]) -> Map<Date, LunarDate> {
  var days = Map<Date, LunarDate>()
  for year in years {
    for days_in, lunar in count_off(year) { days[days_after(year.first_day, days_in)] = lunar }
  }

  days
}

// Returns the days from `first` up to the first one that isn't known.
pub fn unbroken_from(days: Map<Date, LunarDate>, first: Date) -> List<Date> {
  var found = List<Date>()
  while days.has(days_after(first, found.size)) { found.push(days_after(first, found.size)) }
  found
}

// Returns the days on both sides of where each year begins and ends, and one in its middle.
pub fn telling_days(years: [LunarYear]) -> List<Date> {
  years.flat_map(year => {
    size = count_off(year).size
    [-1, 0, 170, size - 1, size].map(days_in => days_after(year.first_day, days_in))
  })
}

// ## Tests

test "well-known days convert both ways" {
  almanac = almanac_of([year_2026(), year_2027(), year_2028()])
  (day, lunar) = each(
    ("2026-09-25", LunarDate { year: 2026, month: 8, is_leap: false, day: 15 }),
    ("2027-02-05", LunarDate { year: 2026, month: 12, is_leap: false, day: 29 }),
    ("2027-02-06", LunarDate { year: 2027, month: 1, is_leap: false, day: 1 }),
    ("2028-05-28", LunarDate { year: 2028, month: 5, is_leap: false, day: 5 }),
    ("2028-06-27", LunarDate { year: 2028, month: 5, is_leap: true, day: 5 }),
    ("2028-10-03", LunarDate { year: 2028, month: 8, is_leap: false, day: 15 }),
  )
  expect almanac.to_lunar(date(day)) == lunar and almanac.to_gregorian(lunar) == date(day)
}

test "nothing is guessed before the table, after it or in a year that it leaves out" {
  almanac = almanac_of([year_2026(), year_2028()])
  expect almanac.to_lunar(date(each("2026-02-16", "2027-02-06", "2028-01-25", "2029-02-13")))
    is none
  expect almanac.to_gregorian(LunarDate { year: 2027, month: 1, is_leap: false, day: 1 }) is none
  expect almanac.to_gregorian(LunarDate { year: 2026, month: 2, is_leap: false, day: 30 }) is none
  expect almanac.to_gregorian(LunarDate { year: 2028, month: 4, is_leap: true, day: 1 }) is none
}

test "any year converts as counting off its days would" (shape: YearShape) {
  year = shape.beginning(date("2027-02-06"))
  almanac = almanac_of([year])
  for days_in, lunar in count_off(year) {
    expect almanac.to_gregorian(lunar) == year.first_day.plus_days(days_in)
  }
}

test "a year between two others has to meet both, and correcting it leaves them alone" {
  var almanac = almanac_of([year_2026(), year_2028()]), year = year_2027()
  year.lengths[0] = 29
  expect almanac.put(year) fails Misfit { neighbor } and neighbor == year_2028()
  almanac.put(year_2027())
  year.lengths[2] = 30
  almanac.put(year)
  expect almanac.all_years() == [year_2026(), year, year_2028()]
}

test "any table is known up to its first gap" (table: DrawnTable) {
  years = table.entered()
  (almanac, days) = (almanac_of(years), counted_days(years))
  for day in telling_days(years) {
    expect almanac.to_lunar(day) == days.get(day)
    expect almanac.known_through(day) == unbroken_from(days, day).last()
  }
}
