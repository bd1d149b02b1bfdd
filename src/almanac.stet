// The month table, which is every lunar year that the temple has entered.
import time { Date }
import server/store
import ../share/lunar { LunarDate, LunarYear, no_day_has_two_dates }

pub type Almanac { years: Map<Int, LunarYear> = Map() }
  claim every number, year in @years { year.number() == number }
  // No day is in two years, and each year begins on the day after the one before it ends.
  // allow(slow-guard): there are at most 300 years.
  claim every m, earlier in @years {
    every n, later in @years {
      (if m < n { earlier.end() <= later.start() })
        and (if m + 1 == n { earlier.end() == later.start() })
    }
  }

pub Almanac is store.Row

// A year was refused because it doesn't meet this one, which is already in the table.
pub data Misfit { neighbor: LunarYear }

pub fn Almanac.new() -> Almanac { Almanac {} }

pub fn Almanac.year(self, number: Int) -> LunarYear? { @years.get(number) }

pub fn Almanac.all_years(self) -> List<LunarYear> {
  claim is_permutation(result, @years.values())
  claim every i in 1..result.size { result[i - 1].number() < result[i].number() }

  @years.values().sorted_by(year => year.number())
}

// Returns the last day that the table reaches from `date` without a gap.
pub fn Almanac.known_through(self, date: Date) -> Date? {
  claim (result is not none) == @covers(date)

  // It passes no gap, and stops only at one.
  claim if result is some(last) {
    date <= last and @covers_all(date, last) and not @has_day(last.day_number() + 1)
  }

  var year = try @year((try @to_lunar(date)).year)
  while @year(year.number() + 1) is some(next) {
    invariant @year(year.number()) == year and date.day_number() < year.end()
    invariant every day_number in date.day_number()..year.end() { @has_day(day_number) }

    year = next
  }

  proof year.ends_in_the_next_year()
  prove every _, other in @years { not other.has_day(year.end()) } by {
    other.ends_in_the_next_year()
  }

  year.last_day()
}

// Adds a year, or replaces the one that has its number.
pub fn Almanac.put(edit self, year: LunarYear) {
  // A year is refused only if it can't be real, or else doesn't meet one that's there. The refusal
  // then names such a year.
  claim succeeds
    == (year.flaw() is none and every _, other in old @years { not clash(year, other) })
  claim if fails Misfit { neighbor } {
    year.flaw() is none and clash(year, neighbor) and @year(neighbor.number()) == neighbor
  }

  claim if fails { identical(self, old self) } else { @year(year.number()) == year }
  claim every number: Int {
    number == year.number() or @year(number) == (old self).year(number)
  }

  if year.flaw() is some(flaw) { fail flaw }
  for _, other in @years {
    if other.number() < year.number() and not fit(other, year) { fail Misfit { neighbor: other } }
    if year.number() < other.number() and not fit(year, other) { fail Misfit { neighbor: other } }
  }

  @years[year.number()] = year
}

pub fn Almanac.remove(edit self, number: Int) {
  claim @year(number) is none
  claim every other: Int { other == number or @year(other) == (old self).year(other) }

  _ = @years.swap_remove(number)
}

// Whether each year that has a flaw was already there, just as it is now.
pub fn Almanac.has_no_new_flaw(self, before: Almanac) -> Bool {
  @years.all((number, year) => before.years.get(number) == year or year.flaw() is none)
}

// Says whether two years can't both be in the table, without using `fit`.
spec fn clash(a: LunarYear, b: LunarYear) -> Bool {
  (a.number() + 1 == b.number() and a.end() != b.start())
    or (b.number() + 1 == a.number() and b.end() != a.start())
    or (a.number() != b.number() and a.start() < b.end() and b.start() < a.end())
}

fn fit(earlier: LunarYear, later: LunarYear) -> Bool {
  is_next = earlier.number() + 1 == later.number()
  if is_next { earlier.end() == later.start() } else { earlier.end() <= later.start() }
}

// ## Converting dates

spec fn Almanac.has_day(self, day_number: Int) -> Bool {
  any _, year in @years { year.has_day(day_number) }
}

pub spec fn Almanac.covers(self, date: Date) -> Bool { @has_day(date.day_number()) }

pub spec fn Almanac.covers_all(self, first: Date, last: Date) -> Bool {
  every day_number in first.day_number()..=last.day_number() { @has_day(day_number) }
}

pub fn Almanac.to_lunar(self, date: Date) -> LunarDate? {
  // Every date in the table converts, and no other does.
  claim (result is not none) == @covers(date)
  claim if result is some(lunar) { @to_gregorian(lunar) == date }

  for _, year in @years {
    if year.date_of(date.day_number()) is some(lunar) { return lunar }
  }

  none
}

pub fn Almanac.to_gregorian(self, lunar: LunarDate) -> Date? {
  // Every date that exists in the table converts, and no other does.
  claim (result is not none)
    == (@years.get(lunar.year) is some(entered)
      and if lunar.is_leap {
        entered.leap is some(leap) and leap.number == lunar.month and lunar.day <= leap.length
      } else {
        lunar.day <= entered.lengths[lunar.month - 1]
      })

  claim if result is some(date) {
    @covers(date) and @year(lunar.year)?.day_number_of(lunar) == date.day_number()
  }

  year = try @years.get(lunar.year)
  Date.from_day_number(try year.day_number_of(lunar))
}

pub proof fn lunar_dates_convert_back(almanac: Almanac, lunar: LunarDate) {
  claim if almanac.to_gregorian(lunar) is some(date) { almanac.to_lunar(date) == lunar }

  if almanac.to_gregorian(lunar) is some(date)
      and almanac.to_lunar(date) is some(back)
      and almanac.years.get(lunar.year) is some(year) {
    no_day_has_two_dates(year, lunar, back)
  }
}
