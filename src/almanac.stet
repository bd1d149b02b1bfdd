// The month table, which is every lunar year that the temple has entered.
import server/store
import ../share/lunar { LunarYear }

pub type Almanac { years: Map<Int, LunarYear> = Map() }
  claim every number, year in @years { year.number() == number }
  // No day is in two years, and each year begins on the day after the one before it ends.
  // allow(slow-guard): there are at most 300 years.
  claim every m, earlier in @years {
    every n, later in @years {
      (if m < n { earlier.end() <= later.start() })
        and (if m + 1 == n { earlier.end() == later.start() })
    }
  }

pub Almanac is store.Row

// A year was refused because it doesn't meet this one, which is already in the table.
pub data Misfit { neighbor: LunarYear }

pub fn Almanac.new() -> Almanac { Almanac {} }

pub fn Almanac.year(self, number: Int) -> LunarYear? { @years.get(number) }

pub fn Almanac.all_years(self) -> List<LunarYear> {
  @years.values().sorted_by(year => year.number())
}

// Adds a year, or replaces the one that has its number.
pub fn Almanac.put(edit self, year: LunarYear) {
  claim if fails { identical(self, old self) } else { @year(year.number()) == year }

  for _, other in @years {
    if other.number() < year.number() and not fit(other, year) { fail Misfit { neighbor: other } }
    if year.number() < other.number() and not fit(year, other) { fail Misfit { neighbor: other } }
  }

  @years[year.number()] = year
}

fn fit(earlier: LunarYear, later: LunarYear) -> Bool {
  is_next = earlier.number() + 1 == later.number()
  if is_next { earlier.end() == later.start() } else { earlier.end() <= later.start() }
}
