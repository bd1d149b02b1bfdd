// Reading the month table, and the staff's changes to it.
import calls { CallError, Edit, Seen }
import time { Date }
import server/backend { Staff, User }
import ../share/lunar { Flaw, LunarYear, NewYearsDay }
import ./almanac { Misfit }
import ./state { State }

export query list(_user: User, db: State) -> List<LunarYear> { db.almanac.all_years() }

// The day after the table ends, which is where the next year usually begins.
export query next_first_day(_staff: Staff, db: State) -> NewYearsDay? {
  latest = try db.almanac.all_years().last()
  NewYearsDay.of(Date.from_day_number(latest.end()))
}

export query to_correct(_staff: Staff, db: State, number: Int) -> LunarYear { find(db, number) }

// allow(mass-assignment): staff enter every part of a year.
export mutation add(_staff: Staff, edit db: State, year: LunarYear) -> Int {
  if db.almanac.year(year.number()) is not none {
    fail calls.invalid(`{year} is already in the table.`).with_value("year", "{year.number()}")
  }

  save(edit db, year)
  year.number()
}

// allow(mass-assignment): staff enter every part of a year.
export mutation correct(
  _staff: Staff,
  edit db: State,
  number: Int,
  change: Edit<LunarYear>,
) -> LunarYear {
  year = change.over(find(db, number))
  if year.number() != number {
    fail calls.invalid(`This year has to begin in {year}.`).with_value("year", "{number}")
  }

  save(edit db, year)
  year
}

// allow(mass-assignment): what was seen is only compared.
export mutation remove(_staff: Staff, edit db: State, seen: Seen<LunarYear>) {
  number = seen.value.number()
  seen.check_unchanged(find(db, number))
  db.almanac.remove(number)
}

fn find(db: State, number: Int) -> LunarYear {
  db.almanac.year(number) else fail calls.not_found("That year isn't in the table.")
}

fn save(edit db: State, year: LunarYear) {
  db.almanac.put(year) catch refusal {
    fail match refusal {
      Flaw(flaw) => explain_flaw(year, flaw)
      Misfit(misfit) => explain_misfit(year, misfit.neighbor)
    }
  }
}

fn explain_flaw(year: LunarYear, flaw: Flaw) -> CallError {
  match flaw {
    :wrong_length if year.leap is none => calls.invalid(
      `These months add up to {days} days, but a year with no leap month has 353 to 355.`
    ).with_value("days", "{year.day_count()}")
    :wrong_length => calls.invalid(
      `These months add up to {days} days, but a year with a leap month has 383 to 385.`
    ).with_value("days", "{year.day_count()}")
    :wrong_end(next_first_day) => calls.invalid(
      `The next year would begin on {date}, but a year begins between January 21 and February 20. Check the leap month.`
    ).with_value("date", "{next_first_day}")
  }
}

fn explain_misfit(year: LunarYear, neighbor: LunarYear) -> CallError {
  refusal = if neighbor.number() < year.number() {
    calls.invalid(
      `To follow {other}, this year has to begin on {date}. If it doesn't, correct {other} first.`
    ).with_value("date", "{Date.from_day_number(neighbor.end())}")
  } else {
    calls.invalid(
      `These months add up to {days} days, but there are {room} before {other} begins. Check New Year's Day, the lengths and the leap month. If they're right, delete {other}, save this year, and then enter {other} again.`
    )
      .with_value("days", "{year.day_count()}")
      .with_value("room", "{neighbor.start() - year.start()}")
  }

  refusal.with_value("other", "{neighbor.number()}")
}
