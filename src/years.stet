// Reading the month table, and the staff's changes to it.
import calls { CallError }
import time { Date }
import server/backend { Staff, User }
import ../share/lunar { LunarYear }
import ./state { State }

export query list(_user: User, db: State) -> List<LunarYear> { db.almanac.all_years() }

// allow(mass-assignment): staff enter every part of a year.
export mutation add(_staff: Staff, edit db: State, year: LunarYear) -> Int {
  if db.almanac.year(year.number()) is not none {
    fail calls.invalid(`{year} is already in the table.`).with_value("year", "{year.number()}")
  }

  save(edit db, year)
  year.number()
}

fn save(edit db: State, year: LunarYear) {
  db.almanac.put(year) catch misfit { fail explain(year, misfit.neighbor) }
}

fn explain(year: LunarYear, neighbor: LunarYear) -> CallError {
  refusal = if neighbor.number() < year.number() {
    calls.invalid(
      `To follow {other}, this year has to begin on {date}. If it doesn't, correct {other} first.`
    ).with_value("date", "{Date.from_day_number(neighbor.end())}")
  } else {
    calls.invalid(
      `These months add up to {days} days, but there are {room} before {other} begins. Check their lengths and the leap month.`
    )
      .with_value("days", "{year.day_count()}")
      .with_value("room", "{neighbor.start() - year.start()}")
  }

  refusal.with_value("other", "{neighbor.number()}")
}
