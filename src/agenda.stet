// Puts the temple's observances and a household's own days on their dates.
import time { Date, YearMonth }
import server/backend { Now, User }
import ../share/lunar { LunarDate }
import ./access { Member }
import ./almanac { Almanac }
import ./dates { Day, date_in_tainan, day_of }
import ./day_kind { DayKind, DetailedKind }
import ./following
import ./households
import ./hundredth_day
import ./state { Observance, Remembrance, State }
import ./yearly { IfMissing, Occurrence, Yearly }

// `id` is the observance's, or the remembrance day's.
pub data Entry { day: Day, id: Text, name: Text, kind: DetailedKind, adjustment: IfMissing? }

// `table_ends` is set if the entries stop early, because the table does.
pub data Upcoming {
  today: Date,
  lunar_today: LunarDate?,
  household: Text?,
  entries: List<Entry>,
  table_ends: Date?,
}

// Gives a household its next twelve months.
export query upcoming(user: User, db: State, now: Now) -> Upcoming {
  claim succeeds and result.today == date_in_tainan(now)
  claim succeeds and result.is_right(db.almanac, sources_for(db, access.find_member(db, user)))

  (member, today) = (access.find_member(db, user), date_in_tainan(now))
  horizon = today.plus_months(12) else panic("the clock is before the year 9999")
  known = db.almanac.known_through(today)
  last = min(horizon, known else today)
  sources = sources_for(db, member)
  shown = coming_up(db.almanac, sources, today, last)
  prove if known is none { shown.is_empty() }

  Upcoming {
    today,
    lunar_today: db.almanac.to_lunar(today),
    household: member.map(it => households.name_of(db, it.household_id)),
    entries: shown,
    table_ends: if last < horizon { known } else { none },
  }
}

// Lists a household's own days and the observances that it follows, for the page or a reminder.
pub fn coming_up(almanac: Almanac, sources: Sources, first: Date, last: Date) -> List<Entry> {
  claim are_true(result, almanac, sources, first, last) and are_by_date(result)
  claim every entry in result { entry.kind is not :observance(false) }
  claim has_own_days(result, almanac, sources, first, last)
  claim every (id, saved) in sources.observances {
    if sources.followed.has(id) {
      has_dates(result, almanac, :observance, id, saved.when, first, last)
    }
  }

  entries(almanac, sources, first, last).filter(entry => entry.kind is not :observance(false))
}

pub data Square { date: Date, lunar: LunarDate? }

pub data CalendarMonth {
  month: YearMonth,
  today: Date,
  lunar_today: LunarDate?,
  squares: List<Square>,
  entries: List<Entry>,
}

// Gives a Gregorian month, or else this one. It has every observance, followed or not.
export query calendar(user: User, db: State, now: Now, asked: YearMonth?) -> CalendarMonth {
  claim succeeds and result.today == date_in_tainan(now)
  claim succeeds and result.month == (asked else date_in_tainan(now).year_month())
  claim succeeds and result.is_right(db.almanac, sources_for(db, access.find_member(db, user)))

  today = date_in_tainan(now)
  month = asked else today.year_month()
  (first, last) = (month.first_day(), month.last_day())
  CalendarMonth {
    month,
    today,
    lunar_today: db.almanac.to_lunar(today),
    squares: first.through(last).map(date => Square { date, lunar: db.almanac.to_lunar(date) }),
    entries: entries(db.almanac, sources_for(db, access.find_member(db, user)), first, last),
  }
}

// The rows that one person's lists are made from. What lists them isn't given the State, so it
// can't depend on another household's.
pub data Sources {
  observances: List<(Text, Observance)>,
  followed: List<Text>,
  own_days: List<(Text, Remembrance)>,
}

pub fn sources_for(db: State, member: Member?) -> Sources {
  claim every (id, saved) in result.observances { db.observances.row(id) == saved }
  claim every id: Text {
    if db.observances.row(id) is some(saved) { result.observances.has((id, saved)) }
  }

  claim every (id, saved) in result.own_days { member?.saved_day(db, id) == saved }
  claim every id: Text {
    if member?.saved_day(db, id) is some(saved) { result.own_days.has((id, saved)) }
  }

  claim every id: Text {
    result.followed.has(id)
      == (member is some(it) and db.follows.row((it.household_id, id)) is not none)
  }

  observances = db.observances.all().to_list()
  it = member else return Sources { observances, followed: [], own_days: [] }
  Sources { observances, followed: following.followed_by(db, it), own_days: it.remembrances(db) }
}

// They're in order of date, and on each date the household's own days come first.
fn entries(almanac: Almanac, sources: Sources, first: Date, last: Date) -> List<Entry> {
  claim are_true(result, almanac, sources, first, last) and are_by_date(result)
  claim has_own_days(result, almanac, sources, first, last)
  claim every (id, saved) in sources.observances {
    has_dates(result, almanac, :observance, id, saved.when, first, last)
  }

  var found = remembrance_entries(almanac, sources, first, last)
  for done, (id, observance) in sources.observances {
    invariant are_true(found, almanac, sources, first, last)
      and has_own_days(found, almanac, sources, first, last)
    invariant every i in 0..done {
      has_dates(
        found,
        almanac,
        :observance,
        sources.observances[i].0,
        sources.observances[i].1.when,
        first,
        last,
      )
    }

    kind = DetailedKind.observance(sources.followed.has(id))
    times = observance.when.between(almanac, first, last)
    more = times.map(kept => entry_for(almanac, kept, id, observance.name, kind))
    prove every at, kept in times { more[at].stands_for(kept, almanac, sources) }
    prove has_dates(more, almanac, :observance, id, observance.when, first, last)
    found.append(more)
  }

  found.sorted_by(entry => entry.day.date)
}

fn remembrance_entries(almanac: Almanac, sources: Sources, first: Date, last: Date) -> List<Entry> {
  claim are_true(result, almanac, sources, first, last)
    and has_own_days(result, almanac, sources, first, last)

  var found = List<Entry>()
  for (id, day) in sources.own_days {
    invariant are_true(found, almanac, sources, first, last)

    times = day.when.between(almanac, first, last)
    more = times.map(
      kept => entry_for(
        almanac,
        kept,
        id,
        day.name,
        :remembrance(day.occasion, years_on(day, kept)),
      )
    )
    prove every at, kept in times { more[at].stands_for(kept, almanac, sources) }
    prove has_dates(more, almanac, :remembrance, id, day.when, first, last)
    found.append(more)
    if hundredth_day.between(almanac, day, first, last) is some(hundredth) {
      found.push(Entry {
        day: hundredth,
        id,
        name: day.name,
        kind: :hundredth_day,
        adjustment: none,
      })
    }
  }

  found
}

fn years_on(day: Remembrance, kept: Occurrence) -> Int? {
  if day.year is some(year) and year < kept.year { kept.year - year } else { none }
}

fn entry_for(almanac: Almanac, kept: Occurrence, id: Str, name: Str, kind: DetailedKind) -> Entry {
  date = kept.date else panic("`between` gives only those that have a date")
  day = day_of(almanac, date) else panic("every date that a day falls on is in the table")
  Entry { day, id, name, kind, adjustment: kept.adjustment }
}

// ## What the claims mean

spec fn Upcoming.is_right(self, almanac: Almanac, sources: Sources) -> Bool {
  if @lunar_today != almanac.to_lunar(@today) { return false }
  known = almanac.known_through(@today) else return @entries.is_empty() and @table_ends is none
  horizon = @today.plus_months(12) else return false
  last = if known < horizon { known } else { horizon }
  (if known < horizon { @table_ends == known } else { @table_ends is none })
    and are_true(@entries, almanac, sources, @today, last)
    and are_by_date(@entries)
    and has_own_days(@entries, almanac, sources, @today, last)
    and (every (id, saved) in sources.observances {
      if sources.followed.has(id) {
        has_dates(@entries, almanac, :observance, id, saved.when, @today, last)
      }
    })
    and every entry in @entries { entry.kind is not :observance(false) }
}

spec fn CalendarMonth.is_right(self, almanac: Almanac, sources: Sources) -> Bool {
  (first, last) = (@month.first_day(), @month.last_day())
  @lunar_today == almanac.to_lunar(@today)
    and @squares.map(square => square.date) == first.through(last)
    and (every square in @squares { square.lunar == almanac.to_lunar(square.date) })
    and are_true(@entries, almanac, sources, first, last)
    and are_by_date(@entries)
    and has_own_days(@entries, almanac, sources, first, last)
    and every (id, saved) in sources.observances {
      has_dates(@entries, almanac, :observance, id, saved.when, first, last)
    }
}

pub spec fn are_true(
  listed: [Entry],
  almanac: Almanac,
  sources: Sources,
  first: Date,
  last: Date,
) -> Bool {
  every entry in listed {
    first <= entry.day.date <= last
      and entry.day.is_in(almanac)
      and if entry.kind is :hundredth_day {
        entry.is_true_hundredth(almanac, sources)
      } else {
        any kept: Occurrence { entry.stands_for(kept, almanac, sources) }
      }
  }
}

// Whether a saved day has its hundredth on this date. That's never said to have been moved.
spec fn Entry.is_true_hundredth(self, almanac: Almanac, sources: Sources) -> Bool {
  @adjustment is none and any (id, saved) in sources.own_days {
    id == @id and @name == saved.name and hundredth_day.falls_on(almanac, saved, @day.date)
  }
}

// Whether a saved row comes round as `kept`, and bears out all that the entry says.
spec fn Entry.stands_for(self, kept: Occurrence, almanac: Almanac, sources: Sources) -> Bool {
  if kept.date != @day.date or kept.adjustment != @adjustment { return false }
  match @kind {
    :observance(is_followed) => any (id, saved) in sources.observances {
      id == @id
        and saved.when.occurs(almanac, kept)
        and @name == saved.name
        and is_followed == sources.followed.has(id)
    }
    :remembrance(occasion, count) => any (id, saved) in sources.own_days {
      id == @id
        and saved.when.occurs(almanac, kept)
        and @name == saved.name
        and occasion == saved.occasion
        and if saved.year is some(year) and kept.year - year > 0 {
          count == kept.year - year
        } else {
          count is none
        }
    }
    :hundredth_day => false
  }
}

pub spec fn are_by_date(listed: [Entry]) -> Bool {
  every j, later in listed {
    every i in 0..j { listed[i].day.date <= later.day.date }
  }
}

spec fn has_own_days(
  listed: [Entry],
  almanac: Almanac,
  sources: Sources,
  first: Date,
  last: Date,
) -> Bool {
  every (id, saved) in sources.own_days {
    has_dates(listed, almanac, :remembrance, id, saved.when, first, last)
      and has_hundredth(listed, almanac, id, saved, first, last)
  }
}

spec fn has_hundredth(
  listed: [Entry],
  almanac: Almanac,
  id: Text,
  saved: Remembrance,
  first: Date,
  last: Date,
) -> Bool {
  every date: Date {
    if first <= date <= last and hundredth_day.falls_on(almanac, saved, date) {
      any entry in listed {
        entry.id == id and entry.day.date == date and entry.kind is :hundredth_day
      }
    }
  }
}

// Whether a yearly day is listed, as its own kind, on every date in the range that it falls on.
spec fn has_dates(
  listed: [Entry],
  almanac: Almanac,
  kind: DayKind,
  id: Text,
  when: Yearly,
  first: Date,
  last: Date,
) -> Bool {
  every date: Date {
    if first <= date <= last and when.falls_on(almanac, date) {
      any entry in listed {
        entry.id == id and entry.day.date == date and entry.kind.is_a(kind)
      }
    }
  }
}
