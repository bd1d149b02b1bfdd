// Puts the temple's observances and a household's own days on their dates.
import time { Date, YearMonth }
import server/backend { Now, User }
import ../share/lunar { LunarDate }
import ./access { Member }
import ./dates { Day, date_in_tainan, day_of }
import ./following
import ./households
import ./state { Occasion, Remembrance, State }
import ./yearly { IfMissing, Occurrence }

pub type Kind = observance(is_followed: Bool) | remembrance(occasion: Occasion, years_on: Int?)

// `id` is the observance's, or the remembrance day's.
pub data Entry { day: Day, id: Text, name: Text, kind: Kind, adjustment: IfMissing? }

// `table_ends` is set if the entries stop early, because the table does.
pub data Upcoming {
  today: Date,
  lunar_today: LunarDate?,
  household: Text?,
  entries: List<Entry>,
  table_ends: Date?,
}

// Gives a household its next twelve months.
export query upcoming(user: User, db: State, now: Now) -> Upcoming {
  claim succeeds and result.today == date_in_tainan(now)
  claim succeeds and result.is_right(db, access.find_member(db, user))

  (member, today) = (access.find_member(db, user), date_in_tainan(now))
  horizon = today.plus_months(12) else panic("the clock is before the year 9999")
  known = db.almanac.known_through(today)
  last = min(horizon, known else today)
  all = entries(db, member, today, last)
  shown = all.filter(entry => entry.kind is not :observance(false))
  prove if known is none { shown.is_empty() } by {
    prove every entry in all {
      db.almanac.covers(entry.day.date) and entry.day.date == today
    }
  }

  prove are_true(shown, db, member, today, last)
  prove are_by_date(shown)
  prove has_own_days(shown, db, member, today, last)
  prove every id: Text {
    if follows(db, member, id) { has_observance(shown, db, id, today, last) }
  }

  Upcoming {
    today,
    lunar_today: db.almanac.to_lunar(today),
    household: member.map(it => households.name_of(db, it.household_id)),
    entries: shown,
    table_ends: if last < horizon { known } else { none },
  }
}

pub data Square { date: Date, lunar: LunarDate? }

pub data CalendarMonth {
  month: YearMonth,
  today: Date,
  squares: List<Square>,
  entries: List<Entry>,
}

// Gives a Gregorian month, or else this one. It has every observance, followed or not.
export query calendar(user: User, db: State, now: Now, asked: YearMonth?) -> CalendarMonth {
  claim succeeds and result.month == (asked else date_in_tainan(now).year_month())
  claim succeeds and result.is_right(db, access.find_member(db, user))

  today = date_in_tainan(now)
  month = asked else today.year_month()
  (first, last) = (month.first_day(), month.last_day())
  CalendarMonth {
    month,
    today,
    squares: first.through(last).map(date => Square { date, lunar: db.almanac.to_lunar(date) }),
    entries: entries(db, access.find_member(db, user), first, last),
  }
}

// They're in order of date, and on each date the household's own days come first.
fn entries(db: State, member: Member?, first: Date, last: Date) -> List<Entry> {
  claim are_true(result, db, member, first, last) and are_by_date(result)
  claim has_own_days(result, db, member, first, last)
  claim every id: Text { has_observance(result, db, id, first, last) }

  var found = List<Entry>(), followed = List<Text>()
  if member is some(it) {
    found = remembrance_entries(db, it, first, last)
    followed = following.followed_by(db, it)
  }

  for row in db.observances.all() {
    invariant are_true(found, db, member, first, last)
      and has_own_days(found, db, member, first, last)
    invariant every id: Text {
      _rest.rows_left().has(id) or has_observance(found, db, id, first, last)
    }

    (id, observance) = (row.key(), row.value())
    times = observance.when.between(db.almanac, first, last)
    more =
      times.map(kept => entry_for(db, kept, id, observance.name, :observance(followed.has(id))))
    prove every at, kept in times { more[at].stands_for(kept, db, member) }
    prove has_observance(more, db, id, first, last)
    found.append(more)
  }

  found.sorted_by(entry => entry.day.date)
}

fn remembrance_entries(db: State, member: Member, first: Date, last: Date) -> List<Entry> {
  claim are_true(result, db, member, first, last) and has_own_days(result, db, member, first, last)

  days = member.remembrances(db)
  var found = List<Entry>()
  for done, (id, day) in days {
    invariant are_true(found, db, member, first, last)
    invariant every i in 0..done { has_own_day(found, db, member, days[i].0, first, last) }

    times = day.when.between(db.almanac, first, last)
    more = times.map(
      kept => entry_for(db, kept, id, day.name, :remembrance(day.occasion, years_on(day, kept)))
    )
    prove every at, kept in times { more[at].stands_for(kept, db, member) }
    prove has_own_day(more, db, member, id, first, last)
    found.append(more)
  }

  found
}

fn years_on(day: Remembrance, kept: Occurrence) -> Int? {
  if day.year is some(year) and year < kept.year { kept.year - year } else { none }
}

fn entry_for(db: State, kept: Occurrence, id: Str, name: Str, kind: Kind) -> Entry {
  date = kept.date else panic("`between` gives only those that have a date")
  day = day_of(db.almanac, date) else panic("every date that a day falls on is in the table")
  Entry { day, id, name, kind, adjustment: kept.adjustment }
}

// ## What the claims mean

spec fn Upcoming.is_right(self, db: State, member: Member?) -> Bool {
  if @lunar_today != db.almanac.to_lunar(@today) { return false }
  known = db.almanac.known_through(@today) else return @entries.is_empty() and @table_ends is none
  horizon = @today.plus_months(12) else return false
  last = if known < horizon { known } else { horizon }
  (if known < horizon { @table_ends == known } else { @table_ends is none })
    and are_true(@entries, db, member, @today, last)
    and are_by_date(@entries)
    and has_own_days(@entries, db, member, @today, last)
    and (every id: Text {
      if follows(db, member, id) { has_observance(@entries, db, id, @today, last) }
    })
    and every entry in @entries { entry.kind is not :observance(false) }
}

spec fn CalendarMonth.is_right(self, db: State, member: Member?) -> Bool {
  (first, last) = (@month.first_day(), @month.last_day())
  @squares.map(square => square.date) == first.through(last)
    and (every square in @squares { square.lunar == db.almanac.to_lunar(square.date) })
    and are_true(@entries, db, member, first, last)
    and are_by_date(@entries)
    and has_own_days(@entries, db, member, first, last)
    and every id: Text { has_observance(@entries, db, id, first, last) }
}

spec fn are_true(listed: [Entry], db: State, member: Member?, first: Date, last: Date) -> Bool {
  every entry in listed {
    first <= entry.day.date <= last
      and entry.day.is_in(db.almanac)
      and any kept: Occurrence { entry.stands_for(kept, db, member) }
  }
}

// Whether a saved row comes round as `kept`, and bears out all that the entry says.
spec fn Entry.stands_for(self, kept: Occurrence, db: State, member: Member?) -> Bool {
  if kept.date != @day.date or kept.adjustment != @adjustment { return false }
  match @kind {
    :observance(is_followed) => {
      saved = db.observances.row(@id) else return false
      saved.when.occurs(db.almanac, kept)
        and @name == saved.name
        and is_followed == follows(db, member, @id)
    }
    :remembrance(occasion, count) => {
      saved = member?.saved_day(db, @id) else return false
      years = kept.year - (saved.year else kept.year)
      saved.when.occurs(db.almanac, kept)
        and @name == saved.name
        and occasion == saved.occasion
        and if years > 0 { count == years } else { count is none }
    }
  }
}

spec fn follows(db: State, member: Member?, id: Text) -> Bool {
  member is some(it) and db.follows.row((it.household_id, id)) is not none
}

spec fn are_by_date(listed: [Entry]) -> Bool {
  every j, later in listed {
    every i in 0..j { listed[i].day.date <= later.day.date }
  }
}

spec fn has_own_days(listed: [Entry], db: State, member: Member?, first: Date, last: Date) -> Bool {
  every id: Text {
    if member is some(it) { has_own_day(listed, db, it, id, first, last) }
  }
}

// These two say that a saved day is listed on every date in the range that it falls on.
spec fn has_own_day(
  listed: [Entry],
  db: State,
  member: Member,
  id: Text,
  first: Date,
  last: Date,
) -> Bool {
  every date: Date {
    if member.saved_day(db, id) is some(saved)
        and first <= date <= last
        and saved.when.falls_on(db.almanac, date) {
      any entry in listed {
        entry.id == id and entry.day.date == date and entry.kind is :remembrance(_, _)
      }
    }
  }
}

spec fn has_observance(listed: [Entry], db: State, id: Text, first: Date, last: Date) -> Bool {
  every date: Date {
    if db.observances.row(id) is some(saved)
        and first <= date <= last
        and saved.when.falls_on(db.almanac, date) {
      any entry in listed {
        entry.id == id and entry.day.date == date and entry.kind is :observance(_)
      }
    }
  }
}
