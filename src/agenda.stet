// Puts the temple's observances and a household's own days on their dates.
import time { Date, YearMonth }
import server/backend { Now, User }
import ../share/lunar { LunarDate }
import ./access { Member }
import ./dates { Day, date_in_tainan, day_of }
import ./following
import ./households
import ./state { Occasion, State }
import ./yearly { IfMissing, Occurrence }

pub type Kind = observance(is_followed: Bool) | remembrance(occasion: Occasion, years_on: Int?)

// `id` is the observance's, or the remembrance day's.
pub data Entry { day: Day, id: Text, name: Text, kind: Kind, adjustment: IfMissing? }

// `table_ends` is set if the entries stop early, because the table does.
pub data Upcoming {
  today: Date,
  lunar_today: LunarDate?,
  household: Text?,
  entries: List<Entry>,
  table_ends: Date?,
}

// Gives a household its next twelve months.
export query upcoming(user: User, db: State, now: Now) -> Upcoming {
  (member, today) = (access.find_member(db, user), date_in_tainan(now))
  horizon = today.plus_months(12) else panic("the clock is before the year 9999")
  known = db.almanac.known_through(today)
  last = min(horizon, known else today)
  Upcoming {
    today,
    lunar_today: db.almanac.to_lunar(today),
    household: member.map(it => households.name_of(db, it.household_id)),
    entries: entries(db, member, today, last).filter(entry => entry.kind is not :observance(false)),
    table_ends: if last < horizon { known } else { none },
  }
}

pub data Square { date: Date, lunar: LunarDate? }

pub data CalendarMonth {
  month: YearMonth,
  today: Date,
  squares: List<Square>,
  entries: List<Entry>,
}

// Gives a Gregorian month, or else this one. It has every observance, followed or not.
export query calendar(user: User, db: State, now: Now, asked: YearMonth?) -> CalendarMonth {
  today = date_in_tainan(now)
  month = asked else today.year_month()
  (first, last) = (month.first_day(), month.last_day())
  CalendarMonth {
    month,
    today,
    squares: first.through(last).map(date => Square { date, lunar: db.almanac.to_lunar(date) }),
    entries: entries(db, access.find_member(db, user), first, last),
  }
}

// They're in order of date, and on each date the household's own days come first.
fn entries(db: State, member: Member?, first: Date, last: Date) -> List<Entry> {
  var found = List<Entry>(), followed = List<Text>()
  if member is some(it) {
    found = remembrance_entries(db, it, first, last)
    followed = following.followed_by(db, it)
  }

  for row in db.observances.all() {
    (id, observance) = (row.key(), row.value())
    for kept in observance.when.between(db.almanac, first, last) {
      found.push(entry_for(db, kept, id, observance.name, :observance(followed.has(id))))
    }
  }

  found.sorted_by(entry => entry.day.date)
}

fn remembrance_entries(db: State, member: Member, first: Date, last: Date) -> List<Entry> {
  var found = List<Entry>()
  for (id, day) in member.remembrances(db) {
    for kept in day.when.between(db.almanac, first, last) {
      years_on: Int? = if day.year is some(year) and year < kept.year {
        kept.year - year
      } else {
        none
      }

      found.push(entry_for(db, kept, id, day.name, :remembrance(day.occasion, years_on)))
    }
  }

  found
}

fn entry_for(db: State, kept: Occurrence, id: Str, name: Str, kind: Kind) -> Entry {
  date = kept.date else panic("`between` gives only those that have a date")
  day = day_of(db.almanac, date) else panic("every date that a day falls on is in the table")
  Entry { day, id, name, kind, adjustment: kept.adjustment }
}
