// What a member is due to be told on one morning, and what they've been told after it.
import time { Date }
import ../share/reminder_choices { DaysAhead }
import ./agenda { Entry, Sources }
import ./almanac { Almanac }
import ./dates { Day, next_day }
import ./hundredth_day
import ./state { Remembrance }
import ./yearly { Yearly }

// One date of a remembrance day, or else of an observance. It's a yearly one unless `is_hundredth`.
pub data Mention { is_remembrance: Bool, id: Text, date: Date, is_hundredth: Bool = false }

// `given` has each date that a mail may have given, which is taken back if its day moves.
// `announced` has those that the member has surely had as an entry, which aren't repeated early.
pub data Told { given: List<Mention> = [], announced: List<Mention> = [] }

// A date that the member was given, on which that day no longer falls.
pub data Moved { was: Mention, name: Text, next: Day? }

pub type Shortfall = stops_on(Date) | lacks_today

pub data Due { today: Date, moved: List<Moved>, entries: List<Entry>, shortfall: Shortfall? }

pub fn Due.is_empty(self) -> Bool {
  @moved.is_empty() and @entries.is_empty() and @shortfall is none
}

// `is_warned` says whether they've been told of a shortfall since the table last reached far
// enough.
pub fn on_morning(
  almanac: Almanac,
  sources: Sources,
  today: Date,
  days_ahead: DaysAhead,
  told: Told,
  is_warned: Bool,
) -> Due {
  claim result.today == today

  // Every entry is true, is within the days ahead, and is today's or else hasn't been announced.
  claim agenda.are_true(result.entries, almanac, sources, today, last_day_ahead(today, days_ahead))
    and agenda.are_by_date(result.entries)
  claim every entry in result.entries {
    entry.kind is not :observance(false)
      and (entry.day.date == today or not told.announced.has(mention_of(entry)))
  }

  // None is left out.
  claim every (id, saved) in sources.own_days {
    result.announces(true, id, :yearly(saved.when), almanac, days_ahead, told)
      and result.announces(true, id, :hundredth(saved), almanac, days_ahead, told)
  }

  claim every (id, saved) in sources.observances {
    if sources.followed.has(id) {
      result.announces(false, id, :yearly(saved.when), almanac, days_ahead, told)
    }
  }

  // Just the dates that have moved are taken back, each with its day's next date.
  claim every moved in result.moved {
    told.given.has(moved.was)
      and moved.was.date >= today
      and kept_day(sources, moved.was) is some((name, when))
      and moved.name == name
      and not when.falls_on(almanac, moved.was.date)
      and moved.next == when.next(almanac, today)
  }

  // Nobody is given a day that's past, or an anniversary, in place of a hundredth day.
  claim every moved in result.moved {
    if moved.was.is_remembrance and moved.was.is_hundredth and moved.next is some(day) {
      today <= day.date and any (id, saved) in sources.own_days {
        id == moved.was.id and hundredth_day.falls_on(almanac, saved, day.date)
      }
    }
  }

  claim every was in told.given {
    if was.date >= today
        and kept_day(sources, was) is some((_, when))
        and not when.falls_on(almanac, was.date) {
      any moved in result.moved { moved.was == was }
    }
  }

  claim result.shortfall == if is_warned { none } else { shortfall(almanac, today, days_ahead) }

  last = min(last_day_ahead(today, days_ahead), almanac.known_through(today) else today)
  near = agenda.coming_up(almanac, sources, today, last)
  Due {
    today,
    moved: told.given.filter_map(it => taken_back(almanac, sources, today, it)),
    entries: near.filter(it => it.day.date == today or not told.announced.has(mention_of(it))),
    shortfall: if is_warned { none } else { shortfall(almanac, today, days_ahead) },
  }
}

// Whether a day has an entry on each of its dates that the table reaches within the days ahead,
// apart from a later one than today that has been announced.
spec fn Due.announces(
  self,
  is_remembrance: Bool,
  id: Text,
  when: Timing,
  almanac: Almanac,
  days_ahead: Int,
  told: Told,
) -> Bool {
  is_hundredth = when is :hundredth(_)
  every date: Date {
    if 0 <= time.days_between(@today, date) <= days_ahead
        and almanac.covers_all(@today, date)
        and when.falls_on(almanac, date)
        and (date == @today
          or not told.announced.has(Mention { is_remembrance, id, date, is_hundredth })) {
      any entry in @entries {
        entry.id == id
          and entry.day.date == date
          and (entry.kind is not :observance(_)) == is_remembrance
          and (entry.kind is :hundredth_day) == is_hundredth
      }
    }
  }
}

fn last_day_ahead(today: Date, days_ahead: DaysAhead) -> Date {
  claim time.days_between(today, result) == days_ahead

  Date.from_day_number(today.day_number() + days_ahead)
}

fn mention_of(entry: Entry) -> Mention {
  Mention {
    is_remembrance: entry.kind is not :observance(_),
    id: entry.id,
    date: entry.day.date,
    is_hundredth: entry.kind is :hundredth_day,
  }
}

fn taken_back(almanac: Almanac, sources: Sources, today: Date, was: Mention) -> Moved? {
  claim if result is some(moved) { moved.was == was }
  claim (result is not none)
    == (was.date >= today
      and kept_day(sources, was) is some((_, its_when))
      and not its_when.falls_on(almanac, was.date))

  if was.date < today { return none }
  (name, when) = try kept_day(sources, was)
  if when.has_date(almanac, was.date) { return none }
  Moved { was, name, next: when.next(almanac, today) }
}

// When something that a mail mentions falls.
type Timing = yearly(Yearly) | hundredth(Remembrance)

spec fn Timing.falls_on(self, almanac: Almanac, date: Date) -> Bool {
  match self {
    :yearly(when) => when.falls_on(almanac, date)
    :hundredth(saved) => hundredth_day.falls_on(almanac, saved, date)
  }
}

fn Timing.has_date(self, almanac: Almanac, date: Date) -> Bool {
  claim result == @falls_on(almanac, date)

  match self {
    :yearly(when) => not when.between(almanac, date, date).is_empty()
    :hundredth(saved) => hundredth_day.between(almanac, saved, date, date) is not none
  }
}

fn Timing.next(self, almanac: Almanac, today: Date) -> Day? {
  claim match self {
    :yearly(when) => result == next_day(almanac, when, today)
    :hundredth(_) => (if result is some(day) { day.is_in(almanac) }) and every date: Date {
      (result?.date == date) == (today <= date and @falls_on(almanac, date))
    }
  }

  match self {
    :yearly(when) => next_day(almanac, when, today)
    :hundredth(saved) => {
      some(:on(day)) = hundredth_day.look_up(almanac, saved) else return none
      if today <= day.date { day } else { none }
    }
  }
}

// Returns its name and when it falls, or none if it's been deleted or is no longer followed.
fn kept_day(sources: Sources, mention: Mention) -> (Text, Timing)? {
  claim if mention.is_remembrance {
    (result is none) == (every (id, _) in sources.own_days { id != mention.id })
      and if result is some((name, when)) {
        any (id, day) in sources.own_days {
          id == mention.id
            and day.name == name
            and when == if mention.is_hundredth { :hundredth(day) } else { :yearly(day.when) }
        }
      }
  } else {
    (result is none)
        == (not sources.followed.has(mention.id)
          or every (id, _) in sources.observances { id != mention.id })
      and if result is some((name, when)) {
        any (id, it) in sources.observances {
          id == mention.id and it.name == name and when == :yearly(it.when)
        }
      }
  }

  if mention.is_remembrance {
    (_, day) = try sources.own_days.first_where(((id, _)) => id == mention.id)
    return (day.name, if mention.is_hundredth { :hundredth(day) } else { :yearly(day.when) })
  }

  if not sources.followed.has(mention.id) { return none }
  (_, observance) = try sources.observances.first_where(((id, _)) => id == mention.id)
  (observance.name, :yearly(observance.when))
}

// Returns none if the table has every day from today through the days ahead.
pub fn shortfall(almanac: Almanac, today: Date, days_ahead: DaysAhead) -> Shortfall? {
  claim (result is none)
    == (almanac.known_through(today) is some(last) and time.days_between(today, last) >= days_ahead)
  claim (result is some(:lacks_today)) == not almanac.covers(today)
  claim if result is some(:stops_on(last)) { almanac.known_through(today) == last }

  known = almanac.known_through(today) else return :lacks_today
  if known < last_day_ahead(today, days_ahead) { :stops_on(known) } else { none }
}

// Unless `is_sure`, the mail may or may not have arrived. So all of it stays due, and any of its
// dates is taken back if it moves.
pub fn Told.after(self, mailed: Due, is_sure: Bool) -> Told {
  // Nothing counts as announced unless a mail surely had it, and a date that's taken back doesn't.
  claim every it: Mention {
    result.announced.has(it)
      == (it.date >= mailed.today
        and ((@announced.has(it) and not mailed.takes_back(it)) or (is_sure and mailed.lists(it))))
  }

  // No date that the member may be counting on is forgotten.
  claim every it: Mention {
    if it.date >= mailed.today
        and (mailed.lists(it)
          or mailed.gives_as_next(it)
          or (@given.has(it) and not (is_sure and mailed.takes_back(it)))) {
      result.given.has(it)
    }
  }

  withdrawn = mailed.moved.map(it => it.was)
  listed = mailed.entries.map(it => mention_of(it))
  next_dates = mailed.moved.filter_map(it => Mention { ..it.was, date: try it.next?.date })
  given = @given.filter(it => not (is_sure and withdrawn.has(it))) + next_dates + listed
  standing = @announced.filter(it => not withdrawn.has(it))
  Told {
    given: still_to_come(given, mailed.today),
    announced: still_to_come(if is_sure { standing + listed } else { standing }, mailed.today),
  }
}

spec fn Due.lists(self, it: Mention) -> Bool {
  any entry in @entries { mention_of(entry) == it }
}

spec fn Due.takes_back(self, it: Mention) -> Bool {
  any moved in @moved { moved.was == it }
}

spec fn Due.gives_as_next(self, it: Mention) -> Bool {
  any moved in @moved {
    moved.was.is_remembrance == it.is_remembrance
      and moved.was.is_hundredth == it.is_hundredth
      and moved.was.id == it.id
      and moved.next?.date == it.date
  }
}

// Gives each just once, in order of date.
fn still_to_come(mentions: [Mention], today: Date) -> List<Mention> {
  claim every it: Mention { result.has(it) == (mentions.has(it) and it.date >= today) }

  var found = List<Mention>()
  for done, mention in mentions {
    invariant every it: Mention {
      found.has(it) == (mentions[..done].has(it) and it.date >= today)
    }

    if mention.date >= today and not found.has(mention) { found.push(mention) }
  }

  found.sorted_by(it => it.date)
}
