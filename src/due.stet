// What a member is due to be told on one morning, and what they've been told after it.
import time { Date }
import ../share/reminder_choices { DaysAhead }
import ./agenda { Entry, Sources }
import ./almanac { Almanac }
import ./dates { Day, next_day }
import ./yearly { Yearly }

// One date of a remembrance day, or else of an observance.
pub data Mention { is_remembrance: Bool, id: Text, date: Date }

// `given` has each date that a mail may have given, which is taken back if its day moves.
// `announced` has those that the member has surely had as an entry, which aren't repeated early.
pub data Told { given: List<Mention> = [], announced: List<Mention> = [] }

// A date that the member was given, on which that day no longer falls.
pub data Moved { was: Mention, name: Text, next: Day? }

pub type Shortfall = stops_on(Date) | lacks_today

pub data Due { today: Date, moved: List<Moved>, entries: List<Entry>, shortfall: Shortfall? }

pub fn Due.is_empty(self) -> Bool {
  @moved.is_empty() and @entries.is_empty() and @shortfall is none
}

// `is_warned` says whether they've been told of a shortfall since the table last reached far
// enough.
pub fn on_morning(
  almanac: Almanac,
  sources: Sources,
  today: Date,
  days_ahead: DaysAhead,
  told: Told,
  is_warned: Bool,
) -> Due {
  last = min(last_day_ahead(today, days_ahead), almanac.known_through(today) else today)
  near = agenda.coming_up(almanac, sources, today, last)
  Due {
    today,
    moved: told.given.filter_map(it => taken_back(almanac, sources, today, it)),
    entries: near.filter(it => it.day.date == today or not told.announced.has(mention_of(it))),
    shortfall: if is_warned { none } else { shortfall(almanac, today, days_ahead) },
  }
}

fn last_day_ahead(today: Date, days_ahead: DaysAhead) -> Date {
  Date.from_day_number(today.day_number() + days_ahead)
}

fn mention_of(entry: Entry) -> Mention {
  Mention { is_remembrance: entry.kind is :remembrance(_, _), id: entry.id, date: entry.day.date }
}

fn taken_back(almanac: Almanac, sources: Sources, today: Date, was: Mention) -> Moved? {
  if was.date < today { return none }
  (name, when) = try kept_day(sources, was)
  if not when.between(almanac, was.date, was.date).is_empty() { return none }
  Moved { was, name, next: next_day(almanac, when, today) }
}

// Returns its name and when it falls, or none if it's been deleted or is no longer followed.
fn kept_day(sources: Sources, mention: Mention) -> (Text, Yearly)? {
  if mention.is_remembrance {
    (_, day) = try sources.own_days.first_where(((id, _)) => id == mention.id)
    return (day.name, day.when)
  }

  if not sources.followed.has(mention.id) { return none }
  (_, observance) = try sources.observances.first_where(((id, _)) => id == mention.id)
  (observance.name, observance.when)
}

// Returns none if the table has every day from today through the days ahead.
pub fn shortfall(almanac: Almanac, today: Date, days_ahead: DaysAhead) -> Shortfall? {
  known = almanac.known_through(today) else return :lacks_today
  if known < last_day_ahead(today, days_ahead) { :stops_on(known) } else { none }
}

// Unless `is_sure`, the mail may or may not have arrived. So all of it stays due, and any of its
// dates is taken back if it moves.
pub fn Told.after(self, mailed: Due, is_sure: Bool) -> Told {
  withdrawn = mailed.moved.map(it => it.was)
  listed = mailed.entries.map(it => mention_of(it))
  next_dates = mailed.moved.filter_map(it => Mention { ..it.was, date: try it.next?.date })
  given = @given.filter(it => not (is_sure and withdrawn.has(it))) + next_dates + listed
  standing = @announced.filter(it => not withdrawn.has(it))
  Told {
    given: still_to_come(given, mailed.today),
    announced: still_to_come(if is_sure { standing + listed } else { standing }, mailed.today),
  }
}

// Gives each just once, in order of date.
fn still_to_come(mentions: [Mention], today: Date) -> List<Mention> {
  var found = List<Mention>()
  for mention in mentions {
    if mention.date >= today and not found.has(mention) { found.push(mention) }
  }

  found.sorted_by(it => it.date)
}
