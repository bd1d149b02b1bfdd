// What a member is due to be told on one morning, and what they've been told after it.
import time { Date }
import ../share/reminder_choices { DaysAhead }
import ./agenda { Entry, Sources }
import ./almanac { Almanac }
import ./dates { Day, next_day }
import ./day_kind { DayKind }
import ./hundredth_day
import ./state { Observance, Remembrance }
import ./yearly { Yearly }

// One date of one day. `id` is the observance's, or the remembrance day's.
pub data Mention { kind: DayKind, id: Text, date: Date }

// `given` has each date that a mail may have given, which is taken back if its day moves.
// `announced` has those that the member has surely had as an entry, which aren't repeated early.
pub data Told { given: List<Mention> = [], announced: List<Mention> = [] }

// A date that the member was given, on which that day no longer falls.
pub data Moved { was: Mention, name: Text, next: Day? }

pub type Shortfall = stops_on(Date) | lacks_today

pub data Due { today: Date, moved: List<Moved>, entries: List<Entry>, shortfall: Shortfall? }

pub fn Due.is_empty(self) -> Bool {
  @moved.is_empty() and @entries.is_empty() and @shortfall is none
}

// A shortfall isn't repeated to someone who knows of it.
pub fn on_morning(
  almanac: Almanac,
  sources: Sources,
  today: Date,
  days_ahead: DaysAhead,
  told: Told,
  knows_of_shortfall: Bool,
) -> Due {
  claim result.today == today

  // Every entry is true, is within the days ahead, and is today's or else hasn't been announced.
  claim agenda.are_true(result.entries, almanac, sources, today, last_day_ahead(today, days_ahead))
    and agenda.are_by_date(result.entries)
  claim every entry in result.entries {
    entry.kind is not :observance(false)
      and (entry.day.date == today or not told.announced.has(mention_of(entry)))
  }

  // None is left out.
  claim every (id, saved) in sources.own_days {
    every date: Date {
      (if saved.when.falls_on(almanac, date) {
        result.announces(Mention { kind: :remembrance, id, date }, almanac, days_ahead, told)
      })
        and if hundredth_day.falls_on(almanac, saved, date) {
          result.announces(Mention { kind: :hundredth_day, id, date }, almanac, days_ahead, told)
        }
    }
  }

  claim every (id, saved) in sources.observances {
    every date: Date {
      if sources.followed.has(id) and saved.when.falls_on(almanac, date) {
        result.announces(Mention { kind: :observance, id, date }, almanac, days_ahead, told)
      }
    }
  }

  // Just the dates that have moved are taken back, each with its day's next date.
  claim every moved in result.moved {
    told.given.has(moved.was)
      and moved.was.date >= today
      and moved.was.has_moved(almanac, sources)
      and moved.has_name_and_next(almanac, sources, today)
  }

  claim every was in told.given {
    if was.date >= today and was.has_moved(almanac, sources) {
      any moved in result.moved { moved.was == was }
    }
  }

  // Nobody is given a day that's past, or an anniversary, in place of a hundredth day.
  claim every moved in result.moved {
    if moved.was.kind is :hundredth_day and moved.next is some(day) {
      today <= day.date and any (id, saved) in sources.own_days {
        id == moved.was.id and hundredth_day.falls_on(almanac, saved, day.date)
      }
    }
  }

  claim result.shortfall
    == if knows_of_shortfall { none } else { shortfall(almanac, today, days_ahead) }

  last = min(last_day_ahead(today, days_ahead), almanac.known_through(today) else today)
  near = agenda.coming_up(almanac, sources, today, last)
  Due {
    today,
    moved: told.given.filter_map(it => taken_back(almanac, sources, today, it)),
    entries: near.filter(it => it.day.date == today or not told.announced.has(mention_of(it))),
    shortfall: if knows_of_shortfall { none } else { shortfall(almanac, today, days_ahead) },
  }
}

fn last_day_ahead(today: Date, days_ahead: DaysAhead) -> Date {
  claim time.days_between(today, result) == days_ahead

  Date.from_day_number(today.day_number() + days_ahead)
}

fn mention_of(entry: Entry) -> Mention {
  Mention { kind: entry.kind.plain(), id: entry.id, date: entry.day.date }
}

fn taken_back(almanac: Almanac, sources: Sources, today: Date, was: Mention) -> Moved? {
  claim if result is some(moved) {
    moved.was == was and moved.has_name_and_next(almanac, sources, today)
  }

  claim (result is not none) == (was.date >= today and was.has_moved(almanac, sources))

  if was.date < today { return none }
  match was.kind {
    :observance => {
      saved = try followed_observance(sources, was.id)
      yearly_move(almanac, today, was, saved.name, saved.when)
    }
    :remembrance => {
      saved = try own_day(sources, was.id)
      yearly_move(almanac, today, was, saved.name, saved.when)
    }
    :hundredth_day => hundredth_move(almanac, today, was, try own_day(sources, was.id))
  }
}

fn yearly_move(almanac: Almanac, today: Date, was: Mention, name: Str, when: Yearly) -> Moved? {
  claim (result is none) == when.falls_on(almanac, was.date)

  if not when.between(almanac, was.date, was.date).is_empty() { return none }
  Moved { was, name, next: next_day(almanac, when, today) }
}

fn hundredth_move(almanac: Almanac, today: Date, was: Mention, saved: Remembrance) -> Moved? {
  claim (result is none) == hundredth_day.falls_on(almanac, saved, was.date)

  if hundredth_day.between(almanac, saved, was.date, was.date) is not none { return none }
  Moved { was, name: saved.name, next: hundredth_day.unless_past(almanac, saved, today) }
}

// Returns none if it's been deleted.
fn own_day(sources: Sources, id: Str) -> Remembrance? {
  claim (result is none) == every (other, _) in sources.own_days { other != id }
  claim if result is some(day) { sources.own_days.has((id, day)) }

  (try sources.own_days.first_where(((other, _)) => other == id)).1
}

// Returns none if it's been deleted, or is no longer followed.
fn followed_observance(sources: Sources, id: Str) -> Observance? {
  claim (result is none)
    == (not sources.followed.has(id) or every (other, _) in sources.observances { other != id })
  claim if result is some(saved) { sources.observances.has((id, saved)) }

  if not sources.followed.has(id) { return none }
  (try sources.observances.first_where(((other, _)) => other == id)).1
}

// Returns none if the table has every day from today through the days ahead.
pub fn shortfall(almanac: Almanac, today: Date, days_ahead: DaysAhead) -> Shortfall? {
  claim (result is none)
    == (almanac.known_through(today) is some(last) and time.days_between(today, last) >= days_ahead)
  claim (result is some(:lacks_today)) == not almanac.covers(today)
  claim if result is some(:stops_on(last)) { almanac.known_through(today) == last }

  known = almanac.known_through(today) else return :lacks_today
  if known < last_day_ahead(today, days_ahead) { :stops_on(known) } else { none }
}

// Unless `is_sure`, the mail may or may not have arrived. So all of it stays due, and any of its
// dates is taken back if it moves.
pub fn Told.after(self, mailed: Due, is_sure: Bool) -> Told {
  // Nothing counts as announced unless a mail surely had it, and a date that's taken back doesn't.
  claim every it: Mention {
    result.announced.has(it)
      == (it.date >= mailed.today
        and ((@announced.has(it) and not mailed.takes_back(it)) or (is_sure and mailed.lists(it))))
  }

  // No date that the member may be counting on is forgotten.
  claim every it: Mention {
    if it.date >= mailed.today
        and (mailed.lists(it)
          or mailed.gives_as_next(it)
          or (@given.has(it) and not (is_sure and mailed.takes_back(it)))) {
      result.given.has(it)
    }
  }

  withdrawn = mailed.moved.map(it => it.was)
  listed = mailed.entries.map(it => mention_of(it))
  next_dates = mailed.moved.filter_map(it => Mention { ..it.was, date: try it.next?.date })
  given = @given.filter(it => not (is_sure and withdrawn.has(it))) + next_dates + listed
  standing = @announced.filter(it => not withdrawn.has(it))
  Told {
    given: not_yet_past(given, mailed.today),
    announced: not_yet_past(if is_sure { standing + listed } else { standing }, mailed.today),
  }
}

// Gives each just once, in order of date.
fn not_yet_past(mentions: [Mention], today: Date) -> List<Mention> {
  claim every it: Mention { result.has(it) == (mentions.has(it) and it.date >= today) }

  var found = List<Mention>()
  for done, mention in mentions {
    invariant every it: Mention {
      found.has(it) == (mentions[..done].has(it) and it.date >= today)
    }

    if mention.date >= today and not found.has(mention) { found.push(mention) }
  }

  found.sorted_by(it => it.date)
}

// ## What the claims mean

// Whether it has an entry, if the table reaches it within the days ahead. One that has been
// announced only needs that on the day itself.
spec fn Due.announces(self, it: Mention, almanac: Almanac, days_ahead: Int, told: Told) -> Bool {
  is_due = 0 <= time.days_between(@today, it.date) <= days_ahead
    and almanac.covers_all(@today, it.date)
    and (it.date == @today or not told.announced.has(it))
  not is_due or any entry in @entries {
    entry.id == it.id and entry.day.date == it.date and entry.kind.is_a(it.kind)
  }
}

// Whether its day is still kept or followed, but no longer falls on its date.
spec fn Mention.has_moved(self, almanac: Almanac, sources: Sources) -> Bool {
  match @kind {
    :observance =>
      followed_observance(sources, @id) is some(saved) and not saved.when.falls_on(almanac, @date)
    :remembrance => own_day(sources, @id) is some(saved) and not saved.when.falls_on(almanac, @date)
    :hundredth_day =>
      own_day(sources, @id) is some(saved) and not hundredth_day.falls_on(almanac, saved, @date)
  }
}

spec fn Moved.has_name_and_next(self, almanac: Almanac, sources: Sources, today: Date) -> Bool {
  match @was.kind {
    :observance => followed_observance(sources, @was.id) is some(saved)
      and @name == saved.name
      and @next == next_day(almanac, saved.when, today)
    :remembrance => own_day(sources, @was.id) is some(saved)
      and @name == saved.name
      and @next == next_day(almanac, saved.when, today)
    :hundredth_day => own_day(sources, @was.id) is some(saved)
      and @name == saved.name
      and @next == hundredth_day.unless_past(almanac, saved, today)
  }
}

spec fn Due.lists(self, it: Mention) -> Bool {
  any entry in @entries { mention_of(entry) == it }
}

spec fn Due.takes_back(self, it: Mention) -> Bool {
  any moved in @moved { moved.was == it }
}

spec fn Due.gives_as_next(self, it: Mention) -> Bool {
  any moved in @moved {
    moved.was.kind == it.kind and moved.was.id == it.id and moved.next?.date == it.date
  }
}
