import ../share/lunar { LunarYear, date, year_2026, year_2027, year_2028 }
import ./almanac { DrawnTable, almanac_of, counted_days, days_after, unbroken_from }
import ./hundredth_day { counted_hundredth, grandfather_wu, passed_on }
import ./remembrances { grandfather }
import ./state { Observance }
import ./yearly { walk, yearly }

fn one_day(when: Yearly) -> Sources {
  Sources {
    observances: [],
    followed: [],
    own_days: [("a", Remembrance { ..grandfather(), when })],
  }
}

fn due_on(today: Str, when: Yearly, told: Told) -> Due {
  on_morning(almanac_of([year_2026(), year_2027()]), one_day(when), date(today), 7, told, false)
}

fn dates_of(due: Due) -> (List<Text>, List<Text>) {
  (due.moved.map(it => "{it.was.date}"), due.entries.map(it => "{it.day.date}"))
}

// The 12th month's day 10 is January 17, and the 1st month's day 10 is February 15.
fn told_of_january_17(is_sure: Bool = true) -> Told {
  Told {}.after(due_on("2027-01-10", yearly(12, 10), Told {}), is_sure)
}

test "a date that has been taken back is announced again if its day moves back" {
  moved = due_on("2027-01-11", yearly(12, 11), told_of_january_17())
  expect dates_of(moved) == (["2027-01-17"], ["2027-01-18"])
  back = due_on("2027-01-12", yearly(12, 10), told_of_january_17().after(moved, true))
  expect dates_of(back) == (["2027-01-18"], ["2027-01-17"])
}

test "a next date that's far off is still announced when it's near, and taken back if it moves" {
  moved = due_on("2027-01-11", yearly(1, 10), told_of_january_17())
  expect moved.moved[0].next?.date == date("2027-02-15") and moved.entries.is_empty()
  told = told_of_january_17().after(moved, true)
  expect due_on("2027-02-07", yearly(1, 10), told).is_empty()
  expect dates_of(due_on("2027-02-08", yearly(1, 10), told)) == ([], ["2027-02-15"])
  expect dates_of(due_on("2027-01-12", yearly(1, 11), told)) == (["2027-02-15"], [])
}

test "a date is taken back on the day itself, but not once it has passed" {
  expect dates_of(due_on("2027-01-17", yearly(1, 10), told_of_january_17())) == (["2027-01-17"], [])
  expect due_on("2027-01-18", yearly(1, 10), told_of_january_17()).is_empty()
}

test "what a mail that may have been lost said is said again, and taken back if it moves" {
  told = told_of_january_17(is_sure: false)
  expect dates_of(due_on("2027-01-11", yearly(12, 10), told)) == ([], ["2027-01-17"])
  moved = due_on("2027-01-11", yearly(1, 10), told)
  expect dates_of(due_on("2027-01-12", yearly(1, 10), told.after(moved, false)))
    == (["2027-01-17"], [])
}

// ## A hundredth day

fn wu_on(
  today: Str,
  saved: Remembrance,
  told: Told,
  years: [LunarYear] = [year_2026(), year_2027()],
) -> Due {
  sources = Sources { observances: [], followed: [], own_days: [("a", saved)] }
  on_morning(almanac_of(years), sources, date(today), 7, told, false)
}

fn told_of_march_2(kind: DayKind = :hundredth_day) -> Told {
  mention = Mention { kind, id: "a", date: date("2027-03-02") }
  Told { given: [mention], announced: [mention] }
}

fn corrections(due: Due) -> List<Text> { due.moved.map(it => correction(it)) }

fn correction(moved: Moved) -> Text {
  "{moved.was.date} to {moved.next.map(day => "{day.date}") else "none"}"
}

test "a hundredth day is taken back with the new one if that's today or later, and no other date" {
  expect wu_on("2027-02-25", grandfather_wu(), told_of_march_2()).is_empty()
  (changed, instead) = each(
    (passed_on(yearly(10, 20), 2026), "2027-03-07"),
    (passed_on(yearly(10, 10), 2026), "2027-02-25"),
    (passed_on(yearly(10, 9), 2026), "none"),
    (passed_on(yearly(10, 15), none), "none"),
    (passed_on(yearly(10, 15), 2027), "none"),  // That one is past the table's end.
    (passed_on(yearly(8, 30, :skip), 2026), "none"),
    (Remembrance { ..grandfather_wu(), occasion: :birthday }, "none"),
  )
  expect corrections(wu_on("2027-02-25", changed, told_of_march_2())) == ["2027-03-02 to {instead}"]
}

test "a yearly day and a hundredth day don't stand in for each other on the same date" {
  // The 1st month's day 25 is March 2.
  anniversary = wu_on("2027-02-25", passed_on(yearly(1, 25), none), told_of_march_2())
  expect corrections(anniversary) == ["2027-03-02 to none"]
  expect anniversary.entries.map(it => it.kind) == [:remembrance(:passing, none)]

  hundredth = wu_on("2027-02-25", grandfather_wu(), told_of_march_2(kind: :remembrance))
  expect corrections(hundredth) == ["2027-03-02 to 2027-11-12"]
  expect hundredth.entries.map(it => it.kind) == [:hundredth_day]
}

test "a hundredth day goes when its own year or the passing's is deleted" {
  years = each([year_2026(), year_2028()], [year_2027(), year_2028()])
  expect corrections(wu_on("2027-02-01", grandfather_wu(), told_of_march_2(), years))
    == ["2027-03-02 to none"]
}

test "a new hundredth day is given even beyond a gap, since it comes only once" {
  (changed, years) = (passed_on(yearly(5, 10), 2028), [year_2026(), year_2028()])
  expect corrections(wu_on("2027-02-01", changed, told_of_march_2(), years))
    == ["2027-03-02 to 2028-09-09"]
}

// ## Against a plain model

// The first two are the household's own, and the others are observances that have the same ids.
type Slot = Int where 0 <= it < 4
type FewDays = Int where 1 <= it <= 12

// Around New Year, a table that leaves out a year matters most.
type WinterDay = Int where 0 <= it < 60

// A passing in the 9th or 10th month has its hundredth day around then too.
type AutumnDay = Int where 0 <= it < 60

type Step =
  | pass(FewDays)
  | move_to(Slot, WinterDay, yearly.IfMissing)
  | move_passing_to(AutumnDay, yearly.IfMissing)
  | clear_or_give_year
  | drop_or_restore(Slot)
  | swap_tables
  | look_ahead(DaysAhead)

type Steps = List<Step> where it.size <= 12

data Model {
  today: Date,
  whens: List<Yearly> = [yearly(12, 30, :day_after), yearly(1, 1), yearly(12, 30), yearly(12, 24)],
  passing: Remembrance = Remembrance { ..passed_on(yearly(9, 15), 2026), name: "Passing" },
  is_kept: List<Bool> = [true, true, true, true],
  days_ahead: DaysAhead = 30,
  heard: Set<(Int, Date)> = Set(),
  reminded: Set<(Int, Date)> = Set(),
}

fn Model.sources(self) -> Sources {
  Sources {
    observances: [2, 3].map(
      at => (Text("{at % 2}"), Observance { name: "Day {at}", about: "", when: @whens[at] })
    ),
    followed: [2, 3].filter(at => @is_kept[at]).map(at => "{at % 2}"),
    own_days: [0, 1]
        .filter(at => @is_kept[at])
        .map(
          at => (Text("{at}"), Remembrance { ..grandfather(), name: "Day {at}", when: @whens[at] })
        )
      + [(Text("2"), copy @passing)],
  }
}

// What a mail can tell of, in the order that it does on one date.
data Subject { name: Text, is_kept: Bool, dates: List<Date>, comes_once: Bool = false }

fn Model.subjects(self, years: [LunarYear]) -> List<Subject> {
  slots = List.filled_by(4, at => Subject {
    name: "Day {at}",
    is_kept: @is_kept[at],
    dates: walk(@whens[at], years).map(((day, _)) => day),
  })

  anniversary = Subject {
    name: "Passing",
    is_kept: true,
    dates: walk(@passing.when, years).map(((day, _)) => day),
  }

  var hundredth = Subject {
    name: "Passing's hundredth",
    is_kept: true,
    dates: [],
    comes_once: true,
  }

  if counted_hundredth(@passing, years) is some(day) and counted_days(years).has(day) {
    hundredth.dates.push(day)
  }

  [slots[0], slots[1], anniversary, hundredth, slots[2], slots[3]]
}

// Returns what's taken back and what's announced, which it finds by counting off the days.
fn Model.morning(edit self, years: [LunarYear]) -> (List<Text>, List<Text>) {
  known = unbroken_from(counted_days(years), @today)
  subjects = @subjects(years)
  var taken_back = List<Text>(), announced = List<Text>()
  for (at, day) in copy @heard {
    Subject { name, is_kept, dates, comes_once } = subjects[at]
    if day < @today or not is_kept or dates.has(day) { continue }
    next = dates.first_where(it => if comes_once { it >= @today } else { known.has(it) })
    taken_back.push("{name}: {day} to {next.map(it => "{it}") else "none"}")
    _ = @heard.swap_remove((at, day))
    _ = @reminded.swap_remove((at, day))
    if next is some(later) { _ = @heard.add((at, later)) }
  }

  for days_left, day in known {
    for at, subject in subjects {
      if not subject.is_kept or not subject.dates.has(day) or days_left > @days_ahead { continue }
      if days_left == 0 or not @reminded.has((at, day)) { announced.push("{subject.name}: {day}") }
      _ = @heard.add((at, day))
      _ = @reminded.add((at, day))
    }
  }

  (taken_back.sorted(), announced)
}

fn label(name: Str, is_hundredth: Bool) -> Text {
  if is_hundredth { "{name}'s hundredth" } else { name }
}

test "whatever changes between mornings, each has what a plain model says is due" (
  tables: [DrawnTable; 2],
  steps: Steps,
) {
  set_time_limit(2m)
  var model = Model { today: date("2027-01-08") }, told = Told {}, which = 0
  for step in [Step.pass(1)] + steps {
    match step {
      :pass(days) => model.today = days_after(model.today, days)
      :move_to(at, day, choice) =>
        model.whens[at] = yearly(if day < 30 { 12 } else { 1 }, day % 30 + 1, choice, :both)
      :move_passing_to(day, choice) =>
        model.passing.when = yearly(if day < 30 { 9 } else { 10 }, day % 30 + 1, choice, :both)
      :clear_or_give_year => model.passing.year = if model.passing.year is none {
        2026
      } else {
        none
      }
      :drop_or_restore(at) => model.is_kept[at] = not model.is_kept[at]
      :swap_tables => which = 1 - which
      :look_ahead(days) => model.days_ahead = days
    }

    model.today = days_after(model.today, 1)
    years = tables[which].entered()
    due = on_morning(almanac_of(years), model.sources(), model.today, model.days_ahead, told, false)
    told = told.after(due, true)
    (taken_back, announced) = model.morning(years)
    expect announced
      == due.entries.map(it => "{label(it.name, it.kind is :hundredth_day)}: {it.day.date}")
    expect taken_back
      == due.moved
        .map(it => "{label(it.name, it.was.kind is :hundredth_day)}: {correction(it)}")
        .sorted()

    known = unbroken_from(counted_days(years), model.today)
    expected: Shortfall? = match known.last() {
      none => :lacks_today
      some(last) => if known.size <= model.days_ahead { :stops_on(last) } else { none }
    }

    expect due.shortfall == expected
  }
}
