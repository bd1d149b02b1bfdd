// These tests break each of the State's rules and invariants on purpose. The mutations never do, so
// nothing else would notice if a rule were weakened or removed.
import ../share/lunar { LunarYear, date, year_2026, year_2027 }
import ../share/reminder_choices { first_choices }
import ./almanac { almanac_of }
import ./yearly { yearly }

const staff = Role.staff.rank()

// A fake Tx has no accounts, so this is everyone's address.
const own_address = ""

// Ann is the head of the Chens' household. Al is in it too, and has invited someone. Bo is alone in
// the Lins', which follows an observance.
fn sample_state() -> State {
  var db = State {}
  for (person, household) in [("ann", "chens"), ("bo", "lins")] {
    db.households.put(household, Household { name: "A family" })
    move_in(edit db, person, household)
  }

  move_in(edit db, "al", "chens", after: 1h)
  db.invitations.put(("chens", "di@example.com"), Invitation { inviter_id: "al" })
  db.observances.put("moon", Observance { name: "Moon", about: "", when: yearly(8, 15) })
  db.follows.put(("lins", "moon"), Follow {})
  db
}

fn move_in(edit db: State, user_id: Str, household_id: Str, after: Duration = 0s) {
  db.memberships.put(user_id, Membership { household_id, since: Moment.epoch() + after })
}

// Returns the name of the first rule that's broken if `user_id` makes this edit.
fn broken_by(
  user_id: Str,
  role: Int = 0,
  is_invited: Bool = false,
  make_edit: fn(edit State),
) -> Text? {
  var before = sample_state()
  if is_invited {
    before.invitations.put(("chens", own_address), Invitation { inviter_id: "ann" })
  }

  broken_from(before, user_id, role, make_edit)
}

fn broken_from(before: State, user_id: Str, role: Int, make_edit: fn(edit State)) -> Text? {
  var after = copy before, tx = saved_state.fake_tx(user_id, Moment.epoch(), role)
  make_edit(edit after)
  saved_state.run_rules(before, after, edit tx)
  tx.broken_rule.map(rule => "{rule.text()}")
}

test "only staff can set someone else's name" {
  expect broken_by("ann", db => db.names.put("ann", "Ann")) is none
  expect broken_by("bo", db => db.names.put("ann", "Ann"))
    == "only staff can set someone else's name"
  expect broken_by("bo", staff, db => db.names.put("ann", "Ann")) is none
}

fn is_only_for_staff(rule: Str, make_edit: fn(edit State)) -> Bool {
  broken_by("clerk", staff, make_edit) is none and broken_by("ann", make_edit) == rule
}

fn enter_year(edit db: State) {
  db.almanac.put(year_2027()) catch _ { panic("it fits") }
}

test "only staff change the month table" {
  expect is_only_for_staff("only staff change the month table", enter_year)
}

test "no year that can't be real is newly saved" {
  rule = "no year that can't be real is newly saved"
  too_long = LunarYear { ..year_2027(), lengths: [30; 12] }
  expect broken_by("clerk", staff, db => db.almanac = almanac_of([too_long])) == rule

  // One that's there already may stay, be deleted or be put right, but not become another such.
  before = State { almanac: almanac_of([too_long]) }
  moved = LunarYear { ..too_long, first_day: date("2027-02-07") }
  expect broken_from(before, "clerk", staff, db => db.almanac = almanac_of([moved])) == rule
  years: List<LunarYear> = each([year_2026(), too_long], [], [year_2027()])
  expect broken_from(before, "clerk", staff, db => db.almanac = almanac_of(years)) is none
}

fn notice_about(observance_id: Text?) -> Notice {
  Notice { title: "Closed", body: "", observance_id, last_day: date("2027-03-01") }
}

test "only staff change observances and notices" {
  rule = "only staff change observances and notices"
  feast = Observance { name: "Feast", about: "", when: yearly(1, 9) }
  expect is_only_for_staff(rule, db => db.observances.put("feast", feast))
  expect is_only_for_staff(rule, db => db.notices.put("closed", notice_about(none)))
}

fn start_household(edit db: State, user_id: Str) {
  db.households.put("wus", Household { name: "The Wus" })
  move_in(edit db, user_id, "wus")
}

fn accept(edit db: State, user_id: Str, after: Duration = 2h) {
  db.invitations.remove(("chens", own_address))
  move_in(edit db, user_id, "chens", after)
}

test "nobody gets into a household uninvited" {
  rule = "nobody gets into a household uninvited"
  expect broken_by("cy", db => start_household(edit db, "cy")) is none
  expect broken_by("cy", db => start_household(edit db, "di")) == rule
  expect broken_by("cy", is_invited: true, db => accept(edit db, "cy")) is none
  expect broken_by(each("cy", "ann"), staff, db => accept(edit db, "cy")) == rule
}

test "a newcomer is last in line to be head" {
  expect broken_by("cy", is_invited: true, db => accept(edit db, "cy", after: each(0s, 1h)))
    == "a newcomer is last in line to be head"
}

// Returns whether Ann may make this edit, and an outsider may not, even if they're staff.
fn is_only_for_the_chens(rule: Str, make_edit: fn(edit State)) -> Bool {
  broken_by("ann", make_edit) is none and broken_by(each("bo", "clerk"), staff, make_edit) == rule
}

test "only its members change a household" {
  rule = "only its members change a household"
  renamed = Household { name: "Renamed" }
  expect is_only_for_the_chens(rule, db => db.households.put("chens", renamed))
  expect is_only_for_the_chens(rule, db => db.memberships.remove("ann"))
  expect is_only_for_the_chens(rule, db => db.follows.put(("chens", "moon"), Follow {}))
}

fn remove_al(edit db: State) {
  db.memberships.remove("al")
  db.invitations.remove(("chens", "di@example.com"))
}

const removal_rule =
  "only the head removes someone else, unless a request to remove them has stood for 30 days"

test "only a household's head removes someone else" {
  expect broken_by(each("ann", "al"), remove_al) is none
  expect broken_by("al", each(0, staff), db => db.memberships.remove("ann")) == removal_rule
}

// A fake Tx is at the start of 1970.
fn als_request(asked_on: Str = "1970-01-01") -> RemovalRequest {
  RemovalRequest { head_id: "ann", asker_id: "al", asked_on: date(asked_on) }
}

// Cy has joined the Chens too, and Al has asked to remove Ann.
fn state_with_request(asked_on: Str = "1970-01-01") -> State {
  var db = sample_state()
  move_in(edit db, "cy", "chens", after: 2h)
  db.removal_requests.put("chens", als_request(asked_on))
  db
}

test "only another member asks to remove a head, in their own name and from today" {
  rule = "only another member asks to remove a head, in their own name and from today"
  expect broken_by("al", db => db.removal_requests.put("chens", als_request())) is none
  (caller, request) = each(
    ("bo", RemovalRequest { ..als_request(), asker_id: "bo" }),
    ("ann", RemovalRequest { ..als_request(), asker_id: "ann" }),
    ("al", RemovalRequest { ..als_request(), asker_id: "ann" }),
    ("al", RemovalRequest { ..als_request(), head_id: "bo" }),
    ("al", als_request("1969-12-31")),
  )
  expect broken_by(caller, staff, db => db.removal_requests.put("chens", request)) == rule

  before = state_with_request("1969-12-31")
  expect broken_from(before, "al", 0, db => db.removal_requests.put("chens", als_request())) == rule
}

test "only the head or the asker ends a request while both are members" {
  before = state_with_request()
  expect broken_from(before, each("ann", "al"), 0, db => db.removal_requests.remove("chens"))
    is none
  expect broken_from(before, each("cy", "bo"), staff, db => db.removal_requests.remove("chens"))
    == "only the head or the asker ends a request while both are members"
}

fn remove_ann(edit db: State) {
  db.memberships.remove("ann")
  db.removal_requests.remove("chens")
}

test "a request lets the other members remove the head, and nobody else, from its 30th day" {
  (day_29, day_30) = (state_with_request("1969-12-03"), state_with_request("1969-12-02"))
  expect broken_from(day_29, each("al", "cy"), 0, remove_ann) == removal_rule
  expect broken_from(day_30, each("al", "cy"), 0, remove_ann) is none
  expect broken_from(day_30, "al", 0, db => db.memberships.remove("cy")) == removal_rule
  expect broken_from(day_30, "bo", staff, remove_ann) == "only its members change a household"
}

test "a request's head and asker are in its household" {
  (before, rule) = (state_with_request(), "a request's head and asker are in its household")
  expect broken_from(before, "al", 0, remove_al) == rule
  expect broken_from(before, "ann", 0, db => db.memberships.remove("ann")) == rule
}

fn invite_cy(edit db: State, inviter_id: Str) {
  db.invitations.put(("chens", "cy@example.com"), Invitation { inviter_id })
}

test "only its members invite people to a household" {
  rule = "only its members invite people to a household"
  expect is_only_for_the_chens(rule, db => invite_cy(edit db, "ann"))
}

test "an invitation names whoever made it" {
  rule = "an invitation names whoever made it"
  expect broken_by("al", db => invite_cy(edit db, "ann")) == rule
  handed_on = Invitation { inviter_id: "ann" }
  expect broken_by("al", db => db.invitations.put(("chens", "di@example.com"), handed_on)) == rule
}

test "no member is left a spare invitation" {
  rule = "no member is left a spare invitation"
  expect broken_by("cy", is_invited: true, db => move_in(edit db, "cy", "chens", after: 2h)) == rule
  spare = Invitation { inviter_id: "ann" }
  expect broken_by("ann", db => db.invitations.put(("chens", own_address), spare)) == rule
}

fn add_day(edit db: State, household_id: Str, owner: Str) {
  day = Remembrance { name: "Father", occasion: :passing, when: yearly(1, 9), year: none, note: "" }
  db.remembrances.put((household_id, "father"), Private(owner, day))
}

test "only its members change a household's remembrance days" {
  rule = "only its members change a household's remembrance days"
  expect is_only_for_the_chens(rule, db => add_day(edit db, "chens", "chens"))
  expect broken_by("ann", db => add_day(edit db, "chens", "lins")) == rule
}

fn set_reminders(edit db: State, person_id: Str, is_on: Bool, has_names: Bool = false) {
  choices = Choices { ..first_choices(:english), is_on, has_names }
  db.reminders.put(person_id, Reminders { choices, next_morning: Moment.epoch() })
}

test "only a member changes their own choices for reminders, unless leaving turns them off" {
  rule = "only a member changes their own choices for reminders, unless leaving turns them off"
  expect broken_by("al", db => set_reminders(edit db, "al", true)) is none
  other = each("ann", "bo", "")
  expect broken_by(other, staff, db => set_reminders(edit db, "al", true)) == rule

  var before = sample_state()
  set_reminders(edit before, "al", true)
  expect broken_from(before, other, staff, db => set_reminders(edit db, "al", false)) == rule
  expect broken_from(before, other, staff, db => db.reminders.remove("al")) == rule
  for has_names in [false, true] {
    broken = broken_from(before, "ann", 0, db => {
      remove_al(edit db)
      set_reminders(edit db, "al", false, has_names)
    })

    expect if has_names { broken == rule } else { broken is none }
  }
}

test "only a member has reminders on" {
  rule = "only a member has reminders on"
  expect broken_by("cy", db => set_reminders(edit db, "cy", true)) == rule
  var before = sample_state()
  set_reminders(edit before, "al", true)
  expect broken_from(before, each("ann", "al"), 0, remove_al) == rule
}

test "a deleted household leaves nothing behind" {
  has_day = each(false, true)
  broken = broken_by("bo", db => {
    if has_day { add_day(edit db, "lins", "lins") }
    db.follows.remove(("lins", "moon"))
    db.memberships.remove("bo")
    db.households.remove("lins")
  })

  expect if has_day {
    broken == "a deleted household leaves nothing behind"
  } else {
    broken is none
  }
}

test "a deleted household leaves nothing that its members were told" {
  var before = sample_state()
  before.told.put(("lins", "bo"), Private("lins", SavedTold {}))
  broken = broken_from(before, "bo", 0, db => {
    db.follows.remove(("lins", "moon"))
    db.memberships.remove("bo")
    db.households.remove("lins")
  })

  expect broken == "a deleted household leaves nothing behind"
}

test "a deleted observance leaves no notice behind" {
  var before = sample_state()
  before.notices.put("closed", notice_about("moon"))
  broken = broken_from(before, "clerk", staff, db => {
    db.follows.remove(("lins", "moon"))
    db.observances.remove("moon")
  })

  expect broken == "a deleted observance leaves nothing behind"
}

test "a deleted observance leaves nothing behind" {
  is_unfollowed = each(false, true)
  broken = broken_by("clerk", staff, db => {
    if is_unfollowed { db.follows.remove(("lins", "moon")) }
    db.observances.remove("moon")
  })

  expect if is_unfollowed {
    broken is none
  } else {
    broken == "a deleted observance leaves nothing behind"
  }
}

test "a household always has a member" {
  rule = "a household always has a member"
  expect broken_by("bo", db => db.memberships.remove("bo")) == rule

  // Empty tables are what a start compares its rows with.
  before = each(sample_state(), State {})
  expect broken_from(before, "cy", 0, db => db.households.put("wus", Household { name: "The Wus" }))
    == rule
  expect broken_from(before, "cy", 0, db => start_household(edit db, "cy")) is none
}

test "an invitation's inviter is in its household" {
  rule = "an invitation's inviter is in its household"
  expect broken_by(each("ann", "al"), db => db.memberships.remove("al")) == rule

  // Nor can someone make one on their way out, or take theirs along to another household.
  expect broken_by("ann", db => {
    invite_cy(edit db, "ann")
    db.memberships.remove("ann")
  }) == rule

  expect broken_by("al", db => start_household(edit db, "al")) == rule
}

test "a row's household exists" {
  rule = "a row's household exists"
  expect broken_by("cy", db => move_in(edit db, "cy", "wus")) == rule
  expect broken_by("", db => db.told.put(("wus", "cy"), Private("wus", SavedTold {}))) == rule

  // Only a member adds these, so it takes a membership that's wrong already.
  var before = sample_state()
  move_in(edit before, "cy", "wus")
  expect broken_from(before, "cy", 0, db => db.follows.put(("wus", "moon"), Follow {})) == rule
  expect broken_from(before, "cy", 0, db => add_day(edit db, "wus", "wus")) == rule
}

test "a row's observance exists" {
  rule = "a row's observance exists"
  expect broken_by("ann", db => db.follows.put(("chens", "feast"), Follow {})) == rule
  expect broken_by("clerk", staff, db => db.notices.put("closed", notice_about("feast"))) == rule
  expect broken_by("clerk", staff, db => db.notices.put("closed", notice_about("moon"))) is none
}
