// These tests break each rule in `State.rules` on purpose. The mutations never do, so nothing else
// would notice if a rule were weakened or removed.
import ../share/lunar { date, year_2027 }
import ./yearly { yearly }

const staff = Role.staff.rank()

// Ann is in the Chens' household, and Bo is in the Lins', which follows an observance.
fn sample_state() -> State {
  var db = State {}
  for (person, household) in [("ann", "chens"), ("bo", "lins")] {
    db.households.put(household, Household { name: "A family" })
    move_in(edit db, person, household)
  }

  db.observances.put("moon", Observance { name: "Moon", about: "", when: yearly(8, 15) })
  db.follows.put(("lins", "moon"), Follow {})
  db
}

fn move_in(edit db: State, user_id: Str, household_id: Str) {
  db.memberships.put(user_id, Membership { household_id, since: Moment.epoch() })
}

// Returns whether the rules let `user_id` make this edit.
fn is_allowed(user_id: Str, role: Int = 0, make_edit: fn(edit State)) -> Bool {
  before = sample_state()
  var after = copy before, tx = saved_state.fake_tx(user_id, Moment.epoch(), role)
  make_edit(edit after)
  saved_state.run_rules(before, after, edit tx)
  tx.broken_rule is none
}

test "only staff can set someone else's name" {
  expect is_allowed("ann", db => db.names.put("ann", "Ann"))
  expect not is_allowed("bo", db => db.names.put("ann", "Ann"))
  expect is_allowed("bo", staff, db => db.names.put("ann", "Ann"))
}

fn enter_year(edit db: State) {
  db.almanac.put(year_2027()) catch _ { panic("it fits") }
}

test "only staff change the month table" {
  expect is_allowed("clerk", staff, enter_year)
  expect not is_allowed("ann", enter_year)
}

test "only staff change observances and notices" {
  feast = Observance { name: "Feast", about: "", when: yearly(1, 9) }
  expect is_allowed("clerk", staff, db => db.observances.put("feast", feast))
  expect not is_allowed("ann", db => db.observances.put("feast", feast))

  notice = Notice { title: "Closed", body: "", observance_id: none, last_day: date("2027-03-01") }
  expect is_allowed("clerk", staff, db => db.notices.put("closed", notice))
  expect not is_allowed("ann", db => db.notices.put("closed", notice))
}

fn start_household(edit db: State, user_id: Str) {
  db.households.put("wus", Household { name: "The Wus" })
  move_in(edit db, user_id, "wus")
}

test "nobody gets into a household uninvited" {
  expect is_allowed("cy", db => start_household(edit db, "cy"))
  expect not is_allowed("cy", db => start_household(edit db, "di"))
  expect not is_allowed(each("cy", "ann"), staff, db => move_in(edit db, "cy", "chens"))
}

// Returns whether Ann may make this edit, and an outsider may not, even if they're staff.
fn is_only_for_the_chens(make_edit: fn(edit State)) -> Bool {
  is_allowed("ann", make_edit) and not is_allowed(each("bo", "clerk"), staff, make_edit)
}

test "only its members change a household" {
  expect is_only_for_the_chens(db => db.households.put("chens", Household { name: "Renamed" }))
  expect is_only_for_the_chens(db => db.memberships.remove("ann"))
  expect is_only_for_the_chens(db => db.follows.put(("chens", "feast"), Follow {}))
}

test "only its members invite people to a household" {
  invitation = Invitation { inviter_id: "ann" }
  expect is_only_for_the_chens(db => db.invitations.put(("chens", "cy@example.com"), invitation))
}

fn add_day(edit db: State, household_id: Str, owner: Str) {
  day = Remembrance { name: "Father", occasion: :passing, when: yearly(1, 9), year: none, note: "" }
  db.remembrances.put((household_id, "father"), Private(owner, day))
}

test "only its members change a household's remembrance days" {
  expect is_only_for_the_chens(db => add_day(edit db, "chens", "chens"))
  expect not is_allowed("ann", db => add_day(edit db, "chens", "lins"))
}

test "a deleted household leaves nothing behind" {
  has_day = each(false, true)
  expect has_day != is_allowed("ann", db => {
    if has_day { add_day(edit db, "chens", "chens") }
    db.memberships.remove("ann")
    db.households.remove("chens")
  })
}

test "a deleted observance leaves nothing behind" {
  is_unfollowed = each(false, true)
  expect is_unfollowed == is_allowed("clerk", staff, db => {
    if is_unfollowed { db.follows.remove(("lins", "moon")) }
    db.observances.remove("moon")
  })
}
