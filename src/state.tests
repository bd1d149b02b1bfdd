// These tests break each rule in `State.rules` on purpose. The mutations never do, so nothing else
// would notice if a rule were weakened or removed.
import ../share/lunar { year_2027 }
import ./yearly { yearly }

const staff = Role.staff.rank()

// Returns whether the rules let `user_id` make this edit.
fn is_allowed(user_id: Str, role: Int = 0, make_edit: fn(edit State)) -> Bool {
  before = State {}
  var after = copy before, tx = saved_state.fake_tx(user_id, Moment.epoch(), role)
  make_edit(edit after)
  saved_state.run_rules(before, after, edit tx)
  tx.broken_rule is none
}

test "only staff can set someone else's name" {
  expect is_allowed("ann", db => db.names.put("ann", "Ann"))
  expect not is_allowed("bo", db => db.names.put("ann", "Ann"))
  expect is_allowed("bo", staff, db => db.names.put("ann", "Ann"))
}

fn enter_year(edit db: State) {
  db.almanac.put(year_2027()) catch _ { panic("it fits") }
}

test "only staff change the month table" {
  expect is_allowed("clerk", staff, enter_year)
  expect not is_allowed("ann", enter_year)
}

test "only staff change the observances" {
  feast = Observance { name: "Feast", about: "", when: yearly(1, 9) }
  expect is_allowed("clerk", staff, db => db.observances.put("feast", feast))
  expect not is_allowed("ann", db => db.observances.put("feast", feast))
}
