// The conditions that `State.rules` puts on changes to households.
import ./state { State }

// Nobody is put in a household by someone else, or walks into one.
pub fn joins_rightly(before: State, after: State, caller_id: Str) -> Bool {
  after.memberships.all_changes(before.memberships, (person_id, _, new_row) => {
    joined = new_row else return true
    person_id == caller_id and not before.households.has(joined.household_id)
  })
}

pub fn changes_own_household(before: State, after: State, caller_id: Str) -> Bool {
  own = before.household_of(caller_id)
  after.households.all_changes(before.households, (id, old_row, _) => old_row is none or own == id)
    and after.memberships.all_old_rows(before.memberships, row => own == row.household_id)
}
