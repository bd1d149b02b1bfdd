// How the saved rows have to agree with one another, and the tests of that which `State.invariants`
// makes. Each of those reads only what a change has touched.
import ./state { State }

pub spec fn is_valid(db: State) -> Bool {
  no_household_is_empty(db)
    and no_inviter_has_left(db)
    and no_request_outlives_a_member(db)
    and only_members_are_reminded(db)
    and households_exist(db)
    and observances_exist(db)
}

pub spec fn no_household_is_empty(db: State) -> Bool {
  every id: Text {
    if db.households.row(id) is not none {
      any person_id: Text { db.memberships.row(person_id)?.household_id == id }
    }
  }
}

pub spec fn no_inviter_has_left(db: State) -> Bool {
  every key: (Text, Text) {
    if db.invitations.row(key) is some(row) {
      db.memberships.row(row.inviter_id)?.household_id == key.0
    }
  }
}

pub spec fn no_request_outlives_a_member(db: State) -> Bool {
  every id: Text {
    if db.removal_requests.row(id) is some(row) {
      db.memberships.row(row.head_id)?.household_id == id
        and db.memberships.row(row.asker_id)?.household_id == id
    }
  }
}

pub spec fn only_members_are_reminded(db: State) -> Bool {
  every id: Text {
    if db.reminders.row(id)?.choices.is_on == true { db.memberships.row(id) is not none }
  }
}

pub spec fn households_exist(db: State) -> Bool {
  (every person_id: Text {
    if db.memberships.row(person_id) is some(row) {
      db.households.row(row.household_id) is not none
    }
  })
    and every key: (Text, Text) {
      (if db.follows.row(key) is not none { db.households.row(key.0) is not none })
        and (if db.told.row(key) is not none { db.households.row(key.0) is not none })
        and if db.remembrances.row(key) is some(row) {
          db.households.row(key.0) is not none and row.owner == key.0
        }
    }
}

pub spec fn observances_exist(db: State) -> Bool {
  (every key: (Text, Text) {
    if db.follows.row(key) is not none { db.observances.row(key.1) is not none }
  })
    and every id: Text {
      if db.notices.row(id)?.observance_id is some(named) { db.observances.row(named) is not none }
    }
}

pub proof fn a_new_server_is_valid() { claim is_valid(State {}) }

pub fn households_have_members(before: State, after: State) -> Bool {
  claim if result and is_start(before, after) { no_household_is_empty(after) }

  // A proof can't follow an index inside `all_changes`, so a start walks the table instead.
  if before.households.size() == 0 { return all_are_lived_in(after) }
  after.households.all_changes(before.households, (id, _, _) => is_gone_or_lived_in(after, id))
    and after.memberships.all_old_rows(
      before.memberships,
      row => is_gone_or_lived_in(after, row.household_id),
    )
}

fn all_are_lived_in(db: State) -> Bool {
  claim if result { no_household_is_empty(db) }

  ids = db.households.keys_in(:all)
  for done, id in ids {
    invariant every i in 0..done {
      any person_id: Text { db.memberships.row(person_id)?.household_id == ids[i] }
    }

    head_id = db.member_ids(id).first() else return false
    prove db.memberships.row(head_id)?.household_id == id
  }

  true
}

fn is_gone_or_lived_in(db: State, household_id: Str) -> Bool {
  not db.households.has(household_id)
    or db.memberships.count_by(it => it.household, household_id) > 0
}

pub fn inviters_are_members(before: State, after: State) -> Bool {
  claim if result and is_start(before, after) { no_inviter_has_left(after) }

  after.invitations.all_changes(before.invitations, (key, _, _) => inviter_is_member(after, key))
    and after.memberships.all_old_rows(before.memberships, row => {
      after.invitations.keys_in(:under(row.household_id)).all(key => inviter_is_member(after, key))
    })
}

fn inviter_is_member(db: State, key: (Text, Text)) -> Bool {
  invitation = db.invitations.get(key) else return true
  db.household_of(invitation.inviter_id) == key.0
}

pub fn requests_are_between_members(before: State, after: State) -> Bool {
  claim if result and is_start(before, after) { no_request_outlives_a_member(after) }

  after.removal_requests.all_changes(
    before.removal_requests,
    (id, _, _) => is_between_members(after, id),
  )
    and after.memberships.all_old_rows(
      before.memberships,
      row => is_between_members(after, row.household_id),
    )
}

fn is_between_members(db: State, household_id: Str) -> Bool {
  request = db.removal_requests.get(household_id) else return true
  db.household_of(request.head_id) == household_id
    and db.household_of(request.asker_id) == household_id
}

pub fn reminders_are_for_members(before: State, after: State) -> Bool {
  claim if result and is_start(before, after) { only_members_are_reminded(after) }

  after.reminders.all_changes(before.reminders, (id, _, _) => is_off_or_a_member(after, id))
    and after.memberships.all_changes(
      before.memberships,
      (id, _, _) => is_off_or_a_member(after, id),
    )
}

fn is_off_or_a_member(db: State, person_id: Str) -> Bool {
  db.reminders.get(person_id)?.choices.is_on != true or db.memberships.has(person_id)
}

pub fn rows_name_households(before: State, after: State) -> Bool {
  claim if result and is_start(before, after) { households_exist(after) }

  after.memberships.all_new_values(
    before.memberships,
    row => row.household_id,
    id => after.households.has(id),
  )
    and after.follows.all_changes(
      before.follows,
      ((id, _), _, new_row) => new_row is none or after.households.has(id),
    )
    and after.told.all_changes(
      before.told,
      ((id, _), _, new_row) => new_row is none or after.households.has(id),
    )
    and after.remembrances.all_changes(before.remembrances, ((id, _), _, new_row) => {
      new_row is none or (after.households.has(id) and new_row?.owner == id)
    })
}

pub fn rows_name_observances(before: State, after: State) -> Bool {
  claim if result and is_start(before, after) { observances_exist(after) }

  after.follows.all_changes(
    before.follows,
    ((_, id), _, new_row) => new_row is none or after.observances.has(id),
  )
    and after.notices.all_new_values(
      before.notices,
      notice => notice.observance_id,
      named => if named is some(id) { after.observances.has(id) } else { true },
    )
}

// A start tests its rows as one change, from empty tables.
spec fn is_start(before: State, after: State) -> Bool {
  after.households.has_same_origin(before.households)
    and before.households.size() == 0
    and after.memberships.has_same_origin(before.memberships)
    and before.memberships.size() == 0
    and after.invitations.has_same_origin(before.invitations)
    and before.invitations.size() == 0
    and after.removal_requests.has_same_origin(before.removal_requests)
    and before.removal_requests.size() == 0
    and after.follows.has_same_origin(before.follows)
    and before.follows.size() == 0
    and after.remembrances.has_same_origin(before.remembrances)
    and before.remembrances.size() == 0
    and after.reminders.has_same_origin(before.reminders)
    and before.reminders.size() == 0
    and after.told.has_same_origin(before.told)
    and before.told.size() == 0
    and after.notices.has_same_origin(before.notices)
    and before.notices.size() == 0
}
