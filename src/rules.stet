// The conditions that `State.rules` puts on changes to households.
import time { Date }
import server/members { Members }
import ../share/reminder_choices { Choices }
import ./state { State, address_of }

// Whoever is making the change, and the date in Tainan as they do.
pub data Caller { id: Text, address: Text, today: Date }

// Nobody is put in a household by someone else, or walks into one.
pub fn joins_rightly(before: State, after: State, caller: Caller) -> Bool {
  after.memberships.all_changes(before.memberships, (person_id, _, new_row) => {
    joined = new_row else return true
    is_invited = before.invitations.has((joined.household_id, caller.address))
    person_id == caller.id and (is_invited or not before.households.has(joined.household_id))
  })
}

// So nobody becomes a household's head by joining it, or by changing when they did.
pub fn newcomers_come_last(before: State, after: State) -> Bool {
  after.memberships.all_changes(before.memberships, (_, _, new_row) => {
    joined = new_row else return true
    not before.households.has(joined.household_id)
      or before.member_ids(joined.household_id).all(id => before.joined_at(id) < joined.since)
  })
}

// The one exception is that deleting an observance stops everyone following it.
pub fn changes_own_household(before: State, after: State, caller: Caller) -> Bool {
  own = before.household_of(caller.id)
  after.households.all_changes(before.households, (id, old_row, _) => old_row is none or own == id)
    and after.memberships.all_old_rows(before.memberships, row => own == row.household_id)
    and after.follows.all_changes(before.follows, ((id, observance_id), _, new_row) => {
      own == id or (new_row is none and not after.observances.has(observance_id))
    })
}

pub fn removes_rightly(before: State, after: State, caller: Caller) -> Bool {
  after.memberships.all_changes(before.memberships, (person_id, old_row, _) => {
    was = old_row else return true
    head_id = before.member_ids(was.household_id).first()
    person_id == caller.id
      or head_id == caller.id
      or (head_id == person_id
        and before.removal_requests.get(was.household_id) is some(request)
        and request.head_id == person_id
        and time.days_between(request.asked_on, caller.today) >= 30)
  })
}

// Nor is an open request edited or replaced, so its wait can't be shortened.
pub fn asks_rightly(before: State, after: State, caller: Caller) -> Bool {
  after.removal_requests.all_changes(before.removal_requests, (household_id, old_row, new_row) => {
    request = new_row else return true
    old_row is none
      and before.household_of(caller.id) == household_id
      and before.member_ids(household_id).first() == request.head_id
      and request.head_id != caller.id
      and request.asker_id == caller.id
      and request.asked_on == caller.today
  })
}

pub fn ends_requests_rightly(before: State, after: State, caller: Caller) -> Bool {
  after.removal_requests.all_changes(before.removal_requests, (household_id, old_row, _) => {
    request = old_row else return true
    before.household_of(caller.id) == household_id
      and (caller.id == request.head_id
        or caller.id == request.asker_id
        or after.household_of(request.head_id) != household_id
        or after.household_of(request.asker_id) != household_id)
  })
}

// All that an outsider can do to an invitation is use up their own.
pub fn invites_rightly(before: State, after: State, caller: Caller) -> Bool {
  own = before.household_of(caller.id)
  after.invitations.all_changes(before.invitations, ((household_id, address), _, new_row) => {
    own == household_id or (new_row is none and address == caller.address)
  })
}

// An invitation ends with its inviter's membership, so one in another's name would outlast its
// maker.
pub fn invites_in_own_name(before: State, after: State, caller: Caller) -> Bool {
  after.invitations.all_new_values(before.invitations, row => row.inviter_id, id => id == caller.id)
}

// A member who held an invitation could use it to get back in. So joining uses one up, and a member
// isn't given another.
pub fn leaves_no_spare(before: State, after: State, caller: Caller, accounts: Members) -> Bool {
  after.memberships.all_changes(before.memberships, (_, _, new_row) => {
    joined = new_row else return true
    not before.households.has(joined.household_id)
      or not after.invitations.has((joined.household_id, caller.address))
  })
    and after.invitations.all_changes(before.invitations, ((household_id, address), _, new_row) => {
      new_row is none
        or after.member_ids(household_id).all(id => address_of(accounts, id) != address)
    })
}

pub fn changes_own_days(before: State, after: State, caller: Caller) -> Bool {
  own = before.household_of(caller.id)
  after.remembrances.all_changes(before.remembrances, ((household_id, _), _, new_row) => {
    own == household_id and (new_row is none or new_row?.owner == household_id)
  })
}

// A job has no caller, so it can't change anyone's choices either.
pub fn changes_own_choices(before: State, after: State, caller: Caller) -> Bool {
  after.reminders.all_changes(before.reminders, (person_id, old_row, new_row) => {
    chosen = new_row?.choices else return false
    if person_id == caller.id { return true }
    was = old_row?.choices else return false
    chosen == was
      or (chosen == Choices { ..was, is_on: false } and not after.memberships.has(person_id))
  })
}
