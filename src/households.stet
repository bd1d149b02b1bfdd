// Starting a household, and who is in it.
import calls { Edit, Seen }
import time
import server/backend { Tx, User }
import server/store
import ../share/reminder_choices { Choices }
import ./access
import ./account
import ./dates { date_in_tainan }
import ./state {
  Household, Invitation, InvitationIndexes, Membership, ReminderIndexes, Reminders, RemovalRequest,
  State, Title,
}
import ./validity

pub data Relative { key id: Text, name: Text, is_me: Bool, is_head: Bool }

// The members are in the order that they joined.
pub data Roster { household_id: Text, members: List<Relative> }

pub data OwnHousehold { name: Title, roster: Roster }

export query mine(user: User, db: State) -> OwnHousehold? {
  member = try access.find_member(db, user)
  OwnHousehold { name: name_of(db, member.household_id), roster: roster_for(db, member) }
}

pub fn name_of(db: State, household_id: Str) -> Title {
  db.households.get(household_id)?.name else panic("a household lasts while any row names it")
}

fn roster_for(db: State, member: access.Member) -> Roster {
  proved require db.memberships.row(member.id)?.household_id == member.household_id
  claim (result.members.size == 1) == is_alone(db, member)

  ids = db.member_ids(member.household_id)
  members = ids.map(id => Relative {
    id,
    name: account.name_of(db, id),
    is_me: id == member.id,
    is_head: id == ids[0],
  })

  Roster { household_id: member.household_id, members }
}

spec fn is_alone(db: State, member: access.Member) -> Bool {
  every id: Text {
    id == member.id or db.memberships.row(id)?.household_id != member.household_id
  }
}

export mutation start(user: User, edit db: State, edit tx: Tx, name: Title) {
  access.check_has_no_household(db, user)
  household_id = tx.new_id()
  db.households.insert(household_id, Household { name })
  db.memberships.insert(user.id, Membership { household_id, since: tx.now })
}

export mutation rename(user: User, edit db: State, name: Edit<Title>) -> Title {
  member = access.member(db, user)
  new_name = name.over(name_of(db, member.household_id))
  _ = db.households.update(member.household_id, household => { household.name = new_name })
  new_name
}

// The last to leave deletes the household, so they have to have seen that they're the last.
export mutation leave(user: User, edit db: State, edit tx: Tx, seen: Seen<Roster>) {
  depart(edit db, user, seen)
  withhold_replies(edit tx, user.id)
}

fn depart(edit db: State, user: User, seen: Seen<Roster>) {
  // Nobody who stays behind loses their days.
  claim every id: Text {
    if id != user.id and (old db).household_of(id) == (old db).household_of(user.id) {
      identical(db.remembrances, old db.remembrances)
    }
  }

  claim if succeeds and validity.is_valid(old db) { validity.is_valid(db) }

  member = access.member(db, user)
  roster = roster_for(db, member)
  seen.check_unchanged(roster)
  end_membership(edit db, member.household_id, member.id)
  prove if validity.is_valid(old db) and roster.members.size != 1 {
    validity.no_household_is_empty(db)
  }

  prove if validity.is_valid(old db) { validity.households_exist(db) }
  if roster.members.size == 1 { delete_household(edit db, member.household_id) }
}

fn delete_household(edit db: State, id: Str) {
  db.households.remove(id)
  _ = db.follows.remove_range(:under(id))
  _ = db.remembrances.remove_range(:under(id))
  _ = db.told.remove_range(:under(id))
}

export mutation remove_member(user: User, edit db: State, edit tx: Tx, person_id: Text) {
  dismiss(edit db, user, person_id, tx.now)
  withhold_replies(edit tx, person_id)
}

// This is apart from its export so that privacy.stet can compare two calls.
pub fn dismiss(edit db: State, user: User, person_id: Str, now: Moment) {
  claim identical(db.remembrances, old db.remembrances)
  claim if succeeds {
    db.memberships.differs_only_at(old db.memberships, person_id)
      and db.memberships.row(person_id) is none
  }

  // No family is stuck. Once the wait is over, any other member can remove the head.
  claim if (old db).household_of(user.id) is some(id)
      and (old db).removal_requests.row(id) is some(request)
      and (old db).member_ids(id).first() == person_id
      and request.head_id == person_id
      and user.id != person_id
      and time.days_between(request.asked_on, date_in_tainan(now)) >= 30 {
    succeeds
  }

  claim if succeeds and validity.is_valid(old db) { validity.is_valid(db) }

  remover = access.member(db, user)
  access.check_may_remove(db, remover, person_id, date_in_tainan(now))
  end_membership(edit db, remover.household_id, person_id)
  prove db.memberships.row(remover.id)?.household_id == remover.household_id
}

// The replies that are kept in case they repeat a request may have remembrance days in them.
fn withhold_replies(edit tx: Tx, person_id: Str) { tx.withhold_stored_responses(person_id) }

fn end_membership(edit db: State, household_id: Str, person_id: Str) {
  claim identical(db, State {
    ..old db,
    memberships: db.memberships,
    invitations: db.invitations,
    removal_requests: db.removal_requests,
    reminders: db.reminders,
  })

  claim db.memberships.differs_only_at(old db.memberships, person_id)
    and db.memberships.row(person_id) is none
  claim if validity.no_inviter_has_left(old db)
      and (old db).memberships.row(person_id)?.household_id == household_id {
    validity.no_inviter_has_left(db)
  }

  claim every key: (Text, Text) {
    db.invitations.row(key) is none
      or identical(db.invitations.row(key), (old db).invitations.row(key))
  }

  db.memberships.remove(person_id)
  turn_off(edit db.reminders, person_id)

  // Their invitations go too, or they could get back in under another address.
  withdraw_all(edit db.invitations, household_id, person_id)
  end_request(edit db.removal_requests, household_id, person_id)
}

type ReminderRows = store.Table<Text, Reminders, store.InMemory, ReminderIndexes>

fn turn_off(edit reminders: ReminderRows, person_id: Str) {
  claim every id: Text {
    if id == person_id and (old reminders).row(id) is some(was) {
      reminders.row(id) == Reminders { ..was, choices: Choices { ..was.choices, is_on: false } }
    } else {
      identical(reminders.row(id), (old reminders).row(id))
    }
  }

  _ = reminders.update(person_id, row => { row.choices.is_on = false })
}

fn end_request(
  edit requests: store.Table<Text, RemovalRequest>,
  household_id: Str,
  person_id: Str,
) {
  claim every id: Text {
    if id == household_id
        and (old requests).row(id) is some(was)
        and (person_id == was.head_id or person_id == was.asker_id) {
      requests.row(id) is none
    } else {
      identical(requests.row(id), (old requests).row(id))
    }
  }

  if requests.get(household_id) is some(request)
      and (person_id == request.head_id or person_id == request.asker_id) {
    requests.remove(household_id)
  }
}

type Invitations = store.Table<(Text, Text), Invitation, store.InMemory, InvitationIndexes>

fn withdraw_all(edit invitations: Invitations, household_id: Str, inviter_id: Str) {
  claim every key: (Text, Text) {
    if key.0 == household_id and (old invitations).row(key)?.inviter_id == inviter_id {
      invitations.row(key) is none
    } else {
      identical(invitations.row(key), (old invitations).row(key))
    }
  }

  keys = invitations.keys_in(:under(household_id))
  for done, key in keys {
    invariant every other: (Text, Text) {
      if keys[..done].has(other) and (old invitations).row(other)?.inviter_id == inviter_id {
        invitations.row(other) is none
      } else {
        identical(invitations.row(other), (old invitations).row(other))
      }
    }

    if invitations.get(key)?.inviter_id == inviter_id { invitations.remove(key) }
  }
}
