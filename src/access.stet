// Who may see and do what in a household. The temple's own data needs nothing here: everyone who is
// signed in may read it, and each export that changes it takes `Staff`.
import calls
import time { Date }
import server/backend { Tx, User }
import server/members
import server/private_rows { Private, Reader }
import ./due { Told }
import ./passings
import ./saved_told { SavedTold }
import ./state { Remembrance, RemovalRequest, State, address_of }

// A caller who is in a household. Only this module can make one, so an export can't skip the check
// or ask as someone else. Their role plays no part, so staff get no further than anyone.
pub check Member { pub readonly id: Text, pub readonly household_id: Text, reader: Reader }

pub fn find_member(db: State, user: User) -> Member? {
  // Nobody is ever able to read the private rows of a household that they aren't in.
  claim if result is some(found) {
    db.memberships.row(user.id)?.household_id == found.reader.owner
  }

  claim result?.household_id == db.memberships.row(user.id)?.household_id

  household_id = try db.household_of(user.id)
  Member { id: user.id, household_id, reader: private_rows.read_as(household_id) }
}

pub fn member(db: State, user: User) -> Member {
  find_member(db, user) else fail calls.forbidden("Start or join a household first.")
}

pub fn check_has_no_household(db: State, user: User) {
  if db.memberships.has(user.id) {
    fail calls.invalid("You're already in a household. Leave that one first.")
  }
}

// Returns the key of the caller's invitation to that household.
pub fn own_invitation(db: State, tx: Tx, household_id: Str) -> (Text, Text) {
  key: (Text, Text) = (household_id, address_of(tx.members, tx.user_id))
  if not db.invitations.has(key) { fail calls.not_found("That invitation is no longer open.") }
  key
}

pub fn check_may_remove(db: State, remover: Member, person_id: Str, today: Date) {
  head_id = db.member_ids(remover.household_id).first()
  has_waited = db.removal_requests.get(remover.household_id) is some(request)
    and request.head_id == person_id
    and remover.may_remove_head(request, today)
  if head_id != remover.id and not (head_id == person_id and has_waited) {
    fail calls.forbidden("Only the head of the household can remove someone.")
  }

  if person_id == remover.id {
    fail calls.invalid("To remove yourself, leave the household.")
  }

  if db.household_of(person_id) != remover.household_id {
    fail calls.not_found("They aren't in this household.")
  }
}

// ## Requests to remove the head

pub fn check_may_ask(db: State, asker: Member, head_id: Str) {
  if db.member_ids(asker.household_id).first() != head_id {
    fail calls.not_found("They aren't the head of this household.")
  }

  if head_id == asker.id {
    fail calls.invalid("To remove yourself, leave the household.")
  }
}

pub fn Member.may_turn_down(self, request: RemovalRequest) -> Bool { @id == request.head_id }
pub fn Member.may_withdraw(self, request: RemovalRequest) -> Bool { @id == request.asker_id }

pub fn Member.may_remove_head(self, request: RemovalRequest, today: Date) -> Bool {
  @id != request.head_id and today >= request.removable_from()
}

// ## Remembrance days

// What the household has saved under this id.
pub spec fn Member.saved_day(self, db: State, id: Text) -> Remembrance? {
  stored = try db.remembrances.row((@household_id, id))
  stored.read(@reader)
}

// Returns the household's days, each with its id.
pub fn Member.remembrances(self, db: State) -> List<(Text, Remembrance)> {
  claim every (id, day) in result { @saved_day(db, id) == day }
  claim every id: Text {
    if @saved_day(db, id) is some(day) { result.has((id, day)) }
  }

  claim result.strictly_sorted(has_lower_id)

  keys = db.remembrances.keys_in(:under(@household_id))
  var days = List<(Text, Remembrance)>()
  for done, key in keys {
    invariant every (id, day) in days {
      @saved_day(db, id) == day and any i in 0..done { keys[i].1 == id }
    }

    invariant every i in 0..done {
      if @saved_day(db, keys[i].1) is some(day) { days.has((keys[i].1, day)) }
    }

    invariant days.strictly_sorted(has_lower_id)

    prove every i in 0..done { keys[i].1 < key.1 }
    if db.remembrances.get(key) is some(stored) and stored.read(@reader) is some(day) {
      days.push((key.1, day))
    }
  }

  days
}

pub spec fn has_lower_id(a: (Text, Remembrance), b: (Text, Remembrance)) -> Bool { a.0 < b.0 }

// Another household's day gets the same answer as one that doesn't exist.
pub fn Member.remembrance(self, db: State, id: Str) -> Remembrance {
  if db.remembrances.get((@household_id, id)) is some(stored)
      and stored.read(@reader) is some(day) {
    return day
  }

  fail calls.not_found("Your household has no such remembrance day.")
}

// Nothing else can save a day, by main.stet, so this is where a passing is checked against today.
pub fn Member.save_remembrance(self, edit db: State, id: Str, day: Remembrance, today: Date) {
  claim fails
    == (passings.is_month_unanswered((old db).almanac, day)
      or passings.is_still_to_come((old db).almanac, day, today))
  claim if fails { identical(db, old db) }

  passings.check_may_save(db.almanac, day, today)
  db.remembrances.put((@household_id, id), Private(@household_id, day))
}

// ## Reminders

// A reminder has no caller. main.stet sees to it that nothing else asks in this way.
pub fn find_recipient(db: State, account: members.Member) -> Member? {
  claim if result is some(found) {
    found.id == account.id and db.memberships.row(account.id)?.household_id == found.reader.owner
  }

  claim result?.household_id == db.memberships.row(account.id)?.household_id

  household_id = try db.household_of(account.id)
  Member { id: account.id, household_id, reader: private_rows.read_as(household_id) }
}

pub fn Member.told(self, db: State) -> Told {
  stored = db.told.get((@household_id, @id)) else return Told {}
  stored.read(@reader)?.told() else panic("a household owns what its members were told")
}

// They may have left while the relay was answering, and taken the household with them.
pub fn save_told(edit db: State, household_id: Str, person_id: Str, told: Told) {
  if db.households.has(household_id) {
    db.told.put((household_id, person_id), Private(household_id, SavedTold.of(told)))
  }
}
