// Who may see and do what in a household. The temple's own data needs nothing here: everyone who is
// signed in may read it, and each export that changes it takes `Staff`.
import calls
import server/backend { Tx, User }
import ./state { State, address_of }

// A caller who is in a household. Only this module can make one, so an export can't skip the check
// or ask as someone else. Their role plays no part, so staff get no further than anyone.
pub check Member { pub readonly id: Text, pub readonly household_id: Text }

pub fn find_member(db: State, user: User) -> Member? {
  membership = try db.memberships.get(user.id)
  Member { id: user.id, household_id: membership.household_id }
}

pub fn member(db: State, user: User) -> Member {
  find_member(db, user) else fail calls.forbidden("Start or join a household first.")
}

pub fn check_has_no_household(db: State, user: User) {
  if db.memberships.has(user.id) {
    fail calls.invalid("You're already in a household. Leave that one first.")
  }
}

// Returns the key of the caller's invitation to that household.
pub fn own_invitation(db: State, tx: Tx, household_id: Str) -> (Text, Text) {
  key: (Text, Text) = (household_id, address_of(tx.members, tx.user_id))
  if not db.invitations.has(key) { fail calls.not_found("That invitation is no longer open.") }
  key
}

pub fn check_may_remove(db: State, remover: Member, person_id: Str) {
  if db.member_ids(remover.household_id).first() != remover.id {
    fail calls.forbidden("Only the head of the household can remove someone.")
  }

  if person_id == remover.id {
    fail calls.invalid("To remove yourself, leave the household.")
  }

  if db.household_of(person_id) != remover.household_id {
    fail calls.not_found("They aren't in this household.")
  }
}
