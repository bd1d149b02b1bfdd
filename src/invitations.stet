// Inviting someone into a household. An invitation is to an email address, which its owner has had
// to confirm, so there's no code that could be passed on.
import calls
import email { Email }
import server/backend { Tx, User }
import ./access
import ./account
import ./households
import ./state { database, Invitation, Membership, State, address_of }

const max_open = 30

pub data Waiting { key household_id: Text, household: Text, invited_by: Text, their_address: Text }

// Anyone can pick any name, so the inviter's address is there to tell a relative from a stranger.
export query waiting(user: User) -> List<Waiting> {
  (db, accounts) = (database.state(), database.members())
  db.invitations.all_with_key(it => it.address, address_of(accounts, user.id)).map(row => {
    (household_id, inviter_id) = (row.key().0, row.value().inviter_id)
    Waiting {
      household_id,
      household: households.name_of(db, household_id),
      invited_by: account.name_of(db, inviter_id),
      their_address: address_of(accounts, inviter_id),
    }
  })
}

// Returns the addresses that the user's household has invited.
export query sent(user: User, db: State) -> List<Text> {
  member = access.find_member(db, user) else return []
  db.invitations.all().under(member.household_id).map(row => row.key().1)
}

// This succeeds whether or not the address has an account, so it can't be used to look for people.
export mutation invite(user: User, edit db: State, edit tx: Tx, address: Email) {
  // A member may invite any outsider, unless 30 other addresses are invited already.
  claim if (old db).household_of(user.id) is some(id)
      and (old db).invitations.count_in(:under(id)) <= 30
      and not (old db).member_ids(id).any(it => address_of(tx.members, it) == "{address}") {
    succeeds == (others_invited(old db, id, "{address}") < 30)
  }

  member = access.member(db, user)
  if db.member_ids(member.household_id).any(id => address_of(tx.members, id) == "{address}") {
    fail calls.invalid("They're already in this household.", field: "address")
  }

  key: (Text, Text) = (member.household_id, "{address}")
  if not db.invitations.has(key) and db.invitations.count_under(member.household_id) >= max_open {
    fail calls.invalid("Too many invitations are waiting for an answer. Withdraw one first.")
  }

  db.invitations.put(key, Invitation { inviter_id: member.id })
}

spec fn others_invited(db: State, household_id: Text, address: Text) -> Int {
  own = if db.invitations.row((household_id, address)) is none { 0 } else { 1 }
  db.invitations.count_in(:under(household_id)) - own
}

export mutation withdraw(user: User, edit db: State, address: Text) {
  key = (access.member(db, user).household_id, address)
  if not db.invitations.has(key) {
    fail calls.not_found("That invitation has already been answered or withdrawn.")
  }

  db.invitations.remove(key)
}

export mutation accept(user: User, edit db: State, edit tx: Tx, household_id: Text) {
  key = access.own_invitation(db, tx, household_id)
  access.check_has_no_household(db, user)
  since = after_everyone(db, household_id, tx.now)
  db.invitations.remove(key)
  db.memberships.insert(user.id, Membership { household_id, since })
}

// The clock may have stood still or been set back, which mustn't make a newcomer the head.
fn after_everyone(db: State, household_id: Str, now: Moment) -> Moment {
  newest = db.member_ids(household_id).last() else return now
  since = max(now, db.joined_at(newest) + 1ms)
  if since == db.joined_at(newest) { panic("nobody joined at the end of time") }
  since
}

export mutation decline(_user: User, edit db: State, edit tx: Tx, household_id: Text) {
  key = access.own_invitation(db, tx, household_id)
  db.invitations.remove(key)
}
