// Which observances a household follows.
import server/backend { User }
import ./access { Member }
import ./observances
import ./state { Follow, State }

pub fn followed_by(db: State, member: Member) -> List<Text> {
  claim every id: Text {
    result.has(id) == (db.follows.row((member.household_id, id)) is not none)
  }

  db.follows.all().under(member.household_id).keys().map(key => key.1)
}

// Returns the observances' ids, or none if the user has no household.
export query mine(user: User, db: State) -> List<Text>? {
  followed_by(db, try access.find_member(db, user))
}

export mutation set(user: User, edit db: State, id: Text, is_followed: Bool) {
  key = (access.member(db, user).household_id, id)
  _ = observances.find(db, id)
  if is_followed { db.follows.put(key, Follow {}) } else { db.follows.remove(key) }
}
