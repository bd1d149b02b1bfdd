// Proves that nobody outside a household learns anything of its remembrance days. Nothing calls
// this code. Each proof calls the exports in two worlds, which differ in one day, and compares
// them. Any two sets of days are a series of such differences apart.
import time { Date, YearMonth }
import server/backend { Now, Staff, User }
import server/private_rows { Private }
import ../share/lunar { LunarDate }
import ./access
import ./account
import ./agenda
import ./dates
import ./following
import ./households
import ./invitations
import ./notices
import ./observances
import ./remembrances
import ./state { Remembrance, State }
import ./yearly { Yearly }
import ./years

// What the other world has under this key, so it covers an addition, an edit and a deletion.
pub data Secret { household_id: Text, id: Text, day: Private<Remembrance>? }

fn Secret.other_world(self, db: State) -> State {
  var other = copy db
  key = (@household_id, @id)
  if @day is some(day) { other.remembrances.put(key, day) } else { other.remembrances.remove(key) }
  other
}

// This doesn't ask access.stet, or a mistake there would change the rule along with the code.
fn Secret.is_shared_with(self, db: State, user: User) -> Bool {
  db.memberships.get(user.id)?.household_id == @household_id
}

type Outcome<T, E> = replied(T) | refused(E)

fn outcome<T, E>(call: fn() -> T fails E) -> Outcome<T, E> {
  :replied(call() catch failure { return :refused(failure) })
}

// Whether a query has the same reply in both worlds, or the same refusal.
fn agrees<T, E>(db: State, other: State, query: fn(State) -> T fails E) -> ProofOnly<Bool> {
  (here, there) = (outcome(() => query(db)), outcome(() => query(other)))
  proof_only(identical(here, there))
}

// ## Queries

// Each query that takes the State, with its arguments. Add a case for a new one.
pub type Query =
  | my_name
  | upcoming
  | calendar(month: YearMonth?)
  | schedule(when: Yearly)
  | to_lunar(date: Date)
  | to_gregorian(lunar: LunarDate)
  | followed
  | household
  | invitations_sent
  | all_notices(staff: Staff)
  | my_notices
  | notices_about(id: Text)
  | observances
  | observance(id: Text)
  | remembrances
  | remembrance(id: Text)
  | years
  | next_first_day(staff: Staff)
  | year_to_correct(staff: Staff, number: Int)

pub fn no_query_tells_an_outsider(
  db: State,
  secret: Secret,
  user: User,
  now: Now,
  query: Query,
) -> ProofOnly<Bool> fails nothing {
  claim result

  if secret.is_shared_with(db, user) { return proof_only(true) }
  other = secret.other_world(db)
  asker = access.find_member(db, user)
  if asker is some(member) {
    (here, there) = (member.remembrances(db), member.remembrances(other))
    prove every id: Text {
      identical(member.saved_day(db, id), member.saved_day(other, id))
    }

    proof same_members_sorted(here, there, access.has_lower_id)
    prove identical(here, there)
  }

  (sources, other_sources) = (agenda.sources_for(db, asker), agenda.sources_for(other, asker))
  prove identical(sources, other_sources)
  match query {
    :my_name => agrees(db, other, it => account.my_name(user, it))
    :upcoming => agrees(db, other, it => agenda.upcoming(user, it, now))
    :calendar(month) => agrees(db, other, it => agenda.calendar(user, it, now, month))
    :schedule(when) => agrees(db, other, it => dates.schedule(user, it, now, when))
    :to_lunar(date) => agrees(db, other, it => dates.to_lunar(user, it, date))
    :to_gregorian(lunar) => agrees(db, other, it => dates.to_gregorian(user, it, lunar))
    :followed => agrees(db, other, it => following.mine(user, it))
    :household => agrees(db, other, it => households.mine(user, it))
    :invitations_sent => agrees(db, other, it => invitations.sent(user, it))
    :all_notices(staff) => agrees(db, other, it => notices.all(staff, it, now))
    :my_notices => agrees(db, other, it => notices.for_me(user, it, now))
    :notices_about(id) => agrees(db, other, it => notices.about(user, it, now, id))
    :observances => agrees(db, other, it => observances.list(user, it, now))
    :observance(id) => agrees(db, other, it => observances.one(user, it, now, id))
    :remembrances => agrees(db, other, it => remembrances.list(user, it, now))
    :remembrance(id) => agrees(db, other, it => remembrances.one(user, it, now, id))
    :years => agrees(db, other, it => years.list(user, it))
    :next_first_day(staff) => agrees(db, other, it => years.next_first_day(staff, it))
    :year_to_correct(staff, number) => agrees(db, other, it => years.to_correct(staff, it, number))
  }
}
