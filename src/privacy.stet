// Proves that nobody outside a household learns anything of its remembrance days, or of who was
// reminded of them. Nothing calls this code. Each proof calls the exports in two worlds, which
// differ in one day, and compares them. Any two sets of days are a series of such differences
// apart.
import calls { Edit, Seen }
import email { Email }
import time { Date, YearMonth }
import server/backend { Now, Staff, Tx, User }
import server/members
import server/private_rows { Private }
import ../share/lunar { LunarDate, LunarYear }
import ../share/reminder_choices { Choices }
import ./access
import ./account
import ./agenda
import ./dates
import ./day_kind { DayKind, DetailedKind }
import ./due { Mention, Moved }
import ./following
import ./households
import ./households { Roster }
import ./invitations
import ./letters
import ./notices
import ./observances
import ./remembrances
import ./remembrances { NewDay }
import ./reminder_text
import ./reminders
import ./reminders { Choosing }
import ./removal_requests
import ./removal_requests { Asking, Request }
import ./samples
import ./saved_told { SavedTold }
import ./state { Notice, Observance, Remembrance, Reminders, State, Title }
import ./yearly { Yearly }
import ./years

// What the other world has under this key, so it covers an addition, an edit and a deletion.
// Reminders depend on the days, so it also differs in what someone has been told, and in all that's
// kept of their mornings.
pub data Secret {
  household_id: Text,
  id: Text,
  day: Private<Remembrance>?,
  person_id: Text,
  told: Private<SavedTold>?,
  mornings: Reminders,
}

fn Secret.other_world(self, db: State) -> State {
  var other = copy db
  key = (@household_id, @id)
  if @day is some(day) { other.remembrances.put(key, day) } else { other.remembrances.remove(key) }
  told_key = (@household_id, @person_id)
  if @told is some(told) { other.told.put(told_key, told) } else { other.told.remove(told_key) }
  if db.reminders.get(@person_id) is some(row) {
    other.reminders.put(@person_id, Reminders { ..@mornings, choices: row.choices })
  }

  other
}

// This doesn't ask access.stet, or a mistake there would change the rule along with the code.
fn Secret.is_shared_with(self, db: State, user: User) -> Bool {
  db.memberships.get(user.id)?.household_id == @household_id
}

type Outcome<T, E> = replied(T) | refused(E)

fn outcome<T, E>(call: fn() -> T fails E) -> Outcome<T, E> {
  :replied(call() catch failure { return :refused(failure) })
}

// Whether a query has the same reply in both worlds, or the same refusal.
fn agrees<T, E>(db: State, other: State, query: fn(State) -> T fails E) -> ProofOnly<Bool> {
  (here, there) = (outcome(() => query(db)), outcome(() => query(other)))
  proof_only(identical(here, there))
}

// ## Queries

// Each query that takes the State, with its arguments. Add a case for a new one.
pub type Query =
  | my_name
  | upcoming
  | calendar(month: YearMonth?)
  | schedule(when: Yearly)
  | to_lunar(date: Date)
  | to_gregorian(lunar: LunarDate)
  | followed
  | household
  | invitations_sent
  | removal_request
  | all_notices(staff: Staff)
  | my_notices
  | notices_about(id: Text)
  | observances
  | observance(id: Text)
  | remembrances
  | remembrance(id: Text)
  | reminders
  | years
  | next_first_day(staff: Staff)
  | year_to_correct(staff: Staff, number: Int)

pub fn no_query_tells_an_outsider(
  db: State,
  secret: Secret,
  user: User,
  now: Now,
  query: Query,
) -> ProofOnly<Bool> fails nothing {
  claim result

  if secret.is_shared_with(db, user) { return proof_only(true) }
  other = secret.other_world(db)
  asker = access.find_member(db, user)
  if asker is some(member) {
    (here, there) = (member.remembrances(db), member.remembrances(other))
    prove every id: Text {
      identical(member.saved_day(db, id), member.saved_day(other, id))
    }

    proof same_members_sorted(here, there, access.has_lower_id)
    prove identical(here, there)
  }

  (sources, other_sources) = (agenda.sources_for(db, asker), agenda.sources_for(other, asker))
  prove identical(sources, other_sources)
  match query {
    :my_name => agrees(db, other, it => account.my_name(user, it))
    :upcoming => agrees(db, other, it => agenda.upcoming(user, it, now))
    :calendar(month) => agrees(db, other, it => agenda.calendar(user, it, now, month))
    :schedule(when) => agrees(db, other, it => dates.schedule(user, it, now, when))
    :to_lunar(date) => agrees(db, other, it => dates.to_lunar(user, it, date))
    :to_gregorian(lunar) => agrees(db, other, it => dates.to_gregorian(user, it, lunar))
    :followed => agrees(db, other, it => following.mine(user, it))
    :household => agrees(db, other, it => households.mine(user, it))
    :invitations_sent => agrees(db, other, it => invitations.sent(user, it))
    :removal_request => agrees(db, other, it => removal_requests.current(user, it, now))
    :all_notices(staff) => agrees(db, other, it => notices.all(staff, it, now))
    :my_notices => agrees(db, other, it => notices.for_me(user, it, now))
    :notices_about(id) => agrees(db, other, it => notices.about(user, it, now, id))
    :observances => agrees(db, other, it => observances.list(user, it, now))
    :observance(id) => agrees(db, other, it => observances.one(user, it, now, id))
    :remembrances => agrees(db, other, it => remembrances.list(user, it, now))
    :remembrance(id) => agrees(db, other, it => remembrances.one(user, it, now, id))
    :reminders => agrees(db, other, it => reminders.mine(user, it))
    :years => agrees(db, other, it => years.list(user, it))
    :next_first_day(staff) => agrees(db, other, it => years.next_first_day(staff, it))
    :year_to_correct(staff, number) => agrees(db, other, it => years.to_correct(staff, it, number))
  }
}

// ## Reminders

pub fn no_reminder_tells_an_outsider(
  db: State,
  secret: Secret,
  recipient: members.Member,
  now: Moment,
) -> ProofOnly<Bool> fails nothing {
  claim result

  is_inside = db.memberships.get(recipient.id)?.household_id == secret.household_id
  if is_inside or recipient.id == secret.person_id { return proof_only(true) }
  other = secret.other_world(db)
  if access.find_recipient(db, recipient) is some(member) {
    (here, there) = (member.remembrances(db), member.remembrances(other))
    prove every id: Text {
      identical(member.saved_day(db, id), member.saved_day(other, id))
    }

    proof same_members_sorted(here, there, access.has_lower_id)
    (sources, other_sources) = (agenda.sources_for(db, member), agenda.sources_for(other, member))
    prove identical(sources, other_sources)
  }

  agrees(db, other, it => letters.letter_for(it, recipient, now))
}

// Unless names were chosen, no paragraph depends on a day's name, its occasion or its years on,
// or on whether it's a hundredth day.
pub fn no_reminder_names_a_day_unasked(
  choices: Choices,
  entry: agenda.Entry,
  moved: Moved,
  name: Text,
  kind: DetailedKind,
  moved_kind: DayKind,
  today: Date,
  showing: [Notice],
) -> ProofOnly<Bool> fails nothing {
  claim result

  // This doesn't ask `is_own`, or a mistake there would change the rule along with the code.
  if choices.has_names { return proof_only(true) }
  if moved.was.kind is :observance or moved_kind is :observance { return proof_only(true) }
  if entry.kind is :observance(_) or kind is :observance(_) { return proof_only(true) }
  listed = reminder_text.announcement(entry, today, choices, showing)
  other_listed =
    reminder_text.announcement(agenda.Entry { ..entry, name, kind }, today, choices, showing)
  corrected = reminder_text.correction(moved, choices)
  was = Mention { ..moved.was, kind: moved_kind }
  other_corrected = reminder_text.correction(Moved { ..moved, was, name }, choices)
  proof_only(listed == other_listed and corrected == other_corrected)
}

// ## Mutations

pub data Trial { db: State, tx: Tx, secret: Secret, user: User }

// Tries a change in both worlds. An outsider gets the same reply, and whoever makes it, the worlds
// still differ only as the secret may. So not even a member's change copies a day elsewhere.
fn Trial.keeps_secret<T, E>(self, change: fn(edit State, edit Tx) -> T fails E) -> ProofOnly<Bool> {
  var here = copy @db, there = @secret.other_world(@db), tx_here = copy @tx, tx_there = copy @tx

  // allow(lost-edit): the copies are only compared.
  reply = outcome(() => change(edit here, edit tx_here))

  // allow(lost-edit): the copies are only compared.
  other_reply = outcome(() => change(edit there, edit tx_there))

  proof_only(
    (@secret.is_shared_with(@db, @user) or identical(reply, other_reply))
      and @secret.is_only_difference(here, there)
  )
}

spec fn Secret.is_only_difference(self, here: State, there: State) -> Bool {
  opaque

  // A new table won't compile until it's listed here.
  State {
    names,
    almanac,
    observances: posted,
    notices: pinned,
    households: homes,
    memberships,
    invitations: invited,
    removal_requests: requests,
    follows,
    remembrances: days,
    reminders: reminded,
    told,
  } = here

  identical(names, there.names)
    and identical(almanac, there.almanac)
    and identical(posted, there.observances)
    and identical(pinned, there.notices)
    and identical(homes, there.households)
    and identical(memberships, there.memberships)
    and identical(invited, there.invitations)
    and identical(requests, there.removal_requests)
    and identical(follows, there.follows)
    and (every id: Text {
      identical(reminded.row(id)?.choices, there.reminders.row(id)?.choices)
        and (id == @person_id or identical(reminded.row(id), there.reminders.row(id)))
    })
    and every key: (Text, Text) {
      key.0 == @household_id
        or (identical(days.row(key), there.remembrances.row(key))
          and identical(told.row(key), there.told.row(key)))
    }
}

// These types list each mutation of a household or of the temple's data. Add a case for a new one.
pub type HouseholdMutation =
  | start(name: Title)
  | rename(name: Edit<Title>)
  | follow(id: Text, is_followed: Bool)
  | invite(address: Email)
  | withdraw(address: Text)
  | accept(id: Text)
  | decline(id: Text)

pub fn no_household_change_tells(trial: Trial, mutation: HouseholdMutation) -> ProofOnly<Bool>
    fails nothing {
  claim result

  user = trial.user
  match mutation {
    :start(name) => trial.keeps_secret((db, tx) => households.start(user, edit db, edit tx, name))
    :rename(name) => trial.keeps_secret((db, _) => households.rename(user, edit db, name))
    :follow(id, is_followed) =>
      trial.keeps_secret((db, _) => following.set(user, edit db, id, is_followed))
    :invite(address) =>
      trial.keeps_secret((db, tx) => invitations.invite(user, edit db, edit tx, address))
    :withdraw(address) =>
      trial.keeps_secret((db, _) => invitations.withdraw(user, edit db, address))
    :accept(id) => trial.keeps_secret((db, tx) => invitations.accept(user, edit db, edit tx, id))
    :decline(id) => trial.keeps_secret((db, tx) => invitations.decline(user, edit db, edit tx, id))
  }
}

pub type RequestMutation = ask(asking: Asking) | end(seen: Seen<Request>)

pub fn no_request_tells(trial: Trial, mutation: RequestMutation) -> ProofOnly<Bool> fails nothing {
  claim result

  user = trial.user
  match mutation {
    :ask(asking) => trial.keeps_secret((db, tx) => asking.save(user, edit db, edit tx))
    :end(seen) => trial.keeps_secret((db, _) => removal_requests.end(user, edit db, seen))
  }
}

pub fn choosing_never_tells(trial: Trial, choosing: Choosing) -> ProofOnly<Bool> fails nothing {
  claim result

  trial.keeps_secret((db, tx) => choosing.save(trial.user, edit db, edit tx))
}

pub type DayMutation =
  | add(day: NewDay)
  | update(id: Text, change: Edit<Remembrance>)
  | remove(id: Text, seen: Seen<Remembrance>)

pub fn no_change_of_a_day_tells(trial: Trial, mutation: DayMutation) -> ProofOnly<Bool>
    fails nothing {
  claim result

  user = trial.user
  match mutation {
    :add(day) => trial.keeps_secret((db, tx) => day.save(user, edit db, edit tx))
    :update(id, change) =>
      trial.keeps_secret((db, _) => remembrances.update(user, edit db, trial.tx.now, id, change))
    :remove(id, seen) => trial.keeps_secret((db, _) => remembrances.remove(user, edit db, id, seen))
  }
}

// The other proofs take the two worlds to differ only in days. So saving one mustn't leave a trace
// anywhere else, such as in the last id that the transaction keeps for everyone.
pub fn no_change_of_a_day_leaves_a_trace(trial: Trial, mutation: DayMutation) -> ProofOnly<Bool>
    fails nothing {
  claim result

  user = trial.user
  match mutation {
    :add(day) => trial.changes_only_days((db, tx) => day.save(user, edit db, edit tx))
    :update(id, change) => trial.changes_only_days(
      (db, _) => remembrances.update(user, edit db, trial.tx.now, id, change)
    )
    :remove(id, seen) =>
      trial.changes_only_days((db, _) => remembrances.remove(user, edit db, id, seen))
  }
}

fn Trial.changes_only_days<T, E>(
  self,
  change: fn(edit State, edit Tx) -> T fails E,
) -> ProofOnly<Bool> {
  var db = copy @db, tx = copy @tx

  // allow(lost-edit): the copies are only compared.
  _ = outcome(() => change(edit db, edit tx))
  proof_only(identical(tx, @tx) and identical(db, State { ..@db, remembrances: db.remembrances }))
}

pub type StaffMutation =
  | add_notice(notice: Notice)
  | update_notice(id: Text, change: Edit<Notice>)
  | remove_notice(id: Text, seen: Seen<Notice>)
  | add_observance(observance: Observance)
  | update_observance(id: Text, change: Edit<Observance>)
  | remove_observance(id: Text, seen: Seen<Observance>)
  | add_year(year: LunarYear)
  | correct_year(number: Int, change: Edit<LunarYear>)
  | remove_year(seen: Seen<LunarYear>)

pub fn no_change_by_staff_tells(
  trial: Trial,
  staff: Staff,
  mutation: StaffMutation,
) -> ProofOnly<Bool> fails nothing {
  claim result

  match mutation {
    :add_notice(notice) =>
      trial.keeps_secret((db, tx) => notices.add(staff, edit db, edit tx, notice))
    :update_notice(id, change) =>
      trial.keeps_secret((db, _) => notices.update(staff, edit db, trial.tx.now, id, change))
    :remove_notice(id, seen) =>
      trial.keeps_secret((db, _) => notices.remove(staff, edit db, id, seen))
    :add_observance(observance) =>
      trial.keeps_secret((db, tx) => observances.add(staff, edit db, edit tx, observance))
    :update_observance(id, change) =>
      trial.keeps_secret((db, _) => observances.update(staff, edit db, id, change))
    :remove_observance(id, seen) =>
      trial.keeps_secret((db, _) => observances.remove(staff, edit db, id, seen))
    :add_year(year) => trial.keeps_secret((db, _) => years.add(staff, edit db, year))
    :correct_year(number, change) =>
      trial.keeps_secret((db, _) => years.correct(staff, edit db, number, change))
    :remove_year(seen) => trial.keeps_secret((db, _) => years.remove(staff, edit db, seen))
  }
}

// These three have the longest proofs, which are steadier apart from the rest.

// This is `keeps_secret` written out, since its proof has to go a table at a time.
pub fn leaving_never_tells(trial: Trial, seen: Seen<Roster>) -> ProofOnly<Bool> fails nothing {
  claim result

  (secret, user) = (trial.secret, trial.user)
  var here = copy trial.db, there = secret.other_world(trial.db)
  var tx_here = copy trial.tx, tx_there = copy trial.tx
  prove secret.is_only_difference(here, there)

  // allow(lost-edit): the copies are only compared.
  reply = outcome(() => households.leave(user, edit here, edit tx_here, seen))

  // allow(lost-edit): the copies are only compared.
  other_reply = outcome(() => households.leave(user, edit there, edit tx_there, seen))
  prove identical(reply, other_reply)
  prove identical(here.names, there.names)
  prove identical(here.memberships, there.memberships)
  prove identical(here.invitations, there.invitations)
  prove identical(here.removal_requests, there.removal_requests)
  prove identical(here.households, there.households)
  prove identical(here.follows, there.follows)
  prove every id: Text {
    identical(here.reminders.row(id)?.choices, there.reminders.row(id)?.choices)
  }

  prove every id: Text {
    id == secret.person_id or identical(here.reminders.row(id), there.reminders.row(id))
  }

  prove every key: (Text, Text) {
    key.0 == secret.household_id or identical(here.told.row(key), there.told.row(key))
  }

  prove every key: (Text, Text) {
    key.0 == secret.household_id
      or identical(here.remembrances.row(key), there.remembrances.row(key))
  }

  proof_only(identical(reply, other_reply) and secret.is_only_difference(here, there))
}

pub fn removing_never_tells(trial: Trial, id: Text) -> ProofOnly<Bool> fails nothing {
  claim result

  rows_agree =
    trial.keeps_secret((db, _) => households.dismiss(edit db, trial.user, id, trial.tx.now))
  prove rows_agree
  trial.keeps_secret((db, tx) => households.remove_member(trial.user, edit db, edit tx, id))
}

pub fn loading_never_tells(trial: Trial, staff: Staff, in_chinese: Bool) -> ProofOnly<Bool>
    fails nothing {
  claim result

  trial.keeps_secret((db, tx) => samples.load(staff, edit db, edit tx, in_chinese))
}
