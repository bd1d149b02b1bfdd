// What the server saves, and the rules that it follows. Rows are held in memory, and each change is
// synced to a log on disk before the reply is sent.
import json { Json }
import time { Date }
import server/members
import server/private_rows { Private }
import server/saved_state
import server/store
import ../share/reminder_choices { Choices }
import ./almanac { Almanac }
import ./dates { date_in_tainan }
import ./roles { Role }
import ./rules
import ./saved_told { SavedTold }
import ./validity
import ./yearly { Yearly }

// A form shows the message that follows each `where`.
pub type UserName = Text
  where not it.is_blank() and it.char_count() <= 100, "Enter a name of up to 100 characters."

pub type Title = Text
  where not it.is_blank() and it.char_count() <= 80, "Fill this in, in up to 80 characters."

pub type Details = Text where it.char_count() <= 2_000, "Keep this to 2,000 characters."

pub data Observance { name: Title, about: Details, when: Yearly }

// Everyone may read all of an observance.
pub Observance is Json

// With no observance, it's for everyone.
pub data Notice { title: Title, body: Details, observance_id: Text?, last_day: Date }

pub Notice is Json

pub data Household { name: Title, last_warned: Warned? = none }

// Which head was mailed about a request to remove them, and on what date in Tainan.
pub data Warned { head_id: Text, date: Date }

pub data Membership { household_id: Text, since: Moment }
pub data MembershipIndexes { household: store.Index<Text> }

pub MembershipIndexes is store.Indexes<Text, Membership> {
  fn add_keys(edit self, _user_id: Text, row: Membership) { @household.add(row.household_id) }
}

// A member has asked to remove the head. `asked_on` is the date in Tainan.
pub data RemovalRequest { head_id: Text, asker_id: Text, asked_on: Date }

pub fn RemovalRequest.removable_from(self) -> Date {
  claim time.days_between(@asked_on, result) == 30

  Date.from_day_number(@asked_on.day_number() + 30)
}

pub data Invitation { inviter_id: Text }
pub data InvitationIndexes { address: store.Index<Text> }

pub InvitationIndexes is store.Indexes<(Text, Text), Invitation> {
  fn add_keys(edit self, key: (Text, Text), _row: Invitation) { @address.add(key.1) }
}

pub data Follow {}
pub data FollowIndexes { observance: store.Index<Text> }

pub FollowIndexes is store.Indexes<(Text, Text), Follow> {
  fn add_keys(edit self, key: (Text, Text), _row: Follow) { @observance.add(key.1) }
}

pub type Occasion = passing | birthday | other
pub type YearOfEvent = Int where 1000 <= it <= 2199, "Write the year in four digits, such as 1987."

pub type WhichMonth = ordinary | leap

// `year` is the lunar year of the passing or the birth, if the household knows it. If that year
// repeats the month, `passed_in` says which of the two the passing was in.
pub data Remembrance {
  name: Title,
  occasion: Occasion,
  when: Yearly,
  year: YearOfEvent?,
  note: Details,
  passed_in: WhichMonth? = none,
}

// Whoever may read a remembrance day may read all of it.
pub Remembrance is Json

// One person's reminders by mail.
pub data Reminders {
  choices: Choices,

  // The first 07:00 that's still to be dealt with.
  next_morning: Moment,

  // Whether that morning has a job yet. If so it isn't due again, however long the job takes.
  is_queued: Bool = false,

  // Whether they've been told that the table stops short, since it last reached far enough.
  knows_of_shortfall: Bool = false,
  last_mailed: Date? = none,
}

pub Reminders is store.Row {
  next_morning as "next_look"
  knows_of_shortfall as "is_warned"
}

pub data ReminderIndexes { mornings: store.Due }

pub ReminderIndexes is store.Indexes<Text, Reminders> {
  fn add_keys(edit self, _user_id: Text, row: Reminders) {
    // Even while they're off, it matters whether the table has reached far enough again.
    if (row.choices.is_on or row.knows_of_shortfall) and not row.is_queued {
      @mornings.add(row.next_morning)
    }
  }
}

pub type State {
  // By user id. Show these to others, and not email addresses.
  pub names: store.Table<Text, UserName> = store.Table(),
  pub almanac: Almanac = Almanac(),
  pub observances: store.Table<Text, Observance> = store.Table(),
  pub notices: store.Table<Text, Notice> = store.Table(),
  pub households: store.Table<Text, Household> = store.Table(),

  // By user id, so nobody is in two households.
  pub memberships: store.Table<Text, Membership, store.InMemory, MembershipIndexes> = store.Table(),

  // By household and email address.
  pub invitations: store.Table<(Text, Text), Invitation, store.InMemory, InvitationIndexes> =
    store.Table(),

  // By household, so none has two.
  pub removal_requests: store.Table<Text, RemovalRequest> = store.Table(),

  // By household and observance.
  pub follows: store.Table<(Text, Text), Follow, store.InMemory, FollowIndexes> = store.Table(),

  // By household and id. Each row's owner is its household, and only access.stet can look inside.
  pub remembrances: store.Table<(Text, Text), Private<Remembrance>> = store.Table(),

  // By user id. Someone who has never saved their choices has no row.
  pub reminders: store.Table<Text, Reminders, store.InMemory, ReminderIndexes> = store.Table(),

  // By household and user id. These have remembrance days' dates, so the household owns them too.
  pub told: store.Table<(Text, Text), Private<SavedTold>> = store.Table(),
}

pub State is store.Tables

pub fn State.household_of(self, user_id: Str) -> Text? { @memberships.get(user_id)?.household_id }

// They're in the order that they joined, so the first is the household's head.
pub fn State.member_ids(self, household_id: Str) -> List<Text> {
  // The rules and the exports both call this, so only these would notice a mistake in it.
  claim every id: Text {
    result.has(id) == (@memberships.row(id)?.household_id == household_id)
  }

  claim every j, later in result {
    every i in 0..j {
      result[i] != later and @joined_at(result[i]) <= @joined_at(later)
    }
  }

  by_seniority(@memberships, household_id)
}

fn by_seniority(
  memberships: store.Table<Text, Membership, store.InMemory, MembershipIndexes>,
  household_id: Str,
) -> List<Text> {
  memberships
    .all_with_key(it => it.household, household_id)
    .keys()
    .sorted_by(id => memberships.get(id)?.since else Moment.epoch())
}

pub fn State.joined_at(self, user_id: Str) -> Moment {
  @memberships.get(user_id)?.since else Moment.epoch()
}

// Returns the email address that someone signs in with, spelled as an invitation's is.
pub fn address_of(accounts: members.Members, user_id: Str) -> Text {
  accounts.get(user_id)?.name.lower_ascii() else ""
}

pub const database = saved_state.Database<State>.new()

// Users sign in with an email address that they've shown is theirs. Their session is in a cookie.
pub const store_options: saved_state.Options = saved_state.Options {
  members: members.Options {
    token_transport: :cookie,
    names: :confirmed_emails,
    // So that an admin who leaves can be removed by another.
    top_role: Role.admin.rank(),
  },
}

pub State is saved_state.Stored {
  keeps_members = true
  keeps_jobs = true
  staff_role = Role.staff.rank()  // The lowest rank for an export that takes `Staff`.

  // This runs after every change, whichever mutation, job or sign-up made it. If a rule is broken,
  // nothing is saved. Each `proved require` also shows that no mutation can break its rule.
  fn rules(before: State, after: State, edit tx: saved_state.Tx) {
    State {
      names,
      almanac,
      observances,
      notices,
      households: _,
      memberships: _,
      invitations: _,
      removal_requests: _,
      follows: _,
      remembrances: _,
      reminders: _,
      told: _,
    } = after

    is_staff = tx.role >= Role.staff.rank()

    only_own_name = names.all_changes(before.names, (member_id, _, _) => member_id == tx.user_id)
    tx.guard_rule("only staff can set someone else's name", only_own_name or is_staff)

    kept_almanac =
      tx.keeps_rule("only staff change the month table", is_staff or almanac == before.almanac)
    proved require kept_almanac

    kept_real = tx.keeps_rule(
      "no year that can't be real is newly saved",
      almanac.has_no_new_flaw(before.almanac),
    )
    proved require kept_real

    by_staff = observances.all_changes(before.observances, (_, _, _) => is_staff)
      and notices.all_changes(before.notices, (_, _, _) => is_staff)
    kept_observances = tx.keeps_rule("only staff change observances and notices", by_staff)
    proved require kept_observances

    caller = rules.Caller {
      id: tx.user_id,
      address: address_of(tx.members, tx.user_id),
      today: date_in_tainan(tx.now),
    }

    kept_out = tx.keeps_rule(
      "nobody gets into a household uninvited",
      rules.joins_rightly(before, after, caller),
    )
    proved require kept_out

    kept_order = tx.keeps_rule(
      "a newcomer is last in line to be head",
      rules.newcomers_come_last(before, after),
    )
    proved require kept_order

    kept_apart = tx.keeps_rule(
      "only its members change a household",
      rules.changes_own_household(before, after, caller),
    )
    proved require kept_apart

    kept_members = tx.keeps_rule(
      "only the head removes someone else, unless a request to remove them has stood for 30 days",
      rules.removes_rightly(before, after, caller),
    )
    proved require kept_members

    kept_askers = tx.keeps_rule(
      "only another member asks to remove a head, in their own name and from today",
      rules.asks_rightly(before, after, caller),
    )
    proved require kept_askers

    kept_requests = tx.keeps_rule(
      "only the head or the asker ends a request while both are members",
      rules.ends_requests_rightly(before, after, caller),
    )
    proved require kept_requests

    kept_invitations = tx.keeps_rule(
      "only its members invite people to a household",
      rules.invites_rightly(before, after, caller),
    )
    proved require kept_invitations

    kept_inviters = tx.keeps_rule(
      "an invitation names whoever made it",
      rules.invites_in_own_name(before, after, caller),
    )
    proved require kept_inviters

    no_spare = rules.leaves_no_spare(before, after, caller, tx.members)
    kept_no_spare = tx.keeps_rule("no member is left a spare invitation", no_spare)
    proved require kept_no_spare

    kept_days = tx.keeps_rule(
      "only its members change a household's remembrance days",
      rules.changes_own_days(before, after, caller),
    )
    proved require kept_days

    kept_choices = tx.keeps_rule(
      "only a member changes their own choices for reminders, unless leaving turns them off",
      rules.changes_own_choices(before, after, caller),
    )
    proved require kept_choices

    // No mutation leaves the rows disagreeing. Only tests may skip a proof, by package.stet.
    if not tx.skips_proof {
      proved require if validity.is_valid(before) { validity.is_valid(after) }
    }
  }

  fn invariants(before: State, after: State, edit checks: saved_state.Checks) {
    State {
      observances,
      notices,
      households,
      memberships,
      invitations,
      removal_requests,
      follows,
      remembrances,
      told,
      ..,
    } = after

    household_is_gone = households.all_changes(before.households, (id, _, _) => {
      households.has(id)
        or (memberships.count_by(it => it.household, id) == 0
          and invitations.count_under(id) == 0
          and not removal_requests.has(id)
          and follows.count_under(id) == 0
          and remembrances.count_under(id) == 0
          and told.count_under(id) == 0)
    })

    checks.guard_rule("a deleted household leaves nothing behind", household_is_gone)

    observance_is_gone = observances.all_changes(before.observances, (id, _, _) => {
      observances.has(id)
        or (follows.count_by(it => it.observance, id) == 0
          and notices.all().values().all(notice => notice.observance_id != id))
    })

    checks.guard_rule("a deleted observance leaves nothing behind", observance_is_gone)

    checks.guard_rule(
      "a household always has a member",
      validity.households_have_members(before, after),
    )
    checks.guard_rule(
      "an invitation's inviter is in its household",
      validity.inviters_are_members(before, after),
    )
    checks.guard_rule(
      "a request's head and asker are in its household",
      validity.requests_are_between_members(before, after),
    )
    checks.guard_rule(
      "only a member has reminders on",
      validity.reminders_are_for_members(before, after),
    )
    checks.guard_rule("a row's household exists", validity.rows_name_households(before, after))
    checks.guard_rule("a row's observance exists", validity.rows_name_observances(before, after))

    // So a server doesn't start on rows that disagree, even if another release saved them.
    proved require if validity.is_valid(before) and checks.have_passed() {
      validity.is_valid(after)
    }
  }
}
