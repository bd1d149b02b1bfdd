// A household's own days for remembering its ancestors. Nobody else can see them.
import calls { Edit, Seen }
import codec
import server/backend { After, Now, Tx, User }
import ./access { Member }
import ./dates { Day, date_in_tainan, next_day }
import ./hundredth_day { Hundredth }
import ./state { State }

pub type Occasion = state.Occasion
pub type Remembrance = state.Remembrance
pub type WhichMonth = state.WhichMonth
pub type YearOfEvent = state.YearOfEvent

// Anyone can join, so one household mustn't be able to fill the server.
const max_days = 300

pub data Listed { key id: Text, remembrance: Remembrance, next: Day? }

// They're in the order of the lunar year. Returns none if the user has no household.
export query list(user: User, db: State, now: Now) -> List<Listed>? {
  member = try access.find_member(db, user)
  member.remembrances(db)
    .map(((id, remembrance)) => listed(db, now, id, remembrance))
    .sorted_by(it => (it.remembrance.when.month, it.remembrance.when.day))
}

pub data Opened { remembrance: Remembrance, next: Day?, hundredth: Hundredth? }

export query one(user: User, db: State, now: Now, id: Text) -> Opened {
  Listed { remembrance, next, .. } =
    listed(db, now, id, access.member(db, user).remembrance(db, id))
  Opened { remembrance, next, hundredth: hundredth_day.look_up(db.almanac, remembrance) }
}

fn listed(db: State, now: Moment, id: Str, remembrance: Remembrance) -> Listed {
  Listed { id, remembrance, next: next_day(db.almanac, remembrance.when, date_in_tainan(now)) }
}

// allow(mass-assignment): a household writes every part of its own day.
export mutation add(_user: User, remembrance: Remembrance) -> After<NewDay, Text> {
  After(NewDay { remembrance, random_digits: codec.hex(Random.bytes(9)) })
}

// A transaction can't draw a random number, so `add` returns this for the server to save.
pub data NewDay { remembrance: Remembrance, random_digits: Text }

pub NewDay is backend.Change {
  fn save(self, user: User, edit db: State, edit tx: Tx) -> Text {
    claim if succeeds { keeps_other_days(old db, db, result) }

    member = access.member(db, user)
    if db.remembrances.count_under(member.household_id) >= max_days {
      fail calls.invalid(`A household can keep up to {count} remembrance days.`)
        .with_value("count", "{max_days}")
    }

    // This begins with the microsecond, as an id from `tx.new_id` does, so days stay in the order
    // that they were added. But those are one series for everyone, whose gaps would count the days.
    id = (tx.now.ms() * 1000).hex(14) + @random_digits
    member.save_remembrance(edit db, id, @remembrance, date_in_tainan(tx.now))
    id
  }
}

// allow(mass-assignment): a household writes every part of its own day.
export mutation update(
  user: User,
  edit db: State,
  now: Now,
  id: Text,
  change: Edit<Remembrance>,
) -> Remembrance {
  claim keeps_other_days(old db, db, id)

  member = access.member(db, user)
  remembrance = change.over(member.remembrance(db, id))
  member.save_remembrance(edit db, id, remembrance, date_in_tainan(now))
  remembrance
}

// allow(mass-assignment): what was seen is only compared.
export mutation remove(user: User, edit db: State, id: Text, seen: Seen<Remembrance>) {
  claim keeps_other_days(old db, db, id)

  member = access.member(db, user)
  seen.check_unchanged(member.remembrance(db, id))
  db.remembrances.remove((member.household_id, id))
}

// The rules keep other households out, but would let a member's change wipe the rest of their own.
spec fn keeps_other_days(before: State, after: State, id: Text) -> Bool {
  every key: (Text, Text) {
    key.1 == id or identical(after.remembrances.row(key), before.remembrances.row(key))
  }
}
