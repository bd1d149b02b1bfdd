// The temple's yearly observances, which staff post and everyone can read.
import calls { Edit, Seen }
import server/backend { Now, Staff, Tx, User }
import server/store
import ./dates { Day, date_in_tainan, next_day }
import ./state { Follow, FollowIndexes, Notice, State }

pub type Observance = state.Observance

pub data Listed { key id: Text, observance: Observance, next: Day? }

// They're in the order of the lunar year.
export query list(_user: User, db: State, now: Now) -> List<Listed> {
  db.observances.all()
    .map(row => listed(db, now, row.key(), row.value()))
    .sorted_by(it => (it.observance.when.month, it.observance.when.day))
}

export query one(_user: User, db: State, now: Now, id: Text) -> Listed {
  listed(db, now, id, find(db, id))
}

fn listed(db: State, now: Moment, id: Str, observance: Observance) -> Listed {
  Listed { id, observance, next: next_day(db.almanac, observance.when, date_in_tainan(now)) }
}

// allow(mass-assignment): staff write every part of an observance.
export mutation add(_staff: Staff, edit db: State, edit tx: Tx, observance: Observance) -> Text {
  id = tx.new_id()
  db.observances.insert(id, observance)
  id
}

// allow(mass-assignment): staff write every part of an observance.
export mutation update(
  _staff: Staff,
  edit db: State,
  id: Text,
  change: Edit<Observance>,
) -> Observance {
  observance = change.over(find(db, id))
  db.observances.put(id, observance)
  observance
}

// allow(mass-assignment): what was seen is only compared.
export mutation remove(_staff: Staff, edit db: State, id: Text, seen: Seen<Observance>) {
  seen.check_unchanged(find(db, id))
  db.observances.remove(id)
  remove_follows(edit db.follows, id)
  remove_notices(edit db.notices, id)
}

type Follows = store.Table<(Text, Text), Follow, store.InMemory, FollowIndexes>

fn remove_follows(edit follows: Follows, id: Str) {
  for key in follows.all_with_key(it => it.observance, id).keys() { follows.remove(key) }
}

fn remove_notices(edit notices: store.Table<Text, Notice>, id: Str) {
  for key in notices.all().keys() {
    if notices.get(key)?.observance_id == id { notices.remove(key) }
  }
}

pub fn find(db: State, id: Str) -> Observance {
  db.observances.get(id) else fail calls.not_found("The temple no longer lists that observance.")
}
