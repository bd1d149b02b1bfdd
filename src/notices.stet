// The staff's messages, each for everyone or for the households that follow one observance.
import calls { Edit, Seen }
import server/backend { Now, Staff, Tx, User }
import ./access
import ./dates { date_in_tainan }
import ./following
import ./observances
import ./state { State }

pub type Notice = state.Notice

// `observance` is the name of the one that it's about.
pub data Posted { key id: Text, notice: Notice, observance: Text?, is_showing: Bool }

export query all(_staff: Staff, db: State, now: Now) -> List<Posted> { newest_first(db, now) }

export query for_me(user: User, db: State, now: Now) -> List<Posted> {
  followed = access.find_member(db, user).map(member => following.followed_by(db, member)) else []
  newest_first(db, now).filter(posted => {
    posted.is_showing and (posted.notice.observance_id.map(id => followed.has(id)) else true)
  })
}

export query about(_user: User, db: State, now: Now, observance_id: Text) -> List<Posted> {
  newest_first(db, now)
    .filter(posted => posted.is_showing and posted.notice.observance_id == observance_id)
}

pub fn showing(db: State, now: Moment) -> List<Notice> {
  newest_first(db, now).filter(posted => posted.is_showing).map(posted => posted.notice)
}

fn newest_first(db: State, now: Moment) -> List<Posted> {
  db.notices.all().reversed().map(row => {
    notice = row.value()
    Posted {
      id: row.key(),
      notice,
      observance: if notice.observance_id is some(id) {
        db.observances.get(id)?.name
      } else {
        none
      },
      is_showing: date_in_tainan(now) <= notice.last_day,
    }
  })
}

// allow(mass-assignment): staff write every part of a notice.
export mutation add(_staff: Staff, edit db: State, edit tx: Tx, notice: Notice) {
  check_last_day(notice, tx.now)
  save(edit db, tx.new_id(), notice)
}

// allow(mass-assignment): staff write every part of a notice.
export mutation update(
  _staff: Staff,
  edit db: State,
  now: Now,
  id: Text,
  change: Edit<Notice>,
) -> Notice {
  saved = find(db, id)
  notice = change.over(saved)
  if notice.last_day != saved.last_day { check_last_day(notice, now) }
  save(edit db, id, notice)
  notice
}

// allow(mass-assignment): what was seen is only compared.
export mutation remove(_staff: Staff, edit db: State, id: Text, seen: Seen<Notice>) {
  seen.check_unchanged(find(db, id))
  db.notices.remove(id)
}

fn find(db: State, id: Str) -> Notice {
  db.notices.get(id) else fail calls.not_found("That notice has been deleted.")
}

fn check_last_day(notice: Notice, now: Moment) {
  if notice.last_day < date_in_tainan(now) {
    fail calls.invalid("That day has already passed.", field: "last_day")
  }
}

fn save(edit db: State, id: Str, notice: Notice) {
  if notice.observance_id is some(observance_id) { _ = observances.find(db, observance_id) }
  db.notices.put(id, notice)
}
