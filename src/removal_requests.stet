// A member's request to remove their household's head, as when the head has died.
import calls { Seen }
import time { Date }
import server/backend { After, Now, Tx, User }
import ./access
import ./account
import ./dates { date_in_tainan }
import ./head_mail
import ./households
import ./mail_settings
import ./state { RemovalRequest, State, Warned }

// `asker` and `head` are their names.
pub data Request { asker: Text, head: Text, removable_from: Date }

pub data OpenRequest {
  request: Request,
  may_turn_down: Bool,
  may_withdraw: Bool,
  may_remove_head: Bool,
}

// Returns the request that's open in the user's household.
export query current(user: User, db: State, now: Now) -> OpenRequest? {
  // Every member is shown their own household's, and nobody is shown another's.
  claim succeeds
    and result?.request
      == if db.memberships.row(user.id) is some(own) {
        db.removal_requests.row(own.household_id).map(it => describe(db, it))
      } else {
        none
      }

  member = try access.find_member(db, user)
  saved = try db.removal_requests.get(member.household_id)
  OpenRequest {
    request: describe(db, saved),
    may_turn_down: member.may_turn_down(saved),
    may_withdraw: member.may_withdraw(saved),
    may_remove_head: member.may_remove_head(saved, date_in_tainan(now)),
  }
}

fn describe(db: State, saved: RemovalRequest) -> Request {
  Request {
    asker: account.name_of(db, saved.asker_id),
    head: account.name_of(db, saved.head_id),
    removable_from: saved.removable_from(),
  }
}

// This names the head, so that a screen that's out of date can't ask to remove their successor.
export mutation ask(_user: User, head_id: Text) -> After<Asking, ()> {
  mail_settings.check_can_send()
  After(Asking { head_id })
}

// A transaction can't read the mail settings, so `ask` returns this for the server to save.
pub data Asking { head_id: Text }

pub Asking is backend.Change {
  fn save(self, user: User, edit db: State, edit tx: Tx) {
    // Any other member may ask, unless someone already has.
    claim succeeds
      == ((old db).household_of(user.id) is some(id)
        and (old db).member_ids(id).first() == @head_id
        and user.id != @head_id
        and (old db).removal_requests.row(id) is none)

    asker = access.member(db, user)
    access.check_may_ask(db, asker, @head_id)
    if db.removal_requests.has(asker.household_id) {
      fail calls.invalid("Someone has already asked to remove the head.")
    }

    request = RemovalRequest {
      head_id: @head_id,
      asker_id: asker.id,
      asked_on: date_in_tainan(tx.now),
    }

    db.removal_requests.insert(asker.household_id, request)
    warn_head(edit db, edit tx, asker.household_id, request)
  }
}

// A head is mailed once a day at most. Any other request on that day has the date that they were
// told.
fn warn_head(edit db: State, edit tx: Tx, household_id: Str, request: RemovalRequest) {
  warned = Warned { head_id: request.head_id, date: request.asked_on }
  if db.households.get(household_id)?.last_warned == warned { return }
  _ = db.households.update(household_id, household => { household.last_warned = warned })
  head_mail.enqueue(edit tx, head_mail.Warning {
    household_id,
    head_id: request.head_id,
    household: households.name_of(db, household_id),
    asker: account.name_of(db, request.asker_id),
    removable_from: request.removable_from(),
  })
}

// The head turns it down, or the asker withdraws it.
export mutation end(user: User, edit db: State, seen: Seen<Request>) {
  // A head who has seen it can turn it down, however long it has stood.
  claim if (old db).household_of(user.id) is some(id)
      and (old db).removal_requests.row(id) is some(open)
      and (user.id == open.head_id or user.id == open.asker_id)
      and seen.value == describe(old db, open) {
    succeeds and db.removal_requests.row(id) is none
  }

  member = access.member(db, user)
  saved = db.removal_requests.get(member.household_id)
    else fail calls.not_found("That request is no longer open.")
  if not member.may_turn_down(saved) and not member.may_withdraw(saved) {
    fail calls.forbidden("Only the head, or whoever asked, can end this request.")
  }

  seen.check_unchanged(describe(db, saved))
  db.removal_requests.remove(member.household_id)
}

// However late in the day it's made, a request leaves the head over 29 full days to answer.
pub proof fn no_head_is_taken_by_surprise(asked_at: Moment, now: Moment) {
  claim if time.days_between(date_in_tainan(asked_at), date_in_tainan(now)) >= 30 {
    now - asked_at > 696h
  }
}
