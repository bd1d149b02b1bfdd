// Whether a member is to be mailed a reminder now, and what it holds.
import server/members
import ../share/reminder_choices { Choices }
import ./access
import ./agenda
import ./dates { date_in_tainan }
import ./due { Due, Told }
import ./notices
import ./state { Notice, State }

// All that one mail is made from. `told` is what its member had been told before it.
pub data Letter {
  address: Text,
  household_id: Text,
  choices: Choices,
  news: Due,
  notices: List<Notice>,
  told: Told,
  is_table_short: Bool,
}

// Returns none unless this account is to be mailed now.
pub fn letter_for(db: State, account: members.Member, now: Moment) -> Letter? {
  // It's for a member who has turned reminders on, at their own address, as they chose it.
  claim if result is some(letter) {
    letter.address == account.name
      and not account.disabled
      and db.memberships.row(account.id)?.household_id == letter.household_id
      and db.reminders.row(account.id)?.choices == letter.choices
      and letter.choices.is_on
  }

  // Their morning has come, and they haven't been mailed on this date.
  claim if result is not none {
    db.reminders.row(account.id) is some(saved)
      and saved.next_morning <= now
      and saved.last_mailed != date_in_tainan(now)
  }

  // Anyone like that is written all that's due to them, unless that's nothing.
  claim if db.reminders.row(account.id) is some(saved)
      and access.find_recipient(db, account) is some(it)
      and saved.choices.is_on
      and not account.disabled
      and saved.next_morning <= now
      and saved.last_mailed != date_in_tainan(now) {
    owed = due.on_morning(
      db.almanac,
      agenda.sources_for(db, it),
      date_in_tainan(now),
      saved.choices.days_ahead,
      it.told(db),
      saved.knows_of_shortfall,
    )
    if owed.moved.size + owed.entries.size == 0 and owed.shortfall is none {
      result is none
    } else {
      result?.news == owed
    }
  }

  (row, today) = (try db.reminders.get(account.id), date_in_tainan(now))
  if not row.choices.is_on or account.disabled { return none }
  if now < row.next_morning or row.last_mailed == today { return none }
  member = try access.find_recipient(db, account)
  (sources, told) = (agenda.sources_for(db, member), member.told(db))
  news =
    due.on_morning(db.almanac, sources, today, row.choices.days_ahead, told, row.knows_of_shortfall)
  if news.is_empty() { return none }
  Letter {
    address: account.name,
    household_id: member.household_id,
    choices: row.choices,
    news,
    notices: notices.showing(db, now),
    told,
    is_table_short: due.shortfall(db.almanac, today, row.choices.days_ahead) is not none,
  }
}
