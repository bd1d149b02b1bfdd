// A member's own choices for reminders by mail. Nobody else can see or change them.
import calls { Edit }
import server/backend { After, Tx, User }
import ../share/reminder_choices { Choices, Language, first_choices }
import ./access
import ./dates { next_morning }
import ./mail_settings
import ./state { Reminders, State }

// Returns none until they first save.
export query mine(user: User, db: State) -> Choices? {
  claim succeeds and result == db.reminders.row(user.id)?.choices

  db.reminders.get(user.id)?.choices
}

// allow(mass-assignment): a member makes all of their own choices.
export mutation choose(
  _user: User,
  page_language: Language,
  change: Edit<Choices>,
) -> After<Choosing, Choices> {
  After(Choosing { page_language, change, can_send: mail_settings.can_send() })
}

// A transaction can't read the mail settings, so `choose` returns this for the server to save.
pub data Choosing { page_language: Language, change: Edit<Choices>, can_send: Bool }

pub Choosing is backend.Change {
  fn save(self, user: User, edit db: State, edit tx: Tx) -> Choices {
    member = access.member(db, user)
    var row = db.reminders.get(member.id)
      else Reminders { choices: first_choices(@page_language), next_morning: next_morning(tx.now) }
    choices = @change.over(row.choices)
    if choices.is_on and not row.choices.is_on {
      if not @can_send { fail mail_settings.refusal() }
      row.next_morning = next_morning(tx.now)
    }

    row.choices = choices
    db.reminders.put(member.id, row)
    choices
  }
}

// For the jobs, which are only given someone who has saved their choices.
pub fn saved_row(db: State, id: Str) -> Reminders {
  db.reminders.get(id) else panic("nobody's reminders are ever deleted")
}
