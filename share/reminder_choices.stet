// What a member chooses about their own reminders by mail.
import json { Json }

pub type DaysAhead = Int where 1 <= it <= 30, "Choose from 1 to 30 days."
pub type Language = english | chinese

pub data Choices { is_on: Bool, days_ahead: DaysAhead, language: Language, has_names: Bool }

// A member may read all of their own.
pub Choices is Json

pub fn first_choices(page_language: Language) -> Choices {
  Choices { is_on: false, days_ahead: 7, language: page_language, has_names: false }
}
