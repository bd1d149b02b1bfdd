// Words that several screens use, such as those for a lunar date.
import locale
import messages { translate }
import ../../share/lunar { LunarDate }
import ../../src/remembrances { Occasion, WhichMonth }
import ../../src/yearly { IfDoubled, IfMissing }

table Say                               | text: Literal? {
  month(number: Int)                    | `{number, selectordinal, one {#st} two {#nd} few {#rd} other {#th}} month`
  leap_month(month: Text)               | `Leap {month}`
  day(number: Int)                      | `{number}`
  month_and_day(month: Text, day: Text) | `{month}, day {day}`
  days(count: Int)                      | `{count, plural, one {# day} other {# days}}`
  edit_label(name: Text)                | `Edit {name}`
  delete_label(name: Text)              | `Delete {name}`
  delete_question(name: Text)           | `Delete {name}?`
}

Say is translated

pub fn is_chinese() -> Bool { locale.language().starts_with("zh") }

// The tag of the language that the page isn't in, and that language's name for itself.
pub fn other_language() -> (Text, Text) {
  if is_chinese() { ("en", "English") } else { ("zh-TW", "中文 (Chinese)") }
}

pub fn month_name(number: Int, is_leap: Bool = false) -> Text {
  name = say(:month(number))
  if is_leap { say(:leap_month(name)) } else { name }
}

// English just numbers the days, but Chinese has a name for each.
pub fn day_name(number: Int) -> Text { say(:day(number)) }

pub fn month_and_day(month: Int, day: Int, is_leap: Bool = false) -> Text {
  say(:month_and_day(month_name(month, is_leap), day_name(day)))
}

pub fn lunar_date(date: LunarDate) -> Text { month_and_day(date.month, date.day, date.is_leap) }

// For a calendar's square. A day's Chinese name can't be taken for a Gregorian one, so it's enough.
pub fn short_date(date: LunarDate) -> Text {
  if is_chinese() { return day_name(date.day) }
  "{if date.is_leap { "L" } else { "" }}{date.month}/{date.day}"
}

pub fn days(count: Int) -> Text { say(:days(count)) }

pub fn edit_label(name: Str) -> Text { say(:edit_label(name)) }
pub fn delete_label(name: Str) -> Text { say(:delete_label(name)) }
pub fn delete_question(name: Str) -> Text { say(:delete_question(name)) }

pub fn if_missing(choice: IfMissing) -> Text {
  match choice {
    :day_before => translate("Keep it on the 29th")
    :day_after => translate("Keep it on the 1st of the next month")
    :skip => translate("Skip it")
  }
}

pub fn if_doubled(choice: IfDoubled) -> Text {
  match choice {
    :ordinary => translate("Keep it in the ordinary month")
    :leap => translate("Keep it in the leap month")
    :both => translate("Keep it in both")
  }
}

pub fn passed_in(which: WhichMonth) -> Text {
  match which {
    :ordinary => translate("It was in the ordinary month")
    :leap => translate("It was in the leap month")
  }
}

// Says why a day isn't on its usual date.
pub fn adjustment(applied: IfMissing) -> Text {
  match applied {
    :day_before => translate("Kept on the 29th, as the month has no 30th")
    :day_after => translate("Moved to the 1st, as its month has no 30th")
    :skip => translate("The month has no 30th")
  }
}

pub fn occasion(kind: Occasion) -> Text {
  match kind {
    :passing => translate("Day of passing")
    :birthday => translate("Birthday")
    :other => translate("Family rite")
  }
}

pub fn hundredth_day() -> Text { translate("Hundredth day") }

pub fn privacy() -> Text {
  translate("Only your household can see its remembrance days. The temple's staff can't.")
}

pub fn zodiac_year(number: Int) -> Text {
  match number % 12 {
    0 => translate("Year of the Monkey")
    1 => translate("Year of the Rooster")
    2 => translate("Year of the Dog")
    3 => translate("Year of the Pig")
    4 => translate("Year of the Rat")
    5 => translate("Year of the Ox")
    6 => translate("Year of the Tiger")
    7 => translate("Year of the Rabbit")
    8 => translate("Year of the Dragon")
    9 => translate("Year of the Snake")
    10 => translate("Year of the Horse")
    else => translate("Year of the Goat")
  }
}
