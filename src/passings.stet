// When a passing was, and which ones a household may save.
import calls { CallError }
import time { Date }
import ../share/lunar { LunarDate }
import ./almanac { Almanac }
import ./state { Remembrance }
import ./yearly { IfDoubled, Occurrence, Yearly }

// Returns none unless it's a day of passing, and the table has a date for it in its year.
pub fn date_of(almanac: Almanac, saved: Remembrance) -> Date? {
  claim every date: Date { (result == date) == is_passing(almanac, saved, date) }

  if saved.occasion is not :passing { return none }
  if_doubled: IfDoubled = match saved.passed_in {
    some(:ordinary) => :ordinary
    some(:leap) => :leap
    none => saved.when.if_doubled
  }

  times = Yearly { ..saved.when, if_doubled }.in_year(almanac, try saved.year)
  times.first_where(kept => kept.date is not none)?.date
}

// Refuses a passing whose month is unanswered, or that's still to come.
pub fn check_may_save(almanac: Almanac, saved: Remembrance, today: Date) {
  claim fails == (is_month_unanswered(almanac, saved) or is_still_to_come(almanac, saved, today))

  if is_month_unanswered(almanac, saved) {
    fail calls.invalid(
      "Say whether the passing was in the ordinary month or the leap month.",
      field: "passed_in",
    )
  }

  // Until the lunar New Year, it's easy to give the Gregorian year by mistake.
  if date_of(almanac, saved) is some(passing) and today < passing {
    fail refusal_for_future(passing, almanac.to_lunar(today)?.year)
  }
}

// Whether it's a passing in a month that its year repeats, and doesn't say which of the two.
pub fn is_month_unanswered(almanac: Almanac, saved: Remembrance) -> Bool {
  claim result
    == (saved.occasion is :passing
      and saved.passed_in is none
      and saved.year is some(number)
      and almanac.to_gregorian(LunarDate {
        year: number,
        month: saved.when.month,
        is_leap: true,
        day: 1,
      }) is not none)

  year = almanac.year(saved.year else return false) else return false
  saved.occasion is :passing and saved.passed_in is none and year.repeats(saved.when.month)
}

fn refusal_for_future(passing: Date, lunar_year: Int?) -> CallError {
  refusal = if lunar_year is some(number) {
    calls.invalid(
      `That passing would be on {date}, which is still to come. Today is in the lunar year {year}.`
    ).with_value("year", "{number}")
  } else {
    calls.invalid(`That passing would be on {date}, which is still to come.`)
  }

  refusal.with_value("date", "{passing}")
}

// ## What the claims mean

pub spec fn is_still_to_come(almanac: Almanac, saved: Remembrance, today: Date) -> Bool {
  any passing: Date { is_passing(almanac, saved, passing) and today < passing }
}

// Whether it's a day of passing, and `date` is the first that the passing may have been on.
pub spec fn is_passing(almanac: Almanac, saved: Remembrance, date: Date) -> Bool {
  saved.occasion is :passing
    and (any kept: Occurrence { may_be_passing(almanac, saved, kept) and kept.date == date })
    and every kept: Occurrence {
      if may_be_passing(almanac, saved, kept) and kept.date is some(other) { date <= other }
    }
}

// In a repeated month, an answer decides. Otherwise the day's own choices do.
pub spec fn may_be_passing(almanac: Almanac, saved: Remembrance, kept: Occurrence) -> Bool {
  if kept.year != saved.year { return false }
  if saved.passed_in is some(which) and almanac.year(kept.year)?.leap?.number == saved.when.month {
    in_both_months(saved.when).occurs(almanac, kept) and kept.in_leap_month == (which is :leap)
  } else {
    saved.when.occurs(almanac, kept)
  }
}

pub spec fn in_both_months(when: Yearly) -> Yearly { Yearly { ..when, if_doubled: :both } }
