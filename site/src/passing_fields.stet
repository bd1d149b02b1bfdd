// The parts of a remembrance day's form that say when the passing was.
import editing { Draft }
import messages { translate }
import ../../share/lunar { LunarDate, LunarYear }
import ../../src/remembrances { Remembrance, WhichMonth, YearOfEvent }
import ./converter { FromGregorian }
import ./wording

pub view FillInFromGregorian(edit day: Draft<Remembrance>) {
  // The date that's looked up isn't in the draft, so it would be stored and quoted by itself.
  <details data-never-store="">
    <summary>{translate("I only know the Gregorian date")}</summary>
    <div class="stack">
      <FromGregorian>
        view beside(date) {
          <button type="button" on.click={fill_in(edit @day, date)}>
            {translate("Use this date")}
          </button>
        }
      </FromGregorian>
    </div>
  </details>
}

fn fill_in(edit day: Draft<Remembrance>, date: LunarDate) {
  day.year.set(YearOfEvent.of(date.year))
  day.when.month.set(date.month)
  day.when.day.set(date.day)
  day.when.if_doubled.set(if date.is_leap { :leap } else { :ordinary })
  day.passed_in.set(if date.is_leap { :leap } else { :ordinary })
}

// This is only drawn for a passing in a month that its year repeats.
pub view WhichMonthQuestion(edit day: Draft<Remembrance>, entered: List<LunarYear>) {
  live is_asked = @day.occasion.value() is some(:passing)
    and @day.when.month.value() is some(month)
    and entered.any(year => @day.year.value() == year.number() and year.repeats(month))

  if @is_asked {
    <fieldset>
      <legend>{translate("That year repeats this month. Which was the passing in?")}</legend>
      for which in WhichMonth.all {
        <label>
          <input type="radio" value={which.name} checked={edit @day.passed_in}/> {wording.passed_in(
            which
          )}
        </label>
      }
    </fieldset>
  }
}

// An answer about one month mustn't be taken for an answer about another.
pub fn forget_answer(edit day: Draft<Remembrance>) { day.passed_in.set(none) }
