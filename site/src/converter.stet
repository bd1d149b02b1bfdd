// Looks a date up in the other calendar, as it's typed.
import locale
import messages { translate }
import time { Date }
import ../../share/lunar { DayOfMonth, LunarDate, MonthNumber }
import ../../src/dates
import ./wording

pub view Converter(today: LunarDate?) {
  <div class="card stack">
    <h2>{translate("Convert a date")}</h2>
    <FromGregorian/>
    <hr/>
    <FromLunar first_year={today?.year}/>
  </div>
}

// `beside` is drawn next to an answer.
pub view FromGregorian(beside: view(LunarDate) = view(_lunar) {}) {
  var typed: Date? = none

  <label>{translate("Gregorian date")} <input type="date" value={edit @typed}/></label>
  if @typed is some(date) { <LunarAnswer date={date} beside={beside}/> }
}

view LunarAnswer(date: Date, beside: view(LunarDate)) {
  live answer = Server.dates.to_lunar(date)

  <div class="row">
    match @answer {
      none => <output>"…"</output>
      some(:outside_table) => <output class="warning">{outside_table()}</output>
      some(:found(lunar)) => {
        <output>"{lunar.year} · {wording.lunar_date(lunar)}"</output>
        beside(lunar)
      }
    }
  </div>
}

view FromLunar(first_year: Int?) {
  var year = first_year
  var month: MonthNumber? = none
  var day: DayOfMonth? = none
  var is_leap = false

  <div class="columns trio">
    <label>{translate("Lunar year")} <input inputmode="numeric" value={edit @year}/></label>
    <label>{translate("Lunar month")} <select value={edit @month}><MonthOptions/></select></label>
    <label>{translate("Lunar day")} <select value={edit @day}><DayOptions/></select></label>
  </div>
  <label><input type="checkbox" checked={edit @is_leap}/> {translate("In the leap month")}</label>
  if @year is some(year) and @month is some(month) and @day is some(day) {
    <GregorianAnswer lunar={LunarDate { year, month, is_leap: @is_leap, day }}/>
  }
}

view GregorianAnswer(lunar: LunarDate) {
  live answer = Server.dates.to_gregorian(lunar)

  <output class.warning={@answer is not some(:found(_))}>
    match @answer {
      none => "…"
      some(:found(date)) => "{locale.date(date, :full)}"
      some(:outside_table) => "{outside_table()}"
      some(:not_repeated) => "{translate("That month isn't repeated in that year.")}"
      some(:no_30th) => "{translate("That month has only 29 days in that year.")}"
    }
  </output>
}

fn outside_table() -> Text {
  translate("That's outside the temple's month table, so it isn't known.")
}

pub view MonthOptions() {
  <option value=""></option>
  for number in 1..=12 {
    <option value="{number}">{wording.month_name(number)}</option>
  }
}

pub view DayOptions() {
  <option value=""></option>
  for number in 1..=30 {
    <option value="{number}">{wording.day_name(number)}</option>
  }
}
