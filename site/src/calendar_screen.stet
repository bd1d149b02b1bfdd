// A Gregorian month, with each day's lunar date and whatever falls on it.
import icons { Icon }
import locale
import messages { translate }
import time { YearMonth }
import ../../src/agenda { CalendarMonth, Entry, Square }
import ./converter { Converter }
import ./entries { EntryList, link_to, tone }
import ./layout { Heading, Shell }
import ./wording

view CalendarScreen(month: YearMonth? = none) at "/calendar" in Shell {
  live shown = await Server.agenda.calendar(month)

  <Heading title={locale.date(@shown.month.first_day(), :month_and_year)}>
    <nav class="row" aria-label={translate("Months")}>
      if @shown.month.plus_months(-1) is some(earlier) {
        <a
          class="button icon"
          href="/calendar?month={earlier}"
          aria-label={translate("Previous month")}
        >
          <Icon name={icons.chevron_left}/>
        </a>
      }
      <a class="button" href="/calendar">{translate("Today")}</a>
      if @shown.month.plus_months(1) is some(later) {
        <a class="button icon" href="/calendar?month={later}" aria-label={translate("Next month")}>
          <Icon name={icons.chevron_right}/>
        </a>
      }
    </nav>
  </Heading>
  if @shown.squares.any(square => square.lunar is none) {
    <p class="alert warning">
      {translate(
        "The shaded days are outside the temple's month table, so their lunar dates aren't known."
      )}
    </p>
  }
  <Grid shown={@shown}/>
  <div class="row">
    <span class="badge own">{translate("Your remembrance days")}</span>
    <span class="badge followed">{translate("Observances you follow")}</span>
    <span class="badge unfollowed">{translate("Other observances")}</span>
  </div>
  <div class="columns editor">
    <div class="card stack">
      <h2>{translate("In this month")}</h2>
      if @shown.entries.is_empty() {
        <p class="muted">{translate("No days are listed.")}</p>
      } else {
        <EntryList entries={@shown.entries} today={@shown.today}/>
      }
    </div>
    <Converter today={@shown.lunar_today}/>
  </div>
}

// Weeks begin on Sunday, as they do on Taiwan's calendars.
const weekdays: List<locale.Weekday> = [7, 1, 2, 3, 4, 5, 6]

view Grid(shown: CalendarMonth) {
  live blanks = shown.month.first_day().weekday() % 7

  <div class="grid">
    for weekday in weekdays {
      <div class="weekday">{locale.weekday_name(weekday, short: true)}</div>
    }
    for blank in 0..@blanks key blank { <div></div> }
    for square in shown.squares key "{square.date}" {
      <DaySquare
        square={square}
        is_today={square.date == shown.today}
        entries={shown.entries.filter(entry => entry.day.date == square.date)}
      />
    }
  </div>
}

view DaySquare(square: Square, is_today: Bool, entries: List<Entry>) {
  <div class="square" class.unknown={square.lunar is none} aria-current={if is_today { "date" }}>
    <time datetime="{square.date}">"{square.date.day}"</time>
    if square.lunar is some(lunar) {
      " "
      <small class.new-moon={lunar.day == 1}>
        {
          if lunar.day == 1 {
            wording.month_name(lunar.month, lunar.is_leap)
          } else {
            wording.short_date(lunar)
          }
        }
      </small>
    }
    for entry in entries key entry.id {
      " " <a class={tone(entry)} href={link_to(entry)}>{entry.name}</a>
    }
  </div>
}
