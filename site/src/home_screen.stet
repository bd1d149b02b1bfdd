// The first screen, which has today's date and what's coming up for the user's household.
import browser
import icons { Icon }
import locale
import messages { translate }
import ../../share/calendar_file
import ../../src/agenda { Upcoming }
import ../../src/notices
import ../../src/removal_requests
import ./entries { EntryList }
import ./household_screen { NoHousehold }
import ./layout { Shell }
import ./moon { Moon }
import ./notice_card { NoticeCard }
import ./removal_card { RemovalCard }
import ./wording

table Say                    | text: Literal? {
  coming_up(household: Text) | `{household}: coming up`
  table_ends(date: Text)     | `The temple's month table stops on {date}, so nothing later is listed.`
}

Say is translated

view HomeScreen() at "/" in Shell {
  live upcoming = await Server.agenda.upcoming()
  live pinned = await Server.notices.for_me()
  live removal = await Server.removal_requests.current()

  <title>{translate("Coming up")}</title>
  <Today upcoming={@upcoming}/>
  if @removal is some(open) and open.may_turn_down { <RemovalCard open={open}/> }
  <div class="home">
    if not @pinned.is_empty() {
      <aside class="stack">
        <h2>{translate("From the temple")}</h2>
        <div class="board">
          for posted in @pinned { <NoticeCard posted={posted}/> }
        </div>
      </aside>
    }
    <div class="stack">
      if @upcoming.household is some(name) {
        <Agenda upcoming={@upcoming} household={name}/>
      } else {
        <NoHousehold/>
      }
      if @upcoming.table_ends is some(date) {
        <p class="alert warning">{say(:table_ends(locale.date(date)))}</p>
      }
    </div>
  </div>
}

view Today(upcoming: Upcoming) {
  <div class="plaque">
    <hgroup>
      <p>{locale.date(upcoming.today, :full)}</p>
      if upcoming.lunar_today is some(lunar) {
        <h1>{wording.lunar_date(lunar)}</h1>
        <p>{wording.zodiac_year(lunar.year)}</p>
      } else {
        <h1>{translate("No lunar date yet")}</h1>
        <p>
          <a href="/years">
            {translate("The temple hasn't entered this year in its month table.")}
          </a>
        </p>
      }
    </hgroup>
    if upcoming.lunar_today is some(lunar) { <Moon day={lunar.day}/> }
  </div>
}

view Agenda(upcoming: Upcoming, household: Text) {
  live months = Set.of(upcoming.entries.map(entry => entry.day.date.with_day(1)))

  <div class="row">
    <h2>{say(:coming_up(household))}</h2>
    <div class="row end">
      <a class="button small" href="/household#reminders">
        <Icon name={icons.mail}/>{translate("Reminders")}
      </a>
      if not upcoming.entries.is_empty() {
        <button class="small" on.click={download(upcoming)}>
          <Icon name={icons.calendar_plus}/>{translate("Save to my calendar")}
        </button>
      }
    </div>
  </div>
  if upcoming.lunar_today is none {
    <p class="empty">
      {translate("Your days will be listed once the temple has entered this year.")}
    </p>
  } else if upcoming.entries.is_empty() {
    <div class="empty">
      <p>{translate("Nothing is coming up.")}</p>
      <div class="row">
        <a class="button" href="/observances">{translate("Follow observances")}</a>
        <a class="button" href="/ancestors/new">{translate("Add a remembrance day")}</a>
      </div>
    </div>
  }
  for month in @months key "{month}" {
    <div class="card month">
      <h3>{locale.date(month, :month_and_year)}</h3>
      <EntryList
        entries={upcoming.entries.filter(entry => entry.day.date.with_day(1) == month)}
        today={upcoming.today}
      />
    </div>
  }
}

fn download(upcoming: Upcoming) {
  events = upcoming.entries.map(entry => calendar_file.Event {
    id: entry.id,
    date: entry.day.date,
    title: if entry.kind is :hundredth_day {
      "{entry.name} · {wording.hundredth_day()}"
    } else {
      entry.name
    },
    description: wording.lunar_date(entry.day.lunar),
  })

  Files.download(File([calendar_file.write(events, upcoming.today)], "temple-days.ics"))
}
