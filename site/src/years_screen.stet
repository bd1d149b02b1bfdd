// The month table.
import calls
import icons { Icon }
import locale
import messages { translate }
import ../../share/lunar { LunarYear }
import ../../src/account
import ../../src/dates
import ../../src/samples
import ../../src/years
import ./layout { DeleteButton, Heading, Shell }
import ./wording

view YearsScreen() at "/years" in Shell {
  live entered = await Server.years.list()
  live is_staff = await Server.account.is_staff()
  live is_admin = await Server.account.is_admin()
  live today = await Server.dates.current()
  live past_count = @entered.count(year => year.last_day() < @today)

  <Heading
    title={translate("Month table")}
    about={translate("Every date comes from the years that the temple has entered here.")}
  >
    if @is_staff {
      <a class="button primary" href="/years/new">
        <Icon name={icons.plus}/>{translate("Enter a year")}
      </a>
    }
  </Heading>
  if @entered.is_empty() { <NoYears is_admin={@is_admin}/> }
  if @past_count > 0 {
    <details>
      <summary>{translate("Earlier years")}</summary>
      <div class="stack">
        <Years all={@entered} from={0} to={@past_count} is_staff={@is_staff}/>
      </div>
    </details>
  }
  <Years all={@entered} from={@past_count} to={@entered.size} is_staff={@is_staff}/>
}

view NoYears(is_admin: Bool) {
  <div class="empty">
    <p>{translate("No years have been entered yet.")}</p>
    if is_admin {
      <p>
        {translate(
          "You can start with 2025 to 2030 and 18 common festivals, and then check them against the temple's almanac."
        )}
      </p>
      <button on.click={await Server.samples.load(wording.is_chinese())}>
        {translate("Load the samples")}
      </button>
    }
  </div>
}

// Draws a stretch of the table. It's given all the years, so that it can see a gap before its
// first.
view Years(all: List<LunarYear>, from: Int, to: Int, is_staff: Bool) {
  for i, year in all if from <= i < to key year.number() {
    if i > 0 and all[i - 1].number() + 1 < year.number() {
      <p class="alert warning">
        {translate("The table has a gap here, in which no dates are known.")}
      </p>
    }
    <YearCard year={year} is_staff={is_staff}/>
  }
}

view YearCard(year: LunarYear, is_staff: Bool) {
  <article class="card stack year">
    <div class="row">
      <hgroup>
        <h2>"{year.number()} · {wording.zodiac_year(year.number())}"</h2>
        <p>{span_of(year)}</p>
      </hgroup>
      if is_staff { <YearButtons year={year}/> }
    </div>
    <ol class="months">
      for month in year.months() key month.start {
        <li class.leap={month.is_leap} class.long={month.length == 30}>
          <b>{wording.month_name(month.number, month.is_leap)}</b>
          <time>{locale.date(month.first_day(), :month_and_day)}</time>
          <small>{wording.days(month.length)}</small>
        </li>
      }
    </ol>
  </article>
}

view YearButtons(year: LunarYear) {
  live name = "{year.number()}"
  live decision = calls.deciding_on(year)

  <div class="row end">
    <a class="button" href="/years/{year.number()}/edit" aria-label={wording.edit_label(@name)}>
      {translate("Edit")}
    </a>
    <DeleteButton
      name={@name}
      warning={translate("Nobody will see any dates in this year until it's entered again.")}
      on.confirm={await Server.years.remove(@decision.seen)}
    />
  </div>
}

pub fn span_of(year: LunarYear) -> Text {
  "{locale.date(year.first_day)} – {locale.date(year.last_day())} · {wording.days(year.day_count())}"
}
