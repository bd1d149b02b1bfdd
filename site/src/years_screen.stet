// The month table.
import calls
import icons { Icon }
import locale
import messages { translate }
import ../../share/lunar { Flaw, LunarYear }
import ../../src/account
import ../../src/dates
import ../../src/samples
import ../../src/years
import ./layout { DeleteButton, Heading, Shell }
import ./wording

table Say                     | text: Literal? {
  ordinary_length(count: Int) | `These months add up to {count} days, but a year with no leap month has 353 to 355.`
  leap_length(count: Int)     | `These months add up to {count} days, but a year with a leap month has 383 to 385.`
  wrong_end(date: Text)       | `The next year would begin on {date}, but a year begins between January 21 and February 20. Check the leap month.`
}

Say is translated

view YearsScreen() at "/years" in Shell {
  live entered = await Server.years.list()
  live is_staff = await Server.account.is_staff()
  live is_admin = await Server.account.is_admin()
  live today = await Server.dates.current()
  live past_count = @entered.count(year => year.last_day() < @today)

  <Heading
    title={translate("Month table")}
    about={translate("Every date comes from the years that the temple has entered here.")}
  >
    if @is_staff {
      <a class="button primary" href="/years/new">
        <Icon name={icons.plus}/>{translate("Enter a year")}
      </a>
    }
  </Heading>
  if @entered.is_empty() { <NoYears is_admin={@is_admin}/> }
  if @past_count > 0 {
    <details open={@entered[..@past_count].any(year => year.flaw() is not none)}>
      <summary>{translate("Earlier years")}</summary>
      <div class="stack">
        <Years all={@entered} from={0} to={@past_count} is_staff={@is_staff}/>
      </div>
    </details>
  }
  <Years all={@entered} from={@past_count} to={@entered.size} is_staff={@is_staff}/>
}

view NoYears(is_admin: Bool) {
  <div class="empty">
    <p>{translate("No years have been entered yet.")}</p>
    if is_admin {
      <p>
        {translate(
          "You can start with 2025 to 2030 and 18 common festivals, and then check them against the temple's almanac."
        )}
      </p>
      <button on.click={await Server.samples.load(wording.is_chinese())}>
        {translate("Load the samples")}
      </button>
    }
  </div>
}

// Draws a stretch of the table. It's given all the years, so that it can see a gap before its
// first.
view Years(all: List<LunarYear>, from: Int, to: Int, is_staff: Bool) {
  for i, year in all if from <= i < to key year.number() {
    if i > 0 and all[i - 1].number() + 1 < year.number() {
      <p class="alert warning">
        {translate("The table has a gap here, in which no dates are known.")}
      </p>
    }
    <YearCard year={year} is_staff={is_staff}/>
  }
}

view YearCard(year: LunarYear, is_staff: Bool) {
  <article class="card stack year">
    <div class="row">
      <hgroup>
        <h2>"{year.number()} · {wording.zodiac_year(year.number())}"</h2>
        <p>{span_of(year)}</p>
      </hgroup>
      if is_staff { <YearButtons year={year}/> }
    </div>
    if year.flaw() is some(flaw) {
      <p class="alert danger">
        <span><b>{translate("This year needs correction.")}</b> " " {reason_for(flaw, year)}</span>
      </p>
    }
    <ol class="months">
      for month in year.months() key month.start {
        <li class.leap={month.is_leap} class.long={month.length == 30}>
          <b>{wording.month_name(month.number, month.is_leap)}</b>
          <time>{locale.date(month.first_day(), :month_and_day)}</time>
          <small>{wording.days(month.length)}</small>
        </li>
      }
    </ol>
  </article>
}

fn reason_for(flaw: Flaw, year: LunarYear) -> Text {
  match flaw {
    :wrong_length if year.leap is none => say(:ordinary_length(year.day_count()))
    :wrong_length => say(:leap_length(year.day_count()))
    :wrong_end(next_first_day) => say(:wrong_end(locale.date(next_first_day)))
  }
}

view YearButtons(year: LunarYear) {
  live name = "{year.number()}"
  live decision = calls.deciding_on(year)

  <div class="row end">
    <a class="button" href="/years/{year.number()}/edit" aria-label={wording.edit_label(@name)}>
      {translate("Edit")}
    </a>
    <DeleteButton
      name={@name}
      warning={translate(
        "Nobody will see any dates in this year until it's entered again. Any hundredth days that are counted from it go too."
      )}
      on.confirm={await Server.years.remove(@decision.seen)}
    />
  </div>
}

pub fn span_of(year: LunarYear) -> Text {
  "{locale.date(year.first_day)} – {locale.date(year.last_day())} · {wording.days(year.day_count())}"
}
