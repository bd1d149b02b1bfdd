// The month table.
import locale
import messages { translate }
import ../../share/lunar { LunarYear }
import ../../src/years
import ./layout { Heading, Shell }
import ./wording

view YearsScreen() at "/years" in Shell {
  live entered = await Server.years.list()

  <Heading
    title={translate("Month table")}
    about={translate("Every date comes from the years that the temple has entered here.")}
  />
  if @entered.is_empty() {
    <p class="empty">{translate("No years have been entered yet.")}</p>
  }
  for year in @entered key year.number() { <YearCard year={year}/> }
}

view YearCard(year: LunarYear) {
  <article class="card stack year">
    <div class="row">
      <hgroup>
        <h2>"{year.number()} · {wording.zodiac_year(year.number())}"</h2>
        <p>{span_of(year)}</p>
      </hgroup>
    </div>
    <ol class="months">
      for month in year.months() key month.start {
        <li class.leap={month.is_leap} class.long={month.length == 30}>
          <b>{wording.month_name(month.number, month.is_leap)}</b>
          <time>{locale.date(month.first_day(), :month_and_day)}</time>
          <small>{wording.days(month.length)}</small>
        </li>
      }
    </ol>
  </article>
}

pub fn span_of(year: LunarYear) -> Text {
  "{locale.date(year.first_day)} – {locale.date(year.last_day())} · {wording.days(year.day_count())}"
}
