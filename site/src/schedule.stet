// Shows when a yearly day falls, for both observances and remembrance days.
import fields
import locale
import messages { translate }
import extra/data_table
import ../../src/dates { Day, Turn }
import ../../src/hundredth_day { Hundredth }
import ../../src/yearly { IfMissing, Yearly }
import ./wording

pub view NextDate(next: Day?) {
  if next is some(day) {
    <time>{locale.date(day.date)}</time>
  } else {
    <span class="muted">{translate("No date in the table yet")}</span>
  }
}

view HundredthDate(hundredth: Hundredth) {
  match hundredth {
    :on(day) => {
      <time>{locale.date(day.date)}</time> " · {wording.lunar_date(day.lunar)}"
    }
    :beyond_table => <span class="muted">{translate("No date in the table yet")}</span>
  }
}

// A day's lunar date, its next date and any hundredth day, and the choices that were made for it.
pub view DayFacts(when: Yearly, next: Day?, hundredth: Hundredth? = none) {
  <dl class="facts card">
    <div>
      <dt>{translate("Lunar date")}</dt><dd>{wording.month_and_day(when.month, when.day)}</dd>
    </div>
    <div><dt>{translate("Next date")}</dt><dd><NextDate next={next}/></dd></div>
    if hundredth is some(found) {
      <div><dt>{wording.hundredth_day()}</dt><dd><HundredthDate hundredth={found}/></dd></div>
    }
    if when.day == 30 {
      <div>
        <dt>{translate("If the month has no 30th")}</dt>
        <dd>{wording.if_missing(when.if_missing)}</dd>
      </div>
    }
    <div>
      <dt>{translate("If the month is repeated")}</dt><dd>{wording.if_doubled(when.if_doubled)}</dd>
    </div>
  </dl>
}

data ScheduleRow { id: Text, year: Text, gregorian: Text, lunar: Text, remark: Text }

ScheduleRow is fields.Fields

pub view Schedule(when: Yearly) {
  live turns = Server.dates.schedule(when)
  live columns = [
    data_table.column("year", translate("Year"), sortable: false, width: 64),
    data_table.column("gregorian", translate("Gregorian date"), sortable: false),
    data_table.column("lunar", translate("Lunar date"), sortable: false),
  ]
  live table = data_table.table(@turns?.map(row_for), row => row.id, @columns, is_paged: false)

  <data_table.Table
    table={@table}
    label={translate("Year by year")}
    cards={false}
    empty={translate("The temple hasn't entered the coming years yet.")}
  >
    view cell(row, field) {
      "{@table.cell_text(row, field)}"
      if field == "lunar" and not row.remark.is_empty() {
        " " <small class="remark">{row.remark}</small>
      }
    }
  </data_table.Table>
}

fn row_for(turn: Turn) -> ScheduleRow {
  ScheduleRow {
    id: "{turn.year} {turn.in_leap_month}",
    year: "{turn.year}",
    gregorian: match turn.day {
      some(day) => locale.date(day.date)
      none if turn.adjustment is some(:skip) => translate("Skipped")
      none => translate("No date in the table yet")
    },
    lunar: turn.day.map(day => wording.lunar_date(day.lunar)) else "",
    remark: match turn.adjustment {
      some(:skip) if turn.in_leap_month => translate("The leap month has no 30th")
      some(adjustment) => wording.adjustment(adjustment)
      none => ""
    },
  }
}
