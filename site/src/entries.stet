// A list of dated observances and remembrance days.
import locale
import messages { translate }
import time { Date }
import ../../src/agenda { Entry }
import ./wording

table Say               | text: Literal? {
  days_away(count: Int) | `{count, plural, =0 {Today} =1 {Tomorrow} other {In # days}}`
  years_on(count: Int)  | `{count, plural, one {# year on} other {# years on}}`
}

Say is translated

pub view EntryList(entries: List<Entry>, today: Date) {
  <ul class="list entries">
    for entry in entries key "{entry.id} {entry.day.date}" {
      <EntryRow entry={entry} today={today}/>
    }
  </ul>
}

view EntryRow(entry: Entry, today: Date) {
  live date = entry.day.date
  live days_away = time.days_between(today, @date)

  <li>
    <time class="leaf {tone(entry)}" datetime="{@date}">
      <b>"{@date.day}"</b> " " <span>{locale.date(@date, :short_weekday)}</span>
    </time>
    <div>
      <a class="title-link" href={link_to(entry)}>{entry.name}</a>
      <small class="lunar">{wording.lunar_date(entry.day.lunar)}</small>
      if entry.kind is :remembrance(occasion, years_on) {
        <small class="occasion">
          {wording.occasion(occasion)}
          if years_on is some(count) { " · {say(:years_on(count))}" }
        </small>
      }
      if entry.kind is :hundredth_day { <small class="occasion">{wording.hundredth_day()}</small> }
      if entry.adjustment is some(applied) {
        <small class="remark">{wording.adjustment(applied)}</small>
      }
    </div>
    if @days_away >= 0 {
      <span class="away" class.soon={@days_away <= 7}>{say(:days_away(@days_away))}</span>
    }
  </li>
}

pub fn link_to(entry: Entry) -> Href {
  match entry.kind {
    :observance(_) => "/observances/{entry.id}"
    :remembrance(_, _) | :hundredth_day => "/ancestors/{entry.id}"
  }
}

// The class that gives an entry its color.
pub fn tone(entry: Entry) -> Literal {
  match entry.kind {
    :observance(true) => "followed"
    :observance(false) => "unfollowed"
    :remembrance(_, _) | :hundredth_day => "own"
  }
}
