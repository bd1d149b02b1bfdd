// A reminder's words, in both languages. The page's catalog isn't on the server, so those that the
// page has too are repeated here.
import time { Date }
import ../share/lunar { LunarDate }
import ../share/reminder_choices { Choices, Language }
import ./agenda { Entry }
import ./dates
import ./day_kind { DayKind }
import ./due { Due, Moved, Shortfall }
import ./state { Notice, Occasion }
import ./yearly { IfMissing }

pub table subject(language: Language) -> Str {
  :english => "A reminder from Temple Days"
  :chinese => "宮廟行事曆的提醒"
}

// `notices` are those that are showing, and `link` is where reminders are turned off.
pub fn body(news: Due, choices: Choices, notices: [Notice], link: Str) -> Text {
  language = choices.language
  var paragraphs = news.moved.map(moved => correction(moved, choices))
  paragraphs.append(news.entries.map(entry => announcement(entry, news.today, choices, notices)))
  if news.shortfall is some(shortfall) { paragraphs.push(shortfall_text(shortfall, language)) }
  paragraphs.push(
    pick(language, "To turn these reminders off, or change them:", "如要關閉或更改提醒，請到：")
  )
  paragraphs.push("{link}\n")
  paragraphs.join("\n\n")
}

fn pick(language: Language, english: Str, chinese: Str) -> Text {
  if language is :chinese { chinese } else { english }
}

fn name_for(name: Str, kind: DayKind, choices: Choices) -> Text {
  if choices.has_names or not kind.is_own { return name }
  pick(choices.language, "A remembrance day", "一個祭日")
}

pub fn correction(moved: Moved, choices: Choices) -> Text {
  language = choices.language
  was = gregorian(moved.was.date, language)
  (name, it_is_on) = words_for(moved, choices)

  // The day may not have moved at all, as when a year that it's counted from has been deleted.
  next = moved.next else return pick(
    language,
    "{name} was given as {was}, which can no longer be confirmed. The day or the month table has changed, so please check it.",
    "{name}先前通知為{was}，現在已無法確認。這個日子或月份表已有變動，請再查看。",
  )
  (date, lunar) = (gregorian(next.date, language), lunar_date(next.lunar, language))
  pick(
    language,
    "{name} is no longer on {was}. {it_is_on} {date} ({lunar}).",
    "{name}已不在{was}，{it_is_on}{date}（{lunar}）。",
  )
}

// Returns what a correction calls the day, and the words that lead to its new date. That it's a
// hundredth day would tell of a recent passing, so that's only said along with names.
fn words_for(moved: Moved, choices: Choices) -> (Text, Text) {
  (language, name) = (choices.language, name_for(moved.name, moved.was.kind, choices))
  if choices.has_names and moved.was.kind is :hundredth_day {
    (pick(language, "{name}'s hundredth day", "{name}的百日"), pick(language, "It's on", "改在"))
  } else {
    (name, pick(language, "It's next on", "下一次是"))
  }
}

pub fn announcement(entry: Entry, today: Date, choices: Choices, notices: [Notice]) -> Text {
  language = choices.language
  (date, lunar) = (gregorian(entry.day.date, language), lunar_date(entry.day.lunar, language))
  var lines: List<Text> = [
    name_for(entry.name, entry.kind.plain(), choices),
    "{date} · {lunar} · {days_left(time.days_between(today, entry.day.date), language)}",
  ]

  if choices.has_names and entry.kind is :remembrance(kind, years) {
    lines.push(occasion(kind, language) + (years.map(it => " · {years_on(it, language)}") else ""))
  }

  if choices.has_names and entry.kind is :hundredth_day {
    lines.push(pick(language, "Hundredth day", "百日"))
  }

  if entry.adjustment is some(applied) { lines.push(adjustment(applied, language)) }
  if entry.kind is :observance(_) {
    about_it = notices.filter(notice => notice.observance_id == entry.id)
    lines.append(about_it.map(it => pick(language, "Notice: {it.title}", "公告：{it.title}")))
  }

  lines.join("\n")
}

fn shortfall_text(shortfall: Shortfall, language: Language) -> Text {
  :stops_on(last) = shortfall else return pick(
    language,
    "The temple's month table doesn't have today, so nothing is listed until it does.",
    "本廟的月份表沒有今天，補上之前不會列出任何日子。",
  )
  date = gregorian(last, language)
  pick(
    language,
    "The temple's month table stops on {date}, so nothing later is listed.",
    "本廟的月份表只到{date}，之後的日子暫不列出。",
  )
}

fn gregorian(date: Date, language: Language) -> Text {
  pick(language, dates.in_english(date), "{date.year}年{date.month}月{date.day}日")
}

const english_months = "1st 2nd 3rd 4th 5th 6th 7th 8th 9th 10th 11th 12th".words().list()
const chinese_months = "正 二 三 四 五 六 七 八 九 十 十一 十二".words().list()

const chinese_days = """
  初一 初二 初三 初四 初五 初六 初七 初八 初九 初十
  十一 十二 十三 十四 十五 十六 十七 十八 十九 二十
  廿一 廿二 廿三 廿四 廿五 廿六 廿七 廿八 廿九 三十
  """.words()
  .list()

fn lunar_date(date: LunarDate, language: Language) -> Text {
  leap: Text = if date.is_leap { pick(language, "Leap ", "閏") } else { "" }
  pick(
    language,
    "{leap}{english_months[date.month - 1]} month, day {date.day}",
    "{leap}{chinese_months[date.month - 1]}月{chinese_days[date.day - 1]}",
  )
}

fn days_left(count: Int, language: Language) -> Text {
  match count {
    0 => pick(language, "Today", "今天")
    1 => pick(language, "Tomorrow", "明天")
    else => pick(language, "In {count} days", "{count} 天後")
  }
}

fn years_on(count: Int, language: Language) -> Text {
  pick(language, if count == 1 { "1 year on" } else { "{count} years on" }, "{count} 週年")
}

fn occasion(kind: Occasion, language: Language) -> Text {
  match kind {
    :passing => pick(language, "Day of passing", "忌日")
    :birthday => pick(language, "Birthday", "冥誕")
    :other => pick(language, "Family rite", "家祭")
  }
}

fn adjustment(applied: IfMissing, language: Language) -> Text {
  match applied {
    :day_before =>
      pick(language, "Kept on the 29th, as the month has no 30th", "逢小月，提前到廿九")
    :day_after => pick(language, "Moved to the 1st, as its month has no 30th", "逢小月，順延到初一")
    :skip => panic("a day that's skipped has no entry")
  }
}
