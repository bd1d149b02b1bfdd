import test_tabs { css }
import server/scenarios
import ../share/lunar { date }
import ./dates { Day }
import ./due { Mention }
import ./households { householder }
import ./main { play }
import ./reminders { named_week }

fn day_on(
  gregorian: Str,
  month: lunar.MonthNumber,
  day: lunar.DayOfMonth,
  is_leap: Bool = false,
) -> Day {
  Day { date: date(gregorian), lunar: LunarDate { year: 2028, month, is_leap, day } }
}

fn notice(title: Str, observance_id: Text?) -> Notice {
  Notice { title, body: "Not for the mail", observance_id, last_day: date("2028-12-31") }
}

// A morning that has every kind of line. The remembrance days share an id with the observance.
fn busy_morning(choices: Choices) -> List<Text> {
  was = Mention { kind: :remembrance, id: "a", date: date("2028-07-23") }
  mother = Entry {
    day: day_on("2028-07-20", 5, 28, is_leap: true),
    id: "a",
    name: "Mother",
    kind: :remembrance(:birthday, 1),
    adjustment: none,
  }

  news = Due {
    today: date("2028-07-20"),
    moved: [
      Moved { was, name: "Uncle", next: day_on("2028-08-02", 6, 12) },
      Moved { was: Mention { ..was, kind: :observance }, name: "Feast", next: none },
    ],
    entries: [
      mother,
      Entry {
        day: day_on("2028-07-21", 5, 29, is_leap: true),
        id: "a",
        name: "Rite",
        kind: :observance(true),
        adjustment: :day_before,
      },
      Entry {
        day: day_on("2028-07-22", 6, 1),
        id: "a",
        name: "Aunt",
        kind: :remembrance(:other, none),
        adjustment: :day_after,
      },
    ],
    shortfall: :stops_on(date("2028-07-25")),
  }

  notices = [notice("Bearers", "a"), notice("Roof", none), notice("Lamps", "b"), notice("Tea", "a")]
  body(news, choices, notices, "LINK").split_text("\n\n").map(it => it.replace("\n", "|"))
}

test "a reminder takes dates back, lists entries, says where the table stops, and links" {
  expect busy_morning(named_week) == [
    "Uncle is no longer on July 23, 2028. It's next on August 2, 2028 (6th month, day 12).",
    "Feast was given as July 23, 2028, which can no longer be confirmed. The day or the month table has changed, so please check it.",
    "Mother|July 20, 2028 · Leap 5th month, day 28 · Today|Birthday · 1 year on",
    "Rite|July 21, 2028 · Leap 5th month, day 29 · Tomorrow|"
      + "Kept on the 29th, as the month has no 30th|Notice: Bearers|Notice: Tea",
    "Aunt|July 22, 2028 · 6th month, day 1 · In 2 days|Family rite|"
      + "Moved to the 1st, as its month has no 30th",
    "The temple's month table stops on July 25, 2028, so nothing later is listed.",
    "To turn these reminders off, or change them:",
    "LINK|",
  ]
}

test "the same reminder in Chinese" {
  expect busy_morning(Choices { ..named_week, language: :chinese }) == [
    "Uncle已不在2028年7月23日，下一次是2028年8月2日（六月十二）。",
    "Feast先前通知為2028年7月23日，現在已無法確認。這個日子或月份表已有變動，請再查看。",
    "Mother|2028年7月20日 · 閏五月廿八 · 今天|冥誕 · 1 週年",
    "Rite|2028年7月21日 · 閏五月廿九 · 明天|逢小月，提前到廿九|公告：Bearers|公告：Tea",
    "Aunt|2028年7月22日 · 六月初一 · 2 天後|家祭|逢小月，順延到初一",
    "本廟的月份表只到2028年7月25日，之後的日子暫不列出。",
    "如要關閉或更改提醒，請到：",
    "LINK|",
  ]
}

test "without names, a remembrance day has only its dates, even when one is taken back" {
  expect busy_morning(Choices { ..named_week, has_names: false })[..5] == [
    "A remembrance day is no longer on July 23, 2028. It's next on August 2, 2028 (6th month, day 12).",
    "Feast was given as July 23, 2028, which can no longer be confirmed. The day or the month table has changed, so please check it.",
    "A remembrance day|July 20, 2028 · Leap 5th month, day 28 · Today",
    "Rite|July 21, 2028 · Leap 5th month, day 29 · Tomorrow|"
      + "Kept on the 29th, as the month has no 30th|Notice: Bearers|Notice: Tea",
    "A remembrance day|July 22, 2028 · 6th month, day 1 · In 2 days|"
      + "Moved to the 1st, as its month has no 30th",
  ]
}

test "a hundredth day is announced as one, but only if names were chosen" {
  day = day_on("2028-07-22", 6, 1)
  entry = Entry { day, id: "a", name: "Uncle", kind: :hundredth_day, adjustment: none }
  (language, has_names, expected) = each(
    (Language.english, true, "Uncle|July 22, 2028 · 6th month, day 1 · Today|Hundredth day"),
    (Language.chinese, true, "Uncle|2028年7月22日 · 六月初一 · 今天|百日"),
    (Language.english, false, "A remembrance day|July 22, 2028 · 6th month, day 1 · Today"),
  )
  choices = Choices { ..named_week, language, has_names }
  expect announcement(entry, day.date, choices, [notice("Tea", "a")]).replace("\n", "|") == expected
}

test "a hundredth day is taken back as one, but only if names were chosen" {
  was = Mention { kind: :hundredth_day, id: "a", date: date("2028-07-23") }
  (language, has_names, with_date, without) = each(
    (
      Language.english,
      true,
      "Uncle's hundredth day is no longer on July 23, 2028. It's on August 2, 2028 (6th month, day 12).",
      "Uncle's hundredth day was given as July 23, 2028, which can no longer be confirmed. The day or the month table has changed, so please check it.",
    ),
    (
      Language.chinese,
      true,
      "Uncle的百日已不在2028年7月23日，改在2028年8月2日（六月十二）。",
      "Uncle的百日先前通知為2028年7月23日，現在已無法確認。這個日子或月份表已有變動，請再查看。",
    ),
    (
      Language.english,
      false,
      "A remembrance day is no longer on July 23, 2028. It's next on August 2, 2028 (6th month, day 12).",
      "A remembrance day was given as July 23, 2028, which can no longer be confirmed. The day or the month table has changed, so please check it.",
    ),
  )
  choices = Choices { ..named_week, language, has_names }
  moved = Moved { was, name: "Uncle", next: day_on("2028-08-02", 6, 12) }
  expect correction(moved, choices) == with_date
  expect correction(Moved { ..moved, next: none }, choices) == without
}

// A reminder can't tell whether the day has moved, or whether it or the table is at fault.
test "whatever is taken back with no new date, the mail only says that it can't be confirmed" (
  was: Mention,
  name: Text,
  choices: Choices,
) {
  news = Due {
    today: was.date,
    moved: [Moved { was, name, next: none }],
    entries: [],
    shortfall: none,
  }

  given = gregorian(was.date, choices.language)
  expected: Text = match choices.language {
    :english => " was given as {given}, which can no longer be confirmed. The day or the month table has changed, so please check it.\n"
    :chinese => "先前通知為{given}，現在已無法確認。這個日子或月份表已有變動，請再查看。\n"
  }

  expect body(news, choices, [], "LINK").contains(expected)
}

test "a reminder names every lunar date and occasion as the page does" with scenarios, test_tabs {
  (language, tag, between) =
    each((Language.english, "en", ", day "), (Language.chinese, "zh-TW", ""))
  play(() => {
    tab = householder("ann").open_tab("/ancestors/new?lang={tag}")
    options = tab.texts(css("form option")).filter(text => not text.is_empty())
    expect options[..3] == Occasion.all.map(kind => occasion(kind, language))
    for month in 1..=12 {
      for day in 1..=30 {
        expect lunar_date(LunarDate { year: 2027, month, is_leap: false, day }, language)
          == "{options[2 + month]}{between}{options[14 + day]}"
      }
    }
  })
}
