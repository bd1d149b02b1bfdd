import calls { Edit }
import test_tabs { BrowserTab, css }
import server/scenarios { TestClient }
import ../share/lunar { LeapMonth, LunarYear, date, year_2026, year_2027, year_2028 }
import ./agenda
import ./account { signed_in }
import ./almanac { DrawnTable, almanac_of, counted_days, days_after }
import ./main { play }
import ./remembrances { save_unchecked }
import ./samples { sample_years }
import ./scenes { ann_with_samples }
import ./state { WhichMonth, YearOfEvent }
import ./yearly { Yearly, awkward_versions, walk, yearly }

// He passed on November 23, 2026.
pub fn grandfather_wu() -> Remembrance { passed_on(yearly(10, 15), 2026) }

pub fn passed_on(when: Yearly, year: YearOfEvent?, passed_in: WhichMonth? = none) -> Remembrance {
  Remembrance { name: "Grandfather Wu", occasion: :passing, when, year, note: "", passed_in }
}

fn described(saved: Remembrance, years: [LunarYear] = sample_years()) -> Text {
  match look_up(almanac_of(years), saved) {
    some(:on(day)) => "{day.date} {day.lunar.month}/{day.lunar.day}"
    some(:beyond_table) => "beyond the table"
    none => "none"
  }
}

test "the passing counts as day 1" {
  expect described(grandfather_wu()) == "2027-03-02 1/25"
  expect described(passed_on(yearly(10, 20), 2026)) == "2027-03-07 1/30"
  expect described(passed_on(yearly(3, 1), 2026)) == "2026-07-25 6/12"
}

test "only a day of passing that has its year has a hundredth day" {
  expect described(passed_on(yearly(10, 15), none)) == "none"
  expect described(Remembrance { ..grandfather_wu(), occasion: each(:birthday, :other) }) == "none"
}

test "a passing on a missing 30th follows its choice" {
  expect described(passed_on(yearly(8, 30, :day_before), 2026)) == "2027-01-16 12/9"
  expect described(passed_on(yearly(8, 30, :day_after), 2026)) == "2027-01-17 12/10"
  expect described(passed_on(yearly(8, 30, :skip), 2026)) == "none"
}

test "with no answer, a passing in a repeated month counts from the first date that it falls on" {
  expect described(passed_on(yearly(5, 10, if_doubled: each(:ordinary, :both)), 2028))
    == "2028-09-09 7/21"
  expect described(passed_on(yearly(5, 10, if_doubled: :leap), 2028)) == "2028-10-09 8/21"

  // Now only the leap month has a 30th, which is July 21.
  var year = year_2028()
  year.lengths[4] = 29
  year.leap = LeapMonth { number: 5, length: 30 }
  expect described(passed_on(yearly(5, 30, :skip, :both), 2028), [year]) == "2028-10-28 9/11"
}

test "an answer picks the month, and then the choice for a missing 30th applies" {
  // In 2028 only the ordinary 5th month has a 30th, and 2027 repeats no month.
  choice = each(IfDoubled.ordinary, IfDoubled.leap, IfDoubled.both)
  expect described(passed_on(yearly(5, 30, :skip, choice), 2028, passed_in: :ordinary))
    == "2028-09-29 8/11"
  expect described(passed_on(yearly(5, 30, :day_before, choice), 2028, passed_in: :leap))
    == "2028-10-28 9/11"
  expect described(passed_on(yearly(5, 30, :day_after, choice), 2028, passed_in: :leap))
    == "2028-10-29 9/12"
  expect described(passed_on(yearly(5, 30, :skip, choice), 2028, passed_in: :leap)) == "none"
  expect described(passed_on(yearly(5, 10, :skip, choice), 2027, passed_in: :leap))
    == "2027-09-21 8/21"
}

test "nothing is guessed of a passing or a hundredth day that's outside the table" {
  expect described(grandfather_wu(), [year_2027(), year_2028()]) == "none"
  expect described(passed_on(yearly(12, 30, :day_after), 2026), [year_2026()]) == "none"
  expect described(passed_on(yearly(9, 20), 2026), [year_2026()]) == "2027-02-05 12/29"
  expect described(passed_on(yearly(9, 21), 2026), [year_2026(), year_2028()]) == "beyond the table"
}

// Finds the passing by a walk through the table, and counts off the days as a family would.
pub fn counted_hundredth(saved: Remembrance, years: [LunarYear]) -> Date? {
  if saved.occasion != :passing { return none }
  is_repeated =
    years.any(it => it.first_day.year == saved.year and it.leap?.number == saved.when.month)
  times = if is_repeated and saved.passed_in is some(which) {
    walk(Yearly { ..saved.when, if_doubled: :both }, years)
      .filter(((_, kept)) => kept.in_leap_month == (which is :leap))
  } else {
    walk(saved.when, years)
  }

  var day = (try times.first_where(((_, kept)) => kept.year == saved.year)).0
  for _ in 2..=100 { day = days_after(day, 1) }
  day
}

test "in any table, the hundredth day is the one that's counted off" (
  table: DrawnTable,
  drawn: Yearly,
  passed_in: WhichMonth?,
) {
  years = table.entered()
  (almanac, days) = (almanac_of(years), counted_days(years))
  for when in awkward_versions(drawn, years) {
    for year in 2025..=2030 {
      saved = passed_on(when, year, passed_in: passed_in)
      expected: Hundredth? = match counted_hundredth(saved, years) {
        some(day) if days.get(day) is some(lunar) => :on(Day { date: day, lunar })
        some(_) => :beyond_table
        none => none
      }

      expect look_up(almanac, saved) == expected
    }
  }
}

// ## Through the page

// Returns Ann and the id of her household's one day.
pub fn mourning(
  saved: Remembrance,
  time_in_tainan: Str = "2027-01-08T12:00",
) -> (TestClient, Text) {
  ann = ann_with_samples(time_in_tainan)
  id = ann.send(Server.remembrances.add(saved))
  (ann, id)
}

pub fn fact(tab: BrowserTab, label: Str) -> Text? {
  at = try tab.texts(css(".facts dt")).find_where(it => it == label)
  tab.texts(css(".facts dd"))[at]
}

test "a day's page gives its hundredth day, and the rest is still about the yearly day"
    with scenarios, test_tabs {
  play(() => {
    (ann, id) = mourning(grandfather_wu())
    tab = ann.open_tab("/ancestors/{id}")
    expect fact(tab, "Hundredth day") == "Mar 2, 2027 · 1st month, day 25"
    expect fact(tab, "Next date") == "Nov 12, 2027"
    expect tab.texts(css("tbody td:nth-child(2)"))
      == ["Nov 23, 2026", "Nov 12, 2027", "Nov 30, 2028", "Nov 20, 2029", "Nov 10, 2030"]

    tab.visit("/ancestors/{id}?lang=zh-TW")
    expect fact(tab, "百日") == "2027年3月2日 · 正月廿五"
  })
}

test "the page follows each change to the day, and gives a hundredth day that's past"
    with scenarios, test_tabs {
  set_time_limit(2m)
  play(() => {
    (ann, id) = mourning(grandfather_wu())
    var saved = grandfather_wu()
    tab = ann.open_tab("/")
    cases: List<(Remembrance, Text?)> = [
      (passed_on(yearly(10, 20), 2026), "Mar 7, 2027 · 1st month, day 30"),
      (passed_on(yearly(10, 20), none), none),
      (Remembrance { ..grandfather_wu(), occasion: :birthday }, none),
      (Remembrance { ..grandfather_wu(), occasion: :other }, none),
      (passed_on(yearly(3, 1), 2026), "Jul 25, 2026 · 6th month, day 12"),
      (passed_on(yearly(8, 30, :skip), 2026), none),
      (passed_on(yearly(10, 15), 1987), none),
    ]

    for (changed, expected) in cases {
      saved = ann.send(Server.remembrances.update(id, Edit.of(saved, changed)))
      tab.visit("/ancestors/{id}")
      expect fact(tab, "Hundredth day") == expected
    }
  })
}

test "a hundredth day that's past the table's end has no date" with scenarios, test_tabs {
  play(() => {
    (ann, id) = mourning(passed_on(yearly(10, 15), 2030), "2030-12-01T12:00")
    expect fact(ann.open_tab("/ancestors/{id}"), "Hundredth day") == "No date in the table yet"
  })
}

// Gives each entry on the screen as one line.
fn entries_on(tab: BrowserTab, address: Str) -> List<Text> {
  tab.visit(address)
  tab.texts(css(".entries li")).map(text => text.words().list().join(" "))
}

test "it's listed once, in what's coming up and the calendar, and leads to the day's page"
    with scenarios, test_tabs {
  set_time_limit(2m)
  play(() => {
    (ann, id) = mourning(grandfather_wu())
    tab = ann.open_tab("/")
    hundredth: Text = "2 Tue Grandfather Wu 1st month, day 25 Hundredth day In 53 days"
    expect entries_on(tab, "/") == [
      hundredth,
      "12 Fri Grandfather Wu 10th month, day 15 Day of passing · 1 year on In 308 days",
    ]

    expect tab.texts(css("h3")) == ["March 2027", "November 2027"]
    for month in ["2028-02", "2028-03"] {
      tab.visit("/calendar?month={month}")
      expect not tab.screen().contains("Grandfather Wu")
    }

    expect entries_on(tab, "/calendar?month=2027-03")[0] == hundredth
    expect tab.texts(css(".square:has(.own)")) == ["2 1/25 Grandfather Wu"]
    expect tab.attribute(css(".square .own"), "href") == "/ancestors/{id}"
    tab.visit("/?lang=zh-TW")
    expect tab.texts(css(".occasion")) == ["百日", "忌日 · 1 週年"]
  })
}

test "the calendar file says which event is the hundredth day" with scenarios, test_tabs {
  (language, save, label) =
    each(("en", "Save to my calendar", "Hundredth day"), ("zh-TW", "存到我的行事曆", "百日"))
  play(() => {
    tab = mourning(grandfather_wu()).0.open_tab("/?lang={language}")
    tab.click(save)
    file = tab.downloads()[0].text()
    expect file.split_text("BEGIN:VEVENT").list().size == 1 + 2
    expect file.contains("DTSTART;VALUE=DATE:20270302\r\nSUMMARY:Grandfather Wu · {label}\r\n")
    expect file.contains("DTSTART;VALUE=DATE:20271112\r\nSUMMARY:Grandfather Wu\r\n")
  })
}

test "one that's past is in its month's calendar, and isn't coming up" with scenarios, test_tabs {
  play(() => {
    tab = mourning(passed_on(yearly(3, 1), 2026)).0.open_tab("/")
    expect tab.texts(css(".occasion")) == ["Day of passing · 1 year on"]
    expect entries_on(tab, "/calendar?month=2026-07")
      == ["25 Sat Grandfather Wu 6th month, day 12 Hundredth day"]
  })
}

pub fn hundredths_coming_up(member: TestClient) -> List<Text> {
  listed = member.send(Server.agenda.upcoming()).entries.filter(it => it.kind is :hundredth_day)
  expect listed.all(entry => entry.adjustment is none)
  listed.map(it => "{it.day.date} {it.day.lunar.month}/{it.day.lunar.day}")
}

test "what's coming up follows each change to the day, and never says that it was moved"
    with scenarios {
  play(() => {
    (ann, id) = mourning(grandfather_wu())
    var saved = grandfather_wu()
    cases: List<(Remembrance, List<Text>)> = [
      (passed_on(yearly(10, 20), 2026), ["2027-03-07 1/30"]),
      (passed_on(yearly(10, 20), none), []),
      (Remembrance { ..grandfather_wu(), occasion: :birthday }, []),
      (Remembrance { ..grandfather_wu(), occasion: :other }, []),
      (passed_on(yearly(8, 30, :day_before), 2026), ["2027-01-16 12/9"]),
      (passed_on(yearly(8, 30, :day_after), 2026), ["2027-01-17 12/10"]),
      (passed_on(yearly(8, 30, :skip), 2026), []),
    ]

    for (changed, expected) in cases {
      saved = ann.send(Server.remembrances.update(id, Edit.of(saved, changed)))
      expect hundredths_coming_up(ann) == expected
    }
  })
}

test "an unanswered passing in a repeated month has one hundredth day coming up" with scenarios {
  (choice, expected) = each(
    (yearly.IfDoubled.ordinary, "2028-09-09 7/21"),
    (yearly.IfDoubled.both, "2028-09-09 7/21"),
    (yearly.IfDoubled.leap, "2028-10-09 8/21"),
  )
  play(() => {
    ann = ann_with_samples("2028-07-10T12:00")
    _ = save_unchecked(ann, passed_on(yearly(5, 10, if_doubled: choice), 2028))
    expect hundredths_coming_up(ann) == [expected]
  })
}

// ## Deleting a year

test "staff are warned of hundredth days, in the same words whether or not anyone has one"
    with scenarios, test_tabs {
  saved = each(grandfather_wu(), passed_on(yearly(10, 15), none))
  play(() => {
    _ = mourning(saved, "2027-02-24T12:00")
    tab = signed_in("admin").open_tab("/years")
    tab.click("Earlier years")
    tab.click("Delete 2026")
    expect tab.texts(css("dialog p")) == [
      "Nobody will see any dates in this year until it's entered again. Any hundredth days that are counted from it go too.",
    ]
  })
}
