import calls { Seen }
import test_tabs { css }
import server/scenarios { TestClient, move_clock, wait }
import ../share/lunar { date, year_2027, year_2028 }
import ./account { signed_in }
import ./almanac { DrawnTable, counted_days, unbroken_from }
import ./households { householder }
import ./hundredth_day { counted_hundredth, passed_on }
import ./main { play, play_on_saved_years }
import ./observances { post }
import ./remembrances { Remembrance, grandfather, remember, save_unchecked }
import ./scenes { set_clock, temple_office }
import ./yearly { Yearly, awkward_versions, walk, yearly }
import ./years

pub fn follow_new(member: TestClient, staff: TestClient, name: Str, when: Yearly) -> Text {
  id = post(staff, name, when)
  member.send(Server.following.set(id, true))
  id
}

// Returns the admin, and Ann, who follows two of three observances and has two days of her own.
pub fn busy_household() -> (TestClient, TestClient) {
  (admin, ann) = (temple_office(), householder("ann"))
  _ = follow_new(ann, admin, "Year's End", yearly(12, 30, :day_after))
  _ = follow_new(ann, admin, "Mazu", yearly(3, 23))
  _ = post(admin, "Baosheng", yearly(3, 15))
  _ = ann.send(Server.remembrances.add(grandfather()))
  mother = Remembrance {
    name: "Mother",
    occasion: :birthday,
    when: yearly(12, 8),
    year: 1950,
    note: "",
  }

  _ = ann.send(Server.remembrances.add(mother))
  _ = remember(householder("bo"), "Bo's father", yearly(3, 20))
  (admin, ann)
}

test "a household sees what it follows and its own days, in both calendars"
    with scenarios, test_tabs {
  play(() => {
    tab = busy_household().1.open_tab("/")
    expect tab.texts(css(".plaque hgroup > *"))
      == ["Monday, March 1, 2027", "1st month, day 24", "Year of the Goat"]
    expect tab.texts(css("h3")) == ["April 2027", "May 2027", "January 2028"]
    expect tab.texts(css(".entries a")) == ["Mazu", "Grandfather", "Mother", "Year's End"]
    expect tab.texts(css(".leaf")) == ["29 Thu", "5 Wed", "4 Tue", "26 Wed"]
    expect tab.texts(css(".lunar"))
      == ["3rd month, day 23", "3rd month, day 29", "12th month, day 8", "1st month, day 1"]
    expect tab.texts(css(".away")) == ["In 59 days", "In 65 days", "In 309 days", "In 331 days"]

    // Mother's day is in January 2028, but still in the lunar year 2027.
    expect tab.texts(css(".occasion")) == ["Day of passing · 12 years on", "Birthday · 77 years on"]
    expect tab.texts(css(".remark")) == [
      "Kept on the 29th, as the month has no 30th",
      "Moved to the 1st, as its month has no 30th",
    ]
    expect tab.count(css(".alert")) == 0
  })
}

// The claims don't say that an entry comes only once, or which of a date's entries is first.
test "in any table, the lists have what a walk finds, with a household's own days first" (
  table: DrawnTable,
  drawn: Yearly,
  passed_in: state.WhichMonth,
) with scenarios {
  set_time_limit(2m)
  years = table.entered()
  play_on_saved_years(years.reversed(), () => {
    // A passing is only saved once it's past, so this sets up after the table's end.
    set_clock("2031-04-09T12:00")
    (admin, ann) = (signed_in("admin"), householder("ann"))

    // Each row has a date, its rank within that date, and a name.
    var walked = List<(Date, Int, Text)>()
    for at, when in awkward_versions(drawn, years) {
      _ = post(admin, "Unfollowed {at}", when)
      _ = follow_new(ann, admin, "Followed {at}", when)
      _ = remember(ann, "Own {at}", when)
      for (day, _) in walk(when, years) {
        walked.append([
          (day, at, "Own {at}"),
          (day, 10 + 2 * at, "Unfollowed {at}"),
          (day, 11 + 2 * at, "Followed {at}"),
        ])
      }
    }

    // These have their years, so each may have a hundredth day too.
    for at, when in awkward_versions(drawn, years) {
      passing = passed_on(when, [2028, 2027, 2026, 2029][at], passed_in: passed_in)
      saved = Remembrance { ..passing, name: "Passed {at}" }
      _ = ann.send(Server.remembrances.add(saved))
      for (day, _) in walk(when, years) { walked.push((day, 4 + at, saved.name)) }
      if counted_hundredth(saved, years) is some(day) and counted_days(years).has(day) {
        walked.push((day, 4 + at, "{saved.name}, hundredth day"))
      }
    }

    set_clock("2027-03-01T17:00")
    reader = signed_in("ann")
    expected = walked.sorted().map(((day, _, name)) => (day, name))
    known = unbroken_from(counted_days(years), date("2027-03-01"))
    expect dates_and_names(reader.send(Server.agenda.upcoming()).entries)
      == expected.filter(((day, name)) => {
        known.has(day) and day <= date("2028-03-01") and not name.starts_with("Unfollowed")
      })

    for month in Set.of(expected.map(((day, _)) => day.year_month())) {
      expect dates_and_names(reader.send(Server.agenda.calendar(month)).entries)
        == expected.filter(((day, _)) => day.year_month() == month)
    }
  })
}

fn dates_and_names(listed: [Entry]) -> List<(Date, Text)> {
  listed.map(entry => {
    (entry.day.date, entry.name + if entry.kind is :hundredth_day { ", hundredth day" } else { "" })
  })
}

test "the list covers twelve months, and counts years from the first anniversary"
    with scenarios, test_tabs {
  play(() => {
    (_, ann) = (temple_office(), householder("ann"))

    // In 2028 these fall on March 1 and March 2. Grandfather's hundredth day is in between.
    _ = save_unchecked(ann, Remembrance { ..grandfather(), when: yearly(2, 6), year: 2027 })
    _ = remember(ann, "Aunt", yearly(2, 7))
    tab = ann.open_tab("/")
    expect tab.texts(css(".away")) == ["In 12 days", "In 13 days", "In 111 days", "In 366 days"]
    expect tab.texts(css(".occasion"))
      == ["Day of passing", "Day of passing", "Hundredth day", "Day of passing · 1 year on"]
  })
}

test "an open screen moves on at midnight in Tainan" with scenarios, test_tabs {
  play(() => {
    (_, ann) = (temple_office(), householder("ann"))
    for day in [24, 25] { _ = remember(ann, "Day {day}", yearly(1, day)) }
    wait(7h - 1m)  // A scene starts at 17:00 there.
    tab = ann.open_tab("/")
    expect tab.texts(css(".away")) == ["Today", "Tomorrow", "In 354 days", "In 355 days"]
    wait(2m)
    expect tab.texts(css(".away")) == ["Today", "In 353 days", "In 354 days"]

    // By the 25th the moon is a waning crescent, 299° round, and 48 × cos 299° is 23.
    expect tab.attribute(css(".moon.waning ellipse:not(.lit)"), "rx") == "23"
  })
}

test "the list says where the table stops, and guesses nothing past it" with scenarios, test_tabs {
  play(() => {
    (admin, ann) = busy_household()
    admin.send(Server.years.remove(Seen.of(year_2028())))
    tab = ann.open_tab("/")
    expect tab.texts(css(".entries a")) == ["Mazu", "Grandfather", "Mother"]
    expect tab.is_visible(
      "The temple's month table stops on Jan 25, 2028, so nothing later is listed."
    )

    _ = admin.send(Server.years.add(year_2028()))
    admin.send(Server.years.remove(Seen.of(year_2027())))
    tab.reload()
    expect tab.is_visible("No lunar date yet") and tab.count(css(".entries a, .moon")) == 0
  })
}

test "the calendar has each day under its weekday, with what falls on it"
    with scenarios, test_tabs {
  play(() => {
    (admin, ann) = busy_household()
    tab = ann.open_tab("/calendar")
    expect tab.texts(css("[aria-current=date]")) == ["1 1/24"]
    tab.click("Next month")
    expect tab.texts(css("h1")) == ["April 2027"]
    expect tab.texts(css(".grid > div"))[..18] == [
      "Sun", "Mon", "Tue", "Wed", "Thu", "Fri", "Sat",
      "", "", "", "", "1 2/25", "2 2/26", "3 2/27",
      "4 2/28", "5 2/29", "6 2/30", "7 3rd month",
    ]
    expect tab.texts(css(".square:has(.unfollowed)")) == ["21 3/15 Baosheng"]
    expect tab.texts(css(".square:has(.followed)")) == ["29 3/23 Mazu"]
    expect tab.texts(css(".entries a")) == ["Baosheng", "Mazu"]
    tab.click("Next month")
    expect tab.texts(css(".square:has(.own)")) == ["5 3/29 Grandfather"]
    expect admin.open_tab("/calendar?month=2027-05").is_visible("No days are listed.")

    tab.visit("/calendar?month=2027-08")
    expect tab.texts(css(".grid > div"))[7] == "1 6/29"
  })
}

test "the calendar marks a leap month, and leaves days past the table blank"
    with scenarios, test_tabs {
  play(() => {
    admin = temple_office()
    _ = post(admin, "Rite", yearly(5, 29, if_doubled: :both))
    tab = admin.open_tab("/calendar?month=2028-07")
    expect tab.texts(css(".square:has(a)")) == ["21 L5/29 Rite"]
    tab.click("Previous month")
    expect tab.texts(css(".square"))[20..24]
      == ["21 5/29 Rite", "22 5/30", "23 Leap 5th month", "24 L5/2"]

    tab.visit("/calendar?month=2029-02")
    expect tab.texts(css(".square"))[11..13] == ["12 12/29", "13"]
    expect tab.count(css(".unknown")) == 16 and tab.count(css(".alert")) == 1
    for far_off in ["0000-01", "9999-12"] {
      tab.visit("/calendar?month={far_off}")
      expect tab.count(css(".unknown")) == 31
    }
  })
}

test "what's coming up can be saved to a phone's calendar" with scenarios, test_tabs {
  play(() => {
    tab = busy_household().1.open_tab("/")
    tab.click("Save to my calendar")
    file = tab.downloads()[0].text()
    expect file.split_text("BEGIN:VEVENT").list().size == 1 + 4
    expect file.contains(
      "DTSTART;VALUE=DATE:20270505\r\nSUMMARY:Grandfather\r\nDESCRIPTION:3rd month\\, day 29\r\n"
    )
  })
}
