import test_tabs { css }
import server/scenarios { TestClient, wait }
import ../share/lunar {
  LeapMonth, LunarDate, date, year_2026, year_2027, year_2028, year_2031, year_of,
}
import ./account { joined, signed_in }
import ./almanac { DrawnTable, almanac_of }
import ./main { play, play_on_saved_years }
import ./samples { sample_years }
import ./dates
import ./scenes { office_with_samples, temple_office }

test "years can be entered in any order, and are listed in order" with scenarios {
  play(() => {
    admin = signed_in("admin")
    for year in [year_2028(), year_2026(), year_2027()] { _ = admin.send(Server.years.add(year)) }
    expect joined("ann").send(Server.years.list()) == [year_2026(), year_2027(), year_2028()]
  })
}

test "a year that doesn't meet its neighbors is refused, with the reason" with scenarios {
  play(() => {
    admin = signed_in("admin")
    _ = admin.send(Server.years.add(year_2027()))
    for wrong_day in ["2028-01-25", "2028-01-27"] {
      moved = LunarYear { ..year_2028(), first_day: date(wrong_day) }
      expect admin.send(Server.years.add(moved)) fails e
        and e.message.starts_with("To follow 2027, this year has to begin on 2028-01-26.")
    }

    var too_long = year_2026()
    too_long.lengths[1] = 30
    expect admin.send(Server.years.add(too_long)) fails e
      and e.message.starts_with("These months add up to 355 days, but there are 354 before 2027")
    expect admin.send(Server.years.add(year_2027())) fails e
      and e.message == "2027 is already in the table."
    expect admin.send(Server.years.list()) == [year_2027()]
  })
}

test "the table shows when each month begins, and how long it is" with scenarios, test_tabs {
  play(() => {
    tab = joined("ann").open_tab("/years")
    expect tab.is_visible("No years have been entered yet.")
    _ = temple_office()
    wait(3s)
    expect tab.texts(css(".year h2")) == ["2027 · Year of the Goat", "2028 · Year of the Monkey"]
    expect tab.texts(css(".year hgroup p"))
      == ["Feb 6, 2027 – Jan 25, 2028 · 354 days", "Jan 26, 2028 – Feb 12, 2029 · 384 days"]
    expect tab.texts(css(".months b"))[16..19] == ["5th month", "Leap 5th month", "6th month"]
    expect tab.texts(css(".months time"))[16..19] == ["May 24", "Jun 23", "Jul 22"]
    expect tab.texts(css(".months small"))[16..19] == ["30 days", "29 days", "29 days"]
  })
}

test "staff enter the next year, and see its dates as they go" with scenarios, test_tabs {
  play(() => {
    admin = signed_in("admin")
    _ = admin.send(Server.years.add(year_2027()))
    tab = admin.open_tab("/years")
    tab.click("Enter a year")
    expect tab.value("New Year's Day") == "2028-01-26"
    tab.click("This year has a leap month")
    tab.type("Repeated month", "5")
    for month in ["1st", "2nd", "3rd", "5th", "7th", "10th", "11th"] {
      tab.click("{month} month, 30 days")
    }

    expect tab.texts(css(".lengths time"))[4..7] == ["May 24", "Jun 23", "Jul 22"]
    expect tab.is_visible("Jan 26, 2028 – Feb 12, 2029 · 384 days")

    tab.type("New Year's Day", "2028-01-27")
    tab.click("Save")
    expect tab.has_text(css("form"), "this year has to begin on 2028-01-26")
    tab.type("New Year's Day", "2028-01-26")
    tab.click("Save")
    expect tab.address() == "/years"
    expect admin.send(Server.years.list()) == [year_2027(), year_2028()]
  })
}

test "staff correct a year, and delete one" with scenarios, test_tabs {
  play(() => {
    admin = temple_office()
    _ = admin.send(Server.years.add(year_2026()))
    tab = admin.open_tab("/years")
    tab.click("Earlier years")
    tab.click("Edit 2026")
    tab.click("1st month, 29 days")
    tab.click("2nd month, 30 days")
    tab.click("Save")
    tab.click("Earlier years")
    expect tab.texts(css(".months time"))[..3] == ["Feb 17", "Mar 18", "Apr 17"]

    gap = "The table has a gap here, in which no dates are known."
    expect not tab.is_visible(gap)
    tab.click("Delete 2027")
    tab.click("Yes, delete it")
    expect tab.count(css(".year")) == 2 and tab.is_visible(gap)
  })
}

test "staff who got a year's length wrong, and entered the next, are told how to mend both"
    with scenarios, test_tabs {
  play(() => {
    admin = signed_in("admin")
    var too_short = year_2027()
    too_short.lengths[0] = 29
    too_early = LunarYear { ..year_2028(), first_day: date("2028-01-25") }
    for year in [too_short, too_early] { _ = admin.send(Server.years.add(year)) }

    tab = admin.open_tab("/years/2028/edit")
    tab.type("New Year's Day", "2028-01-26")
    tab.click("Save")
    expect tab.has_text(css("form"), "correct 2027 first")
    tab.click("Cancel")
    tab.click("Edit 2027")
    tab.click("1st month, 30 days")
    tab.click("Save")
    expect tab.has_text(css("form"), "delete 2028")

    admin.send(Server.years.remove(Seen.of(too_early)))
    tab.click("Save")
    _ = admin.send(Server.years.add(year_2028()))
    expect admin.send(Server.years.list()) == [year_2027(), year_2028()]
  })
}

test "doing what each refusal says gets staff from any table to any other" (
  mistaken: DrawnTable,
  printed: DrawnTable,
) {
  wanted = printed.without_flaws().entered()
  to_mend = mistaken.entered().filter(year => wanted.any(it => it.number() == year.number()))
  var db = State { almanac: almanac_of(to_mend) }
  for year in wanted {
    save(edit db, year) catch refusal {
      named = wanted.first_where(it => refusal.message.contains("delete {it.number()}"))
      db.almanac.remove(named?.number() else panic("no way forward: {refusal.message}"))
      expect save(edit db, year) succeeds
    }
  }

  expect db.almanac.all_years() == wanted
}

test "a year isn't corrected or deleted from a screen that's out of date" with scenarios {
  play(() => {
    admin = temple_office()
    corrected = LunarYear { ..year_2028(), leap: LeapMonth { number: 6, length: 29 } }
    correction = Server.years.correct(2028, Edit.of(year_2028(), corrected))
    _ = admin.send(correction)
    other = LunarYear { ..year_2028(), lengths: year_2027().lengths }
    expect admin.send(Server.years.correct(2028, Edit.of(year_2028(), other))) fails e
      and e.code == "changed_elsewhere"
    expect admin.send(Server.years.remove(Seen.of(year_2028()))) fails e
      and e.code == "changed_elsewhere"
    expect admin.send(Server.years.correct(2028, Edit.of(corrected, year_2026()))) fails e
      and e.message == "This year has to begin in 2028."
  })
}

test "a member is neither offered nor allowed a change to the table" with scenarios, test_tabs {
  play(() => {
    (_, ann) = (temple_office(), joined("ann"))
    tab = ann.open_tab("/years")
    expect not ["Enter a year", "Edit 2027", "Delete 2027"].any(label => tab.is_visible(label))
    change = Edit.of(year_2028(), LunarYear { ..year_2028(), leap: none })
    expect ann.send(Server.years.add(year_2026())) fails e and e.kind is :forbidden
    expect ann.send(Server.years.correct(2028, change)) fails e and e.kind is :forbidden
    expect ann.send(Server.years.remove(Seen.of(year_2028()))) fails e and e.kind is :forbidden
  })
}

// ## Years that can't be real

fn mid_autumn_2031(client: TestClient) -> Date? {
  lunar = LunarDate { year: 2031, month: 8, is_leap: false, day: 15 }
  if client.send(Server.dates.to_gregorian(lunar)) is :found(day) { day } else { none }
}

test "a year whose leap month was forgotten is neither entered nor saved as a correction"
    with scenarios {
  play(() => {
    (admin, no_leap) = (office_with_samples(), LunarYear { ..year_2031(), leap: none })
    reason = "The next year would begin on 2032-01-13, but a year begins between January 21 and February 20. Check the leap month."
    expect admin.send(Server.years.add(no_leap)) fails e and e.message == reason
    expect mid_autumn_2031(admin) is none

    _ = admin.send(Server.years.add(year_2031()))
    expect admin.send(Server.years.correct(2031, Edit.of(year_2031(), no_leap))) fails e
      and e.message == reason
    expect admin.send(Server.years.list()).last() == year_2031()
    expect mid_autumn_2031(admin) == date("2031-10-01")
  })
}

test "a year of the wrong length is refused with its count and the range" with scenarios {
  play(() => {
    admin = office_with_samples()
    expect admin.send(Server.years.add(year_of("2031-01-23", 348))) fails e
      and e.message
        == "These months add up to 348 days, but a year with no leap month has 353 to 355."
    expect admin.send(Server.years.add(year_of("2031-01-23", 390))) fails e
      and e.message
        == "These months add up to 390 days, but a year with a leap month has 383 to 385."
  })
}

test "the next year may begin on January 21 or February 20, and not a day beyond" with scenarios {
  play(() => {
    admin = office_with_samples()
    expect admin.send(Server.years.add(year_of("2033-01-31", 354))) fails e
      and e.message.starts_with("The next year would begin on 2034-01-20,")
    expect admin.send(Server.years.add(year_of("2033-01-31", 355))) == 2033
    expect admin.send(Server.years.add(year_of("2035-02-01", 385))) fails e
      and e.message.starts_with("The next year would begin on 2036-02-21,")
    expect admin.send(Server.years.add(year_of("2035-02-01", 384))) == 2035
  })
}

test "a year's own flaw is given ahead of its not meeting a neighbor" with scenarios {
  play(() => {
    admin = office_with_samples()
    expect admin.send(Server.years.add(year_of("2031-01-25", 348))) fails e
      and e.message.contains("353 to 355")
    no_leap = LunarYear { ..year_2028(), leap: none }
    expect admin.send(Server.years.correct(2028, Edit.of(year_2028(), no_leap))) fails e
      and e.message.starts_with("The next year would begin on 2029-01-15,")
  })
}

test "the untouched form is refused, and a refusal keeps what was typed" with scenarios, test_tabs {
  play(() => {
    tab = office_with_samples().open_tab("/years/new")
    tab.click("Save")
    expect tab.has_text(css("form"), "348 days, but a year with no leap month has 353 to 355.")

    for month in ["2nd", "3rd", "4th", "6th", "7th", "9th", "11th"] {
      tab.click("{month} month, 30 days")
    }

    tab.click("Save")
    expect tab.has_text(css("form"), "The next year would begin on 2032-01-13")
    tab.click("This year has a leap month")
    tab.type("Repeated month", "3")
    tab.click("Save")
    expect signed_in("admin").send(Server.years.list()).last() == year_2031()
  })
}

test "a flawed year that's already saved gives the same dates, and is marked until it's corrected"
    with scenarios, test_tabs {
  play_on_saved_years(sample_years() + [year_of("2031-01-23", 348)], () => {
    (admin, marks) = (signed_in("admin"), css(".year .alert"))
    expect mid_autumn_2031(admin) == date("2031-08-28")
    expect joined("ann").open_tab("/years").texts(marks) == [
      "This year needs correction. These months add up to 348 days, but a year with no leap month has 353 to 355.",
    ]

    tab = admin.open_tab("/years")
    expect tab.texts(css(".year:has(.alert) h2")) == ["2031 · Year of the Pig"]
    tab.click("Edit 2031")
    for month in ["2nd", "3rd", "4th", "6th", "7th", "9th", "11th"] {
      tab.click("{month} month, 30 days")
    }

    tab.click("This year has a leap month")
    tab.type("Repeated month", "3")
    tab.click("Leap 3rd month, 29 days")
    tab.click("Save")
    expect tab.address() == "/years" and tab.count(marks) == 0
    expect mid_autumn_2031(admin) == date("2031-10-01")
  })
}

test "each mark gives its reason in both languages, even in a past year, which can be deleted"
    with scenarios, test_tabs {
  play_on_saved_years([year_of("2020-01-25", 390), year_of("2031-01-23", 355)], () => {
    (admin, marks) = (signed_in("admin"), css(".year .alert"))
    _ = admin.send(Server.years.add(year_2027()))
    tab = admin.open_tab("/years")
    expect tab.texts(marks) == [
      "This year needs correction. These months add up to 390 days, but a year with a leap month has 383 to 385.",
      "This year needs correction. The next year would begin on Jan 13, 2032, but a year begins between January 21 and February 20. Check the leap month.",
    ]

    tab.click("Delete 2020")
    tab.click("Yes, delete it")
    tab.visit("/years?lang=zh-TW")
    expect tab.texts(marks) == [
      "這一年需要更正。 下一年會從2032年1月13日開始，但正月初一應在 1 月 21 日至 2 月 20 日之間。請檢查閏月。",
    ]
    tab.click("編輯2031")
    tab.click("正月, 29 天")
    tab.click("儲存")
    expect tab.has_text(css("form"), "下一年會從 2032-01-12 開始")
  })
}
