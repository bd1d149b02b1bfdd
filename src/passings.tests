import calls { Edit, Seen }
import test_tabs { BrowserTab, css }
import server/scenarios { checkpoint }
import ../share/lunar { LeapMonth, LunarYear, year_2026, year_2028 }
import ./account { signed_in }
import ./hundredth_day { fact, hundredths_coming_up, mourning, passed_on }
import ./main { play }
import ./remembrances { save_unchecked }
import ./scenes { ann_with_samples, fill_in_gregorian }
import ./yearly { yearly }
import ./years

// ## A passing that's still to come

fn enter_passing(tab: BrowserTab, month: Str, day: Str, year: Str) {
  tab.type("Who is remembered", "Grandfather Wu")
  tab.type("Lunar month", month)
  tab.type("Lunar day", day)
  tab.type("Lunar year, if known", year)
}

test "a passing that's given the Gregorian year in January is refused, with both years"
    with scenarios, test_tabs {
  play(() => {
    ann = ann_with_samples()
    (tab, since) = (ann.open_tab("/ancestors/new"), checkpoint())
    refusal = "That passing would be on 2027-12-22, which is still to come. Today is in the lunar year 2026."
    enter_passing(tab, "11", "25", "2027")
    tab.click("Save")
    expect tab.is_visible(refusal) and ann.send(Server.remembrances.list())?.size == 0

    tab.type("Lunar year, if known", "2026")
    tab.click("Save")
    expect fact(tab, "Hundredth day") == "Apr 11, 2027 · 3rd month, day 5"

    tab.click("Edit")
    tab.type("Lunar year, if known", "2027")
    tab.click("Save")
    expect tab.is_visible(refusal)
    expect hundredths_coming_up(ann) == ["2027-04-11 3/5"]
    expect not since.was_logged("2027-12-22")

    tab.visit("{tab.address()}?lang=zh-TW")
    tab.click("儲存")
    expect tab.is_visible("這個忌日會是 2027-12-22，還沒有到。今天是農曆 2026 年。")
  })
}

test "today's passing is saved from midnight in Tainan, and tomorrow's is refused" with scenarios {
  time_of_day = each("00:00", "12:00", "23:59")
  play(() => {
    (ann, _) = mourning(passed_on(yearly(12, 1), 2026), "2027-01-08T{time_of_day}")
    expect ann.send(Server.remembrances.add(passed_on(yearly(12, 2), 2026))) fails e
      and e.message.contains("2027-01-09")
    expect hundredths_coming_up(ann) == ["2027-04-17 3/11"]
  })
}

test "on the year's last day, a passing on its missing 30th is judged by where it's kept"
    with scenarios {
  play(() => {
    ann = ann_with_samples("2027-02-05T12:00")
    expect ann.send(Server.remembrances.add(passed_on(yearly(12, 30, :day_after), 2026))) fails e
      and e.message
        == "That passing would be on 2027-02-06, which is still to come. Today is in the lunar year 2026."
    skipped = ann.send(Server.remembrances.add(passed_on(yearly(12, 30, :skip), 2026)))
    expect ann.send(Server.remembrances.one(skipped)).hundredth is none
    _ = ann.send(Server.remembrances.add(passed_on(yearly(12, 30, :day_before), 2026)))
    expect hundredths_coming_up(ann) == ["2027-05-15 4/10"]
  })
}

test "only a passing that the table has a date for is checked" with scenarios {
  play(() => {
    (ann, when) = (ann_with_samples(), yearly(11, 25))
    for saved in [
      Remembrance { ..passed_on(when, 2027), occasion: :birthday },
      Remembrance { ..passed_on(when, 2027), occasion: :other },
      passed_on(when, none),
      passed_on(when, 1987),
      passed_on(when, 2040),
      passed_on(yearly(3, 30, :skip), 2027),
    ] {
      expect ann.send(Server.remembrances.add(saved)) succeeds
    }
  })
}

test "if the table doesn't have today, a refusal doesn't guess its lunar year" with scenarios {
  play(() => {
    ann = ann_with_samples()
    signed_in("admin").send(Server.years.remove(Seen.of(year_2026())))
    expect ann.send(Server.remembrances.add(passed_on(yearly(11, 25), 2027))) fails e
      and e.message == "That passing would be on 2027-12-22, which is still to come."
  })
}

test "one that's already saved stays, and can be corrected or deleted" with scenarios {
  play(() => {
    (ann, early) = (ann_with_samples(), passed_on(yearly(11, 25), 2027))
    (first, second) = (save_unchecked(ann, early), save_unchecked(ann, early))
    noting = Edit.of(early, Remembrance { ..early, note: "Pears" })
    expect ann.send(Server.remembrances.update(first, noting)) fails e and e.kind is :invalid
    expect ann.send(Server.remembrances.one(first)).remembrance == early

    corrected = passed_on(yearly(11, 25), 2026)
    _ = ann.send(Server.remembrances.update(first, Edit.of(early, corrected)))
    ann.send(Server.remembrances.remove(second, Seen.of(early)))
    expect ann.send(Server.remembrances.list())?.map(it => it.remembrance) == [corrected]
  })
}

// ## A passing in a repeated month

test "a passing that's filled in keeps its hundredth day, whichever month its anniversaries are in"
    with scenarios, test_tabs {
  set_time_limit(2m)
  (passing, expected) = each(
    ("2028-07-02", "Oct 9, 2028 · 8th month, day 21"),
    ("2028-06-02", "Sep 9, 2028 · 7th month, day 21"),
  )
  play(() => {
    tab = ann_with_samples("2028-07-10T12:00").open_tab("/ancestors/new")
    tab.type("Who is remembered", "Grandfather Wu")
    fill_in_gregorian(tab, passing)
    for choice in ["the ordinary month", "the leap month", "both"] {
      tab.click("Keep it in {choice}")
      tab.click("Save")
      expect fact(tab, "Hundredth day") == expected
      tab.click("Edit")
    }
  })
}

const question = "That year repeats this month. Which was the passing in?"
const unanswered = "Say whether the passing was in the ordinary month or the leap month."

test "the form asks which month only of a passing in a repeated one, and needs an answer"
    with scenarios, test_tabs {
  play(() => {
    ann = ann_with_samples("2028-07-10T12:00")
    tab = ann.open_tab("/ancestors/new")
    for (month, year, occasion) in [
      ("6", "2028", "passing"),
      ("5", "2027", "passing"),
      ("5", "", "passing"),
      ("5", "2028", "birthday"),
    ] {
      enter_passing(tab, month, "10", year)
      tab.type("Occasion", occasion)
      expect not tab.is_visible(question)
    }

    tab.type("Occasion", "passing")
    tab.click("Save")
    expect tab.is_visible(question) and tab.is_visible(unanswered)
    expect ann.send(Server.remembrances.list())?.size == 0

    tab.click("It was in the leap month")
    tab.reload()
    tab.click("Save")
    expect fact(tab, "Hundredth day") == "Oct 9, 2028 · 8th month, day 21"
    expect fact(tab, "If the month is repeated") == "Keep it in the ordinary month"
  })
}

test "an answer isn't carried over to another month or year" with scenarios, test_tabs {
  (filled_in, label, text) =
    each(("2028-05-04", "Lunar month", "5"), ("2027-06-14", "Lunar year, if known", "2028"))
  play(() => {
    tab = ann_with_samples("2028-07-10T12:00").open_tab("/ancestors/new")
    tab.type("Who is remembered", "Grandfather Wu")
    fill_in_gregorian(tab, filled_in)
    tab.click("Save")
    tab.click("Edit")
    tab.type(label, text)
    tab.reload()
    tab.click("Save")
    expect tab.is_visible(unanswered)
  })
}

test "whether a passing is still to come goes by its answer" with scenarios {
  play(() => {
    ann = ann_with_samples("2028-06-25T12:00")
    in_leap = passed_on(yearly(5, 10, if_doubled: :ordinary), 2028, passed_in: :leap)
    expect ann.send(Server.remembrances.add(in_leap)) fails e and e.message.contains("2028-07-02")
    in_ordinary = passed_on(yearly(5, 10, if_doubled: :leap), 2028, passed_in: :ordinary)
    _ = ann.send(Server.remembrances.add(in_ordinary))
    expect hundredths_coming_up(ann) == ["2028-09-09 7/21"]
  })
}

test "an answer is ignored while the table repeats another month, and counts again afterward"
    with scenarios {
  play(() => {
    (ann, _) = mourning(passed_on(yearly(5, 10), 2028, passed_in: :leap), "2028-07-10T12:00")
    (admin, corrected) =
      (signed_in("admin"), LunarYear { ..year_2028(), leap: LeapMonth { number: 6, length: 29 } })
    _ = admin.send(Server.years.correct(2028, Edit.of(year_2028(), corrected)))
    expect hundredths_coming_up(ann) == ["2028-09-09 7/21"]
    _ = admin.send(Server.years.correct(2028, Edit.of(corrected, year_2028())))
    expect hundredths_coming_up(ann) == ["2028-10-09 8/21"]
  })
}

test "a day that has no answer counts by its choice until it's given one, which moves no anniversary"
    with scenarios, test_tabs {
  play(() => {
    ann = ann_with_samples()
    in_leap = save_unchecked(ann, passed_on(yearly(6, 10, if_doubled: :leap), 2025))
    in_ordinary = save_unchecked(ann, passed_on(yearly(6, 10), 2025))
    tab = ann.open_tab("/ancestors/{in_leap}")
    expect fact(tab, "Hundredth day") == "Nov 10, 2025 · 9th month, day 21"
    tab.visit("/ancestors/{in_ordinary}")
    expect fact(tab, "Hundredth day") == "Oct 11, 2025 · 8th month, day 20"
    year_by_year = tab.texts(css("tbody tr"))

    tab.click("Edit")
    tab.click("Save")
    expect tab.is_visible(unanswered)
    tab.click("It was in the leap month")
    tab.click("Save")
    expect fact(tab, "Hundredth day") == "Nov 10, 2025 · 9th month, day 21"
    expect tab.texts(css("tbody tr")) == year_by_year and year_by_year.size == 5
  })
}
