// What a reminder says, from one morning to the next.
import calls { Edit, Seen }
import test_tabs { open_tab }
import server/scenarios { Checkpoint, checkpoint, kill, start }
import ../share/lunar { date, year_2026, year_2027, year_2031 }
import ../share/reminder_choices { Choices }
import ./account { sign_in_by_form, signed_in }
import ./hundredth_day { grandfather_wu, passed_on }
import ./main { play }
import ./notices { Notice }
import ./observances { Observance }
import ./remembrances { Remembrance, grandmother_lin, remember }
import ./reminder_scenes {
  anns_six_mails, bos_choices, change_lin, correct_2026, eve, follow, lin, reminder_calls,
  reminders_to, sending_off, the_lins, times_of,
}
import ./reminders { named_week, set_choices }
import ./scenes { ann_with_samples, wait_until }
import ./yearly { yearly }
import ./years

test "a member is mailed a week ahead and on the day, and a restart repeats nothing"
    with scenarios {
  is_killed = each(true, false)
  play(() => {
    (_, since) = the_lins()
    wait_until("2027-01-10T08:00")
    if is_killed { kill() }
    start([])
    wait_until("2027-02-07T00:00")
    expect reminders_to("ann", since) == anns_six_mails()
    expect since.outgoing_calls("MAIL").size == 6
    expect since.places_reached("Pears").is_empty()
    expect since.places_reached("Grandmother Lin") == [:mail("ann@example.com")]
  })
}

test "each member has their own days ahead, language and names" with scenarios {
  play(() => {
    (_, since) = the_lins()
    set_choices(signed_in("bo"), bos_choices)
    wait_until("2027-02-07T00:00")
    expect reminders_to("bo", since)[..3] == [
      ["01-14 07:00", "一個祭日|2027年1月17日 · 十二月初十 · 3 天後"],
      ["01-17 07:00", "一個祭日|2027年1月17日 · 十二月初十 · 今天"],
      [
        "01-28 07:00",
        "Sending Off the Gods|2027年1月31日 · 十二月廿四 · 3 天後|公告：Bring paper horses",
      ],
    ]

    expect reminder_calls("bo", since).all(call => call.header("subject") == "宮廟行事曆的提醒")
    expect reminder_calls("ann", since)
      .all(call => call.header("subject") == "A reminder from Temple Days")
    expect reminders_to("ann", since) == anns_six_mails()
  })
}

test "changes wait for the next morning, and renaming or choosing again repeats nothing"
    with scenarios {
  play(() => {
    (id, since) = the_lins()
    wait_until("2027-01-10T12:00")
    _ = remember(signed_in("bo"), "Uncle Wu", yearly(12, 5))
    wait_until("2027-01-11T12:00")
    set_choices(signed_in("ann"), Choices { ..named_week, is_on: false })
    set_choices(signed_in("ann"), Choices { ..named_week, days_ahead: 30 })
    change_lin(id, Remembrance { ..grandmother_lin(), name: "A-ma" })
    wait_until("2027-01-14T00:00")
    expect reminders_to("ann", since) == [
      ["01-10 07:00", lin("In 7 days")],
      ["01-11 07:00", "Uncle Wu|January 12, 2027 · 12th month, day 5 · Tomorrow|Day of passing"],
      [
        "01-12 07:00",
        "Uncle Wu|January 12, 2027 · 12th month, day 5 · Today|Day of passing",
        sending_off("In 19 days"),
        eve("In 24 days"),
      ],
    ]
  })
}

test "a date that a correction moves is taken back, and the new one is kept" with scenarios {
  play(() => {
    (_, since) = the_lins()
    wait_until("2027-01-11T12:00")
    correct_2026()
    wait_until("2027-01-23T00:00")
    entry = "Grandmother Lin|January 16, 2027 · 12th month, day 10"
    expect reminders_to("ann", since)[1..] == [
      [
        "01-12 07:00",
        "Grandmother Lin is no longer on January 17, 2027. It's next on January 16, 2027 (12th month, day 10).",
        "{entry} · In 4 days|Day of passing · 12 years on",
      ],
      ["01-16 07:00", "{entry} · Today|Day of passing · 12 years on"],
    ]
  })
}

test "an observance that staff move is taken back by its name, even with names off" with scenarios {
  play(() => {
    set_choices(ann_with_samples(), Choices { ..named_week, has_names: false })
    (id, since) = (follow("ann", "Sending Off the Gods"), checkpoint())
    wait_until("2027-01-24T12:00")
    admin = signed_in("admin")
    saved = admin.send(Server.observances.one(id)).observance
    moving = Edit.of(saved, Observance { ..saved, when: yearly(12, 23) })
    _ = admin.send(Server.observances.update(id, moving))
    wait_until("2027-02-02T00:00")
    entry = "Sending Off the Gods|January 30, 2027 · 12th month, day 23"
    expect reminders_to("ann", since) == [
      ["01-24 07:00", "Sending Off the Gods|January 31, 2027 · 12th month, day 24 · In 7 days"],
      [
        "01-25 07:00",
        "Sending Off the Gods is no longer on January 31, 2027. It's next on January 30, 2027 (12th month, day 23).",
        "{entry} · In 5 days",
      ],
      ["01-30 07:00", "{entry} · Today"],
    ]
  })
}

test "nothing is said of a day that's been deleted, or is no longer followed" with scenarios {
  play(() => {
    (id, since) = the_lins()
    wait_until("2027-01-11T12:00")
    signed_in("bo").send(Server.remembrances.remove(id, Seen.of(grandmother_lin())))
    wait_until("2027-01-24T12:00")
    _ = follow("bo", "Sending Off the Gods", is_followed: false)
    correct_2026()
    wait_until("2027-02-01T00:00")
    expect times_of("ann", since) == ["01-10 07:00", "01-24 07:00", "01-29 07:00"]
  })
}

test "if a year is deleted its dates are taken back, and they're announced again once it's back"
    with scenarios {
  play(() => {
    (_, since) = the_lins()
    wait_until("2027-01-11T12:00")
    signed_in("admin").send(Server.years.remove(Seen.of(year_2026())))
    wait_until("2027-01-14T12:00")
    _ = signed_in("admin").send(Server.years.add(year_2026()))
    wait_until("2027-01-17T00:00")
    expect reminders_to("ann", since)[1..] == [
      [
        "01-12 07:00",
        unconfirmed("Grandmother Lin", was: "January 17, 2027"),
        "The temple's month table doesn't have today, so nothing is listed until it does.",
      ],
      ["01-15 07:00", lin("In 2 days")],
    ]
  })
}

test "a day that's kept in both months is mailed for each, unless it's skipped" with scenarios {
  set_time_limit(2m)
  is_skipped = each(false, true)
  play(() => {
    set_choices(ann_with_samples("2028-06-10T12:00"), named_week)
    when = yearly(5, 30, if is_skipped { :skip } else { :day_after }, :both)
    (_, since) = (remember(signed_in("ann"), "Aunt", when), checkpoint())
    wait_until("2028-08-01T00:00")
    (june, july) =
      ("Aunt|June 22, 2028 · 5th month, day 30", "Aunt|July 22, 2028 · 6th month, day 1")
    why = "Moved to the 1st, as its month has no 30th"
    expected: List<List<Text>> = [
      ["06-15 07:00", "{june} · In 7 days|Day of passing"],
      ["06-22 07:00", "{june} · Today|Day of passing"],
      ["07-15 07:00", "{july} · In 7 days|Day of passing|{why}"],
      ["07-22 07:00", "{july} · Today|Day of passing|{why}"],
    ]

    expect reminders_to("ann", since) == expected[..if is_skipped { 2 } else { 4 }]
  })
}

test "a notice's title is given through its last day, and not after" with scenarios {
  play(() => {
    (_, since) = the_lins()
    for last_day in ["2027-01-28", "2027-01-29"] {
      signed_in("admin").send(Server.notices.add(Notice {
        title: "Until {last_day}",
        body: "",
        observance_id: follow("ann", "New Year's Eve"),
        last_day: date(last_day),
      }))
    }

    wait_until("2027-01-30T00:00")
    expect reminders_to("ann", since)[3]
      == ["01-29 07:00", eve("In 7 days") + "|Notice: Until 2027-01-29"]
  })
}

test "the link in a reminder leads to where it's turned off, by way of signing in"
    with scenarios, test_tabs {
  play(() => {
    (_, since) = the_lins()
    wait_until("2027-01-10T08:00")
    link = copy reminder_calls("ann", since)[0].body.trim().lines().last() else ""
    tab = open_tab(link.replace("https://app.example", ""))
    sign_in_by_form(tab, "ann", "a-password")
    tab.click("Send me reminders")
    tab.click("Save my choices")
    tab.close()
    wait_until("2027-01-18T00:00")
    expect times_of("ann", since) == ["01-10 07:00"]
  })
}

test "all 300 of a household's days fit in one mail, each taken back and announced anew"
    with scenarios {
  set_time_limit(2m)
  play(() => {
    set_choices(ann_with_samples(), named_week)
    (ann, since) = (signed_in("ann"), checkpoint())
    set_choices(ann, Choices { ..named_week, days_ahead: 30 })
    for number in 0..300 {
      _ = remember(ann, "𠮷".repeat(80), yearly(12, 5 + number % 25))
    }

    wait_until("2027-01-09T12:00")
    correct_2026()
    wait_until("2027-01-10T12:00")
    expect reminders_to("ann", since).map(mail => mail.size - 1) == [300, 600]
  })
}

test "no name that a member gives a day keeps a reminder from arriving" with scenarios {
  play(() => {
    (_, since) = the_lins()
    for name in ["林阿嬤", "a\rb\n.\nc", "a\u{0}b", "\u{202e}<b>", "𠮷".repeat(80)] {
      _ = remember(signed_in("bo"), name, yearly(12, 5))
    }

    wait_until("2027-01-09T08:00")
    expect reminders_to("ann", since) is [mail] and mail.size == 1 + 5
  })
}

// ## A hundredth day

// Ann's household at noon on January 8. Returns Grandfather Wu's id, and that moment.
fn the_wus() -> (Text, Checkpoint) {
  set_choices(ann_with_samples(), named_week)
  (signed_in("ann").send(Server.remembrances.add(grandfather_wu())), checkpoint())
}

fn wu(days_left: Str, on: Str = "March 2, 2027 · 1st month, day 25") -> Text {
  "Grandfather Wu|{on} · {days_left}|Hundredth day"
}

test "a hundredth day is mailed a week ahead and on the day, and a restart repeats nothing"
    with scenarios {
  set_time_limit(2m)
  play(() => {
    (_, since) = the_wus()
    wait_until("2027-02-23T08:00")
    kill()
    start([])
    wait_until("2027-04-01T00:00")
    expect reminders_to("ann", since)
      == [["02-23 07:00", wu("In 7 days")], ["03-02 07:00", wu("Today")]]
  })
}

test "a hundredth day in a leap month is mailed in Chinese" with scenarios {
  play(() => {
    (ann, since) = (ann_with_samples("2028-06-20T12:00"), checkpoint())
    set_choices(ann, Choices { ..named_week, language: :chinese })
    _ = ann.send(Server.remembrances.add(passed_on(yearly(2, 29), 2028)))
    wait_until("2028-07-03T00:00")
    expect reminders_to("ann", since) == [
      ["06-24 07:00", "Grandfather Wu|2028年7月1日 · 閏五月初九 · 7 天後|百日"],
      ["07-01 07:00", "Grandfather Wu|2028年7月1日 · 閏五月初九 · 今天|百日"],
    ]
  })
}

// Gives 2026's 9th month 29 days, and its 12th 30, so that the passing is a day earlier.
fn correct_the_passing() {
  var corrected = year_2026()
  corrected.lengths[8] = 29
  corrected.lengths[11] = 30
  _ = signed_in("admin").send(Server.years.correct(2026, Edit.of(year_2026(), corrected)))
}

test "a hundredth day that a correction moves is taken back, and the new one is kept"
    with scenarios {
  set_time_limit(2m)
  play(() => {
    (_, since) = the_wus()
    wait_until("2027-02-24T12:00")
    correct_the_passing()
    wait_until("2027-03-04T00:00")
    march_1 = "March 1, 2027 · 1st month, day 24"
    expect reminders_to("ann", since)[1..] == [
      [
        "02-25 07:00",
        "Grandfather Wu's hundredth day is no longer on March 2, 2027. It's on March 1, 2027 (1st month, day 24).",
        wu("In 4 days", on: march_1),
      ],
      ["03-01 07:00", wu("Today", on: march_1)],
    ]
  })
}

test "a hundredth day that goes is taken back with no other date, unless its day was deleted"
    with scenarios {
  set_time_limit(2m)
  is_deleted = each(false, true)
  play(() => {
    (id, since) = the_wus()
    wait_until("2027-02-24T12:00")
    if is_deleted {
      signed_in("ann").send(Server.remembrances.remove(id, Seen.of(grandfather_wu())))
    } else {
      clearing = Edit.of(grandfather_wu(), passed_on(yearly(10, 15), none))
      _ = signed_in("ann").send(Server.remembrances.update(id, clearing))
    }

    wait_until("2027-03-04T00:00")
    expected: List<List<Text>> = [
      ["02-23 07:00", wu("In 7 days")],
      ["02-25 07:00", unconfirmed("Grandfather Wu's hundredth day")],
    ]

    expect reminders_to("ann", since) == expected[..if is_deleted { 1 } else { 2 }]
  })
}

test "without names, no mail says whose day it is, or that it's a hundredth day" with scenarios {
  set_time_limit(2m)
  play(() => {
    (_, since) = the_wus()
    set_choices(signed_in("ann"), Choices { ..named_week, has_names: false })
    wait_until("2027-02-24T12:00")
    correct_the_passing()
    wait_until("2027-02-26T00:00")
    expect reminders_to("ann", since) == [
      ["02-23 07:00", "A remembrance day|March 2, 2027 · 1st month, day 25 · In 7 days"],
      [
        "02-25 07:00",
        "A remembrance day is no longer on March 2, 2027. It's next on March 1, 2027 (1st month, day 24).",
        "A remembrance day|March 1, 2027 · 1st month, day 24 · In 4 days",
      ],
    ]
  })
}

// ## A date that's taken back with no new one

fn unconfirmed(name: Str, was: Str = "March 2, 2027") -> Text {
  "{name} was given as {was}, which can no longer be confirmed. "
    + "The day or the month table has changed, so please check it."
}

test "if the year of a passing is deleted, its hundredth day is unconfirmed until that's back"
    with scenarios {
  set_time_limit(2m)
  play(() => {
    (_, since) = the_wus()
    wait_until("2027-02-24T12:00")
    signed_in("admin").send(Server.years.remove(Seen.of(year_2026())))
    wait_until("2027-02-26T12:00")
    _ = signed_in("admin").send(Server.years.add(year_2026()))
    wait_until("2027-03-04T00:00")
    expect reminders_to("ann", since) == [
      ["02-23 07:00", wu("In 7 days")],
      ["02-25 07:00", unconfirmed("Grandfather Wu's hundredth day")],
      ["02-27 07:00", wu("In 3 days")],
      ["03-02 07:00", wu("Today")],
    ]
  })
}

test "without names, a hundredth day and a yearly one are unconfirmed in the same words"
    with scenarios {
  set_time_limit(2m)
  is_hundredth = each(true, false)
  play(() => {
    set_choices(ann_with_samples("2027-02-22T12:00"), named_week)
    (ann, since) = (signed_in("ann"), checkpoint())
    set_choices(ann, Choices { ..named_week, has_names: false })
    saved = if is_hundredth { grandfather_wu() } else { passed_on(yearly(1, 25), none) }
    id = ann.send(Server.remembrances.add(saved))
    wait_until("2027-02-24T12:00")
    if is_hundredth {
      clearing = Edit.of(saved, Remembrance { ..saved, year: none })
      _ = signed_in("ann").send(Server.remembrances.update(id, clearing))
    } else {
      signed_in("admin").send(Server.years.remove(Seen.of(year_2027())))
    }

    wait_until("2027-02-26T00:00")
    expect reminders_to("ann", since)[1][..2] == ["02-25 07:00", unconfirmed("A remembrance day")]
  })
}

// ## Where the table stops

const table_stops =
  "The temple's month table stops on January 22, 2031, so nothing later is listed."

test "a member is told once where the table stops, and is given no date until it goes on"
    with scenarios {
  play(() => {
    set_choices(ann_with_samples("2031-01-12T12:00"), named_week)
    (_, since) = (follow("ann", "New Year's First Incense"), checkpoint())
    wait_until("2031-01-20T12:00")
    _ = signed_in("admin").send(Server.years.add(year_2031()))
    wait_until("2031-01-25T00:00")
    entry = "New Year's First Incense|January 23, 2031 · 1st month, day 1"
    expect reminders_to("ann", since) == [
      ["01-16 07:00", table_stops],
      ["01-21 07:00", "{entry} · In 2 days"],
      ["01-23 07:00", "{entry} · Today"],
    ]
  })
}

test "that's said again only after a morning on which the table reached far enough" with scenarios {
  (deleted_at, is_off_meanwhile) = (each("17T15:00", "18T15:00"), each(false, true))
  play(() => {
    set_choices(ann_with_samples("2031-01-15T12:00"), named_week)
    since = checkpoint()
    wait_until("2031-01-17T12:00")
    set_choices(signed_in("ann"), Choices { ..named_week, is_on: not is_off_meanwhile })
    _ = signed_in("admin").send(Server.years.add(year_2031()))
    wait_until("2031-01-{deleted_at}")
    signed_in("admin").send(Server.years.remove(Seen.of(year_2031())))
    set_choices(signed_in("ann"), named_week)
    wait_until("2031-01-25T00:00")
    expected: List<List<Text>> = [["01-16 07:00", table_stops], ["01-19 07:00", table_stops]]
    expect reminders_to("ann", since) == expected[..if deleted_at == "17T15:00" { 1 } else { 2 }]
  })
}
