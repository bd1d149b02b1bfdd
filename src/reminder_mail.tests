import calls { Edit, Seen }
import test_tabs { open_tab }
import server/scenarios
import server/scenarios {
  Checkpoint, OutgoingCall, PeerResponse, checkpoint, close, listen_at, write_bytes, kill,
  move_clock, send_sigterm, set_disk_fault, set_peer, start, stored_rows, wait,
}
import ../share/lunar { LeapMonth, LunarYear, date, year_2026, year_2027, year_2031 }
import ./account { sign_in_by_form, signed_in }
import ./following
import ./households { householder, leave_household, member_id, remove }
import ./hundredth_day { grandfather_wu, passed_on }
import ./invitations { rejoin, relative_of }
import ./main { play }
import ./observances { post }
import ./people
import ./remembrances { Remembrance, grandmother_lin, remember }
import ./reminders { named_week, set_choices }
import ./scenes {
  ann_with_samples, gap_in_ids, moment_at, office_with_samples, set_clock, wait_until,
}
import ./yearly { yearly }
import ./years

fn follow(name: Str, observance: Str, is_followed: Bool = true) -> Text {
  member = signed_in(name)
  id = member.send(Server.observances.list())
      .first_where(it => it.observance.name == observance)?.id
    else panic("not a sample")
  member.send(Server.following.set(id, is_followed))
  id
}

// Ann and Bo's household at noon on January 8. Returns Grandmother Lin's id, and that moment.
fn the_lins() -> (Text, Checkpoint) {
  set_choices(ann_with_samples(), named_week)
  id = relative_of(signed_in("ann"), "bo").send(Server.remembrances.add(grandmother_lin()))
  _ = follow("ann", "New Year's Eve")
  signed_in("admin").send(Server.notices.add(Notice {
    title: "Bring paper horses",
    body: "",
    observance_id: follow("ann", "Sending Off the Gods"),
    last_day: date("2027-01-31"),
  }))

  (id, checkpoint())
}

fn reminder_calls(name: Str, since: Checkpoint) -> List<OutgoingCall> {
  since.outgoing_calls("MAIL {name}@example.com").filter(call => call.contains("#reminders"))
}

// Gives each mail as its time in Tainan, and then its paragraphs up to the link.
fn reminders_to(name: Str, since: Checkpoint) -> List<List<Text>> {
  reminder_calls(name, since).map(call => {
    at = moment_at(since.at + call.at - since.since) + 8h
    paragraphs = call.body.trim().lines().join("|").split_text("||").map(it => Text(it))
    expect paragraphs.last() == "https://app.example/household#reminders"
    [Text("{at}"[5..16].replace("T", " "))] + paragraphs[..paragraphs.size - 2]
  })
}

fn times_of(name: Str, since: Checkpoint) -> List<Text> {
  reminders_to(name, since).map(it => it[0])
}

fn lin(days_left: Str) -> Text {
  "Grandmother Lin|January 17, 2027 · 12th month, day 10 · {days_left}|Day of passing · 12 years on"
}

fn sending_off(days_left: Str) -> Text {
  "Sending Off the Gods|January 31, 2027 · 12th month, day 24 · {days_left}|Notice: Bring paper horses"
}

fn eve(days_left: Str) -> Text {
  "New Year's Eve|February 5, 2027 · 12th month, day 29 · {days_left}|"
    + "Kept on the 29th, as the month has no 30th"
}

fn anns_six_mails() -> List<List<Text>> {
  [
    ["01-10 07:00", lin("In 7 days")],
    ["01-17 07:00", lin("Today")],
    ["01-24 07:00", sending_off("In 7 days")],
    ["01-29 07:00", eve("In 7 days")],
    ["01-31 07:00", sending_off("Today")],
    ["02-05 07:00", eve("Today")],
  ]
}

test "a member is mailed a week ahead and on the day, and a restart repeats nothing"
    with scenarios {
  is_killed = each(true, false)
  play(() => {
    (_, since) = the_lins()
    wait_until("2027-01-10T08:00")
    if is_killed { kill() }
    start([])
    wait_until("2027-02-07T00:00")
    expect reminders_to("ann", since) == anns_six_mails()
    expect since.outgoing_calls("MAIL").size == 6
    expect since.places_reached("Pears").is_empty()
    expect since.places_reached("Grandmother Lin") == [:mail("ann@example.com")]
  })
}

const bos_choices = Choices { is_on: true, days_ahead: 3, language: :chinese, has_names: false }

test "each member has their own days ahead, language and names" with scenarios {
  play(() => {
    (_, since) = the_lins()
    set_choices(signed_in("bo"), bos_choices)
    wait_until("2027-02-07T00:00")
    expect reminders_to("bo", since)[..3] == [
      ["01-14 07:00", "一個祭日|2027年1月17日 · 十二月初十 · 3 天後"],
      ["01-17 07:00", "一個祭日|2027年1月17日 · 十二月初十 · 今天"],
      [
        "01-28 07:00",
        "Sending Off the Gods|2027年1月31日 · 十二月廿四 · 3 天後|公告：Bring paper horses",
      ],
    ]

    expect reminder_calls("bo", since).all(call => call.header("subject") == "宮廟行事曆的提醒")
    expect reminder_calls("ann", since)
      .all(call => call.header("subject") == "A reminder from Temple Days")
    expect reminders_to("ann", since) == anns_six_mails()
  })
}

fn change_lin(id: Str, changed: Remembrance) {
  _ = signed_in("bo").send(Server.remembrances.update(id, Edit.of(grandmother_lin(), changed)))
}

test "changes wait for the next morning, and renaming or choosing again repeats nothing"
    with scenarios {
  play(() => {
    (id, since) = the_lins()
    wait_until("2027-01-10T12:00")
    _ = remember(signed_in("bo"), "Uncle Wu", yearly(12, 5))
    wait_until("2027-01-11T12:00")
    set_choices(signed_in("ann"), Choices { ..named_week, is_on: false })
    set_choices(signed_in("ann"), Choices { ..named_week, days_ahead: 30 })
    change_lin(id, Remembrance { ..grandmother_lin(), name: "A-ma" })
    wait_until("2027-01-14T00:00")
    expect reminders_to("ann", since) == [
      ["01-10 07:00", lin("In 7 days")],
      ["01-11 07:00", "Uncle Wu|January 12, 2027 · 12th month, day 5 · Tomorrow|Day of passing"],
      [
        "01-12 07:00",
        "Uncle Wu|January 12, 2027 · 12th month, day 5 · Today|Day of passing",
        sending_off("In 19 days"),
        eve("In 24 days"),
      ],
    ]
  })
}

test "reminders that are turned on wait for the next 07:00, and none come while they're off"
    with scenarios {
  (turned_on, first) = each(("06:50", "01-11 07:00"), ("07:10", "01-12 07:00"))
  play(() => {
    (_, since) = the_lins()
    set_choices(signed_in("ann"), Choices { ..named_week, is_on: false })
    wait_until("2027-01-11T{turned_on}")
    set_choices(signed_in("ann"), named_week)
    wait_until("2027-01-14T00:00")
    expect times_of("ann", since) == [first]
  })
}

// Gives 2026's 11th month 29 days, and its 12th 30.
fn correct_2026() {
  var corrected = year_2026()
  corrected.lengths[10] = 29
  corrected.lengths[11] = 30
  _ = signed_in("admin").send(Server.years.correct(2026, Edit.of(year_2026(), corrected)))
}

test "a date that a correction moves is taken back, and the new one is kept" with scenarios {
  play(() => {
    (_, since) = the_lins()
    wait_until("2027-01-11T12:00")
    correct_2026()
    wait_until("2027-01-23T00:00")
    entry = "Grandmother Lin|January 16, 2027 · 12th month, day 10"
    expect reminders_to("ann", since)[1..] == [
      [
        "01-12 07:00",
        "Grandmother Lin is no longer on January 17, 2027. It's next on January 16, 2027 (12th month, day 10).",
        "{entry} · In 4 days|Day of passing · 12 years on",
      ],
      ["01-16 07:00", "{entry} · Today|Day of passing · 12 years on"],
    ]
  })
}

test "nothing is said of a day that's been deleted, or is no longer followed" with scenarios {
  play(() => {
    (id, since) = the_lins()
    wait_until("2027-01-11T12:00")
    signed_in("bo").send(Server.remembrances.remove(id, Seen.of(grandmother_lin())))
    wait_until("2027-01-24T12:00")
    _ = follow("bo", "Sending Off the Gods", is_followed: false)
    correct_2026()
    wait_until("2027-02-01T00:00")
    expect times_of("ann", since) == ["01-10 07:00", "01-24 07:00", "01-29 07:00"]
  })
}

test "if a year is deleted its dates are taken back, and they're announced again once it's back"
    with scenarios {
  play(() => {
    (_, since) = the_lins()
    wait_until("2027-01-11T12:00")
    signed_in("admin").send(Server.years.remove(Seen.of(year_2026())))
    wait_until("2027-01-14T12:00")
    _ = signed_in("admin").send(Server.years.add(year_2026()))
    wait_until("2027-01-17T00:00")
    expect reminders_to("ann", since)[1..] == [
      [
        "01-12 07:00",
        unconfirmed("Grandmother Lin", was: "January 17, 2027"),
        "The temple's month table doesn't have today, so nothing is listed until it does.",
      ],
      ["01-15 07:00", lin("In 2 days")],
    ]
  })
}

test "a day that's kept in both months is mailed for each, unless it's skipped" with scenarios {
  set_time_limit(2m)
  is_skipped = each(false, true)
  play(() => {
    set_choices(ann_with_samples("2028-06-10T12:00"), named_week)
    when = yearly(5, 30, if is_skipped { :skip } else { :day_after }, :both)
    (_, since) = (remember(signed_in("ann"), "Aunt", when), checkpoint())
    wait_until("2028-08-01T00:00")
    (june, july) =
      ("Aunt|June 22, 2028 · 5th month, day 30", "Aunt|July 22, 2028 · 6th month, day 1")
    why = "Moved to the 1st, as its month has no 30th"
    expected: List<List<Text>> = [
      ["06-15 07:00", "{june} · In 7 days|Day of passing"],
      ["06-22 07:00", "{june} · Today|Day of passing"],
      ["07-15 07:00", "{july} · In 7 days|Day of passing|{why}"],
      ["07-22 07:00", "{july} · Today|Day of passing|{why}"],
    ]

    expect reminders_to("ann", since) == expected[..if is_skipped { 2 } else { 4 }]
  })
}

test "a notice's title is given through its last day, and not after" with scenarios {
  play(() => {
    (_, since) = the_lins()
    for last_day in ["2027-01-28", "2027-01-29"] {
      signed_in("admin").send(Server.notices.add(Notice {
        title: "Until {last_day}",
        body: "",
        observance_id: follow("ann", "New Year's Eve"),
        last_day: date(last_day),
      }))
    }

    wait_until("2027-01-30T00:00")
    expect reminders_to("ann", since)[3]
      == ["01-29 07:00", eve("In 7 days") + "|Notice: Until 2027-01-29"]
  })
}

// ## A hundredth day

// Ann's household at noon on January 8. Returns Grandfather Wu's id, and that moment.
fn the_wus() -> (Text, Checkpoint) {
  set_choices(ann_with_samples(), named_week)
  (signed_in("ann").send(Server.remembrances.add(grandfather_wu())), checkpoint())
}

fn wu(days_left: Str, on: Str = "March 2, 2027 · 1st month, day 25") -> Text {
  "Grandfather Wu|{on} · {days_left}|Hundredth day"
}

test "a hundredth day is mailed a week ahead and on the day, and a restart repeats nothing"
    with scenarios {
  set_time_limit(2m)
  play(() => {
    (_, since) = the_wus()
    wait_until("2027-02-23T08:00")
    kill()
    start([])
    wait_until("2027-04-01T00:00")
    expect reminders_to("ann", since)
      == [["02-23 07:00", wu("In 7 days")], ["03-02 07:00", wu("Today")]]
  })
}

// Gives 2026's 9th month 29 days, and its 12th 30, so that the passing is a day earlier.
fn correct_the_passing() {
  var corrected = year_2026()
  corrected.lengths[8] = 29
  corrected.lengths[11] = 30
  _ = signed_in("admin").send(Server.years.correct(2026, Edit.of(year_2026(), corrected)))
}

test "a hundredth day that a correction moves is taken back, and the new one is kept"
    with scenarios {
  set_time_limit(2m)
  play(() => {
    (_, since) = the_wus()
    wait_until("2027-02-24T12:00")
    correct_the_passing()
    wait_until("2027-03-04T00:00")
    march_1 = "March 1, 2027 · 1st month, day 24"
    expect reminders_to("ann", since)[1..] == [
      [
        "02-25 07:00",
        "Grandfather Wu's hundredth day is no longer on March 2, 2027. It's on March 1, 2027 (1st month, day 24).",
        wu("In 4 days", on: march_1),
      ],
      ["03-01 07:00", wu("Today", on: march_1)],
    ]
  })
}

test "a hundredth day that goes is taken back with no other date, unless its day was deleted"
    with scenarios {
  set_time_limit(2m)
  is_deleted = each(false, true)
  play(() => {
    (id, since) = the_wus()
    wait_until("2027-02-24T12:00")
    if is_deleted {
      signed_in("ann").send(Server.remembrances.remove(id, Seen.of(grandfather_wu())))
    } else {
      clearing = Edit.of(grandfather_wu(), passed_on(yearly(10, 15), none))
      _ = signed_in("ann").send(Server.remembrances.update(id, clearing))
    }

    wait_until("2027-03-04T00:00")
    expected: List<List<Text>> = [
      ["02-23 07:00", wu("In 7 days")],
      ["02-25 07:00", unconfirmed("Grandfather Wu's hundredth day")],
    ]

    expect reminders_to("ann", since) == expected[..if is_deleted { 1 } else { 2 }]
  })
}

test "without names, no mail says whose day it is, or that it's a hundredth day" with scenarios {
  set_time_limit(2m)
  play(() => {
    (_, since) = the_wus()
    set_choices(signed_in("ann"), Choices { ..named_week, has_names: false })
    wait_until("2027-02-24T12:00")
    correct_the_passing()
    wait_until("2027-02-26T00:00")
    expect reminders_to("ann", since) == [
      ["02-23 07:00", "A remembrance day|March 2, 2027 · 1st month, day 25 · In 7 days"],
      [
        "02-25 07:00",
        "A remembrance day is no longer on March 2, 2027. It's next on March 1, 2027 (1st month, day 24).",
        "A remembrance day|March 1, 2027 · 1st month, day 24 · In 4 days",
      ],
    ]
  })
}

// ## A date that's taken back with no new one

fn unconfirmed(name: Str, was: Str = "March 2, 2027") -> Text {
  "{name} was given as {was}, which can no longer be confirmed. "
    + "The day or the month table has changed, so please check it."
}

test "if the year of a passing is deleted, its hundredth day is unconfirmed until that's back"
    with scenarios {
  set_time_limit(2m)
  play(() => {
    (_, since) = the_wus()
    wait_until("2027-02-24T12:00")
    signed_in("admin").send(Server.years.remove(Seen.of(year_2026())))
    wait_until("2027-02-26T12:00")
    _ = signed_in("admin").send(Server.years.add(year_2026()))
    wait_until("2027-03-04T00:00")
    expect reminders_to("ann", since) == [
      ["02-23 07:00", wu("In 7 days")],
      ["02-25 07:00", unconfirmed("Grandfather Wu's hundredth day")],
      ["02-27 07:00", wu("In 3 days")],
      ["03-02 07:00", wu("Today")],
    ]
  })
}

test "without names, a hundredth day and a yearly one are unconfirmed in the same words"
    with scenarios {
  set_time_limit(2m)
  is_hundredth = each(true, false)
  play(() => {
    set_choices(ann_with_samples("2027-02-22T12:00"), named_week)
    (ann, since) = (signed_in("ann"), checkpoint())
    set_choices(ann, Choices { ..named_week, has_names: false })
    saved = if is_hundredth { grandfather_wu() } else { passed_on(yearly(1, 25), none) }
    id = ann.send(Server.remembrances.add(saved))
    wait_until("2027-02-24T12:00")
    if is_hundredth {
      clearing = Edit.of(saved, Remembrance { ..saved, year: none })
      _ = signed_in("ann").send(Server.remembrances.update(id, clearing))
    } else {
      signed_in("admin").send(Server.years.remove(Seen.of(year_2027())))
    }

    wait_until("2027-02-26T00:00")
    expect reminders_to("ann", since)[1][..2] == ["02-25 07:00", unconfirmed("A remembrance day")]
  })
}

// ## Where the table stops

const table_stops =
  "The temple's month table stops on January 22, 2031, so nothing later is listed."

test "a member is told once where the table stops, and is given no date until it goes on"
    with scenarios {
  play(() => {
    set_choices(ann_with_samples("2031-01-12T12:00"), named_week)
    (_, since) = (follow("ann", "New Year's First Incense"), checkpoint())
    wait_until("2031-01-20T12:00")
    _ = signed_in("admin").send(Server.years.add(year_2031()))
    wait_until("2031-01-25T00:00")
    entry = "New Year's First Incense|January 23, 2031 · 1st month, day 1"
    expect reminders_to("ann", since) == [
      ["01-16 07:00", table_stops],
      ["01-21 07:00", "{entry} · In 2 days"],
      ["01-23 07:00", "{entry} · Today"],
    ]
  })
}

test "that's said again only after a morning on which the table reached far enough" with scenarios {
  (deleted_at, is_off_meanwhile) = (each("17T15:00", "18T15:00"), each(false, true))
  play(() => {
    set_choices(ann_with_samples("2031-01-15T12:00"), named_week)
    since = checkpoint()
    wait_until("2031-01-17T12:00")
    set_choices(signed_in("ann"), Choices { ..named_week, is_on: not is_off_meanwhile })
    _ = signed_in("admin").send(Server.years.add(year_2031()))
    wait_until("2031-01-{deleted_at}")
    signed_in("admin").send(Server.years.remove(Seen.of(year_2031())))
    set_choices(signed_in("ann"), named_week)
    wait_until("2031-01-25T00:00")
    expected: List<List<Text>> = [["01-16 07:00", table_stops], ["01-19 07:00", table_stops]]
    expect reminders_to("ann", since) == expected[..if deleted_at == "17T15:00" { 1 } else { 2 }]
  })
}

// ## Who is mailed

test "a disabled account gets none, and waits for the next morning once it's enabled"
    with scenarios {
  play(() => {
    (_, since) = the_lins()
    ann_id = member_id(signed_in("bo"), "ann")
    for (at, is_disabled) in [("2027-01-09T12:00", true), ("2027-01-12T12:00", false)] {
      wait_until(at)
      signed_in("admin").send(Server.people.set_disabled(ann_id, is_disabled))
    }

    wait_until("2027-01-15T00:00")
    expect reminders_to("ann", since) == [["01-13 07:00", lin("In 4 days")]]
  })
}

test "someone who moves to another household hears nothing more of the first one's days"
    with scenarios {
  play(() => {
    (_, since) = the_lins()
    wait_until("2027-01-11T12:00")
    ann = signed_in("ann")
    leave_household(ann)
    ann.send(Server.households.start("Ann's own"))
    set_choices(ann, named_week)
    _ = remember(ann, "Father", yearly(12, 20))
    correct_2026()
    wait_until("2027-01-25T00:00")
    expect reminders_to("ann", since)[1..] == [
      ["01-19 07:00", "Father|January 26, 2027 · 12th month, day 20 · In 7 days|Day of passing"],
    ]

    leave_household(signed_in("bo"))
    expect stored_rows("told").size == 1
  })
}

test "staff can't tell that a reminder was sent by the gaps between their own ids" with scenarios {
  play(() => {
    (admin, ann) = (office_with_samples("2027-01-10T07:30"), householder("ann"))
    _ = ann.send(Server.remembrances.add(grandmother_lin()))
    set_clock("2027-01-10T06:30")
    set_choices(ann, named_week)
    since = checkpoint()
    wait_until("2027-01-10T06:40")
    for until in ["06:50", "07:10"] {
      expect gap_in_ids(admin, () => wait_until("2027-01-10T{until}")) == 1
    }

    expect times_of("ann", since).size == 1
  })
}

test "the link in a reminder leads to where it's turned off, by way of signing in"
    with scenarios, test_tabs {
  play(() => {
    (_, since) = the_lins()
    wait_until("2027-01-10T08:00")
    link = copy reminder_calls("ann", since)[0].body.trim().lines().last() else ""
    tab = open_tab(link.replace("https://app.example", ""))
    sign_in_by_form(tab, "ann", "a-password")
    tab.click("Send me reminders")
    tab.click("Save my choices")
    tab.close()
    wait_until("2027-01-18T00:00")
    expect times_of("ann", since) == ["01-10 07:00"]
  })
}

test "all 300 of a household's days fit in one mail, each taken back and announced anew"
    with scenarios {
  set_time_limit(2m)
  play(() => {
    set_choices(ann_with_samples(), named_week)
    (ann, since) = (signed_in("ann"), checkpoint())
    set_choices(ann, Choices { ..named_week, days_ahead: 30 })
    for number in 0..300 {
      _ = remember(ann, "𠮷".repeat(80), yearly(12, 5 + number % 25))
    }

    wait_until("2027-01-09T12:00")
    correct_2026()
    wait_until("2027-01-10T12:00")
    expect reminders_to("ann", since).map(mail => mail.size - 1) == [300, 600]
  })
}

test "no name that a member gives a day keeps a reminder from arriving" with scenarios {
  play(() => {
    (_, since) = the_lins()
    for name in ["林阿嬤", "a\rb\n.\nc", "a\u{0}b", "\u{202e}<b>", "𠮷".repeat(80)] {
      _ = remember(signed_in("bo"), name, yearly(12, 5))
    }

    wait_until("2027-01-09T08:00")
    expect reminders_to("ann", since) is [mail] and mail.size == 1 + 5
  })
}

// ## When something is down

test "missed mornings make one mail, with no date that has passed" with scenarios {
  play(() => {
    (_, since) = the_lins()
    wait_until("2027-01-09T00:00")
    kill()
    wait_until("2027-01-25T12:00")
    start([])
    wait(1m)
    wait_until("2027-01-28T00:00")
    expect reminders_to("ann", since) == [["01-25 12:00", sending_off("In 6 days")]]
  })
}

test "a late mail that goes before 07:00 is that date's only one, even for someone who rejoins"
    with scenarios {
  rejoins = each(false, true)
  play(() => {
    (_, since) = the_lins()
    kill()
    wait_until("2027-01-17T03:00")
    start([])
    wait(1m)
    if rejoins {
      leave_household(signed_in("ann"))
      rejoin(signed_in("bo"), "ann")
      set_choices(signed_in("ann"), named_week)
    }

    wait_until("2027-01-25T00:00")
    expect times_of("ann", since) == ["01-17 03:00", "01-24 07:00"]
  })
}

test "if a late look before 07:00 finds nothing, there's still one at 07:00" with scenarios {
  play(() => {
    (_, since) = the_lins()
    kill()
    wait_until("2027-01-18T03:00")
    start([])
    wait(1m)
    _ = remember(signed_in("bo"), "Uncle Wu", yearly(12, 11))
    wait_until("2027-01-19T00:00")
    expect times_of("ann", since) == ["01-18 07:00"]
  })
}

// The relay is down from 06:00 on January 14, and these steps are taken at 09:00.
fn during_outage(until: Str, steps: fn()) -> Checkpoint {
  wait_until("2027-01-14T06:00")
  set_peer("smtp", :down)
  wait_until("2027-01-14T09:00")
  steps()
  wait_until(until)
  set_peer("smtp", :ok)
  checkpoint()
}

test "once the relay is back, the mail goes within a minute, as things then stand" with scenarios {
  (until, entry) = each(
    (
      "2027-01-14T12:00",
      Text("A remembrance day|January 16, 2027 · 12th month, day 9 · In 2 days"),
    ),
    ("2027-01-28T12:00", sending_off("In 3 days")),
  )
  play(() => {
    (id, _) = the_lins()
    set_choices(signed_in("bo"), bos_choices)
    since = during_outage(until, () => {
      change_lin(id, Remembrance { ..grandmother_lin(), when: yearly(12, 9) })
      set_choices(signed_in("bo"), Choices { ..bos_choices, language: :english })
    })

    wait(61s)
    expect reminders_to("bo", since).map(it => it[1..]) == [[entry]]
    wait(11h)
    expect reminders_to("bo", since).size == 1
  })
}

test "someone who is removed while the relay is down gets nothing, even after rejoining"
    with scenarios {
  play(() => {
    _ = the_lins()
    set_choices(signed_in("bo"), bos_choices)
    since = during_outage("2027-01-14T12:00", () => remove(signed_in("ann"), "bo"))
    wait_until("2027-01-15T12:00")
    rejoin(signed_in("ann"), "bo")
    wait_until("2027-01-18T00:00")
    expect times_of("bo", since).is_empty() and times_of("ann", since) == ["01-17 07:00"]
  })
}

test "reminders that are turned off and on while the relay is down wait for the next morning"
    with scenarios {
  play(() => {
    _ = the_lins()
    set_choices(signed_in("bo"), bos_choices)
    since = during_outage("2027-01-14T12:00", () => {
      set_choices(signed_in("bo"), Choices { ..bos_choices, is_on: false })
      set_choices(signed_in("bo"), bos_choices)
    })

    wait_until("2027-01-16T00:00")
    expect times_of("bo", since) == ["01-15 07:00"]
  })
}

test "a morning on which mail isn't set up is made up for once it is" with scenarios {
  play(() => {
    (_, since) = the_lins()
    start(["MAIL_FROM="])
    wait_until("2027-01-12T12:00")
    start(["MAIL_FROM=app@example.com"])
    wait(1m)
    wait_until("2027-01-14T00:00")
    expect reminders_to("ann", since) == [["01-12 12:00", lin("In 5 days")]]
  })
}

test "a restart on a disk that filled up while the relay was down sends no second mail"
    with scenarios {
  play(() => {
    _ = the_lins()
    set_choices(signed_in("bo"), bos_choices)
    since = during_outage("2027-01-14T12:00", () => set_disk_fault(:full, optional: true))
    wait(5m)
    send_sigterm()
    set_disk_fault(:ok)
    start([])
    wait(5m)
    expect times_of("bo", since).size == 1
  })
}

test "a relay that's slow to answer is waited for, through a restart or the household's end"
    with scenarios {
  restarts = each(true, false)
  play(() => {
    (_, since) = the_lins()
    wait_until("2027-01-10T06:59")
    set_peer("smtp", :slow(20s))
    wait(65s)
    if restarts {
      start([])
    } else {
      for name in ["bo", "ann"] { leave_household(signed_in(name)) }
    }

    wait_until("2027-01-12T00:00")
    expect times_of("ann", since) == ["01-10 07:00"]
    expect stored_rows("told").size == if restarts { 1 } else { 0 }
  })
}

test "a restart that can't wait for the relay's answer sends no second mail that day"
    with scenarios {
  play(() => {
    (_, since) = the_lins()
    wait_until("2027-01-10T06:59")
    set_peer("smtp", :slow(5m))
    wait(65s)
    send_sigterm()
    set_peer("smtp", :ok)
    start([])
    wait_until("2027-01-13T00:00")
    expect times_of("ann", since) == ["01-10 07:00", "01-11 07:00"]
  })
}

test "a mail that the relay confirms after midnight is the new date's only one" with scenarios {
  play(() => {
    (_, since) = the_lins()
    kill()
    wait_until("2027-01-16T23:59")
    set_peer("smtp", :slow(90s))
    start([])
    wait(5m)
    set_peer("smtp", :ok)
    wait_until("2027-01-25T00:00")
    expect reminders_to("ann", since).map(it => it[1])
      == [lin("Tomorrow"), sending_off("In 7 days")]
  })
}

test "if the relay never answers for a mail, it's said again the next morning, and not before"
    with scenarios {
  response: PeerResponse = each(:drop, :stall)
  play(() => {
    (_, since) = the_lins()
    set_peer("smtp", response)
    wait_until("2027-01-10T08:00")
    set_peer("smtp", :ok)
    wait_until("2027-01-13T00:00")
    expect reminders_to("ann", since)
      == [["01-10 07:00", lin("In 7 days")], ["01-11 07:00", lin("In 6 days")]]
  })
}

// Returns how many mails Ann and Bo each get on January 10, with these faults at 07:00.
fn mail_despite(faults: fn(fn())) -> List<Int> {
  (_, since) = the_lins()
  set_choices(signed_in("bo"), named_week)
  set_clock("2027-01-10T06:59")
  wait(59s)
  faults(() => wait(5s))
  wait_until("2027-01-10T23:00")
  counts = ["ann", "bo"].map(name => reminder_calls(name, since).size)

  // If the relay's answer was lost, only the next morning can make up for it.
  wait_until("2027-01-11T08:00")
  expect ["ann", "bo"].all(name => reminder_calls(name, since).size > 0)
  counts
}

// A clock that jumps a day would make it another date, so that has a test of its own.
test "whatever fails at 07:00 short of a kill, each member is told, and mailed once at most"
    with scenarios {
  set_time_limit(5m)
  play(() => {
    counts = mail_despite(step => simulate(except: [:crash, :power_loss, :clock_jump], step))
    expect counts.all(it => it <= 1)
  })
}

test "a kill at 07:00 loses nobody's mail, and repeats it once at most" with scenarios {
  set_time_limit(5m)
  play(() => {
    counts = mail_despite(step => simulate(only: [:crash, :power_loss], step))
    expect counts.all(it => it is 1 | 2)
  })
}

// ## When the clock is wrong

test "reminders start again after the clock was a year fast, with or without a restart"
    with scenarios {
  set_time_limit(3m)
  (wrong_time, restarts) = (each("2028-01-08T12:00", "2028-01-21T12:00"), each(false, true))
  play(() => {
    _ = the_lins()
    set_clock(wrong_time)
    wait(5m)
    set_clock("2027-01-08T12:05")
    if restarts { start([]) }
    since = checkpoint()
    wait_until("2027-02-07T00:00")
    expect reminders_to("ann", since) == anns_six_mails()
  })
}

// What else happens while the clock is wrong.
type Meanwhile = nothing | turned_on | relay_down | relay_slow | killed | killed_with_relay_down

// It's January 16, and the wrong dates have a mail due, nothing due, or no place in the table.
test "however far out the clock was, and whatever happened meanwhile, the next morning's mail comes"
    with scenarios {
  set_time_limit(3m)
  wrong_day = each("2027-01-24", "2028-01-21", "2028-06-01", "2040-01-01", "2026-01-16")
  meanwhile = Meanwhile.all[each(0..6)]
  play(() => {
    set_choices(ann_with_samples("2027-01-16T12:00"), named_week)
    _ = signed_in("ann").send(Server.remembrances.add(grandmother_lin()))
    _ = follow("ann", "Sending Off the Gods")
    set_choices(signed_in("ann"), Choices { ..named_week, is_on: meanwhile is not :turned_on })
    if meanwhile is :relay_down | :killed_with_relay_down {
      set_peer("smtp", :down, optional: true)
    }

    if meanwhile is :relay_slow { set_peer("smtp", :slow(45s), optional: true) }

    set_clock("{wrong_day}T12:00")
    wait(30s)
    if meanwhile is :turned_on { set_choices(signed_in("ann"), named_week) }
    if meanwhile is :killed | :killed_with_relay_down { kill() }
    set_clock("2027-01-16T12:01")
    set_peer("smtp", :ok)
    if meanwhile is :killed | :killed_with_relay_down { start([]) }

    wait(5m)
    set_clock("2027-01-17T06:58")
    since = checkpoint()
    wait(5m)
    expect reminders_to("ann", since) == [["01-17 07:00", lin("Today")]]
  })
}

test "they start again only if the next morning is over 7 days away, and may then repeat a date"
    with scenarios {
  set_time_limit(2m)
  (set_back_to, repeats) = each(("06:59", 1), ("07:01", 0))
  play(() => {
    _ = the_lins()
    set_clock("2027-01-17T08:00")
    wait(1m)
    set_clock("2027-01-11T{set_back_to}")
    since = checkpoint()
    wait_until("2027-01-18T08:00")
    expect times_of("ann", since) == List.filled(repeats, Text("01-17 07:00"))
  })
}

test "a clock that's put right just before 07:00 doesn't lose that morning" with scenarios {
  play(() => {
    _ = the_lins()
    set_clock("2028-01-08T12:00")
    wait(5m)
    set_clock("2027-01-10T06:59")
    move_clock(55s)
    since = checkpoint()
    wait(1m)
    expect times_of("ann", since) == ["01-10 07:00"]
  })
}

test "a clock that's set back doesn't bring a morning round again" with scenarios {
  set_back_to = each("2027-01-17T06:00", "2027-01-16T06:00")
  play(() => {
    _ = the_lins()
    wait_until("2027-01-17T08:00")
    set_clock(set_back_to)
    since = checkpoint()
    wait_until("2027-01-25T00:00")
    expect times_of("ann", since) == ["01-24 07:00"]
  })
}

// ## A relay that the test plays

// Has the server send its mail to this many connections, named from "0", and waits until 07:00.
fn be_the_relay(connections: Int) {
  start(["SMTP=127.0.0.1:9025"])
  wait_until("2027-01-10T06:59")
  for number in 0..connections { listen_at("{number}", 9025) }
  wait(1m)
}

// Returns what the server says next.
fn answer(connection: Str, line: Str) -> Text { write_bytes(connection, "{line}\r\n", 2s).body }

// Greets the server, and returns the line in which it names the recipient.
fn recipient_on(connection: Str) -> Text {
  expect answer(connection, "220 relay").starts_with("EHLO")
  expect answer(connection, "250 relay").starts_with("MAIL FROM")
  answer(connection, "250 ok")
}

// Returns all that the server then sends of the mail.
fn take_recipient(connection: Str) -> Text {
  expect answer(connection, "250 ok").starts_with("DATA")
  answer(connection, "354 go on")
}

fn use_the_fake_relay() -> Checkpoint {
  start(["SMTP={scenarios.mail_relay_address("smtp")}"])
  checkpoint()
}

test "a refusal holds up nobody else, isn't logged, and leaves its member untold" with scenarios {
  (refuses_address, refusal, retried_at) = each(
    (true, "550 5.1.1 No such user: ann@example.com", "01-11"),
    (true, "452 4.2.2 Mailbox full: ann@example.com", "01-10"),
    (false, "554 5.6.0 Bad line: Grandmother Lin", "01-11"),
    (false, "451 4.3.0 Try later: Grandmother Lin", "01-10"),
  )
  play(() => {
    (_, beginning) = the_lins()
    set_choices(signed_in("bo"), named_week)
    be_the_relay(2)
    (anns, bos) = if recipient_on("0").contains("ann@") { ("0", "1") } else { ("1", "0") }
    _ = recipient_on("1")
    if not refuses_address { _ = take_recipient(anns) }
    _ = answer(anns, refusal)
    expect take_recipient(bos).ends_with("\r\n.\r\n")
    _ = answer(bos, "250 taken")

    for connection in ["0", "1"] { close(connection) }
    since = use_the_fake_relay()
    wait_until("2027-01-13T00:00")
    expect times_of("ann", since) is [at] and at.starts_with(retried_at)
    expect times_of("bo", since).is_empty()
    expect not ["Grandmother", "January", "ann@"].any(text => beginning.was_logged(text))
  })
}

test "ten addresses on which the relay hangs hold up nobody else" with scenarios {
  play(() => {
    _ = the_lins()
    for number in 0..10 {
      set_choices(relative_of(signed_in("bo"), "kin{number}"), named_week)
    }

    be_the_relay(11)
    for number in 0..11 { expect recipient_on("{number}").starts_with("RCPT TO") }
    expect take_recipient("10").ends_with("\r\n.\r\n")
  })
}

test "a member who is removed while the relay is being spoken to isn't sent the mail"
    with scenarios {
  play(() => {
    _ = the_lins()
    set_choices(signed_in("ann"), Choices { ..named_week, is_on: false })
    set_choices(signed_in("bo"), named_week)
    be_the_relay(1)
    expect recipient_on("0").contains("bo@")
    remove(signed_in("ann"), "bo")
    expect not take_recipient("0").contains("\r\n.\r\n")

    close("0")
    since = use_the_fake_relay()
    wait_until("2027-01-12T00:00")
    expect times_of("bo", since).is_empty()
  })
}
