// Who is mailed a reminder, and from which morning.
import server/scenarios { checkpoint, stored_rows }
import ../share/reminder_choices { Choices }
import ./account { signed_in }
import ./households { householder, leave_household, member_id }
import ./main { play }
import ./people
import ./remembrances { grandmother_lin, remember }
import ./reminder_scenes { correct_2026, lin, reminders_to, the_lins, times_of }
import ./reminders { named_week, set_choices }
import ./removal_requests { ask_to_remove_head }
import ./scenes { gap_in_ids, office_with_samples, set_clock, wait_until }
import ./yearly { yearly }

test "reminders that are turned on wait for the next 07:00, and none come while they're off"
    with scenarios {
  (turned_on, first) = each(("06:50", "01-11 07:00"), ("07:10", "01-12 07:00"))
  play(() => {
    (_, since) = the_lins()
    set_choices(signed_in("ann"), Choices { ..named_week, is_on: false })
    wait_until("2027-01-11T{turned_on}")
    set_choices(signed_in("ann"), named_week)
    wait_until("2027-01-14T00:00")
    expect times_of("ann", since) == [first]
  })
}

test "a disabled account gets none, and waits for the next morning once it's enabled"
    with scenarios {
  play(() => {
    (_, since) = the_lins()
    ann_id = member_id(signed_in("bo"), "ann")
    for (at, is_disabled) in [("2027-01-09T12:00", true), ("2027-01-12T12:00", false)] {
      wait_until(at)
      signed_in("admin").send(Server.people.set_disabled(ann_id, is_disabled))
    }

    wait_until("2027-01-15T00:00")
    expect reminders_to("ann", since) == [["01-13 07:00", lin("In 4 days")]]
  })
}

test "someone who moves to another household hears nothing more of the first one's days"
    with scenarios {
  play(() => {
    (_, since) = the_lins()
    wait_until("2027-01-11T12:00")
    ann = signed_in("ann")
    leave_household(ann)
    ann.send(Server.households.start("Ann's own"))
    set_choices(ann, named_week)
    _ = remember(ann, "Father", yearly(12, 20))
    correct_2026()
    wait_until("2027-01-25T00:00")
    expect reminders_to("ann", since)[1..] == [
      ["01-19 07:00", "Father|January 26, 2027 · 12th month, day 20 · In 7 days|Day of passing"],
    ]

    leave_household(signed_in("bo"))
    expect stored_rows("told").size == 1
  })
}

test "a head who is warned in English still gets that day's reminder, in their own language"
    with scenarios {
  play(() => {
    _ = the_lins()
    set_choices(signed_in("ann"), Choices { ..named_week, language: :chinese })
    wait_until("2027-01-10T06:00")
    since = checkpoint()
    ask_to_remove_head(signed_in("bo"))
    wait_until("2027-01-11T00:00")
    expect since.outgoing_calls("MAIL ann@example.com") is [warning, reminder]
      and warning.body.contains("From February 9, 2027")
      and reminder.body.contains("2027年1月17日 · 十二月初十 · 7 天後")
  })
}

test "staff can't tell that a reminder was sent by the gaps between their own ids" with scenarios {
  play(() => {
    (admin, ann) = (office_with_samples("2027-01-10T07:30"), householder("ann"))
    _ = ann.send(Server.remembrances.add(grandmother_lin()))
    set_clock("2027-01-10T06:30")
    set_choices(ann, named_week)
    since = checkpoint()
    wait_until("2027-01-10T06:40")
    for until in ["06:50", "07:10"] {
      expect gap_in_ids(admin, () => wait_until("2027-01-10T{until}")) == 1
    }

    expect times_of("ann", since).size == 1
  })
}
