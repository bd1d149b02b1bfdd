// Reminders when the server, its disk or the relay is down or slow.
import server/scenarios {
  Checkpoint, PeerResponse, checkpoint, kill, send_sigterm, set_disk_fault, set_peer, start,
  stored_rows, wait,
}
import ../share/reminder_choices { Choices }
import ./account { signed_in }
import ./households { leave_household, remove }
import ./invitations { rejoin }
import ./main { play }
import ./remembrances { Remembrance, grandmother_lin, remember }
import ./reminder_scenes {
  bos_choices, change_lin, lin, reminder_calls, reminders_to, sending_off, the_lins, times_of,
}
import ./reminders { named_week, set_choices }
import ./scenes { set_clock, wait_until }
import ./yearly { yearly }

test "missed mornings make one mail, with no date that has passed" with scenarios {
  play(() => {
    (_, since) = the_lins()
    wait_until("2027-01-09T00:00")
    kill()
    wait_until("2027-01-25T12:00")
    start([])
    wait(1m)
    wait_until("2027-01-28T00:00")
    expect reminders_to("ann", since) == [["01-25 12:00", sending_off("In 6 days")]]
  })
}

test "a late mail that goes before 07:00 is that date's only one, even for someone who rejoins"
    with scenarios {
  rejoins = each(false, true)
  play(() => {
    (_, since) = the_lins()
    kill()
    wait_until("2027-01-17T03:00")
    start([])
    wait(1m)
    if rejoins {
      leave_household(signed_in("ann"))
      rejoin(signed_in("bo"), "ann")
      set_choices(signed_in("ann"), named_week)
    }

    wait_until("2027-01-25T00:00")
    expect times_of("ann", since) == ["01-17 03:00", "01-24 07:00"]
  })
}

test "if a late morning before 07:00 has nothing to say, there's still one at 07:00"
    with scenarios {
  play(() => {
    (_, since) = the_lins()
    kill()
    wait_until("2027-01-18T03:00")
    start([])
    wait(1m)
    _ = remember(signed_in("bo"), "Uncle Wu", yearly(12, 11))
    wait_until("2027-01-19T00:00")
    expect times_of("ann", since) == ["01-18 07:00"]
  })
}

// The relay is down from 06:00 on January 14, and these steps are taken at 09:00.
fn during_outage(until: Str, steps: fn()) -> Checkpoint {
  wait_until("2027-01-14T06:00")
  set_peer("smtp", :down)
  wait_until("2027-01-14T09:00")
  steps()
  wait_until(until)
  set_peer("smtp", :ok)
  checkpoint()
}

test "once the relay is back, the mail goes within a minute, as things then stand" with scenarios {
  (until, entry) = each(
    (
      "2027-01-14T12:00",
      Text("A remembrance day|January 16, 2027 · 12th month, day 9 · In 2 days"),
    ),
    ("2027-01-28T12:00", sending_off("In 3 days")),
  )
  play(() => {
    (id, _) = the_lins()
    set_choices(signed_in("bo"), bos_choices)
    since = during_outage(until, () => {
      change_lin(id, Remembrance { ..grandmother_lin(), when: yearly(12, 9) })
      set_choices(signed_in("bo"), Choices { ..bos_choices, language: :english })
    })

    wait(61s)
    expect reminders_to("bo", since).map(it => it[1..]) == [[entry]]
    wait(11h)
    expect reminders_to("bo", since).size == 1
  })
}

test "someone who is removed while the relay is down gets nothing, even after rejoining"
    with scenarios {
  play(() => {
    _ = the_lins()
    set_choices(signed_in("bo"), bos_choices)
    since = during_outage("2027-01-14T12:00", () => remove(signed_in("ann"), "bo"))
    wait_until("2027-01-15T12:00")
    rejoin(signed_in("ann"), "bo")
    wait_until("2027-01-18T00:00")
    expect times_of("bo", since).is_empty() and times_of("ann", since) == ["01-17 07:00"]
  })
}

test "reminders that are turned off and on while the relay is down wait for the next morning"
    with scenarios {
  play(() => {
    _ = the_lins()
    set_choices(signed_in("bo"), bos_choices)
    since = during_outage("2027-01-14T12:00", () => {
      set_choices(signed_in("bo"), Choices { ..bos_choices, is_on: false })
      set_choices(signed_in("bo"), bos_choices)
    })

    wait_until("2027-01-16T00:00")
    expect times_of("bo", since) == ["01-15 07:00"]
  })
}

test "a morning on which mail isn't set up is made up for once it is" with scenarios {
  play(() => {
    (_, since) = the_lins()
    start(["MAIL_FROM="])
    wait_until("2027-01-12T12:00")
    start(["MAIL_FROM=app@example.com"])
    wait(1m)
    wait_until("2027-01-14T00:00")
    expect reminders_to("ann", since) == [["01-12 12:00", lin("In 5 days")]]
  })
}

test "a restart on a disk that filled up while the relay was down sends no second mail"
    with scenarios {
  play(() => {
    _ = the_lins()
    set_choices(signed_in("bo"), bos_choices)
    since = during_outage("2027-01-14T12:00", () => set_disk_fault(:full, optional: true))
    wait(5m)
    send_sigterm()
    set_disk_fault(:ok)
    start([])
    wait(5m)
    expect times_of("bo", since).size == 1
  })
}

test "a relay that's slow to answer is waited for, through a restart or the household's end"
    with scenarios {
  restarts = each(true, false)
  play(() => {
    (_, since) = the_lins()
    wait_until("2027-01-10T06:59")
    set_peer("smtp", :slow(20s))
    wait(65s)
    if restarts {
      start([])
    } else {
      for name in ["bo", "ann"] { leave_household(signed_in(name)) }
    }

    wait_until("2027-01-12T00:00")
    expect times_of("ann", since) == ["01-10 07:00"]
    expect stored_rows("told").size == if restarts { 1 } else { 0 }
  })
}

test "a restart that can't wait for the relay's answer sends no second mail that day"
    with scenarios {
  play(() => {
    (_, since) = the_lins()
    wait_until("2027-01-10T06:59")
    set_peer("smtp", :slow(5m))
    wait(65s)
    send_sigterm()
    set_peer("smtp", :ok)
    start([])
    wait_until("2027-01-13T00:00")
    expect times_of("ann", since) == ["01-10 07:00", "01-11 07:00"]
  })
}

test "a mail that the relay confirms after midnight is the new date's only one" with scenarios {
  play(() => {
    (_, since) = the_lins()
    kill()
    wait_until("2027-01-16T23:59")
    set_peer("smtp", :slow(90s))
    start([])
    wait(5m)
    set_peer("smtp", :ok)
    wait_until("2027-01-25T00:00")
    expect reminders_to("ann", since).map(it => it[1])
      == [lin("Tomorrow"), sending_off("In 7 days")]
  })
}

test "if the relay never answers for a mail, it's said again the next morning, and not before"
    with scenarios {
  response: PeerResponse = each(:drop, :stall)
  play(() => {
    (_, since) = the_lins()
    set_peer("smtp", response)
    wait_until("2027-01-10T08:00")
    set_peer("smtp", :ok)
    wait_until("2027-01-13T00:00")
    expect reminders_to("ann", since)
      == [["01-10 07:00", lin("In 7 days")], ["01-11 07:00", lin("In 6 days")]]
  })
}

// Returns how many mails Ann and Bo each get on January 10, with these faults at 07:00.
fn mail_despite(faults: fn(fn())) -> List<Int> {
  (_, since) = the_lins()
  set_choices(signed_in("bo"), named_week)
  set_clock("2027-01-10T06:59")
  wait(59s)
  faults(() => wait(5s))
  wait_until("2027-01-10T23:00")
  counts = ["ann", "bo"].map(name => reminder_calls(name, since).size)

  // If the relay's answer was lost, only the next morning can make up for it.
  wait_until("2027-01-11T08:00")
  expect ["ann", "bo"].all(name => reminder_calls(name, since).size > 0)
  counts
}

// A clock that jumps a day would make it another date, so that has a test of its own.
test "whatever fails at 07:00 short of a kill, each member is told, and mailed once at most"
    with scenarios {
  set_time_limit(5m)
  play(() => {
    counts = mail_despite(step => simulate(except: [:crash, :power_loss, :clock_jump], step))
    expect counts.all(it => it <= 1)
  })
}

test "a kill at 07:00 loses nobody's mail, and repeats it once at most" with scenarios {
  set_time_limit(5m)
  play(() => {
    counts = mail_despite(step => simulate(only: [:crash, :power_loss], step))
    expect counts.all(it => it is 1 | 2)
  })
}
