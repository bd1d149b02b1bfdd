// Reminders when the server's clock is wrong.
import server/scenarios { checkpoint, kill, move_clock, set_peer, start, wait }
import ../share/reminder_choices { Choices }
import ./account { signed_in }
import ./main { play }
import ./remembrances { grandmother_lin }
import ./reminder_scenes { anns_six_mails, follow, lin, reminders_to, the_lins, times_of }
import ./reminders { choices_of, named_week, set_choices }
import ./scenes { ann_with_samples, set_clock, wait_until }

test "reminders start again after the clock was a year fast, with or without a restart"
    with scenarios {
  set_time_limit(3m)
  (wrong_time, restarts) = (each("2028-01-08T12:00", "2028-01-21T12:00"), each(false, true))
  play(() => {
    _ = the_lins()
    set_clock(wrong_time)
    wait(5m)
    set_clock("2027-01-08T12:05")
    if restarts { start([]) }
    since = checkpoint()
    wait_until("2027-02-07T00:00")
    expect reminders_to("ann", since) == anns_six_mails()
  })
}

test "reminders that were turned off while the clock was wrong stay off" with scenarios {
  play(() => {
    _ = the_lins()
    set_choices(signed_in("bo"), named_week)
    set_clock("2028-01-08T12:00")
    turned_off = Choices { ..named_week, is_on: false }
    set_choices(signed_in("bo"), turned_off)
    wait(5m)
    set_clock("2027-01-08T12:05")
    since = checkpoint()
    wait_until("2027-01-18T00:00")
    expect times_of("ann", since) == ["01-10 07:00", "01-17 07:00"]
    expect times_of("bo", since).is_empty() and choices_of(signed_in("bo")) == turned_off
  })
}

// What else happens while the clock is wrong.
type Meanwhile = nothing | turned_on | relay_down | relay_slow | killed | killed_with_relay_down

// It's January 16, and the wrong dates have a mail due, nothing due, or no place in the table.
test "however far out the clock was, and whatever happened meanwhile, the next morning's mail comes"
    with scenarios {
  set_time_limit(3m)
  wrong_day = each("2027-01-24", "2028-01-21", "2028-06-01", "2040-01-01", "2026-01-16")
  meanwhile = Meanwhile.all[each(0..6)]
  play(() => {
    set_choices(ann_with_samples("2027-01-16T12:00"), named_week)
    _ = signed_in("ann").send(Server.remembrances.add(grandmother_lin()))
    _ = follow("ann", "Sending Off the Gods")
    set_choices(signed_in("ann"), Choices { ..named_week, is_on: meanwhile is not :turned_on })
    if meanwhile is :relay_down | :killed_with_relay_down {
      set_peer("smtp", :down, optional: true)
    }

    if meanwhile is :relay_slow { set_peer("smtp", :slow(45s), optional: true) }

    set_clock("{wrong_day}T12:00")
    wait(30s)
    if meanwhile is :turned_on { set_choices(signed_in("ann"), named_week) }
    if meanwhile is :killed | :killed_with_relay_down { kill() }
    set_clock("2027-01-16T12:01")
    set_peer("smtp", :ok)
    if meanwhile is :killed | :killed_with_relay_down { start([]) }

    wait(5m)
    set_clock("2027-01-17T06:58")
    since = checkpoint()
    wait(5m)
    expect reminders_to("ann", since) == [["01-17 07:00", lin("Today")]]
  })
}

test "they start again only if the next morning is over 7 days away, and may then repeat a date"
    with scenarios {
  set_time_limit(2m)
  (set_back_to, repeats) = each(("06:59", 1), ("07:01", 0))
  play(() => {
    _ = the_lins()
    set_clock("2027-01-17T08:00")
    wait(1m)
    set_clock("2027-01-11T{set_back_to}")
    since = checkpoint()
    wait_until("2027-01-18T08:00")
    expect times_of("ann", since) == List.filled(repeats, Text("01-17 07:00"))
  })
}

test "a clock that's put right just before 07:00 doesn't lose that morning" with scenarios {
  play(() => {
    _ = the_lins()
    set_clock("2028-01-08T12:00")
    wait(5m)
    set_clock("2027-01-10T06:59")
    move_clock(55s)
    since = checkpoint()
    wait(1m)
    expect times_of("ann", since) == ["01-10 07:00"]
  })
}

test "a clock that's set back doesn't bring a morning round again" with scenarios {
  set_back_to = each("2027-01-17T06:00", "2027-01-16T06:00")
  play(() => {
    _ = the_lins()
    wait_until("2027-01-17T08:00")
    set_clock(set_back_to)
    since = checkpoint()
    wait_until("2027-01-25T00:00")
    expect times_of("ann", since) == ["01-24 07:00"]
  })
}
