import calls { Edit }
import server/scenarios { Checkpoint, OutgoingCall, checkpoint, kill, last_as_reply, start, wait }
import ../share/lunar { date }
import ./account { signed_in }
import ./following
import ./households { householder }
import ./invitations { relative_of }
import ./main { play }
import ./observances
import ./remembrances { Remembrance }
import ./reminders { named_week, set_choices }
import ./removal_requests { set_clock }
import ./samples
import ./yearly { yearly }

// Lets time pass until this time in Tainan. A session may not last through that.
fn wait_until(time_in_tainan: Str) {
  wanted = time.parse("{time_in_tainan}:00+08:00") else panic("not a time")

  // A long wait moves the clock in jumps, so the minutes around each 07:00 get a short one.
  while server_time() < wanted {
    till_morning = next_morning(server_time()) - server_time()
    wait(min(wanted - server_time(), if till_morning > 2m { till_morning - 1m } else { 3m }))
  }
}

fn server_time() -> Moment { moment_at(checkpoint().at) }
fn moment_at(ms: Int) -> Moment { Moment.checked_from_ms(ms) else panic("that's a time") }

pub fn grandmother_lin() -> Remembrance {
  Remembrance {
    name: "Grandmother Lin",
    occasion: :passing,
    when: yearly(12, 10),
    year: 2014,
    note: "Pears",
  }
}

fn follow(name: Str, observance: Str, is_followed: Bool = true) -> Text {
  member = signed_in(name)
  id = member.send(Server.observances.list())
      .first_where(it => it.observance.name == observance)?.id
    else panic("not a sample")
  member.send(Server.following.set(id, is_followed))
  id
}

// Loads the samples, and has Ann start a household and turn her reminders on.
fn begin_at(time_in_tainan: Str) {
  set_clock(time_in_tainan)
  signed_in("admin").send(Server.samples.load(false))
  set_choices(householder("ann"), named_week)
}

// Ann and Bo's household at noon on January 8. Returns Grandmother Lin's id, and that moment.
fn the_lins() -> (Text, Checkpoint) {
  begin_at("2027-01-08T12:00")
  id = relative_of(signed_in("ann"), "bo").send(Server.remembrances.add(grandmother_lin()))
  _ = follow("ann", "New Year's Eve")
  signed_in("admin").send(Server.notices.add(Notice {
    title: "Bring paper horses",
    body: "",
    observance_id: follow("ann", "Sending Off the Gods"),
    last_day: date("2027-01-31"),
  }))

  (id, checkpoint())
}

fn reminders_to(name: Str, since: Checkpoint) -> List<OutgoingCall> {
  since.outgoing_calls("MAIL {name}@example.com").filter(call => call.contains("#reminders"))
}

// Gives each mail as its time in Tainan, and then its paragraphs up to the link.
fn mail_to(name: Str, since: Checkpoint) -> List<List<Text>> {
  reminders_to(name, since).map(call => {
    at = moment_at(since.at + call.at - since.since) + 8h
    paragraphs = call.body.trim().lines().join("|").split_text("||").map(it => Text(it))
    expect paragraphs.last() == "https://app.example/household#reminders"
    [Text("{at}"[5..16].replace("T", " "))] + paragraphs[..paragraphs.size - 2]
  })
}

fn times_of(name: Str, since: Checkpoint) -> List<Text> { mail_to(name, since).map(it => it[0]) }

fn lin(days_left: Str) -> Text {
  "Grandmother Lin|January 17, 2027 · 12th month, day 10 · {days_left}|Day of passing · 12 years on"
}

fn sending_off(days_left: Str) -> Text {
  "Sending Off the Gods|January 31, 2027 · 12th month, day 24 · {days_left}|Notice: Bring paper horses"
}

fn eve(days_left: Str) -> Text {
  "New Year's Eve|February 5, 2027 · 12th month, day 29 · {days_left}|"
    + "Kept on the 29th, as the month has no 30th"
}

fn anns_six_mails() -> List<List<Text>> {
  [
    ["01-10 07:00", lin("In 7 days")],
    ["01-17 07:00", lin("Today")],
    ["01-24 07:00", sending_off("In 7 days")],
    ["01-29 07:00", eve("In 7 days")],
    ["01-31 07:00", sending_off("Today")],
    ["02-05 07:00", eve("Today")],
  ]
}

test "a member is mailed a week ahead and on the day, and a restart repeats nothing"
    with scenarios {
  is_killed = each(true, false)
  play(() => {
    (_, since) = the_lins()
    wait_until("2027-01-10T08:00")
    if is_killed { kill() }
    start([])
    wait_until("2027-02-07T00:00")
    expect mail_to("ann", since) == anns_six_mails()
    expect since.outgoing_calls("MAIL").size == 6
    expect since.places_reached("Pears").is_empty()
    expect since.places_reached("Grandmother Lin") == [:mail("ann@example.com")]
  })
}
