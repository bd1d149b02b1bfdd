// What the scenes of reminders share: a household, and ways to read its mail.
import calls { Edit }
import server/scenarios { Checkpoint, OutgoingCall, checkpoint }
import ../share/lunar { date, year_2026 }
import ../share/reminder_choices { Choices }
import ./account { signed_in }
import ./following
import ./invitations { relative_of }
import ./notices { Notice }
import ./observances
import ./remembrances { Remembrance, grandmother_lin }
import ./reminders { named_week, set_choices }
import ./scenes { ann_with_samples, moment_at }
import ./years

pub fn follow(name: Str, observance: Str, is_followed: Bool = true) -> Text {
  member = signed_in(name)
  id = member.send(Server.observances.list())
      .first_where(it => it.observance.name == observance)?.id
    else panic("not a sample")
  member.send(Server.following.set(id, is_followed))
  id
}

// Ann and Bo's household at noon on January 8. Returns Grandmother Lin's id, and that moment.
pub fn the_lins() -> (Text, Checkpoint) {
  set_choices(ann_with_samples(), named_week)
  id = relative_of(signed_in("ann"), "bo").send(Server.remembrances.add(grandmother_lin()))
  _ = follow("ann", "New Year's Eve")
  signed_in("admin").send(Server.notices.add(Notice {
    title: "Bring paper horses",
    body: "",
    observance_id: follow("ann", "Sending Off the Gods"),
    last_day: date("2027-01-31"),
  }))

  (id, checkpoint())
}

pub const bos_choices = Choices { is_on: true, days_ahead: 3, language: :chinese, has_names: false }

pub fn change_lin(id: Str, changed: Remembrance) {
  _ = signed_in("bo").send(Server.remembrances.update(id, Edit.of(grandmother_lin(), changed)))
}

// Gives 2026's 11th month 29 days, and its 12th 30.
pub fn correct_2026() {
  var corrected = year_2026()
  corrected.lengths[10] = 29
  corrected.lengths[11] = 30
  _ = signed_in("admin").send(Server.years.correct(2026, Edit.of(year_2026(), corrected)))
}

// ## Reading the mail

pub fn reminder_calls(name: Str, since: Checkpoint) -> List<OutgoingCall> {
  since.outgoing_calls("MAIL {name}@example.com").filter(call => call.contains("#reminders"))
}

// Gives each mail as its time in Tainan, and then its paragraphs up to the link.
pub fn reminders_to(name: Str, since: Checkpoint) -> List<List<Text>> {
  reminder_calls(name, since).map(call => {
    at = moment_at(since.at + call.at - since.since) + 8h
    paragraphs = call.body.trim().lines().join("|").split_text("||").map(it => Text(it))
    expect paragraphs.last() == "https://app.example/household#reminders"
    [Text("{at}"[5..16].replace("T", " "))] + paragraphs[..paragraphs.size - 2]
  })
}

pub fn times_of(name: Str, since: Checkpoint) -> List<Text> {
  reminders_to(name, since).map(it => it[0])
}

// ## What the Lins are told

pub fn lin(days_left: Str) -> Text {
  "Grandmother Lin|January 17, 2027 · 12th month, day 10 · {days_left}|Day of passing · 12 years on"
}

pub fn sending_off(days_left: Str) -> Text {
  "Sending Off the Gods|January 31, 2027 · 12th month, day 24 · {days_left}|Notice: Bring paper horses"
}

pub fn eve(days_left: Str) -> Text {
  "New Year's Eve|February 5, 2027 · 12th month, day 29 · {days_left}|"
    + "Kept on the 29th, as the month has no 30th"
}

pub fn anns_six_mails() -> List<List<Text>> {
  [
    ["01-10 07:00", lin("In 7 days")],
    ["01-17 07:00", lin("Today")],
    ["01-24 07:00", sending_off("In 7 days")],
    ["01-29 07:00", eve("In 7 days")],
    ["01-31 07:00", sending_off("Today")],
    ["02-05 07:00", eve("Today")],
  ]
}
