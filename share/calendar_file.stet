// Writes all-day events as an iCalendar file (RFC 5545), which a phone's calendar can import.
import time { Date }

pub data Event { id: Text, date: Date, title: Text, description: Text }

// Each date is an event by itself, since a rule to repeat it would have the phone guess later ones.
pub fn write(events: [Event], written_on: Date) -> Text {
  var lines: List<Text> = ["BEGIN:VCALENDAR", "VERSION:2.0", "PRODID:-//Temple Days//EN"]
  for event in events {
    lines.append([
      "BEGIN:VEVENT",
      "UID:{event.id}-{digits(event.date)}",
      "DTSTAMP:{digits(written_on)}T000000Z",
      "DTSTART;VALUE=DATE:{digits(event.date)}",
      "SUMMARY:{escape(event.title)}",
      "DESCRIPTION:{escape(event.description)}",
      "CLASS:PRIVATE",
      "END:VEVENT",
    ])
  }

  lines.push("END:VCALENDAR")
  lines.map(line => fold(line) + "\r\n").join("")
}

fn digits(date: Date) -> Text { "{date}".replace("-", "") }

fn escape(text: Str) -> Text {
  text
    .replace(`\`, `\\`)
    .replace(";", `\;`)
    .replace(",", `\,`)
    .replace("\r", "")
    .replace("\n", `\n`)
}

// A line may have 75 bytes, counting the space that marks it as a continuation.
fn fold(line: Str) -> Text {
  var pieces = List<Text>(), rest = line
  while not rest.is_empty() {
    piece = rest.first_bytes(74)
    pieces.push(piece)
    rest = rest[piece.size..]
  }

  pieces.join("\r\n ")
}
