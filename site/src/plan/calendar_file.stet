// Writes reminders as an iCalendar file (RFC 5545), so that a phone can ring for them.
import time { Date }

pub data Event { day: Date, hour: Int, summary: Text }

pub fn calendar_file(events: [Event], now: Moment) -> Text {
  var lines: List<Text> = [
    "BEGIN:VCALENDAR",
    "VERSION:2.0",
    "PRODID:-//Dinners Against the Pantry//EN",
  ]
  for number, event in events {
    // A time with no zone is the reader's own, wherever they are.
    start = "{compact(event.day)}T{event.hour.zero_pad(2)}0000"
    summary = event.summary.replace(`\`, `\\`).replace(",", `\,`).replace(";", `\;`)
    lines.extend([
      "BEGIN:VEVENT",
      "UID:{start}-{number}@dinners-against-the-pantry",
      "DTSTAMP:{compact(time.date(now))}T000000Z",
      "DTSTART:{start}",
      "DURATION:PT15M",
      "SUMMARY:{summary}",
      "BEGIN:VALARM",
      "ACTION:DISPLAY",
      "TRIGGER:PT0M",
      "DESCRIPTION:{summary}",
      "END:VALARM",
      "END:VEVENT",
    ])
  }

  lines.push("END:VCALENDAR")
  lines.map(line => "{folded(line)}\r\n").join("")
}

fn compact(day: Date) -> Text { "{day}".replace("-", "") }

// No line may be longer than 75 bytes. One that begins with a space continues the last.
fn folded(line: Str) -> Text {
  start = line.first_bytes(74)
  if start.size == line.size { start } else { "{start}\r\n {folded(line[start.size..])}" }
}

expect folded("é".repeat(40)) == "{"é".repeat(37)}\r\n ééé"
