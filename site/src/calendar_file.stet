// Writes a call as an iCalendar file (RFC 5545), which Outlook and the like can open.
import time
import ../../share/customer { Customer }
import ../../share/hour { Hour }

const max_line_bytes = 75

pub fn for_call(id: Str, customer: Customer, hour: Hour, now: Moment) -> Text {
  event(id, "Contract call with {customer.name}", customer.note, hour, now)
}

// The customer isn't sent the offer's id, but a site has only one call an hour.
pub fn for_customer(negotiator: Str, hour: Hour, site: Str, now: Moment) -> Text {
  event("{stamp(hour)}@{site}", "Contract call", "Arranged by {negotiator}", hour, now)
}

fn event(id: Str, title: Str, description: Str, hour: Hour, now: Moment) -> Text {
  lines: List<Text> = [
    "BEGIN:VCALENDAR",
    "VERSION:2.0",
    "PRODID:-//Times to Offer//EN",
    "BEGIN:VEVENT",
    "UID:{id}",
    "DTSTAMP:{stamp(now)}",
    "DTSTART:{stamp(hour)}",
    "DTEND:{stamp(hour + 1h)}",
    "SUMMARY:{escaped(title)}",
    "DESCRIPTION:{escaped(description)}",
    "END:VEVENT",
    "END:VCALENDAR",
  ]

  lines.map(line => "{folded(line)}\r\n").join("")
}

fn stamp(moment: Moment) -> Text {
  time.Timestamp.of(moment).format_fixed(0).replace("-", "").replace(":", "")
}

fn escaped(text: Str) -> Text {
  text
    .replace(`\`, `\\`)
    .replace(";", `\;`)
    .replace(",", `\,`)
    .replace("\r", "")
    .replace("\n", `\n`)
}

// A long line goes on in the next one, after a space.
fn folded(line: Str) -> Text {
  start = line.first_bytes(max_line_bytes)
  if start.size == line.size { return line }
  "{start}\r\n{folded(" {line[start.size..]}")}"
}

expect escaped("a,b;c\\\r\nEND:VEVENT") == `a\,b\;c\\\nEND:VEVENT`
expect folded("é".repeat(38)) == "{"é".repeat(37)}\r\n é"
