// Hours and days as the reader sees them, in their device's time zone.
import locale
import time { Date }

pub fn local_day(moment: Moment) -> Date { time.date(wall_clock(moment)) }
pub fn local_time(moment: Moment) -> time.TimeOfDay { time.time_of_day(wall_clock(moment)) }
pub fn local_hour(moment: Moment) -> Int { local_time(moment).hour }

fn wall_clock(moment: Moment) -> Moment { moment + offset_at(moment, "") }

// A time is shown in UTC if its zone isn't known.
fn offset_at(moment: Moment, zone: Str) -> Duration { locale.utc_offset(moment, zone) else 0s }

// As in "Tue, Mar 2".
pub fn day_text(day: Date) -> Text {
  "{locale.date(day, :short_weekday)}, {locale.date(day, :month_and_day)}"
}

// As in "9:00 AM", or "1:00 AM (UTC-5)" if the clocks show that twice. With no zone, it's the
// reader's.
pub fn clock_time(hour: Moment, zone: Str = "") -> Text {
  "{locale.moment_time(hour, zone: zone)}{offset_if_repeated(hour, zone)}"
}

// As in "Mar 2, 2027, 9:00 AM".
pub fn dated_time(hour: Moment) -> Text { "{locale.date_time(hour)}{offset_if_repeated(hour, "")}" }

// When the clocks go back by some amount, they repeat the times that are that near to the change.
fn offset_if_repeated(hour: Moment, zone: Str) -> Text {
  set_back = offset_at(hour - 24h, zone) - offset_at(hour + 24h, zone)
  if set_back <= 0s or offset_at(hour - set_back, zone) == offset_at(hour + set_back, zone) {
    return ""
  }

  minutes = offset_at(hour, zone).ms() / 60_000
  (sign, size) = (if minutes < 0 { "-" } else { "+" }, minutes.abs())
  past: Text = if size % 60 == 0 { "" } else { ":{(size % 60).zero_pad(2)}" }
  " (UTC{sign}{size / 60}{past})"
}

// As in "Tue, Mar 2, 9:00 AM".
pub fn hour_text(hour: Moment) -> Text { "{day_text(local_day(hour))}, {clock_time(hour)}" }

// As in "Tuesday, March 2, 2027 at 9:00 AM", for a customer in this zone.
pub fn full_time(hour: Moment, zone: Str) -> Text {
  "{locale.moment_date(hour, :full, zone)} at {clock_time(hour, zone)}"
}

pub fn zone_text(name: Str) -> Text { name.replace("_", " ") }
pub fn own_zone() -> Text { locale.zone_name() else "UTC" }

// As in "Wed 1:00 AM for them", for a customer in this zone.
pub fn their_time(hour: Moment, zone: Str) -> Text {
  "{locale.moment_date(hour, :short_weekday, zone)} {clock_time(hour, zone)} for them"
}
