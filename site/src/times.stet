// Hours and days as the reader sees them, in their device's time zone.
import locale
import time { Date }

pub fn local_day(moment: Moment) -> Date { time.date(wall_clock(moment)) }
pub fn local_time(moment: Moment) -> time.TimeOfDay { time.time_of_day(wall_clock(moment)) }
pub fn local_hour(moment: Moment) -> Int { local_time(moment).hour }

fn wall_clock(moment: Moment) -> Moment { moment + (locale.utc_offset(moment) else 0s) }

// As in "Tue, Mar 2".
pub fn day_text(day: Date) -> Text {
  "{locale.date(day, :short_weekday)}, {locale.date(day, :month_and_day)}"
}

// As in "Tue, Mar 2, 9:00 AM".
pub fn hour_text(hour: Moment) -> Text { "{day_text(local_day(hour))}, {locale.moment_time(hour)}" }

// As in "Tuesday, March 2, 2027 at 9:00 AM", for a customer in this zone.
pub fn full_time(hour: Moment, zone: Str) -> Text {
  "{locale.moment_date(hour, :full, zone)} at {locale.moment_time(hour, zone: zone)}"
}

pub fn zone_text(name: Str) -> Text { name.replace("_", " ") }
pub fn own_zone() -> Text { locale.zone_name() else "UTC" }

// As in "Wed 1:00 AM for them", for a customer in this zone.
pub fn their_time(hour: Moment, zone: Str) -> Text {
  "{locale.moment_date(hour, :short_weekday, zone)} {locale.moment_time(hour, zone: zone)} for them"
}
