// Lays hours out by the reader's days and clock.
import time { Date }
import ../../share/calendar { Calendar }
import ../../share/hour { Hour, hour_at }
import ./times { local_day, local_hour }

// A cell usually has one hour. On a night when the clocks change, one has two or none.
pub data Week { days: List<Date>, rows: List<Int>, cells: Map<(Date, Int), List<Hour>> }

const office_opens = 9
const office_closes = 17

// A week shows office hours from Monday to Friday, and grows to fit whatever else is posted.
pub fn Week.new(monday: Date, posted: Set<Hour>) -> Week {
  sunday = monday.plus_days(6) else monday
  hours = hours_between(monday, sunday)
  used = hours.filter(hour => posted.has(hour))
  first = min(office_opens, used.map(hour => local_hour(hour)).min() else office_opens)
  last = max(office_closes - 1, used.map(hour => local_hour(hour)).max() else 0)

  Week {
    days: monday.through(sunday)
      .filter(day => day.weekday() <= 5 or used.any(hour => local_day(hour) == day)),
    rows: List.filled_by(last - first + 1, row => first + row),
    cells: hours.group_by(hour => (local_day(hour), local_hour(hour))),
  }
}

pub fn Week.hours_at(self, day: Date, row: Int) -> List<Hour> { @cells.get((day, row)) else [] }

// Every hour that begins on one of these days, for the reader.
pub fn hours_between(first: Date, last: Date) -> List<Hour> {
  // No time zone is as much as a day from UTC.
  start = first.start_of_day() - 24h
  count = max(0, time.days_between(first, last) + 3) * 24
  List
    .filled_by(count, step => hour_at(start + 1h * step))
    .filter(hour => first <= local_day(hour) <= last)
}

// A calendar opens at the first week that has a free hour, so on a weekend that's the next one.
pub fn opening_day(calendar: Calendar) -> Date {
  local_day(calendar.free_hours().first() else calendar.now)
}
