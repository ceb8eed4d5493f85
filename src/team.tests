// What the scenes share. Each begins on Monday, March 1, 2027, just after 09:00 UTC.
import time
import ../share/hour { Hour }

pub fn march(day: Int, hour: Int) -> Hour {
  (time.Date.of(2027, 3, day) else panic("March has no such day")).start_of_day() + 1h * hour
}

pub fn tuesday(hours: [Int]) -> List<Hour> { hours.map(hour => march(2, hour)) }
