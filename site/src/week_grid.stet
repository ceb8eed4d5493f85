// One week of the calendar, with buttons to move to another. The caller draws each hour.
import icons { Icon }
import locale
import time { Date }
import ../../share/calendar { Calendar }
import ../../share/hour { Hour }
import ./times { local_day, own_zone, zone_text }
import ./week { Week }

// Shows the week that `day` is in, or this week if that one is over.
pub view WeekGrid(calendar: Calendar, day: Date, on.move: Date, cell: view(Hour)) {
  live today = local_day(calendar.now)
  live monday = if day < @today { @today.monday() } else { day.monday() }
  live shown = Week(@monday, calendar.posted)

  <WeekBar monday={@monday} today={@today} on.move={on.move(value)}/>
  <table class="week" aria-label="The lawyer's week">
    <thead>
      <tr>
        <td></td>
        for date in @shown.days key date {
          <th scope="col" aria-current={if date == @today { "date" }}>
            "{locale.date(date, :short_weekday)} "<b>"{date.day}"</b>
          </th>
        }
      </tr>
    </thead>
    <tbody>
      for row in @shown.rows {
        <tr>
          <th scope="row">
            if @shown.hours_at(@monday, row).first() is some(hour) { {locale.moment_time(hour)} }
          </th>
          for date in @shown.days key date {
            <td>
              for hour in @shown.hours_at(date, row) key hour { cell(hour) }
            </td>
          }
        </tr>
      }
    </tbody>
  </table>
}

view WeekBar(monday: Date, today: Date, on.move: Date) {
  fn move_by(days: Int) {
    if monday.plus_days(days) is some(other) { on.move(other) }
  }

  <div class="row week-bar">
    <button
      type="button"
      class="icon"
      aria-label="Previous week"
      disabled={monday <= today}
      on.click={move_by(-7)}
    >
      <Icon name={icons.chevron_left}/>
    </button>
    <button type="button" class="icon" aria-label="Next week" on.click={move_by(7)}>
      <Icon name={icons.chevron_right}/>
    </button>
    <h2>"Week of {locale.date(monday)}"</h2>
    if monday > today {
      <button type="button" class="ghost small" on.click={on.move(today)}>"This week"</button>
    }
    <small class="muted end">"Times in {zone_text(own_zone())}"</small>
  </div>
}
