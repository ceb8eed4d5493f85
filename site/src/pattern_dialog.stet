// The lawyer's form for posting the same hours on many days, or taking them back.
import calls
import locale
import time { Date, TimeOfDay }
import widgets/dialog
import widgets/toasts
import ../../share/hour { Hour }
import ../../src/hours
import ./layout { Field }
import ./times { local_day, local_hour }
import ./week { hours_between }

data Pattern { first_day: Date, last_day: Date, weekdays: List<Int>, starts: Int, ends: Int }

fn Pattern.check(self) {
  if not (0 <= time.days_between(@first_day, @last_day) <= 366) {
    fail calls.invalid("Choose a day that's up to a year after the first.", field: "last_day")
  }

  if @ends <= @starts {
    fail calls.invalid("Choose a time that's after the start.", field: "ends")
  }
}

fn Pattern.hours_after(self, now: Hour) -> List<Hour> {
  hours_between(@first_day, @last_day).filter(hour => {
    hour > now and @weekdays.has(local_day(hour).weekday()) and @starts <= local_hour(hour) < @ends
  })
}

pub table Purpose | question: Str                | button: Str {
  post            | "When can you take calls?"   | "Post them"
  clear           | "When can't you take calls?" | "Take them back"
}

pub view PatternDialog(purpose: Purpose, now: Hour, on.close) {
  live today = local_day(now)
  live last_day = if purpose is :post { @today.plus_days(13) else @today } else { @today }

  action send(pattern: Pattern) {
    skip if running

    pattern.check()
    match purpose {
      :post => await post(pattern.hours_after(now))
      :clear => await clear(pattern.hours_after(now))
    }

    await on.close()
  }

  <dialog.Dialog aria-label={purpose.question} on.close={on.close()}>
    <form on.submit={send(form)}>
      <h2>{purpose.question}</h2>
      <div class="pair">
        <Field label="First day" name="first_day" type="date" value="{@today}" required/>
        <Field label="Last day" name="last_day" type="date" value="{@last_day}" required/>
        <div><label>"From" <HourSelect now={now} name="starts" value="9"/></label></div>
        <div><label>"Until" <HourSelect now={now} name="ends" value="12"/></label></div>
      </div>
      <fieldset>
        <legend>"On these days"</legend>
        <div class="weekdays">
          for weekday in 1..=7 {
            <label>
              <input type="checkbox" name="weekdays" value="{weekday}" checked={weekday <= 5}/>
              {locale.weekday_name(weekday, short: true)}
            </label>
          }
        </div>
      </fieldset>
      <footer>
        <button type="button" on.click={on.close()}>"Cancel"</button>
        <button class="primary">{purpose.button}</button>
      </footer>
    </form>
  </dialog.Dialog>
}

fn post(wanted: List<Hour>) {
  count = await Server.hours.post(wanted)
  toasts.show("Posted {count.with_noun("new hour", "new hours")}.", kind: :success)
}

fn clear(unwanted: List<Hour>) {
  cleared = await Server.hours.clear(unwanted)
  toasts.show("Took back {cleared.taken_back.with_noun("hour", "hours")}.", kind: :success)
  if cleared.kept > 0 {
    toasts.show(
      "Kept {cleared.kept} that customers have been offered or have booked.",
      kind: :warning,
      duration: 0s,
    )
  }
}

// `now` shows how many minutes past the reader's hours begin.
view HourSelect(now: Hour, ...select) {
  live first = TimeOfDay { hour: 0, minute: times.local_time(now).minute, second: 0, ms: 0 }

  <select ...>
    for hour in 0..=24 {
      <option value="{hour}">{locale.time(@first.plus(1h * hour))}</option>
    }
  </select>
}
