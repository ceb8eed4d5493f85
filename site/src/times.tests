import messages { DateStyle, Intl, TimeStyle }
import tzdata
import zone { Zone }
import ../../share/hour { hour_at }

// Puts the reader and the customer both in this zone.
data Clocks { rules: Zone }

Clocks is Intl {
  fn utc_offset_seconds(self, at: Moment, _: messages.Zone) -> Int? { @rules.offset_at(at).seconds }

  fn format_moment(
    self,
    at: Moment,
    date: DateStyle?,
    clock: TimeStyle?,
    shown_in: messages.Zone,
  ) -> Text? {
    // A plain date is formatted at a fixed offset.
    offset = shown_in.fixed_offset() else (1s * @rules.offset_at(at).seconds)
    Intl.format_moment(at, date, clock, :offset(offset))
  }

  forward format,
    format_parts,
    translate,
    format_number,
    format_relative_time,
    format_list,
    zone_name,
    first_weekday,
    decimal_mark,
    date_order,
    ranks,
    language_tag,
    language_prefix
}

fn wordings(hour: Moment, name: Str) -> List<Text> {
  [hour_text(hour), dated_time(hour), full_time(hour, name), their_time(hour, name)]
}

// Every hour within two days of a change of the clocks in 2027, for each change.
fn hours_near_changes(rules: Zone) -> List<List<Moment>> {
  var found = List<List<Moment>>()
  var last = time.parse("2027-01-01T00:00:00Z") else panic("it's a time")
  while rules.next_change(last) is some(change) and time.date(change).year == 2027 {
    found.push(List.filled_by(96, step => hour_at(change + 1h * (step - 48))))
    last = change
  }

  found
}

test "in any zone, no two hours read the same, and just the times that happen twice have an offset" {
  set_time_limit(3m)
  for name in tzdata.names() {
    rules = tzdata.load(name) else panic("it's listed")
    with Intl = messages.English {} {
      with Intl = Clocks { rules } {
        for hours in hours_near_changes(rules) {
          texts = hours.flat_map(hour => wordings(hour, name))
          expect Set.of(texts).size == texts.size
          for hour in hours {
            is_repeated = rules.to_moment(rules.to_local(hour)) is :ambiguous(_, _)
            expect wordings(hour, name).all(text => text.contains("(UTC") == is_repeated)
          }
        }
      }
    }
  }
}
