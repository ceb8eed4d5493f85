// Says whether an open offer's customer is sure of an hour, and who its rivals are.
import ../../share/calendar { Calendar }
import ../../share/left_behind { LeftBehind }
import ./offer_list { OfferList }
import ./standing { Meter, Standing, StandingBadge }
import ./times { hour_text }

pub view Cover(id: Str, calendar: Calendar, left_behind: LeftBehind) {
  live current = Standing(calendar.board, id, calendar.now)

  <div class="card stack cover">
    <div class="row">
      <h2>"The guarantee"</h2><span class="end"><StandingBadge standing={@current}/></span>
    </div>
    <Meter standing={@current}/>
    if @current.spare >= 0 and @current.short_from is some(hour) {
      <p>
        "Whatever the others choose, an hour will be left for this customer. If they haven't chosen by {hour_text(hour)}, the offer will need another hour."
      </p>
    }
    if not @current.rivals.is_empty() {
      <h3>"Rivals"</h3>
      <OfferList offers={calendar.offers_with(@current.rivals)} left_behind={left_behind}/>
    }
  </div>
}

pub view ShortWarning(id: Str, calendar: Calendar) {
  live current = Standing(calendar.board, id, calendar.now)

  if @current.spare < 0 {
    <div class="alert danger">
      "Hours have gone by, so this customer is no longer sure of a call. Add {@current.missing_hours()}, or withdraw the offer."
    </div>
  }
}
