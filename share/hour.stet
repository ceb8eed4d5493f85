// An hour of the lawyer's time goes by the moment that it begins. They all begin on the hour in
// UTC, so two different ones never overlap.
pub type Hour = Moment where it.micros() % 3_600_000_000 == 0, "A call has to begin on the hour."

// Returns the hour that's under way at this moment.
pub fn hour_at(moment: Moment) -> Hour {
  Moment.from_ms(moment.ms().floor_div(3_600_000) * 3_600_000)
}
