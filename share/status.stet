import json { Json }
import ./hour { Hour }

// An offer is booked or withdrawn once, and a booked call may then be canceled.
pub type Status = open | booked(Hour) | withdrawn | canceled(Hour)
pub Status is Json

// Tells someone whose screen was out of date why they were refused.
pub table Status.explanation(self) -> Str {
  :open        => "This offer hasn't been booked yet."
  :booked(_)   => "This offer has already been booked."
  :withdrawn   => "This offer has already been withdrawn."
  :canceled(_) => "This offer's call has already been canceled."
}
