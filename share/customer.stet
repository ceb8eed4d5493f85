// A form shows the message that follows each `where`.
pub type CustomerName = Text
  where not it.is_blank() and it.char_count() <= 80,
    "Enter the customer's name, in up to 80 characters."

pub type Note = Text where it.char_count() <= 1_000, "Keep the note to 1,000 characters."

// `note` is for the lawyer. `zone` is a name such as Europe/Paris, or none for the negotiator's
// own.
pub data Customer { name: CustomerName, note: Note = "", zone: Text? = none }
