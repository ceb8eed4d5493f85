// What disabled negotiators have left that a customer is still waiting for, by the offers' ids.
pub data LeftBehind {
  open_offers: Set<Text> = Set(),
  coming_calls: Set<Text> = Set(),  // Those that haven't begun.
}
