// What the board would be if a negotiator saved the hours that they've picked so far.
import ../../share/board { Board, max_offer_hours }
import ../../share/calendar { Calendar }
import ../../share/hour { Hour }

// Picks are kept as changes to the saved offer, since others may book or change its hours
// meanwhile. A click that undoes another leaves nothing here, or a save could undo their work.
pub data Picks { added: Set<Hour> = Set(), dropped: Set<Hour> = Set() }

pub fn Picks.choose(edit self, hour: Hour, proposed: Proposal) {
  @dropped.swap_remove(hour)
  if not proposed.is_saved(hour) { @added.add(hour) }
}

pub fn Picks.leave_out(edit self, hour: Hour, proposed: Proposal) {
  @added.swap_remove(hour)
  if proposed.is_saved(hour) { @dropped.add(hour) }
}

pub data Proposal { id: Text, now: Hour, hours: List<Hour>, before: Board, after: Board }

pub fn Proposal.new(calendar: Calendar, id: Str, picks: Picks) -> Proposal {
  Calendar { board, now, .. } = calendar
  kept = board.free_hours(id, now).filter(hour => not picks.dropped.has(hour))
  after = board.with_offer(id, kept + picks.added.keys().filter(hour => calendar.is_free(hour)))
  Proposal { id, now, hours: after.free_hours(id, now), before: board, after }
}

pub fn Proposal.with_hour(self, hour: Hour) -> Proposal {
  after = @after.with_offer(@id, @hours + [hour])
  Proposal { ..self, hours: after.free_hours(@id, @now), after }
}

fn Proposal.is_saved(self, hour: Hour) -> Bool { @before.holds(@id, hour) }

pub fn Proposal.spare(self) -> Int { @after.spare(@id, @now) }

// Only its own rivals can be hurt by a change to an offer.
pub fn Proposal.hurt_rivals(self) -> List<Text> {
  @after.rivals(@id, @now).filter(rival => @after.hurts(rival, @before, @now))
}

pub fn Proposal.can_be_saved(self) -> Bool {
  1 <= @hours.size <= max_offer_hours and @after.hurts_nobody(@before, @now)
}
