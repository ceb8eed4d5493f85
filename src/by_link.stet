// What a customer sees and does by their offer's link. Nothing here asks who is signed in, since
// it's all the customer's doing even in a colleague's browser.
import calls
import server/backend { Now, Tx }
import ../share/hour { Hour }
import ../share/status { Status }
import ./access
import ./account
import ./notices
import ./outcomes
import ./state { Offer, State }

// This has no offer's id, since those are counted, and so tell of the others.
pub data LinkedOffer {
  negotiator: Text,
  zone: Text?,
  status: Status,
  free: List<Hour>,  // Earliest first.
  has_call_begun: Bool,
  has_asked: Bool,  // For other times.
}

// Returns none if the link doesn't work.
export query offer(db: State, now: Now, code: Text) -> LinkedOffer? by anyone {
  claim succeeds and (result is none) == (every id: Text { not db.is_link_to(id, code) })

  // All of it is about the link's own offer.
  claim every id: Text {
    if succeeds and db.is_link_to(id, code) and result is some(shown) {
      db.offers.row(id) is some(row)
        and shown.negotiator == (db.names.row(row.negotiator_id) else "")
        and shown.status == row.status
        and shown.has_asked == row.wants_other_times
        and shown.has_call_begun == (row.status is :booked(begins) and begins <= now)
        and every hour: Hour {
          shown.free.has(hour) == (db.board.holds(id, hour) and hour > now)
        }
    }
  }

  (id, saved) = try access.offer_by_link(db, code)
  LinkedOffer {
    negotiator: account.name_of(db, saved.negotiator_id),
    zone: access.zone_by_link(db, code),
    status: saved.status,
    free: db.board.free_hours(id, now),
    has_call_begun: saved.status is :booked(hour) and hour <= now,
    has_asked: saved.wants_other_times,
  }
}

// This takes any moment, so that one that's not on the hour gets the same refusal as the rest.
export mutation book(edit db: State, edit tx: Tx, code: Text, time: Moment) by anyone {
  // It takes an offer's present link, and one of that offer's free hours.
  claim if (old db).is_valid() {
    succeeds == (any id: Text, hour: Hour {
      (old db).is_link_to(id, code)
        and (old db).board.holds(id, hour)
        and hour == time
        and hour > (old tx).now
    })
  }

  // That offer gets the call, and no other ends or is edited.
  claim every id: Text {
    if succeeds and (old db).is_link_to(id, code) {
      db.offers.row(id) is some(row)
        and row.status is :booked(hour)
        and hour == time
        and row.decided_by is none
    } else {
      identical(db.offers.row(id), (old db).offers.row(id))
    }
  }

  // The others lose just that hour.
  claim every id: Text, hour: Hour {
    if not (old db).is_link_to(id, code) and hour != time {
      db.board.holds(id, hour) == (old db).board.holds(id, hour)
    }
  }

  claim identical(db, State { ..old db, offers: db.offers, board: db.board })

  (id, saved) = access.open_offer_by_link(db, code)
  hour = db.board.free_hours(id, tx.now).first_where(free => free == time)
    else fail calls.invalid("That time is no longer available")
  outcomes.book(edit db, edit tx, id, saved, hour, by: none)
}

export mutation ask_for_other_times(edit db: State, edit tx: Tx, code: Text) by anyone {
  claim succeeds == (any id: Text {
    (old db).is_link_to(id, code) and (old db).offers.row(id)?.status == :open
  })

  // That offer is marked, and nothing else changes.
  claim every id: Text {
    if succeeds and (old db).is_link_to(id, code) {
      (old db).offers.row(id) is some(row)
        and db.offers.row(id) == Offer { ..row, wants_other_times: true }
    } else {
      identical(db.offers.row(id), (old db).offers.row(id))
    }
  }

  claim identical(db, State { ..old db, offers: db.offers })

  (id, saved) = access.open_offer_by_link(db, code)
  if saved.wants_other_times { return }
  db.offers.put(id, Offer { ..saved, wants_other_times: true })
  notices.tell(edit tx, db, id, :other_times, except: none)
}
