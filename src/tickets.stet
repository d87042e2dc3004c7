// One queue ticket, with everything that the log says happened to it.

pub data Cancel { at: Moment, reason: Text }

// `cancel` is the earliest, if there were several. A match may be found or confirmed after it,
// since real services race with each other.
pub data Ticket {
  id: Text,
  region: Text,
  players: List<Text>,
  queued_at: Moment,
  matched_at: Moment? = none,
  confirmed_at: Moment? = none,
  cancel: Cancel? = none,
} where is_in_order(queued_at, matched_at, confirmed_at, cancel?.at)

fn is_no_later(first: Moment?, second: Moment?) -> Bool {
  if first is some(earlier) and second is some(later) { earlier <= later } else { true }
}

// Whether the times that are known could all belong to one ticket.
pub fn is_in_order(
  queued: Moment?,
  matched: Moment?,
  confirmed: Moment?,
  canceled: Moment?,
) -> Bool {
  is_no_later(queued, matched)
    and is_no_later(queued, confirmed)
    and is_no_later(queued, canceled)
    and is_no_later(matched, confirmed)
}

// The time of the ticket's latest event up to `until`, other than a cancel. A player's time on it
// goes by when they moved on. Only a tie between tickets goes by the end of the log.
pub fn Ticket.last_heard_by(self, until: Moment) -> Moment {
  if @confirmed_at is some(at) and at <= until { return at }
  if @matched_at is some(at) and at <= until { return at }
  @queued_at
}

// The ticket's cancel, unless it came more than `lost_after` after the ticket was last heard of.
// One that late may be a cleanup of a dead ticket, so it says nothing about the players.
pub fn Ticket.timely_cancel(self, last_heard: Moment, lost_after: Duration) -> read Cancel? {
  if @cancel is some(cancel) and cancel.at - last_heard <= lost_after { cancel } else { none }
}

// When the ticket was canceled, or `limit` if it was still open then.
pub fn Ticket.open_until(self, limit: Moment) -> Moment { min(@cancel?.at else limit, limit) }

// Whether the ticket found a match before it was canceled.
pub fn Ticket.held_a_match(self) -> Bool {
  found_at = @matched_at else @confirmed_at else return false
  if @cancel is some(cancel) { found_at < cancel.at } else { true }
}

// How long the ticket took to find a match, if it found one.
pub fn Ticket.search_time(self) -> Duration? { (try (@matched_at else @confirmed_at)) - @queued_at }
