// Finds each player's tickets, and puts them in the order in which they were queued.
import ./attempts { Limits }
import ./tickets { Ticket }

// The positions of each player's tickets.
pub fn tickets_by_player(all: [Ticket]) -> Map<Text, List<Int>> {
  proved require every ticket in all { ticket.players.all_distinct(player => player) }
  claim every player, positions in result {
    positions.all_distinct(position => position) and every position in positions {
      0 <= position < all.size and all[position].players.has(player)
    }
  }

  claim every position, ticket in all {
    every player in ticket.players {
      result.get(player) is some(positions) and positions.has(position)
    }
  }

  var by_player = Map<Text, List<Int>>()
  for position, ticket in all {
    invariant every player, positions in by_player {
      positions.all_distinct(p => p)
        and every p in positions { 0 <= p < position and all[p].players.has(player) }
    }

    for done, player in ticket.players {
      invariant every other, positions in by_player {
        positions.all_distinct(p => p) and every p in positions {
          0 <= p <= position
            and all[p].players.has(other)
            and (p < position or ticket.players[..done].has(other))
        }
      }

      by_player.get_or_insert(player, []).push(position)
    }
  }

  by_player
}

pub spec fn is_earliest_first(held: [read Ticket]) -> Bool {
  every j in 0..held.size {
    every i in 0..j { held[i].queued_at <= held[j].queued_at }
  }
}

// The tickets are borrowed, since a copy for each member would be quadratic in a party's size.
pub fn in_queue_order(
  all: [Ticket],
  positions: [Int],
  log_end: Moment,
  limits: Limits,
) -> List<read Ticket> {
  require every position in positions { 0 <= position < all.size }
  proved require all.all_distinct(ticket => ticket.id)
    and positions.all_distinct(position => position)
  claim result.size == positions.size and result.all_distinct(ticket => ticket.id)
  claim every ticket in result {
    any position in positions { all[position] == ticket }
  }

  claim every position in positions {
    any ticket in result { all[position] == ticket }
  }

  claim is_earliest_first(result)

  var held = List<read Ticket>()
  for position in positions { held.push(all[position]) }
  held.sort_by(ticket => queue_order(ticket, log_end, limits))
  held
}

// An optional time that can be sorted. The Bool says which end a missing time goes to.
type Rank = (Bool, Moment)

// Of tickets that were queued at the same instant, the player stayed on one that held a match, then
// on the one that lasted longest, then on the one that got furthest. The id only decides between
// tickets whose times are all equal. This goes by the whole log, even after the player moved on.
fn queue_order(
  ticket: Ticket,
  log_end: Moment,
  limits: Limits,
) -> (Moment, Bool, Rank, Rank, Rank, Str) {
  start = ticket.queued_at
  canceled_at = ticket.timely_cancel(ticket.last_heard_by(log_end), limits.lost_after)?.at
  canceled = (canceled_at is none, canceled_at else start)
  confirmed = (ticket.confirmed_at is not none, ticket.confirmed_at else start)
  matched = (ticket.matched_at is not none, ticket.matched_at else start)
  (start, ticket.held_a_match(), canceled, confirmed, matched, ticket.id)
}

// A cancel that's late by the whole log doesn't decide which of two tied tickets a player stayed
// on.
pub proof fn late_cancel_changes_no_order(ticket: Ticket, log_end: Moment, limits: Limits) {
  require (ticket.matched_at else log_end) <= log_end
  require (ticket.confirmed_at else log_end) <= log_end
  require attempts.has_late_cancel(ticket, log_end, limits)
  claim queue_order(ticket, log_end, limits)
    == queue_order(Ticket { ..ticket, cancel: none }, log_end, limits)
}
