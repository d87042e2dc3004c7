// Follows each player through their tickets, and joins those into whole waits.
part proofs/waits

import ./attempts { Attempt, Limits, Next, Outcome }
import ./history { History }
import ./phases { Phases }
import ./queues
import ./tickets { Ticket }

pub type Wait {
  pub readonly player: Text,
  pub readonly start: Moment,
  pub readonly end: Moment,
  pub readonly phases: Phases,
  pub readonly outcome: Outcome,
  pub readonly attempts: List<Attempt>,
}
  // A player's phases add up exactly to their whole wait.
  claim @phases.cover(@start, @end)
  claim @attempts.size > 0

  // Its attempts fill it from start to end, and each one but the last ends in a restart.
  claim has_no_gaps(@attempts) and all_restart(@attempts[..@attempts.size - 1])
  claim @start == @attempts[0].start and @end == @attempts[@attempts.size - 1].end
  claim @attempts[@attempts.size - 1].ending == :over(@outcome)

  // No time moves from one phase to another when the attempts are joined.
  claim is_sum_of(@phases, @attempts)

pub fn Wait.length(self) -> Duration { @end - @start }
pub fn Wait.restarts(self) -> Int { @attempts.size - 1 }
pub fn Wait.last_attempt(self) -> read Attempt { @attempts[@attempts.size - 1] }

fn Wait.new(player: Str, take chain: List<Attempt>, outcome: Outcome) -> Wait {
  proved require chain.size > 0 and has_no_gaps(chain) and all_restart(chain[..chain.size - 1])
  proved require chain[chain.size - 1].ending == :over(outcome)
  claim result.player == player and result.outcome == outcome and result.attempts == old chain
  claim result.start == (old chain)[0].start and result.end == (old chain)[old chain.size - 1].end

  start = chain[0].start
  var end = start, total = Phases {}
  for index, attempt in chain {
    invariant end == if index == 0 { start } else { chain[index - 1].end }

    // Each attempt begins where the last one ended, which is why the phases add up.
    invariant total.cover(start, end) and is_sum_of(total, chain[..index])

    total = total.plus(attempt.phases)
    end = attempt.end
  }

  Wait { player, start, end, phases: total, outcome, attempts: chain }
}

// Every player's waits, in the order in which they began.
pub fn rebuild(log: History, limits: Limits) -> List<Wait> {
  // A wait is a success only if it ends as that very player enters a match.
  claim every wait in result {
    if wait.outcome is :played {
      log.entries.get(wait.player) is some(times) and times.has(wait.end)
    }
  }

  // A player's first entry during a wait always ends it, as a success.
  claim every wait in result {
    if log.entries.get(wait.player) is some(times) { wait.stops_at_first(times, limits) }
  }

  // A wait begins with a ticket that the player is on, and so never with a party's earlier ticket.
  claim every wait in result { was_queued(log, wait.player, wait.start) }

  // A fresh ticket never resets the clock, whether or not the one before it was canceled.
  claim every wait in result { wait.takes_in(log.tickets, limits) }

  // Every part of a wait is on a ticket of that player's, and none is after they gave up.
  claim every wait in result {
    wait.is_spent_on(log.tickets, log.entries_of(wait.player), log.end, limits)
  }

  // Nobody has given up or is lost until the log has gone on for long enough to tell.
  claim every wait in result { wait.is_judged_in_time(log.tickets, log.end, limits) }

  // One player's waits don't overlap or even touch, so no time counts twice and no entry ends two.
  claim every j in 0..result.size {
    every i in 0..j { are_apart(result[i], result[j], limits) }
  }

  // A player's waits hold each ticket that names them exactly once, and no other ticket.
  claim every player: Text {
    every id: Text {
      times_held(result, player, id) == Int(has_ticket(log, player, id))
    }
  }

  var waits = List<Wait>()
  by_player = queues.tickets_by_player(log.tickets)
  for player, positions in by_player {
    invariant are_rebuilt_except(waits, _rest, log, limits)

    held = queues.in_queue_order(log.tickets, positions, log.end, limits)
    own = follow_player(player, held, log.entries_of(player), log.end, limits)
    proof carries_over_to_log(own, player, held, log, limits)
    proof adds_only_own_tickets(waits, own, player)
    waits.append(own)
  }

  waits.sort_by(wait => (wait.start, wait.player[..]))
  waits
}

// One player's waits. `held` and `entries` are that player's own, earliest first.
fn follow_player(
  player: Str,
  held: [read Ticket],
  entries: [Moment],
  log_end: Moment,
  limits: Limits,
) -> List<Wait> {
  proved require history.is_rising(entries) and queues.is_earliest_first(held)
  proved require every ticket in held { ticket.players.has(player) and ticket.queued_at <= log_end }
  proved require every at in entries { at <= log_end }
  claim are_waits_on(result, player, held, entries, log_end, limits)

  // `chain` holds the attempts of the wait that's in progress.
  var waits = List<Wait>(), chain = List<Attempt>()
  for index, ticket in held {
    invariant is_in_progress(chain, held, index, entries, limits)
    invariant are_over_before(waits, held, index - chain.size, limits)
    invariant every wait in waits { wait.agrees_with(held, entries, log_end, limits) }
    invariant is_each_held_once(held[..index], waits, chain, player)

    next = what_follows(ticket.queued_at, held.get(index + 1)?.queued_at, entries, log_end)
    attempt = Attempt(ticket, next, limits)
    ending = attempt.ending
    prove if ending is :over(_) {
      next.at == next_move(player, ticket.queued_at, held, entries, log_end)
    }

    chain.push(attempt)
    if ending is :over(outcome) { waits.push(Wait(player, replace(edit chain, []), outcome)) }
  }

  waits
}

// An entry belongs to the player's latest ticket, even one that was queued at the same instant.
fn what_follows(
  queued_at: Moment,
  requeued_at: Moment?,
  entries: [Moment],
  log_end: Moment,
) -> Next {
  proved require history.is_rising(entries)
  claim match result.kind {
    :entry => entries.has(result.at) and queued_at <= result.at
    :ticket => requeued_at == result.at
    :end_of_log => requeued_at is none and result.at == log_end
  }

  // It's the first thing to happen, so no entry or ticket is skipped.
  claim every at in entries {
    at < queued_at or (result.kind is not :end_of_log and result.at <= at)
  }

  claim if result.kind is :entry and requeued_at is some(requeued) { result.at < requeued }

  entered_at = entries.get(entries.partition_point(at => at < queued_at))
  match (entered_at, requeued_at) {
    (some(at), some(requeued)) if at < requeued => Next { kind: :entry, at }
    (some(at), none) => Next { kind: :entry, at }
    (_, some(at)) => Next { kind: :ticket, at }
    (none, none) => Next { kind: :end_of_log, at: log_end }
  }
}

// The terms of the claims follow.

spec fn has_no_gaps(chain: [Attempt]) -> Bool {
  every i in 1..chain.size { chain[i - 1].end == chain[i].start }
}

spec fn all_restart(chain: [Attempt]) -> Bool {
  every attempt in chain { attempt.ending is :restarted(_) }
}

spec fn is_sum_of(total: Phases, chain: [Attempt]) -> Bool {
  total.searching.micros() == chain.sum(attempt => attempt.phases.searching.micros())
    and total.confirming.micros() == chain.sum(attempt => attempt.phases.confirming.micros())
    and total.startup.micros() == chain.sum(attempt => attempt.phases.startup.micros())
}

// Whether a ticket or an entry of the player's at this time belongs to this wait. One that comes
// soon after a cancel or a silence still does, since the player hasn't left yet.
pub spec fn Wait.is_open_at(self, at: Moment, limits: Limits) -> Bool {
  @start <= at and match @outcome {
    :played => at <= @end
    :gave_up => at - @end <= limits.give_up_after
    :lost => at - @end <= limits.lost_after
    :unfinished => true
  }
}

// Whether no entry comes while the wait is open, except the one that ends it as played.
spec fn Wait.stops_at_first(self, entries: [Moment], limits: Limits) -> Bool {
  every at in entries {
    if @is_open_at(at, limits) { @outcome is :played and @end == at }
  }
}

spec fn was_queued(log: History, player: Str, at: Moment) -> Bool {
  any ticket in log.tickets { ticket.players.has(player) and ticket.queued_at == at }
}

// Whether each of the player's tickets that's queued while the wait is open is part of it.
spec fn Wait.takes_in(self, all: [Ticket], limits: Limits) -> Bool {
  every ticket in all {
    if ticket.players.has(@player) and @is_open_at(ticket.queued_at, limits) {
      any attempt in @attempts { attempt.ticket == ticket.id }
    }
  }
}

// Whether each attempt is a true account of a ticket that names the player, going by the matches
// that it had before they moved on.
spec fn Wait.is_spent_on(
  self,
  all: [Ticket],
  entries: [Moment],
  log_end: Moment,
  limits: Limits,
) -> Bool {
  moved_on = next_move(@player, @attempts[@attempts.size - 1].start, all, entries, log_end)
  every attempt in @attempts {
    until = if attempt.ending is :restarted(_) { attempt.end } else { moved_on }
    any ticket in all {
      ticket.players.has(@player) and attempt.is_account_of(ticket, until, limits)
    }
  }
}

// When a player who stayed on a ticket from `since` has their next ticket or entry, or else when
// the log ends.
spec fn next_move(
  player: Str,
  since: Moment,
  all: [Ticket],
  entries: [Moment],
  log_end: Moment,
) -> Moment {
  later = all.filter(ticket => ticket.players.has(player) and ticket.queued_at > since)
  requeued = later.map(ticket => ticket.queued_at).min() else log_end
  min(requeued, entries.filter(at => at >= since).min() else log_end)
}

// Whether a wait that wasn't played is unfinished exactly when the log ends too soon to tell.
spec fn Wait.is_judged_in_time(self, all: [Ticket], log_end: Moment, limits: Limits) -> Bool {
  match @outcome {
    :played => true
    :gave_up | :lost => @end < log_end and not @is_open_at(log_end, limits)
    :unfinished => any ticket in all {
      ticket.id == @attempts[@attempts.size - 1].ticket
        and attempts.is_in_time(ticket, log_end, limits)
        and @end == min(ticket.cancel?.at else log_end, log_end)
    }
  }
}

spec fn are_apart(a: Wait, b: Wait, limits: Limits) -> Bool {
  a.player != b.player or a.is_over_before(b, limits) or b.is_over_before(a, limits)
}

// Whether this wait was over before the other began, and too long before for the other to be a
// restart.
pub spec fn Wait.is_over_before(self, other: Wait, limits: Limits) -> Bool {
  @end < other.start and not @is_open_at(other.start, limits)
}

// How many times the player's waits hold the ticket with this id.
pub spec fn times_held(waits: [Wait], player: Str, id: Str) -> Int {
  waits.sum(wait => if wait.player == player {
    wait.attempts.count(attempt => attempt.ticket == id)
  } else {
    0
  })
}

spec fn has_ticket(log: History, player: Str, id: Str) -> Bool {
  any ticket in log.tickets { ticket.id == id and ticket.players.has(player) }
}
