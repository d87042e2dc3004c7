// Why `rebuild`'s claims hold: what's true partway through the loops, and the lemmas that carry
// what `follow_player` proves of one player over to the whole log.
part of waits

// Whether these waits meet all of `rebuild`'s claims, going by just one player's tickets.
spec fn are_waits_on(
  waits: [Wait],
  player: Str,
  held: [Ticket],
  entries: [Moment],
  log_end: Moment,
  limits: Limits,
) -> Bool {
  every wait in waits {
    wait.player == player and wait.agrees_with(held, entries, log_end, limits)
  }
    and are_in_turn(waits, limits)
    and every id: Text {
      times_held(waits, player, id) == held.count(ticket => ticket.id == id)
    }
}

// Whether the wait meets the claims about each wait, going by these tickets and entries.
spec fn Wait.agrees_with(
  self,
  all: [Ticket],
  entries: [Moment],
  log_end: Moment,
  limits: Limits,
) -> Bool {
  (if @outcome is :played { entries.has(@end) })
    and @stops_at_first(entries, limits)
    and any ticket in all { ticket.players.has(@player) and ticket.queued_at == @start }
    and @takes_in(all, limits)
    and @is_spent_on(all, entries, log_end, limits)
    and @is_judged_in_time(all, log_end, limits)
}

spec fn are_in_turn(waits: [Wait], limits: Limits) -> Bool {
  every j in 0..waits.size {
    every i in 0..j { waits[i].is_over_before(waits[j], limits) }
  }
}

// Whether the chain is the restarts on the tickets just before `held[index]`, with no entry during
// them.
spec fn is_in_progress(
  chain: [Attempt],
  held: [Ticket],
  index: Int,
  entries: [Moment],
  limits: Limits,
) -> Bool {
  first = index - chain.size
  0 <= first
    and index <= held.size
    and has_no_gaps(chain)
    and all_restart(chain)
    and every i, attempt in chain { attempt.is_account_of(held[first + i], attempt.end, limits) }
    and (if 0 < first < held.size { held[first - 1].queued_at < held[first].queued_at })
    and (if chain.size > 0 {
      index < held.size
        and chain[0].start == held[first].queued_at
        and chain[chain.size - 1].end == held[index].queued_at
        and every at in entries { at < chain[0].start or held[index].queued_at <= at }
    })
}

// Whether the waits came one after another, and were all over before `held[first]` was queued.
spec fn are_over_before(waits: [Wait], held: [Ticket], first: Int, limits: Limits) -> Bool {
  are_in_turn(waits, limits)
    and (if 0 <= first < held.size {
      every wait in waits {
        wait.end < held[first].queued_at and not wait.is_open_at(held[first].queued_at, limits)
      }
    })
}

spec fn is_each_held_once(done: [Ticket], waits: [Wait], chain: [Attempt], player: Str) -> Bool {
  every id: Text {
    times_held(waits, player, id) + chain.count(attempt => attempt.ticket == id)
      == done.count(ticket => ticket.id == id)
  }
}

// Whether these are the waits of everyone but the players who remain.
spec fn are_rebuilt_except(
  waits: [Wait],
  remaining: SpecMap<Text, List<Int>>,
  log: History,
  limits: Limits,
) -> Bool {
  every wait in waits { not remaining.has(wait.player) }
    and every wait in waits {
      wait.agrees_with(log.tickets, log.entries_of(wait.player), log.end, limits)
    }
    and every j in 0..waits.size {
      every i in 0..j { are_apart(waits[i], waits[j], limits) }
    }
    and every player: Text {
      every id: Text {
        times_held(waits, player, id)
          == Int(has_ticket(log, player, id) and not remaining.has(player))
      }
    }
}

spec fn are_tickets_of(log: History, player: Str, held: [Ticket]) -> Bool {
  held.all_distinct(ticket => ticket.id)
    and every ticket in held { ticket.players.has(player) and log.tickets.has(ticket) }
    and every ticket in log.tickets { not ticket.players.has(player) or held.has(ticket) }
}

proof fn carries_over_to_log(
  own: [Wait],
  player: Str,
  held: [Ticket],
  log: History,
  limits: Limits,
) {
  require are_tickets_of(log, player, held)
  require are_waits_on(own, player, held, log.entries_of(player), log.end, limits)
  claim every wait in own {
    wait.agrees_with(log.tickets, log.entries_of(wait.player), log.end, limits)
  } by {
    other_tickets_are_irrelevant(log, wait, held, limits)
  }

  claim every id: Text {
    times_held(own, player, id) == Int(has_ticket(log, player, id))
  }

  holds_each_ticket_once(log, player, held)
}

proof fn holds_each_ticket_once(log: History, player: Str, held: [Ticket]) {
  require are_tickets_of(log, player, held)
  claim every id: Text {
    held.count(ticket => ticket.id == id) == Int(has_ticket(log, player, id))
  }
}

proof fn other_tickets_are_irrelevant(log: History, wait: Wait, held: [Ticket], limits: Limits) {
  require are_tickets_of(log, wait.player, held)
  require wait.agrees_with(held, log.entries_of(wait.player), log.end, limits)
  claim wait.agrees_with(log.tickets, log.entries_of(wait.player), log.end, limits)

  next_move_is_on_own_ticket(log, wait.player, wait.attempts[wait.attempts.size - 1].start, held)
}

proof fn next_move_is_on_own_ticket(log: History, player: Str, since: Moment, held: [Ticket]) {
  require are_tickets_of(log, player, held)
  claim next_move(player, since, held, log.entries_of(player), log.end)
    == next_move(player, since, log.tickets, log.entries_of(player), log.end)
}

proof fn adds_only_own_tickets(waits: [Wait], own: [Wait], player: Str) {
  require every wait in own { wait.player == player }
  claim every other: Text {
    every id: Text {
      times_held(waits + own, other, id)
        == times_held(waits, other, id)
          + if other == player { times_held(own, player, id) } else { 0 }
    }
  }
}
