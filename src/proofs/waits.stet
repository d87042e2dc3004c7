// Lemmas that carry what `follow_player` proves of one player over to the whole log.
part of waits

spec fn are_tickets_of(log: History, player: Str, held: [Ticket]) -> Bool {
  held.all_distinct(ticket => ticket.id)
    and every ticket in held { ticket.players.has(player) and log.tickets.has(ticket) }
    and every ticket in log.tickets { not ticket.players.has(player) or held.has(ticket) }
}

proof fn holds_each_ticket_once(log: History, player: Str, held: [Ticket]) {
  require are_tickets_of(log, player, held)
  claim every id: Text {
    held.count(ticket => ticket.id == id) == Int(has_ticket(log, player, id))
  }
}

proof fn other_tickets_are_irrelevant(log: History, wait: Wait, held: [Ticket], limits: Limits) {
  require are_tickets_of(log, wait.player, held)
  require wait.takes_in(held, limits) and wait.is_judged_in_time(held, log.end, limits)
  require wait.is_spent_on(held, log.entries_of(wait.player), log.end, limits)
  claim wait.takes_in(log.tickets, limits) and wait.is_judged_in_time(log.tickets, log.end, limits)
  claim wait.is_spent_on(log.tickets, log.entries_of(wait.player), log.end, limits)
}

proof fn adds_only_own_tickets(waits: [Wait], own: [Wait], player: Str) {
  require every wait in own { wait.player == player }
  claim every other: Text {
    every id: Text {
      times_held(waits + own, other, id)
        == times_held(waits, other, id)
          + if other == player { times_held(own, player, id) } else { 0 }
    }
  }
}
