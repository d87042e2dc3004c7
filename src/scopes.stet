// Chooses what a report covers. It only picks among the whole log's waits, and changes none.
part proofs/scopes

import ./attempts { Attempt, Limits }
import ./history { History }
import ./members { Members }
import ./regions { Regions }
import ./tickets { Ticket }
import ./waits { Wait }
import ./windows { Window }

// `Scope {}` covers everything.
pub data Scope { window: Window = Window {}, regions: Regions = Regions {} }

fn Scope.has(self, at: Moment, region: Str) -> Bool { @window.has(at) and @regions.has(region) }

pub fn Scope.has_ticket(self, ticket: Ticket) -> Bool { @has(ticket.queued_at, ticket.region) }

fn Scope.has_wait(self, wait: Wait) -> Bool { @has(wait.start, wait.last_attempt().region) }

fn Scope.has_restart(self, attempt: Attempt) -> Bool {
  attempt.ending is :restarted(_) and @has(attempt.end, attempt.region)
}

// The waits that a list shows. With no players named, they're everyone's.
pub fn listed(take all: List<Wait>, players: [Text], scope: Scope) -> List<Wait> {
  // The options only choose among the waits. They change none of them, and keep them in order.
  claim result == (old all).filter(wait => {
    is_chosen_wait(wait, scope) and (players.is_empty() or players.has(wait.player))
  })

  named = Set.of(players)
  all.retain(wait => scope.has_wait(wait) and (named.is_empty() or named.has(wait.player)))
  all
}

// What a summary counts. `all` is every wait in the log, since one that began before the window may
// restart inside it, and one that ended in another region may have restarted in these.
pub fn gather(all: [Wait], scope: Scope) -> Members {
  claim result.waits == waits_in(all, scope) and result.restarts == restarts_in(all, scope)
  claim if scope.is_unlimited() {
    result.waits == all and result.restarts.size == all.sum(wait => wait.attempts.size - 1)
  }

  var waits = List<read Wait>(), restarts = List<read Attempt>()
  for done, wait in all {
    invariant waits == waits_in(all[..done], scope) and restarts == restarts_in(all[..done], scope)
    invariant if scope.is_unlimited() {
      restarts.size == all[..done].sum(each => each.attempts.size - 1)
    }

    if scope.has_wait(wait) { waits.push(wait) }
    for attempt in wait.attempts {
      if scope.has_restart(attempt) { restarts.push(attempt) }
    }
  }

  Members { waits, restarts }
}

// The terms of the claims follow. They don't call Scope's own tests, which they're here to check.

pub spec fn Scope.is_unlimited(self) -> Bool { @window == Window {} and @regions.names.is_empty() }

// A wait is in a window if it began there, however late it ends. It's in its last ticket's region,
// wherever its other tickets were.
spec fn is_chosen_wait(wait: Wait, scope: Scope) -> Bool {
  scope.window.has(wait.start) and scope.regions.has(wait.attempts[wait.attempts.size - 1].region)
}

// A restart is in the region of the ticket that was left, and in the window where the next one was
// queued, which is when the attempt ends. It doesn't matter when its wait began, or where it ended.
spec fn is_chosen_restart(attempt: Attempt, scope: Scope) -> Bool {
  attempt.ending is :restarted(_)
    and scope.window.has(attempt.end)
    and scope.regions.has(attempt.region)
}

pub spec fn waits_in(all: [Wait], scope: Scope) -> [Wait] {
  all.filter(wait => is_chosen_wait(wait, scope))
}

pub spec fn restarts_in(all: [Wait], scope: Scope) -> [Attempt] {
  all.flat_map(wait => wait.attempts.filter(attempt => is_chosen_restart(attempt, scope)))
}
