// Puts a summary together: the overall figures, the groups, any timeline, and what was left out.
import ./durations
import ./groups { Group }
import ./history { History }
import ./scopes { Scope }
import ./tallies { Tally }
import ./tickets { Ticket }
import ./timeline { Period }
import ./waits { Wait }
import ./windows { PeriodLength }

// The last three counts are of the whole log, whatever the scope.
pub data Summary {
  overall: Tally,
  groups: List<Group>,
  periods: List<Period>?,           // if a timeline was asked for
  median_ticket_search: Duration?,  // what a per-ticket dashboard shows
  tickets_never_queued: Int,
  entries_without_wait: Int,
  invalid_lines: Int,
}

// `all` is every wait in the log, and not just those in the scope.
pub fn summarize(
  log: History,
  all: [Wait],
  invalid_lines: Int,
  scope: Scope,
  period_length: PeriodLength?,
) -> Summary {
  spec chosen = scopes.waits_in(all, scope)
  spec restarts = scopes.restarts_in(all, scope)

  // The overall figures are those of just the waits and restarts in the scope.
  claim result.overall.counts(chosen) and result.overall.measures(chosen)
  claim tallies.are_causes_of(result.overall.causes, restarts)

  // Each of those is in exactly one group, whose figures are those of just its own.
  claim groups.are_groups_of(result.groups, chosen, restarts)

  // A timeline divides the same waits and restarts.
  claim (result.periods is none) == (period_length is none)
  claim if period_length is some(length) and result.periods is some(rows) {
    timeline.is_timeline(rows, chosen, restarts, scope.window, length)
  }

  // With no window or regions, every wait is counted, and every ticket of a wait but its last is a
  // restart.
  claim if scope.is_unlimited() {
    chosen == all
      and result.overall.causes.sum(cause => cause.restarts)
        == all.sum(wait => wait.attempts.size - 1)
  }

  everyone = scopes.gather(all, scope)
  entries = log.entries.map((_, times) => times.size).sum()
  Summary {
    overall: Tally(everyone),
    groups: groups.sum_up(everyone),
    periods: period_length.map(length => timeline.sum_up(everyone, scope.window, length)),
    median_ticket_search: median_search(log.tickets, scope),
    tickets_never_queued: log.tickets_never_queued,
    entries_without_wait: entries - all.count(wait => wait.outcome is :played),
    invalid_lines,
  }
}

// Counts each ticket that is in the scope and found a match once, whatever happened next.
fn median_search(all: [Ticket], scope: Scope) -> Duration? {
  searches = all
    .filter_map(ticket => if scope.has_ticket(ticket) { ticket.search_time() } else { none })
    .sorted()
  if searches.is_empty() { none } else { durations.percentile(searches, 50) }
}
