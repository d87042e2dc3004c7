// Sums up the waits in a window and some regions, by region and party size.
part timeline

import ./attempts { Attempt }
import ./durations
import ./history { History }
import ./members { Members }
import ./scopes { Scope }
import ./tallies { Tally }
import ./tickets { Ticket }
import ./waits { Wait }
import ./windows { PeriodLength, Window }

pub data Group { region: Text, party_size: Int, tally: Tally }

// The last three counts are of the whole log, whatever the window and the regions.
pub data Summary {
  overall: Tally,
  groups: List<Group>,
  periods: List<Period>?,           // if a timeline was asked for
  median_ticket_search: Duration?,  // what a per-ticket dashboard shows
  tickets_never_queued: Int,
  entries_without_wait: Int,
  invalid_lines: Int,
}

// A wait counts under its last ticket's region and party size.
spec fn is_wait_in_group(wait: Wait, region: Str, party_size: Int) -> Bool {
  last = wait.attempts[wait.attempts.size - 1]
  last.region == region and last.party_size == party_size
}

spec fn Group.members(self, chosen: [Wait]) -> [Wait] {
  chosen.filter(wait => is_wait_in_group(wait, @region, @party_size))
}

// A restart counts under the region and party size of the ticket that was abandoned.
spec fn is_restart_in_group(attempt: Attempt, region: Str, party_size: Int) -> Bool {
  attempt.region == region and attempt.party_size == party_size
}

spec fn Group.restarts(self, restarts: [Attempt]) -> [Attempt] {
  restarts.filter(attempt => is_restart_in_group(attempt, @region, @party_size))
}

// `all` is every wait in the log, and not just those in the scope.
pub fn summarize(
  log: History,
  all: [Wait],
  invalid_lines: Int,
  scope: Scope,
  period_length: PeriodLength?,
) -> Summary {
  spec chosen = scopes.waits_in(all, scope)
  spec restarts = scopes.restarts_in(all, scope)

  // Each wait and each restart that's chosen is in exactly one group, and no group is empty.
  claim every wait in chosen {
    any group in result.groups { is_wait_in_group(wait, group.region, group.party_size) }
  }

  claim every attempt in restarts {
    any group in result.groups { is_restart_in_group(attempt, group.region, group.party_size) }
  }

  claim result.groups.all_distinct(group => (group.region, group.party_size))
  claim every group in result.groups { group.tally.waits > 0 or group.restarts(restarts).size > 0 }
  claim result.groups.sum(group => group.tally.waits) == chosen.size

  // The figures of each group, and of everyone, are those of just its own waits.
  claim result.overall.counts(chosen) and result.overall.measures(chosen)
  claim every group in result.groups { group.tally.counts(group.members(chosen)) }
  claim every group in result.groups { group.tally.measures(group.members(chosen)) }

  // The causes of each group are those of just the restarts on its own tickets.
  claim tallies.are_causes_of(result.overall.causes, restarts)
  claim every group in result.groups {
    tallies.are_causes_of(group.tally.causes, group.restarts(restarts))
  }

  // A timeline divides the same waits and restarts.
  claim (result.periods is none) == (period_length is none)
  claim if period_length is some(length) and result.periods is some(rows) {
    is_timeline(rows, chosen, restarts, scope.window, length)
  }

  // With no window or regions, every wait is counted, and every ticket of a wait but its last is a
  // restart.
  claim if scope.is_unlimited() {
    chosen == all
      and result.overall.causes.sum(cause => cause.restarts)
        == all.sum(wait => wait.attempts.size - 1)
  }

  everyone = scopes.gather(all, scope)
  var groups = List<Group>()
  by_group = split_by(
    everyone,
    wait => (wait.last_attempt().region, wait.last_attempt().party_size),
    attempt => (attempt.region, attempt.party_size),
  )

  for (region, party_size), members in by_group {
    invariant groups.sum(group => group.tally.waits)
        + _rest.entry_list().sum(entry => entry.value.waits.size)
      == chosen.size
    invariant every group in groups { group.tally.counts(group.members(chosen)) }
    invariant every group in groups { group.tally.measures(group.members(chosen)) }
    invariant every group in groups {
      tallies.are_causes_of(group.tally.causes, group.restarts(restarts))
    }

    invariant every group in groups { group.tally.waits > 0 or group.restarts(restarts).size > 0 }

    prove members.waits == chosen.filter(wait => is_wait_in_group(wait, region, party_size))
    prove members.restarts
      == restarts.filter(attempt => is_restart_in_group(attempt, region, party_size))
    groups.push(Group { region, party_size, tally: Tally(members) })
  }

  groups.sort_by(group => (group.region[..], group.party_size))
  entries = log.entries.map((_, times) => times.size).sum()
  Summary {
    overall: Tally(everyone),
    groups,
    periods: period_length.map(length => timeline(everyone, scope.window, length)),
    median_ticket_search: median_search(log.tickets, scope),
    tickets_never_queued: log.tickets_never_queued,
    entries_without_wait: entries - all.count(wait => wait.outcome is :played),
    invalid_lines,
  }
}

// Whether each key has just its own waits and restarts, none is left out, and no key has nothing.
spec fn is_split_of<K: Key>(
  by_key: Map<K, Members>,
  all: [Wait],
  restarts: [Attempt],
  key_of_wait: fn(Wait) -> K,
  key_of_restart: fn(Attempt) -> K,
) -> Bool {
  by_key.entry_list().sum(entry => entry.value.waits.size) == all.size
    and every wait in all { by_key.has(key_of_wait(wait)) }
    and every attempt in restarts { by_key.has(key_of_restart(attempt)) }
    and every key, members in by_key {
      members.waits.size + members.restarts.size > 0
        and members.waits == all.filter(wait => key_of_wait(wait) == key)
        and members.restarts == restarts.filter(attempt => key_of_restart(attempt) == key)
    }
}

fn split_by<K: Key + Copy>(
  everyone: Members,
  key_of_wait: fn(Wait) -> K,
  key_of_restart: fn(Attempt) -> K,
) -> Map<K, Members> {
  claim is_split_of(result, everyone.waits, everyone.restarts, key_of_wait, key_of_restart)
  claim result.entry_list().sum(entry => entry.value.restarts.size) == everyone.restarts.size

  var by_key = Map<K, Members>()
  for done, wait in everyone.waits {
    invariant is_split_of(by_key, everyone.waits[..done], [], key_of_wait, key_of_restart)
    invariant by_key.entry_list().sum(entry => entry.value.restarts.size) == 0

    by_key.get_or_insert(key_of_wait(wait), Members {}).waits.push(wait)
  }

  for done, attempt in everyone.restarts {
    invariant is_split_of(
      by_key,
      everyone.waits,
      everyone.restarts[..done],
      key_of_wait,
      key_of_restart,
    )

    invariant by_key.entry_list().sum(entry => entry.value.restarts.size) == done

    prove everyone.restarts[..done + 1] == everyone.restarts[..done] + [attempt]
    prove by_key.has(key_of_restart(attempt))
      or everyone.restarts[..done].filter(
        each => key_of_restart(each) == key_of_restart(attempt)
      ).size == 0
    by_key.get_or_insert(key_of_restart(attempt), Members {}).restarts.push(attempt)
  }

  by_key
}

// Counts each ticket that was queued in the window and the regions and found a match once, whatever
// happened next.
fn median_search(all: [Ticket], scope: Scope) -> Duration? {
  searches = all
    .filter_map(ticket => if scope.has_ticket(ticket) { ticket.search_time() } else { none })
    .sorted()
  if searches.is_empty() { none } else { durations.percentile(searches, 50) }
}
