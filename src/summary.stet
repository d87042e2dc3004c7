// Sums up the waits in a window and some regions, by region and party size.
part timeline

import ./attempts { Attempt, Limits, Outcome }
import ./durations
import ./history { History }
import ./phases { Phases }
import ./regions { Regions }
import ./tickets { Ticket }
import ./waits { Wait }
import ./windows { PeriodLength, Window }

// Describes some waits that had the same outcome.
pub data Figures {
  waits: Int,
  restarts: Int,
  median: Duration,
  p90: Duration,
  longest: Duration,
  mean: Phases,
}

// `mean_cost` is the time from the ticket that was abandoned to the one that replaced it.
pub data Cause { name: Text, restarts: Int, mean_cost: Duration }

// Unfinished and lost waits are only counted, since their lengths aren't known. `causes` covers the
// restarts on this group's tickets, wherever those waits ended.
pub data Tally {
  waits: Int,
  played: Figures?,
  gave_up: Figures?,
  unfinished: Int,
  lost: Int,
  causes: List<Cause>,
}

pub data Group { region: Text, party_size: Int, tally: Tally }

// The last three counts are of the whole log, whatever the window and the regions.
pub data Summary {
  overall: Tally,
  groups: List<Group>,
  periods: List<Period>?,           // if a timeline was asked for
  median_ticket_search: Duration?,  // what a per-ticket dashboard shows
  tickets_never_queued: Int,
  entries_without_wait: Int,
  invalid_lines: Int,
}

// A wait is in a window if it began there, however late it ends. It's in its last ticket's region,
// wherever its other tickets were.
spec fn waits_in(all: [Wait], window: Window, regions: Regions) -> [Wait] {
  all.filter(
    wait => window.has(wait.start) and regions.has(wait.attempts[wait.attempts.size - 1].region)
  )
}

// A wait counts under its last ticket's region and party size.
spec fn is_wait_in_group(wait: Wait, region: Str, party_size: Int) -> Bool {
  last = wait.attempts[wait.attempts.size - 1]
  last.region == region and last.party_size == party_size
}

spec fn Group.members(self, chosen: [Wait]) -> [Wait] {
  chosen.filter(wait => is_wait_in_group(wait, @region, @party_size))
}

// The attempts in the regions that ended in a restart in the window, whenever their waits began and
// wherever they ended. Such an attempt ends as the ticket that replaces it is queued.
spec fn restarts_in(all: [Wait], window: Window, regions: Regions) -> [Attempt] {
  all.flat_map(wait => {
    wait.attempts.filter(
      attempt => attempt.ending is :restarted(_)
        and window.has(attempt.end)
        and regions.has(attempt.region)
    )
  })
}

// A restart counts under the region and party size of the ticket that was abandoned.
spec fn is_restart_in_group(attempt: Attempt, region: Str, party_size: Int) -> Bool {
  attempt.region == region and attempt.party_size == party_size
}

spec fn Group.restarts(self, restarts: [Attempt]) -> [Attempt] {
  restarts.filter(attempt => is_restart_in_group(attempt, @region, @party_size))
}

// Whether each of the waits is counted once, under its own outcome.
spec fn Tally.counts(self, members: [Wait]) -> Bool {
  @waits == members.size
    and (@played?.waits else 0) == members.count(wait => wait.outcome is :played)
    and (@gave_up?.waits else 0) == members.count(wait => wait.outcome is :gave_up)
    and @unfinished == members.count(wait => wait.outcome is :unfinished)
    and @lost == members.count(wait => wait.outcome is :lost)
    and (@played?.waits else 0) + (@gave_up?.waits else 0) + @unfinished + @lost == @waits
}

spec fn Figures.are_those_of(self, chosen: [Wait]) -> Bool {
  opaque
  lengths = chosen.map(wait => wait.end - wait.start)
  @restarts == chosen.sum(wait => wait.attempts.size - 1)
    and durations.is_percentile(@median, lengths, 50)
    and durations.is_percentile(@p90, lengths, 90)
    and durations.is_percentile(@longest, lengths, 100)
    and is_mean_wait(@mean, chosen)
}

// Whether the phases add up exactly to the mean of the waits' lengths, by the clock.
spec fn is_mean_wait(mean: Phases, chosen: [Wait]) -> Bool {
  opaque
  durations.is_mean(mean.total(), chosen.sum(wait => (wait.end - wait.start).ms()), chosen.size)
    and mean.are_mean_of(chosen.map(wait => wait.phases))
}

spec fn restarts_for(name: Str, tried: [Attempt]) -> Int {
  tried.count(attempt => attempt.ending is :restarted(cause) and cause == name)
}

// Whether each restart is counted once, under its own cause.
spec fn are_causes_of(found: [Cause], restarts: [Attempt]) -> Bool {
  opaque
  found.all_distinct(cause => cause.name)
    and found.sum(cause => cause.restarts) == restarts.size
    and every cause in found { cause.restarts == restarts_for(cause.name, restarts) }
}

// Whether the figures for each outcome are those of just the waits that had it.
spec fn Tally.measures(self, members: [Wait]) -> Bool {
  opaque
  (if @played is some(played) {
    played.are_those_of(members.filter(wait => wait.outcome == :played))
  })
    and (if @gave_up is some(gave_up) {
      gave_up.are_those_of(members.filter(wait => wait.outcome == :gave_up))
    })
}

// `all` is every wait in the log, since one that began before the window may restart inside it, and
// one that ended in another region may have restarted in these.
pub fn summarize(
  log: History,
  all: [Wait],
  invalid_lines: Int,
  window: Window = Window {},
  regions: Regions = Regions {},
  period_length: PeriodLength? = none,
) -> Summary {
  spec chosen = waits_in(all, window, regions)
  spec restarts = restarts_in(all, window, regions)

  // Each wait and each restart that's chosen is in exactly one group, and no group is empty.
  claim every wait in chosen {
    any group in result.groups { is_wait_in_group(wait, group.region, group.party_size) }
  }

  claim every attempt in restarts {
    any group in result.groups { is_restart_in_group(attempt, group.region, group.party_size) }
  }

  claim result.groups.all_distinct(group => (group.region, group.party_size))
  claim every group in result.groups { group.tally.waits > 0 or group.restarts(restarts).size > 0 }
  claim result.groups.sum(group => group.tally.waits) == chosen.size

  // The figures of each group, and of everyone, are those of just its own waits.
  claim result.overall.counts(chosen) and result.overall.measures(chosen)
  claim every group in result.groups { group.tally.counts(group.members(chosen)) }
  claim every group in result.groups { group.tally.measures(group.members(chosen)) }

  // The causes of each group are those of just the restarts on its own tickets.
  claim are_causes_of(result.overall.causes, restarts)
  claim every group in result.groups { are_causes_of(group.tally.causes, group.restarts(restarts)) }

  // A timeline divides the same waits and restarts.
  claim (result.periods is none) == (period_length is none)
  claim if period_length is some(length) and result.periods is some(rows) {
    is_timeline(rows, chosen, restarts, window, length)
  }

  // With no window or regions, every wait is counted, and every ticket of a wait but its last is a
  // restart.
  claim if window == Window {} and regions.names.is_empty() {
    chosen == all
      and result.overall.causes.sum(cause => cause.restarts)
        == all.sum(wait => wait.attempts.size - 1)
  }

  everyone = gather(all, window, regions)
  var groups = List<Group>()
  by_group = split_by(
    everyone,
    wait => (wait.last_attempt().region, wait.last_attempt().party_size),
    attempt => (attempt.region, attempt.party_size),
  )

  for (region, party_size), members in by_group {
    invariant groups.sum(group => group.tally.waits)
        + _rest.entry_list().sum(entry => entry.value.waits.size)
      == chosen.size
    invariant every group in groups { group.tally.counts(group.members(chosen)) }
    invariant every group in groups { group.tally.measures(group.members(chosen)) }
    invariant every group in groups { are_causes_of(group.tally.causes, group.restarts(restarts)) }
    invariant every group in groups { group.tally.waits > 0 or group.restarts(restarts).size > 0 }

    prove members.waits == chosen.filter(wait => is_wait_in_group(wait, region, party_size))
    prove members.restarts
      == restarts.filter(attempt => is_restart_in_group(attempt, region, party_size))
    groups.push(Group { region, party_size, tally: tally(members) })
  }

  groups.sort_by(group => (group.region[..], group.party_size))
  entries = log.entries.map((_, times) => times.size).sum()
  Summary {
    overall: tally(everyone),
    groups,
    periods: period_length.map(length => timeline(everyone, window, length)),
    median_ticket_search: median_search(log.tickets, window, regions),
    tickets_never_queued: log.tickets_never_queued,
    entries_without_wait: entries - all.count(wait => wait.outcome is :played),
    invalid_lines,
  }
}

// Two windows that meet at `cut` count each wait and each restart of their span exactly once.
pub proof fn windows_add_up(all: [Wait], whole: Window, cut: Moment, regions: Regions) {
  require whole.has(cut)

  spec early = Window { ..whole, until: cut }
  spec late = Window { ..whole, from: cut }
  claim every at: Moment { Int(early.has(at)) + Int(late.has(at)) == Int(whole.has(at)) }
  claim waits_in(all, early, regions).size + waits_in(all, late, regions).size
    == waits_in(all, whole, regions).size
  claim restarts_in(all, early, regions).size + restarts_in(all, late, regions).size
    == restarts_in(all, whole, regions).size

  if all.last() is some(wait) {
    windows_add_up(all[..all.size - 1], whole, cut, regions)
    prove restarts_in([wait], early, regions).size + restarts_in([wait], late, regions).size
      == restarts_in([wait], whole, regions).size
  }
}

// Regions that are reported apart count each wait and each restart once, even if a player moved
// from one to the other.
pub proof fn regions_add_up(all: [Wait], window: Window, a: Regions, b: Regions, both: Regions) {
  require every region: Text {
    Int(a.has(region)) + Int(b.has(region)) == Int(both.has(region))
  }

  claim waits_in(all, window, a).size + waits_in(all, window, b).size
    == waits_in(all, window, both).size
  claim restarts_in(all, window, a).size + restarts_in(all, window, b).size
    == restarts_in(all, window, both).size

  if all.last() is some(wait) {
    regions_add_up(all[..all.size - 1], window, a, b, both)
    prove restarts_in([wait], window, a).size + restarts_in([wait], window, b).size
      == restarts_in([wait], window, both).size
  }
}

// Naming every region in the log chooses the same waits and restarts as naming none.
pub proof fn every_region_sums_up_all(log: History, limits: Limits, window: Window, names: [Text]) {
  require every ticket in log.tickets { names.has(ticket.region) }

  spec all = waits.rebuild(log, limits)
  claim waits_in(all, window, Regions(names)) == waits_in(all, window, Regions([]))
  claim restarts_in(all, window, Regions(names)) == restarts_in(all, window, Regions([]))

  choose_alike(all, window, Regions(names), Regions([]))
}

proof fn choose_alike(all: [Wait], window: Window, a: Regions, b: Regions) {
  require every wait in all {
    every attempt in wait.attempts { a.has(attempt.region) == b.has(attempt.region) }
  }

  claim waits_in(all, window, a) == waits_in(all, window, b)
  claim restarts_in(all, window, a) == restarts_in(all, window, b)

  if all.last() is some(wait) {
    choose_alike(all[..all.size - 1], window, a, b)

    // The wait has the same restarts in both. The prover doesn't always see that by itself.
    filter_same(
      wait.attempts,
      attempt => attempt.ending is :restarted(_)
        and window.has(attempt.end)
        and a.has(attempt.region),
      attempt => attempt.ending is :restarted(_)
        and window.has(attempt.end)
        and b.has(attempt.region),
    )
  }
}

// What one tally covers. A wait and its restarts may be in different groups.
data Members { waits: List<read Wait> = [], restarts: List<read Attempt> = [] }

fn gather(all: [Wait], window: Window, regions: Regions) -> Members {
  claim result.waits == waits_in(all, window, regions)
    and result.restarts == restarts_in(all, window, regions)
  claim if window == Window {} and regions.names.is_empty() {
    result.waits == all and result.restarts.size == all.sum(wait => wait.attempts.size - 1)
  }

  var waits = List<read Wait>(), restarts = List<read Attempt>()
  for done, wait in all {
    invariant waits == waits_in(all[..done], window, regions)
      and restarts == restarts_in(all[..done], window, regions)

    if window.has(wait.start) and regions.has(wait.last_attempt().region) { waits.push(wait) }
    for attempt in wait.attempts {
      if attempt.ending is :restarted(_)
          and window.has(attempt.end)
          and regions.has(attempt.region) {
        restarts.push(attempt)
      }
    }
  }

  Members { waits, restarts }
}

// Whether each key has just its own waits and restarts, none is left out, and no key has nothing.
spec fn is_split_of<K: Key>(
  by_key: Map<K, Members>,
  all: [Wait],
  restarts: [Attempt],
  key_of_wait: fn(Wait) -> K,
  key_of_restart: fn(Attempt) -> K,
) -> Bool {
  by_key.entry_list().sum(entry => entry.value.waits.size) == all.size
    and every wait in all { by_key.has(key_of_wait(wait)) }
    and every attempt in restarts { by_key.has(key_of_restart(attempt)) }
    and every key, members in by_key {
      members.waits.size + members.restarts.size > 0
        and members.waits == all.filter(wait => key_of_wait(wait) == key)
        and members.restarts == restarts.filter(attempt => key_of_restart(attempt) == key)
    }
}

fn split_by<K: Key + Copy>(
  everyone: Members,
  key_of_wait: fn(Wait) -> K,
  key_of_restart: fn(Attempt) -> K,
) -> Map<K, Members> {
  claim is_split_of(result, everyone.waits, everyone.restarts, key_of_wait, key_of_restart)
  claim result.entry_list().sum(entry => entry.value.restarts.size) == everyone.restarts.size

  var by_key = Map<K, Members>()
  for done, wait in everyone.waits {
    invariant is_split_of(by_key, everyone.waits[..done], [], key_of_wait, key_of_restart)
    invariant by_key.entry_list().sum(entry => entry.value.restarts.size) == 0

    by_key.get_or_insert(key_of_wait(wait), Members {}).waits.push(wait)
  }

  for done, attempt in everyone.restarts {
    invariant is_split_of(
      by_key,
      everyone.waits,
      everyone.restarts[..done],
      key_of_wait,
      key_of_restart,
    )

    invariant by_key.entry_list().sum(entry => entry.value.restarts.size) == done

    prove everyone.restarts[..done + 1] == everyone.restarts[..done] + [attempt]
    prove by_key.has(key_of_restart(attempt))
      or everyone.restarts[..done].filter(
        each => key_of_restart(each) == key_of_restart(attempt)
      ).size == 0
    by_key.get_or_insert(key_of_restart(attempt), Members {}).restarts.push(attempt)
  }

  by_key
}

fn tally(members: Members) -> Tally {
  claim result.counts(members.waits) and result.measures(members.waits)
  claim are_causes_of(result.causes, members.restarts)
  claim result.causes.sum(cause => cause.restarts) == members.restarts.size

  Tally {
    waits: members.waits.size,
    played: figures(members.waits, :played),
    gave_up: figures(members.waits, :gave_up),
    unfinished: members.waits.count(wait => wait.outcome is :unfinished),
    lost: members.waits.count(wait => wait.outcome is :lost),
    causes: causes(members.restarts),
  }
}

fn figures(members: [read Wait], outcome: Outcome) -> Figures? {
  claim (result?.waits else 0) == members.count(wait => wait.outcome == outcome)
  claim if result is some(found) {
    found.are_those_of(members.filter(wait => wait.outcome == outcome))
  }

  chosen = members.filter(wait => wait.outcome == outcome)
  if chosen.is_empty() { return none }
  lengths = chosen.map(wait => wait.length()).sorted()
  proof durations.order_is_irrelevant(lengths, chosen.map(wait => wait.end - wait.start))
  Figures {
    waits: chosen.size,
    restarts: chosen.sum(wait => wait.restarts()),
    median: durations.percentile(lengths, 50),
    p90: durations.percentile(lengths, 90),
    longest: durations.percentile(lengths, 100),
    mean: mean_wait(chosen),
  }
}

fn mean_wait(chosen: [read Wait]) -> Phases {
  require chosen.size > 0
  claim is_mean_wait(result, chosen)

  prove chosen.map(wait => wait.phases).sum(each => each.total().ms())
    == chosen.sum(wait => (wait.end - wait.start).ms())
  phases.mean(chosen.map(wait => wait.phases))
}

// The causes of restarts, commonest first.
fn causes(restarts: [read Attempt]) -> List<Cause> {
  claim are_causes_of(result, restarts)

  var costs_by_cause = Map<Text, List<Duration>>()
  for done, attempt in restarts {
    invariant costs_by_cause.entry_list().sum(entry => entry.value.size) == done
    invariant every other: Text {
      (costs_by_cause.get(other)?.size else 0) == restarts_for(other, restarts[..done])
    }

    invariant every _, costs in costs_by_cause { costs.all(cost => cost >= 0s) }

    name = attempt.restart_cause() else panic("a restart has a cause")
    costs_by_cause.get_or_insert(name, []).push(attempt.phases.total())
  }

  costs_by_cause
    .map((name, costs) => Cause { name, restarts: costs.size, mean_cost: durations.mean(costs) })
    .sorted_by(cause => (-cause.restarts, cause.name[..]))
}

// Counts each ticket that was queued in the window and the regions and found a match once, whatever
// happened next.
fn median_search(all: [Ticket], window: Window, regions: Regions) -> Duration? {
  searches = all
    .filter_map(ticket => {
      is_chosen = window.has(ticket.queued_at) and regions.has(ticket.region)
      if is_chosen { ticket.search_time() } else { none }
    })
    .sorted()
  if searches.is_empty() { none } else { durations.percentile(searches, 50) }
}
