// Sums up waits by region and party size.
import ./attempts { Attempt, Outcome }
import ./durations
import ./history { History }
import ./phases { Phases }
import ./tickets { Ticket }
import ./waits { Wait }

// Describes some waits that had the same outcome.
pub data Figures {
  waits: Int,
  restarts: Int,
  median: Duration,
  p90: Duration,
  longest: Duration,
  mean: Phases,
}

// `mean_cost` is the time from the ticket that was abandoned to the one that replaced it.
pub data Cause { name: Text, restarts: Int, mean_cost: Duration }

// Unfinished and lost waits are only counted, since their lengths aren't known.
pub data Tally {
  waits: Int,
  played: Figures?,
  gave_up: Figures?,
  unfinished: Int,
  lost: Int,
  causes: List<Cause>,
}

pub data Group { region: Text, party_size: Int, tally: Tally }

pub data Summary {
  overall: Tally,
  groups: List<Group>,
  median_ticket_search: Duration?,  // what a per-ticket dashboard shows
  tickets_never_queued: Int,
  entries_without_wait: Int,
}

// A wait counts under its last ticket's region and party size.
spec fn is_in(wait: Wait, region: Str, party_size: Int) -> Bool {
  last = wait.attempts[wait.attempts.size - 1]
  last.region == region and last.party_size == party_size
}

spec fn Group.members(self, all: [Wait]) -> [Wait] {
  all.filter(wait => is_in(wait, @region, @party_size))
}

// The attempts that ended in a restart.
spec fn restarts_in(all: [Wait]) -> [Attempt] {
  all.flat_map(wait => wait.attempts.filter(attempt => attempt.ending is :restarted(_)))
}

// A restart counts under the region and party size of the ticket that was abandoned.
spec fn is_on(attempt: Attempt, region: Str, party_size: Int) -> Bool {
  attempt.region == region and attempt.party_size == party_size
}

spec fn Group.restarts(self, all: [Wait]) -> [Attempt] {
  restarts_in(all).filter(attempt => is_on(attempt, @region, @party_size))
}

// Whether each of the waits is counted once, under its own outcome.
spec fn Tally.counts(self, members: [Wait]) -> Bool {
  @waits == members.size
    and (@played?.waits else 0) == members.count(wait => wait.outcome is :played)
    and (@gave_up?.waits else 0) == members.count(wait => wait.outcome is :gave_up)
    and @unfinished == members.count(wait => wait.outcome is :unfinished)
    and @lost == members.count(wait => wait.outcome is :lost)
    and (@played?.waits else 0) + (@gave_up?.waits else 0) + @unfinished + @lost == @waits
}

spec fn Figures.describe(self, chosen: [Wait]) -> Bool {
  opaque
  lengths = chosen.map(wait => wait.end - wait.start)
  @restarts == chosen.sum(wait => wait.attempts.size - 1)
    and durations.is_percentile(@median, lengths, 50)
    and durations.is_percentile(@p90, lengths, 90)
    and durations.is_percentile(@longest, lengths, 100)
    and is_mean_wait(@mean, chosen)
}

// Whether the phases add up exactly to the mean of the waits' lengths, by the clock.
spec fn is_mean_wait(mean: Phases, chosen: [Wait]) -> Bool {
  opaque
  durations.is_mean(mean.total(), chosen.sum(wait => (wait.end - wait.start).ms()), chosen.size)
    and mean.are_mean_of(chosen.map(wait => wait.phases))
}

spec fn restarts_for(name: Str, tried: [Attempt]) -> Int {
  tried.count(attempt => attempt.ending is :restarted(cause) and cause == name)
}

// Whether each restart is counted once, under its own cause.
spec fn explain(found: [Cause], restarts: [Attempt]) -> Bool {
  opaque
  found.all_distinct(cause => cause.name)
    and found.sum(cause => cause.restarts) == restarts.size
    and every cause in found { cause.restarts == restarts_for(cause.name, restarts) }
}

// Whether the figures for each outcome are those of just the waits that had it.
spec fn Tally.measures(self, members: [Wait]) -> Bool {
  opaque
  (if @played is some(played) {
    played.describe(members.filter(wait => wait.outcome == :played))
  })
    and (if @gave_up is some(gave_up) {
      gave_up.describe(members.filter(wait => wait.outcome == :gave_up))
    })
}

pub fn summarize(log: History, all: [Wait]) -> Summary {
  // Each wait and each restart is in exactly one group, and no group is empty.
  claim every wait in all {
    any group in result.groups { is_in(wait, group.region, group.party_size) }
  }

  claim every attempt in restarts_in(all) {
    any group in result.groups { is_on(attempt, group.region, group.party_size) }
  }

  claim result.groups.all_distinct(group => (group.region, group.party_size))
  claim every group in result.groups { group.tally.waits > 0 or group.restarts(all).size > 0 }
  claim result.groups.sum(group => group.tally.waits) == all.size

  // The figures of each group, and of everyone, are those of just its own waits.
  claim result.overall.counts(all) and result.overall.measures(all)
  claim every group in result.groups { group.tally.counts(group.members(all)) }
  claim every group in result.groups { group.tally.measures(group.members(all)) }

  // The causes of each group are those of just the restarts on its own tickets.
  claim explain(result.overall.causes, restarts_in(all))
  claim every group in result.groups { explain(group.tally.causes, group.restarts(all)) }

  // Every ticket of a wait but its last is counted as a restart.
  claim result.overall.causes.sum(cause => cause.restarts)
    == all.sum(wait => wait.attempts.size - 1)

  var everyone = List<read Wait>(), by_group = Map<(Text, Int), List<read Wait>>()
  for index, wait in all {
    invariant everyone == all[..index]
    invariant every each in all[..index] {
      by_group.has((each.last_attempt().region, each.last_attempt().party_size))
    }

    invariant every key, members in by_group {
      members.size > 0 and members == all[..index].filter(each => is_in(each, key.0, key.1))
    }

    invariant by_group.entry_list().sum(entry => entry.value.size) == index

    last = wait.last_attempt()
    by_group.get_or_insert((last.region, last.party_size), []).push(wait)
    everyone.push(wait)
  }

  var groups = List<Group>()
  for (region, party_size), members in by_group {
    invariant groups.sum(group => group.tally.waits)
        + _rest.entry_list().sum(entry => entry.value.size)
      == all.size
    invariant every group in groups { group.tally.counts(group.members(all)) }
    invariant every group in groups { group.tally.measures(group.members(all)) }

    prove members == all.filter(wait => is_in(wait, region, party_size))
    groups.push(Group { region, party_size, tally: tally(members) })
  }

  groups.sort_by(group => (group.region[..], group.party_size))
  entries = log.entries.map((_, times) => times.size).sum()
  Summary {
    overall: tally(everyone),
    groups,
    median_ticket_search: median_search(log.tickets),
    tickets_never_queued: log.tickets_never_queued,
    entries_without_wait: entries - all.count(wait => wait.outcome is :played),
  }
}

fn tally(members: [read Wait]) -> Tally {
  claim result.counts(members) and result.measures(members)

  Tally {
    waits: members.size,
    played: figures(members, :played),
    gave_up: figures(members, :gave_up),
    unfinished: members.count(wait => wait.outcome is :unfinished),
    lost: members.count(wait => wait.outcome is :lost),
    causes: causes(members),
  }
}

fn figures(members: [read Wait], outcome: Outcome) -> Figures? {
  claim (result?.waits else 0) == members.count(wait => wait.outcome == outcome)
  claim if result is some(found) {
    found.describe(members.filter(wait => wait.outcome == outcome))
  }

  chosen = members.filter(wait => wait.outcome == outcome)
  if chosen.is_empty() { return none }
  lengths = chosen.map(wait => wait.length()).sorted()
  proof durations.order_is_irrelevant(lengths, chosen.map(wait => wait.end - wait.start))
  Figures {
    waits: chosen.size,
    restarts: chosen.sum(wait => wait.restarts()),
    median: durations.percentile(lengths, 50),
    p90: durations.percentile(lengths, 90),
    longest: durations.percentile(lengths, 100),
    mean: mean_wait(chosen),
  }
}

fn mean_wait(chosen: [read Wait]) -> Phases {
  require chosen.size > 0
  claim is_mean_wait(result, chosen)

  prove chosen.map(wait => wait.phases).sum(each => each.total().ms())
    == chosen.sum(wait => (wait.end - wait.start).ms())
  phases.mean(chosen.map(wait => wait.phases))
}

// The causes of restarts, commonest first.
fn causes(members: [read Wait]) -> List<Cause> {
  claim explain(result, restarts_in(members))

  var costs_by_cause = Map<Text, List<Duration>>()
  for done, wait in members {
    invariant costs_by_cause.entry_list().sum(entry => entry.value.size)
      == members[..done].sum(each => each.attempts.size - 1)
    invariant every name: Text {
      (costs_by_cause.get(name)?.size else 0)
        == members[..done].sum(each => restarts_for(name, each.attempts))
    }

    for index, attempt in wait.attempts {
      invariant costs_by_cause.entry_list().sum(entry => entry.value.size)
        == members[..done].sum(each => each.attempts.size - 1) + min(index, wait.attempts.size - 1)
      invariant every other: Text {
        (costs_by_cause.get(other)?.size else 0)
          == members[..done].sum(each => restarts_for(other, each.attempts))
            + restarts_for(other, wait.attempts[..index])
      }

      name = attempt.restart_cause() else continue
      costs_by_cause.get_or_insert(name, []).push(attempt.phases.total())
    }
  }

  costs_by_cause
    .map((name, costs) => Cause { name, restarts: costs.size, mean_cost: durations.mean(costs) })
    .sorted_by(cause => (-cause.restarts, cause.name[..]))
}

// Counts each ticket that found a match once, whatever happened next.
fn median_search(all: [Ticket]) -> Duration? {
  searches = all.filter_map(ticket => ticket.search_time()).sorted()
  if searches.is_empty() { none } else { durations.percentile(searches, 50) }
}
