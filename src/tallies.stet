// Works out the counts, wait times and causes for some waits and restarts.
import ./attempts { Attempt, Outcome }
import ./durations
import ./members { Members }
import ./phases { Phases }
import ./waits { Wait }

// The figures for a group, a period or a whole report. Unfinished and lost waits are only counted,
// since their lengths aren't known. `causes` covers the restarts that happened there, wherever
// their waits are counted.
pub data Tally {
  waits: Int,
  played: Figures?,
  gave_up: Figures?,
  unfinished: Int,
  lost: Int,
  causes: List<Cause>,
}

// Describes some waits that had the same outcome.
pub data Figures {
  waits: Int,
  restarts: Int,
  median: Duration,
  p90: Duration,
  longest: Duration,
  mean: Phases,
}

// `mean_cost` is the time from the ticket that was abandoned to the one that replaced it.
pub data Cause { name: Text, restarts: Int, mean_cost: Duration }

pub fn Tally.new(members: Members) -> Tally {
  claim result.counts(members.waits) and result.measures(members.waits)
  claim are_causes_of(result.causes, members.restarts)
  claim result.causes.sum(cause => cause.restarts) == members.restarts.size

  Tally {
    waits: members.waits.size,
    played: figures(members.waits, :played),
    gave_up: figures(members.waits, :gave_up),
    unfinished: members.waits.count(wait => wait.outcome is :unfinished),
    lost: members.waits.count(wait => wait.outcome is :lost),
    causes: causes(members.restarts),
  }
}

pub fn Tally.played_count(self) -> Int { @played?.waits else 0 }
pub fn Tally.gave_up_count(self) -> Int { @gave_up?.waits else 0 }

// The restarts among the causes, which needn't be those of the tally's own waits.
pub fn Tally.restart_count(self) -> Int { @causes.sum(cause => cause.restarts) }

fn figures(members: [read Wait], outcome: Outcome) -> Figures? {
  claim (result?.waits else 0) == members.count(wait => wait.outcome == outcome)
  claim if result is some(found) {
    found.are_those_of(members.filter(wait => wait.outcome == outcome))
  }

  chosen = members.filter(wait => wait.outcome == outcome)
  if chosen.is_empty() { return none }
  lengths = chosen.map(wait => wait.length()).sorted()
  proof durations.order_is_irrelevant(lengths, chosen.map(wait => wait.end - wait.start))
  Figures {
    waits: chosen.size,
    restarts: chosen.sum(wait => wait.restarts()),
    median: durations.percentile(lengths, 50),
    p90: durations.percentile(lengths, 90),
    longest: durations.percentile(lengths, 100),
    mean: mean_wait(chosen),
  }
}

fn mean_wait(chosen: [read Wait]) -> Phases {
  require chosen.size > 0
  claim is_mean_wait(result, chosen)

  prove chosen.map(wait => wait.phases).sum(each => each.total().ms())
    == chosen.sum(wait => (wait.end - wait.start).ms())
  phases.mean(chosen.map(wait => wait.phases))
}

// The causes of restarts, commonest first.
fn causes(restarts: [read Attempt]) -> List<Cause> {
  claim are_causes_of(result, restarts)

  var costs_by_cause = Map<Text, List<Duration>>()
  for done, attempt in restarts {
    invariant costs_by_cause.entry_list().sum(entry => entry.value.size) == done
    invariant every other: Text {
      (costs_by_cause.get(other)?.size else 0) == restarts_for(other, restarts[..done])
    }

    invariant every _, costs in costs_by_cause { costs.all(cost => cost >= 0s) }

    name = attempt.restart_cause() else panic("a restart has a cause")
    costs_by_cause.get_or_insert(name, []).push(attempt.phases.total())
  }

  costs_by_cause
    .map((name, costs) => Cause { name, restarts: costs.size, mean_cost: durations.mean(costs) })
    .sorted_by(cause => (-cause.restarts, cause.name[..]))
}

// The terms of the claims follow.

// Whether each of the waits is counted once, under its own outcome.
pub spec fn Tally.counts(self, members: [Wait]) -> Bool {
  @waits == members.size
    and (@played?.waits else 0) == members.count(wait => wait.outcome is :played)
    and (@gave_up?.waits else 0) == members.count(wait => wait.outcome is :gave_up)
    and @unfinished == members.count(wait => wait.outcome is :unfinished)
    and @lost == members.count(wait => wait.outcome is :lost)
    and (@played?.waits else 0) + (@gave_up?.waits else 0) + @unfinished + @lost == @waits
}

// Whether the figures for each outcome are those of just the waits that had it.
pub spec fn Tally.measures(self, members: [Wait]) -> Bool {
  opaque
  (if @played is some(played) {
    played.are_those_of(members.filter(wait => wait.outcome == :played))
  })
    and (if @gave_up is some(gave_up) {
      gave_up.are_those_of(members.filter(wait => wait.outcome == :gave_up))
    })
}

spec fn Figures.are_those_of(self, chosen: [Wait]) -> Bool {
  opaque
  lengths = chosen.map(wait => wait.end - wait.start)
  @restarts == chosen.sum(wait => wait.attempts.size - 1)
    and durations.is_percentile(@median, lengths, 50)
    and durations.is_percentile(@p90, lengths, 90)
    and durations.is_percentile(@longest, lengths, 100)
    and is_mean_wait(@mean, chosen)
}

// Whether the phases add up exactly to the mean of the waits' lengths, by the clock.
spec fn is_mean_wait(mean: Phases, chosen: [Wait]) -> Bool {
  opaque
  durations.is_mean(mean.total(), chosen.sum(wait => (wait.end - wait.start).ms()), chosen.size)
    and mean.are_mean_of(chosen.map(wait => wait.phases))
}

// Whether each restart is counted once, under its own cause.
pub spec fn are_causes_of(found: [Cause], restarts: [Attempt]) -> Bool {
  opaque
  found.all_distinct(cause => cause.name)
    and found.sum(cause => cause.restarts) == restarts.size
    and every cause in found { cause.restarts == restarts_for(cause.name, restarts) }
}

spec fn restarts_for(name: Str, tried: [Attempt]) -> Int {
  tried.count(attempt => attempt.ending is :restarted(cause) and cause == name)
}
