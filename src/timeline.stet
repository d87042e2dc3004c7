// Sums up waits and restarts by region and period, with all party sizes together.
import ./attempts { Attempt }
import ./members { Members }
import ./tallies { Tally }
import ./waits { Wait }
import ./windows { PeriodLength, Window }

// `region` is none for all the regions together.
pub data Period { region: Text?, start: Moment, tally: Tally }

// Each region's periods, and then everyone's. A period with no waits or restarts is left out.
pub fn sum_up(everyone: Members, window: Window, length: PeriodLength) -> List<Period> {
  claim is_timeline(result, everyone.waits, everyone.restarts, window, length)

  periods(everyone, window, length, by_region: true)
    + periods(everyone, window, length, by_region: false)
}

fn periods(
  everyone: Members,
  window: Window,
  length: PeriodLength,
  by_region: Bool,
) -> List<Period> {
  claim result.all_distinct(row => (row.region, row.start))
  claim every row in result { (row.region is not none) == by_region }
  claim every row in result {
    row.sums_up(everyone.waits, everyone.restarts, window, length)
  }

  claim is_each_counted_once(result, everyone.waits, everyone.restarts)

  by_row = everyone.split_by(
    wait => (row_region(wait.last_attempt(), by_region), window.period_start(wait.start, length)),
    attempt => (row_region(attempt, by_region), window.period_start(attempt.end, length)),
  )

  var rows = List<Period>()
  for (region, start), members in by_row {
    invariant rows.sum(row => row.tally.waits)
        + _rest.entry_list().sum(entry => entry.value.waits.size)
      == everyone.waits.size
    invariant rows.sum(row => row.restarts())
        + _rest.entry_list().sum(entry => entry.value.restarts.size)
      == everyone.restarts.size
    invariant every row in rows {
      row.sums_up(everyone.waits, everyone.restarts, window, length)
    }

    rows.push(Period { region, start, tally: Tally(members) })
  }

  rows.sort_by(row => (row.region else "", row.start))
  rows
}

fn row_region(attempt: Attempt, by_region: Bool) -> Text? {
  if by_region { attempt.region } else { none }
}

// The terms of the claims follow.

// The regions' rows count everything once, and so do the rows for all the regions together.
pub spec fn is_timeline(
  rows: [Period],
  chosen: [Wait],
  restarts: [Attempt],
  window: Window,
  length: PeriodLength,
) -> Bool {
  opaque
  rows.all_distinct(row => (row.region, row.start))
    and every row in rows { row.sums_up(chosen, restarts, window, length) }
    and is_each_counted_once(rows.filter(row => row.region is not none), chosen, restarts)
    and is_each_counted_once(rows.filter(row => row.region is none), chosen, restarts)
}

// Whether the row has the figures of just its own waits and restarts, and has some.
spec fn Period.sums_up(
  self,
  chosen: [Wait],
  restarts: [Attempt],
  window: Window,
  length: PeriodLength,
) -> Bool {
  opaque
  own_waits =
    chosen.filter(wait => @has(wait.attempts[wait.attempts.size - 1], wait.start, window, length))
  own_restarts = restarts.filter(attempt => @has(attempt, attempt.end, window, length))
  own_waits.size + own_restarts.size > 0
    and @tally.counts(own_waits)
    and @tally.measures(own_waits)
    and tallies.are_causes_of(@tally.causes, own_restarts)
}

// Whether something that happened on this attempt's ticket, at this time, falls in the row.
spec fn Period.has(
  self,
  attempt: Attempt,
  at: Moment,
  window: Window,
  length: PeriodLength,
) -> Bool {
  (@region is none or @region == attempt.region) and @start == window.period_start(at, length)
}

// Whether the rows count each wait and each restart exactly once.
spec fn is_each_counted_once(rows: [Period], chosen: [Wait], restarts: [Attempt]) -> Bool {
  rows.sum(row => row.tally.waits) == chosen.size
    and rows.sum(row => row.restarts()) == restarts.size
}

spec fn Period.restarts(self) -> Int { @tally.causes.sum(cause => cause.restarts) }
