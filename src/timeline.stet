// Sums up the same waits and restarts by region and period, with all party sizes together.
part of summary

// `region` is none for all the regions together.
pub data Period { region: Text?, start: Moment, tally: Tally }

// Each region's periods, and then everyone's. A period with no waits or restarts is left out.
fn timeline(everyone: Members, window: Window, length: PeriodLength) -> List<Period> {
  periods(everyone, window, length, by_region: true)
    + periods(everyone, window, length, by_region: false)
}

fn periods(
  everyone: Members,
  window: Window,
  length: PeriodLength,
  by_region: Bool,
) -> List<Period> {
  by_row = divide(
    everyone,
    wait => (row_region(wait.last_attempt(), by_region), window.period_start(wait.start, length)),
    attempt => (row_region(attempt, by_region), window.period_start(attempt.end, length)),
  )

  by_row
    .map((key, members) => Period { region: key.0, start: key.1, tally: tally(members) })
    .sorted_by(period => (period.region else "", period.start))
}

fn row_region(attempt: Attempt, by_region: Bool) -> Text? {
  if by_region { attempt.region } else { none }
}
