// A stretch of time that a report is limited to, and the periods that it divides into.

// It includes `from` and excludes `until`. An end that's missing is no limit.
pub data Window { from: Moment? = none, until: Moment? = none }

// The ends are cut to the millisecond, as the log's times are.
pub fn Window.new(from: Moment?, until: Moment?) -> Window {
  Window { from: from.map(at => at.round_down(1ms)), until: until.map(at => at.round_down(1ms)) }
}

pub fn Window.is_in_order(self) -> Bool {
  if @from is some(first) and @until is some(end) { first < end } else { true }
}

pub fn Window.has(self, at: Moment) -> Bool {
  claim result == ((@from else at) <= at and (@until is none or (@until else at) > at))

  if @from is some(first) and at < first { return false }
  if @until is some(end) { at < end } else { true }
}

pub type PeriodLength = Duration
  where it > 0s and it.micros() % 1_000_000 == 0, "has to be a positive whole number of seconds"

// A Moment's arithmetic stops here, in the year -16298.
const earliest_moment_micros = -(1 << 59)

// When the period that holds `at` starts. Periods are counted from the window's start if it has
// one, and otherwise forward and back from 1970.
pub fn Window.period_start(self, at: Moment, length: PeriodLength) -> Moment {
  claim result <= at and at.micros() < result.micros() + length.micros()

  // The exception is for a period of over 18,000 years, which may start before any Moment.
  claim (result.micros() - (@from?.micros() else 0)) % length.micros() == 0
    or result.micros() == earliest_moment_micros

  origin = @from else Moment.epoch()
  origin + (at - origin).round_down(length)
}
