// A stretch of time that a report is limited to.

// It includes `from` and excludes `until`. An end that's missing is no limit.
pub data Window { from: Moment? = none, until: Moment? = none }

// The ends are cut to the millisecond, as the log's times are.
pub fn Window.new(from: Moment?, until: Moment?) -> Window {
  Window { from: from.map(at => at.round_down(1ms)), until: until.map(at => at.round_down(1ms)) }
}

pub fn Window.is_in_order(self) -> Bool {
  if @from is some(first) and @until is some(end) { first < end } else { true }
}

pub fn Window.has(self, at: Moment) -> Bool {
  if @from is some(first) and at < first { return false }
  if @until is some(end) { at < end } else { true }
}
