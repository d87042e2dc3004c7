// Statistics on lengths of time, and how to show them.

// Whether `mean` is `total_ms` divided by `count`, rounded down to the millisecond.
pub spec fn is_mean(mean: Duration, total_ms: Int, count: Int) -> Bool {
  mean.micros() == mean.ms() * 1000 and mean.ms() * count <= total_ms < (mean.ms() + 1) * count
}

// The mean, rounded down to the millisecond.
pub fn mean(lengths: [Duration]) -> Duration {
  require lengths.size > 0
  proved require every length in lengths { length >= 0s }
  claim is_mean(result, lengths.sum(length => length.ms()), lengths.size)

  // A sum of Durations would silently stop at 36,000 years.
  total_ms = lengths.sum(length => i128(length.ms()))
  Duration.from_ms(Int(total_ms / lengths.size))
}

expect mean([1s, 2s, 2s]) == 1666ms
expect mean(List.filled(10, 80_000_000h)) == 80_000_000h

pub spec fn is_percentile(value: Duration, lengths: [Duration], percent: Int) -> Bool {
  lengths.has(value)
    and 100 * lengths.count(length => length <= value) >= percent * lengths.size
    and 100 * lengths.count(length => length < value) < percent * lengths.size
}

// The shortest of the lengths that at least `percent` of them don't exceed. It's never an average,
// so it's always a time that somebody really waited.
pub fn percentile(sorted: [Duration], percent: Int) -> Duration {
  require sorted.size > 0 and sorted.is_sorted() and 1 <= percent <= 100
  claim is_percentile(result, sorted, percent)

  sorted[(sorted.size * percent).ceil_div(100) - 1]
}

pub proof fn order_is_irrelevant(a: [Duration], b: [Duration]) {
  require is_permutation(a, b)
  claim every value: Duration {
    every percent in 1..=100 {
      is_percentile(value, a, percent) == is_percentile(value, b, percent)
    }
  }
}

expect percentile([7s], 50) == 7s and percentile([1s, 9s], 50) == 1s
expect percentile(List.filled_by(10, index => (index + 1) * 1s), 90) == 9s
expect percentile(List.filled_by(11, index => (index + 1) * 1s), 90) == 10s

// Rounding is exact up to here, which is over 30,000 years. A log spans about 10,000 at most.
pub const longest_exact = 300_000_000h

// Whether `rounded` is the whole second that's nearest to `exact`, with a half going up.
pub spec fn is_nearest_second(rounded: Duration, exact: Duration) -> Bool {
  rounded.micros() % 1_000_000 == 0 and -500_000 < rounded.micros() - exact.micros() <= 500_000
}

pub fn to_nearest_second(length: Duration) -> Duration {
  claim if 0s <= length <= longest_exact { is_nearest_second(result, length) }

  (length + 500ms).round_down(1s)
}

expect to_nearest_second(1499ms) == 1s and to_nearest_second(1500ms) == 2s

// Writes minutes and seconds as a stopwatch does, with hours and milliseconds if there are any.
pub fn clock(length: Duration) -> Text {
  require length >= 0s

  seconds = length.seconds()
  minutes = seconds / 60
  start = if minutes < 60 { "{minutes}" } else { "{minutes / 60}:{(minutes % 60).zero_pad(2)}" }
  fraction = if length.ms() % 1000 == 0 { "" } else { ".{(length.ms() % 1000).zero_pad(3)}" }
  "{start}:{(seconds % 60).zero_pad(2)}{fraction}"
}

expect clock(0s) == "0:00" and clock(3599s) == "59:59" and clock(1h) == "1:00:00"
expect clock(61_050ms) == "1:01.050"
