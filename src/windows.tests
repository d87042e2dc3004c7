import ./fixtures { at }

test "a window includes its start and excludes its end, and either may be left open" {
  times = [at(10) - 1ms, at(10), at(20) - 1ms, at(20)]
  expect times.map(time => Window(at(10), at(20)).has(time)) == [false, true, true, false]
  expect times.map(time => Window(at(10), none).has(time)) == [false, true, true, true]
  expect times.map(time => Window(none, at(20)).has(time)) == [true, true, true, false]
  expect times.all(time => Window {}.has(time))
}

test "a window's ends are cut to the millisecond, even before 1970" {
  expect Window(at(-10) + 999us, at(20) + 999us) == Window { from: at(-10), until: at(20) }
}

test "periods are counted forward and back from 1970, even if the window has an end" {
  window = each(Window {}, Window(none, at(1000)))
  times = [at(-61), at(-60), at(0) - 1ms, at(0), at(60) - 1ms, at(60)]
  expect times.map(time => window.period_start(time, 1m).seconds()) == [-120, -60, -60, 0, 0, 60]
}

test "periods are counted from the window's start, to the millisecond" {
  from = at(-7) + 250ms
  times = [from, from + 1m - 1ms, from + 1m]
  expect times.map(time => Window(from, none).period_start(time, 1m)) == [from, from, from + 1m]
}

test "a period that's longer than any log still divides time at 1970" {
  length = 300_000_000h
  expect Window {}.period_start(at(253_402_300_800), length) == at(0)
  expect "{Window {}.period_start(at(-1), length)}".starts_with("-016298-")
}
