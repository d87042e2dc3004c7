import ./fixtures { at }

test "a window includes its start and excludes its end, and either may be left open" {
  times = [at(10) - 1ms, at(10), at(20) - 1ms, at(20)]
  expect times.map(time => Window(at(10), at(20)).has(time)) == [false, true, true, false]
  expect times.map(time => Window(at(10), none).has(time)) == [false, true, true, true]
  expect times.map(time => Window(none, at(20)).has(time)) == [true, true, true, false]
  expect times.all(time => Window {}.has(time))
}

test "a window's ends are cut to the millisecond, even before 1970" {
  expect Window(at(-10) + 999us, at(20) + 999us) == Window { from: at(-10), until: at(20) }
}
