import ./fixtures { at, ticket }

test "each phase lasts until the next one begins" {
  expect of_ticket(ticket(matched: 30, confirmed: 40), at(65))
    == Phases { searching: 30s, confirming: 10s, startup: 25s }
}

test "what happens after the end doesn't count" {
  expect of_ticket(ticket(matched: 30, confirmed: 40), at(35))
    == Phases { searching: 30s, confirming: 5s }
  expect of_ticket(ticket(matched: 30, confirmed: 40), at(20)) == Phases { searching: 20s }
}

test "the time after a cancel is searching" {
  expect of_ticket(ticket(matched: 30, confirmed: 40, canceled: 100), at(107))
    == Phases { searching: 37s, confirming: 10s, startup: 60s }
  expect of_ticket(ticket(matched: 31, canceled: 30), at(40)) == Phases { searching: 40s }
}

test "a game with no step to accept a match goes from searching to startup" {
  expect of_ticket(ticket(confirmed: 40), at(65)) == Phases { searching: 40s, startup: 25s }
}

test "mean phases add up to the mean wait, even where each alone would round down" {
  thirds = [Phases { searching: 1ms }, Phases { confirming: 1ms }, Phases { startup: 1ms }]
  expect mean(thirds).total() == 1ms
}

test "rounded phases add up to the rounded whole" (searching: u16, confirming: u16, startup: u16) {
  exact = Phases {
    searching: searching * 1ms,
    confirming: confirming * 1ms,
    startup: startup * 1ms,
  }

  rounded = exact.to_nearest_second()
  expect rounded.total() == (exact.total().ms() + 500) / 1000 * 1s
  expect (rounded.searching - exact.searching).abs() < 1s
  expect (rounded.confirming - exact.confirming).abs() < 1s
  expect (rounded.startup - exact.startup).abs() < 1s
}
