import ./events { Event }
import ./fixtures { canceled, confirmed, entered, history_of, limits, matched, queued }

fn outline(log: [Event]) -> List<Text> {
  rebuild(history_of(log), limits).map(wait => {
    "{wait.player} {wait.start.seconds()}-{wait.end.seconds()} {wait.outcome.name}"
  })
}

test "one wait runs through a declined match, a party change and a failed server" {
  log = history_of([
    queued(0, "a", "ann"),
    matched(30, "a"),
    canceled(40, "a", "match_declined"),
    queued(41, "b", "ann"),
    canceled(60, "b", "party_changed"),
    queued(62, "c", "ann bob"),
    matched(90, "c"),
    confirmed(95, "c"),
    canceled(155, "c", "server_failed"),
    queued(155, "d", "ann bob"),
    matched(185, "d"),
    confirmed(190, "d"),
    entered(210, "ann"),
    entered(215, "bob"),
  ])

  [ann, bob] = rebuild(log, limits) else panic("each player has one wait")
  expect ann.outcome == :played and ann.length() == 210s and ann.restarts() == 3
  expect ann.phases == Phases { searching: 110s, confirming: 20s, startup: 80s }
  expect ann.attempts.map(attempt => attempt.ending) == [
    :restarted("match_declined"),
    :restarted("party_changed"),
    :restarted("server_failed"),
    :over(:played),
  ]

  // Bob has none of the time or the restarts from before he joined.
  expect bob.outcome == :played and bob.length() == 153s and bob.restarts() == 1
  expect bob.phases == Phases { searching: 58s, confirming: 10s, startup: 85s }
}

test "players keep their own clocks as parties merge and split" {
  expect outline([
    queued(0, "a", "ann"),
    queued(50, "b", "bob"),
    queued(60, "both", "ann bob"),
    queued(90, "alone", "bob", region: "us"),
    canceled(90, "both", "party_changed"),
    entered(300, "bob"),
  ]) == ["ann 0-90 gave_up", "bob 50-300 played"]
}

test "a friend's entry isn't mine" {
  expect outline([
    queued(0, "a", "ann bob"),
    confirmed(10, "a"),
    entered(20, "ann"),
    canceled(70, "a", "connect_failed"),
    queued(500, "b", "cy"),
  ]) == ["ann 0-20 played", "bob 0-70 gave_up", "cy 500-500 unfinished"]
}

test "playing ends a wait, however soon the next ticket comes" {
  expect outline([
    queued(0, "a", "ann"),
    entered(30, "ann"),
    queued(21, "b", "ann"),
    entered(20, "ann"),
  ]) == ["ann 0-20 played", "ann 21-30 played"]
}

test "an entry with no wait before it, such as a reconnect, changes nothing" {
  expect outline([entered(1, "ann"), queued(5, "a", "ann"), entered(20, "ann"), entered(40, "ann")])
    == ["ann 5-20 played"]
}

test "things that happen at the same instant" {
  expect outline([entered(5, "ann"), queued(5, "a", "ann")]) == ["ann 5-5 played"]
  (brief, lasting) = each(("a", "b"), ("b", "a"))
  expect outline([
    queued(0, lasting, "ann"),
    queued(0, brief, "ann"),
    canceled(0, brief, "party_changed"),
    entered(600, "ann"),
  ]) == ["ann 0-600 played"]
}

test "of tickets queued at the same instant, a player is on the one that finds a match" {
  (alone, together) = each(("t8", "t9"), ("t9", "t10"))
  start: List<Event> = [
    queued(0, alone, "ann"),
    queued(0, together, "ann bob"),
    matched(30, together),
    confirmed(40, together),
  ]

  retry: List<Event> = [canceled(90, together, "server_failed"), queued(90, "last", "ann bob")]
  log = each(start, start + retry) + [entered(100, "ann"), entered(100, "bob")]
  [ann, bob] = rebuild(history_of(log), limits) else panic("each player has one wait")
  expect ann.phases == bob.phases and ann.attempts[1..] == bob.attempts
}

test "a late cancel doesn't break a tie between tickets" {
  log: List<Event> = [
    queued(0, "a", "ann"),
    queued(0, "b", "ann"),
    matched(10, "a"),
    matched(20, "b"),
    entered(30, "ann"),
    canceled(86_400, each("a", "b"), "expired"),
  ]

  expect rebuild(history_of(log), limits).map(wait => wait.last_attempt().ticket) == ["b"]
}

test "an empty log, and one that spans thousands of years" {
  expect outline([]).is_empty()
  far = 253_000_000_000
  expect outline([
    queued(0, "a", "ann"),
    matched(far, "a"),
    entered(far, "ann"),
    queued(9, "b", "bob"),
  ]) == ["ann 0-{far} played", "bob 9-9 lost"]
}

test "the first entry ends a wait, and it can't end the next one too" {
  expect outline([queued(0, "a", "ann"), entered(9, "ann"), entered(5, "ann")])
    == ["ann 0-5 played"]
  expect outline([
    queued(0, "a", "ann"),
    entered(5, "ann"),
    queued(6, "b", "ann"),
    queued(10, "c", "bob"),
  ]) == ["ann 0-5 played", "ann 6-10 unfinished", "bob 10-10 unfinished"]
  expect outline([queued(0, "a", "ann"), entered(5, "ann"), queued(5, "b", "ann")])
    == ["ann 0-5 played"]
}

test "a ticket that's replaced without a cancel keeps the clock running, up to the limit" {
  first: List<Event> = [queued(0, "a", "ann"), matched(10, "a")]
  expect outline(first + [queued(1810, "b", "ann"), entered(1820, "ann")]) == ["ann 0-1820 played"]
  expect outline(first + [queued(1811, "b", "ann"), entered(1820, "ann")])
    == ["ann 0-10 lost", "ann 1811-1820 played"]
}

test "waits that begin together are in order of name, whatever the order of the log" {
  log: List<Event> = [queued(0, "a", "cy ann"), queued(0, "b", "bob")]
  expect outline(each(log, log.reversed()))
    == ["ann 0-0 unfinished", "bob 0-0 unfinished", "cy 0-0 unfinished"]
}
