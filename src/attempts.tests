import ./fixtures { at, limits, ticket }

fn ends(held: Ticket, kind: NextKind, second: Int) -> (Int, Ending) {
  attempt = Attempt(held, Next { kind, at: at(second) }, limits)
  (attempt.end.seconds(), attempt.ending)
}

test "a new ticket continues the wait up to the limit, and not past it" {
  expect ends(ticket(canceled: 10), :ticket, 130) == (130, :restarted("server_failed"))
  expect ends(ticket(canceled: 10), each(NextKind.all), 131) == (10, :over(:gave_up))
}

test "a confirmed match isn't a success until the player enters it" {
  ready = ticket(matched: 10, confirmed: 20)
  expect ends(ready, :entry, 50) == (50, :over(:played))
  expect ends(ready, :end_of_log, 50) == (50, :over(:unfinished))
}

test "a player who gets in just after a cancel has played" {
  expect ends(ticket(confirmed: 20, canceled: 80), :entry, 82) == (82, :over(:played))
}

test "a cancel just before the log ends isn't yet giving up" {
  expect ends(ticket(canceled: 10), :end_of_log, 130) == (10, :over(:unfinished))
}

test "a ticket that goes silent is lost at its last event" {
  expect ends(ticket(), each(NextKind.all), 1801) == (0, :over(:lost))
  expect ends(ticket(matched: 10), :entry, 1811) == (10, :over(:lost))
  expect ends(ticket(matched: 10, confirmed: 20), :entry, 1821) == (20, :over(:lost))
  expect ends(ticket(matched: 10, confirmed: 20), :entry, 1820) == (1820, :over(:played))
}

test "a long search isn't lost if it finds a match" {
  expect ends(ticket(matched: 7200), :entry, 7230) == (7230, :over(:played))
}

test "a long search that's canceled is lost, as if it never was canceled" {
  expect ends(ticket(canceled: 7200), :end_of_log, 9000) == (0, :over(:lost))
  expect ends(ticket(canceled: 1801), :end_of_log, 9000) == (0, :over(:lost))
  expect ends(ticket(canceled: 1800), :end_of_log, 9000) == (1800, :over(:gave_up))
}

test "a cancel isn't late if its ticket is heard of afterward" {
  expect ends(ticket(matched: 7201, canceled: 7200), :end_of_log, 9000) == (7200, :over(:gave_up))
}

test "a late cancel isn't the cause of a restart, even of one just before it" {
  expect ends(ticket(canceled: 1800), :ticket, 1790) == (1790, :restarted("server_failed"))
  expect ends(ticket(canceled: 1801), :ticket, 1790) == (1790, :restarted("unexplained"))
}

test "a restart takes its cause from a cancel that's a little late, but not a lot" {
  expect ends(ticket(canceled: 130), :ticket, 10) == (10, :restarted("server_failed"))
  expect ends(ticket(canceled: 131), :ticket, 10) == (10, :restarted("unexplained"))
  expect ends(ticket(), :ticket, 10) == (10, :restarted("unexplained"))
}
