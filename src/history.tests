import json
import ./fixtures { at, canceled, confirmed, entered, history_of, matched, queued }

test "a ticket is put together from events in any order, even if they're repeated" {
  log: List<Event> = [
    queued(1, "t", "ann bob"),
    matched(2, "t"),
    confirmed(3, "t"),
    canceled(4, "t", "server_failed"),
  ]
  history = history_of(each(log, log.reversed(), log + log))
  expect history.end == at(4)
  expect history.tickets == [
    Ticket {
      id: "t",
      region: "eu",
      players: ["ann", "bob"],
      queued_at: at(1),
      matched_at: at(2),
      confirmed_at: at(3),
      cancel: Cancel { at: at(4), reason: "server_failed" },
    },
  ]
}

test "an entry belongs to its player, and can be the end of the log" {
  history = history_of([entered(9, "ann"), queued(1, "t", "ann bob")])
  expect history.entries.keys() == ["ann"] and history.entries["ann"] == [at(9)]
  expect history.end == at(9)
}

test "a ticket that was queued before the log began is only counted" {
  history = history_of([matched(2, "old"), confirmed(3, "old")])
  expect history.tickets.is_empty() and history.tickets_never_queued == 1
}

test "two versions of one event conflict" {
  expect history_of([queued(1, "t", "ann"), queued(1, "t", "ann bob")]) fails :repeated
  expect history_of([matched(1, "t"), matched(2, "t")]) fails :repeated
  expect history_of([confirmed(1, "t"), confirmed(2, "t")]) fails :repeated
}

test "times that can't be true conflict, whichever line comes first" {
  early = each(matched(4, "t"), confirmed(4, "t"), canceled(4, "t", "left"))
  expect history_of([queued(5, "t", "ann"), early]) fails :out_of_order
  expect history_of([early, queued(5, "t", "ann")]) fails :out_of_order
  expect history_of([confirmed(4, "t"), matched(5, "t")]) fails :out_of_order
}

test "a match may race with a cancel" {
  expect history_of([queued(1, "t", "ann"), canceled(2, "t", "left"), matched(3, "t")]).tickets.size
    == 1
}

test "times are cut to the millisecond" {
  event = events.parse(`{"at":"1970-01-01T00:00:01.002999Z","event":"entered","player":"ann"}`)
  expect history_of([event]).entries["ann"] == [Moment.from_ms(1002)]
}

// There are two tickets and three seconds, so that lines often repeat or contradict each other.
type Kind = queued | matched | confirmed | canceled | entered
type Second = Int where 0 <= it <= 2
data Line { kind: Kind, is_second_ticket: Bool, second: Second, is_other_version: Bool }

fn Line.event(self) -> Event {
  id = if @is_second_ticket { "u" } else { "t" }
  match @kind {
    :queued => queued(@second, id, if @is_other_version { "ann bob" } else { "ann" })
    :matched => matched(@second, id)
    :confirmed => confirmed(@second, id)
    :canceled => canceled(@second, id, if @is_other_version { "left" } else { "crash" })
    :entered => entered(@second, if @is_other_version { "bob" } else { "ann" })
  }
}

fn Line.contradicts(self, other: Line) -> Bool {
  if @kind is :entered or other.kind is :entered { return false }
  if @is_second_ticket != other.is_second_ticket { return false }
  if @kind == other.kind { return @kind is not :canceled and @event() != other.event() }
  must_be_first = @kind is :queued or (@kind is :matched and other.kind is :confirmed)
  must_be_first and @second > other.second
}

test "just the lines that contradict an earlier one are refused, and leave no trace" (
  lines: List<Line>,
) {
  var builder = Builder(), kept = List<Line>()
  for line in lines {
    if kept.any(earlier => earlier.contradicts(line) or line.contradicts(earlier)) {
      expect builder.add(line.event()) fails Conflict(_)
    } else {
      builder.add(line.event())
      kept.push(line)
    }
  }

  history = builder.finish()
  backward = history_of(kept.reversed().map(line => line.event()))
  expect history.tickets.sorted_by(ticket => ticket.id[..])
    == backward.tickets.sorted_by(ticket => ticket.id[..])
  expect history.entries == backward.entries
  expect history.end == at(kept.map(line => line.second).max() else 0)

  named = Set.of(kept.filter(line => line.kind is not :entered).map(line => line.is_second_ticket))
  expect history.tickets.size + history.tickets_never_queued == named.size
}

// Every list of one to three of these names, in every order, even with a name twice.
fn name_lists() -> List<List<Text>> {
  names: List<Text> = ["ann", "Ann", "bob"]
  var lists = List<List<Text>>()
  for first in names {
    lists.push([first])
    for second in names {
      lists.push([first, second])
      for third in names { lists.push([first, second, third]) }
    }
  }

  lists
}

fn party_line(players: List<Text>) -> Event {
  start = `{"at":"1970-01-01T00:00:01Z","event":"queued","ticket":"t","region":"eu","players":`
  events.parse(start + json.encode(players) + "}")
}

test "a party is just its set of players, so a repeat changes nothing if it has the same set" {
  for first in name_lists().filter(names => Set.of(names).size == names.size) {
    alone = history_of([party_line(first)])
    expect Set.of(alone.tickets[0].players) == Set.of(first)
    for second in name_lists() {
      if Set.of(second).size < second.size {
        expect party_line(second) fails json.Error(_)
      } else if Set.of(second) != Set.of(first) {
        expect history_of([party_line(first), party_line(second)]) fails Conflict(:repeated)
      } else {
        expect history_of([party_line(first), party_line(second)]).tickets == alone.tickets
        expect history_of([party_line(second), party_line(first)]).tickets == alone.tickets
      }
    }
  }
}
