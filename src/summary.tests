import ./events { Event }
import ./fixtures { canceled, confirmed, entered, history_of, limits, matched, queued }

fn summary_of(lines: [Event]) -> Summary {
  log = history_of(lines)
  summarize(log, waits.rebuild(log, limits), invalid_lines: 0)
}

test "a wait counts under its last ticket, and a restart's cause under the one that was left" {
  summary = summary_of([
    queued(0, "a", "ann", region: "us"),
    canceled(100, "a", "party_changed"),
    queued(110, "b", "ann bob"),
    matched(140, "b"),
    confirmed(145, "b"),
    entered(160, "ann"),
    entered(170, "bob"),
  ])

  expected = Tally {
    waits: 2,
    played: Figures {
      waits: 2,
      restarts: 1,
      median: 60s,
      p90: 160s,
      longest: 160s,
      mean: Phases { searching: 85s, confirming: 5s, startup: 20s },
    },
    gave_up: none,
    unfinished: 0,
    lost: 0,
    causes: [Cause { name: "party_changed", restarts: 1, mean_cost: 110s }],
  }

  no_waits = Tally { ..expected, waits: 0, played: none }
  expect summary.groups == [
    Group { region: "eu", party_size: 2, tally: Tally { ..expected, causes: [] } },
    Group { region: "us", party_size: 1, tally: no_waits },
  ]
  expect summary.overall == expected and summary.median_ticket_search == 30s
}

test "each outcome is kept apart, and groups are in order" {
  summary = summary_of([
    queued(0, "a", "ann", region: "us"),
    entered(10, "ann"),
    queued(0, "b", "bob cy"),
    canceled(600, "b", "player_canceled"),
    queued(0, "c", "dee"),
    queued(5000, "d", "eve fay gus"),
  ])

  expect summary.overall.played?.longest == 10s and summary.overall.gave_up?.median == 600s
  expect summary.overall.lost == 1 and summary.overall.unfinished == 3
  expect summary.overall.causes.is_empty() and summary.median_ticket_search is none
  expect summary.groups.map(group => "{group.region} {group.party_size}")
    == ["eu 1", "eu 2", "eu 3", "us 1"]
}

test "a party of ten comes after a party of two" {
  summary = summary_of([queued(0, "a", "a b c d e f g h i j"), queued(0, "b", "ann bob")])
  expect summary.groups.map(group => group.party_size) == [2, 10]
}

test "a restart counts once for each player who carried on, and the commonest cause is first" {
  summary = summary_of([
    queued(0, "a", "ann bob cy"),
    canceled(10, "a", "server_failed"),
    queued(10, "b", "ann"),
    queued(20, "c", "bob"),
    canceled(25, "c", "match_declined"),
    queued(25, "d", "bob"),
  ])

  expect summary.overall.causes == [
    Cause { name: "server_failed", restarts: 2, mean_cost: 15s },
    Cause { name: "match_declined", restarts: 1, mean_cost: 5s },
  ]
}

test "events that belong to no wait are counted" {
  summary = summary_of([
    confirmed(0, "old"),
    entered(5, "bob"),
    queued(0, "a", "ann"),
    entered(9, "ann"),
    entered(9, "ann"),
  ])

  expect summary.tickets_never_queued == 1 and summary.entries_without_wait == 1
}

test "a ticket's search ends when it's matched, or else when it's confirmed" {
  start: List<Event> = [queued(0, "a", "ann"), confirmed(40, "a")]
  expect summary_of(start).median_ticket_search == 40s
  expect summary_of(start + [matched(30, "a")]).median_ticket_search == 30s
}
