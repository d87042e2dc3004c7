import ./events { Event }
import ./fixtures { at, canceled, confirmed, entered, matched, queued, summary_of }
import ./phases { Phases }
import ./tallies { Cause, Figures }
import ./windows { Window }

test "a wait counts under its last ticket, and a restart's cause under the one that was left" {
  summary = summary_of([
    queued(0, "a", "ann", region: "us"),
    canceled(100, "a", "party_changed"),
    queued(110, "b", "ann bob"),
    matched(140, "b"),
    confirmed(145, "b"),
    entered(160, "ann"),
    entered(170, "bob"),
  ])

  expected = Tally {
    waits: 2,
    played: Figures {
      waits: 2,
      restarts: 1,
      median: 60s,
      p90: 160s,
      longest: 160s,
      mean: Phases { searching: 85s, confirming: 5s, startup: 20s },
    },
    gave_up: none,
    unfinished: 0,
    lost: 0,
    causes: [Cause { name: "party_changed", restarts: 1, mean_cost: 110s }],
  }

  no_waits = Tally { ..expected, waits: 0, played: none }
  expect summary.groups == [
    Group { region: "eu", party_size: 2, tally: Tally { ..expected, causes: [] } },
    Group { region: "us", party_size: 1, tally: no_waits },
  ]
  expect summary.overall == expected and summary.median_ticket_search == 30s
}

test "each outcome is kept apart, and groups are in order" {
  summary = summary_of([
    queued(0, "a", "ann", region: "us"),
    entered(10, "ann"),
    queued(0, "b", "bob cy"),
    canceled(600, "b", "player_canceled"),
    queued(0, "c", "dee"),
    queued(5000, "d", "eve fay gus"),
  ])

  expect summary.overall.played?.longest == 10s and summary.overall.gave_up?.median == 600s
  expect summary.overall.lost == 1 and summary.overall.unfinished == 3
  expect summary.overall.causes.is_empty() and summary.median_ticket_search is none
  expect summary.groups.map(group => "{group.region} {group.party_size}")
    == ["eu 1", "eu 2", "eu 3", "us 1"]
}

test "a party of ten comes after a party of two" {
  summary = summary_of([queued(0, "a", "a b c d e f g h i j"), queued(0, "b", "ann bob")])
  expect summary.groups.map(group => group.party_size) == [2, 10]
}

test "a restart counts once for each player who carried on, and the commonest cause is first" {
  summary = summary_of([
    queued(0, "a", "ann bob cy"),
    canceled(10, "a", "server_failed"),
    queued(10, "b", "ann"),
    queued(20, "c", "bob"),
    canceled(25, "c", "match_declined"),
    queued(25, "d", "bob"),
  ])

  expect summary.overall.causes == [
    Cause { name: "server_failed", restarts: 2, mean_cost: 15s },
    Cause { name: "match_declined", restarts: 1, mean_cost: 5s },
  ]
}

test "events that belong to no wait are counted" {
  summary = summary_of([
    confirmed(0, "old"),
    entered(5, "bob"),
    queued(0, "a", "ann"),
    entered(9, "ann"),
    entered(9, "ann"),
  ])

  expect summary.tickets_never_queued == 1 and summary.entries_without_wait == 1
}

test "a ticket's search ends when it's matched, or else when it's confirmed" {
  start: List<Event> = [queued(0, "a", "ann"), confirmed(40, "a")]
  expect summary_of(start).median_ticket_search == 40s
  expect summary_of(start + [matched(30, "a")]).median_ticket_search == 30s
}

// Ann's wait begins at 0, restarts at 110 and ends at 160.
fn moved_region() -> List<Event> {
  [
    queued(0, "a", "ann", region: "us"),
    matched(20, "a"),
    canceled(100, "a", "server_failed"),
    queued(110, "b", "ann"),
    matched(140, "b"),
    entered(160, "ann"),
  ]
}

test "a wait that began in the window is counted whole, with all its own restarts" {
  summary = summary_of(moved_region(), Window(at(0), at(110)))
  expect summary.overall == Tally { ..summary_of(moved_region()).overall, causes: [] }
  expect summary.overall.played?.restarts == 1 and summary.overall.played?.longest == 160s
  expect summary.groups.map(group => group.region) == ["eu"]
}

test "a restart is in the window where its new ticket was queued, with its whole cost" {
  summary = summary_of(moved_region(), Window(at(110), at(111)))
  expect summary.overall.waits == 0
  expect summary.overall.causes == [Cause { name: "server_failed", restarts: 1, mean_cost: 110s }]
  expect summary.groups == [Group { region: "us", party_size: 1, tally: summary.overall }]
}

test "the median search is of the tickets that were queued in the window" {
  expect summary_of(moved_region(), Window(none, at(1))).median_ticket_search == 20s
  expect summary_of(moved_region(), Window(at(1), none)).median_ticket_search == 30s
  expect summary_of(moved_region(), Window(at(111), none)).median_ticket_search is none
}

test "what's left out is counted over the whole log, whatever the window" {
  log = moved_region() + [confirmed(0, "old"), entered(5, "bob")]
  summary = summary_of(log, Window(at(1000), none))
  expect summary.groups.is_empty()
  expect summary.tickets_never_queued == 1 and summary.entries_without_wait == 1
}

// Each row's region, start, waits and restarts.
fn timeline_of(lines: [Event], window: Window, length: PeriodLength) -> List<Text> {
  rows = summary_of(lines, window, length).periods else panic("a timeline was asked for")
  rows.map(row => {
    restarts = row.tally.causes.sum(cause => cause.restarts)
    "{row.region else "all"} {row.start.seconds()} {row.tally.waits} {restarts}"
  })
}

test "a wait and its restart each fall in their own region and period" {
  expect timeline_of(moved_region(), Window {}, 1m)
    == ["eu 0 1 0", "us 60 0 1", "all 0 1 0", "all 60 0 1"]
  expect timeline_of(moved_region(), Window {}, 2m) == ["eu 0 1 0", "us 0 0 1", "all 0 1 1"]
}

test "periods are in order of region and time, with party sizes together and no empty ones" {
  log = [
    queued(-1, "a", "ann", region: "us"),
    queued(600, "b", "bob cy"),
    queued(659, "c", "dee"),
    queued(60, "d", "eve"),
  ]

  expect timeline_of(log, Window {}, 1m)
    == ["eu 60 1 0", "eu 600 3 0", "us -60 1 0", "all -60 1 0", "all 60 1 0", "all 600 3 0"]
}

test "a period has only what's inside the window" {
  expect timeline_of(moved_region(), Window(none, at(110)), 2m) == ["eu 0 1 0", "all 0 1 0"]
  expect timeline_of(moved_region(), Window(at(1), none), 1m) == ["us 61 0 1", "all 61 0 1"]
  expect timeline_of(moved_region(), Window(at(111), none), 1m).is_empty()
}

test "a timeline changes nothing else in the summary" {
  expect Summary { ..summary_of(moved_region(), Window {}, 1m), periods: none }
    == summary_of(moved_region())
}

test "a wait that moved is counted whole in the region where it ended" {
  summary = summary_of(moved_region(), regions: ["eu"])
  expect summary.overall == Tally { ..summary_of(moved_region()).overall, causes: [] }
  expect summary.overall.played?.restarts == 1 and summary.overall.played?.longest == 160s
  expect summary.groups == [Group { region: "eu", party_size: 1, tally: summary.overall }]
}

test "the region that a player left has their restart, and doesn't count them as giving up" {
  summary = summary_of(moved_region() + [entered(9000, "stray")], regions: ["us"])
  expect summary.overall.waits == 0
  expect summary.overall.causes == [Cause { name: "server_failed", restarts: 1, mean_cost: 110s }]
  expect summary.groups == [Group { region: "us", party_size: 1, tally: summary.overall }]
}

test "the median search is of the tickets that were queued in the regions" {
  expect summary_of(moved_region(), regions: ["us"]).median_ticket_search == 20s
  expect summary_of(moved_region(), regions: ["eu"]).median_ticket_search == 30s
  expect summary_of(moved_region(), Window(at(1), none), regions: ["us"]).median_ticket_search
    is none
}

test "another region's events still say when the log ends" {
  log = [queued(0, "a", "ann"), canceled(10, "a", "left"), queued(500, "b", "bob", region: "us")]
  expect summary_of(log, regions: ["eu"]).overall.gave_up?.waits == 1
}

test "what's left out is counted over the whole log, whatever the regions" {
  log = moved_region() + [confirmed(0, "old"), entered(5, "bob")]
  summary = summary_of(log, regions: [each("eu", "us", "asia")])
  expect summary.tickets_never_queued == 1 and summary.entries_without_wait == 1
}
