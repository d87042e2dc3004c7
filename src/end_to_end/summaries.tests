// The summary's figures and causes, by region and party size, as text and as JSON.
import json
import server/scenarios { CommandResult, run_command }
import ../attempts { Outcome }
import ../known_waits { Parties, percentile }
import ../main { printed, with_tool }
import ./log_lines { canceled, confirmed, entered, matched, queued }
import ./read_back {
  cells_after, expect_tally, json_group, json_phases, read_clock, rows_under, to_second,
}

const evening_json: Str = embed "../../test/evening.json"

test "the summary as JSON" with scenarios {
  with_tool(() => {
    expect run_command("evening --json") == CommandResult { stdout: evening_json }
  })
}

test "a failed server is listed under the region where it failed" with scenarios {
  input = [
    queued("20:00:00", "t1", "ann bob", region: "us-east"),
    matched("20:00:20", "t1"),
    confirmed("20:00:30", "t1"),
    canceled("20:02:30", "t1", "server_failed"),
    queued("20:02:31", "t2", "ann bob"),
    matched("20:03:00", "t2"),
    confirmed("20:03:10", "t2"),
    entered("20:03:30", "ann"),
    entered("20:03:30", "bob"),
    queued("20:00:00", "t3", "cy"),
    canceled("20:01:00", "t3", "party_changed"),
    queued("20:01:00", "t4", "cy di"),
    matched("20:01:30", "t4"),
    confirmed("20:01:40", "t4"),
    entered("20:02:00", "cy"),
    entered("20:02:00", "di"),
  ].join("\n")

  summary = """
    Waits: 4 (4 played, 0 gave up, 0 unfinished, 0 lost)
    Median search per ticket:  0:29
    Median whole wait to play: 2:00

    Waits that ended in a match
    Region   Party  Waits  Restarts  Median   P90  Longest  Mean  Searching  Confirming  Startup
    eu-west      2      4         3    2:00  3:30     3:30  2:30       0:55        0:15     1:20
    (all)               4         3    2:00  3:30     3:30  2:30       0:55        0:15     1:20

    Causes of restarts
    Region   Party  Cause          Restarts  Mean cost
    eu-west      1  party_changed         1       1:00
    us-east      2  server_failed         2       2:31
    (all)           server_failed         2       2:31
    (all)           party_changed         1       1:00

    """

  with_tool(() => {
    expect run_command("", input: input) == CommandResult { stdout: summary }
  })
}

const group_without_waits_json: Str = embed "../../test/group_without_waits.json"

test "a group with restarts but no waits is in the JSON, with no figures" with scenarios {
  input = [
    queued("20:00:00", "t1", "ann", region: "us-east"),
    matched("20:00:20", "t1"),
    confirmed("20:00:30", "t1"),
    canceled("20:02:30", "t1", "server_failed"),
    queued("20:02:31", "t2", "ann"),
    matched("20:03:00", "t2"),
    confirmed("20:03:10", "t2"),
    entered("20:03:30", "ann"),
  ].join("\n")

  with_tool(() => {
    expect run_command("--json", input: input) == CommandResult { stdout: group_without_waits_json }
  })
}

test "both summaries say how many tickets and entries were left out" {
  log = [matched("20:00:00", "a"), confirmed("20:00:00", "b"), entered("20:00:00", "ann")].join(
    "\n"
  )

  expect printed(log).lines()[2..] == [
    "Left out: 2 tickets with no queued event",
    "Left out: 1 match entry with no wait in progress",
  ]

  summary = json.parse(printed(log, as_json: true))
  expect summary.at("tickets_never_queued").int() == 2
  expect summary.at("entries_without_wait").int() == 1
}

// The claim about rounding stops at durations.longest_exact, which is longer than this.
test "the longest wait that a log can hold is printed, and its phases add up" {
  log = [
    queued("0000-01-01T00:00:00+23:59", "a", "x"),
    matched("9999-12-31T23:59:58.5-23:59", "a"),
    entered("9999-12-31T23:59:59.9999-23:59", "x"),
  ].join("\n")

  expect cells_after("(all)", rows_under("Waits that ended in a match", printed(log))[1])[5..]
    == ["87658247:58:00", "87658247:57:59", "0:01", "0:00"]
  expect json_phases(json.parse(printed(log, list: true, as_json: true)).at("time"))
    == [315_569_692_678_500, 1499, 0]
}

test "each row of the text summary has its own waits' figures, and adds up" (parties: Parties) {
  (log, known) = known_waits.play_out(parties)
  text = printed(log)
  counts = Outcome.all.map(outcome => known.count(wait => wait.party.outcome == outcome))
  expect text.lines()[0]
    == "Waits: {known.size} ({counts[0]} played, {counts[1]} gave up, "
      + "{counts[2]} unfinished, {counts[3]} lost)"

  for (outcome, ending) in [(Outcome.played, "a match"), (Outcome.gave_up, "giving up")] {
    chosen = known.filter(wait => wait.party.outcome == outcome)
    groups = (known_waits.groups(chosen) + [known_waits.overall(chosen)]).filter(
      group => not group.waits.is_empty()
    )
    rows = rows_under("Waits that ended in {ending}", text)
    expect rows.size == groups.size
    for index, group in groups {
      members = group.waits
      cells = cells_after(group.label, rows[index])
      expect cells[..2] == ["{members.size}", "{members.sum(wait => wait.tickets.size - 1)}"]
      times = cells[2..].map(cell => read_clock(cell))
      lengths = members.map(wait => wait.length())
      expect times[..3] == [50, 90, 100].map(percent => to_second(percentile(lengths, percent)))
      expect times[3] == to_second(lengths.sum() / lengths.size) and times[3] == times[4..].sum()
      for phase in 0..3 {
        expect (times[4 + phase] - members.sum(wait => wait.phase(phase)) / members.size).abs()
          <= 1000
      }
    }
  }
}

test "the headline's medians are rounded to the second" (parties: Parties) {
  (log, known) = known_waits.play_out(parties)
  rows = printed(log).lines()
  searches = known_waits.searches(known)
  played = known.filter(wait => wait.party.outcome is :played).map(wait => wait.length())
  for (label, lengths) in [("search per ticket:", searches), ("whole wait to play:", played)] {
    shown = rows.filter_map(row => row.strip_prefix("Median {label}"))
    expect shown.size == Int(not lengths.is_empty())
    for cell in shown {
      expect read_clock(cell.trim()) == to_second(percentile(lengths, 50))
    }
  }
}

test "the text summary has each group's causes, commonest first" (parties: Parties) {
  (log, known) = known_waits.play_out(parties)
  var expected = List<(Text, Int)>()
  for group in known_waits.groups(known) + [known_waits.overall(known)] {
    for (cause, restarts, cost) in known_waits.causes(group.abandoned) {
      expected.push(("{group.label} {cause} {restarts}", to_second(cost)))
    }
  }

  rows = rows_under("Causes of restarts", printed(log))
  expect rows.size == expected.size
  for index, (label, cost) in expected {
    expect cells_after(label, rows[index]).map(cell => read_clock(cell)) == [cost]
  }
}

test "the JSON summary has each group's own figures, to the millisecond" (parties: Parties) {
  (log, known) = known_waits.play_out(parties)
  summary = json.parse(printed(log, as_json: true))
  expect_tally(summary.at("overall"), known_waits.overall(known))
  groups = known_waits.groups(known)
  expect summary.at("groups").items().map(group => json_group(group))
    == groups.map(group => group.label)
  for index, group in groups {
    expect_tally(summary.at("groups").item(index).at("tally"), group)
  }

  searches = known_waits.searches(known)
  expect summary.at("median_ticket_search_ms").opt_int()
    == if searches.is_empty() { none } else { percentile(searches, 50) }
  expect summary.at("entries_without_wait").int() == 1
    and summary.at("tickets_never_queued").int() == 0
}
