// The timeline that --every gives.
import json
import server/scenarios { CommandResult, run_command }
import ../attempts { Outcome }
import ../known_waits { Edge, Parties, PeriodSeconds, Region, percentile }
import ../main { expect_refusal, printed, with_tool }
import ./log_lines { canceled, confirmed, entered, matched, queued }
import ./logs { three_hours }
import ./read_back { cells_after, expect_tally, json_group, read_clock, rows_under, to_second }

test "a timeline takes the place of the summary's tables" with scenarios {
  summary = """
    Waits: 7 (3 played, 2 gave up, 1 unfinished, 1 lost)
    Median search per ticket:  0:25
    Median whole wait to play: 1:20

    Waits by period
    Region   Period                    Waits  Played  Gave up  Unfinished  Lost  Give-up rate  Median   P90  Restarts  Main cause
    eu-west  2027-01-05T20:00:00.000Z      1       0        0           0     1             -       -     -         0
    eu-west  2027-01-05T21:00:00.000Z      3       1        2           0     0           67%    0:45  0:45         2  match_declined
    us-east  2027-01-05T20:00:00.000Z      1       1        0           0     0            0%    3:30  3:30         0
    us-east  2027-01-05T23:00:00.000Z      2       1        0           1     0            0%    1:20  1:20         0
    (all)    2027-01-05T20:00:00.000Z      2       1        0           0     1            0%    3:30  3:30         0
    (all)    2027-01-05T21:00:00.000Z      3       1        2           0     0           67%    0:45  0:45         2  match_declined
    (all)    2027-01-05T23:00:00.000Z      2       1        0           1     0            0%    1:20  1:20         0

    """

  with_tool(() => {
    expect run_command("--every 1h", input: three_hours) == CommandResult { stdout: summary }
  })
}

test "a timeline is counted from --from, and has only what's in the window" with scenarios {
  input = [
    queued("20:54:00", "t1", "early"),
    matched("20:54:30", "t1"),
    canceled("20:55:30", "t1", "match_declined"),
    queued("20:56:00", "t2", "early", region: "us-east"),
    entered("20:57:00", "early"),
    queued("21:02:00", "t3", "p1 p2 p3 p4 p5 p6 p7 p8", region: "us-east"),
    matched("21:02:40", "t3"),
    confirmed("21:02:50", "t3"),
    entered("21:03:05", "p1"),
    entered("21:03:10", "p2"),
    entered("21:03:15", "p3"),
    entered("21:03:20", "p4"),
    entered("21:03:25", "p5"),
    entered("21:03:30", "p6"),
    entered("21:03:35", "p7"),
    canceled("21:04:00", "t3", "server_failed"),
    queued("21:05:00", "t4", "ann", region: "us-east"),
    canceled("21:05:50", "t4", "party_changed"),
    queued("21:06:00", "t5", "ann bob", region: "us-east"),
    matched("21:06:20", "t5"),
    entered("21:07:00", "ann"),
    entered("21:07:00", "bob"),
    entered("21:20:00", "p1"),
  ].join("\n")

  summary = """
    Waits: 9 (8 played, 1 gave up, 0 unfinished, 0 lost)
    Median search per ticket:  0:40
    Median whole wait to play: 1:20

    Waits by period
    Region   Period                    Waits  Played  Gave up  Unfinished  Lost  Give-up rate  Median   P90  Restarts  Main cause
    eu-west  2027-01-05T20:55:00.000Z      0       0        0           0     0             -       -     -         1  match_declined
    us-east  2027-01-05T20:55:00.000Z      8       7        1           0     0           13%    1:20  1:35         0
    us-east  2027-01-05T21:05:00.000Z      1       1        0           0     0            0%    2:00  2:00         0
    (all)    2027-01-05T20:55:00.000Z      8       7        1           0     0           13%    1:20  1:35         1  match_declined
    (all)    2027-01-05T21:05:00.000Z      1       1        0           0     0            0%    2:00  2:00         0

    Left out: 1 match entry with no wait in progress

    """

  window = "--from 2027-01-05T20:55:00Z --until 2027-01-05T21:06:00Z"
  with_tool(() => {
    expect run_command("--every 10m {window}", input: input) == CommandResult { stdout: summary }
  })
}

test "a timeline with no rows has no table" with scenarios {
  with_tool(() => {
    expect run_command("evening --every 1h --from 2028-01-01T00:00:00Z")
      == CommandResult { stdout: "Waits: 0 (0 played, 0 gave up, 0 unfinished, 0 lost)\n" }
  })
}

const two_periods_json: Str = embed "../../test/two_periods.json"

test "the JSON has each period's tally, right after the groups" with scenarios {
  input = [
    queued("20:59:00", "t1", "ann"),
    matched("20:59:20", "t1"),
    confirmed("20:59:30", "t1"),
    canceled("20:59:55", "t1", "server_failed"),
    queued("21:00:00", "t2", "ann"),
    matched("21:00:30", "t2"),
    confirmed("21:00:40", "t2"),
    entered("21:01:00", "ann"),
  ].join("\n")

  with_tool(() => {
    expect run_command("--every 1h --json", input: input)
      == CommandResult { stdout: two_periods_json }
  })
}

test "a blank log's JSON has every field, with nothing counted" with scenarios {
  summary = """
    \{
      "median_ticket_search_ms": null,
      "overall": \{
        "waits": 0,
        "played": null,
        "gave_up": null,
        "unfinished": 0,
        "lost": 0,
        "causes": []
      },
      "groups": [],
      "periods": [],
      "tickets_never_queued": 0,
      "entries_without_wait": 0,
      "invalid_lines": 0
    }

    """

  with_tool(() => {
    expect run_command("--every 1h --json", input: "\n") == CommandResult { stdout: summary }
  })
}

test "the JSON has periods only with --every, and then even if there are none" with scenarios {
  with_tool(() => {
    timeline = run_command("--every 1h --json", input: "").stdout
    expect timeline.contains(`"median_ticket_search_ms": null`)
    expect timeline.cut_text("  \"periods\": [],\n") is (before, some(after))
      and run_command("--json", input: "").stdout == before + after
  })
}

test "a period has to be a positive whole number of seconds" with scenarios {
  length = each("0s", "-1h", "500ms", "1500ms", "1.000001s", "1.0000001s", "60", "hourly")
  with_tool(() => {
    expect_refusal("--every={length}", "--every")
    expect run_command("evening --every 1000ms").exit_code == 0
  })
}

test "a list can't have a timeline" with scenarios {
  list = each("--list", "--player ann")
  with_tool(() => expect_refusal("--every 1h {list}", "--every"))
}

test "the JSON has the figures of just the window's and region's waits, by group and by period" (
  parties: Parties,
  edges: [Edge?; 2],
  seconds: PeriodSeconds,
) {
  (log, known) = known_waits.play_out(parties)
  span = known_waits.span_of(edges, known)
  region: Region? = each(none, :eu, :us)
  everywhere = known_waits.overall(known).inside(span)
  inside = region.map(one => everywhere.in_region(one)) else everywhere
  regions: List<Text> = if region is some(one) { [one.name] } else { [] }
  summary =
    json.parse(printed(log, as_json: true, span: span, period: seconds * 1s, regions: regions))
  expect_tally(summary.at("overall"), inside)

  groups = summary.at("groups").items().list()
  periods = summary.at("periods").items().list()
  expected = inside.groups() + inside.periods(span.from else 0, seconds * 1000)
  expect groups.map(group => json_group(group))
      + periods.map(row => "{row.at("region").opt_text() else "(all)"} {row.at("start").text()}")
    == expected.map(row => row.label)
  for index, row in groups + periods { expect_tally(row.at("tally"), expected[index]) }

  searches = known_waits.searches(known, span, region)
  expect summary.at("median_ticket_search_ms").opt_int()
    == if searches.is_empty() { none } else { percentile(searches, 50) }
  expect summary.at("entries_without_wait").int() == 1
}

test "each row of the text timeline has its own period's figures" (
  parties: Parties,
  edges: [Edge?; 2],
  seconds: PeriodSeconds,
) {
  (log, known) = known_waits.play_out(parties)
  span = known_waits.span_of(edges, known)
  periods = known_waits.overall(known).inside(span).periods(span.from else 0, seconds * 1000)
  rows = rows_under("Waits by period", printed(log, span: span, period: seconds * 1s))
  expect rows.size == periods.size
  for index, period in periods {
    cells = cells_after(period.label, rows[index])
    counts = Outcome.all.map(outcome => period.waits.count(wait => wait.party.outcome == outcome))
    expect cells[..5] == ["{period.waits.size}"] + counts.map(count => "{count}")

    ended = counts[0] + counts[1]
    expect cells[5]
      == if ended == 0 { "-" } else { "{(F64(100 * counts[1]) / F64(ended)).round()}%" }

    played = period.waits.filter(wait => wait.party.outcome is :played).map(wait => wait.length())
    if played.is_empty() {
      expect cells[6..8] == ["-", "-"]
    } else {
      expect cells[6..8].map(cell => read_clock(cell))
        == [50, 90].map(percent => to_second(percentile(played, percent)))
    }

    expect cells[8] == "{period.abandoned.size}"
    expect cells[9..] == known_waits.causes(period.abandoned).first_items(1).map(cause => cause.0)
  }
}
