// These tests run the real main on a simulated machine.
import server/scenarios { CommandResult, run_command, start_command, write_file }
import ./end_to_end/logs { evening, evening_report, three_hours }
import ./known_waits { Edge, Parties, PeriodSeconds, Region, Span }

// Lets the scene run the real main, on a simulated machine that has the sample in the file
// "evening".
pub fn with_tool(scene: fn()) {
  scenarios.run(main, autostart: false, files: [("evening", evening)], scene)
}

// Expects the options to be refused, with a message that has `named` in it.
pub fn expect_refusal(options: Str, named: Str) {
  result = run_command(options, input: evening)
  expect result.exit_code == 2 and result.stdout == "" and result.stderr.contains(named)
}

// The report on a log. It needs no simulated machine, so it's quick enough for generated logs.
pub fn printed(
  log: [u8],
  list: Bool = false,
  as_json: Bool = false,
  span: Span = Span {},
  period: PeriodLength? = none,
  regions: List<Text> = [],
  skip_invalid: Bool = false,
) -> Text {
  var builder = history.Builder(), skipped = 0
  for line in log.split('\n') {
    if add_line(edit builder, line) is not none { skipped += 1 }
  }

  expect skip_invalid or skipped == 0
  from = span.from.map(ms => Moment.from_ms(ms))
  until = span.until.map(ms => Moment.from_ms(ms))
  options = Options { files: [], list, regions, as_json, from, until, period, skip_invalid }
  report(builder.finish(), skipped, options)
}

test "the sample's report, from a file or from standard input" with scenarios {
  with_tool(() => {
    expect run_command("evening") == CommandResult { stdout: evening_report }
    expect run_command("", input: evening) == CommandResult { stdout: evening_report }
    expect run_command("-", input: evening.replace("\n", "\r\n\r\n")).stdout == evening_report
  })
}

test "logs may be split by service, and may overlap" with scenarios {
  with_tool(() => {
    write_file("servers", evening.lines().filter(line => line.contains("entered")).join("\n"))
    write_file("queue", evening.lines().filter(line => not line.contains("entered")).join("\n"))
    expect run_command("servers queue") == CommandResult { stdout: evening_report }
    expect run_command("evening queue servers") == CommandResult { stdout: evening_report }
  })
}

test "a missing file is never skipped" with scenarios {
  with_tool(() => {
    expect run_command("evening x --skip-invalid")
      == CommandResult { exit_code: 2, stderr: "whole-wait: \"x\": no such file or folder\n" }
  })
}

test "a reader that goes away ends the tool with 141" with scenarios {
  with_tool(() => {
    process = start_command("evening")
    process.close_output()
    expect process.wait_for_exit(1m) == 141
  })
}

test "a party that's repeated in another order is an ordinary repeat" with scenarios {
  input = [
    `{"at":"2027-01-05T20:00:00Z","event":"queued","ticket":"t1","region":"eu-west","players":["ann","bob"]}`,
    `{"at":"2027-01-05T20:00:00Z","event":"queued","ticket":"t1","region":"eu-west","players":["bob","ann"]}`,
    `{"at":"2027-01-05T20:00:30Z","event":"matched","ticket":"t1"}`,
    `{"at":"2027-01-05T20:00:40Z","event":"confirmed","ticket":"t1"}`,
    `{"at":"2027-01-05T20:01:00Z","event":"entered","player":"ann"}`,
    `{"at":"2027-01-05T20:01:05Z","event":"entered","player":"bob"}`,
  ].join("\n")

  listed = """
    Player / ticket  Began                     Region   Party  Wait  Searching  Confirming  Startup  Ending
    ann              2027-01-05T20:00:00.000Z                  1:00       0:30        0:10     0:20  played
      t1             2027-01-05T20:00:00.000Z  eu-west      2  1:00       0:30        0:10     0:20
    bob              2027-01-05T20:00:00.000Z                  1:05       0:30        0:10     0:25  played
      t1             2027-01-05T20:00:00.000Z  eu-west      2  1:05       0:30        0:10     0:25

    """

  with_tool(() => {
    expect run_command("--list", input: input) == CommandResult { stdout: listed }
  })
}

// Nobody moves between regions during a wait, but Cy waits in us-east and later in ap-south.
const three_regions: Text = [
  `{"at":"2027-01-05T20:00:00Z","event":"queued","ticket":"t1","region":"eu-west","players":["ann"]}`,
  `{"at":"2027-01-05T20:00:10Z","event":"queued","ticket":"t3","region":"us-east","players":["cy"]}`,
  `{"at":"2027-01-05T20:00:20Z","event":"matched","ticket":"t3"}`,
  `{"at":"2027-01-05T20:00:30Z","event":"matched","ticket":"t1"}`,
  `{"at":"2027-01-05T20:00:35Z","event":"canceled","ticket":"t3","reason":"match_declined"}`,
  `{"at":"2027-01-05T20:00:36Z","event":"queued","ticket":"t4","region":"us-east","players":["cy"]}`,
  `{"at":"2027-01-05T20:00:40Z","event":"confirmed","ticket":"t1"}`,
  `{"at":"2027-01-05T20:00:48Z","event":"matched","ticket":"t4"}`,
  `{"at":"2027-01-05T20:00:53Z","event":"confirmed","ticket":"t4"}`,
  `{"at":"2027-01-05T20:01:10Z","event":"entered","player":"cy"}`,
  `{"at":"2027-01-05T20:02:40Z","event":"canceled","ticket":"t1","reason":"server_failed"}`,
  `{"at":"2027-01-05T20:02:45Z","event":"queued","ticket":"t2","region":"eu-west","players":["ann","bob"]}`,
  `{"at":"2027-01-05T20:03:25Z","event":"matched","ticket":"t2"}`,
  `{"at":"2027-01-05T20:03:35Z","event":"confirmed","ticket":"t2"}`,
  `{"at":"2027-01-05T20:04:00Z","event":"entered","player":"ann"}`,
  `{"at":"2027-01-05T20:04:05Z","event":"entered","player":"bob"}`,
  `{"at":"2027-01-05T20:06:00Z","event":"queued","ticket":"t5","region":"eu-west","players":["dee"]}`,
  `{"at":"2027-01-05T20:07:00Z","event":"queued","ticket":"t6","region":"ap-south","players":["eve"]}`,
  `{"at":"2027-01-05T20:07:20Z","event":"matched","ticket":"t6"}`,
  `{"at":"2027-01-05T20:07:25Z","event":"confirmed","ticket":"t6"}`,
  `{"at":"2027-01-05T20:07:50Z","event":"entered","player":"eve"}`,
  `{"at":"2027-01-05T20:09:00Z","event":"canceled","ticket":"t5","reason":"player_canceled"}`,
  `{"at":"2027-01-05T20:40:00Z","event":"queued","ticket":"t7","region":"ap-south","players":["cy"]}`,
  `{"at":"2027-01-05T20:40:08Z","event":"matched","ticket":"t7"}`,
  `{"at":"2027-01-05T20:40:15Z","event":"confirmed","ticket":"t7"}`,
  `{"at":"2027-01-05T20:40:45Z","event":"entered","player":"cy"}`,
].join("\n")

const strays: Text = [
  `{"at":"2027-01-05T20:41:00Z","event":"matched","ticket":"t9"}`,
  `{"at":"2027-01-05T20:41:30Z","event":"entered","player":"zed"}`,
].join("\n")

test "a region's summary has only its own figures, even in the headline" with scenarios {
  summary = """
    Waits: 3 (2 played, 1 gave up, 0 unfinished, 0 lost)
    Median search per ticket:  0:30
    Median whole wait to play: 1:20

    Waits that ended in a match
    Region   Party  Waits  Restarts  Median   P90  Longest  Mean  Searching  Confirming  Startup
    eu-west      2      2         1    1:20  4:00     4:00  2:40       0:58        0:15     1:27
    (all)               2         1    1:20  4:00     4:00  2:40       0:58        0:15     1:27

    Waits that ended in giving up
    Region   Party  Waits  Restarts  Median   P90  Longest  Mean  Searching  Confirming  Startup
    eu-west      1      1         0    3:00  3:00     3:00  3:00       3:00        0:00     0:00
    (all)               1         0    3:00  3:00     3:00  3:00       3:00        0:00     0:00

    Causes of restarts
    Region   Party  Cause          Restarts  Mean cost
    eu-west      1  server_failed         1       2:45
    (all)           server_failed         1       2:45

    """

  with_tool(() => {
    expect run_command("--region eu-west", input: three_regions)
      == CommandResult { stdout: summary }
  })
}

test "a region's list has only its own waits" with scenarios {
  shown = """
    Player / ticket  Began                     Region   Party  Wait  Searching  Confirming  Startup  Ending
    ann              2027-01-05T20:00:00.000Z                  4:00       1:15        0:20     2:25  played
      t1             2027-01-05T20:00:00.000Z  eu-west      1  2:45       0:35        0:10     2:00  restart: server_failed
      t2             2027-01-05T20:02:45.000Z  eu-west      2  1:15       0:40        0:10     0:25
    bob              2027-01-05T20:02:45.000Z                  1:20       0:40        0:10     0:30  played
      t2             2027-01-05T20:02:45.000Z  eu-west      2  1:20       0:40        0:10     0:30
    dee              2027-01-05T20:06:00.000Z                  3:00       3:00        0:00     0:00  gave_up
      t5             2027-01-05T20:06:00.000Z  eu-west      1  3:00       3:00        0:00     0:00

    """

  with_tool(() => {
    expect run_command("--region eu-west --list", input: three_regions)
      == CommandResult { stdout: shown }
  })
}

test "several regions share a timeline, in any order and however often they're named"
    with scenarios {
  summary = """
    Waits: 4 (3 played, 1 gave up, 0 unfinished, 0 lost)
    Median search per ticket:  0:30
    Median whole wait to play: 1:20

    Waits by period
    Region    Period                    Waits  Played  Gave up  Unfinished  Lost  Give-up rate  Median   P90  Restarts  Main cause
    ap-south  2027-01-05T20:05:00.000Z      1       1        0           0     0            0%    0:50  0:50         0
    eu-west   2027-01-05T20:00:00.000Z      2       2        0           0     0            0%    1:20  4:00         1  server_failed
    eu-west   2027-01-05T20:05:00.000Z      1       0        1           0     0          100%       -     -         0
    (all)     2027-01-05T20:00:00.000Z      2       2        0           0     0            0%    1:20  4:00         1  server_failed
    (all)     2027-01-05T20:05:00.000Z      2       1        1           0     0           50%    0:50  0:50         0

    Left out: 1 ticket with no queued event
    Left out: 1 match entry with no wait in progress

    """

  regions = each(
    "--region eu-west --region ap-south --region eu-west",
    "--region ap-south --region nowhere --region eu-west",
  )

  options = "{regions} --every 5m --until 2027-01-05T20:30:00Z"
  with_tool(() => {
    expect run_command(options, input: "{three_regions}\n{strays}")
      == CommandResult { stdout: summary }
  })
}

test "the JSON's overall figures are the region's, but what's left out is the whole log's"
    with scenarios {
  tally = `{"waits":1,"played":{"waits":1,"restarts":1,"median_ms":60000,"p90_ms":60000,`
    + `"longest_ms":60000,"mean":{"total_ms":60000,"searching_ms":23000,"confirming_ms":20000,`
    + `"startup_ms":17000}},"gave_up":null,"unfinished":0,"lost":0,`
    + `"causes":[{"cause":"match_declined","restarts":1,"mean_cost_ms":26000}]}`
  outline = `{"median_ticket_search_ms":10000,"overall":TALLY,`
    + `"groups":[{"region":"us-east","party_size":1,"tally":TALLY}],`
    + `"tickets_never_queued":1,"entries_without_wait":1,"invalid_lines":0}`
  summary = outline.replace("TALLY", tally)

  with_tool(() => {
    expect run_command("--region us-east --json", input: "{three_regions}\n{strays}")
      == CommandResult { stdout: "{json.pretty(summary)}\n" }
  })
}

test "a listed wait has to meet the region, the player and the window" with scenarios {
  shown = """
    Player / ticket  Began                     Region    Party  Wait  Searching  Confirming  Startup  Ending
    cy               2027-01-05T20:40:00.000Z                   0:45       0:08        0:07     0:30  played
      t7             2027-01-05T20:40:00.000Z  ap-south      1  0:45       0:08        0:07     0:30

    """

  options = "--region ap-south --player cy"
  with_tool(() => {
    expect run_command(options, input: three_regions) == CommandResult { stdout: shown }
    expect run_command("{options} --until 2027-01-05T20:40:00Z", input: three_regions)
      == CommandResult { stdout: "No waits\n" }
  })
}

test "a region that the log doesn't have chooses nothing" with scenarios {
  name = each("EU-West", "eu", "eu-west,us-east", "")
  with_tool(() => {
    expect run_command("--region={name}", input: three_regions)
      == CommandResult { stdout: "Waits: 0 (0 played, 0 gave up, 0 unfinished, 0 lost)\n" }
  })
}

test "another region's lines are still checked" with scenarios {
  invalid =
    `{"at":"2027-01-05T20:42:00Z","event":"queued","ticket":"t8","region":"us-east","players":[]}`
  with_tool(() => {
    write_file("log.jsonl", "{three_regions}\n{invalid}\n")
    result = run_command("log.jsonl --region eu-west")
    expect result.exit_code == 1 and result.stdout == "" and result.stderr.contains("log.jsonl:27")
    expect run_command("log.jsonl --region eu-west --skip-invalid").stdout
      .ends_with("Left out: 1 invalid line\n")
  })
}

test "a wait that moved between regions is listed whole, and only where it ended" with scenarios {
  shown = """
    Player / ticket  Began                     Region   Party  Wait  Searching  Confirming  Startup  Ending
    ann              2027-01-05T20:58:00.000Z                  3:30       1:00        0:15     2:15  played
      t1             2027-01-05T20:58:00.000Z  eu-west      1  2:40       0:30        0:10     2:00  restart: server_failed
      t2             2027-01-05T21:00:40.000Z  us-east      1  0:50       0:30        0:05     0:15

    """

  with_tool(() => {
    expect run_command("--player ann --region us-east", input: three_hours).stdout == shown
    expect run_command("--player ann --region eu-west", input: three_hours).stdout == "No waits\n"
  })
}

test "a region lists the waits that ended there, just as the full list has them" (
  parties: Parties,
  edges: [Edge?; 2],
  region: Region,
) {
  (log, known) = known_waits.play_out(parties)
  span = known_waits.span_of(edges, known)
  players = known_waits.overall(known).inside(span).in_region(region).waits.map(wait => wait.player)
  everyone = printed(log, list: true, as_json: true).lines()
  expect printed(log, list: true, as_json: true, span: span, regions: [region.name]).lines()
    == everyone.filter(line => players.has(json.parse(line).at("player").text()))
}

// These laws don't use the rule for which region a wait or a restart falls in.
test "naming every region gives the same report as naming none" (
  parties: Parties,
  edges: [Edge?; 2],
  seconds: PeriodSeconds?,
  list: Bool,
  as_json: Bool,
) {
  (log, known) = known_waits.play_out(parties)
  span = known_waits.span_of(edges, known)
  period: PeriodLength? = if seconds is some(count) and not list { count * 1s } else { none }
  regions: List<Text> = parties.flat_map(party => party.legs.map(leg => "{leg.region}"))
  expect printed(log, list, as_json, span, period, regions)
    == printed(log, list, as_json, span, period)
}

test "the regions' reports share out the full one's waits and groups, and change none" (
  parties: Parties,
) {
  (log, _) = known_waits.play_out(parties)
  var lines = List<Text>(), groups = List<Text>()
  for region in Region.all {
    shown = printed(log, list: true, as_json: true, regions: [region.name]).lines()
    summary = json.parse(printed(log, as_json: true, regions: [region.name]))
    expect summary.at("overall").at("waits").int() == shown.size
    lines.append(shown.map(line => "{line}"))
    groups.append(summary.at("groups").items().map(group => "{group.json()}"))
  }

  expect lines.sorted().join("\n")
    == printed(log, list: true, as_json: true).lines().sorted().join("\n")
  expect groups
    == json.parse(printed(log, as_json: true)).at("groups").items().map(group => "{group.json()}")
}
