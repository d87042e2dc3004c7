// Reports on the regions that --region names.
import json
import server/scenarios { CommandResult, run_command, write_file }
import ../known_waits { Edge, Parties, PeriodSeconds, Region }
import ../main { printed, with_tool }
import ../windows { PeriodLength }
import ./log_lines { canceled, confirmed, entered, matched, queued }
import ./logs { three_hours }

// Nobody moves between regions during a wait, but Cy waits in us-east and later in ap-south.
const three_regions: Text = [
  queued("20:00:00", "t1", "ann"),
  queued("20:00:10", "t3", "cy", region: "us-east"),
  matched("20:00:20", "t3"),
  matched("20:00:30", "t1"),
  canceled("20:00:35", "t3", "match_declined"),
  queued("20:00:36", "t4", "cy", region: "us-east"),
  confirmed("20:00:40", "t1"),
  matched("20:00:48", "t4"),
  confirmed("20:00:53", "t4"),
  entered("20:01:10", "cy"),
  canceled("20:02:40", "t1", "server_failed"),
  queued("20:02:45", "t2", "ann bob"),
  matched("20:03:25", "t2"),
  confirmed("20:03:35", "t2"),
  entered("20:04:00", "ann"),
  entered("20:04:05", "bob"),
  queued("20:06:00", "t5", "dee"),
  queued("20:07:00", "t6", "eve", region: "ap-south"),
  matched("20:07:20", "t6"),
  confirmed("20:07:25", "t6"),
  entered("20:07:50", "eve"),
  canceled("20:09:00", "t5", "player_canceled"),
  queued("20:40:00", "t7", "cy", region: "ap-south"),
  matched("20:40:08", "t7"),
  confirmed("20:40:15", "t7"),
  entered("20:40:45", "cy"),
].join("\n")

const strays: Text = [matched("20:41:00", "t9"), entered("20:41:30", "zed")].join("\n")

// After their server fails in us-east, Ann plays in eu-west and Bob gives up.
const split_party: Text = [
  queued("20:00:00", "t1", "ann bob", region: "us-east"),
  matched("20:00:20", "t1"),
  confirmed("20:00:30", "t1"),
  canceled("20:04:30", "t1", "server_failed"),
  queued("20:04:40", "t2", "ann"),
  matched("20:05:00", "t2"),
  confirmed("20:05:05", "t2"),
  entered("20:05:25", "ann"),
  queued("20:10:00", "t3", "cy"),
  matched("20:10:30", "t3"),
  entered("20:10:50", "cy"),
].join("\n")

test "a region's summary has only its own figures, even in the headline" with scenarios {
  summary = """
    Waits: 3 (2 played, 1 gave up, 0 unfinished, 0 lost)
    Median search per ticket:  0:30
    Median whole wait to play: 1:20

    Waits that ended in a match
    Region   Party  Waits  Restarts  Median   P90  Longest  Mean  Searching  Confirming  Startup
    eu-west      2      2         1    1:20  4:00     4:00  2:40       0:58        0:15     1:27
    (all)               2         1    1:20  4:00     4:00  2:40       0:58        0:15     1:27

    Waits that ended in giving up
    Region   Party  Waits  Restarts  Median   P90  Longest  Mean  Searching  Confirming  Startup
    eu-west      1      1         0    3:00  3:00     3:00  3:00       3:00        0:00     0:00
    (all)               1         0    3:00  3:00     3:00  3:00       3:00        0:00     0:00

    Causes of restarts
    Region   Party  Cause          Restarts  Mean cost
    eu-west      1  server_failed         1       2:45
    (all)           server_failed         1       2:45

    """

  with_tool(() => {
    expect run_command("--region eu-west", input: three_regions)
      == CommandResult { stdout: summary }
  })
}

test "a region's list has only its own waits" with scenarios {
  shown = """
    Player / ticket  Began                     Region   Party  Wait  Searching  Confirming  Startup  Ending
    ann              2027-01-05T20:00:00.000Z                  4:00       1:15        0:20     2:25  played
      t1             2027-01-05T20:00:00.000Z  eu-west      1  2:45       0:35        0:10     2:00  restart: server_failed
      t2             2027-01-05T20:02:45.000Z  eu-west      2  1:15       0:40        0:10     0:25
    bob              2027-01-05T20:02:45.000Z                  1:20       0:40        0:10     0:30  played
      t2             2027-01-05T20:02:45.000Z  eu-west      2  1:20       0:40        0:10     0:30
    dee              2027-01-05T20:06:00.000Z                  3:00       3:00        0:00     0:00  gave_up
      t5             2027-01-05T20:06:00.000Z  eu-west      1  3:00       3:00        0:00     0:00

    """

  with_tool(() => {
    expect run_command("--region eu-west --list", input: three_regions)
      == CommandResult { stdout: shown }
  })
}

test "several regions share a timeline, in any order and however often they're named"
    with scenarios {
  summary = """
    Waits: 4 (3 played, 1 gave up, 0 unfinished, 0 lost)
    Median search per ticket:  0:30
    Median whole wait to play: 1:20

    Waits by period
    Region    Period                    Waits  Played  Gave up  Unfinished  Lost  Give-up rate  Median   P90  Restarts  Main cause
    ap-south  2027-01-05T20:05:00.000Z      1       1        0           0     0            0%    0:50  0:50         0
    eu-west   2027-01-05T20:00:00.000Z      2       2        0           0     0            0%    1:20  4:00         1  server_failed
    eu-west   2027-01-05T20:05:00.000Z      1       0        1           0     0          100%       -     -         0
    (all)     2027-01-05T20:00:00.000Z      2       2        0           0     0            0%    1:20  4:00         1  server_failed
    (all)     2027-01-05T20:05:00.000Z      2       1        1           0     0           50%    0:50  0:50         0

    Left out: 1 ticket with no queued event
    Left out: 1 match entry with no wait in progress

    """

  regions = each(
    "--region eu-west --region ap-south --region eu-west",
    "--region ap-south --region nowhere --region eu-west",
  )

  options = "{regions} --every 5m --until 2027-01-05T20:30:00Z"
  with_tool(() => {
    expect run_command(options, input: "{three_regions}\n{strays}")
      == CommandResult { stdout: summary }
  })
}

const one_region_json: Str = embed "../../test/one_region.json"

test "the JSON's overall figures are the region's, but what's left out is the whole log's"
    with scenarios {
  with_tool(() => {
    expect run_command("--region us-east --json", input: "{three_regions}\n{strays}")
      == CommandResult { stdout: one_region_json }
  })
}

test "a listed wait has to meet the region, the player and the window" with scenarios {
  shown = """
    Player / ticket  Began                     Region    Party  Wait  Searching  Confirming  Startup  Ending
    cy               2027-01-05T20:40:00.000Z                   0:45       0:08        0:07     0:30  played
      t7             2027-01-05T20:40:00.000Z  ap-south      1  0:45       0:08        0:07     0:30

    """

  options = "--region ap-south --player cy"
  with_tool(() => {
    expect run_command(options, input: three_regions) == CommandResult { stdout: shown }
    expect run_command("{options} --until 2027-01-05T20:40:00Z", input: three_regions)
      == CommandResult { stdout: "No waits\n" }
  })
}

test "a region that the log doesn't have chooses nothing" with scenarios {
  name = each("EU-West", "eu", "eu-west,us-east", "")
  with_tool(() => {
    expect run_command("--region={name}", input: three_regions)
      == CommandResult { stdout: "Waits: 0 (0 played, 0 gave up, 0 unfinished, 0 lost)\n" }
  })
}

test "another region's lines are still checked" with scenarios {
  invalid = queued("20:42:00", "t8", "", region: "us-east")
  with_tool(() => {
    write_file("log.jsonl", "{three_regions}\n{invalid}\n")
    result = run_command("log.jsonl --region eu-west")
    expect result.exit_code == 1 and result.stdout == "" and result.stderr.contains("log.jsonl:27")
    expect run_command("log.jsonl --region eu-west --skip-invalid").stdout
      .ends_with("Left out: 1 invalid line\n")
  })
}

test "a wait that moved between regions is listed whole, and only where it ended" with scenarios {
  shown = """
    Player / ticket  Began                     Region   Party  Wait  Searching  Confirming  Startup  Ending
    ann              2027-01-05T20:58:00.000Z                  3:30       1:00        0:15     2:15  played
      t1             2027-01-05T20:58:00.000Z  eu-west      1  2:40       0:30        0:10     2:00  restart: server_failed
      t2             2027-01-05T21:00:40.000Z  us-east      1  0:50       0:30        0:05     0:15

    """

  with_tool(() => {
    expect run_command("--player ann --region us-east", input: three_hours).stdout == shown
    expect run_command("--player ann --region eu-west", input: three_hours).stdout == "No waits\n"
  })
}

test "a region's list has a player who moved there, and not the friend who didn't" with scenarios {
  shown = """
    Player / ticket  Began                     Region   Party  Wait  Searching  Confirming  Startup  Ending
    ann              2027-01-05T20:00:00.000Z                  5:25       0:50        0:15     4:20  played
      t1             2027-01-05T20:00:00.000Z  us-east      2  4:40       0:30        0:10     4:00  restart: server_failed
      t2             2027-01-05T20:04:40.000Z  eu-west      1  0:45       0:20        0:05     0:20
    cy               2027-01-05T20:10:00.000Z                  0:50       0:30        0:20     0:00  played
      t3             2027-01-05T20:10:00.000Z  eu-west      1  0:50       0:30        0:20     0:00

    """

  with_tool(() => {
    expect run_command("--list --region eu-west", input: split_party)
      == CommandResult { stdout: shown }
  })
}

test "the region that a player left has their restart, and the wait of a friend who gave up"
    with scenarios {
  summary = """
    Waits: 1 (0 played, 1 gave up, 0 unfinished, 0 lost)
    Median search per ticket:  0:20

    Waits that ended in giving up
    Region   Party  Waits  Restarts  Median   P90  Longest  Mean  Searching  Confirming  Startup
    us-east      2      1         0    4:30  4:30     4:30  4:30       0:20        0:10     4:00
    (all)               1         0    4:30  4:30     4:30  4:30       0:20        0:10     4:00

    Causes of restarts
    Region   Party  Cause          Restarts  Mean cost
    us-east      2  server_failed         1       4:40
    (all)           server_failed         1       4:40

    """

  with_tool(() => {
    expect run_command("--region us-east", input: split_party) == CommandResult { stdout: summary }
  })
}

test "a region lists the waits that ended there, just as the full list has them" (
  parties: Parties,
  edges: [Edge?; 2],
  region: Region,
) {
  (log, known) = known_waits.play_out(parties)
  span = known_waits.span_of(edges, known)
  players = known_waits.overall(known).inside(span).in_region(region).waits.map(wait => wait.player)
  everyone = printed(log, list: true, as_json: true).lines()
  expect printed(log, list: true, as_json: true, span: span, regions: [region.name]).lines()
    == everyone.filter(line => players.has(json.parse(line).at("player").text()))
}

// These laws don't use the rule for which region a wait or a restart falls in.
test "naming every region gives the same report as naming none" (
  parties: Parties,
  edges: [Edge?; 2],
  seconds: PeriodSeconds?,
  list: Bool,
  as_json: Bool,
) {
  (log, known) = known_waits.play_out(parties)
  span = known_waits.span_of(edges, known)
  period: PeriodLength? = if seconds is some(count) and not list { count * 1s } else { none }
  regions: List<Text> = parties.flat_map(party => party.legs.map(leg => "{leg.region}"))
  expect printed(log, list, as_json, span, period, regions)
    == printed(log, list, as_json, span, period)
}

test "the regions' reports share out the full one's waits and groups, and change none" (
  parties: Parties,
) {
  (log, _) = known_waits.play_out(parties)
  var lines = List<Text>(), groups = List<Text>()
  for region in Region.all {
    shown = printed(log, list: true, as_json: true, regions: [region.name]).lines()
    summary = json.parse(printed(log, as_json: true, regions: [region.name]))
    expect summary.at("overall").at("waits").int() == shown.size
    lines.append(shown.map(line => "{line}"))
    groups.append(summary.at("groups").items().map(group => "{group.json()}"))
  }

  expect lines.sorted().join("\n")
    == printed(log, list: true, as_json: true).lines().sorted().join("\n")
  expect groups
    == json.parse(printed(log, as_json: true)).at("groups").items().map(group => "{group.json()}")
}
