// Reports on the window that --from and --until give.
import json
import server/scenarios { CommandResult, run_command }
import ../known_waits { Edge, Parties, Span }
import ../main { expect_refusal, printed, with_tool }
import ./log_lines { entered, queued }
import ./logs { three_hours }

test "a list has the waits that began in the window" with scenarios {
  shown = """
    Player / ticket  Began                     Region   Party  Wait  Searching  Confirming  Startup  Ending
    bob              2027-01-05T21:00:00.000Z                  0:45       0:10        0:05     0:30  played
      t3             2027-01-05T21:00:00.000Z  eu-west      1  0:45       0:10        0:05     0:30
    cy               2027-01-05T21:10:00.000Z                  5:00       4:40        0:20     0:00  gave_up
      t4             2027-01-05T21:10:00.000Z  eu-west      2  1:05       0:45        0:20     0:00  restart: match_declined
      t5             2027-01-05T21:11:05.000Z  eu-west      1  3:55       3:55        0:00     0:00
    di               2027-01-05T21:10:00.000Z                  1:00       0:40        0:20     0:00  gave_up
      t4             2027-01-05T21:10:00.000Z  eu-west      2  1:00       0:40        0:20     0:00

    """

  window = "--from 2027-01-05T21:00:00Z --until 2027-01-05T23:00:00Z"
  with_tool(() => {
    expect run_command("--list {window}", input: three_hours) == CommandResult { stdout: shown }
    expect run_command("--player ann --player bob {window}", input: three_hours)
      == run_command("--player bob", input: three_hours)
    expect run_command("--player ann {window}", input: three_hours).stdout == "No waits\n"
  })
}

test "a wait that ends after --until is counted whole, but its later restart isn't a cause"
    with scenarios {
  summary = """
    Waits: 2 (1 played, 0 gave up, 0 unfinished, 1 lost)
    Median search per ticket:  0:20
    Median whole wait to play: 3:30

    Waits that ended in a match
    Region   Party  Waits  Restarts  Median   P90  Longest  Mean  Searching  Confirming  Startup
    us-east      1      1         1    3:30  3:30     3:30  3:30       1:00        0:15     2:15
    (all)               1         1    3:30  3:30     3:30  3:30       1:00        0:15     2:15

    """

  with_tool(() => {
    expect run_command("--until 2027-01-05T22:00:00+01:00", input: three_hours)
      == CommandResult { stdout: summary }
  })
}

test "a window has an earlier wait's restart, and all that the log left out" with scenarios {
  input = [three_hours, entered("20:05:00", "zoe"), `not json`].join("\n")

  summary = """
    Waits: 3 (1 played, 2 gave up, 0 unfinished, 0 lost)
    Median search per ticket:  0:30
    Median whole wait to play: 0:45

    Waits that ended in a match
    Region   Party  Waits  Restarts  Median   P90  Longest  Mean  Searching  Confirming  Startup
    eu-west      1      1         0    0:45  0:45     0:45  0:45       0:10        0:05     0:30
    (all)               1         0    0:45  0:45     0:45  0:45       0:10        0:05     0:30

    Waits that ended in giving up
    Region   Party  Waits  Restarts  Median   P90  Longest  Mean  Searching  Confirming  Startup
    eu-west      1      1         1    5:00  5:00     5:00  5:00       4:40        0:20     0:00
    eu-west      2      1         0    1:00  1:00     1:00  1:00       0:40        0:20     0:00
    (all)               2         1    1:00  5:00     5:00  3:00       2:40        0:20     0:00

    Causes of restarts
    Region   Party  Cause           Restarts  Mean cost
    eu-west      1  server_failed          1       2:40
    eu-west      2  match_declined         1       1:05
    (all)           match_declined         1       1:05
    (all)           server_failed          1       2:40

    Left out: 1 match entry with no wait in progress
    Left out: 1 invalid line

    """

  window = "--from 2027-01-05T21:00:00Z --until 2027-01-05T22:00:00Z"
  with_tool(() => {
    result = run_command("{window} --skip-invalid", input: input)
    expect result.exit_code == 0 and result.stdout == summary
    expect run_command(window, input: input).exit_code == 1
  })
}

test "a window's times are cut to the millisecond, as the log's are" with scenarios {
  input = queued("20:00:00.0005", "a", "x")
  with_tool(() => {
    expect run_command("--list --from 2027-01-05T20:00:00.0005Z", input: input)
      == run_command("--list", input: input)
    expect run_command("--list --until 2027-01-05T20:00:00.0009Z", input: input).stdout
      == "No waits\n"
  })
}

test "a time that the log couldn't hold is refused" with scenarios {
  option = each("--from", "--until")
  time = each("noon", "2027-01-05", "2027-01-05T21:00:00", "+020000-01-01T00:00:00Z")
  with_tool(() => expect_refusal("{option} {time}", option))
}

test "a --from that isn't before --until is refused" with scenarios {
  (from, until) = each(
    ("22:00:00+01:00", "21:00:00Z"),
    ("21:00:01Z", "21:00:00Z"),
    ("21:00:00.0001Z", "21:00:00.0009Z"),
  )

  with_tool(() => expect_refusal("--from 2027-01-05T{from} --until 2027-01-05T{until}", "--from"))
}

// This law doesn't use the rule for which window a wait or a restart falls in.
test "windows laid end to end list each wait unchanged, and count each wait and restart once" (
  parties: Parties,
  edges: [Edge; 3],
) {
  (log, known) = known_waits.play_out(parties)
  cuts = Set.of(edges.map(edge => edge.time(known))).keys().sorted()
  var lines = "", counted = 0, restarts = 0
  for index in 0..=cuts.size {
    span = Span { from: cuts.get(index - 1), until: cuts.get(index) }
    lines.add(printed(log, list: true, as_json: true, span: span))
    summary = json.parse(printed(log, as_json: true, span: span))
    counted += summary.at("overall").at("waits").int()
    restarts += summary
      .at("overall")
      .at("causes")
      .items()
      .list()
      .sum(cause => cause.at("restarts").int())
  }

  expect lines == printed(log, list: true, as_json: true)
  expect counted == known.size and restarts == known.sum(wait => wait.tickets.size - 1)
}
