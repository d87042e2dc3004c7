// These tests run the real main on a simulated machine.
import server/scenarios { CommandResult, run_command, start_command, write_file }
import ./end_to_end/logs { evening, evening_report }
import ./known_waits { Region, Span }

// Lets the scene run the real main, on a simulated machine that has the sample in the file
// "evening".
pub fn with_tool(scene: fn()) {
  scenarios.run(main, autostart: false, files: [("evening", evening)], scene)
}

// Expects the options to be refused, with a message that has `named` in it.
pub fn expect_refusal(options: Str, named: Str) {
  result = run_command(options, input: evening)
  expect result.exit_code == 2 and result.stdout == "" and result.stderr.contains(named)
}

// The report on a log. It needs no simulated machine, so it's quick enough for generated logs.
pub fn printed(
  log: [u8],
  list: Bool = false,
  as_json: Bool = false,
  span: Span = Span {},
  period: PeriodLength? = none,
  regions: List<Text> = [],
  skip_invalid: Bool = false,
) -> Text {
  var builder = history.Builder(), skipped = 0
  for line in log.split('\n') {
    if add_line(edit builder, line) is not none { skipped += 1 }
  }

  expect skip_invalid or skipped == 0
  from = span.from.map(ms => Moment.from_ms(ms))
  until = span.until.map(ms => Moment.from_ms(ms))
  options = Options { files: [], list, regions, as_json, from, until, period, skip_invalid }
  report(builder.finish(), skipped, options)
}

test "the sample's report, from a file or from standard input" with scenarios {
  with_tool(() => {
    expect run_command("evening") == CommandResult { stdout: evening_report }
    expect run_command("", input: evening) == CommandResult { stdout: evening_report }
    expect run_command("-", input: evening.replace("\n", "\r\n\r\n")).stdout == evening_report
  })
}

test "logs may be split by service, and may overlap" with scenarios {
  with_tool(() => {
    write_file("servers", evening.lines().filter(line => line.contains("entered")).join("\n"))
    write_file("queue", evening.lines().filter(line => not line.contains("entered")).join("\n"))
    expect run_command("servers queue") == CommandResult { stdout: evening_report }
    expect run_command("evening queue servers") == CommandResult { stdout: evening_report }
  })
}

test "a missing file is never skipped" with scenarios {
  with_tool(() => {
    expect run_command("evening x --skip-invalid")
      == CommandResult { exit_code: 2, stderr: "whole-wait: \"x\": no such file or folder\n" }
  })
}

test "a reader that goes away ends the tool with 141" with scenarios {
  with_tool(() => {
    process = start_command("evening")
    process.close_output()
    expect process.wait_for_exit(1m) == 141
  })
}

test "a party that's repeated in another order is an ordinary repeat" with scenarios {
  input = [
    `{"at":"2027-01-05T20:00:00Z","event":"queued","ticket":"t1","region":"eu-west","players":["ann","bob"]}`,
    `{"at":"2027-01-05T20:00:00Z","event":"queued","ticket":"t1","region":"eu-west","players":["bob","ann"]}`,
    `{"at":"2027-01-05T20:00:30Z","event":"matched","ticket":"t1"}`,
    `{"at":"2027-01-05T20:00:40Z","event":"confirmed","ticket":"t1"}`,
    `{"at":"2027-01-05T20:01:00Z","event":"entered","player":"ann"}`,
    `{"at":"2027-01-05T20:01:05Z","event":"entered","player":"bob"}`,
  ].join("\n")

  listed = """
    Player / ticket  Began                     Region   Party  Wait  Searching  Confirming  Startup  Ending
    ann              2027-01-05T20:00:00.000Z                  1:00       0:30        0:10     0:20  played
      t1             2027-01-05T20:00:00.000Z  eu-west      2  1:00       0:30        0:10     0:20
    bob              2027-01-05T20:00:00.000Z                  1:05       0:30        0:10     0:25  played
      t1             2027-01-05T20:00:00.000Z  eu-west      2  1:05       0:30        0:10     0:25

    """

  with_tool(() => {
    expect run_command("--list", input: input) == CommandResult { stdout: listed }
  })
}
