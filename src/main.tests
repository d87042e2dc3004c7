// How the tests in end_to_end/ run the command. Only this file can reach main's private names.
import server/scenarios { run_command }
import ./end_to_end/logs { evening }
import ./known_waits { Span }

// Lets the scene run the real main, on a simulated machine that has the sample in the file
// "evening".
pub fn with_tool(scene: fn()) {
  scenarios.run(main, autostart: false, files: [("evening", evening)], scene)
}

// Expects the options to be refused, with a message that has `named` in it.
pub fn expect_refusal(options: Str, named: Str) {
  result = run_command(options, input: evening)
  expect result.exit_code == 2 and result.stdout == "" and result.stderr.contains(named)
}

// The report on a log. It needs no simulated machine, so it's quick enough for generated logs.
pub fn printed(
  log: [u8],
  list: Bool = false,
  as_json: Bool = false,
  span: Span = Span {},
  period: PeriodLength? = none,
  regions: List<Text> = [],
  skip_invalid: Bool = false,
) -> Text {
  var builder = history.Builder(), skipped = 0
  for line in log.split('\n') {
    if add_line(edit builder, line) is not none { skipped += 1 }
  }

  expect skip_invalid or skipped == 0
  from = span.from.map(ms => Moment.from_ms(ms))
  until = span.until.map(ms => Moment.from_ms(ms))
  options = Options { files: [], list, regions, as_json, from, until, period, skip_invalid }
  report(builder.finish(), skipped, options)
}
