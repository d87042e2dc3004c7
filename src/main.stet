// whole-wait [FILE...]
//
// Reads matchmaking logs, and reports how long players really waited. Only this module uses ports.
import cli
import io
import json
import system
import ./attempts { Limit, Limits }
import ./events { LogTime }
import ./history { Conflict, History }
import ./json_report
import ./regions { Regions }
import ./scopes { Scope }
import ./summary
import ./text_report
import ./waits
import ./windows { PeriodLength, Window }

// Rebuilds players' whole matchmaking waits from logs in JSON Lines, or from standard input.
data Options {
  files: List<cli.FileOrDash>,
  list: Bool = false,            // list each wait and its tickets, in place of the summary
  players: List<Text> = [],      // list only this player's waits
  regions: List<Text> = [],      // only the waits whose last ticket was queued in this region
  as_json: Bool = false,         // write JSON, with times in milliseconds
  from: LogTime? = none,         // only the waits that began at this time or later
  until: LogTime? = none,        // only the waits that began before this time
  period: PeriodLength? = none,  // sum up each period of this length, such as 15m or 1h
  give_up_after: Limit = 2m,     // a player with no new ticket this long after a cancel gave up
  lost_after: Limit = 30m,       // a ticket is lost after this much silence, even if canceled later
  skip_invalid: Bool,            // warn about each invalid line, and carry on without it
}
  where Window(from, until).is_in_order(), "--from has to be before --until",
    period is none or (not list and players.is_empty()),
    "--every can't be used with --list or --player"

Options is cli.Cli {
  files as "FILE",
  players as "--player NAME",
  regions as "--region NAME",
  as_json as "--json",
  period as "--every LENGTH"
}

type InvalidLog { message: Text }

// Adds the line's event to the history, or returns what's wrong with the line.
fn add_line(edit builder: history.Builder, line: [u8]) -> Text? {
  if line.trim().is_empty() { return none }
  builder.add(events.parse(line)) catch e {
    return match e {
      json.Error(problem) => "{problem}"
      Conflict(conflict) => conflict.message
    }
  }

  none
}

// Returns the number of lines that were skipped.
fn read_log(edit builder: history.Builder, file: cli.File?, skip_invalid: Bool) -> Int {
  name = file?.text() else "standard input"
  var line_number = 0, skipped = 0
  io.reader_or_stdin(file?.path()).each_line(line => {
    line_number += 1
    problem = add_line(edit builder, line) else return
    message = "{name}:{line_number}: {problem}"
    if not skip_invalid { fail InvalidLog { message } }
    io.print_error("whole-wait: skipped {system.unquoted_line(message)}")
    skipped += 1
  })

  skipped
}

// Returns the history, and the number of lines that were skipped in all the files.
fn read_history(options: Options) -> (History, Int) {
  var builder = history.Builder(), skipped = 0
  if options.files.is_empty() {
    skipped += read_log(edit builder, none, options.skip_invalid)
  }

  for named in options.files {
    skipped += read_log(edit builder, named.file(), options.skip_invalid)
  }

  if skipped > 0 and builder.is_empty() { fail InvalidLog { message: "no valid lines" } }
  (builder.finish(), skipped)
}

fn report(log: History, invalid_lines: Int, options: Options) -> Text {
  limits = Limits { give_up_after: options.give_up_after, lost_after: options.lost_after }
  scope = Scope { window: Window(options.from, options.until), regions: Regions(options.regions) }

  // The waits come from the whole log, so that no window or region can cut one short.
  all = waits.rebuild(log, limits)
  if options.list or not options.players.is_empty() {
    shown = scopes.listed(all, options.players, scope)
    if options.as_json { json_report.of_waits(shown) } else { text_report.of_waits(shown) }
  } else {
    totals = summary.summarize(log, all, invalid_lines, scope, options.period)
    if options.as_json { json_report.of_summary(totals) } else { text_report.of_summary(totals) }
  }
}

fn main() -> u8 {
  options = cli.read<Options>("whole-wait") catch e { return cli.report(e) }
  (log, invalid_lines) = read_history(options) catch e {
    return match e {
      InvalidLog(invalid) => io.report(1, "whole-wait: {system.unquoted_line(invalid.message)}")
      io.Error(reason) => io.report(2, "whole-wait: {reason}")
    }
  }

  io.with_stdout(add => add(report(log, invalid_lines, options))) catch e {
    return io.report(101, "whole-wait: the output is incomplete: {e}")
  }

  0
}
