// Invalid lines, which stop the run unless --skip-invalid is given.
import server/scenarios { CommandResult, run_command, write_file }
import ../history { Conflict }
import ../main { printed, with_tool }
import ./log_lines { canceled, canceled_with, confirmed, entered, matched, next_day, queued }
import ./logs { evening, evening_report }

test "an invalid line stops the run, unless it's to be skipped" with scenarios {
  (line, problem) = each(
    (`{"event":"entered","player":"ann"}`, `"at": is needed`),
    (matched("23:00:00", "t1"), Conflict.repeated.message),
  )

  with_tool(() => {
    write_file("bad", "\n{line}\n")
    expect run_command("evening bad")
      == CommandResult { exit_code: 1, stderr: "whole-wait: bad:2: {problem}\n" }
    expect run_command("evening bad --skip-invalid") == CommandResult {
      stdout: "{evening_report}\nLeft out: 1 invalid line\n",
      stderr: "whole-wait: skipped bad:2: {problem}\n",
    }
  })
}

test "a party that's repeated with other players, or with a name twice, is invalid" with scenarios {
  players = each("bob cy", "bob ann bob")
  input = [queued("20:00:00", "t1", "ann bob"), queued("20:00:00", "t1", players)].join("\n")

  with_tool(() => {
    result = run_command("--list", input: input)
    expect result.exit_code == 1 and result.stdout == ""
    expect result.stderr.starts_with("whole-wait: standard input:2: ")
  })
}

test "a second cancel is valid, but not one before queued, nor a second version of another event"
    with scenarios {
  input = [
    queued("20:00:00", "t1", "ann"),
    matched("20:00:20", "t1"),
    canceled("20:01:00", "t1", "left"),
    canceled(next_day("06:00:00"), "t1", "cleanup"),
    canceled_with("20:00:40", "t1", reason_json: "7"),
    canceled("19:59:59", "t1", "left"),
    matched("20:00:30", "t1"),
    queued("20:00:10", "t1", "bob"),
  ].join("\n")

  summed_up = """
    Waits: 1 (0 played, 1 gave up, 0 unfinished, 0 lost)
    Median search per ticket:  0:20

    Waits that ended in giving up
    Region   Party  Waits  Restarts  Median   P90  Longest  Mean  Searching  Confirming  Startup
    eu-west      1      1         0    1:00  1:00     1:00  1:00       0:20        0:40     0:00
    (all)               1         0    1:00  1:00     1:00  1:00       0:20        0:40     0:00

    Left out: 4 invalid lines

    """

  with_tool(() => {
    result = run_command("--skip-invalid", input: input)
    expect result.exit_code == 0 and result.stdout == summed_up
    expect result.stderr.lines().map(line => line.split(':').get(2) else "") == ["5", "6", "7", "8"]
  })
}

test "the summary ends by saying how many lines were skipped" with scenarios {
  input = [
    `not json`,
    "",
    queued("20:00:00", "t1", "ann"),
    matched("20:00:30", "t1"),
    confirmed("20:00:40", "t1"),
    entered("20:01:00", "ann"),
    entered("20:05:00", "zed"),
    matched("20:00:31", "t1"),
  ].join("\n")

  summary = """
    Waits: 1 (1 played, 0 gave up, 0 unfinished, 0 lost)
    Median search per ticket:  0:30
    Median whole wait to play: 1:00

    Waits that ended in a match
    Region   Party  Waits  Restarts  Median   P90  Longest  Mean  Searching  Confirming  Startup
    eu-west      1      1         0    1:00  1:00     1:00  1:00       0:30        0:10     0:20
    (all)               1         0    1:00  1:00     1:00  1:00       0:30        0:10     0:20

    Left out: 1 match entry with no wait in progress
    Left out: 2 invalid lines

    """

  with_tool(() => {
    result = run_command("--skip-invalid", input: input)
    expect result.exit_code == 0
      and result.stdout == summary
      and result.stderr.count("skipped") == 2
  })
}

test "a log whose fields were renamed doesn't pass for a quiet night" with scenarios {
  input = [
    `{"time":"2027-01-05T20:00:00Z","type":"queued"}`,
    "",
    `{"time":"2027-01-05T20:00:30Z","type":"matched"}`,
  ].join("\n")

  with_tool(() => {
    result = run_command("--skip-invalid", input: input)
    expect result.exit_code == 1 and result.stdout == ""
    expect result.stderr.lines()[2..] == ["whole-wait: no valid lines"]
  })
}

test "a log with a damaged byte still gives a report" (position: u16, new_byte: u8?) {
  var input = copy evening.bytes
  index = Int(position) % input.size
  if new_byte is some(byte) { input[index] = byte } else { input.truncate(index) }
  expect printed(input, skip_invalid: true).starts_with("Waits: ")
}

// What a line of a log may be. A rival contradicts the other version of itself, if that came first.
type LogLine = blank | not_json | renamed | entry | rival(Bool)

fn LogLine.text(self) -> Text {
  match self {
    :blank => " "
    :not_json => "oops"
    :renamed => `{"time":"2027-01-05T20:00:00Z","type":"entered","player":"ann"}`
    :entry => entered("1970-01-01T00:00:00Z", "ann")
    :rival(is_late) => queued("20:00:0{Int(is_late)}", "t", "bob")
  }
}

type ShortLog = List<LogLine> where it.size <= 4

test "a report is that of the valid lines, and owns up to the rest" (files: [ShortLog; 2])
    with scenarios {
  lines = (files[0] + files[1]).filter(line => line is not :blank)
  first_rival = lines.first_where(line => line is :rival(_))
  valid = lines.filter(line => line is :entry or first_rival == line)
  skipped = lines.size - valid.size

  with_tool(() => {
    for index, file in files {
      write_file("f{index}", file.map(line => line.text()).join("\n"))
    }

    write_file("valid", valid.map(line => line.text()).join("\n"))
    for options in ["", "--json", "--list", "--list --json", "--player bob"] {
      result = run_command("f0 f1 --skip-invalid {options}")
      warnings = result.stderr.lines()
      expect warnings[..skipped].all(line => line.starts_with("whole-wait: skipped f"))
      if valid.is_empty() and skipped > 0 {
        expect result.exit_code == 1 and result.stdout == ""
        expect warnings[skipped..] == ["whole-wait: no valid lines"]
        continue
      }

      expect result.exit_code == 0 and warnings.size == skipped
      clean = run_command("valid {options}").stdout
      if options == "--json" {
        before = clean.strip_suffix("\"invalid_lines\": 0\n}\n")
        expect before is some(start) and result.stdout == "{start}\"invalid_lines\": {skipped}\n}\n"
      } else if options == "" and skipped > 0 {
        gap = if clean.contains("Left out") { "" } else { "\n" }
        noun = if skipped == 1 { "line" } else { "lines" }
        expect result.stdout == "{clean}{gap}Left out: {skipped} invalid {noun}\n"
      } else {
        expect result.stdout == clean
      }
    }
  })
}
