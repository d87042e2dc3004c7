// Where the log comes from, and what happens when a file or the output fails.
import server/scenarios { CommandResult, run_command, start_command, write_file }
import ../main { with_tool }
import ./log_lines { canceled, confirmed, entered, matched, queued }
import ./logs { evening, evening_report }

test "the sample's report, from a file or from standard input" with scenarios {
  with_tool(() => {
    expect run_command("evening") == CommandResult { stdout: evening_report }
    expect run_command("", input: evening) == CommandResult { stdout: evening_report }
    expect run_command("-", input: evening.replace("\n", "\r\n\r\n")).stdout == evening_report
  })
}

test "logs may be split by service, and may overlap" with scenarios {
  with_tool(() => {
    write_file("servers", evening.lines().filter(line => line.contains("entered")).join("\n"))
    write_file("queue", evening.lines().filter(line => not line.contains("entered")).join("\n"))
    expect run_command("servers queue") == CommandResult { stdout: evening_report }
    expect run_command("evening queue servers") == CommandResult { stdout: evening_report }
  })
}

test "standard input may be one of several files" with scenarios {
  servers = [
    confirmed("20:00:30", "t1"),
    confirmed("20:05:05", "t2"),
    entered("20:05:25", "ann"),
    entered("20:10:50", "cy"),
  ].join("\n")

  queue = [
    queued("20:00:00", "t1", "ann bob", region: "us-east"),
    matched("20:00:20", "t1"),
    confirmed("20:00:30", "t1"),
    canceled("20:04:30", "t1", "server_failed"),
    queued("20:04:40", "t2", "ann"),
  ].join("\n")

  input = [
    canceled("20:04:30", "t1", "server_failed"),
    queued("20:04:40", "t2", "ann"),
    matched("20:05:00", "t2"),
    confirmed("20:05:05", "t2"),
    queued("20:10:00", "t3", "cy"),
    matched("20:10:30", "t3"),
  ].join("\n")

  summary = """
    Waits: 3 (2 played, 1 gave up, 0 unfinished, 0 lost)
    Median search per ticket:  0:20
    Median whole wait to play: 0:50

    Waits that ended in a match
    Region   Party  Waits  Restarts  Median   P90  Longest  Mean  Searching  Confirming  Startup
    eu-west      1      2         1    0:50  5:25     5:25  3:08       0:40        0:18     2:10
    (all)               2         1    0:50  5:25     5:25  3:08       0:40        0:18     2:10

    Waits that ended in giving up
    Region   Party  Waits  Restarts  Median   P90  Longest  Mean  Searching  Confirming  Startup
    us-east      2      1         0    4:30  4:30     4:30  4:30       0:20        0:10     4:00
    (all)               1         0    4:30  4:30     4:30  4:30       0:20        0:10     4:00

    Causes of restarts
    Region   Party  Cause          Restarts  Mean cost
    us-east      2  server_failed         1       4:40
    (all)           server_failed         1       4:40

    """

  with_tool(() => {
    write_file("servers.jsonl", servers)
    write_file("queue.jsonl", queue)
    expect run_command("servers.jsonl - queue.jsonl", input: input)
      == CommandResult { stdout: summary }
  })
}

test "a party that's repeated in another order is an ordinary repeat" with scenarios {
  input = [
    queued("20:00:00", "t1", "ann bob"),
    queued("20:00:00", "t1", "bob ann"),
    matched("20:00:30", "t1"),
    confirmed("20:00:40", "t1"),
    entered("20:01:00", "ann"),
    entered("20:01:05", "bob"),
  ].join("\n")

  listed = """
    Player / ticket  Began                     Region   Party  Wait  Searching  Confirming  Startup  Ending
    ann              2027-01-05T20:00:00.000Z                  1:00       0:30        0:10     0:20  played
      t1             2027-01-05T20:00:00.000Z  eu-west      2  1:00       0:30        0:10     0:20
    bob              2027-01-05T20:00:00.000Z                  1:05       0:30        0:10     0:25  played
      t1             2027-01-05T20:00:00.000Z  eu-west      2  1:05       0:30        0:10     0:25

    """

  with_tool(() => {
    expect run_command("--list", input: input) == CommandResult { stdout: listed }
  })
}

test "a missing file is never skipped" with scenarios {
  with_tool(() => {
    expect run_command("evening x --skip-invalid")
      == CommandResult { exit_code: 2, stderr: "whole-wait: \"x\": no such file or folder\n" }
  })
}

test "a reader that goes away ends the tool with 141" with scenarios {
  with_tool(() => {
    process = start_command("evening")
    process.close_output()
    expect process.wait_for_exit(1m) == 141
  })
}
