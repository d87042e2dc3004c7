// Events that come at the same instant, or just after their ticket's cancel.
import server/scenarios { CommandResult, run_command }
import ../main { with_tool }
import ./log_lines { canceled, confirmed, entered, matched, queued }

test "of tied tickets, a player stays on the one with a match, or else the one canceled last"
    with scenarios {
  input = [
    queued("20:00:00", "t1", "ann bob"),
    queued("20:00:00", "t2", "ann", region: "us-east"),
    matched("20:00:30", "t1"),
    confirmed("20:00:40", "t1"),
    entered("20:01:00", "ann"),
    entered("20:01:00", "bob"),
    queued("20:02:00", "t3", "cy"),
    queued("20:02:00", "t4", "cy", region: "us-east"),
    canceled("20:02:05", "t4", "duplicate"),
    canceled("20:06:00", "t3", "left"),
    entered("20:20:00", "zed"),
  ].join("\n")

  listed = """
    Player / ticket  Began                     Region   Party  Wait  Searching  Confirming  Startup  Ending
    ann              2027-01-05T20:00:00.000Z                  1:00       0:30        0:10     0:20  played
      t2             2027-01-05T20:00:00.000Z  us-east      1  0:00       0:00        0:00     0:00  restart: unexplained
      t1             2027-01-05T20:00:00.000Z  eu-west      2  1:00       0:30        0:10     0:20
    bob              2027-01-05T20:00:00.000Z                  1:00       0:30        0:10     0:20  played
      t1             2027-01-05T20:00:00.000Z  eu-west      2  1:00       0:30        0:10     0:20
    cy               2027-01-05T20:02:00.000Z                  4:00       4:00        0:00     0:00  gave_up
      t4             2027-01-05T20:02:00.000Z  us-east      1  0:00       0:00        0:00     0:00  restart: duplicate
      t3             2027-01-05T20:02:00.000Z  eu-west      1  4:00       4:00        0:00     0:00

    """

  with_tool(() => {
    expect run_command("--list", input: input) == CommandResult { stdout: listed }
  })
}

test "an entry counts just after a cancel or as a ticket is queued, but a late match adds no time"
    with scenarios {
  input = [
    queued("20:00:00", "t1", "ann"),
    confirmed("20:00:40", "t1"),
    canceled("20:01:40", "t1", "server_failed"),
    entered("20:01:45", "ann"),
    queued("20:01:00", "t2", "bob"),
    canceled("20:03:00", "t2", "left"),
    matched("20:03:01", "t2"),
    queued("20:02:00", "t3", "cy"),
    matched("20:04:00", "t3"),
    queued("20:05:00", "t4", "di"),
    entered("20:05:00", "di"),
  ].join("\n")

  listed = """
    Player / ticket  Began                     Region   Party  Wait  Searching  Confirming  Startup  Ending
    ann              2027-01-05T20:00:00.000Z                  1:45       0:45        0:00     1:00  played
      t1             2027-01-05T20:00:00.000Z  eu-west      1  1:45       0:45        0:00     1:00
    bob              2027-01-05T20:01:00.000Z                  2:00       2:00        0:00     0:00  unfinished
      t2             2027-01-05T20:01:00.000Z  eu-west      1  2:00       2:00        0:00     0:00
    cy               2027-01-05T20:02:00.000Z                  3:00       2:00        1:00     0:00  unfinished
      t3             2027-01-05T20:02:00.000Z  eu-west      1  3:00       2:00        1:00     0:00
    di               2027-01-05T20:05:00.000Z                  0:00       0:00        0:00     0:00  played
      t4             2027-01-05T20:05:00.000Z  eu-west      1  0:00       0:00        0:00     0:00

    """

  with_tool(() => {
    expect run_command("--list", input: input) == CommandResult { stdout: listed }
  })
}
