// Where --give-up-after and --lost-after end a wait, and which events come too late to count.
import server/scenarios { CommandResult, run_command }
import ../main { with_tool }
import ./log_lines { canceled, confirmed, entered, matched, next_day, queued }

test "the limits decide where waits end" with scenarios {
  with_tool(() => {
    expect run_command("evening --give-up-after 5s").stdout.lines()[0]
      == "Waits: 5 (3 played, 2 gave up, 0 unfinished, 0 lost)"
    expect run_command("evening --lost-after 30s").stdout.lines()[0]
      == "Waits: 9 (2 played, 0 gave up, 0 unfinished, 7 lost)"
    expect run_command("evening --give-up-after=-1s").exit_code == 2
  })
}

test "by default, giving up takes two minutes and being lost takes thirty" with scenarios {
  (ann_at, bob_at, counts) = each(
    ("20:02:00", "20:30:00", "2 played, 0 gave up, 0 unfinished, 0 lost"),
    ("20:02:00.001", "20:30:00.001", "0 played, 1 gave up, 0 unfinished, 1 lost"),
  )

  input = [
    queued("20:00:00", "a", "ann"),
    canceled("20:00:00", "a", "left"),
    queued("20:00:00", "b", "bob"),
    entered(ann_at, "ann"),
    entered(bob_at, "bob"),
  ].join("\n")

  with_tool(() => {
    expect run_command("", input: input).stdout.lines()[0] == "Waits: 2 ({counts})"
  })
}

test "a new ticket continues a wait up to --give-up-after, and not a millisecond later"
    with scenarios {
  input = [
    queued("20:00:00.250", "t1", "ann bob"),
    matched("20:00:10.500", "t1"),
    canceled("20:00:20", "t1", "match_declined"),
    queued("20:00:50", "t2", "ann"),
    queued("20:00:50.001", "t3", "bob"),
    entered("20:01:10", "ann"),
    entered("20:01:10", "bob"),
  ].join("\n")

  listed = [
    `{"player":"ann","outcome":"played",`
      + `"start":"2027-01-05T20:00:00.250Z","end":"2027-01-05T20:01:10.000Z",`
      + `"time":{"total_ms":69750,"searching_ms":60250,"confirming_ms":9500,"startup_ms":0},"tickets":[`
      + `{"ticket":"t1","region":"eu-west","party_size":2,"start":"2027-01-05T20:00:00.250Z",`
      + `"time":{"total_ms":49750,"searching_ms":40250,"confirming_ms":9500,"startup_ms":0},`
      + `"restart_cause":"match_declined"},`
      + `{"ticket":"t2","region":"eu-west","party_size":1,"start":"2027-01-05T20:00:50.000Z",`
      + `"time":{"total_ms":20000,"searching_ms":20000,"confirming_ms":0,"startup_ms":0},`
      + `"restart_cause":null}]}`,
    `{"player":"bob","outcome":"gave_up",`
      + `"start":"2027-01-05T20:00:00.250Z","end":"2027-01-05T20:00:20.000Z",`
      + `"time":{"total_ms":19750,"searching_ms":10250,"confirming_ms":9500,"startup_ms":0},"tickets":[`
      + `{"ticket":"t1","region":"eu-west","party_size":2,"start":"2027-01-05T20:00:00.250Z",`
      + `"time":{"total_ms":19750,"searching_ms":10250,"confirming_ms":9500,"startup_ms":0},`
      + `"restart_cause":null}]}`,
    `{"player":"bob","outcome":"played",`
      + `"start":"2027-01-05T20:00:50.001Z","end":"2027-01-05T20:01:10.000Z",`
      + `"time":{"total_ms":19999,"searching_ms":19999,"confirming_ms":0,"startup_ms":0},"tickets":[`
      + `{"ticket":"t3","region":"eu-west","party_size":1,"start":"2027-01-05T20:00:50.001Z",`
      + `"time":{"total_ms":19999,"searching_ms":19999,"confirming_ms":0,"startup_ms":0},`
      + `"restart_cause":null}]}`,
  ].join("\n")

  with_tool(() => {
    expect run_command("--list --json --give-up-after 30s", input: input)
      == CommandResult { stdout: "{listed}\n" }
  })
}

test "a cleanup cancel doesn't join an evening's wait to the next morning's" with scenarios {
  input = [
    queued("20:00:00", "t1", "ann"),
    matched("20:00:30", "t1"),
    confirmed("20:00:40", "t1"),
    queued(next_day("06:00:00"), "t2", "ann"),
    matched(next_day("06:00:20"), "t2"),
    confirmed(next_day("06:00:25"), "t2"),
    entered(next_day("06:00:45"), "ann"),
    canceled(next_day("20:00:00"), "t1", "expired"),
  ].join("\n")

  listed = """
    Player / ticket  Began                     Region   Party  Wait  Searching  Confirming  Startup  Ending
    ann              2027-01-05T20:00:00.000Z                  0:40       0:30        0:10     0:00  lost
      t1             2027-01-05T20:00:00.000Z  eu-west      1  0:40       0:30        0:10     0:00
    ann              2027-01-06T06:00:00.000Z                  0:45       0:20        0:05     0:20  played
      t2             2027-01-06T06:00:00.000Z  eu-west      1  0:45       0:20        0:05     0:20

    """

  with_tool(() => {
    expect run_command("--list", input: input) == CommandResult { stdout: listed }
  })
}

test "a cancel counts up to --lost-after from its ticket's last event, and no later"
    with scenarios {
  input = [
    queued("20:00:00", "t1", "ann"),
    canceled("20:10:00", "t1", "player_canceled"),
    queued("20:00:00", "t2", "bob"),
    canceled("20:10:00.001", "t2", "expired"),
    queued("20:00:00", "t3", "cy"),
    matched("20:15:00", "t3"),
    canceled("20:15:20", "t3", "match_declined"),
    queued("20:00:00", "t4", "di"),
    canceled("20:40:00", "t4", "expired"),
    queued("20:40:00", "t5", "di"),
    entered("20:41:00", "di"),
    queued("20:45:00", "t6", "ed"),
    canceled("22:00:00", "t6", "expired"),
  ].join("\n")

  listed = """
    Player / ticket  Began                     Region   Party   Wait  Searching  Confirming  Startup  Ending
    ann              2027-01-05T20:00:00.000Z                  10:00      10:00        0:00     0:00  gave_up
      t1             2027-01-05T20:00:00.000Z  eu-west      1  10:00      10:00        0:00     0:00
    bob              2027-01-05T20:00:00.000Z                   0:00       0:00        0:00     0:00  lost
      t2             2027-01-05T20:00:00.000Z  eu-west      1   0:00       0:00        0:00     0:00
    cy               2027-01-05T20:00:00.000Z                  15:20      15:00        0:20     0:00  gave_up
      t3             2027-01-05T20:00:00.000Z  eu-west      1  15:20      15:00        0:20     0:00
    di               2027-01-05T20:00:00.000Z                   0:00       0:00        0:00     0:00  lost
      t4             2027-01-05T20:00:00.000Z  eu-west      1   0:00       0:00        0:00     0:00
    di               2027-01-05T20:40:00.000Z                   1:00       1:00        0:00     0:00  played
      t5             2027-01-05T20:40:00.000Z  eu-west      1   1:00       1:00        0:00     0:00
    ed               2027-01-05T20:45:00.000Z                   0:00       0:00        0:00     0:00  lost
      t6             2027-01-05T20:45:00.000Z  eu-west      1   0:00       0:00        0:00     0:00

    """

  with_tool(() => {
    expect run_command("--list --lost-after 10m", input: input) == CommandResult { stdout: listed }
  })
}

test "a dead ticket's match doesn't join an evening's wait to the next morning's" with scenarios {
  input = [
    queued("20:00:00", "t1", "ann"),
    queued(next_day("06:00:00"), "t2", "ann"),
    entered(next_day("06:00:45"), "ann"),
    matched(next_day("07:00:00"), "t1"),
    queued("20:01:00", "t3", "bob"),
    matched("20:01:20", "t3"),
    queued(next_day("06:01:00"), "t4", "bob"),
    entered(next_day("06:01:30"), "bob"),
    confirmed(next_day("07:01:00"), "t3"),
    queued("20:02:00", "t5", "cy"),
    queued(next_day("06:02:00"), "t6", "cy"),
    matched(next_day("06:02:10"), "t5"),
    canceled(next_day("06:02:30"), "t5", "match_declined"),
    entered(next_day("06:02:50"), "cy"),
    queued("20:03:00", "t7", "di"),
    entered(next_day("06:03:00"), "di"),
    matched(next_day("07:03:00"), "t7"),
  ].join("\n")

  listed = """
    Player / ticket  Began                     Region   Party  Wait  Searching  Confirming  Startup  Ending
    ann              2027-01-05T20:00:00.000Z                  0:00       0:00        0:00     0:00  lost
      t1             2027-01-05T20:00:00.000Z  eu-west      1  0:00       0:00        0:00     0:00
    bob              2027-01-05T20:01:00.000Z                  0:20       0:20        0:00     0:00  lost
      t3             2027-01-05T20:01:00.000Z  eu-west      1  0:20       0:20        0:00     0:00
    cy               2027-01-05T20:02:00.000Z                  0:00       0:00        0:00     0:00  lost
      t5             2027-01-05T20:02:00.000Z  eu-west      1  0:00       0:00        0:00     0:00
    di               2027-01-05T20:03:00.000Z                  0:00       0:00        0:00     0:00  lost
      t7             2027-01-05T20:03:00.000Z  eu-west      1  0:00       0:00        0:00     0:00
    ann              2027-01-06T06:00:00.000Z                  0:45       0:45        0:00     0:00  played
      t2             2027-01-06T06:00:00.000Z  eu-west      1  0:45       0:45        0:00     0:00
    bob              2027-01-06T06:01:00.000Z                  0:30       0:30        0:00     0:00  played
      t4             2027-01-06T06:01:00.000Z  eu-west      1  0:30       0:30        0:00     0:00
    cy               2027-01-06T06:02:00.000Z                  0:50       0:50        0:00     0:00  played
      t6             2027-01-06T06:02:00.000Z  eu-west      1  0:50       0:50        0:00     0:00

    """

  summed_up = """
    Waits: 7 (3 played, 0 gave up, 0 unfinished, 4 lost)
    Median search per ticket:  10:00:10
    Median whole wait to play: 0:45

    Waits that ended in a match
    Region   Party  Waits  Restarts  Median   P90  Longest  Mean  Searching  Confirming  Startup
    eu-west      1      3         0    0:45  0:50     0:50  0:42       0:42        0:00     0:00
    (all)               3         0    0:45  0:50     0:50  0:42       0:42        0:00     0:00

    Left out: 1 match entry with no wait in progress

    """

  with_tool(() => {
    expect run_command("--list", input: input) == CommandResult { stdout: listed }
    expect run_command("", input: input) == CommandResult { stdout: summed_up }
  })
}

test "a match counts for those who stayed on the ticket, and not for those who left"
    with scenarios {
  input = [
    queued("20:00:00", "t1", "ann bob cy"),
    queued("20:30:00", "t2", "ann"),
    entered("20:30:40", "ann"),
    queued("20:30:00.001", "t3", "bob"),
    entered("20:30:40", "bob"),
    matched("20:40:00", "t1"),
    confirmed("20:40:10", "t1"),
    entered("20:40:30", "cy"),
    queued("20:01:00", "t4", "di", region: "us-east"),
    matched("20:41:00", "t4"),
    entered("20:41:00", "di"),
  ].join("\n")

  listed = """
    Player / ticket  Began                     Region   Party      Wait  Searching  Confirming  Startup  Ending
    ann              2027-01-05T20:00:00.000Z                     30:40      30:40        0:00     0:00  played
      t1             2027-01-05T20:00:00.000Z  eu-west      3     30:00      30:00        0:00     0:00  restart: unexplained
      t2             2027-01-05T20:30:00.000Z  eu-west      1      0:40       0:40        0:00     0:00
    bob              2027-01-05T20:00:00.000Z                      0:00       0:00        0:00     0:00  lost
      t1             2027-01-05T20:00:00.000Z  eu-west      3      0:00       0:00        0:00     0:00
    cy               2027-01-05T20:00:00.000Z                     40:30      40:00        0:10     0:20  played
      t1             2027-01-05T20:00:00.000Z  eu-west      3     40:30      40:00        0:10     0:20
    di               2027-01-05T20:01:00.000Z                     40:00      40:00        0:00     0:00  played
      t4             2027-01-05T20:01:00.000Z  us-east      1     40:00      40:00        0:00     0:00
    bob              2027-01-05T20:30:00.001Z                  0:39.999   0:39.999        0:00     0:00  played
      t3             2027-01-05T20:30:00.001Z  eu-west      1  0:39.999   0:39.999        0:00     0:00

    """

  with_tool(() => {
    expect run_command("--list", input: input) == CommandResult { stdout: listed }
  })
}
