// Which of a ticket's cancels counts, and how its reason is read.
import json
import server/scenarios { CommandResult, run_command }
import ../main { printed, with_tool }
import ./log_lines { canceled, canceled_with, confirmed, entered, matched, next_day, queued }

test "a cleanup may cancel a ticket again, even if its line is read first" with scenarios {
  input = [
    canceled(next_day("06:00:00"), "t1", "cleanup"),
    queued("20:00:00", "t1", "ann"),
    canceled("20:05:00", "t1", "left"),
    queued("20:01:00", "t2", "bob"),
    matched("20:01:30", "t2"),
    canceled(next_day("06:00:00"), "t2", "cleanup"),
    canceled("2027-01-07T06:00:00Z", "t2", "cleanup"),
    queued("20:02:00", "t3", "cy"),
    canceled("20:03:00", "t3", "left"),
    canceled(next_day("06:00:00"), "t3", "cleanup"),
  ].join("\n")

  listed = """
    Player / ticket  Began                     Region   Party  Wait  Searching  Confirming  Startup  Ending
    ann              2027-01-05T20:00:00.000Z                  5:00       5:00        0:00     0:00  gave_up
      t1             2027-01-05T20:00:00.000Z  eu-west      1  5:00       5:00        0:00     0:00
    bob              2027-01-05T20:01:00.000Z                  0:30       0:30        0:00     0:00  lost
      t2             2027-01-05T20:01:00.000Z  eu-west      1  0:30       0:30        0:00     0:00
    cy               2027-01-05T20:02:00.000Z                  1:00       1:00        0:00     0:00  gave_up
      t3             2027-01-05T20:02:00.000Z  eu-west      1  1:00       1:00        0:00     0:00

    """

  with_tool(() => {
    expect run_command("--list", input: input) == CommandResult { stdout: listed }
  })
}

test "the earliest cancel counts, and of several at that instant, the first by reason"
    with scenarios {
  input = [
    queued("20:00:00", "t1", "ann"),
    canceled("20:01:05", "t1", "abandoned"),
    canceled("20:01:00", "t1", "timeout"),
    queued("20:01:10", "t2", "ann"),
    canceled("20:02:00", "t2", "server_failed"),
    canceled("20:02:00", "t2", "party_changed"),
    canceled("20:02:00", "t2", "timeout"),
    queued("20:02:05", "t3", "ann"),
    entered("20:03:00", "ann"),
    queued("20:00:30", "t4", "bob"),
    canceled("20:01:30", "t4", "left"),
    canceled("20:03:00", "t4", "left"),
    queued("20:04:00", "t5", "bob"),
    entered("20:04:20", "bob"),
  ].join("\n")

  listed = """
    Player / ticket  Began                     Region   Party  Wait  Searching  Confirming  Startup  Ending
    ann              2027-01-05T20:00:00.000Z                  3:00       3:00        0:00     0:00  played
      t1             2027-01-05T20:00:00.000Z  eu-west      1  1:10       1:10        0:00     0:00  restart: timeout
      t2             2027-01-05T20:01:10.000Z  eu-west      1  0:55       0:55        0:00     0:00  restart: party_changed
      t3             2027-01-05T20:02:05.000Z  eu-west      1  0:55       0:55        0:00     0:00
    bob              2027-01-05T20:00:30.000Z                  1:00       1:00        0:00     0:00  gave_up
      t4             2027-01-05T20:00:30.000Z  eu-west      1  1:00       1:00        0:00     0:00
    bob              2027-01-05T20:04:00.000Z                  0:20       0:20        0:00     0:00  played
      t5             2027-01-05T20:04:00.000Z  eu-west      1  0:20       0:20        0:00     0:00

    """

  with_tool(() => {
    expect run_command("--list", input: input) == CommandResult { stdout: listed }
  })
}

test "a cancel with no reason still counts, and its restart is unexplained" with scenarios {
  input = [
    queued("20:00:00", "t1", "ann"),
    canceled_with("20:05:00", "t1", reason_json: "null"),
    queued("20:00:00", "t2", "bob"),
    canceled_with("20:01:00", "t2", reason_json: none),
    queued("20:01:10", "t3", "bob"),
    canceled("20:02:00", "t3", ""),
    queued("20:02:10", "t4", "bob"),
    canceled("20:03:00", "t4", "  "),
    queued("20:03:10", "t5", "bob"),
    matched("20:07:00", "t5"),
    confirmed("20:07:10", "t5"),
    entered("20:07:30", "bob"),
  ].join("\n")

  summed_up = """
    Waits: 2 (1 played, 1 gave up, 0 unfinished, 0 lost)
    Median search per ticket:  3:50
    Median whole wait to play: 7:30

    Waits that ended in a match
    Region   Party  Waits  Restarts  Median   P90  Longest  Mean  Searching  Confirming  Startup
    eu-west      1      1         3    7:30  7:30     7:30  7:30       7:00        0:10     0:20
    (all)               1         3    7:30  7:30     7:30  7:30       7:00        0:10     0:20

    Waits that ended in giving up
    Region   Party  Waits  Restarts  Median   P90  Longest  Mean  Searching  Confirming  Startup
    eu-west      1      1         0    5:00  5:00     5:00  5:00       5:00        0:00     0:00
    (all)               1         0    5:00  5:00     5:00  5:00       5:00        0:00     0:00

    Causes of restarts
    Region   Party  Cause        Restarts  Mean cost
    eu-west      1  unexplained         3       1:03
    (all)           unexplained         3       1:03

    """

  with_tool(() => {
    expect run_command("", input: input) == CommandResult { stdout: summed_up }
  })
}

// The pieces of a reason.
table Piece  | text: Str  | is_blank: Bool {
  space      | " "        | true
  tab        | "\t"       | true
  line_break | "\n"       | true
  no_break   | "\u{a0}"   | true
  zero_width | "\u{200b}" | true
  early      | "left"     | false
  late       | "wrecked"  | false
}

type Pieces = List<Piece> where it.size <= 3
type Reason = missing | null | written(Pieces)
type Reasons = List<Reason> where 1 <= it.size <= 3

fn Reason.as_json(self) -> Text? {
  match self {
    :missing => none
    :null => "null"
    :written(pieces) => json.quote(pieces.map(piece => piece.text).join(""))
  }
}

fn Reason.cause(self) -> Text {
  :written(pieces) = self else return "unexplained"
  if pieces.all(piece => piece.is_blank) { return "unexplained" }
  pieces.map(piece => piece.text).join("")
}

test "a cancel's reason only names a restart, and never decides whether the cancel counts" (
  reasons: Reasons,
) {
  var log = [
    queued("20:00:00", "t1", "ann bob"),
    queued("20:05:10", "t2", "bob"),
    entered("20:09:00", "bob"),
  ].join("\n")

  for reason in reasons {
    log.add("\n" + canceled_with("20:05:00", "t1", reason.as_json()))
  }

  overall = json.parse(printed(log, as_json: true)).at("overall").tree()
  expect overall.at("gave_up").at("longest_ms").int() == 300_000
  expect overall.at("played").at("longest_ms").int() == 540_000
  expect overall.at("causes").item(0).at("cause").text()
    == reasons.map(reason => reason.cause()).min()
}
