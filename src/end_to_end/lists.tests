// The list of waits that --list and --player give, as text and as JSON.
import json
import server/scenarios { CommandResult, run_command }
import ../known_waits { Parties }
import ../main { printed, with_tool }
import ./log_lines { canceled, confirmed, entered, matched, queued }
import ./read_back { json_group, json_phases, read_clock }

test "one player's waits are listed ticket by ticket" with scenarios {
  with_tool(() => {
    expect run_command("evening --player bob").stdout == """
      Player / ticket  Began                     Region   Party  Wait  Searching  Confirming  Startup  Ending
      bob              2027-01-05T20:02:30.000Z                  7:34       1:32        0:28     5:34  played
        t6             2027-01-05T20:02:30.000Z  eu-west      2  3:41       0:31        0:10     3:00  restart: server_failed
        t7             2027-01-05T20:06:11.000Z  eu-west      2  2:37       0:29        0:08     2:00  restart: server_failed
        t8             2027-01-05T20:08:48.000Z  eu-west      2  1:16       0:32        0:10     0:34

      """
    expect run_command("evening --player nobody").stdout == "No waits\n"
    expect run_command("evening --player an --player anna --player Ann").stdout == "No waits\n"
    expect run_command("evening --list")
      == run_command("evening --player ann --player bob --player cy --player dee")
  })
}

test "only the players named are listed, in the usual order, however often they're named"
    with scenarios {
  input = [
    queued("20:00:00", "t1", "cy Ann"),
    queued("20:00:10", "t2", "bob"),
    queued("20:00:20", "t3", "ann"),
    queued("20:00:30", "t4", "anna"),
    entered("20:01:00", "cy"),
    entered("20:01:00", "Ann"),
    entered("20:01:00", "bob"),
    entered("20:01:00", "ann"),
    entered("20:01:00", "anna"),
  ].join("\n")

  listed = """
    Player / ticket  Began                     Region   Party  Wait  Searching  Confirming  Startup  Ending
    cy               2027-01-05T20:00:00.000Z                  1:00       1:00        0:00     0:00  played
      t1             2027-01-05T20:00:00.000Z  eu-west      2  1:00       1:00        0:00     0:00
    ann              2027-01-05T20:00:20.000Z                  0:40       0:40        0:00     0:00  played
      t3             2027-01-05T20:00:20.000Z  eu-west      1  0:40       0:40        0:00     0:00

    """

  with_tool(() => {
    expect run_command("--player ann --player nobody --player cy --player ann", input: input)
      == CommandResult { stdout: listed }
  })
}

test "a wait as JSON, in milliseconds that add up though the log is finer" with scenarios {
  input = [
    queued("20:00:00.0009", "a", "x", region: "eu"),
    matched("20:00:00.0015", "a"),
    confirmed("20:00:00.0031", "a"),
    canceled("20:00:00.0070", "a", "crash"),
    queued("20:00:00.0079", "b", "x", region: "us"),
    entered("20:00:00.0150", "x"),
  ].join("\n")

  with_tool(() => {
    expect run_command("--list --json", input: input).stdout
      == `{"player":"x","outcome":"played",`
        + `"start":"2027-01-05T20:00:00.000Z","end":"2027-01-05T20:00:00.015Z",`
        + `"time":{"total_ms":15,"searching_ms":9,"confirming_ms":2,"startup_ms":4},"tickets":[`
        + `{"ticket":"a","region":"eu","party_size":1,"start":"2027-01-05T20:00:00.000Z",`
        + `"time":{"total_ms":7,"searching_ms":1,"confirming_ms":2,"startup_ms":4},`
        + `"restart_cause":"crash"},`
        + `{"ticket":"b","region":"us","party_size":1,"start":"2027-01-05T20:00:00.007Z",`
        + `"time":{"total_ms":8,"searching_ms":8,"confirming_ms":0,"startup_ms":0},`
        + `"restart_cause":null}]}`
        + "\n"
  })
}

test "no name in a list can send codes to the terminal, or start a row of its own" {
  log = [
    queued("20:00:00", "a#", "#", region: "#"),
    canceled("20:00:01", "a#", "#"),
    queued("20:00:02", "b", "#"),
  ].join("\n")

  text = printed(log.replace("#", `\u001b[2J\n`), list: true)
  expect text.count("[2J") == 4 and not text.contains("\u{1b}") and text.lines().size == 4
}

test "the text list has each wait's exact phases, and each ticket's" (parties: Parties) {
  (log, known) = known_waits.play_out(parties)
  rows = printed(log, list: true).lines()[1..].map(row => row.words().list())
  expect rows.size == known.sum(wait => 1 + wait.tickets.size)
  for wait in known {
    first = rows.find_where(row => row[0] == wait.player) else panic("a wait is missing")
    expect rows[first][2..6].map(cell => read_clock(cell))
      == [wait.length(), wait.phase(0), wait.phase(1), wait.phase(2)]
    expect rows[first][6..] == [wait.party.outcome.name]
    for index, ticket in wait.tickets {
      phases = ticket.phases
      row = rows[first + 1 + index]
      expect row[2..4].join(" ") == ticket.group
      expect row[4..8].map(cell => read_clock(cell))
        == [phases.sum(), phases[0], phases[1], phases[2]]
      is_last = index == wait.tickets.size - 1
      expect row[8..].join(" ") == if is_last { "" } else { "restart: {ticket.cause}" }
    }
  }
}

test "the JSON list has each wait's exact phases, and each ticket's" (parties: Parties) {
  (log, known) = known_waits.play_out(parties)
  lines = printed(log, list: true, as_json: true).lines()
  expect lines.size == known.size
  for wait in known {
    line =
      lines.first_where(each => each.contains("\"{wait.player}\"")) else panic("a wait is missing")
    listed = json.parse(line)
    expect listed.at("outcome").text() == wait.party.outcome.name
    expect json_phases(listed.at("time")) == [wait.phase(0), wait.phase(1), wait.phase(2)]
    tickets = listed.at("tickets").items()
    expect tickets.map(ticket => json_phases(ticket.at("time")))
      == wait.tickets.map(ticket => ticket.phases)
    expect tickets.map(ticket => json_group(ticket)) == wait.tickets.map(ticket => ticket.group)
    expect tickets.filter_map(ticket => ticket.at("restart_cause").opt_text())
      == wait.abandoned().map(ticket => "{ticket.cause}")
  }
}
