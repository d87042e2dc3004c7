import ./events { Event }
import ./fixtures { canceled, confirmed, entered, history_of, limits, matched, queued, summary_of }
import ./waits
import ./windows { PeriodLength }

fn report(lines: [Event], period_length: PeriodLength? = none) -> Text {
  of_summary(summary_of(lines, period_length: period_length))
}

fn listing(lines: [Event]) -> Text { of_waits(waits.rebuild(history_of(lines), limits)) }

test "a report has only the sections that have something to say" {
  expect report([]) == "Waits: 0 (0 played, 0 gave up, 0 unfinished, 0 lost)\n"
  expect report([
    matched(0, "old"),
    entered(1, "bob"),
    queued(0, "a", "ann"),
    canceled(100, "a", "party_changed"),
    queued(110, "b", "ann"),
    matched(140, "b"),
    confirmed(145, "b"),
    entered(160, "ann"),
    queued(160, "c", "cy dee"),
  ]) == """
    Waits: 3 (1 played, 0 gave up, 2 unfinished, 0 lost)
    Median search per ticket:  0:30
    Median whole wait to play: 2:40

    Waits that ended in a match
    Region  Party  Waits  Restarts  Median   P90  Longest  Mean  Searching  Confirming  Startup
    eu          1      1         1    2:40  2:40     2:40  2:40       2:20        0:05     0:15
    (all)              1         1    2:40  2:40     2:40  2:40       2:20        0:05     0:15

    Causes of restarts
    Region  Party  Cause          Restarts  Mean cost
    eu          1  party_changed         1       1:50
    (all)          party_changed         1       1:50

    Left out: 1 ticket with no queued event
    Left out: 1 match entry with no wait in progress

    """
}

test "a name from the log can't send codes to the terminal" {
  text = report([queued(0, "a", "ann", region: "\u{1b}[2J"), entered(5, "ann")])
  expect text.contains("[2J") and not text.contains("\u{1b}")
}

test "one very long name doesn't pad every other row of a list" {
  others = List.filled_by(100, index => queued(0, "t{index}", "p{index}"))
  text = listing(others + [queued(0, "long", "x".repeat(10_000))])
  expect text.lines()[..201] == listing(others).lines()
}

// A log with this many ordinary waits, and two whose ticket, player, region and reason are given.
fn log_with(names: [Text; 4], others: Int) -> List<Event> {
  [ticket, player, region, reason] = names
  var log: List<Event> = [
    queued(0, ticket, "{player} friend", region),
    canceled(1, ticket, reason),
    queued(1, "again", "{player} friend", region),
    entered(2, player),
    canceled(3, "again", "left"),
  ]

  for index in 0..others {
    log.push(queued(0, "a{index}", "p{index}", "r{index}"))
    log.push(queued(1, "b{index}", "p{index}", "r{index}"))
    log.push(entered(500, "p{index}"))
  }

  log
}

type NameSize = Int where 1 <= it <= 20_000

fn words_of(text: Str) -> List<Text> { text.lines().map(row => row.words().list().join(" ")) }

test "a long name is printed whole and in its place, and costs only its own rows" (
  sizes: [NameSize; 4],
) {
  short: [Text; 4] = ["~", "^", "%", "$"]
  var long = copy short
  for index, edit name in long { name = name.repeat(sizes[index]) }
  for is_list in [true, false] {
    [usual, text] = [log_with(short, 30), log_with(long, 30)].map(log => {
      if is_list { listing(log) } else { report(log) }
    }) else panic("there are two logs")

    var expected = copy usual
    for index, name in short { expected = expected.replace(name, long[index]) }
    expect words_of(text) == words_of(expected)
    expect text.size <= expected.size + 400 * usual.lines().size
  }
}

test "no name in a timeline can send codes to the terminal, or pad the other rows" {
  name = "\u{1b}[2J\n" + "x".repeat(10_000)
  text = report(log_with(["t", "ann", name, name], 30), 1s)
  usual = report(log_with(["t", "ann", "a", "a"], 30), 1s)
  expect text.contains("[2J") and not text.contains("\u{1b}")
  expect text.lines().size == usual.lines().size
  expect text.lines().filter(row => row.starts_with("r"))
    == usual.lines().filter(row => row.starts_with("r"))
}
