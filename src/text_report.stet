// Writes the results for a person to read.
import unicode { Align }
import ./attempts { Attempt }
import ./durations { clock }
import ./phases { Phases }
import ./summary { Summary }
import ./tallies { Figures, Tally }
import ./timeline { Period }
import ./waits { Wait }

const phase_headings: List<Text> = ["Searching", "Confirming", "Startup"]

const figure_headings: List<Text> =
  ["Waits", "Restarts", "Median", "P90", "Longest", "Mean"] + phase_headings

pub fn of_summary(totals: Summary) -> Text {
  tables = if totals.periods is some(periods) { [by_period(periods)] } else { group_tables(totals) }
  sections = [headline(totals)] + tables + [omissions(totals)]
  sections.filter(section => not section.is_empty()).join("\n")
}

fn group_tables(totals: Summary) -> List<Text> {
  [
    by_group(
      "Waits that ended in a match",
      totals,
      [],
      figure_headings,
      tally => figure_rows(tally.played),
    ),
    by_group(
      "Waits that ended in giving up",
      totals,
      [],
      figure_headings,
      tally => figure_rows(tally.gave_up),
    ),
    by_group("Causes of restarts", totals, ["Cause"], ["Restarts", "Mean cost"], cause_rows),
  ]
}

fn headline(totals: Summary) -> Text {
  all = totals.overall
  var text = "Waits: {all.waits} ({all.played_count()} played, "
    + "{all.gave_up_count()} gave up, {all.unfinished} unfinished, {all.lost} lost)\n"
  if totals.median_ticket_search is some(search) {
    text.add("Median search per ticket:  {rounded_clock(search)}\n")
  }

  if all.played is some(played) {
    text.add("Median whole wait to play: {rounded_clock(played.median)}\n")
  }

  text
}

// A table with each group's rows and then everyone's, or nothing if there are no rows. `labels` and
// `numbers` are the headings of the columns that `rows_of` fills.
fn by_group(
  title: Str,
  totals: Summary,
  labels: List<Text>,
  numbers: List<Text>,
  rows_of: fn(Tally) -> List<List<Text>>,
) -> Text {
  var rows: List<List<Text>> = [["Region", "Party"] + labels + numbers]
  for group in totals.groups {
    for cells in rows_of(group.tally) { rows.push([group.region, "{group.party_size}"] + cells) }
  }

  if rows.size == 1 { return "" }
  for cells in rows_of(totals.overall) { rows.push(["(all)", ""] + cells) }
  alignments =
    [Align.left, Align.right] + labels.map(_ => Align.left) + numbers.map(_ => Align.right)
  "{title}\n{line_up(rows, alignments)}"
}

fn figure_rows(found: Figures?) -> List<List<Text>> {
  figures = found else return []
  counts: List<Text> = ["{figures.waits}", "{figures.restarts}"]
  lengths = [figures.median, figures.p90, figures.longest].map(rounded_clock)
  [counts + lengths + whole_and_parts(figures.mean.to_nearest_second())]
}

fn cause_rows(tally: Tally) -> List<List<Text>> {
  tally.causes.map(cause => [cause.name, "{cause.restarts}", rounded_clock(cause.mean_cost)])
}

// A table with a row for each period, or nothing if there are none.
fn by_period(periods: [Period]) -> Text {
  if periods.is_empty() { return "" }
  labels: List<Text> = ["Region", "Period"]
  counts: List<Text> = ["Waits", "Played", "Gave up", "Unfinished", "Lost"]
  numbers = counts + ["Give-up rate", "Median", "P90", "Restarts"]
  rows = [labels + numbers + ["Main cause"]] + periods.map(period_row)
  "Waits by period\n{line_up(rows, labels.map(_ => Align.left) + numbers.map(_ => Align.right))}"
}

fn period_row(period: Period) -> List<Text> {
  tally = period.tally
  played = tally.played_count()
  gave_up = tally.gave_up_count()
  [
    period.region else "(all)",
    "{period.start}",
    "{tally.waits}",
    "{played}",
    "{gave_up}",
    "{tally.unfinished}",
    "{tally.lost}",
    give_up_percent(played, gave_up).map(percent => "{percent}%") else "-",
    tally.played.map(figures => rounded_clock(figures.median)) else "-",
    tally.played.map(figures => rounded_clock(figures.p90)) else "-",
    "{tally.restart_count()}",
    tally.causes.first()?.name else "",
  ]
}

// Those who gave up, out of those who played or gave up, to the nearest percent. A half goes up.
fn give_up_percent(played: Int, gave_up: Int) -> Int? {
  ended = played + gave_up
  if ended == 0 { none } else { (200 * gave_up + ended) / (2 * ended) }
}

test give_up_percent {
  0, 0   => none
  1, 0   => 0
  0, 1   => 100
  2, 1   => 33
  7, 1   => 13
  199, 1 => 1
  200, 1 => 0
}

fn omissions(totals: Summary) -> Text {
  var text = ""
  if totals.tickets_never_queued > 0 {
    count = totals.tickets_never_queued.with_noun("ticket", "tickets")
    text.add("Left out: {count} with no queued event\n")
  }

  if totals.entries_without_wait > 0 {
    count = totals.entries_without_wait.with_noun("match entry", "match entries")
    text.add("Left out: {count} with no wait in progress\n")
  }

  if totals.invalid_lines > 0 {
    text.add("Left out: {totals.invalid_lines.with_noun("invalid line")}\n")
  }

  text
}

// A row for each wait, followed by a row for each of its tickets.
pub fn of_waits(all: [Wait]) -> Text {
  if all.is_empty() { return "No waits\n" }
  labels: List<Text> = ["Player / ticket", "Began", "Region"]
  numbers: List<Text> = ["Party", "Wait"] + phase_headings
  var rows: List<List<Text>> = [labels + numbers + ["Ending"]]
  for wait in all {
    player: List<Text> = [wait.player, "{wait.start}", "", ""]
    rows.push(player + whole_and_parts(wait.phases) + [wait.outcome.name])
    for attempt in wait.attempts {
      ticket: List<Text> = [
        "  {attempt.ticket}",
        "{attempt.start}",
        attempt.region,
        "{attempt.party_size}",
      ]
      rows.push(ticket + whole_and_parts(attempt.phases) + [restart_note(attempt)])
    }
  }

  line_up(rows, labels.map(_ => Align.left) + numbers.map(_ => Align.right))
}

// A cell of more bytes than this doesn't widen its column, or one name could pad a million rows.
const widest_column = 200

// Formats a table. A row with a cell that's too wide keeps its place, but isn't lined up.
fn line_up(take rows: List<List<Text>>, alignments: [Align]) -> Text {
  var set_aside = Map<Int, Text>()
  for index, edit row in rows {
    // The last cell is a short figure, or else a note that no other row is padded to match.
    if row[..row.size - 1].any(cell => cell.size > widest_column) {
      set_aside[index] = unicode.format_table([replace(edit row, [])], alignments)
    }
  }

  aligned = unicode.format_table(rows, alignments)
  if set_aside.is_empty() { return aligned }
  var text = ""
  for index, line in aligned.lines() { text.add(set_aside.get(index) else "{line}\n") }
  text
}

fn restart_note(attempt: Attempt) -> Text {
  if attempt.restart_cause() is some(cause) { "restart: {cause}" } else { "" }
}

fn whole_and_parts(parts: Phases) -> List<Text> {
  [parts.total(), parts.searching, parts.confirming, parts.startup].map(length => clock(length))
}

fn rounded_clock(length: Duration) -> Text { clock(durations.to_nearest_second(length)) }
