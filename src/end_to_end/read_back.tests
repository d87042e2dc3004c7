// Reads the figures back from a printed report, which is past the end of the claims.
import json
import ../attempts { Outcome }
import ../known_waits { Known, KnownGroup, percentile }

// Reads a time such as 1:02:03.450, in milliseconds.
pub fn read_clock(cell: Str) -> Int {
  (whole, fraction) = cell.cut('.')
  var seconds = 0
  for part in whole.split(':') {
    seconds = seconds * 60 + (part.to_int() else panic("not a time"))
  }

  seconds * 1000 + ((fraction else "0").to_int() else panic("not a time"))
}

pub fn to_second(ms: Int) -> Int { (ms + 500) / 1000 * 1000 }

// The rows of one table of the text summary, with single spaces between their cells.
pub fn rows_under(title: Str, text: Str) -> List<Text> {
  section = text.split_text("\n\n").first_where(each => each.starts_with(title)) else return []
  section.lines()[2..].map(row => row.words().list().join(" "))
}

// The cells that follow the label.
pub fn cells_after(label: Str, row: Str) -> List<Text> {
  expect row.starts_with("{label} ")
  row[label.size..].words().map(cell => "{cell}")
}

pub fn json_group(node: json.Node) -> Text {
  "{node.at("region").text()} {node.at("party_size").int()}"
}

// Reads the phases of a time in the JSON, which have to add up to its total.
pub fn json_phases(time: json.Node) -> [Int; 3] {
  phases = [
    time.at("searching_ms").int(),
    time.at("confirming_ms").int(),
    time.at("startup_ms").int(),
  ]
  expect time.at("total_ms").int() == phases.sum()
  phases
}

pub fn expect_tally(tally: json.Node, group: KnownGroup) {
  members = group.waits
  expect tally.at("waits").int() == members.size
  for outcome in Outcome.all {
    chosen = members.filter(wait => wait.party.outcome == outcome)
    match outcome {
      :played | :gave_up => expect_figures(tally.at(outcome.name), chosen)
      :unfinished | :lost => { expect tally.at(outcome.name).int() == chosen.size }
    }
  }

  expect tally.at("causes")
      .items()
      .map(row => (row.at("cause").text(), row.at("restarts").int(), row.at("mean_cost_ms").int()))
    == known_waits.causes(group.abandoned)
}

fn expect_figures(figures: json.Node, members: [Known]) {
  if members.is_empty() {
    expect figures.json() == "null"
    return
  }

  lengths = members.map(wait => wait.length())
  expect figures.at("waits").int() == members.size
  expect figures.at("restarts").int() == members.sum(wait => wait.tickets.size - 1)
  expect figures.at("median_ms").int() == percentile(lengths, 50)
  expect figures.at("p90_ms").int() == percentile(lengths, 90)
  expect figures.at("longest_ms").int() == lengths.max()
  mean = json_phases(figures.at("mean"))
  expect mean.sum() == lengths.sum() / lengths.size
  for phase in 0..3 {
    expect (mean[phase] * members.size - members.sum(wait => wait.phase(phase))).abs()
      < members.size
  }
}
