// Writes a log for waits that are chosen first, so that a test knows what the report should say.
import ./attempts { Outcome }

pub type Region = eu | us
pub type Cause = declined | crashed | unexplained
pub type Ms = Int where 0 <= it <= 90_000

// One ticket. `cause` is why it's replaced, if it is.
pub data Leg { searching: Ms, confirming: Ms, startup: Ms, cause: Cause }
pub type Legs = List<Leg> where 1 <= it.size <= 3

pub data Party { region: Region, is_pair: Bool, legs: Legs, outcome: Outcome }
pub type Parties = List<Party> where it.size <= 12

// One player's wait. A ticket's phases are listed as searching, confirming and startup.
pub data Known { player: Text, party: Party, tickets: List<[Int; 3]> }

pub fn Party.size(self) -> Int {
  if @is_pair { 2 } else { 1 }
}

pub fn Known.phase(self, index: Int) -> Int { @tickets.sum(phases => phases[index]) }
pub fn Known.length(self) -> Int { @tickets.sum(phases => phases.sum()) }

const log_end = 36_000_000

fn line(ms: Int, event: Str, fields: Str) -> Text {
  "\{\"at\":\"{Moment.from_ms(ms)}\",\"event\":\"{event}\",{fields}}\n"
}

// The log has one entry that ends no wait, and that's its last event.
pub fn play_out(parties: [Party]) -> (Text, List<Known>) {
  var log = line(log_end, "entered", `"player":"stray"`), known = List<Known>()
  for number, party in parties {
    // Searching takes a moment more, so that a player's tickets are never queued together.
    var tickets = party.legs.map(leg => [leg.searching + 1, leg.confirming, leg.startup])
    if party.outcome is :lost { tickets[tickets.size - 1][2] = 0 }
    players = List.filled_by(party.size(), seat => "p{number}-{seat}")
    for player in players { known.push(Known { player, party, tickets }) }

    end = if party.outcome is :unfinished { log_end } else { log_end / 2 }
    var now = end - tickets.sum(phases => phases.sum())
    for index, phases in tickets {
      ticket = "\"ticket\":\"t{number}-{index}\""
      names = players.map(player => "\"{player}\"").join(",")
      log.add(line(now, "queued", "{ticket},\"region\":\"{party.region}\",\"players\":[{names}]"))
      log.add(line(now + phases[0], "matched", ticket))
      log.add(line(now + phases[0] + phases[1], "confirmed", ticket))
      now += phases.sum()

      cause = party.legs[index].cause
      is_last = index == tickets.size - 1
      if if is_last { party.outcome is :gave_up } else { cause is not :unexplained } {
        log.add(line(now, "canceled", "{ticket},\"reason\":\"{cause}\""))
      }
    }

    if party.outcome is :played {
      for player in players { log.add(line(end, "entered", "\"player\":\"{player}\"")) }
    }
  }

  (log, known)
}

// How long each ticket took to find a match. A pair's ticket counts once.
pub fn searches(known: [Known]) -> List<Int> {
  known
    .filter(wait => wait.player.ends_with("-0"))
    .flat_map(wait => wait.tickets.map(phases => phases[0]))
}

// The time lost to each restart that had this cause.
fn costs(known: [Known], cause: Cause) -> List<Int> {
  var found = List<Int>()
  for wait in known {
    for index in 0..wait.tickets.size - 1 {
      if wait.party.legs[index].cause == cause { found.push(wait.tickets[index].sum()) }
    }
  }

  found
}

// Each cause that occurs, commonest first, with its restarts and their mean cost.
pub fn causes(known: [Known]) -> List<(Text, Int, Int)> {
  var found = List<(Text, Int, Int)>()
  for cause in Cause.all {
    lost = costs(known, cause)
    if not lost.is_empty() { found.push((cause.name, lost.size, lost.sum() / lost.size)) }
  }

  found.sorted_by(((name, restarts, _)) => (-restarts, name[..]))
}

// The waits of each group that has any, in the report's order, with the labels of its rows.
pub fn groups(known: [Known]) -> List<(Text, List<Known>)> {
  var found = List<(Text, List<Known>)>()
  for region in Region.all {
    for size in 1..=2 {
      members = known.filter(wait => wait.party.region == region and wait.party.size() == size)
      if not members.is_empty() { found.push(("{region} {size}", members)) }
    }
  }

  found
}

// The shortest of the lengths that `percent` of them don't exceed.
pub fn percentile(lengths: [Int], percent: Int) -> Int {
  enough =
    lengths.filter(each => 100 * lengths.count(other => other <= each) >= percent * lengths.size)
  enough.min() else panic("there's at least one length")
}

// Reads a time such as 1:02:03.450, in milliseconds.
pub fn read_clock(cell: Str) -> Int {
  (whole, fraction) = cell.cut('.')
  var seconds = 0
  for part in whole.split(':') {
    seconds = seconds * 60 + (part.to_int() else panic("not a time"))
  }

  seconds * 1000 + ((fraction else "0").to_int() else panic("not a time"))
}
