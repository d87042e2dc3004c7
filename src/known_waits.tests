// Writes a log for waits that are chosen first, so that a test knows what the report should say.
import ./attempts { Outcome }

pub type Region = eu | us
pub type Cause = declined | crashed | unexplained
pub type Ms = Int where 0 <= it <= 90_000

// One ticket. `cause` is why it's replaced, if it is.
pub data Leg { region: Region, searching: Ms, confirming: Ms, startup: Ms, cause: Cause }
pub type Legs = List<Leg> where 1 <= it.size <= 3

pub type LegIndex = Int where 0 <= it <= 2

// A friend joins on the leg `pair_from`, if the party has that many, and stays to the end.
pub data Party { legs: Legs, pair_from: LegIndex?, outcome: Outcome }
pub type Parties = List<Party> where it.size <= 12

// `group` is a region and a party size, as a row is labeled. The phases are listed as searching,
// confirming and startup. `start` is in milliseconds since 1970.
pub data KnownTicket { group: Text, start: Int = 0, phases: [Int; 3], cause: Cause }

// One player's wait.
pub data Known { player: Text, party: Party, tickets: List<KnownTicket> }

fn Party.size_on(self, leg: Int) -> Int {
  if @pair_from is some(first) and first <= leg { 2 } else { 1 }
}

fn KnownTicket.end(self) -> Int { @start + @phases.sum() }

pub fn Known.phase(self, index: Int) -> Int { @tickets.sum(ticket => ticket.phases[index]) }
pub fn Known.length(self) -> Int { @tickets.sum(ticket => ticket.phases.sum()) }
pub fn Known.abandoned(self) -> [KnownTicket] { @tickets[..@tickets.size - 1] }

const log_end = 36_000_000

fn line(ms: Int, event: Str, fields: Str) -> Text {
  "\{\"at\":\"{Moment.from_ms(ms)}\",\"event\":\"{event}\",{fields}}\n"
}

// The log has one entry that ends no wait, and that's its last event.
pub fn play_out(parties: [Party]) -> (Text, List<Known>) {
  var log = line(log_end, "entered", `"player":"stray"`), known = List<Known>()
  for number, party in parties {
    // Searching takes a moment more, so that a player's tickets are never queued together.
    var tickets = List<KnownTicket>()
    for index, leg in party.legs {
      tickets.push(KnownTicket {
        group: "{leg.region} {party.size_on(index)}",
        phases: [leg.searching + 1, leg.confirming, leg.startup],
        cause: leg.cause,
      })
    }

    if party.outcome is :lost { tickets[tickets.size - 1].phases[2] = 0 }
    end = if party.outcome is :unfinished { log_end } else { log_end / 2 }
    for index in 0..tickets.size {
      tickets[index].start = end - tickets[index..].sum(ticket => ticket.phases.sum())
    }

    players = List.filled_by(party.size_on(tickets.size - 1), seat => "p{number}-{seat}")
    known.push(Known { player: players[0], party, tickets })
    if party.pair_from is some(first) and first < tickets.size {
      known.push(Known { player: players[1], party, tickets: tickets[first..] })
    }

    var now = tickets[0].start
    for index, leg in party.legs {
      phases = tickets[index].phases
      ticket = "\"ticket\":\"t{number}-{index}\""
      names = players[..party.size_on(index)].map(player => "\"{player}\"").join(",")
      log.add(line(now, "queued", "{ticket},\"region\":\"{leg.region}\",\"players\":[{names}]"))
      log.add(line(now + phases[0], "matched", ticket))
      log.add(line(now + phases[0] + phases[1], "confirmed", ticket))
      now += phases.sum()

      is_last = index == tickets.size - 1
      if if is_last { party.outcome is :gave_up } else { leg.cause is not :unexplained } {
        log.add(line(now, "canceled", "{ticket},\"reason\":\"{leg.cause}\""))
      }
    }

    if party.outcome is :played {
      for player in players { log.add(line(end, "entered", "\"player\":\"{player}\"")) }
    }
  }

  (log, known)
}

// A window, in milliseconds since 1970.
pub data Span { from: Int? = none, until: Int? = none }

fn Span.has(self, ms: Int) -> Bool { (@from else ms) <= ms and ms < (@until else ms + 1) }

// A generated wait lasts up to about 800 seconds.
pub type PeriodSeconds = Int where 1 <= it <= 1000

// Picks the time when some ticket was queued, or the millisecond on either side of it.
pub data Edge { ticket: u8, nudge: Nudge }
pub type Nudge = Int where -1 <= it <= 1

pub fn Edge.time(self, known: [Known]) -> Int {
  starts = known.flat_map(wait => wait.tickets.map(ticket => ticket.start))
  @nudge + if starts.is_empty() { 0 } else { starts[Int(@ticket) % starts.size] }
}

// The window between two edges, which is never empty.
pub fn span_of(edges: [Edge?; 2], known: [Known]) -> Span {
  times = edges.map(edge => edge?.time(known))
  if times[0] is some(a) and times[1] is some(b) {
    Span { from: min(a, b), until: max(a, b) + Int(a == b) }
  } else {
    Span { from: times[0], until: times[1] }
  }
}

// How long each ticket that was queued in the span, and in the region if there is one, took to find
// a match. A pair's counts once.
pub fn searches(known: [Known], span: Span = Span {}, region: Region? = none) -> List<Int> {
  known
    .filter(wait => wait.player.ends_with("-0"))
    .flat_map(wait => wait.tickets.filter(ticket => span.has(ticket.start)))
    .filter(ticket => ticket.group.starts_with(region?.name else ""))
    .map(ticket => ticket.phases[0])
}

// Each cause that occurs, commonest first, with its restarts and their mean cost.
pub fn causes(abandoned: [KnownTicket]) -> List<(Text, Int, Int)> {
  var found = List<(Text, Int, Int)>()
  for cause in Cause.all {
    lost = abandoned.filter(ticket => ticket.cause == cause).map(ticket => ticket.phases.sum())
    if not lost.is_empty() { found.push((cause.name, lost.size, lost.sum() / lost.size)) }
  }

  found.sorted_by(((name, restarts, _)) => (-restarts, name[..]))
}

// The waits that ended in a group, and the tickets that were abandoned there.
pub data KnownGroup { label: Text, waits: List<Known>, abandoned: List<KnownTicket> }

pub fn overall(known: [Known]) -> KnownGroup {
  KnownGroup { label: "(all)", waits: known, abandoned: known.flat_map(wait => wait.abandoned()) }
}

fn KnownGroup.is_empty(self) -> Bool { @waits.is_empty() and @abandoned.is_empty() }

// The waits that began in the span, and the tickets that were replaced in it.
pub fn KnownGroup.inside(self, span: Span) -> KnownGroup {
  KnownGroup {
    label: @label,
    waits: @waits.filter(wait => span.has(wait.tickets[0].start)),
    abandoned: @abandoned.filter(ticket => span.has(ticket.end())),
  }
}

// The part that's in one region, or in one region and party size.
fn KnownGroup.under(self, label: Str) -> KnownGroup {
  KnownGroup {
    label,
    waits: @waits.filter(wait => wait.tickets[wait.tickets.size - 1].group.starts_with(label)),
    abandoned: @abandoned.filter(ticket => ticket.group.starts_with(label)),
  }
}

// What a report on one region covers, which it still calls "(all)".
pub fn KnownGroup.in_region(self, region: Region) -> KnownGroup {
  KnownGroup { ..@under(region.name), label: @label }
}

// Each group that has any waits or restarts, in the report's order.
pub fn KnownGroup.groups(self) -> List<KnownGroup> {
  ["eu 1", "eu 2", "us 1", "us 2"].map(label => @under(label)).filter(group => not group.is_empty())
}

pub fn groups(known: [Known]) -> List<KnownGroup> { overall(known).groups() }

// The rows of a timeline, in order, each labeled with its region and its start.
pub fn KnownGroup.periods(self, origin: Int, length: Int) -> List<KnownGroup> {
  times = @waits.map(wait => wait.tickets[0].start) + @abandoned.map(ticket => ticket.end())
  starts = Set.of(times.map(ms => ms - (ms - origin).floor_mod(length))).keys().sorted()
  var rows = List<KnownGroup>()
  for region in [@under("eu"), @under("us"), self] {
    for start in starts {
      row = region.inside(Span { from: start, until: start + length })
      if not row.is_empty() {
        rows.push(KnownGroup { ..row, label: "{region.label} {Moment.from_ms(start)}" })
      }
    }
  }

  rows
}

// The shortest of the lengths that `percent` of them don't exceed.
pub fn percentile(lengths: [Int], percent: Int) -> Int {
  enough =
    lengths.filter(each => 100 * lengths.count(other => other <= each) >= percent * lengths.size)
  enough.min() else panic("there's at least one length")
}
