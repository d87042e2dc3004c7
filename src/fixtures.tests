// Short ways to write events in tests, and to work out what follows from them. Times are in
// seconds.
import ./attempts { Limits }
import ./events { Canceled, Entered, Event, Progress, Queued }
import ./history { History }
import ./regions { Regions }
import ./scopes { Scope }
import ./summary { Summary }
import ./tickets { Cancel, Ticket }
import ./waits
import ./windows { PeriodLength, Window }

pub const limits = Limits { give_up_after: 2m, lost_after: 30m }

pub fn at(second: Int) -> Moment { Moment.from_seconds(second) }

// `players` is separated by spaces.
pub fn queued(second: Int, ticket: Str, players: Str, region: Str = "eu") -> Event {
  :queued(Queued { at: at(second), ticket, region, players: players.words().map(name => "{name}") })
}

pub fn matched(second: Int, ticket: Str) -> Event { :matched(Progress { at: at(second), ticket }) }

pub fn confirmed(second: Int, ticket: Str) -> Event {
  :confirmed(Progress { at: at(second), ticket })
}

pub fn canceled(second: Int, ticket: Str, reason: Str) -> Event {
  :canceled(Canceled { at: at(second), ticket, reason })
}

pub fn entered(second: Int, player: Str) -> Event { :entered(Entered { at: at(second), player }) }

pub fn history_of(log: [Event]) -> History {
  var builder = history.Builder()
  for event in log { builder.add(event) }
  builder.finish()
}

pub fn summary_of(
  lines: [Event],
  window: Window = Window {},
  period_length: PeriodLength? = none,
  regions: List<Text> = [],
) -> Summary {
  log = history_of(lines)
  scope = Scope { window, regions: Regions(regions) }
  summary.summarize(log, waits.rebuild(log, limits), invalid_lines: 0, scope, period_length)
}

// A ticket that was queued at time 0.
pub fn ticket(matched: Int? = none, confirmed: Int? = none, canceled: Int? = none) -> Ticket {
  Ticket {
    id: "t",
    region: "eu",
    players: ["ann"],
    queued_at: at(0),
    matched_at: matched.map(second => at(second)),
    confirmed_at: confirmed.map(second => at(second)),
    cancel: canceled.map(second => Cancel { at: at(second), reason: "server_failed" }),
  }
}
