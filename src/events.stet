// The lines of a matchmaking log, each of which is one JSON object.
import json { Json }

// RFC 3339's years are 0000 to 9999, and its offsets add under a day at each end. The JSON reader
// also takes signed years, out to where a wait is too long to round correctly.
const earliest = Moment.from_seconds(-62_167_219_200) - 24h
const latest = Moment.from_seconds(253_402_300_800) + 24h

pub type LogTime = Moment where earliest <= it <= latest, "must be in the years 0000 to 9999"

pub type Name = Text where not it.is_blank(), "can't be blank"

pub type Party = List<Name>
  where not it.is_empty(), "can't be empty", Set.of(it).size == it.size, "can't name a player twice"

pub data Queued { at: LogTime, ticket: Name, region: Name, players: Party }
pub data Progress { at: LogTime, ticket: Name }
pub data Canceled { at: LogTime, ticket: Name, reason: Text? = none }
pub data Entered { at: LogTime, player: Name }

// The cause of a restart that no cancel gives a reason for.
pub const unexplained = "unexplained"

pub fn Canceled.cause(self) -> Str {
  if @reason is some(reason) and not reason.is_blank() { reason } else { unexplained }
}

pub type Event =
  | queued(Queued)       // A party got a ticket, and began searching.
  | matched(Progress)    // A match was found, and its players were asked to accept it.
  | confirmed(Progress)  // Everyone accepted, and a server began to start.
  | canceled(Canceled)   // The ticket was withdrawn.
  | entered(Entered)     // One player got into a match.

pub Event is Json { tag = :member("event") }

pub fn Event.at(self) -> Moment {
  match self {
    :queued(queued) => queued.at
    :matched(progress) | :confirmed(progress) => progress.at
    :canceled(canceled) => canceled.at
    :entered(entered) => entered.at
  }
}

// Whether `test` holds for the event's ticket or for any of its players.
fn Event.any_id(self, test: fn(Str) -> Bool) -> Bool {
  match self {
    :queued(queued) => test(queued.ticket) or queued.players.any(player => test(player))
    :matched(progress) | :confirmed(progress) => test(progress.ticket)
    :canceled(canceled) => test(canceled.ticket)
    :entered(entered) => test(entered.player)
  }
}

// Fields that aren't listed above are skipped, since a game's log holds much else.
pub fn parse(line: [u8]) -> Event {
  event = json.decode<Event>(line)

  // Any half of a surrogate pair is read as U+FFFD, which would make two ids the same.
  if event.any_id(id => id.contains("\u{fffd}")) and json.has_lone_surrogate(line) {
    fail json.Error { path: "", reason: "an id can't hold half of a surrogate pair" }
  }

  event
}
