// The lines of a matchmaking log, each of which is one JSON object.
import json { Json }

pub type Name = Text where not it.is_blank(), "can't be blank"

pub type Party = List<Name>
  where not it.is_empty(), "can't be empty", Set.of(it).size == it.size, "can't name a player twice"

pub data Queued { at: Moment, ticket: Name, region: Name, players: Party }
pub data Progress { at: Moment, ticket: Name }
pub data Canceled { at: Moment, ticket: Name, reason: Name }
pub data Entered { at: Moment, player: Name }

pub type Event =
  | queued(Queued)       // A party got a ticket, and began searching.
  | matched(Progress)    // A match was found, and its players were asked to accept it.
  | confirmed(Progress)  // Everyone accepted, and a server began to start.
  | canceled(Canceled)   // The ticket was withdrawn.
  | entered(Entered)     // One player got into a match.

pub Event is Json { tag = :member("event") }

pub fn Event.at(self) -> Moment {
  match self {
    :queued(queued) => queued.at
    :matched(progress) | :confirmed(progress) => progress.at
    :canceled(canceled) => canceled.at
    :entered(entered) => entered.at
  }
}

// Fields that aren't listed above are skipped, since a game's log holds much else.
pub fn parse(line: [u8]) -> Event { json.decode<Event>(line) }
