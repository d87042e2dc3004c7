// Short ways to write the lines of a log. `at` is a time of day on 2027-01-05, in UTC, or else a
// whole RFC 3339 time.
import json

pub fn next_day(time_of_day: Str) -> Text { "2027-01-06T{time_of_day}Z" }

// `players` is separated by spaces.
pub fn queued(at: Str, ticket: Str, players: Str, region: Str = "eu-west") -> Text {
  names = players.words().map(name => json.quote(name)).join(",")
  line(at, "queued", [field("ticket", ticket), field("region", region), "\"players\":[{names}]"])
}

pub fn matched(at: Str, ticket: Str) -> Text { line(at, "matched", [field("ticket", ticket)]) }
pub fn confirmed(at: Str, ticket: Str) -> Text { line(at, "confirmed", [field("ticket", ticket)]) }

pub fn canceled(at: Str, ticket: Str, reason: Str) -> Text {
  canceled_with(at, ticket, reason_json: json.quote(reason))
}

// A cancel whose reason is any JSON value, or is missing.
pub fn canceled_with(at: Str, ticket: Str, reason_json: Text?) -> Text {
  var fields: List<Text> = [field("ticket", ticket)]
  if reason_json is some(value) { fields.push("\"reason\":{value}") }
  line(at, "canceled", fields)
}

pub fn entered(at: Str, player: Str) -> Text { line(at, "entered", [field("player", player)]) }

fn line(at: Str, event: Str, fields: [Text]) -> Text {
  time = if at.contains("T") { "{at}" } else { "2027-01-05T{at}Z" }
  "\{{field("at", time)},{field("event", event)},{fields.join(",")}}"
}

fn field(name: Str, value: Str) -> Text { "{json.quote(name)}:{json.quote(value)}" }
