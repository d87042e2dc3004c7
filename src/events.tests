fn complaint(line: Str) -> Text {
  _ = parse(line) catch e { return "{e}" }
  "accepted"
}

fn queued_with(players: Str) -> Text {
  `{"at":"1970-01-01T00:00:05Z","event":"queued","ticket":"t","region":"eu","players":`
    + players
    + "}"
}

test "each kind of event is read" {
  at = Moment.from_seconds(5)
  start = `{"at":"1970-01-01T00:00:05Z",`
  expect parse(queued_with(`["ann","bob"]`))
    == :queued(Queued { at, ticket: "t", region: "eu", players: ["ann", "bob"] })
  expect parse(start + `"event":"matched","ticket":"t"}`) == :matched(Progress { at, ticket: "t" })
  expect parse(start + `"event":"confirmed","ticket":"t"}`)
    == :confirmed(Progress { at, ticket: "t" })
  expect parse(start + `"event":"canceled","ticket":"t","reason":"server_failed"}`)
    == :canceled(Canceled { at, ticket: "t", reason: "server_failed" })
  expect parse(start + `"event":"entered","player":"ann"}`)
    == :entered(Entered { at, player: "ann" })
}

test "a time may have an offset, and other fields are skipped" {
  expect parse(`{"event":"entered","map":"dunes","player":"ann","at":"1970-01-01T01:00:05+01:00"}`)
    == :entered(Entered { at: Moment.from_seconds(5), player: "ann" })
}

test "a party has at least one player, and nobody twice" {
  expect complaint(queued_with(`[]`)) == `"players": can't be empty`
  expect complaint(queued_with(`["ann","ann"]`)) == `"players": can't name a player twice`
  expect complaint(queued_with(`[" "]`)) == `"players[0]": can't be blank`
}

test "a region or an id can't be blank" {
  start = `{"at":"1970-01-01T00:00:05Z",`
  expect complaint(queued_with(`["ann"]`).replace(`"eu"`, `""`)) == `"region": can't be blank`
  expect complaint(start + `"event":"canceled","ticket":" "}`) == `"ticket": can't be blank`
  expect complaint(start + `"event":"entered","player":""}`) == `"player": can't be blank`
}

test "a reason that isn't a string or null is refused" {
  start = `{"at":"1970-01-01T00:00:05Z","event":"canceled","ticket":"t","reason":`
  reason = each("7", "0", "true", "false", "[]", `["left"]`, `{}`)
  expect parse(start + reason + "}") fails json.Error { path: "reason", .. }
}

test "a line that isn't an event says what's wrong with it" {
  expect complaint(`{"event":"entered","player":"ann"}`) == `"at": is needed`
  expect parse(`{"event":"entered","player":"ann","at":"noon"}`) fails json.Error { path: "at", .. }
  expect parse(`{"event":"won"}`) fails json.Error { path: "event", .. }
  expect parse(`{"event":"ent`) fails json.Error { .. }
}

test "a time beyond RFC 3339's years is refused" {
  at = each(
    "-016298-09-08T13:14:56.576512Z",
    "-000001-12-30T23:59:59.999Z",
    "+010000-01-02T00:00:00.001Z",
    "+020237-04-25T10:45:03.423Z",
  )

  expect complaint(`{"event":"entered","player":"ann","at":"` + at + `"}`)
    == `"at": must be in the years 0000 to 9999`
}

test "an id that was cut inside an emoji is refused, since it would be read as another's" {
  expect complaint(queued_with(`["bob","ann\ud83d"]`))
    == "an id can't hold half of a surrogate pair"
}

// The pieces of a name, as JSON escapes. `high` and then `low` make one emoji.
table Unit    | escape: Str {
  letter      | `\u0061`
  replacement | `\ufffd`
  high        | `\ud83d`
  low         | `\ude00`
}

type Units = List<Unit> where 1 <= it.size <= 4

test "every id is read just as it's written, or else refused" (units: Units) {
  written = units.map(unit => unit.escape).join("")
  meant = written
    .replace(`\ud83d\ude00`, "\u{1f600}")
    .replace(`\u0061`, "a")
    .replace(`\ufffd`, "\u{fffd}")
  fields = each(
    `"event":"queued","ticket":"#","region":"eu","players":["x"]`,
    `"event":"queued","ticket":"t","region":"eu","players":["x","#"]`,
    `"event":"matched","ticket":"#"`,
    `"event":"confirmed","ticket":"#"`,
    `"event":"canceled","ticket":"#","reason":"left"`,
    `"event":"entered","player":"#"`,
  )

  line = `{"at":"1970-01-01T00:00:05Z",` + fields + "}"
  if meant.contains(`\u`) {
    expect complaint(line.replace("#", written)) != "accepted"
  } else {
    expect parse(line.replace("#", written)) == parse(line.replace("#", meant))
  }
}

test "half a character does no harm outside an id" {
  start = `{"at":"1970-01-01T00:00:05Z","event":"canceled","ticket":"t",`
  expect complaint(start + `"reason":"\ud83d","chat":"\ude00"}`) == "accepted"
}
