# whole-wait

A game's dashboard says that matchmaking takes thirty seconds, while players complain of ten minutes.
Both are right, because every party change, declined match or failed server issues a fresh queue ticket.
`whole-wait` reads a matchmaking log and follows each player from ticket to ticket, until they play or
give up. It reports their whole waits by region and party size, where the time went, and what made them
*restart* on a new ticket.

## A first run
Build the program from the top of this project:

```
$ stet release -o out/whole-wait
```

Then give it the sample log:

```
$ out/whole-wait sample/evening.jsonl
Waits: 4 (3 played, 1 gave up, 0 unfinished, 0 lost)
Median search per ticket:  0:30
Median whole wait to play: 7:34

Waits that ended in a match
Region   Party  Waits  Restarts  Median    P90  Longest  Mean  Searching  Confirming  Startup
eu-west      2      2         6    7:34  10:00    10:00  8:47       2:37        0:38     5:32
us-east      1      1         0    0:45   0:45     0:45  0:45       0:25        0:05     0:15
(all)               3         6    7:34  10:00    10:00  6:06       1:53        0:27     3:46

Waits that ended in giving up
Region   Party  Waits  Restarts  Median   P90  Longest  Mean  Searching  Confirming  Startup
us-east      1      1         1    5:40  5:40     5:40  5:40       5:20        0:20     0:00
(all)               1         1    5:40  5:40     5:40  5:40       5:20        0:20     0:00

Causes of restarts
Region   Party  Cause           Restarts  Mean cost
eu-west      1  match_declined         1       0:52
eu-west      1  party_changed          1       1:38
eu-west      2  server_failed          4       3:09
us-east      1  match_declined         1       1:01
(all)           server_failed          4       3:09
(all)           match_declined         2       0:57
(all)           party_changed          1       1:38
```

The typical ticket found a match in 30 seconds, but the typical player took over seven minutes to play,
mostly because servers failed in eu-west.

Each player's wait counts separately, under their last ticket's region and party size, and so do the
Restarts beside it. P90 is the 90th percentile, and Searching, Confirming and Startup divide the Mean.
Among the causes, a restart counts under the region and party size of the ticket that was abandoned, and
its cost is the time from that ticket to the one that replaced it.

## Your own log
Each line of a log is a JSON object. These lines from the sample are Cy's wait of 45 seconds:

```
{"at":"2027-01-05T20:00:10Z","event":"queued","ticket":"t2","region":"us-east","players":["cy"]}
{"at":"2027-01-05T20:00:35Z","event":"matched","ticket":"t2"}
{"at":"2027-01-05T20:00:40Z","event":"confirmed","ticket":"t2"}
{"at":"2027-01-05T20:00:55Z","event":"entered","player":"cy"}
```

Every line has an RFC 3339 time in `at`, an `event`, and the fields below. Ids and names are strings, and
can't be blank. Other fields are ignored.

| `event` | Fields | Meaning |
|-|-|-|
| `queued` | `ticket`, `region`, `players` | A party of one or more got a ticket. **Searching** begins. |
| `matched` | `ticket` | A match was found. **Confirming** begins. |
| `confirmed` | `ticket` | Everyone accepted. Server **startup** begins. |
| `canceled` | `ticket`, `reason` | The ticket was withdrawn, and the time until the next one is searching. The `reason` is any string, and is the cause of that restart. One that's missing, null or blank is `unexplained`. |
| `entered` | `player` | This player got into a match. |

Give the program any number of files. It reads standard input if there are none, or for `-`. Lines may be
repeated and may come in any order, so the logs of the matchmaker and the game servers need no merging.

The log is held in memory. Summing up a million tickets (320 MB) took about 4 seconds and 0.8 GB, and
listing them all as text took about 6 seconds and 2.1 GB.

## How a wait ends
A wait has one of four outcomes. The last two are counted, but kept out of the summary's wait times.

| Outcome | When | The wait ends at |
|-|-|-|
| played | The player entered a match. | the entry |
| gave up | No new ticket or entry came within `--give-up-after` (2 minutes) of a cancel. | the cancel |
| lost | No cancel, new ticket or entry came within `--lost-after` (30 minutes) of the ticket's last event. | that event |
| unfinished | The log ends too soon to tell. | the cancel, or else the log's last event |

For each player, a ticket's *last event* is its latest `queued`, `matched` or `confirmed`, up to and
including the instant of their next ticket or entry. Only a ticket's earliest cancel counts. If that comes
more than `--lost-after` after the last event, it's *late*, and the ticket is taken as never canceled.

## Looking closer
To see where one player's time went, name them:

```
$ out/whole-wait sample/evening.jsonl --player ann
Player / ticket  Began                     Region   Party   Wait  Searching  Confirming  Startup  Ending
ann              2027-01-05T20:00:00.000Z                  10:00       3:42        0:48     5:30  played
  t1             2027-01-05T20:00:00.000Z  eu-west      1   0:52       0:32        0:20     0:00  restart: match_declined
  t3             2027-01-05T20:00:52.000Z  eu-west      1   1:38       1:38        0:00     0:00  restart: party_changed
  t6             2027-01-05T20:02:30.000Z  eu-west      2   3:41       0:31        0:10     3:00  restart: server_failed
  t7             2027-01-05T20:06:11.000Z  eu-west      2   2:37       0:29        0:08     2:00  restart: server_failed
  t8             2027-01-05T20:08:48.000Z  eu-west      2   1:12       0:32        0:10     0:30
```

One bad hour hardly shows in a day's summary. Don't cut the log to find it, since that cuts waits too.
Ask for a timeline, and look for a high give-up rate, a long median or many restarts:

```
$ out/whole-wait sample/evening.jsonl --every 5m
Waits: 4 (3 played, 1 gave up, 0 unfinished, 0 lost)
Median search per ticket:  0:30
Median whole wait to play: 7:34

Waits by period
Region   Period                    Waits  Played  Gave up  Unfinished  Lost  Give-up rate  Median    P90  Restarts  Main cause
eu-west  2027-01-05T20:00:00.000Z      2       2        0           0     0            0%    7:34  10:00         2  match_declined
eu-west  2027-01-05T20:05:00.000Z      0       0        0           0     0             -       -      -         4  server_failed
us-east  2027-01-05T20:00:00.000Z      2       1        1           0     0           50%    0:45   0:45         1  match_declined
(all)    2027-01-05T20:00:00.000Z      4       3        1           0     0           25%    7:34  10:00         3  match_declined
(all)    2027-01-05T20:05:00.000Z      0       0        0           0     0             -       -      -         4  server_failed
```

The give-up rate is out of those who played or gave up, and Median and P90 are of those who played. To
look inside a period, give its region and a window:

```
$ out/whole-wait sample/evening.jsonl --region eu-west --from 2027-01-05T20:05:00Z --until 2027-01-05T20:10:00Z
Waits: 0 (0 played, 0 gave up, 0 unfinished, 0 lost)
Median search per ticket:  0:28

Causes of restarts
Region   Party  Cause          Restarts  Mean cost
eu-west      2  server_failed         4       3:09
(all)           server_failed         4       3:09
```

This shows no waits, because those players began waiting earlier. A wait belongs to the time when it
began and to its last ticket's region. It's always counted whole, with any time that it spent after the
window or in another region. A restart belongs to the time when the new ticket was queued, and to the
abandoned ticket's region. So to see those players, use `--list` with the five minutes before.

## Options and exit codes
| Option | Meaning |
|-|-|
| `--list` | List every wait and its tickets, in place of the summary. |
| `--player NAME` | List only this player's waits. It may be repeated. |
| `--region NAME` | Report only on this region. It may be repeated, and goes with every other option. |
| `--from TIME`, `--until TIME` | Report only on this window, which includes `--from` and excludes `--until`. They're RFC 3339 times, and either may be given alone. |
| `--every LENGTH` | Sum up each period of this length, such as `15m` or `1h`. It has to be a positive whole number of seconds, and can't be used with `--list` or `--player`. |
| `--json` | Write JSON, in milliseconds. A [summary](test/evening.json) or a [timeline](test/two_periods.json) is one document, and a list has a line for each wait. |
| `--give-up-after 2m` | Set how long after a cancel a new ticket or an entry still belongs to the same wait. |
| `--lost-after 30m` | Set how long a silent ticket still counts as waiting. |
| `--skip-invalid` | Warn about each invalid line, and carry on without it. The summary says how many there were. |

| Exit code | Meaning |
|-|-|
| 1 | A line is invalid, and the message gives its file and number. With `--skip-invalid`, lines were skipped and none was valid. |
| 2 | An option is wrong, or a file can't be read. |
| 101 | The report couldn't be written in full. |
| 141 | The output was a pipe that closed, as with `head`. |

[NOTES.md](NOTES.md) has the finer rules, such as those for ties, rounding and invalid lines.

## What the log can't tell
- A player is on one ticket at a time. A duplicate or tied ticket that's dropped can look like giving
  up, or put the wait in the wrong region. Tickets are *tied* if they're queued at the same instant.
- Silence before a match has no limit while the player does nothing else, and silence within
  `--lost-after` is waiting.
- A very long search that's canceled looks like a cleanup of a dead ticket, and shows as lost. Set
  `--lost-after` above the longest real search.
- A cancel soon after a player left, within `--give-up-after`, is taken as their cause.
- Any entry during a wait ends it, even a reconnect.
- Ticket ids can't be used again. Of two lines that contradict each other, `--skip-invalid` keeps the
  one that was read first, and so may drop a ticket or mix two.
- A wait that began before the log did is only seen from its first `queued` line, so begin the log at a
  quiet time. End all its files at the same time, or a player whose entry is missing seems lost.

## What's proved
The proofs begin once a line has been read as an event, and end before anything is printed. They hold
for any events, and any `--give-up-after` and `--lost-after`.

**Events**
- Every accepted event is kept, except that a ticket keeps only its earliest cancel, in any order of the
  lines. The waits are built from all the entries and queued tickets, and the log ends at its latest event.
- A refused event changes nothing. A cancel is refused only if its ticket is known to be queued later.

**Waits**
- A wait counts as played only if it ends as that same player enters a match. Their first entry during a
  wait always ends it, and ends no other.
- A wait begins with a ticket that names the player, so joining a party never gives them the others'
  earlier time. Their waits never overlap, and hold each of their tickets exactly once.
- A wait's three phases are never negative, and add up exactly to the whole. Confirming and startup are
  just the time that the player spent in those phases of their tickets.
- A fresh ticket that comes within the limits doesn't reset the clock, and a wait ends when and how the
  table of outcomes says. None runs past its ticket's last event by more than both limits together.
- A restart's cause is the reason for the old ticket's cancel. It's `unexplained` if that cancel is
  missing, late, or more than `--give-up-after` after the restart.
- Neither a late cancel, nor a match after a player moved on, changes their time on that ticket.

**Reports**
- A list has just the waits in the window and regions, of any players named, unchanged and in order.
- A summary or a timeline counts each wait and restart in the window and regions, and no other, once in
  its own row and once in "(all)", under its own outcome or cause.
- A row's median, P90, longest and mean are those of just its own waits. The mean's phases are never
  negative and add up to it, even when they're rounded to seconds.
- Periods have the length that you asked for, and are counted from `--from`, or else from 1970, unless
  one would start before the year -16298.
- The counts for separate regions, or for windows laid end to end, add up to those for the whole. Naming
  every region in the log chooses the same waits and restarts as naming none.

## What's only tested
- Tests check how lines and options are read, which events other than cancels are refused, and that each
  stage passes its results to the next.
- They check which of two tied tickets a player stays on, and that a whole log gives the same waits
  without the cancels and matches that don't count.
- They check a restart's mean cost, the median search per ticket, a period's give-up rate and main cause,
  and the "Left out" counts.
- They check all the text and JSON that's printed, and the order of its rows, including that naming
  every region prints the same report as naming none.

The tests compare the waits in generated logs with a second-by-second stopwatch. They also read printed
reports back, and compare them with waits whose times are known.

As a log is read, the program checks that a ticket's times are in order, that a party names nobody twice
and that each time is in the years 0000 to 9999. It isn't proved that the program never crashes.

## Working on it
Run `stet prove --thorough` and then `stet test --thorough --scripts` to check a change.

In src/, `events` reads each line, `history` gathers the events into tickets, and `waits` follows each
player through them. `scopes` chooses what a report covers, `summary` sums that up, and `text_report` or
`json_report` writes it. A module's tests are beside it, and its longer proofs are in src/proofs/. The
tests of the whole command are in src/end_to_end/, by subject, and the scripts in test/ run the built
program.
