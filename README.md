# whole-wait

A dashboard says that matchmaking takes thirty seconds, while players complain of ten minutes. Both
are right, because every party change, declined match or failed server issues a fresh ticket.
`whole-wait` reads a matchmaking log and follows each player from ticket to ticket, until they play
or give up.

## Running it
Build it with `stet release -o out/whole-wait`, and put out/ on your PATH.

```
$ whole-wait sample/evening.jsonl
Waits: 4 (3 played, 1 gave up, 0 unfinished, 0 lost)
Median search per ticket:  0:30
Median whole wait to play: 7:34

Waits that ended in a match
Region   Party  Waits  Restarts  Median    P90  Longest  Mean  Searching  Confirming  Startup
eu-west      2      2         6    7:34  10:00    10:00  8:47       2:37        0:38     5:32
us-east      1      1         0    0:45   0:45     0:45  0:45       0:25        0:05     0:15
(all)               3         6    7:34  10:00    10:00  6:06       1:53        0:27     3:46

Waits that ended in giving up
Region   Party  Waits  Restarts  Median   P90  Longest  Mean  Searching  Confirming  Startup
us-east      1      1         1    5:40  5:40     5:40  5:40       5:20        0:20     0:00
(all)               1         1    5:40  5:40     5:40  5:40       5:20        0:20     0:00

Causes of restarts
Region   Party  Cause           Restarts  Mean cost
eu-west      2  server_failed          4       3:09
eu-west      2  match_declined         1       0:52
eu-west      2  party_changed          1       1:38
us-east      1  match_declined         1       1:01
(all)           server_failed          4       3:09
(all)           match_declined         2       0:57
(all)           party_changed          1       1:38
```

Each player's wait counts separately, under their last ticket's region and party size. Searching,
Confirming and Startup divide the Mean. A restart's cost is the time from the ticket that was
abandoned to the one that replaced it. To see where one player's time went:

```
$ whole-wait sample/evening.jsonl --player ann
Player / ticket  Began                     Region   Party   Wait  Searching  Confirming  Startup  Ending
ann              2027-01-05T20:00:00.000Z                  10:00       3:42        0:48     5:30  played
  t1             2027-01-05T20:00:00.000Z  eu-west      1   0:52       0:32        0:20     0:00  restart: match_declined
  t3             2027-01-05T20:00:52.000Z  eu-west      1   1:38       1:38        0:00     0:00  restart: party_changed
  t6             2027-01-05T20:02:30.000Z  eu-west      2   3:41       0:31        0:10     3:00  restart: server_failed
  t7             2027-01-05T20:06:11.000Z  eu-west      2   2:37       0:29        0:08     2:00  restart: server_failed
  t8             2027-01-05T20:08:48.000Z  eu-west      2   1:12       0:32        0:10     0:30
```

| Option | Meaning |
|-|-|
| `--list` | List every wait and its tickets, in place of the summary. |
| `--player NAME` | List only this player's waits. It may be repeated. |
| `--json` | Write JSON, in milliseconds: [one document](test/evening.json) for the summary, or a line for each wait in a list. |
| `--give-up-after 2m` | How long after a cancel a new ticket or an entry still belongs to the same wait. |
| `--lost-after 30m` | How long a ticket that's never canceled still counts as waiting, after its last event. |
| `--skip-invalid` | Warn about each invalid line, and carry on without it. |

The exit code is 1 for an invalid line, which is named by its file and number, and 2 for a wrong
option or a file that can't be read.

## The log
Give it any number of files, or standard input. Each line is a JSON object, as in
[the sample](sample/evening.jsonl), with an RFC 3339 time in `at`, an `event`, and these fields. Ids
and names are strings, and other fields are ignored. Lines may be repeated and may come in any order,
so the logs of the matchmaker and the game servers need no merging.

| `event` | Fields | Meaning |
|-|-|-|
| `queued` | `ticket`, `region`, `players` | A party of one or more got a ticket. **Searching** begins. |
| `matched` | `ticket` | A match was found. **Confirming** begins. |
| `confirmed` | `ticket` | Everyone accepted. Server **startup** begins. |
| `canceled` | `ticket`, `reason` | The ticket was withdrawn. Time until the next one is searching, and `reason`, in your own words, is the cause of that restart. |
| `entered` | `player` | This player got into a match. |

A wait has one of four outcomes. The last two are counted, but kept out of the summary's wait times.

| Outcome | When | The wait ends at |
|-|-|-|
| played | The player entered a match. | the entry |
| gave up | Nothing followed a cancel within `--give-up-after`. | the cancel |
| lost | A ticket was never canceled, and nothing followed within `--lost-after`. | the ticket's last event |
| unfinished | The log ends too soon to tell. | the cancel, or else the log's last event |

A wait that began before the log did is only seen from its first `queued` line, so begin the log at a
quiet time. The log is held in memory: summing up a million tickets (350 MB) took 12 seconds and
0.8 GB, and listing them all as text took 2.2 GB.

## What's proved, and what's tested
These are proved, for any tickets and entries that have been read from a log:
- A wait counts as played only if it ends at the moment when that same player entered a match.
- A wait begins when a ticket that names that player was queued, so joining a party never gives
  someone the others' earlier time.
- The three phases of a wait are never negative, and add up exactly to the whole wait.
- One player's waits never overlap, and the waits hold as many tickets as players were given.
- A ticket's time ends in a restart if the next ticket comes within the limit after its cancel. It
  ends in giving up only if what comes next is past that limit, and then it stops at the cancel.
  Finding what comes next is only tested.
- An event that's refused for contradicting another changes nothing.

The rest is only tested: reading the log, which phase each moment falls in, the causes of restarts,
lost and unfinished waits, the summary's figures, and the text and JSON that are printed. The tests
compare waits with a second-by-second stopwatch on generated logs, and with the known waits of a
simulated day. That a ticket's times are in order is checked as the log is read.
