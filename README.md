# whole-wait

A dashboard says that matchmaking takes thirty seconds, while players complain of ten minutes. Both
are right, because every party change, declined match or failed server issues a fresh ticket.
`whole-wait` reads a matchmaking log and follows each player from ticket to ticket, until they play
or give up.

## Running it
Build it with `stet release -o out/whole-wait`, and put out/ on your PATH.

```
$ whole-wait sample/evening.jsonl
Waits: 4 (3 played, 1 gave up, 0 unfinished, 0 lost)
Median search per ticket:  0:30
Median whole wait to play: 7:34

Waits that ended in a match
Region   Party  Waits  Restarts  Median    P90  Longest  Mean  Searching  Confirming  Startup
eu-west      2      2         6    7:34  10:00    10:00  8:47       2:37        0:38     5:32
us-east      1      1         0    0:45   0:45     0:45  0:45       0:25        0:05     0:15
(all)               3         6    7:34  10:00    10:00  6:06       1:53        0:27     3:46

Waits that ended in giving up
Region   Party  Waits  Restarts  Median   P90  Longest  Mean  Searching  Confirming  Startup
us-east      1      1         1    5:40  5:40     5:40  5:40       5:20        0:20     0:00
(all)               1         1    5:40  5:40     5:40  5:40       5:20        0:20     0:00

Causes of restarts
Region   Party  Cause           Restarts  Mean cost
eu-west      1  match_declined         1       0:52
eu-west      1  party_changed          1       1:38
eu-west      2  server_failed          4       3:09
us-east      1  match_declined         1       1:01
(all)           server_failed          4       3:09
(all)           match_declined         2       0:57
(all)           party_changed          1       1:38
```

Each player's wait counts separately, under their last ticket's region and party size, and so do the
Restarts beside it. Searching, Confirming and Startup divide the Mean. Among the causes, a restart
counts under the region and party size of the ticket that was abandoned, and its cost is the time from
that ticket to the one that replaced it. To see where one player's time went:

```
$ whole-wait sample/evening.jsonl --player ann
Player / ticket  Began                     Region   Party   Wait  Searching  Confirming  Startup  Ending
ann              2027-01-05T20:00:00.000Z                  10:00       3:42        0:48     5:30  played
  t1             2027-01-05T20:00:00.000Z  eu-west      1   0:52       0:32        0:20     0:00  restart: match_declined
  t3             2027-01-05T20:00:52.000Z  eu-west      1   1:38       1:38        0:00     0:00  restart: party_changed
  t6             2027-01-05T20:02:30.000Z  eu-west      2   3:41       0:31        0:10     3:00  restart: server_failed
  t7             2027-01-05T20:06:11.000Z  eu-west      2   2:37       0:29        0:08     2:00  restart: server_failed
  t8             2027-01-05T20:08:48.000Z  eu-west      2   1:12       0:32        0:10     0:30
```

| Option | Meaning |
|-|-|
| `--list` | List every wait and its tickets, in place of the summary. |
| `--player NAME` | List only this player's waits. It may be repeated. |
| `--region NAME` | Report only on this region. It may be repeated, and goes with every other option. Names are compared exactly, and one that the log doesn't have chooses nothing. |
| `--from TIME`, `--until TIME` | Report only on this window, which includes `--from` and excludes `--until`. They're RFC 3339 times, as in the log, and either may be given alone. |
| `--every LENGTH` | Sum up each period of this length, such as `15m` or `1h`. It has to be a positive whole number of seconds, and can't be used with `--list` or `--player`. |
| `--json` | Write JSON, in milliseconds: [one document](test/evening.json) for the summary, or a line for each wait in a list. |
| `--give-up-after 2m` | How long after a cancel a new ticket or an entry still belongs to the same wait. |
| `--lost-after 30m` | How long a silent ticket still counts as waiting. A cancel that comes later is ignored. Set it above the longest real search. |
| `--skip-invalid` | Warn about each invalid line, and carry on without it. The text summary ends with how many there were, if any, and the JSON summary always ends with `invalid_lines`. |

The exit code is 1 for an invalid line that isn't skipped, which is named by its file and number. It's
also 1, with "no valid lines" and no report, if lines were skipped and no file had a valid one. Blank
lines count as neither, so an empty log succeeds. The code is 2 for a wrong option or a file that can't
be read. It's 101 if the report couldn't be written in full, or 141 if that's because a pipe was closed,
as by `| head`.

## Finding a bad period
One bad hour hardly shows in a day's summary. Don't cut the log to find it, since that cuts waits too.
Ask for a timeline, and look for a high give-up rate, a long median or many restarts:

```
$ whole-wait sample/evening.jsonl --every 5m
Waits: 4 (3 played, 1 gave up, 0 unfinished, 0 lost)
Median search per ticket:  0:30
Median whole wait to play: 7:34

Waits by period
Region   Period                    Waits  Played  Gave up  Unfinished  Lost  Give-up rate  Median    P90  Restarts  Main cause
eu-west  2027-01-05T20:00:00.000Z      2       2        0           0     0            0%    7:34  10:00         2  match_declined
eu-west  2027-01-05T20:05:00.000Z      0       0        0           0     0             -       -      -         4  server_failed
us-east  2027-01-05T20:00:00.000Z      2       1        1           0     0           50%    0:45   0:45         1  match_declined
(all)    2027-01-05T20:00:00.000Z      4       3        1           0     0           25%    7:34  10:00         3  match_declined
(all)    2027-01-05T20:05:00.000Z      0       0        0           0     0             -       -      -         4  server_failed
```

Then look inside that period with its region and a window:

```
$ whole-wait sample/evening.jsonl --region eu-west --from 2027-01-05T20:05:00Z --until 2027-01-05T20:10:00Z
Waits: 0 (0 played, 0 gave up, 0 unfinished, 0 lost)
Median search per ticket:  0:28

Causes of restarts
Region   Party  Cause          Restarts  Mean cost
eu-west      2  server_failed         4       3:09
(all)           server_failed         4       3:09
```

The players whom those servers failed had begun waiting earlier. To see them ticket by ticket, list
the period before, with
`--list --region eu-west --from 2027-01-05T20:00:00Z --until 2027-01-05T20:05:00Z`. Leave out
`--region` to see those who went on to another region as well.

The whole log is still read and checked, and the "Left out" counts still cover all of it.
- A wait is in the window or period where it began. It's shown and counted whole, even if it ends
  later, and the Restarts beside a group's waits are all of their own restarts.
- Among the causes and in the timeline, a restart is where the ticket that replaced the old one was
  queued, whenever its wait began. It keeps its whole cost, and the abandoned ticket's region.
- A wait is in its last ticket's region. If the player moved there from another, it's still shown and
  counted whole, with the other region's tickets. The region that they left has the restart among its
  causes, but doesn't count or list the wait.
- The median search per ticket covers the tickets that were queued in the window and the regions.
- The headline, the "(all)" rows and the JSON's `overall` cover only the regions named.

Periods are counted from `--from`, or else forward and back from 1970-01-01T00:00:00Z, and hold only
what's in the window. There's a row for each region and period that has a wait or a restart, with all
party sizes together. The give-up rate is out of those who played or gave up, to the nearest percent.
Median and P90 are of the waits that ended in a match. The main cause is the commonest, or of several,
the first by name. With `--every`, the JSON summary has `periods` after `groups`, with each row's
`region` (null for "(all)"), its `start`, and a `tally` like a group's.

## The log
Give it any number of files, or standard input. Each line is a JSON object, as in
[the sample](sample/evening.jsonl), with an RFC 3339 time in `at`, an `event`, and these fields. Ids
and names are strings, and can't be blank. Other fields are ignored. Lines may be repeated and may come
in any order, so the logs of the matchmaker and the game servers need no merging.

| `event` | Fields | Meaning |
|-|-|-|
| `queued` | `ticket`, `region`, `players` | A party of one or more, named in any order, got a ticket. **Searching** begins. |
| `matched` | `ticket` | A match was found. **Confirming** begins. |
| `confirmed` | `ticket` | Everyone accepted. Server **startup** begins. |
| `canceled` | `ticket`, `reason` | The ticket was withdrawn. Time until the next one is searching, and `reason`, in your own words, is the cause of that restart. One that's missing, null or blank is read as `unexplained`, and any other has to be a string. |
| `entered` | `player` | This player got into a match. |

A wait has one of four outcomes. The last two are counted, but kept out of the summary's wait times.

| Outcome | When | The wait ends at |
|-|-|-|
| played | The player entered a match. | the entry |
| gave up | Nothing followed a cancel within `--give-up-after`. | the cancel |
| lost | No cancel, new ticket or entry came within `--lost-after` of the ticket's last event. | that event |
| unfinished | The log ends too soon to tell. | the cancel, or else the log's last event |

For each player, a ticket's *last event* is its latest `queued`, `matched` or `confirmed`, up to and
including the instant of their next ticket or entry. A match that's found or confirmed after that counts
only for those who stayed on the ticket.

A ticket may be canceled any number of times, and only its earliest cancel counts. Of several at that
instant, it's the one whose reason is first by name. If that cancel comes more than `--lost-after` after
the ticket's last event, it's *late*, and counts as if the ticket was never canceled. A cancel that
doesn't count is still a valid line, and can be the log's last event.

The log is held in memory: summing up a million tickets (350 MB) took 12 seconds and 0.8 GB, and
listing them all as text took 2.2 GB.

## What the log can't tell
- A player is on one ticket at a time. A duplicate or tied ticket that's dropped can look like giving
  up, or put the wait in the wrong region. Tickets are *tied* if they're queued at the same instant.
- Silence before a match has no limit while the player does nothing else, and silence within
  `--lost-after` is waiting.
- A very long search that's canceled looks like a cleanup of a dead ticket, and shows as lost. Set
  `--lost-after` above the longest real search.
- A cancel soon after a player left, within `--give-up-after`, is taken as their cause.
- Any entry during a wait ends it, even a reconnect.
- Ticket ids can't be used again. Of two lines that contradict each other, `--skip-invalid` keeps the
  one that was read first, and so may drop a ticket or mix two.
- A wait that began before the log did is only seen from its first `queued` line, so begin the log at a
  quiet time. End all its files at the same time, or a player whose entry is missing seems lost.

## What's proved, and what's tested
The proofs begin once a line has been read as an event, and end before anything is printed. They
hold for any events, and any `--give-up-after` and `--lost-after`.

**Each player's waits**
- A wait counts as played only if it ends at the moment when that same player entered a match. Their
  first entry during a wait always ends it as played, and no entry ends two waits.
- A wait begins when a ticket that names that player was queued, so joining a party never gives
  someone the others' earlier time.
- The three phases of a wait are never negative, and add up exactly to the whole wait. Confirming and
  startup are just the time that the player spent in those phases of their tickets.
- A fresh ticket doesn't reset the clock, if it comes *in time*: within `--give-up-after` of the old
  ticket's cancel or, if that's missing or late, within `--lost-after` of its last event.
- A wait ends as given up or lost only once the log shows that no ticket or entry came in time. It's
  unfinished only if the log ends too soon to tell. Someone who gave up stops waiting at their cancel.
- Each restart has one cause, which is the reason for the old ticket's cancel. It's `unexplained` if
  that cancel is missing, late, or more than `--give-up-after` after the restart.
- A player's waits hold each ticket that names them exactly once, and no other ticket. Their waits
  never overlap.
- A late cancel changes nothing about a player's time on that ticket. Nor does a match that's found or
  confirmed after their next ticket or entry. That a whole log gives them the same waits without those
  lines is only tested.
- No wait runs past its ticket's last event by more than `--lost-after` plus `--give-up-after`.

**The summary**

These rules are about the waits and restarts in the window and the regions that you chose, or all of
them if you chose none. A *group* is one region and party size.
- Each of those waits, and no other, is counted once: in its last ticket's group, under one outcome.
- Each of those restarts, and no other, is counted under its own cause: once in the abandoned ticket's
  group, and once in "(all)".
- The median, 90th percentile, longest and mean wait in a row are those of just that row's waits.
- The mean's phases are never negative, and add up exactly to the mean wait, which is rounded down to
  the millisecond. Rounded to seconds, they still add up, and each moves by less than a second.

**Windows, periods and regions**

These choose whole waits, by when they began and by their last ticket's region. So a region's wait
times include any time that those players spent in other regions first.
- A window includes its start and excludes its end.
- The regions chosen are exactly those named, or all if none is. Order and repeats don't matter.
- A list has just the waits in the window and the regions, of the players named if any are. Each is
  unchanged, and they're in the same order as in the full list.
- Naming every region in the log chooses the same waits and restarts as naming none. That the printed
  reports are then the same is only tested.
- The counts of waits and restarts for separate regions add up to the counts for those regions
  together, even if players moved between them. So do the counts for two windows laid end to end.
- A timeline counts each chosen wait and restart once in its regions' rows, and once in its "(all)"
  rows. No row is repeated or empty.
- A timeline row's counts, wait times and causes are those of just the waits and restarts in its region
  and period.
- Periods have the length that you asked for, and are counted from `--from`, or else from 1970. The
  exception is one that would start before the year -16298.

**Gathering the events**
- Each event that's accepted is kept, cut to the millisecond and with its players sorted. It doesn't
  remove or change any other, except that a ticket keeps only its earliest cancel, whatever the order
  of the lines. Of several at that instant, it keeps the first by reason.
- A cancel is refused if its ticket is already known to have been queued later, and never otherwise.
- The waits are built from all the entries and queued tickets that were kept, and the log ends at the
  latest event that was kept.
- An event that's refused for contradicting another changes nothing.

**Only tested**
- Reading the lines and the options, including which reasons are read as `unexplained`.
- Which events other than cancels are refused.
- Passing the results from one stage to the next, such as from the waits to the summary.
- Which of two tickets queued at the same instant a player stays on.
- The mean cost of a restart, the median search per ticket, a period's give-up rate and main cause,
  and the "Left out" counts.
- The text and JSON that are printed, and the order of their rows.

The tests compare waits with a second-by-second stopwatch on generated logs, and check that renaming
the tickets changes nobody's times. They also read the printed figures back, with and without windows,
periods and regions, and compare them with generated waits whose times are known, and with a simulated
day.

**Checked as the log is read:** a ticket's times are in order, a party names nobody twice, and each time
is in the years 0000 to 9999.

It isn't proved that the program never crashes.
