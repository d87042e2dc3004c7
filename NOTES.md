# Notes

## Open questions
None.

## Rules that must always hold
These are in a player's words.

1. My wait is a success only if I entered a match myself. A match that was found, a server that
   started or a friend who got in doesn't count. My first entry during a wait ends it as a success,
   and ends no other wait.
2. Joining a party never gives me the time that the others had already waited.
3. My searching, confirming and server startup add up exactly to my whole wait, and a mean's phases
   add up to the mean.
4. A fresh ticket doesn't reset my clock, and each restart has one cause.
5. None of my tickets is left out, and none of my time is counted twice.
6. The time after I gave up isn't waiting.
7. These lines leave my waits as they'd be without them, in a log that ends at the same time:
   - any cancel but a ticket's earliest, whatever the order of the lines
   - a late cancel, which is one that comes after more than `--lost-after` of silence
   - a match that's found or confirmed for my old ticket after my next ticket or entry

   The exception is which of two tied tickets I stay on. That goes by the whole log, even after I
   moved on. So such a match may decide it, and so may a cancel that's late just for me. A cancel
   that's late by the ticket's last event in the whole log never does.
8. A summary counts each wait and each restart in its window and regions exactly once. My wait is in
   one group and under one outcome, and my restart is among the causes, under the region and party
   size of the ticket that I left. Periods, or windows laid end to end, also count each one in their
   span exactly once.
9. No window, period or choice of regions shortens, splits or changes my wait: it's just as in the
   full list.
10. Naming every region in the log gives the same report as naming none.
11. A summary never hides that lines were skipped.

## Other rules
**Reading the log**
- Times are cut to the millisecond as they're read, so events in one millisecond are at the same
  instant.
- A line is invalid if its time is outside RFC 3339's years, 0000 to 9999, by more than an offset
  could explain (a day).
- A line is invalid if it gives a ticket a second, different `queued`, `matched` or `confirmed`, or
  puts any event before `queued`, or `confirmed` before `matched`. The same players in another order
  are an ordinary repeat.
- Ids are compared exactly. A line is invalid if a player's or a ticket's id holds half a character
  (a lone `\ud83d`), or holds U+FFFD while the line has such a half anywhere.
- Text is blank if it has only Unicode spaces, tabs, line breaks or zero-width characters. Any other
  reason is kept as it's written, with its spaces.
- A line is invalid if it has a `reason` that's neither a string nor null.
- A blank line is neither valid nor invalid, so an empty log succeeds. If lines were skipped and no file
  had a valid one, the run fails with "no valid lines" and no report.
- The log ends at its latest event in any file, even a cancel that doesn't count. So one line dated far
  ahead turns waits that were still going into lost or given up.

**Following a player**
- A new ticket takes a player off their old one, canceled or not.
- Of two tied tickets, a player stays on the one that found a match before any cancel. If both or
  neither did, it's the one that's canceled last or never, and then the one that's confirmed or
  matched last. Only if all their times are equal does the id that sorts last decide.
- An entry at the same instant as a new ticket is the new ticket's, as if it was filled at once.
- An entry with no wait in progress, such as a reconnect, is left out, and so is a ticket with no
  `queued` line. The summary counts both.
- Of a ticket's cancels at the same instant, the one whose reason is first by name counts. That's by
  bytes, so capitals come first. A cancel with no reason is ranked as `unexplained`.
- One cancel can be late for a player who left the ticket, and not for one who stayed. It's never late
  for a player if the ticket is matched or confirmed after it, and they're still on it then. A late
  cancel explains no restart.
- A ticket may skip `matched` or `confirmed`, and then stays in the phase that it was in. Either one
  after the cancel adds nothing to its phase.

**Reporting**
- A median or a 90th percentile is always a time that somebody waited: the median of two is the
  shorter.
- The median search per ticket runs from `queued` to `matched`, or else to `confirmed`, and counts each
  ticket that found a match once, even if the match came after its cancel or after its players left.
- A restart counts once for each player who carried on. The table of causes covers waits of every
  outcome. A group that has restarts but no waits is in the JSON, with zero counts and null figures.
- A mean is rounded down to the millisecond. The text summary rounds to the second, and moves each of a
  mean's phases by less than one. Lists are exact.
- The text summary ends with the number of skipped lines if there were any, and the JSON summary always
  ends with `invalid_lines`.
- A name of over 200 bytes is printed whole, but doesn't widen its column, so its row isn't lined up.

**Windows, regions and periods**
- The whole log is read and checked whatever the window and regions, and the "Left out" counts cover all
  of it. The headline, the "(all)" rows and the JSON's `overall` cover only what's chosen, and the median
  search per ticket covers the tickets that were queued there.
- Regions' names are compared exactly, and one that the log doesn't have chooses nothing.
- `--from` and `--until` are cut to the millisecond, as the log's times are. Two times in the same
  millisecond are refused, since `--from` isn't then before `--until`.
- A timeline has one row for each region and period that has a wait or a restart, with all party sizes
  together. Its give-up rate is to the nearest percent. Its main cause is the commonest, or of several,
  the first by name.
- Without `--from`, periods are counted both forward and back from 1970-01-01T00:00:00Z.
- `--until` may cut the last period short, and its row doesn't say so.
- A period's start is never written as earlier than the year -16298, the earliest that can be. Only an
  `--every` of over 18,000 years, on a log from before 1970, could start one sooner.
- The JSON summary has `periods`, after `groups`, only with `--every`, and then even if it's empty. The
  `region` of an "(all)" row is null.
