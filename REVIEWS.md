# Reviews

Nothing below is open. Bugs 1 to 3 and question 10 are fixed. The owner settled the other questions as
the program answered them, and README.md gives those answers, most of them under "What the log can't
tell".

## 2027-01-08, of 18baab3

### What I tried
- 5,000 generated logs, full of ties, repeats and events right at the limits, against a model of the
  rules in README.md and NOTES.md. With windows, periods, regions and players mixed, the JSON list,
  the JSON summary and the text timeline all agreed with it. Naming every region gave the same text
  as naming none.
- Odd lines and options: offsets, leap seconds, the first and last years, byte-order marks, CR LF,
  bad UTF-8, repeated keys, deep or huge ignored fields, and names with control characters.
- A file cut short, given twice, reached through a link or split into 5,000; the program's output as
  its input; pipes that stall for two minutes; and output that's closed or too large.
- A million tickets (460 MB). Each kind of report took 3 to 7 seconds, and 1.1 to 3 GB.

Nothing panicked. I found two bugs.

### Bug 1: a dead ticket that's matched hours later makes one wait of two
```
{"at":"2027-01-05T20:00:00Z","event":"queued","ticket":"t1","region":"eu","players":["ann"]}
{"at":"2027-01-06T06:00:00Z","event":"queued","ticket":"t2","region":"eu","players":["ann"]}
{"at":"2027-01-06T06:00:45Z","event":"entered","player":"ann"}
{"at":"2027-01-06T07:00:00Z","event":"matched","ticket":"t1"}
```
**Right answer:** a lost wait of 0:00 and a played one of 0:45, which is what the first three lines
give. README.md says that `--lost-after` (30 minutes) is "how long a silent ticket still counts as
waiting", and t1 had been silent for ten hours when ann queued again. By NOTES.md, t2 took her off
t1, so a match that t1 finds an hour after she played says nothing about her.

**What it did:** one played wait of 10:00:45, with an `unexplained` restart that cost 10:00:00, and no
warning. A `confirmed` as the last line does the same. The owner had this very answer mended for a
late `canceled`. The table of outcomes in README.md does allow it, if "the ticket's last event" may be
one that comes after the player left. Question 2 is the case where she never queues again.

### Bug 2 (minor): a long list of `--player` names is slow
**Input:** the million tickets above (1.3 million waits, with 36-character player ids), and a
`--player=ID` for each of many players, such as everyone who complained.

**Right answer:** their waits in a few seconds, since listing everyone's takes 7.

**What it did:** 3 seconds for one name, 14 for 5,000, 51 for 20,000 and 93 for 35,000.

### For the owner to decide
Each of these follows README.md or NOTES.md, but could mislead. Times are from the first ticket.

1. **Should `--region` leave out time spent in other regions?** The ticket asked for other regions'
   tickets to be left out, and they aren't (the open question in NOTES.md). A server in us-east fails
   after nine minutes of startup, and ann then plays in eu-west within 25 seconds. `--region eu-west`
   shows a wait of 10:00 with 9:05 of startup and no causes, so healthy servers look slow.
   `--region us-east` has the cause, but its list says "No waits".
2. **Should silence before a match have a limit?** A forgotten ticket is matched after ten hours, and
   canceled 20 seconds later. Its player "gave up" after 10:00:20, which goes into the mean. One
   `queued` line with an unset date (`0001-01-01T00:00:00Z`) likewise makes a wait of 2,026 years.
   With a limit, a real search of 40 minutes that ends in a match would show as lost.
3. **Can a player be on two tickets at once?** Ann's second ticket is queued and canceled as a
   duplicate at 0:05. Her first is matched at 5:00, and she enters at 5:30. She shows as having given
   up at 0:05. The only sign is "1 match entry with no wait in progress", which a reconnect also gives.
4. **Can a restart's cause come after the restart?** Ann leaves bob's ticket at 0:10, while it's still
   searching, and plays at 0:50. Bob's server fails at 1:40, and ann's restart is counted as
   `server_failed`, though she never had that server.
5. **Is up to 30 minutes of silence waiting?** Ann's ticket is confirmed at 0:30 and never canceled.
   She queues again at 25:00, and is charged 24:30 of server startup, though she may have been away.
   After a cancel, two minutes would have ended the wait.
6. **Should `--skip-invalid` prefer a `queued` line?** If a ticket's `matched` is dated before its
   `queued`, as a slow clock could do, and is read first, the `queued` line is the one that's skipped.
   The whole ticket is then left out. It's warned about and counted.

These named gaps behave as they're described, and the owner has settled them: a search that's canceled
after `--lost-after`, tied tickets, an entry at the instant of a new ticket, and a line dated far ahead.

## 2027-01-08, of a9f2211
The code is as it was in the review above, so its bugs and questions stand, and the numbers go on.

### What I tried
- A release built as README.md says, reading from named pipes, `<(zcat …)`, a socket, a terminal,
  non-blocking pipes and oddly named files, and with standard streams closed, full or read slowly.
- 3,000 generated logs with times at the half second. The text list and the text summary agreed with
  the JSON. Later events changed no wait that had ended, except for a restart's cause (question 4).
  These logs had no tied tickets, and no silence of over ten minutes within a ticket.
- 1,500 logs whose names held quotes, line separators and wide characters, some of over 200 bytes. No
  row was lost or moved, and the JSON gave each name back.
- Many ways to write a length or a time, fields of the wrong type, and one event nested in another.
- Half a million causes, regions, tied tickets or waits of one player, also with `--every 1s`. Each
  report took under 4 seconds. A 5 GB log and a 5 GB list came through whole.
- The rule for late cancels against the rule for repeats, and ties against later events.

Nothing panicked. I found one bug.

### Bug 3: a cleanup cancel of a ticket that's already canceled stops the run, or changes the wait
```
{"at":"2027-01-06T06:00:00Z","event":"canceled","ticket":"t1","reason":"cleanup"}
{"at":"2027-01-05T20:00:00Z","event":"queued","ticket":"t1","region":"eu","players":["ann"]}
{"at":"2027-01-05T20:05:00Z","event":"canceled","ticket":"t1","reason":"left"}
```
**Right answer:** ann gave up after 5:00, in any order of the lines. The cleanup is a late cancel.
README.md says that one is "still a valid line", and rule 9 in NOTES.md, which the owner gave as a
must, says that it leaves her waits as they'd be without it.

**What it did:** no report, exit code 1, and "another line gives this ticket the same event, with
different details". With `--skip-invalid`, it warns about the real cancel and skips it, so she's
**lost after 0:00**. With the cleanup line last, it skips that one, and she's unfinished at 5:00. A
dead ticket that's cleaned up on two nights stops the run too.

NOTES.md does say that a second version of an event is invalid, and that the first one read wins. So
two written rules disagree here, and I went by the one that must always hold.

### For the owner to decide
Each of these follows the rules as they're written, but could mislead. Times are from the first ticket.

7. **Should a tie go to a ticket that was dropped at once?** The rule for ties is settled, but it can
   reset a clock. Ann's own ticket and her party's are queued in the same second. Her own is matched
   at 0:01 and canceled at 0:02. The party's is canceled at 5:00 and replaced at 5:02, and they play at
   6:00. Bob waited 6:00, but ann "gave up" at 0:02 and then played in 0:58, with no warning.
8. **Should a tie be decided by what happens after the player got in?** Ann is queued in eu and us at
   the same instant. The eu ticket is matched at 0:10 and confirmed at 0:20, and she enters at 0:45. If
   the us ticket is confirmed at 5:10, her wait moves to us and becomes 0:45 of searching, and
   `--region eu` has no waits. It takes no long silence, so mending bug 1 may not mend this.
9. **Is an entry a success while the ticket is still searching?** Ann queues, and an `entered` from a
   reconnect to her last match comes at 0:05. Her ticket is matched at 8:00, and she enters at 9:00. She
   "played" after 0:05, and her real entry is the one that's left out.
10. **Should a cancel need a reason?** One that's empty, null or missing stops the run, and README.md
    doesn't say that blank text is refused. With `--skip-invalid`, the cancel is dropped with a warning,
    so someone who gave up after 5:00 is lost, and leaves the give-up rate.
11. **What if ticket ids are used again,** as after the matchmaker restarts? The run stops. With
    `--skip-invalid`, only the lines that clash are skipped, and the rest join the older ticket. Bob's
    30-second search, on an id that ann canceled ten hours before, gave a median search of 10:00:30.
