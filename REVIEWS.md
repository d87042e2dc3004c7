# Reviews

## 2027-01-08, of 18baab3

### What I tried
- 5,000 generated logs, full of ties, repeats and events right at the limits, against a model of the
  rules in README.md and NOTES.md. With windows, periods, regions and players mixed, the JSON list,
  the JSON summary and the text timeline all agreed with it. Naming every region gave the same text
  as naming none.
- Odd lines and options: offsets, leap seconds, the first and last years, byte-order marks, CR LF,
  bad UTF-8, repeated keys, deep or huge ignored fields, and names with control characters.
- A file cut short, given twice, reached through a link or split into 5,000; the program's output as
  its input; pipes that stall for two minutes; and output that's closed or too large.
- A million tickets (460 MB). Each kind of report took 3 to 7 seconds, and 1.1 to 3 GB.

Nothing panicked. I found two bugs.

### Bug 1: a dead ticket that's matched hours later makes one wait of two
```
{"at":"2027-01-05T20:00:00Z","event":"queued","ticket":"t1","region":"eu","players":["ann"]}
{"at":"2027-01-06T06:00:00Z","event":"queued","ticket":"t2","region":"eu","players":["ann"]}
{"at":"2027-01-06T06:00:45Z","event":"entered","player":"ann"}
{"at":"2027-01-06T07:00:00Z","event":"matched","ticket":"t1"}
```
**Right answer:** a lost wait of 0:00 and a played one of 0:45, which is what the first three lines
give. README.md says that `--lost-after` (30 minutes) is "how long a silent ticket still counts as
waiting", and t1 had been silent for ten hours when ann queued again. By NOTES.md, t2 took her off
t1, so a match that t1 finds an hour after she played says nothing about her.

**What it did:** one played wait of 10:00:45, with an `unexplained` restart that cost 10:00:00, and no
warning. A `confirmed` as the last line does the same. The owner had this very answer mended for a
late `canceled`. The table of outcomes in README.md does allow it, if "the ticket's last event" may be
one that comes after the player left. Question 2 is the case where she never queues again.

### Bug 2 (minor): a long list of `--player` names is slow
**Input:** the million tickets above (1.3 million waits, with 36-character player ids), and a
`--player=ID` for each of many players, such as everyone who complained.

**Right answer:** their waits in a few seconds, since listing everyone's takes 7.

**What it did:** 3 seconds for one name, 14 for 5,000, 51 for 20,000 and 93 for 35,000.

### For the owner to decide
Each of these follows README.md or NOTES.md, but could mislead. Times are from the first ticket.

1. **Should `--region` leave out time spent in other regions?** The ticket asked for other regions'
   tickets to be left out, and they aren't (the open question in NOTES.md). A server in us-east fails
   after nine minutes of startup, and ann then plays in eu-west within 25 seconds. `--region eu-west`
   shows a wait of 10:00 with 9:05 of startup and no causes, so healthy servers look slow.
   `--region us-east` has the cause, but its list says "No waits".
2. **Should silence before a match have a limit?** A forgotten ticket is matched after ten hours, and
   canceled 20 seconds later. Its player "gave up" after 10:00:20, which goes into the mean. One
   `queued` line with an unset date (`0001-01-01T00:00:00Z`) likewise makes a wait of 2,026 years.
   With a limit, a real search of 40 minutes that ends in a match would show as lost.
3. **Can a player be on two tickets at once?** Ann's second ticket is queued and canceled as a
   duplicate at 0:05. Her first is matched at 5:00, and she enters at 5:30. She shows as having given
   up at 0:05. The only sign is "1 match entry with no wait in progress", which a reconnect also gives.
4. **Can a restart's cause come after the restart?** Ann leaves bob's ticket at 0:10, while it's still
   searching, and plays at 0:50. Bob's server fails at 1:40, and ann's restart is counted as
   `server_failed`, though she never had that server.
5. **Is up to 30 minutes of silence waiting?** Ann's ticket is confirmed at 0:30 and never canceled.
   She queues again at 25:00, and is charged 24:30 of server startup, though she may have been away.
   After a cancel, two minutes would have ended the wait.
6. **Should `--skip-invalid` prefer a `queued` line?** If a ticket's `matched` is dated before its
   `queued`, as a slow clock could do, and is read first, the `queued` line is the one that's skipped.
   The whole ticket is then left out. It's warned about and counted.

These named gaps behave as they're described, and the owner has settled them: a search that's canceled
after `--lost-after`, tied tickets, an entry at the instant of a new ticket, and a line dated far ahead.
