# Notes

## Open questions
SPEC.md leaves these open. Each has the answer that the program gives today.

- **What does the log look like?** No format is given, so README.md defines one, in JSON Lines.
- **When has a player given up?** When two minutes pass after a cancel with no new ticket and no
  match (`--give-up-after`). Someone who cancels and queues again sooner is still in the same wait.
- **Which phase is the time between two tickets?** Searching. The spec has three phases that must add
  up, and the player has no match then.
- **Which region and party size does a wait count under, if they changed?** Its last ticket's: those
  with which the player played or gave up.

## Rules that must always hold
1. My wait is a success only if I entered a match myself. A match that was found, a server that
   started or a friend who got in doesn't count.
2. Joining a party never gives me the time that the others had already waited.
3. My searching, confirming and server startup add up exactly to my whole wait.
4. A fresh ticket doesn't reset my clock, and each restart has one cause.
5. None of my tickets is left out, and none of my time is counted twice.
6. The time after I gave up isn't waiting.
