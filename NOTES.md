# Notes

## Open questions about the spec
None.

## Rules that must always hold
1. Nobody is sent a cab that lacks the seats or wheelchair spaces they need.
2. Whatever the limits, each tick serves as many of the waiting parties as any plan could.
3. No plan that serves as many, and the same overdue parties, gets the cabs to their pickups in less
   total time. Putting overdue parties first is the only departure from SPEC.md.
4. A cab carries one party at a time, and sets out again from where it dropped the last one off.
5. No party is sent two cabs, or is sent one before it has called.
6. Nobody is forgotten: a party waits until it's served, unless no cab in the fleet can carry it.
7. The same files always give the same assignments.
8. Ties go to the earliest callers, as README.md says. No tick sends a cab that an equally good plan
   for the same parties leaves idle, unless that plan uses a later-listed cab that the tick leaves idle.
9. Files that are accepted always get a whole report, which agrees with the replay.
10. A tick leaves an overdue party waiting only if no plan could serve it together with all the
    higher-ranked overdue parties that the tick serves.
11. Without a limit option, `--waits` or the `overdue_after` column, nobody is overdue, and the report
    has no OVERDUE column and no table of waits.
12. A party that asks for a cab with room for it rides in that cab, however long it has to wait, and
    even if it's overdue. A "plan" in these rules is one that gives no such party another cab.
13. Asking reserves nothing and earns no priority.
14. An `asks_for` column whose cells are all empty gives the same report as no column.
15. In a file that's accepted, no line is ever read as part of another row.
16. A served party that asked for a cab either rides in it or is listed as "Not as asked", and never
    both.

## Other rules that a user would notice
- Without a limit, a long wait only breaks ties, so a far-off party can be passed over for as long as
  nearer ones keep calling.
- A party's limit is the first that applies, and not the shortest. An empty `overdue_after` cell
  leaves it to the options.
- The `overdue_after` column adds OVERDUE to the rides even if all its cells are empty. A file that has
  that column twice is refused.
- A party that asks for a cab and fits none is listed as not served in the same words as any other.
- A limit option is read as `--tick` is, so it may have a plus sign. An `overdue_after` cell is digits
  only, like every other number in the files.
- The replay runs until everyone whom some cab can carry has been served.
- Every cab is free from 00:00, and stays where it dropped a party off until it's sent again.
- A call or a drop-off that falls exactly on a tick counts for that tick.
- Boarding takes no time. A cab gets one party in a tick, even if the ride takes no time at all.
- An assignment is final, even if a nearer cab comes free before the pickup.
- Travel times are used as written. They may differ by direction, a place's time to itself may be
  more than 0, and no shortcut through a third place is looked for. No cell may be empty.
- Travel times, call times and the tick are at most 4,294,967,295 seconds.
- A shift has at most 500,000,000 requests, so that no time or total can overflow. A longer file is
  refused.
- Spaces around a cell are dropped, including no-break spaces. Outside a cell's quotes, only plain
  spaces and tabs are allowed.
- Names are compared exactly, so case counts, and so does whether an accent was typed as one
  character or two.
- A name that's empty or is listed twice is refused, so a return trip needs a name of its own. So is
  one with a control character, which includes the invisible marks that set the direction of Hebrew
  or Arabic text.
- A party that needs no seat and no wheelchair space is refused.
- A line break is an LF or a CR. One in a cell is refused even if the row is otherwise blank.
- A heading that's nearly `asks_for` or `overdue_after` is refused even if the right one is there too.
- Blank rows are skipped, and so are other columns in the cabs and requests files.
- A mistake in the input stops the run before anything is assigned, and only one is reported. The
  files are read in the order travel, cabs, requests. Each is checked as a table before its values are.
- Assignments are listed by tick and then by call. A tick that sends no cab prints nothing.
- The longest wait is among those who were served. In a tie, the ride that's listed first is named.
- Parties that no cab can carry are listed in order of call, before any that are "Not as asked", and
  the exit code is still 0.
