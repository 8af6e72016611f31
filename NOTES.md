# Notes

## Open questions about the spec
None.

## Rules that must always hold
1. Nobody is sent a cab that lacks the seats or wheelchair spaces they need.
2. Each tick picks a best plan, by three steps. Whatever the limits, it serves as many of the waiting
   parties as any plan could. It leaves an overdue party waiting only if no plan could serve it
   together with all the higher-ranked overdue parties that the tick serves. And no plan that serves
   as many, and the same overdue parties, gets the cabs to their pickups in less total time. The
   second step is the only departure from SPEC.md.
3. The same files and options always give the same assignments. Ties go to the earliest callers, and
   then leave the last-listed cabs idle, as README.md says.
4. A cab carries one party at a time, and sets out again from where it dropped the last one off.
5. Every party that some cab in the fleet can carry is sent exactly one cab, and not before it has
   called. The replay runs until they all have been.
6. A served party that asked for a cab rides in it if it has room, however long that takes and even
   if the party is overdue. Otherwise, and only then, the party is listed as "Not as asked". Asking
   reserves nothing and earns no priority. A "plan" in these rules is one that keeps this rule.
7. In a file that's accepted, no line is ever read as part of another row.
8. Files that are accepted always get a whole report, which agrees with the replay.

## Other rules that a user would notice
The replay:
- Every cab is free from 00:00, and stays where it dropped a party off until it's sent again.
- A call or a drop-off that falls exactly on a tick counts for that tick.
- Boarding takes no time. A cab gets one party in a tick, even if the ride takes no time at all.
- An assignment is final, even if a nearer cab comes free before the pickup.
- Without a limit, a long wait only breaks ties, so a far-off party can be passed over for as long as
  nearer ones keep calling.
- Travel times are used as written. They may differ by direction, a place's time to itself may be
  more than 0, and no shortcut through a third place is looked for.

The input:
- A mistake stops the run before anything is assigned, and only one is reported. The files are read
  in the order travel, cabs, requests. Each is checked as a table before its values are.
- Travel times, call times and the tick are at most 4,294,967,295 seconds. No travel time may be empty.
- A shift has at most 500,000,000 requests, so that no time or total can overflow. A longer file is
  refused.
- A limit option is read as `--tick` is, so it may have a plus sign. An `overdue_after` cell is digits
  only, like every other number in the files.
- A party that needs no seat and no wheelchair space is refused.
- Names are compared exactly, so case counts, and so does whether an accent was typed as one
  character or two.
- A name that's empty or is listed twice is refused, so a return trip needs a name of its own. So is
  one with a control character, which includes the invisible marks that set the direction of Hebrew
  or Arabic text.
- Spaces around a cell are dropped, including no-break spaces. Outside a cell's quotes, only plain
  spaces and tabs are allowed.
- Blank rows are skipped. But a line break in a cell, which is an LF or a CR, is refused even if the
  row is otherwise blank.
- A requests file is refused if it has `overdue_after` twice, or has a heading that's nearly
  `overdue_after` or `asks_for` beside the right one.

The report:
- A tick that sends no cab prints nothing.
- The `overdue_after` column adds OVERDUE to the rides even if all its cells are empty.
- The longest wait is among those who were served. In a tie, the ride that's listed first is named.
- Parties that no cab can carry are listed in order of call, and the exit code is still 0.
