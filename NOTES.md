# Notes

## Open questions about the spec
- **Should a long wait count for anything?** The spec ranks plans only by parties served and then by
  time to the pickups. So while cabs are short, a far-off party is passed over for nearer ones that
  called later, for as long as those keep coming. The program follows the spec, and uses the length
  of a wait only to break ties. With one cab and a near call every five minutes for twelve hours, a
  far-off party that called first waits 24 hours. The alternative is to put those who have waited
  long first, which would cost pickup time.
- **Should a tie keep the wheelchair cab free?** It doesn't: of two equally near cabs, the first in
  the file goes. So a wheelchair van can take a party that a saloon beside it could have, and a
  wheelchair party that calls a minute later then waits for the van. The alternative is to send the
  cab with the least room, which the spec allows. Listing such cabs last has much the same effect.
- **Can one name call twice in a shift?** Taken as no: `party` identifies a request, so a regular's
  return trip needs a name of its own, or the file is refused. That catches a row pasted twice. The
  alternative is to allow it, and let the report's names be ambiguous.
- **Is 00:10 after 23:50 the next morning?** Taken as no, since rows may be in any order. It has to be
  written 24:10. A night's log in plain clock times is replayed, with no warning, with its small
  hours first. The alternative is a date in each call, or an option for when the shift starts.
- **Does a rider in a wheelchair also take a seat?** Taken as no. Seats and wheelchair spaces are
  counted separately, and neither stands in for the other.
- **When does a shift end?** The spec gives no end, so the replay goes on until everyone whom some
  cab can carry has been served.

## Rules that must always hold
1. Nobody is sent a cab that lacks the seats or wheelchair spaces they need.
2. Each tick serves as many of the waiting parties as any plan could.
3. No plan that serves as many gets the cabs to their pickups in less total time.
4. A cab carries one party at a time, and sets out again from where it dropped the last one off.
5. No party is sent two cabs, or is sent one before it has called.
6. Nobody is forgotten: a party waits until it's served, unless no cab in the fleet can carry it.
7. The same files always give the same assignments.
8. Ties go to the earliest callers, and then to the first of the idle cabs, as README.md says.
9. Files that are accepted always get a whole report, which agrees with the replay.

## Other rules that a user would notice
- Every cab is free from 00:00, and stays where it dropped a party off until it's sent again.
- A call or a drop-off that falls exactly on a tick counts for that tick.
- Boarding takes no time. A cab gets one party in a tick, even if the ride takes no time at all.
- An assignment is final, even if a nearer cab comes free before the pickup.
- Travel times are used as written. They may differ by direction, a place's time to itself may be
  more than 0, and no shortcut through a third place is looked for. No cell may be empty.
- Travel times, call times and the tick are at most 4,294,967,295 seconds.
- A shift has at most 500,000,000 requests, so that no time or total can overflow. A longer file is
  refused.
- Spaces around a cell are dropped, including no-break spaces. Outside a cell's quotes, only plain
  spaces and tabs are allowed.
- Names are compared exactly, so case counts, and so does whether an accent was typed as one
  character or two.
- A name that's empty or is listed twice is refused. So is one with a control character, which
  includes the invisible marks that set the direction of Hebrew or Arabic text.
- A party that needs no seat and no wheelchair space is refused.
- Blank rows are skipped, and so are other columns in the cabs and requests files.
- A mistake in the input stops the run before anything is assigned, and only one is reported. The
  files are read in the order travel, cabs, requests. Each is checked as a table before its values are.
- Assignments are listed by tick and then by call. A tick that sends no cab prints nothing.
- The longest wait is among those who were served. In a tie, the ride that's listed first is named.
- Parties that no cab can carry are listed at the end, in order of call, and the exit code is still 0.
