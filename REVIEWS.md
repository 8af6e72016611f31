# Reviews

## 2027-01-06, at fbdc3bf
One bug, in speed. No wrong assignment or panic was found.

### Bug: with a limit and a short tick, an overloaded day takes minutes
**Input.** The overloaded day of test/large.py, with 300 cabs and 60,000 requests. After `stet build`:

    cd tmp
    PROGRAM=main PYTHONPATH=../test python3 -c 'import large
    large.replay = lambda _, *shift: (large.command_for(*shift), exit())
    large.city(300, 60000)'
    time ./main cabs.csv requests.csv travel.csv --waits --tick 1 --overdue 300 > /dev/null

**Right answer.** About a minute at most. README.md says that such a day takes "5 to 30 seconds,
depending on the tick, and about twice as long if nearly all of them are overdue". It also tells the
dispatcher to replay a rush with and without a limit.

**What it did.** It took two and a half minutes. At ticks of 10 seconds or less, the limit made it four
to five times as slow. Each time is from one run, on a machine with cores to spare.

| `--tick` | No limit | `--overdue 300` | Ratio |
|-|-|-|-|
| 60 | 11 s | 26 s | 2.4 |
| 30 | 11 s | 39 s | 3.5 |
| 10 | 15 s | 73 s | 4.8 |
| 5 | 23 s | 104 s | 4.5 |
| 1 | 35 s | 148 s | 4.3 |

It only reached minutes when tens of thousands were waiting. A milder day, with 250 cabs and 30,000
requests, went from 0.4 s to 2.8 s at the usual tick.

### For the owner to decide
Each of these was seen, with exit code 0 and no warning. README.md or NOTES.md allows them, so they
aren't counted as bugs, but they could hurt a user.
1. **A party that asks for too small a cab is handed to another.** Ann needs a wheelchair space and
   asks for `saloon`, which has none. She rides in `van`, and nothing tells the dispatcher that the
   promise can't be kept. TICKET.md has no such exception. Should it warn, refuse the file, or list her
   as not served? This is the open question in NOTES.md.
2. **A heading that's slightly off drops every ask.** Under `Asks_for` or `asks for`, a party that asks
   for `van` gets `saloon`, since unknown columns are skipped. The promises then seem to cost nothing.
   Should a near miss be refused, or the skipped columns named?
3. **Ditto marks can swallow a request.** If Bob's row and then Cy's each end with a lone `"` in a
   `note` column, Cy's row becomes part of Bob's note. That's valid CSV, but a file of four requests
   gives "Served 3 of 3 parties." Should a cell that spans lines be pointed out?
4. **A file that's cut short can pass.** A travel file whose last `600` is cut to `6` gives a ride of
   six seconds. Should a missing final line break get a warning?
5. **A call after midnight that's written `00:05` goes before one at `23:55`,** nearly a day early.
   README.md says to write `24:05`. Should so large a step back get a warning?
6. **Without a limit, a party can wait for as long as nearer ones keep calling.** Ann asked for the van,
   ten minutes away, and waited 3:10:00 while it served 180 later callers. Is no limit the right default?

### What was tried
- 10,000 random small shifts through the built program, against a separate checker that tries every
  plan at each tick, and checks the rides, the summary, the waits and who wasn't served. They mixed
  asks, all three limits, many ties, rides of no time, the largest times, odd names, quotes, spaces and
  shuffled columns. All agreed, and so did the 15 given cases.
- Hard ticks with 900 cabs and a known best plan, with and without asks. All were right.
- 46 large replays, of up to 900 cabs and 100,000 requests, with and without one party in ten asking.
  Asks usually made little difference. At worst, when all asked for one cab, 0.9 s became 2 s. A large
  day gave the same report with an empty `asks_for` column as with none.
- Unknown cabs, a doubled column, control characters, other encodings and line ends, the same content
  twice, empty and cut files, line numbers after a cell of several lines, and bad options.
- Links, pipes, a slow pipe, a file overwritten during the replay, the report piped back in, and output
  that's full or closed.

## 2027-01-06, a second review, at 0265425
Two more bugs, one in ties and one in speed. Neither breaks a proved rule, and no panic was found. The
code is the same as at the first review, so that one's bug and questions are still open.

### Bug 1: a wheelchair cab that's listed last isn't kept free in a tie
**Input.** These three files, with no options:

    cab,start,seats,wheelchairs
    red,North,4,0
    blue,South,4,0
    van,North,4,1

    party,called,pickup,destination,seats,wheelchairs
    Ann,08:00,Centre,South,1,0
    Bob,08:00,North,South,1,0
    Cy,08:01,North,Centre,0,1

    from,North,Centre,South
    North,0,600,1200
    Centre,600,0,600
    South,1200,600,0

**Right answer.** Ann gets `blue` and Bob gets `red`, and then Cy gets the van at 08:01, with no wait.
At 08:00, that plan ties with one that uses the van: each serves both parties, with ten minutes to the
pickups. README.md says, "To keep wheelchair cabs and large ones free in a tie, list them last", and the
van is last.

**What it did.** It sent Ann `red` and Bob the van, and left `blue` idle. Cy, who uses a wheelchair,
waited 39 minutes. With Ann's and Bob's rows swapped, it gave the right answer.

SPEC.md allows either plan, so it's README.md's advice that fails. On a grid of 25 zones, five minutes
apart, with 20 to 100 cabs and the vans listed last, 1,579 random ticks had a best plan that used no
van. A van was sent in 51 of them.

### Bug 2: a day that's short of wheelchair cabs takes up to a minute and a half
**Input.** 900 cabs, of which 40 have a wheelchair space, and 60,000 requests, of which one in five
needs one. After `stet build`:

    cd tmp
    PROGRAM=main PYTHONPATH=../test python3 -c 'from large import *
    rng = random.Random(1)
    travel = city_travel(rng)
    cabs = [(rng.randrange(300), 4, int(i >= 860)) for i in range(900)]
    needs = [(1, 0)] * 4 + [(1, 1)]
    command_for(travel, cabs, busy_day(rng, needs) + busy_day(rng, needs))'
    time ./main cabs.csv requests.csv travel.csv --tick 10 --wheelchair-overdue 300 > /dev/null

**Right answer.** A few seconds. test/large.py lets a fleet that's short of room take 15 times as long
as one with room for everyone, but only tries up to three cabs of each scarce size. README.md gives 5
to 30 seconds, or about twice that when overdue, for a day on which tens of thousands wait. Here about
7,300 wait at the worst, with no options.

**What it did.** It took about 50 to 200 times as long as with room for everyone. Unlike the first review's
bug, this needs no limit, and the fleet as a whole has cabs to spare. Each time is from one run.

| Options | 40 wheelchair cabs | All 900 have a space |
|-|-|-|
| None | 25 s | 0.5 s |
| `--tick 10` | 46 s | 0.4 s |
| `--wheelchair-overdue 300` | 48 s | 0.4 s |
| Both | 88 s | 0.4 s |

It takes a severe shortage, with waits of two days or more. A milder day, with 10 such cabs in 500 and
30,000 requests, one in ten for a wheelchair, took 2.4 s.

A very long tick also goes past README.md's 30 seconds: 900 cabs and 60,000 requests took 52 s at
`--tick 1800`.

### For the owner to decide
These go on from the first review's six. Each was seen, with exit code 0 and no warning.

7. **There's no way to say that a cab can't get somewhere.** An empty travel time is refused, so a
   dispatcher may write `999999`. Serving the most parties comes first, so of two who called together,
   Bob was sent a cab from 277 hours away, though one at his door was free a minute later. Should a
   cell be able to mean "no road", or should there be a longest drive to a pickup?
8. **A travel table that's the other way round is read as usual.** The corner cell is ignored, even if
   it says `to \ from`. A drive of 15 minutes was then given as 4. Should the corner have to be `from`
   or empty?
9. **An invisible character in a heading also drops every ask,** as in question 2, but here the
   dispatcher can't see anything wrong. It happened with a zero-width space after `asks_for`, and with
   a doubled byte-order mark before it. Should such characters be dropped or refused?

### What was tried
- The ticket's "exactly as before", against builds of the earlier commits. 6,000 random shifts with
  many ties, of up to 200 cabs and 400 requests, gave the same bytes as 2b12654, with no `asks_for`
  column and with an empty one. The 1,866 with no limits or `--waits` also matched 4135483.
- README.md's advice on ties, and its figures for the made-up rush. The figures are right.
- About 40 large replays: 3,000 places, a month of 900,000 requests, 20,000 calls in one second, a
  stadium, one depot, equal times everywhere, ticks of up to an hour, hundreds of sizes of cab, every
  party asking, a name of 5,000 letters, and shortages of wheelchair cabs. These were timed, and their
  plans weren't checked.
- About 60 odd inputs: repeated and misspelt options, swapped files, spreadsheets' empty columns, other
  separators, stray quotes, huge counts, 12-hour times, and wide, joined and right-to-left names.
- Output to a terminal, a non-blocking pipe, a reader that stalls for two minutes and a file at its
  size limit. Stopping, resuming and interrupting a run, and a file name that isn't UTF-8.
