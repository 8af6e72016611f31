# Reviews

## 2027-01-06, at fbdc3bf
One bug, in speed. No wrong assignment or panic was found.

### Bug: with a limit and a short tick, an overloaded day takes minutes
**Input.** The overloaded day of test/large.py, with 300 cabs and 60,000 requests. After `stet build`:

    cd tmp
    PROGRAM=main PYTHONPATH=../test python3 -c 'import large
    large.replay = lambda _, *shift: (large.command_for(*shift), exit())
    large.city(300, 60000)'
    time ./main cabs.csv requests.csv travel.csv --waits --tick 1 --overdue 300 > /dev/null

**Right answer.** About a minute at most. README.md says that such a day takes "5 to 30 seconds,
depending on the tick, and about twice as long if nearly all of them are overdue". It also tells the
dispatcher to replay a rush with and without a limit.

**What it did.** It took two and a half minutes. At ticks of 10 seconds or less, the limit made it four
to five times as slow. Each time is from one run, on a machine with cores to spare.

| `--tick` | No limit | `--overdue 300` | Ratio |
|-|-|-|-|
| 60 | 11 s | 26 s | 2.4 |
| 30 | 11 s | 39 s | 3.5 |
| 10 | 15 s | 73 s | 4.8 |
| 5 | 23 s | 104 s | 4.5 |
| 1 | 35 s | 148 s | 4.3 |

It only reached minutes when tens of thousands were waiting. A milder day, with 250 cabs and 30,000
requests, went from 0.4 s to 2.8 s at the usual tick.

### For the owner to decide
Each of these was seen, with exit code 0 and no warning. README.md or NOTES.md allows them, so they
aren't counted as bugs, but they could hurt a user.
1. **A party that asks for too small a cab is handed to another.** Ann needs a wheelchair space and
   asks for `saloon`, which has none. She rides in `van`, and nothing tells the dispatcher that the
   promise can't be kept. TICKET.md has no such exception. Should it warn, refuse the file, or list her
   as not served? This is the open question in NOTES.md.
2. **A heading that's slightly off drops every ask.** Under `Asks_for` or `asks for`, a party that asks
   for `van` gets `saloon`, since unknown columns are skipped. The promises then seem to cost nothing.
   Should a near miss be refused, or the skipped columns named?
3. **Ditto marks can swallow a request.** If Bob's row and then Cy's each end with a lone `"` in a
   `note` column, Cy's row becomes part of Bob's note. That's valid CSV, but a file of four requests
   gives "Served 3 of 3 parties." Should a cell that spans lines be pointed out?
4. **A file that's cut short can pass.** A travel file whose last `600` is cut to `6` gives a ride of
   six seconds. Should a missing final line break get a warning?
5. **A call after midnight that's written `00:05` goes before one at `23:55`,** nearly a day early.
   README.md says to write `24:05`. Should so large a step back get a warning?
6. **Without a limit, a party can wait for as long as nearer ones keep calling.** Ann asked for the van,
   ten minutes away, and waited 3:10:00 while it served 180 later callers. Is no limit the right default?

### What was tried
- 10,000 random small shifts through the built program, against a separate checker that tries every
  plan at each tick, and checks the rides, the summary, the waits and who wasn't served. They mixed
  asks, all three limits, many ties, rides of no time, the largest times, odd names, quotes, spaces and
  shuffled columns. All agreed, and so did the 15 given cases.
- Hard ticks with 900 cabs and a known best plan, with and without asks. All were right.
- 46 large replays, of up to 900 cabs and 100,000 requests, with and without one party in ten asking.
  Asks usually made little difference. At worst, when all asked for one cab, 0.9 s became 2 s. A large
  day gave the same report with an empty `asks_for` column as with none.
- Unknown cabs, a doubled column, control characters, other encodings and line ends, the same content
  twice, empty and cut files, line numbers after a cell of several lines, and bad options.
- Links, pipes, a slow pipe, a file overwritten during the replay, the report piped back in, and output
  that's full or closed.
