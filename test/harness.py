"""What the scripts share: made-up shifts, and one way to run and time the built program, $PROGRAM."""
import os
import random
import subprocess
from typing import NamedTuple


class Shift(NamedTuple):
    """Places, cabs and parties are named by their positions."""
    travel: list  # travel[from][to]
    cabs: list  # (start, seats, wheelchairs)
    parties: list  # (called, pickup, destination, seats, wheelchairs)
    asks: dict | None = None  # maps some of the parties to the cabs that they ask for


class Replay(NamedTuple):
    report: str
    time: float  # in seconds of the processor

    def table(self, paragraph):
        """Returns the cells of one of the report's tables, without its headings."""
        return [line.split() for line in self.report.split("\n\n")[paragraph].splitlines()[1:]]

    def rides(self):
        return self.table(0)

    def waits(self):
        return self.table(2)


def clock(seconds):
    return f"{seconds // 3600}:{seconds // 60 % 60:02}:{seconds % 60:02}"


def seconds(text):
    hours, minutes, rest = map(int, text.split(":"))
    return hours * 3600 + minutes * 60 + rest


def write(name, rows):
    with open(name, "w") as file:
        file.writelines(",".join(map(str, row)) + "\n" for row in rows)


def replay(shift, *options, runs=1):
    """Every run has to print the same report. The time is that of the quickest."""
    travel, cabs, parties, asks = shift
    write("travel.csv", [["from", *range(len(travel))]] + [[i, *row] for i, row in enumerate(travel)])
    write("cabs.csv", [["cab,start,seats,wheelchairs"]] + [[i, *cab] for i, cab in enumerate(cabs)])
    write("requests.csv", [["party,called,pickup,destination,seats,wheelchairs"] + (["asks_for"] if asks else [])]
          + [[i, clock(called), *rest] + ([asks.get(i, "")] if asks else [])
             for i, (called, *rest) in enumerate(parties)])

    command = [os.environ["PROGRAM"], "cabs.csv", "requests.csv", "travel.csv", *map(str, options)]
    reports, times = set(), []
    for _ in range(runs):
        before = os.times().children_user
        reports.add(subprocess.check_output(command, text=True))
        times.append(os.times().children_user - before)
    assert len(reports) == 1, "two runs differ"
    return Replay(reports.pop(), min(times))


def expect_quick(title, hard, easy, factor):
    """Compares two replays, so that the machine's speed doesn't matter."""
    print(f"{title}: {hard.time:.2f} s, against {easy.time:.2f} s")
    assert hard.time <= factor * easy.time, f"{title}: took over {factor} times as long as the easy day"


def city_travel(rng):
    spots = [(rng.randrange(900), rng.randrange(900)) for _ in range(300)]
    return [[abs(x - u) + abs(y - v) + rng.randrange(60) for u, v in spots] for x, y in spots]


def city_shift(cab_count, party_count):
    """A day in a city of 300 places, where all the cabs start at one depot."""
    rng = random.Random(1)
    travel = city_travel(rng)
    cabs = [(0, rng.choice([3, 4, 4, 7]), int(rng.random() < 0.15)) for _ in range(cab_count)]
    parties = [(rng.randrange(86400), rng.randrange(300), rng.randrange(300),
                rng.choice([1] * 30 + [2] * 10 + [3, 4, 5, 6, 8]), int(rng.random() < 0.05))
               for _ in range(party_count)]
    return Shift(travel, cabs, parties)


def busy_day(rng, needs):
    """30,000 calls, each for one of these counts of seats and wheelchair spaces."""
    return [(rng.randrange(86400), rng.randrange(300), rng.randrange(300), *rng.choice(needs))
            for _ in range(30_000)]
