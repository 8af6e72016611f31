#!/usr/bin/env python3
"""Times the built program on a day when one party in ten asks for one of the first few of 500 cabs.
Each has to get its cab, and the day mustn't take far longer than it does if nobody asks."""
import random

from harness import Shift, busy_day, city_travel, expect_quick, replay

rng = random.Random(3)
travel = city_travel(rng)
cabs = [(rng.randrange(300), rng.choice([3, 4, 7]), 0) for _ in range(500)]
parties = busy_day(rng, [(1, 0), (2, 0)])

# These replays are short enough for noise to matter, so each is timed three times.
for options in ([], ["--overdue", 300], ["--tick", 1]):
    plain = replay(Shift(travel, cabs, parties), *options, runs=3)
    for favorites in (1, 5, 30, 500):
        asks = {i: rng.randrange(favorites) for i in range(0, len(parties), 10)}
        asking = replay(Shift(travel, cabs, parties, asks), *options, runs=3)
        sent = {int(ride[1]): int(ride[2]) for ride in asking.rides()}
        assert len(sent) == len(parties) and asks.items() <= sent.items()
        expect_quick(f"regulars of {favorites} cabs {options}", asking, plain, factor=4)
