#!/usr/bin/env python3
"""Runs the built program, $PROGRAM, on a day when one party in ten asks for one of the first few of
500 cabs. Each has to get its cab, and the day mustn't take far longer than it does if nobody asks."""
import os
import random
import subprocess

from large import busy_day, city_travel, command_for

rng = random.Random(3)
travel = city_travel(rng)
cabs = [(rng.randrange(300), rng.choice([3, 4, 7]), 0) for _ in range(500)]
parties = busy_day(rng, [(1, 0), (2, 0)])


def replay(asks, options):
    """Returns each party's cab, and the processor time. That's short enough for noise to matter, so
    it's the best of three."""
    command = command_for(travel, cabs, parties, asks) + options
    times = []
    for _ in range(3):
        before = os.times().children_user
        report = subprocess.check_output(command, text=True)
        times.append(os.times().children_user - before)
    rides = map(str.split, report.split("\n\n")[0].splitlines()[1:])
    return {int(ride[1]): int(ride[2]) for ride in rides}, min(times)


for options in ([], ["--overdue", "300"], ["--tick", "1"]):
    _, plain = replay(None, options)
    for favorites in (1, 5, 30, 500):
        asks = {i: rng.randrange(favorites) for i in range(0, len(parties), 10)}
        sent, asking = replay(asks, options)
        print(f"regulars of {favorites} cabs {options}: {asking:.2f} s, or {plain:.2f} s if nobody asks")
        assert len(sent) == len(parties) and asks.items() <= sent.items()
        assert asking <= 4 * plain, "the parties that ask for a cab slow the replay down"
