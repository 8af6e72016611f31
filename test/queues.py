#!/usr/bin/env python3
"""Runs the built program, $PROGRAM, on days when thousands of parties are waiting at each tick."""
import random

from large import busy_day, city_shift, city_travel, expect_no_slowdown, processor_time


def expect_quick(title, travel, cabs, parties, tick, options, factor):
    """Times the day against its calls with cabs to spare, no limit and the shortest tick, so that the
    machine's speed doesn't matter."""
    plenty = processor_time(travel, [(i % 300, 99, 99) for i in range(900)], parties, 1, [])
    short = processor_time(travel, cabs, parties, tick, options)
    print(f"{title}, --tick {tick} {options}: {short:.2f} s, or {plenty:.2f} s with cabs to spare")
    assert short <= factor * plenty, "the long queue slows the replay down"


def too_few_cabs():
    expect_quick("300 cabs and 60,000 requests", *city_shift(300, 60_000), 1, ["--overdue", "300"], factor=30)


def too_few_wheelchair_cabs():
    rng = random.Random(1)
    travel = city_travel(rng)
    cabs = [(rng.randrange(300), 4, int(i >= 860)) for i in range(900)]
    needs = [(1, 0)] * 4 + [(1, 1)]
    parties = busy_day(rng, needs) + busy_day(rng, needs)
    expect_no_slowdown("40 wheelchair cabs in 900", travel, cabs, parties, 10, ["--wheelchair-overdue", "300"])


def backlog(seed):
    """Some share of the parties, or all of them, need sizes that only a few dozen cabs have. So they
    queue for days, whatever the tick and the limits, and whether or not other cabs stand idle."""
    rng = random.Random(seed)
    sizes = rng.sample([(7, 0), (2, 1), (0, 2), (6, 1)], rng.randint(1, 3))
    others = rng.choice([0, 1, 3])
    fleet = rng.choices(sizes, k=rng.randint(15, 40)) + [(4, 0)] * (rng.randrange(500, 900) if others else 0)
    cabs = [(rng.randrange(300), *size) for size in rng.sample(fleet, len(fleet))]
    parties = busy_day(rng, [(1, 0)] * others * len(sizes) + sizes)
    options = [[], ["--overdue", str(rng.choice([0, 300, 36_000]))], ["--wheelchair-overdue", "300"]][seed % 3]
    title = f"one party in {others + 1} needs {sizes}"
    expect_quick(title, city_travel(rng), cabs, parties, rng.choice([1, 10, 60]), options, factor=15)


too_few_wheelchair_cabs()
too_few_cabs()
for seed in range(9):
    backlog(seed)
