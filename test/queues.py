#!/usr/bin/env python3
"""Runs the built program, $PROGRAM, on days when thousands of parties are waiting at each tick."""
import random

from large import busy_day, city_shift, city_travel, expect_no_slowdown, processor_time


def expect_quick(title, travel, cabs, parties, tick, options, factor):
    """Times the day against its calls with cabs to spare, no limit and the shortest tick, so that the
    machine's speed doesn't matter."""
    plenty = processor_time(travel, [(i % 300, 99, 99) for i in range(900)], parties, 1, [])
    short = processor_time(travel, cabs, parties, tick, options)
    print(f"{title}, --tick {tick} {options}: {short:.2f} s, or {plenty:.2f} s with cabs to spare")
    assert short <= factor * plenty, "the long queue slows the replay down"


def too_few_cabs():
    expect_quick("300 cabs and 60,000 requests", *city_shift(300, 60_000), 1, ["--overdue", "300"], factor=30)


def too_few_wheelchair_cabs():
    rng = random.Random(1)
    travel = city_travel(rng)
    cabs = [(rng.randrange(300), 4, int(i >= 860)) for i in range(900)]
    needs = [(1, 0)] * 4 + [(1, 1)]
    parties = busy_day(rng, needs) + busy_day(rng, needs)
    expect_no_slowdown("40 wheelchair cabs in 900", travel, cabs, parties, 10, ["--wheelchair-overdue", "300"])


too_few_wheelchair_cabs()
too_few_cabs()
