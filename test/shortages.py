#!/usr/bin/env python3
"""Times the built program on days that are short of cabs, seats or wheelchair spaces, each against an
easy day with the same calls."""
import random

from harness import Shift, busy_day, city_shift, city_travel, expect_quick, replay


def with_room_for_everyone(shift, options):
    """The easy day has the same cabs and options, but every cab fits everyone."""
    return replay(shift._replace(cabs=[(start, 99, 99) for start, _, _ in shift.cabs]), *options)


def with_plenty_of_cabs(shift, _options):
    """Larger cabs wouldn't help a fleet that's too small. So this easy day has 900 that fit everyone,
    with no limit and the shortest tick."""
    return replay(shift._replace(cabs=[(i % 300, 99, 99) for i in range(900)]), "--tick", 1)


def time_shortage(title, shift, options, easy_day, factor=15):
    expect_quick(f"{title} {options}", replay(shift, *options), easy_day(shift, options), factor)


def no_wheelchair_cab(*options):
    rng = random.Random(1)
    parties = busy_day(rng, [(1, 0)] * 19 + [(1, 1)])
    shift = Shift(city_travel(rng), [(0, 4, 0)] * 900, parties)
    time_shortage("no wheelchair cab", shift, ["--tick", 10, *options], with_room_for_everyone)


def scarce_sizes(seed):
    """Some parties need more seats or wheelchair spaces than most cabs have, and a few cabs or none
    have each of those sizes. So they wait, for hours or for good, while other cabs stand idle."""
    rng = random.Random(seed)
    sizes = rng.sample([(7, 0), (2, 1), (0, 2), (6, 1)], rng.randint(1, 2))
    large = [size for size in sizes for _ in range(rng.randrange(4))]
    fleet = large + [(rng.randint(2, 5), 0) for _ in range(rng.randrange(500, 900))]
    cabs = [(rng.randrange(300), *size) for size in rng.sample(fleet, len(fleet))]
    parties = busy_day(rng, [(1, 0), (2, 0)] * rng.randint(10, 15) * len(sizes) + sizes)
    title = f"{len(large)} cabs for parties that need {sizes}"
    shift = Shift(city_travel(rng), cabs, parties)
    time_shortage(title, shift, ["--tick", rng.choice([1, 5, 15, 60])], with_room_for_everyone)


def too_few_wheelchair_cabs():
    rng = random.Random(1)
    travel = city_travel(rng)
    cabs = [(rng.randrange(300), 4, int(i >= 860)) for i in range(900)]
    needs = [(1, 0)] * 4 + [(1, 1)]
    parties = busy_day(rng, needs) + busy_day(rng, needs)
    options = ["--tick", 10, "--wheelchair-overdue", 300]
    time_shortage("40 wheelchair cabs in 900", Shift(travel, cabs, parties), options, with_room_for_everyone)


def too_few_cabs():
    options = ["--tick", 1, "--overdue", 300]
    time_shortage("300 cabs and 60,000 requests", city_shift(300, 60_000), options, with_plenty_of_cabs, factor=30)


def backlog(seed):
    """Some share of the parties, or all of them, need sizes that only a few dozen cabs have. So they
    queue for days, whatever the tick and the limits, and whether or not other cabs stand idle."""
    rng = random.Random(seed)
    sizes = rng.sample([(7, 0), (2, 1), (0, 2), (6, 1)], rng.randint(1, 3))
    others = rng.choice([0, 1, 3])
    fleet = rng.choices(sizes, k=rng.randint(15, 40)) + [(4, 0)] * (rng.randrange(500, 900) if others else 0)
    cabs = [(rng.randrange(300), *size) for size in rng.sample(fleet, len(fleet))]
    parties = busy_day(rng, [(1, 0)] * others * len(sizes) + sizes)
    limits = [[], ["--overdue", rng.choice([0, 300, 36_000])], ["--wheelchair-overdue", 300]][seed % 3]
    title = f"one party in {others + 1} needs {sizes}"
    shift = Shift(city_travel(rng), cabs, parties)
    time_shortage(title, shift, ["--tick", rng.choice([1, 10, 60]), *limits], with_plenty_of_cabs)


no_wheelchair_cab()
no_wheelchair_cab("--overdue", 0)
for seed in range(12):
    scarce_sizes(seed)
too_few_wheelchair_cabs()
too_few_cabs()
for seed in range(9):
    backlog(seed)
