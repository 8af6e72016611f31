#!/usr/bin/env python3
"""Runs the built program, $PROGRAM, on shifts with hundreds of cabs."""
import os
import random
import subprocess
import time


def clock(seconds):
    return f"{seconds // 3600}:{seconds // 60 % 60:02}:{seconds % 60:02}"


def seconds(text):
    hours, minutes, rest = map(int, text.split(":"))
    return hours * 3600 + minutes * 60 + rest


def write(name, rows):
    with open(name, "w") as file:
        file.writelines(",".join(map(str, row)) + "\n" for row in rows)


def counted(count, one, many):
    return f"{count:,} {one if count == 1 else many}"


def lines_below(rides, parties):
    """What has to follow a table of these rides: the summary, and who wasn't served."""
    waits = {int(ride[1]): seconds(ride[5]) - parties[int(ride[1])][0] for ride in rides}
    longest = max(waits, key=waits.get)
    summary = [f"Served {len(rides):,} of {counted(len(parties), 'party', 'parties')}.",
               f"Total time to pickups: {clock(sum(seconds(ride[5]) - seconds(ride[0]) for ride in rides))}",
               f"Longest wait: {clock(waits[longest])} ({longest})"]
    unserved = [f"Not served: {i}. No cab has {counted(seats, 'seat', 'seats')} and "
                f"{counted(spaces, 'wheelchair space', 'wheelchair spaces')}."
                for i, (_, _, _, seats, spaces) in sorted(enumerate(parties), key=lambda item: item[1][0])
                if i not in waits]
    return summary + [""] + unserved if unserved else summary


def command_for(travel, cabs, parties, asks=None):
    """Writes the shift's files, and returns what replays them. Everything is named by its position.
    `asks` maps some of the parties to the cabs that they ask for."""
    write("travel.csv", [["from", *range(len(travel))]] + [[i, *row] for i, row in enumerate(travel)])
    write("cabs.csv", [["cab,start,seats,wheelchairs"]] + [[i, *cab] for i, cab in enumerate(cabs)])
    write("requests.csv", [["party,called,pickup,destination,seats,wheelchairs"] + (["asks_for"] if asks else [])]
          + [[i, clock(called), *rest] + ([asks.get(i, "")] if asks else [])
             for i, (called, *rest) in enumerate(parties)])
    return [os.environ["PROGRAM"], "cabs.csv", "requests.csv", "travel.csv"]


def replay(title, travel, cabs, parties):
    """Returns the report's rides, each as a list of cells."""
    command = command_for(travel, cabs, parties)
    began = time.monotonic()
    report = subprocess.check_output(command, text=True)
    print(f"{title}: {time.monotonic() - began:.2f} s")
    assert subprocess.check_output(command, text=True) == report, "two runs differ"
    table, rest = report.split("\n\n", 1)
    rides = [line.split() for line in table.splitlines()[1:]]
    assert rest.splitlines() == lines_below(rides, parties)
    return rides


def products(size):
    """With times of i × j, every party wants the same cabs, which makes for the longest searches.
    By the rearrangement inequality, the one best plan pairs them in opposite orders."""
    travel = [[i * j for j in range(size)] for i in range(size)]
    cabs = [(i, 4, 0) for i in range(size)]
    parties = [(0, i, i, 1, 0) for i in range(size)]
    rides = replay(f"{size} cabs and parties in one hard tick", travel, cabs, parties)
    assert [(int(ride[1]), int(ride[2])) for ride in rides] == [(i, size - 1 - i) for i in range(size)]


def city_travel(rng):
    spots = [(rng.randrange(900), rng.randrange(900)) for _ in range(300)]
    return [[abs(x - u) + abs(y - v) + rng.randrange(60) for u, v in spots] for x, y in spots]


def city_shift(cab_count, party_count):
    """A day in a city of 300 places, where all the cabs start at one depot."""
    rng = random.Random(1)
    travel = city_travel(rng)
    cabs = [(0, rng.choice([3, 4, 4, 7]), int(rng.random() < 0.15)) for _ in range(cab_count)]
    parties = [(rng.randrange(86400), rng.randrange(300), rng.randrange(300),
                rng.choice([1] * 30 + [2] * 10 + [3, 4, 5, 6, 8]), int(rng.random() < 0.05))
               for _ in range(party_count)]
    return travel, cabs, parties


def city(cab_count, party_count):
    travel, cabs, parties = city_shift(cab_count, party_count)
    rides = replay(f"{cab_count} cabs and {party_count} requests", travel, cabs, parties)

    stands = [(start, 0) for start, _, _ in cabs]
    for tick, party, cab, origin, start, picked_up, end, dropped_off, to_pickup, waited in rides:
        called, pickup, destination, seats, wheelchairs = parties[int(party)]
        _, cab_seats, cab_wheelchairs = cabs[int(cab)]
        place, free_from = stands[int(cab)]
        assert seats <= cab_seats and wheelchairs <= cab_wheelchairs
        assert seconds(tick) >= max(called, free_from)
        assert seconds(picked_up) == seconds(tick) + travel[place][pickup]
        assert seconds(dropped_off) == seconds(picked_up) + travel[pickup][destination]
        assert (int(origin), int(start), int(end)) == (place, pickup, destination)
        assert (seconds(to_pickup), seconds(waited)) == (travel[place][pickup], seconds(picked_up) - called)
        stands[int(cab)] = (destination, seconds(dropped_off))

    order = [(seconds(ride[0]), parties[int(ride[1])][0], int(ride[1])) for ride in rides]
    assert order == sorted(order), "rides aren't in order of tick, then call, then row of the file"

    kinds = {cab[1:] for cab in cabs}
    servable = [i for i, party in enumerate(parties)
                if any(party[3] <= seats and party[4] <= spaces for seats, spaces in kinds)]
    assert sorted(int(ride[1]) for ride in rides) == servable


def replay_with_limits(title, travel, cabs, parties, *options):
    """Returns the rides and the table of waits, each as rows of cells."""
    began = time.monotonic()
    report = subprocess.check_output(command_for(travel, cabs, parties) + ["--waits", *options], text=True)
    print(f"{title}: {time.monotonic() - began:.2f} s")
    rides, _, waits = report.split("\n\n")[:3]
    return [[line.split() for line in table.splitlines()[1:]] for table in (rides, waits)]


def overdue_products(size):
    """The hard tick again, with half as many parties again, all overdue. The farthest called first, so
    they're the ones to be served, and they still get the cabs in opposite order."""
    count = size * 3 // 2
    travel = [[i * j for j in range(count)] for i in range(count)]
    cabs = [(i, 4, 0) for i in range(size)]
    parties = [(count - i, i, i, 1, 0) for i in range(count)]
    rides, _ = replay_with_limits(f"{size} cabs and {count} overdue parties in one hard tick",
                                  travel, cabs, parties, "--overdue", "0", "--tick", "3600")
    first = [(int(ride[1]), int(ride[2])) for ride in rides if ride[0] == "01:00:00"]
    assert first == [(count - 1 - i, i) for i in range(size)]


def take_in_turn(needs, rooms):
    """Returns the parties that can each be served together with those taken before. `needs` has
    each one's seats and wheelchair spaces, and `rooms` has each free cab's."""
    holders = {}

    def place(party, tried):
        fitting = [cab for cab, room in enumerate(rooms)
                   if room[0] >= needs[party][0] and room[1] >= needs[party][1]]
        for cab in sorted(fitting, key=holders.__contains__):
            if cab not in tried:
                tried.add(cab)
                if cab not in holders or place(holders[cab], tried):
                    holders[cab] = party
                    return True
        return False

    return [party for party in needs if len(holders) < len(rooms) and place(party, set())]


def rush(cab_count, party_count):
    """Two hours with far more calls than cabs. Each tick has to serve as many parties as a plain
    matching does, and the same overdue ones."""
    rng = random.Random(2)
    cabs = [(rng.randrange(300), rng.choice([3, 4, 4, 7]), int(rng.random() < 0.1)) for _ in range(cab_count)]
    parties = [(rng.randrange(7200), rng.randrange(300), rng.randrange(300),
                rng.choice([1, 1, 1, 2, 4, 6]), int(rng.random() < 0.15)) for _ in range(party_count)]
    due = [called + (600 if spaces else 2400) for called, _, _, _, spaces in parties]
    rides, waits = replay_with_limits(f"a rush of {party_count} for {cab_count} cabs", city_travel(rng), cabs, parties,
                                      "--overdue", "2400", "--wheelchair-overdue", "600", "--tick", "300")

    free_from = [0] * cab_count
    unserved = sorted(range(party_count), key=lambda i: (due[i], parties[i][0], i))
    for now in range(0, seconds(rides[-1][0]) + 1, 300):
        sent = {int(ride[1]): ride for ride in rides if seconds(ride[0]) == now}
        best = take_in_turn({i: parties[i][3:] for i in unserved if parties[i][0] <= now},
                            [cab[1:] for cab, since in zip(cabs, free_from) if since <= now])
        assert len(sent) == len(best)
        assert {i for i in sent if due[i] <= now} == {i for i in best if due[i] <= now}
        for i, ride in sent.items():
            assert ride[10] == (clock(now - due[i]) if due[i] <= now else "-")
            free_from[int(ride[2])] = seconds(ride[7])
        unserved = [i for i in unserved if i not in sent]
    assert not unserved

    for row, (group, spaces) in zip(waits, [("wheelchair", [1]), ("other", [0]), ("all", [0, 1])], strict=True):
        own = [ride for ride in rides if parties[int(ride[1])][4] in spaces]
        times = sorted(seconds(ride[9]) for ride in own)
        assert row == [group, f"{len(own):,}", f"{sum(ride[10] != '-' for ride in own):,}",
                       *(clock(times[(len(own) * percent + 99) // 100 - 1]) for percent in (50, 95, 100))]


def processor_time(travel, cabs, parties, tick, options):
    command = command_for(travel, cabs, parties) + ["--tick", str(tick), *options]
    before = os.times().children_user
    subprocess.run(command, stdout=subprocess.DEVNULL, check=True)
    return os.times().children_user - before


def busy_day(rng, needs):
    """30,000 calls, each for one of these counts of seats and wheelchair spaces."""
    return [(rng.randrange(86400), rng.randrange(300), rng.randrange(300), *rng.choice(needs))
            for _ in range(30_000)]


def expect_no_slowdown(title, travel, cabs, parties, tick, options=()):
    """A fleet that's short of room mustn't take far longer than one whose every cab fits everyone.
    Both are timed here, so that the machine's speed doesn't matter."""
    roomy = processor_time(travel, [(start, 99, 99) for start, _, _ in cabs], parties, tick, options)
    short = processor_time(travel, cabs, parties, tick, options)
    print(f"{title}, --tick {tick}: {short:.2f} s, or {roomy:.2f} s with room for everyone")
    assert short <= 15 * roomy, "the parties that are kept waiting slow the replay down"


def no_wheelchair_cab(*options):
    rng = random.Random(1)
    parties = busy_day(rng, [(1, 0)] * 19 + [(1, 1)])
    title = " ".join(["no wheelchair cab", *options])
    expect_no_slowdown(title, city_travel(rng), [(0, 4, 0)] * 900, parties, tick=10, options=options)


def shortage(seed):
    """Some parties need more seats or wheelchair spaces than most cabs have, and a few cabs or none
    have each of those sizes. So they wait, for hours or for good, while other cabs stand idle."""
    rng = random.Random(seed)
    sizes = rng.sample([(7, 0), (2, 1), (0, 2), (6, 1)], rng.randint(1, 2))
    large = [size for size in sizes for _ in range(rng.randrange(4))]
    fleet = large + [(rng.randint(2, 5), 0) for _ in range(rng.randrange(500, 900))]
    cabs = [(rng.randrange(300), *size) for size in rng.sample(fleet, len(fleet))]
    parties = busy_day(rng, [(1, 0), (2, 0)] * rng.randint(10, 15) * len(sizes) + sizes)
    title = f"{len(large)} cabs for parties that need {sizes}"
    expect_no_slowdown(title, city_travel(rng), cabs, parties, tick=rng.choice([1, 5, 15, 60]))


if __name__ == "__main__":
    products(900)
    city(500, 30_000)
    city(300, 60_000)  # There are far too few cabs, so thousands wait at each tick.
    overdue_products(600)
    rush(300, 3000)
    no_wheelchair_cab()
    no_wheelchair_cab("--overdue", "0")
    for seed in range(12):
        shortage(seed)
