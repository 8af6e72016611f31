#!/usr/bin/env python3
"""Checks the built program's answers on shifts with hundreds of cabs."""
import random

from harness import Shift, city_shift, city_travel, clock, replay, seconds


def counted(count, one, many):
    return f"{count:,} {one if count == 1 else many}"


def lines_below(rides, parties):
    """What has to follow a table of these rides: the summary, and who wasn't served."""
    waits = {int(ride[1]): seconds(ride[5]) - parties[int(ride[1])][0] for ride in rides}
    longest = max(waits, key=waits.get)
    summary = [f"Served {len(rides):,} of {counted(len(parties), 'party', 'parties')}.",
               f"Total time to pickups: {clock(sum(seconds(ride[5]) - seconds(ride[0]) for ride in rides))}",
               f"Longest wait: {clock(waits[longest])} ({longest})"]
    unserved = [f"Not served: {i}. No cab has {counted(seats, 'seat', 'seats')} and "
                f"{counted(spaces, 'wheelchair space', 'wheelchair spaces')}."
                for i, (_, _, _, seats, spaces) in sorted(enumerate(parties), key=lambda item: item[1][0])
                if i not in waits]
    return summary + [""] + unserved if unserved else summary


def checked_rides(title, shift):
    """Returns the rides, once two runs have agreed and the lines below the rides have been checked."""
    done = replay(shift, runs=2)
    print(f"{title}: {done.time:.2f} s")
    rides = done.rides()
    assert done.report.split("\n\n", 1)[1].splitlines() == lines_below(rides, shift.parties)
    return rides


def products(size):
    """With times of i × j, every party wants the same cabs, which makes for the longest searches.
    By the rearrangement inequality, the one best plan pairs them in opposite orders."""
    travel = [[i * j for j in range(size)] for i in range(size)]
    cabs = [(i, 4, 0) for i in range(size)]
    parties = [(0, i, i, 1, 0) for i in range(size)]
    rides = checked_rides(f"{size} cabs and parties in one hard tick", Shift(travel, cabs, parties))
    assert [(int(ride[1]), int(ride[2])) for ride in rides] == [(i, size - 1 - i) for i in range(size)]


def city(cab_count, party_count):
    shift = city_shift(cab_count, party_count)
    travel, cabs, parties, _ = shift
    rides = checked_rides(f"{cab_count} cabs and {party_count} requests", shift)

    stands = [(start, 0) for start, _, _ in cabs]
    for tick, party, cab, origin, start, picked_up, end, dropped_off, to_pickup, waited in rides:
        called, pickup, destination, seats, wheelchairs = parties[int(party)]
        _, cab_seats, cab_wheelchairs = cabs[int(cab)]
        place, free_from = stands[int(cab)]
        assert seats <= cab_seats and wheelchairs <= cab_wheelchairs
        assert seconds(tick) >= max(called, free_from)
        assert seconds(picked_up) == seconds(tick) + travel[place][pickup]
        assert seconds(dropped_off) == seconds(picked_up) + travel[pickup][destination]
        assert (int(origin), int(start), int(end)) == (place, pickup, destination)
        assert (seconds(to_pickup), seconds(waited)) == (travel[place][pickup], seconds(picked_up) - called)
        stands[int(cab)] = (destination, seconds(dropped_off))

    order = [(seconds(ride[0]), parties[int(ride[1])][0], int(ride[1])) for ride in rides]
    assert order == sorted(order), "rides aren't in order of tick, then call, then row of the file"

    kinds = {cab[1:] for cab in cabs}
    servable = [i for i, party in enumerate(parties)
                if any(party[3] <= seats and party[4] <= spaces for seats, spaces in kinds)]
    assert sorted(int(ride[1]) for ride in rides) == servable


def overdue_products(size):
    """The hard tick again, with half as many parties again, all overdue. The farthest called first, so
    they're the ones to be served, and they still get the cabs in opposite order."""
    count = size * 3 // 2
    travel = [[i * j for j in range(count)] for i in range(count)]
    cabs = [(i, 4, 0) for i in range(size)]
    parties = [(count - i, i, i, 1, 0) for i in range(count)]
    done = replay(Shift(travel, cabs, parties), "--waits", "--overdue", 0, "--tick", 3600)
    print(f"{size} cabs and {count} overdue parties in one hard tick: {done.time:.2f} s")
    first = [(int(ride[1]), int(ride[2])) for ride in done.rides() if ride[0] == "01:00:00"]
    assert first == [(count - 1 - i, i) for i in range(size)]


def take_in_turn(needs, rooms):
    """Returns the parties that can each be served together with those taken before. `needs` has
    each one's seats and wheelchair spaces, and `rooms` has each free cab's."""
    holders = {}

    def place(party, tried):
        fitting = [cab for cab, room in enumerate(rooms)
                   if room[0] >= needs[party][0] and room[1] >= needs[party][1]]
        for cab in sorted(fitting, key=holders.__contains__):
            if cab not in tried:
                tried.add(cab)
                if cab not in holders or place(holders[cab], tried):
                    holders[cab] = party
                    return True
        return False

    return [party for party in needs if len(holders) < len(rooms) and place(party, set())]


def rush(cab_count, party_count):
    """Two hours with far more calls than cabs. Each tick has to serve as many parties as a plain
    matching does, and the same overdue ones."""
    rng = random.Random(2)
    cabs = [(rng.randrange(300), rng.choice([3, 4, 4, 7]), int(rng.random() < 0.1)) for _ in range(cab_count)]
    parties = [(rng.randrange(7200), rng.randrange(300), rng.randrange(300),
                rng.choice([1, 1, 1, 2, 4, 6]), int(rng.random() < 0.15)) for _ in range(party_count)]
    due = [called + (600 if spaces else 2400) for called, _, _, _, spaces in parties]
    done = replay(Shift(city_travel(rng), cabs, parties),
                  "--waits", "--overdue", 2400, "--wheelchair-overdue", 600, "--tick", 300)
    print(f"a rush of {party_count} for {cab_count} cabs: {done.time:.2f} s")
    rides, waits = done.rides(), done.waits()

    free_from = [0] * cab_count
    unserved = sorted(range(party_count), key=lambda i: (due[i], parties[i][0], i))
    for now in range(0, seconds(rides[-1][0]) + 1, 300):
        sent = {int(ride[1]): ride for ride in rides if seconds(ride[0]) == now}
        best = take_in_turn({i: parties[i][3:] for i in unserved if parties[i][0] <= now},
                            [cab[1:] for cab, since in zip(cabs, free_from) if since <= now])
        assert len(sent) == len(best)
        assert {i for i in sent if due[i] <= now} == {i for i in best if due[i] <= now}
        for i, ride in sent.items():
            assert ride[10] == (clock(now - due[i]) if due[i] <= now else "-")
            free_from[int(ride[2])] = seconds(ride[7])
        unserved = [i for i in unserved if i not in sent]
    assert not unserved

    for row, (group, spaces) in zip(waits, [("wheelchair", [1]), ("other", [0]), ("all", [0, 1])], strict=True):
        own = [ride for ride in rides if parties[int(ride[1])][4] in spaces]
        times = sorted(seconds(ride[9]) for ride in own)
        assert row == [group, f"{len(own):,}", f"{sum(ride[10] != '-' for ride in own):,}",
                       *(clock(times[(len(own) * percent + 99) // 100 - 1]) for percent in (50, 95, 100))]


products(900)
city(500, 30_000)
city(300, 60_000)  # There are far too few cabs, so thousands wait at each tick.
overdue_products(600)
rush(300, 3000)
