#!/usr/bin/env -S python3 -B
# Replays crowds in which thousands of riders and thousands of free cars are in reach of each other.
import random

from support import place_in_city, replay

rng = random.Random(1)


def place():
    return place_in_city(rng)


# Each group comes at an even rate, from `start_ms` on.
def cars(count, start_ms=0, over_ms=0):
    return [dict(ms=start_ms + over_ms * n // count, type="position", driver=f"d{n}", at=place()) for n in range(count)]


def riders(count, start_ms=1, over_ms=0):
    return [
        dict(ms=start_ms + over_ms * n // count, type="request", rider=f"r{n}", at=place(), to=place())
        for n in range(count)
    ]


def check_crowd(name, events, windows="3s", options=""):
    for history in replay(name, events, windows, options):
        assert history["canceled"] == 0, history
        assert history["served"] > 0.99 * (history["served"] + history["unserved"]), history


check_crowd("5,000 riders at once", cars(10_000) + riders(5_000))
check_crowd("10,000 riders at once", cars(20_000) + riders(10_000))
check_crowd("a long window", cars(10_000) + riders(10_000, over_ms=600_000), "5m")

# However a crowd gathers, and whoever is scarce.
for _ in range(10):
    fleet = (rng.choice([3_000, 10_000, 20_000]), rng.choice([0, 60_000]), rng.choice([0, 600_000]))
    crowd = (rng.choice([3_000, 10_000]), rng.choice([0, 60_000]), rng.choice([0, 600_000]))
    window, options = rng.choice(["3s", "1m", "10m"]), f"--radius {rng.choice([5_000, 50_000])}"
    check_crowd(f"cars{fleet}, riders{crowd}, {window}, {options}", cars(*fleet) + riders(*crowd), window, options)
