#!/usr/bin/env -S python3 -B
# One round of 10,000 riders in one city, with fewer cars, as many and more.
import random
import time

from support import position_lines, request_lines, run_worker

RIDERS = 10_000
OPTIONS = "--window 1h --routing-rate 1000000 --routing-time 2m --radius 50000"
rng = random.Random(1)

for cars in (5_000, 10_000, 20_000):
    lines = position_lines(rng, cars) + request_lines(rng, RIDERS)
    started = time.monotonic()
    notices = run_worker(OPTIONS, lines)
    [report] = [notice for notice in notices if notice["type"] == "round"]
    offers = [notice for notice in notices if notice["type"] == "offer"]
    print(f"{cars} cars: {time.monotonic() - started:.1f} s", report)
    assert report["calls"]["answered"] == RIDERS
    assert len({offer["rider"] for offer in offers}) == len(offers) == min(cars, RIDERS)
    assert len({offer["driver"] for offer in offers}) == len(offers)
