#!/usr/bin/env python3
# day.py [REQUESTS [CARS]]
#
# Prints a made-up day for `ride-rounds replay`, with two rush hours. It's the same on every run.
import json
import random
import sys

MIDNIGHT_MS = 1_800_057_600_000
HOUR_MS = 3_600_000


def day(requests=20_000, cars=500):
    rng = random.Random(1)
    drivers = [f"d{n}" for n in range(cars)]

    def place():
        return {"lat": round(rng.gauss(51.5, 0.02), 5), "lon": round(rng.gauss(0, 0.03), 5)}

    events = [dict(ms=MIDNIGHT_MS, type="position", driver=driver, at=place()) for driver in drivers]
    for n in range(requests):
        hour = rng.gauss(rng.choice([8.5, 17.5]), 1.5) % 24 if rng.random() < 0.5 else rng.uniform(0, 24)
        ms = MIDNIGHT_MS + int(hour * HOUR_MS)
        request = dict(ms=ms, type="request", rider=f"r{n}", at=place(), to=place())
        request["declined_by"] = rng.sample(drivers, cars // 20)
        request["ignored_by"] = rng.sample(drivers, cars // 50)
        events.append(request)
        if rng.random() < 0.1:
            events.append(dict(ms=ms + rng.randrange(600_000), type="cancel", rider=f"r{n}"))

    return sorted(events, key=lambda event: event["ms"])


if __name__ == "__main__":
    for event in day(*map(int, sys.argv[1:])):
        print(json.dumps(event))
