#!/usr/bin/env python3
# One round of 10,000 riders in one city, with fewer cars, as many and more.
import json
import os
import pathlib
import random
import subprocess
import sys
import time

sys.dont_write_bytecode = True
sys.path.insert(0, str(pathlib.Path(__file__).resolve().parent.parent / "demo"))
import routing_service

RIDERS = 10_000
OPTIONS = "--window 1h --routing-rate 1000000 --routing-time 2m --radius 50000".split()
environment = dict(os.environ, ROUTING_URL=routing_service.start())
random.seed(1)


def event(**fields):
    return json.dumps(dict(fields, at={"lat": random.gauss(51.5, 0.03), "lon": random.gauss(0, 0.05)}))


for cars in (5_000, 10_000, 20_000):
    events = [event(type="position", driver=f"d{n}") for n in range(cars)]
    events += [event(type="request", rider=f"r{n}") for n in range(RIDERS)]
    started = time.monotonic()
    output = subprocess.check_output(
        [os.environ["PROGRAM"], *OPTIONS], input="\n".join(events), env=environment, text=True
    )
    notices = [json.loads(line) for line in output.splitlines()]
    [report] = [notice for notice in notices if notice["type"] == "round"]
    offers = [notice for notice in notices if notice["type"] == "offer"]
    print(f"{cars} cars: {time.monotonic() - started:.1f} s", report)
    assert report["calls"]["answered"] == RIDERS
    assert len({offer["rider"] for offer in offers}) == len(offers) == min(cars, RIDERS)
    assert len({offer["driver"] for offer in offers}) == len(offers)
