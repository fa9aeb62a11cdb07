#!/usr/bin/env python3
# Replays a day of 20,000 requests and 500 cars, in several ways that could make it slow.
import json
import os
import pathlib
import resource
import subprocess
import sys

sys.dont_write_bytecode = True
sys.path.insert(0, str(pathlib.Path(__file__).resolve().parent.parent / "demo"))
from day import day

REQUESTS = 20_000
SECONDS_FOR_A_HISTORY = 10


def processor_seconds():
    usage = resource.getrusage(resource.RUSAGE_CHILDREN)
    return usage.ru_utime + usage.ru_stime


def replay(name, events, options):
    started = processor_seconds()
    output = subprocess.check_output(
        [os.environ["PROGRAM"], "replay", *options.split()],
        input="\n".join(map(json.dumps, events)),
        text=True,
    )
    took = processor_seconds() - started
    histories = [json.loads(line) for line in output.splitlines()]
    print(f"{name}: {len(histories)} histories in {took:.1f} s")
    assert took < SECONDS_FOR_A_HISTORY * len(histories)
    for history in histories:
        assert history["served"] + history["canceled"] + history["unserved"] == REQUESTS, history
    return histories


usual = day(REQUESTS, 500)
nearest, *windows = replay("a usual day", usual, "--windows 1ms,3s,1m")
assert all(history["unserved"] == 0 for history in [nearest, *windows])
assert replay("one of its windows", usual, "--windows 3s") == [nearest, windows[1]]

far = {"lat": 40, "lon": 0}
stranded = [dict(event, at=far) if "to" in event and n % 3 == 0 else event for n, event in enumerate(usual)]
assert all(history["unserved"] > 5000 for history in replay("riders out of reach", stranded, ""))

for options in ("--speed 2 --windows 3s,1m", "--speed 1 --radius 50000 --rider-weight 0"):
    assert replay("thousands waiting", usual, options)[0]["wait_ms"]["p90"] > 3_600_000

# Every car reports every five minutes, until well after the last ride. A hundred more fell silent
# before the day began.
cars = [event for event in usual if event["type"] == "position"]
dead = [dict(car, ms=car["ms"] - 600_000, driver=f"dead{n}") for n, car in enumerate(cars[:100])]
reports = [dict(car, ms=car["ms"] + 300_000 * n) for n in range(1, 26 * 12) for car in cars]
talking = sorted(dead + usual + reports, key=lambda event: event["ms"])
assert replay("cars that report in time", talking, "--silence 300001ms") == [nearest, windows[1]]
assert replay("cars that keep lapsing", talking, "--silence 1m")[0]["wait_ms"] != nearest["wait_ms"]
