#!/usr/bin/env python3
# Replays crowds in which thousands of riders and thousands of free cars are in reach of each other.
import json
import os
import random
import resource
import subprocess

PROCESSOR_SECONDS = 20
random.seed(1)


def place():
    return {"lat": random.gauss(51.5, 0.03), "lon": random.gauss(0, 0.05)}


# Each group comes at an even rate, from `start_ms` on.
def cars(count, start_ms=0, over_ms=0):
    return [dict(ms=start_ms + over_ms * n // count, type="position", driver=f"d{n}", at=place()) for n in range(count)]


def riders(count, start_ms=1, over_ms=0):
    return [
        dict(ms=start_ms + over_ms * n // count, type="request", rider=f"r{n}", at=place(), to=place())
        for n in range(count)
    ]


def replay(name, events, options=""):
    run = subprocess.run(
        [os.environ["PROGRAM"], "replay", *options.split()],
        input="\n".join(map(json.dumps, sorted(events, key=lambda event: event["ms"]))),
        stdout=subprocess.PIPE,
        text=True,
        preexec_fn=lambda: resource.setrlimit(resource.RLIMIT_CPU, (PROCESSOR_SECONDS, PROCESSOR_SECONDS)),
    )
    assert run.returncode == 0, f"{name}: failed, or was stopped after {PROCESSOR_SECONDS} s"
    requests = sum(event["type"] == "request" for event in events)
    nearest, window = map(json.loads, run.stdout.splitlines())
    for history in (nearest, window):
        assert history["served"] + history["unserved"] == requests, history
        assert history["served"] > 0.99 * requests, history


replay("5,000 riders at once", cars(10_000) + riders(5_000))
replay("10,000 riders at once", cars(20_000) + riders(10_000))
replay("a long window", cars(10_000) + riders(10_000, over_ms=600_000), "--windows 5m")

# However a crowd gathers, and whoever is scarce.
for _ in range(10):
    fleet = (random.choice([3_000, 10_000, 20_000]), random.choice([0, 60_000]), random.choice([0, 600_000]))
    crowd = (random.choice([3_000, 10_000]), random.choice([0, 60_000]), random.choice([0, 600_000]))
    options = f"--windows {random.choice(['3s', '1m', '10m'])} --radius {random.choice([5_000, 50_000])}"
    replay(f"cars{fleet}, riders{crowd}, {options}", cars(*fleet) + riders(*crowd), options)
