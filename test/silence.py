#!/usr/bin/env python3
# Of 20,000 cars, half keep reporting and half fall silent one by one, while 2,000 riders are matched.
import json
import os
import pathlib
import random
import subprocess
import sys
import threading
import time

sys.dont_write_bytecode = True
sys.path.insert(0, str(pathlib.Path(__file__).resolve().parent.parent / "demo"))
import routing_service

CARS = 10_000
OPTIONS = "--silence 6s --window 500ms --offer-time 1h --routing-rate 1000000".split()
worker = subprocess.Popen(
    [os.environ["PROGRAM"], *OPTIONS],
    stdin=subprocess.PIPE,
    stdout=subprocess.PIPE,
    env=dict(os.environ, ROUTING_URL=routing_service.start()),
    text=True,
)
random.seed(1)


def event(**fields):
    return json.dumps(dict(fields, at={"lat": random.gauss(51.5, 0.03), "lon": random.gauss(0, 0.05)})) + "\n"


steady = [event(type="position", driver=f"steady{n}") for n in range(CARS)]
dying = [event(type="position", driver=f"dying{n}") for n in range(CARS)]
requests = [event(type="request", rider=f"r{n}") for n in range(2000)]
lines = []
reader = threading.Thread(target=lambda: lines.extend(worker.stdout))
reader.start()

# The dying cars report once, in the first 2 s, and lapse from 6 s on. The riders ask at 2 s.
for tick in range(500):
    worker.stdin.writelines(steady[tick % 50 :: 50])
    worker.stdin.writelines(dying[tick::100] if tick < 100 else requests if tick == 100 else [])
    worker.stdin.flush()
    time.sleep(0.02)

worker.stdin.close()
reader.join()
assert worker.wait() == 0

lapsed, offers = set(), {}
for notice in map(json.loads, lines):
    if notice["type"] == "offer":
        assert notice["driver"] not in lapsed, notice
        offers[notice["driver"]] = notice["offer"]
    elif notice["type"] == "offer_ended":
        assert offers.pop(notice["driver"]) == notice["offer"]
    elif notice["type"] == "lapsed":
        assert notice["driver"] not in lapsed and notice["driver"] not in offers, notice
        lapsed.add(notice["driver"])

assert lapsed == {f"dying{n}" for n in range(CARS)}, len(lapsed)
assert any("driver_lapsed" in line for line in lines)
