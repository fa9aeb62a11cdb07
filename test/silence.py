#!/usr/bin/env -S python3 -B
# Of 20,000 cars, half keep reporting and half fall silent one by one, while 2,000 riders are matched.
import json
import random
import threading
import time

from support import position_lines, request_lines, start_worker

CARS = 10_000
worker = start_worker("--silence 6s --window 500ms --offer-time 1h --routing-rate 1000000")
rng = random.Random(1)
steady = position_lines(rng, CARS, "steady")
dying = position_lines(rng, CARS, "dying")
requests = request_lines(rng, 2000)
lines = []
reader = threading.Thread(target=lambda: lines.extend(worker.stdout))
reader.start()

# The dying cars report once, in the first 2 s, and lapse from 6 s on. The riders ask at 2 s.
for tick in range(500):
    worker.stdin.writelines(steady[tick % 50 :: 50])
    worker.stdin.writelines(dying[tick::100] if tick < 100 else requests if tick == 100 else [])
    worker.stdin.flush()
    time.sleep(0.02)

worker.stdin.close()
reader.join()
assert worker.wait() == 0

lapsed, offers = set(), {}
for notice in map(json.loads, lines):
    if notice["type"] == "offer":
        assert notice["driver"] not in lapsed, notice
        offers[notice["driver"]] = notice["offer"]
    elif notice["type"] == "offer_ended":
        assert offers.pop(notice["driver"]) == notice["offer"]
    elif notice["type"] == "lapsed":
        assert notice["driver"] not in lapsed and notice["driver"] not in offers, notice
        lapsed.add(notice["driver"])

assert lapsed == {f"dying{n}" for n in range(CARS)}, len(lapsed)
assert any("driver_lapsed" in line for line in lines)
