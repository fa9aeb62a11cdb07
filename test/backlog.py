#!/usr/bin/env python3
# While nobody reads its output, the worker still reads all that 20,000 cars would send in an
# offer's 15 seconds, at a position a second. So an accept behind those is timed when it's sent.
import json
import os
import pathlib
import subprocess
import sys
import threading

sys.dont_write_bytecode = True
sys.path.insert(0, str(pathlib.Path(__file__).resolve().parent.parent / "demo"))
import routing_service

HERE = {"lat": 0, "lon": 0}
worker = subprocess.Popen(
    [os.environ["PROGRAM"], "--window", "100ms", "--offer-time", "1h"],
    stdin=subprocess.PIPE,
    stdout=subprocess.PIPE,
    env=dict(os.environ, ROUTING_URL=routing_service.start()),
    text=True,
)


def send(events):
    worker.stdin.write("".join(json.dumps(event) + "\n" for event in events))
    worker.stdin.flush()


send([{"type": "position", "driver": "cab", "at": HERE}, {"type": "request", "rider": "ann", "at": HERE}])
assert json.loads(worker.stdout.readline())["type"] == "offer"

# The refusals of these cancels fill the output's pipe.
events = [{"type": "cancel", "rider": "nobody"}] * 20_000
events += [{"type": "position", "driver": f"d{n}", "at": HERE} for n in range(20_000)] * 15
sender = threading.Thread(target=send, args=(events + [{"type": "accept", "offer": 1}],), daemon=True)
sender.start()
sender.join(30)
if sender.is_alive():
    worker.kill()
    sys.exit("the worker stopped reading")

worker.stdin.close()
summary = json.loads(worker.stdout.readlines()[-1])
assert worker.wait() == 0 and summary["pickups"] == 1, summary
