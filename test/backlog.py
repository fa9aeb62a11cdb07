#!/usr/bin/env -S python3 -B
# While nobody reads its output, the worker still reads all that 20,000 cars would send in an
# offer's 15 seconds, at a position a second. So an accept behind those is timed when it's sent.
import json
import sys
import threading

from support import line_of, start_worker

HERE = {"lat": 0, "lon": 0}
worker = start_worker("--window 100ms --offer-time 1h")


def send(events):
    worker.stdin.write("".join(map(line_of, events)))
    worker.stdin.flush()


send([{"type": "position", "driver": "cab", "at": HERE}, {"type": "request", "rider": "ann", "at": HERE}])
assert json.loads(worker.stdout.readline())["type"] == "offer"

# The refusals of these cancels fill the output's pipe.
events = [{"type": "cancel", "rider": "nobody"}] * 20_000
events += [{"type": "position", "driver": f"d{n}", "at": HERE} for n in range(20_000)] * 15
sender = threading.Thread(target=send, args=(events + [{"type": "accept", "offer": 1}],), daemon=True)
sender.start()
sender.join(30)
if sender.is_alive():
    worker.kill()
    sys.exit("the worker stopped reading")

worker.stdin.close()
summary = json.loads(worker.stdout.readlines()[-1])
assert worker.wait() == 0 and summary["pickups"] == 1, summary
