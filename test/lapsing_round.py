#!/usr/bin/env -S python3 -B
# lapsing_round.py [SIZE]
#
# SIZE riders ask at once, of as many cars, which report every 5 s and lose a tenth of their
# positions. Two workers hear the same events side by side, one of them with --silence.
import concurrent.futures
import json
import random
import sys
import threading
import time

from support import position_lines, request_lines, start_worker

SIZE = int(sys.argv[1]) if sys.argv[1:] else 10_000
OPTIONS = "--routing-rate 1000000 --routing-time 2m"
TICK = 0.02
TICKS_BETWEEN_REPORTS = 250
REQUEST_TICK = 800


# Returns the seconds from the requests to the first offer, and the round's report.
def first_round(options):
    rng = random.Random(1)
    positions = position_lines(rng, SIZE)
    requests = request_lines(rng, SIZE)
    worker = start_worker(f"{OPTIONS} {options}")
    started = time.monotonic()
    is_over = threading.Event()

    def feed():
        for tick in range(round(300 / TICK)):
            if is_over.wait(max(started + tick * TICK - time.monotonic(), 0)):
                break
            due = positions[tick % TICKS_BETWEEN_REPORTS :: TICKS_BETWEEN_REPORTS]
            worker.stdin.writelines(line for line in due if rng.random() >= 0.1)
            worker.stdin.writelines(requests if tick == REQUEST_TICK else [])
            worker.stdin.flush()
        worker.kill()

    feeder = threading.Thread(target=feed)
    feeder.start()
    report = next((line for line in worker.stdout if '"type":"round"' in line), None)
    is_over.set()
    worker.stdout.read()
    feeder.join()
    worker.wait()
    report = json.loads(report)
    return report["ms"] / 1000 - REQUEST_TICK * TICK, report


if __name__ == "__main__":
    with concurrent.futures.ProcessPoolExecutor(2) as pool:
        (usual, _), (took, report) = pool.map(first_round, ["", "--silence 12s"])

    print(f"{took:.1f} s with --silence, and {usual:.1f} s without:", report)
    assert took < 2 * usual
    assert report["comparison"]["batch"]["matches"] > 0.9 * SIZE
