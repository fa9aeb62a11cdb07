"""Plays a busy city against the worker. Usage: city.py PROGRAM SECONDS [WORKER OPTIONS]"""
import heapq
import itertools
import json
import os
import queue
import random
import subprocess
import sys
import threading
import time

import routing_service

CARS = 90
REQUESTS_PER_SECOND = 10


class City:
    def __init__(self, seconds):
        self.random = random.Random(1)
        self.agenda = []
        self.order = itertools.count()
        for car in range(CARS):
            self.plan(0, type="position", driver=f"d{car}", at=self.place())
        for rider in range(int(seconds * REQUESTS_PER_SECOND)):
            when = self.random.uniform(0, seconds)
            self.plan(when, type="request", rider=f"r{rider}", at=self.place())
            if self.random.random() < 0.05:
                self.plan(when + self.random.uniform(0, 5), type="cancel", rider=f"r{rider}")

    def place(self):
        return {"lat": self.random.gauss(51.5, 0.01), "lon": self.random.gauss(-0.12, 0.016)}

    def plan(self, when, **event):
        heapq.heappush(self.agenda, (when, next(self.order), event))

    def events_due(self, now):
        while self.agenda and self.agenda[0][0] <= now:
            yield heapq.heappop(self.agenda)[2]

    def hear(self, notice, now):
        if notice["type"] == "offer":
            [reply] = self.random.choices(["accept", "decline", None], [85, 10, 5])
            if reply:
                self.plan(now + self.random.uniform(0.1, 2), type=reply, offer=notice["offer"])
        elif notice["type"] == "pickup":
            # Trips take seconds, so that a short run sees cars come back.
            end = now + self.random.uniform(1, 4)
            self.plan(end, type="position", driver=notice["driver"], at=self.place())
            self.plan(end, type="dropoff", driver=notice["driver"])


def play(program, seconds, options):
    """Yields each of the worker's notices."""
    environment = dict(os.environ, ROUTING_URL=routing_service.start())
    worker = subprocess.Popen(
        [program, *options], stdin=subprocess.PIPE, stdout=subprocess.PIPE, env=environment, text=True
    )
    lines = queue.Queue()
    reader = threading.Thread(target=lambda: [lines.put(line) for line in worker.stdout])
    reader.start()

    city, started = City(seconds), time.monotonic()
    while (now := time.monotonic() - started) < seconds:
        for event in city.events_due(now):
            print(json.dumps(event), file=worker.stdin, flush=True)
        while not lines.empty():
            notice = json.loads(lines.get())
            city.hear(notice, now)
            yield notice
        time.sleep(0.01)

    worker.stdin.close()
    reader.join()
    while not lines.empty():
        yield json.loads(lines.get())
    if worker.wait() != 0:
        sys.exit(f"the worker exited with {worker.returncode}")


def print_row(label, comparison):
    def mean(total, count):
        return f"{total / count:.1f} s" if count else "-"

    batch, first, both = comparison["batch"], comparison["first_come"], comparison["both"]
    print(
        f"{label:>5} {batch['matches']:>8} {mean(batch['pickup_seconds'], batch['matches']):>8}"
        f" {first['matches']:>11} {mean(first['pickup_seconds'], first['matches']):>8}"
        f" {mean(both['seconds_saved'], both['riders']):>8} {mean(both['ms_held'] / 1000, both['riders']):>7}",
        flush=True,
    )


if __name__ == "__main__":
    if len(sys.argv) < 3:
        sys.exit(__doc__)
    print("round  matches   pickup  first come   pickup    saved    held")
    try:
        for notice in play(sys.argv[1], float(sys.argv[2]), sys.argv[3:]):
            if notice["type"] in ("round", "summary"):
                print_row(notice.get("round", "all"), notice["comparison"])
    except BrokenPipeError:
        sys.exit("the worker stopped early")
