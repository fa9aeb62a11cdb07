#!/usr/bin/env -S python3 -B
# Routing is down for 2,000 rounds while nobody reads standard error, and an accept is still confirmed.
# The simulated machine doesn't show this: it takes a real pipe to fill up.
import contextlib
import json
import os
import sys
import threading

from support import routing_service, start_worker

ROUNDS = 2000
LINE = b'ride-rounds: some routing calls failed, the first with: "status 500"\n'
ANN, BO = {"lat": 51.5, "lon": 0}, {"lat": 52.5, "lon": 0}


def route_only_ann(handler):
    question = json.loads(handler.rfile.read(int(handler.headers["Content-Length"])))
    body = b'{"seconds":[42]}'
    handler.send_response(200 if question["to"] == ANN else 500)
    handler.send_header("Content-Length", str(len(body)))
    handler.end_headers()
    handler.wfile.write(body)


def play_outage(errors):
    worker = start_worker("--window 1ms --offer-time 1h --routing-rate 1000000 --routing-time 1m", stderr=errors)
    os.close(errors)
    watchdog = threading.Timer(45, worker.kill)
    watchdog.daemon = True
    watchdog.start()

    def send(**event):
        print(json.dumps(event), file=worker.stdin, flush=True)

    def next_notice():
        return json.loads(worker.stdout.readline() or sys.exit("the worker froze"))

    send(type="position", driver="cab", at=ANN)
    send(type="request", rider="ann", at=ANN)
    assert next_notice()["type"] == "offer" and "first_failure" not in next_notice()["calls"]

    send(type="position", driver="van", at=BO)
    send(type="request", rider="bo", at=BO)
    for report in [next_notice() for _ in range(ROUNDS)]:
        assert report["calls"] == {"answered": 0, "failed": 1, "not_asked": 0, "first_failure": "status 500"}, report

    send(type="accept", offer=1)
    while (notice := next_notice())["type"] == "round":
        pass
    assert notice["type"] == "pickup" and notice["rider"] == "ann", notice

    worker.communicate()
    assert worker.returncode == 0, worker.returncode
    watchdog.cancel()


routing_service.Handler.do_POST = route_only_ann

unread, errors = os.pipe()
play_outage(errors)
assert os.fdopen(unread, "rb").read() == LINE

# Even one line is too many to wait for, if an earlier run or another program has filled the pipe.
unread, errors = os.pipe()
os.set_blocking(errors, False)
with contextlib.suppress(BlockingIOError):
    while True:
        os.write(errors, b"\n")
os.set_blocking(errors, True)
play_outage(errors)
