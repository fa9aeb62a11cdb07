#!/usr/bin/env -S python3 -B
# A routing service that hangs up on a reused connection still gets no more calls than its limit.
# The simulated network doesn't show this: it takes a real connection for a call to be resent.
import json

from support import line_of, routing_service, run_worker

RIDERS = 10
pickups_asked_about = []


def answer_once_then_hang_up(handler):
    question = json.loads(handler.rfile.read(int(handler.headers["Content-Length"])))
    pickups_asked_about.append(question["to"]["lon"])
    if getattr(handler, "has_answered", False):
        handler.close_connection = True
        return

    handler.has_answered = True
    body = json.dumps({"seconds": [60] * len(question["from"])}).encode()
    handler.send_response(200)
    handler.send_header("Content-Length", str(len(body)))
    handler.end_headers()
    handler.wfile.write(body)


routing_service.Handler.do_POST = answer_once_then_hang_up
events = [{"type": "position", "driver": "cab", "at": {"lat": 0, "lon": 0}}]
events += [{"type": "request", "rider": f"r{n}", "at": {"lat": 0, "lon": n / 1000}} for n in range(RIDERS)]
notices = run_worker(f"--window 1h --routing-rate {RIDERS} --routing-calls 1 --routing-time 1m", map(line_of, events))
[report] = [notice for notice in notices if notice["type"] == "round"]
assert pickups_asked_about == [n / 1000 for n in range(RIDERS)], pickups_asked_about
assert report["calls"]["failed"] > 0 and report["calls"]["answered"] > 0, report
