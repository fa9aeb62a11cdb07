#!/usr/bin/env -S python3 -B
# Replays a day of 20,000 requests and 500 cars, in several ways that could make it slow.
from support import demo_day, replay

usual = demo_day.day(20_000, 500)
nearest, *windows = replay("a usual day", usual, "1ms,3s,1m")
assert all(history["unserved"] == 0 for history in [nearest, *windows])
assert replay("one of its windows", usual, "3s") == [nearest, windows[1]]

far = {"lat": 40, "lon": 0}
stranded = [dict(event, at=far) if "to" in event and n % 3 == 0 else event for n, event in enumerate(usual)]
assert all(history["unserved"] > 5000 for history in replay("riders out of reach", stranded))

for windows_given, options in [("3s,1m", "--speed 2"), ("3s", "--speed 1 --radius 50000 --rider-weight 0")]:
    assert replay("thousands waiting", usual, windows_given, options)[0]["wait_ms"]["p90"] > 3_600_000

# Every car reports every five minutes, until well after the last ride. A hundred more fell silent
# before the day began.
cars = [event for event in usual if event["type"] == "position"]
dead = [dict(car, ms=car["ms"] - 600_000, driver=f"dead{n}") for n, car in enumerate(cars[:100])]
reports = [dict(car, ms=car["ms"] + 300_000 * n) for n in range(1, 26 * 12) for car in cars]
talking = dead + usual + reports
assert replay("cars that report in time", talking, options="--silence 300001ms") == [nearest, windows[1]]
assert replay("cars that keep lapsing", talking, options="--silence 1m")[0]["wait_ms"] != nearest["wait_ms"]
