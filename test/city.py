#!/usr/bin/env -S python3 -B
# Plays the demo's city against the built program, over real pipes and sockets, and audits its output.
from support import PROGRAM, demo_city

live, declined, pickups = {}, set(), 0
for notice in demo_city.play(PROGRAM, 8, ["--window", "500ms", "--offer-time", "1500ms"]):
    pair = notice.get("rider"), notice.get("driver")
    if notice["type"] == "offer":
        assert all(pair[0] != rider and pair[1] != driver for rider, driver in live.values()), notice
        assert pair not in declined, notice
        live[notice["offer"]] = pair
    elif notice["type"] in ("pickup", "offer_ended"):
        assert live.pop(notice["offer"]) == pair, notice
        pickups += notice["type"] == "pickup"
        if notice.get("reason") == "declined":
            declined.add(pair)
    elif notice["type"] == "round":
        batch, first_come = notice["comparison"]["batch"], notice["comparison"]["first_come"]
        assert (-batch["matches"], batch["weighted_cost"]) <= (-first_come["matches"], first_come["weighted_cost"])

assert not live, f"these offers never ended: {live}"
assert notice["type"] == "summary" and notice["pickups"] == pickups > 10, notice
