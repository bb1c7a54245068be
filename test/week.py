#!/usr/bin/env python3
"""Runs the demo's week and the longest possible batch through the built program, with a crash."""
import os
import sys

sys.path.insert(0, os.path.join(os.path.dirname(os.path.abspath(__file__)), "..", "demo"))
import server
from refinery import STAGES, boil, boil_a_week, call, days_ago, history

with server.running():
    boil_a_week()

with server.running():
    worst = call("sue", "GET", "/products/white/time-lost")["pans"][0]
    assert (worst["pan"], worst["batches"], worst["lost_seconds"]) == ("pan-2", 4, 2400), worst
    assert max(worst["stages"], key=lambda stage: stage["lost_seconds"])["name"] == "grow", worst

    [poor] = call("sue", "GET", "/products/white/departures")["batches"]
    found = poor["departure"]
    assert poor["batch"]["id"] == "w8", poor
    assert (found["stage"], found["sensor"], found["side"], found["second"]) == ("grow", "vacuum", "below", 4200), found

    # A whole day, with a reading every second.
    day = {**STAGES, "grow": 86_400 - 3600}
    readings = history(0, day, interval=1)
    readings.append({**readings[-1], "second": 86_400})
    boil("longest", "pan-1", days_ago(0), readings, 86_400, passed=False)
    times = call("sue", "GET", "/batches/longest/stages")
    assert sum(stage["seconds"] for stage in times["stages"]) == 86_400, times
    assert times["longest_overrun"] == "grow", times
    assert call("sue", "GET", "/batches/longest/departure")["unjudged_seconds"] == 0
    assert len(call("sue", "GET", "/batches/longest/readings?limit=1000")["readings"]) == 1000
    call("pan-1", "POST", "/batches/longest/readings", {"readings": readings[:10_001]}, expect=[400])

    refused = call("pan-1", "PUT", "/batches/early", {"product": "white", "started_at": days_ago(-2)}, expect=[409])
    assert refused["error"] == "starts_in_future", refused
