#!/usr/bin/env python3
"""Runs the demo's week and the longest possible batch through the built program, with a crash."""
import json
import os
import sys

PROJECT = os.path.join(os.path.dirname(os.path.abspath(__file__)), "..")
sys.path.insert(0, os.path.join(PROJECT, "demo"))
import server
from refinery import STAGES, begin, boil, boil_a_week, call, days_ago, history, leave_one_boiling

with server.running():
    boil_a_week()
    leave_one_boiling()
    with open(os.path.join(PROJECT, "README.md")) as readme:
        shown = readme.read().split("```json")[1].split("```")[0]
    assert call("sue", "GET", "/batches/w8/departure") == json.loads(shown)

    band = call("sue", "GET", "/products/white/band")
    assert call("sue", "PUT", "/products/white/band/freeze") == {"frozen_by": "sue"}

with server.running():
    assert call("sue", "GET", "/products/white/band") == {**band, "frozen_by": "sue"}
    assert call("sue", "DELETE", "/products/white/band/freeze") == {"frozen_by": None}
    assert call("sue", "GET", "/products/white/band") == band

    worst = call("sue", "GET", "/products/white/time-lost")["pans"][0]
    assert (worst["pan"], worst["batches"], worst["lost_seconds"]) == ("pan-2", 4, 2400), worst
    assert max(worst["stages"], key=lambda stage: stage["lost_seconds"])["name"] == "grow", worst

    [poor] = call("sue", "GET", "/products/white/departures")["batches"]
    found = poor["departure"]
    assert poor["batch"]["id"] == "w8", poor
    assert (found["stage"], found["sensor"], found["side"], found["second"]) == ("grow", "vacuum", "below", 4200), found

    [entry] = call("sue", "GET", "/boiling")["batches"]
    so_far = entry["progress"]
    assert entry["batch"]["id"] == "w9" and entry["quiet_seconds"] < 120, entry
    assert so_far["stage"] == "grow" and abs(so_far["lost_seconds"] - 600) <= 60, so_far
    assert [(one["sensor"], one["side"], one["second"]) for one in so_far["out_now"]] == [("vacuum", "below", 4200)], so_far

    # A whole day, with a reading every second.
    day = {**STAGES, "grow": 86_400 - 3600}
    readings = history(0, day, interval=1)
    readings.append({**readings[-1], "second": 86_400})
    longest_start = days_ago(0)
    begin("longest", "pan-1", longest_start, readings)
    so_far = call("sue", "GET", "/batches/longest/progress")
    assert sum(stage["seconds"] for stage in so_far["stages"]) == so_far["second"] == 86_400, so_far
    assert so_far["stage"] == "discharge", so_far
    assert so_far in [entry["progress"] for entry in call("sue", "GET", "/boiling")["batches"]]

    boil("longest", "pan-1", longest_start, [], 86_400, passed=False)
    times = call("sue", "GET", "/batches/longest/stages")
    assert sum(stage["seconds"] for stage in times["stages"]) == 86_400, times
    assert times["longest_overrun"] == "grow", times
    assert call("sue", "GET", "/batches/longest/departure")["unjudged_seconds"] == 0
    assert len(call("sue", "GET", "/batches/longest/readings?limit=1000")["readings"]) == 1000
    call("pan-1", "POST", "/batches/longest/readings", {"readings": readings[:10_001]}, expect=[400])

    refused = call("pan-1", "PUT", "/batches/early", {"product": "white", "started_at": days_ago(-2)}, expect=[409])
    assert refused["error"] == "starts_in_future", refused
