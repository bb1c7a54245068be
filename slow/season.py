#!/usr/bin/env python3
"""Times the largest reports. Run it in an empty folder, with the built program's path in PROGRAM."""
import concurrent.futures
import datetime
import os
import sys
import time

sys.path.insert(0, os.path.join(os.path.dirname(os.path.abspath(__file__)), "..", "demo"))
import server
from refinery import STAGES, boil, call, choose_reference, history

# These make profiles of the full 500 points.
stages = {**STAGES, "grow": 4899}
histories = [history(seed, stages, interval=10, leak=range(4000, 5000) if seed == 3 else range(0)) for seed in range(4)]


def start(number):
    return (datetime.datetime(2026, 1, 1) + datetime.timedelta(hours=number)).isoformat() + "Z"


def boil_numbered(number):
    boil(f"b{number}", "pan-1", start(number), histories[number % 4], sum(stages.values()), passed=number % 4 != 3)


def timed(path, expect=(200,)):
    began = time.monotonic()
    reply = call("sue", "GET", path, expect=expect)
    print(f"{time.monotonic() - began:6.2f} s  {path}", flush=True)
    return reply


with server.running(), concurrent.futures.ThreadPoolExecutor(4) as pool:
    list(pool.map(boil_numbered, range(5001)))
    choose_reference("b0", stages)
    assert timed("/products/white/time-lost", expect=[422])["error"] == "period_too_long"
    assert timed(f"/products/white/time-lost?from={start(1)}")["all_pans"]["batches"] == 5000
    assert len(timed("/products/white/band")["batches"]) == 100
    assert timed("/batches/b4/departure")["departure"] is None
    poor = timed("/products/white/departures?limit=1000")["batches"]
    assert len(poor) == 1000 and all(one["departure"]["sensor"] == "vacuum" for one in poor)

    call("sue", "PUT", "/products/white/band/freeze")
    print("With the band frozen:")
    assert len(timed("/products/white/band")["batches"]) == 100
    assert len(timed("/batches/b5000/departure")["band_batches"]) == 99
    assert timed("/products/white/departures?limit=1000")["batches"] == poor

    # Pans go on posting while supervisors read the largest report.
    reports = [pool.submit(timed, f"/products/white/time-lost?from={start(1)}") for _ in range(3)]
    began = time.monotonic()
    for number in range(5001, 5011):
        boil(f"b{number}", "pan-2", start(0), histories[0], sum(stages.values()), passed=True)
    print(f"{time.monotonic() - began:6.2f} s  ten more batches, beside three reports")
    assert all(report.result()["all_pans"]["batches"] == 5000 for report in reports)
