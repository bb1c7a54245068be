#!/usr/bin/env python3
"""Times the pan floor and a freeze. Run it in an empty folder, with the built program's path in PROGRAM."""
import concurrent.futures
import itertools
import os
import statistics
import sys
import time

sys.path.insert(0, os.path.join(os.path.dirname(os.path.abspath(__file__)), "..", "demo"))
import server
from refinery import STAGES, begin, boil, call, choose_reference, days_ago, history

# These make profiles of the full 500 points.
stages = {**STAGES, "grow": 8899}
unused_seconds = itertools.count()


def time_floor(size):
    began = time.monotonic()
    entries = call("sue", "GET", f"/boiling?limit={size}")["batches"]
    assert len(entries) == size and all(entry["progress"] for entry in entries)
    return time.monotonic() - began


def time_post():
    reading = {"second": next(unused_seconds), "level": 0, "vacuum": 20, "concentration": 66}
    began = time.monotonic()
    call("pan-2", "POST", "/batches/posting/readings", {"readings": [reading]})
    return time.monotonic() - began


def time_freeze():
    call("sue", "DELETE", "/products/white/band/freeze")
    began = time.monotonic()
    assert call("sue", "PUT", "/products/white/band/freeze")["frozen_by"] == "sue"
    return time.monotonic() - began


def time_posts_beside(others):
    posts = []
    while not all(other.done() for other in others):
        posts.append(time_post())
        time.sleep(0.01)
    return posts


def show(what, times):
    print(f"{statistics.median(times):7.3f} s, at worst {max(times):7.3f} s  {what}", flush=True)


with server.running(), concurrent.futures.ThreadPoolExecutor(4) as pool:
    for number in range(101):
        boil(f"good{number}", "pan-1", days_ago(9), history(number, stages, interval=10), sum(stages.values()), passed=True)
    choose_reference("good0", stages)
    begin("posting", "pan-2", days_ago(3), [])
    for number in range(20):
        begin(f"open{number}", "pan-1", days_ago(2), history(200 + number, stages, interval=1)[:3 * 3600])

    show("20 batches of three hours", [time_floor(20) for _ in range(10)])
    show("a post by itself", [time_post() for _ in range(200)])
    refreshes = [pool.submit(time_floor, 20) for _ in range(40)]
    show("a post beside four supervisors who refresh without a pause", time_posts_beside(refreshes))
    show("those refreshes", [refresh.result() for refresh in refreshes])

    freezes = pool.submit(lambda: [time_freeze() for _ in range(20)])
    show("a post beside a supervisor who freezes without a pause", time_posts_beside([freezes]))
    show("those freezes", freezes.result())
    show("20 batches of three hours, with the band frozen", [time_floor(20) for _ in range(10)])

    day = history(0, {**STAGES, "grow": 86_400 - 3600}, interval=1)
    for number in range(100):
        begin(f"day{number}", "pan-1", days_ago(1), day)
    show("100 batches of 24 hours", [time_floor(100) for _ in range(3)])
