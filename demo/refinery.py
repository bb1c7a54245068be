#!/usr/bin/env python3
"""Plays two pans, the lab and a supervisor against a running server, with made-up boilings."""
import datetime
import json
import os
import random
import urllib.error
import urllib.request

URL = os.environ.get("URL", "http://127.0.0.1:8080")
STAGES = {"charge": 600, "concentrate": 1200, "seed": 600, "grow": 4800, "tighten": 900, "discharge": 300}

# Level, vacuum and concentration at the start of each stage, and at the end of the last.
CORNERS = [(0, 20, 66), (35, 82, 68), (30, 84, 80), (31, 80, 82), (85, 84, 89), (82, 88, 93), (0, 0, 93)]
NOISE = {"level": 0.2, "vacuum": 0.1, "concentration": 0.05}


def token(name):
    return f"demo-token-for-{name}"


def call(caller, method, path, body=None, expect=(200, 201)):
    data = None if body is None else json.dumps(body).encode()
    headers = {"authorization": f"Bearer {token(caller)}", "content-type": "application/json"}
    try:
        reply = urllib.request.urlopen(urllib.request.Request(URL + path, data, headers, method=method), timeout=60)
    except urllib.error.HTTPError as refusal:
        reply = refusal
    with reply:
        text = reply.read()
    assert reply.status in expect, f"{method} {path}: {reply.status} {text[:300]}"
    return json.loads(text)


def history(seed, stages=STAGES, interval=30, leak=range(0)):
    """Returns a batch's readings. Its vacuum is 6 kPa low during the seconds in `leak`."""
    rng, readings, start = random.Random(seed), [], 0
    for seconds, begin, end in zip(stages.values(), CORNERS, CORNERS[1:]):
        for into in range(0, seconds, interval):
            reading = {"second": start + into}
            for (sensor, noise), a, b in zip(NOISE.items(), begin, end):
                reading[sensor] = a + (b - a) * into / seconds + rng.gauss(0, noise)
            if start + into in leak:
                reading["vacuum"] -= 6
            readings.append(reading)
        start += seconds
    return readings


def begin(batch, pan, started_at, readings):
    call(pan, "PUT", f"/batches/{batch}", {"product": "white", "started_at": started_at})
    for at in range(0, len(readings), 10_000):
        call(pan, "POST", f"/batches/{batch}/readings", {"readings": readings[at:at + 10_000]})


def boil(batch, pan, started_at, readings, seconds, passed):
    begin(batch, pan, started_at, readings)
    call(pan, "POST", f"/batches/{batch}/finish", {"seconds": seconds})
    call("lab", "PUT", f"/batches/{batch}/grade", {"label": "A" if passed else "C", "passed": passed})


def choose_reference(batch, stages=STAGES):
    lengths = list(stages.values())
    marks = [{"name": name, "starts_at_second": sum(lengths[:at])} for at, name in enumerate(stages)]
    call("sue", "PUT", "/products/white/reference", {"batch": batch, "stages": marks})


def days_ago(days):
    """Returns 06:00 on that day. A start that's far ahead of the server's clock would be refused."""
    return f"{datetime.datetime.now(datetime.timezone.utc).date() - datetime.timedelta(days)}T06:00:00Z"


def boil_a_week():
    """pan-2 grows crystals slowly, and springs a leak 70 minutes into its last batch."""
    for day in range(1, 9):
        pan = "pan-1" if day % 2 else "pan-2"
        stages = {**STAGES, "grow": 4800 + (day - 1) * (30 if pan == "pan-1" else 150)}
        leak = range(4200, 5700) if day == 8 else range(0)
        readings = history(day, stages, leak=leak)
        boil(f"w{day}", pan, f"2024-03-{day:02}T06:00:00Z", readings, sum(stages.values()), passed=not leak)
    choose_reference("w1")


def leave_one_boiling():
    """pan-1 is 80 minutes into a batch. It was slow to concentrate, and has been leaking for ten minutes."""
    started_at = (datetime.datetime.now(datetime.timezone.utc) - datetime.timedelta(seconds=4800)).isoformat()
    readings = history(9, {**STAGES, "concentrate": 1800}, leak=range(4200, 4801))

    # If the demo has been run before, the batch keeps the start that it has.
    known = call("pan-1", "GET", "/batches/w9", expect=(200, 404))
    begin("w9", "pan-1", known.get("started_at", started_at), [one for one in readings if one["second"] <= 4800])


if __name__ == "__main__":
    boil_a_week()
    leave_one_boiling()
    print("Posted batches w1 to w8 of the product white, and w9, which is still boiling.")
