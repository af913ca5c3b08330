#!/usr/bin/env python3
"""Fills one gauge to its quota, downloads it, watches it and marks it. That takes about four minutes
and 1 GB of disk.

Usage: slow/full_gauge.py PROGRAM PORT"""
import json
import sys
import time
from concurrent.futures import ThreadPoolExecutor
from pathlib import Path

sys.path.insert(0, str(Path(__file__).resolve().parent.parent / "test"))
from harness import (
    LARGEST_BATCH, call, fit_gauge, mark, serving_long_gauge, set_watch, status_of, upload, width_of
)

QUOTA = 10_000_000


def upload_until_done(requests, gauge, token):
    key = fit_gauge(gauge, token)
    seq = 0
    while not all(request.done() for request in requests):
        began = time.monotonic()
        assert upload(gauge, key, [seq])[0] == 200
        assert time.monotonic() - began < 2
        seq += 1


def check_watches(token):
    """Ten watches take longer than an upload may wait, so they mustn't hold the store meanwhile."""
    with ThreadPoolExecutor(10) as engineers:
        watches = [engineers.submit(set_watch, "full", token, n, QUOTA) for n in range(10)]
        upload_until_done(watches, "other", token)
    assert sorted(watch.result()["watch"]["number"] for watch in watches) == list(range(1, 11))
    strict = set_watch("full", token, 0, 1)["watch"]
    assert (strict["number"], strict["breaches"]) == (len(watches) + 1, QUOTA - 1)

    began = time.monotonic()
    [status] = json.loads(call("/statuses?attention=true", token=token))["statuses"]
    assert time.monotonic() - began < 0.25
    assert (status["readings"], status["missing"]) == (QUOTA, 0)
    assert status["watch"]["peak"]["seq"] == status["latest"]["seq"] == QUOTA - 1


def check_marks(token):
    """Each of the last ten marks is on the peak, and so has the whole series read again."""
    # They're all breaches, which can't be marked until they're signed off.
    number = status_of("full", token)["watch"]["number"]
    seen = {"watch": number, "breaches": QUOTA - 1, "note": "Seen"}
    call("/gauges/full/sign-off", seen, token)

    marks = list(range(QUOTA - 100, QUOTA))
    with ThreadPoolExecutor(1) as engineer:
        replies = [engineer.submit(mark, "full", token, n) for n in marks[:90] + marks[:89:-1]]
        upload_until_done(replies, "another", token)
    assert not any(reply.result()["alarm"] for reply in replies)

    began = time.monotonic()
    status = status_of("full", token)
    unmarked = mark("full", token, QUOTA - 1, "DELETE")
    assert time.monotonic() - began < 0.5
    assert (status["readings"], status["missing"], status["spurious"]) == (QUOTA, 0, marks)
    assert status["watch"]["peak"]["seq"] == status["latest"]["seq"] == QUOTA - 101
    assert status["watch"]["breaches"] == QUOTA - 101
    assert unmarked["watch"]["peak"]["seq"] == QUOTA - 1 and unmarked["alarm"]


program, port = sys.argv[1:]
with serving_long_gauge(program, port, "full", QUOTA) as (token, key):
    # The second try would succeed if the first had left its reading behind.
    for _ in range(2):
        assert upload("full", key, [0, QUOTA])[1]["error"] == "gauge_full"
    scattered = list(range(0, QUOTA, QUOTA // LARGEST_BATCH))
    assert upload("full", key, scattered)[1]["duplicates"] == scattered

    rows = call("/gauges/full/readings.csv", token=token).splitlines()[1:]
    assert len(rows) == QUOTA
    assert all(row == f"{n},2027-03-01T08:00:00Z,{width_of(n)}" for n, row in enumerate(rows))
    check_watches(token)
    check_marks(token)
print("ok")
