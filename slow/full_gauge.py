#!/usr/bin/env python3
"""Fills one gauge to its quota, downloads it and watches it. That takes about three minutes and
1 GB of disk.

Usage: slow/full_gauge.py PROGRAM PORT"""
import json
import os
import sys
import tempfile
import time
from concurrent.futures import ThreadPoolExecutor
from pathlib import Path

sys.path.insert(0, str(Path(__file__).resolve().parent.parent / "test"))
from real_sockets import LARGEST_BATCH, call, fit_gauge, log_in, set_watch, start, upload, width_of

QUOTA = 10_000_000


def check_watches(token):
    """Ten watches take longer than an upload may wait, so they mustn't hold the store meanwhile."""
    key = fit_gauge("other", token)
    with ThreadPoolExecutor(10) as engineers:
        watches = [engineers.submit(set_watch, "full", token, n, QUOTA) for n in range(10)]
        seq = 0
        while not all(watch.done() for watch in watches):
            began = time.monotonic()
            assert upload("other", key, [seq])[0] == 200
            assert time.monotonic() - began < 2
            seq += 1
    assert sorted(watch.result()["watch"]["number"] for watch in watches) == list(range(1, 11))
    assert set_watch("full", token, 0, 1)["watch"]["breaches"] == QUOTA - 1

    began = time.monotonic()
    [status] = json.loads(call("/statuses?attention=true", token=token))["statuses"]
    assert time.monotonic() - began < 0.25
    assert (status["readings"], status["missing"]) == (QUOTA, 0)
    assert status["watch"]["peak"]["seq"] == status["latest"]["seq"] == QUOTA - 1


program, port = sys.argv[1:]
with tempfile.TemporaryDirectory() as folder:
    os.environ.update(PROGRAM=program, PORT=port, URL=f"http://127.0.0.1:{port}", DATA=folder)
    server = start()
    try:
        token = log_in()
        key = fit_gauge("full", token)
        for first in range(0, QUOTA, LARGEST_BATCH):
            assert upload("full", key, range(first, first + LARGEST_BATCH))[0] == 200

        # The second try would succeed if the first had left its reading behind.
        for _ in range(2):
            assert upload("full", key, [0, QUOTA])[1]["error"] == "gauge_full"
        scattered = list(range(0, QUOTA, QUOTA // LARGEST_BATCH))
        assert upload("full", key, scattered)[1]["duplicates"] == scattered

        rows = call("/gauges/full/readings.csv", token=token).splitlines()[1:]
        assert len(rows) == QUOTA
        assert all(row == f"{n},2027-03-01T08:00:00Z,{width_of(n)}" for n, row in enumerate(rows))
        check_watches(token)
    finally:
        server.kill()
        server.wait()
print("ok")
