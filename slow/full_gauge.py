#!/usr/bin/env python3
"""Fills one gauge to its quota, and downloads it. That takes about two minutes and 1 GB of disk.

Usage: slow/full_gauge.py PROGRAM PORT"""
import os
import sys
import tempfile
from pathlib import Path

sys.path.insert(0, str(Path(__file__).resolve().parent.parent / "test"))
from real_sockets import LARGEST_BATCH, call, fit_gauge, log_in, start, upload, width_of

QUOTA = 10_000_000

program, port = sys.argv[1:]
with tempfile.TemporaryDirectory() as folder:
    os.environ.update(PROGRAM=program, PORT=port, URL=f"http://127.0.0.1:{port}", DATA=folder)
    server = start()
    try:
        token = log_in()
        key = fit_gauge("full", token)
        for first in range(0, QUOTA, LARGEST_BATCH):
            assert upload("full", key, range(first, first + LARGEST_BATCH))[0] == 200

        # The second try would succeed if the first had left its reading behind.
        for _ in range(2):
            assert upload("full", key, [0, QUOTA])[1]["error"] == "gauge_full"
        scattered = list(range(0, QUOTA, QUOTA // LARGEST_BATCH))
        assert upload("full", key, scattered)[1]["duplicates"] == scattered

        rows = call("/gauges/full/readings.csv", token=token).splitlines()[1:]
        assert len(rows) == QUOTA
        assert all(row == f"{n},2027-03-01T08:00:00Z,{width_of(n)}" for n, row in enumerate(rows))
    finally:
        server.kill()
        server.wait()
print("ok")
