#!/usr/bin/env python3
"""Sends a long gauge more watches and marks than five minutes can serve. That takes about seven
minutes and 1 GB of disk.

Usage: slow/out_of_time.py PROGRAM PORT"""
import sys
import time
import urllib.error
from concurrent.futures import ThreadPoolExecutor
from pathlib import Path

sys.path.insert(0, str(Path(__file__).resolve().parent.parent / "test"))
from harness import call, serving_long_gauge, set_watch, status_of

SIZE = 9_900_000
REQUESTS = 400


def marked_by(index):
    """Every fourth request marks the next peak, and the others set a watch."""
    return SIZE - 1 - index // 4 if index % 4 == 0 else None


def status_of_request(index, token):
    time.sleep(index * 0.02)
    if marked_by(index) is None:
        path, body = "watch", {"baseline_seq": 0, "limit_mm": SIZE + index, "silent_after_s": 60}
    else:
        path, body = f"spurious/{marked_by(index)}", None
    try:
        call(f"/gauges/long/{path}", body, token, "PUT", timeout=310)
        return 200
    except urllib.error.HTTPError as refusal:
        return refusal.code


program, port = sys.argv[1:]
with serving_long_gauge(program, port, "long", SIZE) as (token, _):
    set_watch("long", token, 0, SIZE)

    with ThreadPoolExecutor(REQUESTS) as engineers:
        codes = list(engineers.map(status_of_request, range(REQUESTS), [token] * REQUESTS))
    assert set(codes) == {200, 503}, codes
    done = [marked_by(index) for index, code in enumerate(codes) if code == 200]
    status = status_of("long", token)
    assert status["watch"]["number"] == 1 + done.count(None)
    assert status["spurious"] == sorted(seq for seq in done if seq is not None)
print("ok")
