#!/usr/bin/env python3
"""Tries the built server with what a simulation can't show: real half-closed sockets, real
signals, the largest batches, and a watch and marks on a long series."""
import csv
import http.client
import io
import os
import shutil
import signal
import socket
from concurrent.futures import ThreadPoolExecutor

from harness import (
    LARGEST_BATCH, Server, call, fill_gauge, fit_gauge, log_in, mark, set_watch, status_of, upload,
    width_of,
)

LARGEST_BODY = 1 << 20


def numbers_in_sheet(gauge, token):
    rows = list(csv.DictReader(io.StringIO(call(f"/gauges/{gauge}/readings.csv", token=token))))
    assert all(row["width_mm"] == width_of(row["seq"]) for row in rows)
    return [int(row["seq"]) for row in rows]


def check_largest_batch(token, chunked):
    gauge = "large-chunked" if chunked else "large"
    key = fit_gauge(gauge, token)
    numbers = list(range(LARGEST_BATCH))
    assert upload(gauge, key, range(LARGEST_BATCH + 1), chunked=chunked)[0] == 400
    assert upload(gauge, key, numbers, LARGEST_BODY + 1, chunked)[0] == 413

    # What's lost is only padding or the end of the chunks, so the JSON that arrives is whole.
    for bytes_lost in [1, 2, 5, 8]:
        assert upload(gauge, key, numbers, LARGEST_BODY, chunked, bytes_lost)[0] == 408
    assert numbers_in_sheet(gauge, token) == []

    assert upload(gauge, key, numbers, LARGEST_BODY, chunked) == (
        200,
        {"stored": numbers, "duplicates": [], "conflicts": [], "rejected": []},
    )
    assert numbers_in_sheet(gauge, token) == numbers


def check_largest_bad_batch(token):
    def faulty_width(seq):
        return "null" if seq % 2 else f"{seq}.4" + "9" * 270

    key = fit_gauge("faulty", token)
    numbers = list(range(LARGEST_BATCH))
    rejected = [{"index": n, "field": "width_mm"} for n in numbers[1::2]]
    assert upload("faulty", key, numbers, LARGEST_BODY, width_of=faulty_width) == (
        200,
        {"stored": numbers[::2], "duplicates": [], "conflicts": [], "rejected": rejected},
    )
    assert numbers_in_sheet("faulty", token) == numbers[::2]


def check_largest_batch_of_nans(token):
    def failed_width(seq):
        return "[" + ",".join(["nan"] * 70) + "]" if seq % 2 else width_of(seq)

    key = fit_gauge("failed", token)
    numbers = list(range(LARGEST_BATCH))
    status, acknowledgment = upload("failed", key, numbers, LARGEST_BODY, width_of=failed_width)
    assert status == 200 and [it["index"] for it in acknowledgment["rejected"]] == numbers[1::2]
    assert numbers_in_sheet("failed", token) == numbers[::2]


def check_stop_during_uploads(server, token, stop):
    gauge = stop.name
    key = fit_gauge(gauge, token)

    # The newest batch goes first.
    batches = [list(range(n * LARGEST_BATCH, (n + 1) * LARGEST_BATCH)) for n in range(24)][::-1]
    with ThreadPoolExecutor(4) as loggers:
        tries = [loggers.submit(upload, gauge, key, batch) for batch in batches]
        assert tries[5].result()[0] == 200
        exit_code = server.stop(stop)
    assert exit_code == (0 if stop == signal.SIGTERM else -stop), exit_code

    server.start()
    survivors = set(numbers_in_sheet(gauge, token))
    for batch, first_try in zip(batches, tries):
        was_kept = batch[0] in survivors
        if first_try.result() and first_try.result()[0] == 200:
            assert was_kept and first_try.result()[1]["stored"] == batch
        stored, duplicates = ([], batch) if was_kept else (batch, [])
        assert upload(gauge, key, batch) == (
            200,
            {"stored": stored, "duplicates": duplicates, "conflicts": [], "rejected": []},
        )
    assert numbers_in_sheet(gauge, token) == list(range(len(batches) * LARGEST_BATCH))


def check_stop_during_download(server, gauge, token, stop, http_version):
    """A client has to be able to tell that a sheet was cut off. HTTP/1.0, which some proxies speak,
    has no mark at a body's end, so there only a reset shows it."""
    with socket.socket() as link:
        link.setsockopt(socket.SOL_SOCKET, socket.SO_RCVBUF, 1 << 16)
        link.settimeout(60)
        link.connect(("127.0.0.1", int(os.environ["PORT"])))
        link.sendall(
            f"GET /gauges/{gauge}/readings.csv HTTP/{http_version}\r\nhost: 127.0.0.1\r\n"
            f"authorization: Bearer {token}\r\n\r\n".encode()
        )
        reply = http.client.HTTPResponse(link)
        reply.begin()
        assert reply.status == 200

        # The server can't have finished, since this client has stopped reading.
        server.stop(stop)
        try:
            sheet = reply.read()
        except (http.client.IncompleteRead, ConnectionResetError):
            sheet = None
    server.start()
    assert sheet is None, f"{len(sheet)} bytes passed for a whole sheet"


def check_stops_during_downloads(server, token):
    fill_gauge("long", token, range(400_000))
    for stop in [signal.SIGKILL, signal.SIGTERM]:
        for http_version in ["1.0", "1.1"]:
            check_stop_during_download(server, "long", token, stop, http_version)


def check_watch_during_uploads(server, token):
    """Odd numbers arrive late, all over the series, while the watch reads the even ones."""
    key = fill_gauge("watched", token, range(0, 600_000, 2))
    with ThreadPoolExecutor(4) as loggers:
        batches = [range(first, 600_000, 120) for first in range(1, 40, 2)]
        late = [loggers.submit(upload, "watched", key, batch) for batch in batches]
        late[0].result()
        assert set_watch("watched", token, 0, 1000)["alarm"]
    assert all(sent.result()[0] == 200 for sent in late)

    server.stop(signal.SIGKILL)
    server.start()
    numbers = numbers_in_sheet("watched", token)
    status = status_of("watched", token)
    assert status["readings"] == len(numbers) == 400_000 and status["alarm"]
    assert status["watch"]["breaches"] == sum(n >= 1000 for n in numbers)
    assert status["watch"]["peak"]["seq"] == status["latest"]["seq"] == numbers[-1]


def check_marks_during_uploads(server, token):
    """The peak is marked again and again, while odd numbers arrive late all over the series."""
    key = fill_gauge("marked", token, range(0, 600_000, 2))
    set_watch("marked", token, 0, 1_000_000)
    peaks = list(range(599_990, 600_000, 2))
    with ThreadPoolExecutor(4) as loggers:
        batches = [range(first, 600_000, 120) for first in range(81, 120, 2)]
        late = [loggers.submit(upload, "marked", key, batch) for batch in batches]
        for seq in reversed(peaks):
            assert mark("marked", token, seq)["watch"]["peak"]["seq"] != seq
    assert all(sent.result()[0] == 200 for sent in late)
    for seq in range(599_991, 600_000, 2):
        mark("marked", token, seq)

    server.stop(signal.SIGKILL)
    server.start()
    status = status_of("marked", token)
    assert status["spurious"] == list(range(599_990, 600_000))
    assert status["readings"] == len(numbers_in_sheet("marked", token)) == 400_000
    assert status["watch"]["peak"]["seq"] == status["latest"]["seq"] == 599_989
    assert status["missing"] == 200_000
    assert mark("marked", token, 599_994, "DELETE")["watch"]["peak"]["seq"] == 599_994


def check_backup(server, token):
    """Backs up and restores as README.md says. The original is removed, so this has to go last."""
    key = fill_gauge("copied", token, range(1, 103))
    set_watch("copied", token, 1, 101)
    for seq in range(3, 102):
        mark("copied", token, seq)
    paths = ["/gauges/copied/readings.csv", "/gauges/copied/status", "/gauges/marked/readings.csv"]
    before = [call(path, token=token) for path in paths]

    assert server.stop(signal.SIGTERM) == 0
    shutil.copytree("data", "backup")
    shutil.rmtree("data")
    server.start(DATA="backup")
    assert [call(path, token=token) for path in paths] == before
    assert upload("copied", key, [1])[1]["duplicates"] == [1]


with Server() as running:
    admin_token = log_in()
    check_largest_batch(admin_token, chunked=False)
    check_largest_batch(admin_token, chunked=True)
    check_largest_bad_batch(admin_token)
    check_largest_batch_of_nans(admin_token)
    check_stop_during_uploads(running, admin_token, signal.SIGKILL)
    check_stop_during_uploads(running, admin_token, signal.SIGTERM)
    check_stops_during_downloads(running, admin_token)
    check_watch_during_uploads(running, admin_token)
    check_marks_during_uploads(running, admin_token)
    check_backup(running, admin_token)
