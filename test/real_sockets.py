#!/usr/bin/env python3
"""Tries the built server with what a simulation can't show: real half-closed sockets, real
signals, the largest batches, and a watch and marks on a long series."""
import csv
import http.client
import io
import json
import os
import signal
import socket
import subprocess
import urllib.request
from concurrent.futures import ThreadPoolExecutor

LARGEST_BATCH = 5000
LARGEST_BODY = 1 << 20
LOGIN = {"name": "admin", "password": "a long password"}


def start():
    settings = {"ADMIN_NAME": LOGIN["name"], "ADMIN_PASSWORD": LOGIN["password"]}
    process = subprocess.Popen(
        [os.environ["PROGRAM"]], env=os.environ | settings, stdout=subprocess.PIPE
    )
    assert process.stdout.readline(), "the server didn't start"
    return process


def call(path, body=None, token=None, method=None, timeout=60):
    headers = {"content-type": "application/json"}
    if token:
        headers["authorization"] = f"Bearer {token}"
    data = None if body is None else json.dumps(body).encode()
    request = urllib.request.Request(os.environ["URL"] + path, data, headers, method=method)
    with urllib.request.urlopen(request, timeout=timeout) as reply:
        return reply.read().decode("utf-8-sig")


def width_of(seq):
    return f"{seq}.5"


def in_chunks(body):
    chunks = [body[at : at + 1000] for at in range(0, len(body), 1000)] + [""]
    return "".join(f"{len(chunk):x}\r\n{chunk}\r\n" for chunk in chunks)


def upload(gauge, key, numbers, body_size=0, chunked=False, bytes_lost=0, width_of=width_of):
    """Sends a batch and half-closes. Returns the status and the body, or None if no reply came."""
    time_field = '"taken_at":"2027-03-01T08:00:00Z"'
    readings = ",".join(f'{{"seq":{n},{time_field},"width_mm":{width_of(n)}}}' for n in numbers)
    body = f'{{"readings":[{readings}]}}'.ljust(body_size)
    framing = "transfer-encoding: chunked" if chunked else f"content-length: {len(body)}"
    request = (
        f"POST /gauges/{gauge}/readings HTTP/1.1\r\nhost: 127.0.0.1\r\n"
        f"authorization: Bearer {key}\r\ncontent-type: application/json\r\n"
        f"{framing}\r\n\r\n{in_chunks(body) if chunked else body}"
    )
    try:
        with socket.create_connection(("127.0.0.1", int(os.environ["PORT"])), 60) as link:
            link.sendall(request[: len(request) - bytes_lost].encode())
            link.shutdown(socket.SHUT_WR)
            reply = link.makefile("rb").read()
        return int(reply.split()[1]), json.loads(reply.partition(b"\r\n\r\n")[2])
    except (OSError, IndexError, ValueError):
        return None


def numbers_in_sheet(gauge, token):
    rows = list(csv.DictReader(io.StringIO(call(f"/gauges/{gauge}/readings.csv", token=token))))
    assert all(row["width_mm"] == width_of(row["seq"]) for row in rows)
    return [int(row["seq"]) for row in rows]


def fit_gauge(name, token):
    call("/gauges", {"name": name, "bridge": "Mill Lane", "logger": name}, token)
    return json.loads(call(f"/loggers/{name}/key", {}, token))["key"]


def check_largest_batch(token, chunked):
    gauge = "large-chunked" if chunked else "large"
    key = fit_gauge(gauge, token)
    numbers = list(range(LARGEST_BATCH))
    assert upload(gauge, key, range(LARGEST_BATCH + 1), chunked=chunked)[0] == 400
    assert upload(gauge, key, numbers, LARGEST_BODY + 1, chunked)[0] == 413

    # What's lost is only padding or the end of the chunks, so the JSON that arrives is whole.
    for bytes_lost in [1, 2, 5, 8]:
        assert upload(gauge, key, numbers, LARGEST_BODY, chunked, bytes_lost)[0] == 408
    assert numbers_in_sheet(gauge, token) == []

    assert upload(gauge, key, numbers, LARGEST_BODY, chunked) == (
        200,
        {"stored": numbers, "duplicates": [], "conflicts": [], "rejected": []},
    )
    assert numbers_in_sheet(gauge, token) == numbers


def check_largest_bad_batch(token):
    def faulty_width(seq):
        return "null" if seq % 2 else f"{seq}.4" + "9" * 270

    key = fit_gauge("faulty", token)
    numbers = list(range(LARGEST_BATCH))
    rejected = [{"index": n, "field": "width_mm"} for n in numbers[1::2]]
    assert upload("faulty", key, numbers, LARGEST_BODY, width_of=faulty_width) == (
        200,
        {"stored": numbers[::2], "duplicates": [], "conflicts": [], "rejected": rejected},
    )
    assert numbers_in_sheet("faulty", token) == numbers[::2]


def check_largest_batch_of_nans(token):
    def failed_width(seq):
        return "[" + ",".join(["nan"] * 70) + "]" if seq % 2 else width_of(seq)

    key = fit_gauge("failed", token)
    numbers = list(range(LARGEST_BATCH))
    status, acknowledgment = upload("failed", key, numbers, LARGEST_BODY, width_of=failed_width)
    assert status == 200 and [it["index"] for it in acknowledgment["rejected"]] == numbers[1::2]
    assert numbers_in_sheet("failed", token) == numbers[::2]


def check_stop_during_uploads(token, stop):
    global server
    gauge = stop.name
    key = fit_gauge(gauge, token)

    # The newest batch goes first.
    batches = [list(range(n * LARGEST_BATCH, (n + 1) * LARGEST_BATCH)) for n in range(24)][::-1]
    with ThreadPoolExecutor(4) as loggers:
        tries = [loggers.submit(upload, gauge, key, batch) for batch in batches]
        assert tries[5].result()[0] == 200
        server.send_signal(stop)
        exit_code = server.wait(30)
    assert exit_code == (0 if stop == signal.SIGTERM else -stop), exit_code

    server = start()
    survivors = set(numbers_in_sheet(gauge, token))
    for batch, first_try in zip(batches, tries):
        was_kept = batch[0] in survivors
        if first_try.result() and first_try.result()[0] == 200:
            assert was_kept and first_try.result()[1]["stored"] == batch
        stored, duplicates = ([], batch) if was_kept else (batch, [])
        assert upload(gauge, key, batch) == (
            200,
            {"stored": stored, "duplicates": duplicates, "conflicts": [], "rejected": []},
        )
    assert numbers_in_sheet(gauge, token) == list(range(len(batches) * LARGEST_BATCH))


def check_stop_during_download(gauge, token, stop, http_version):
    """A client has to be able to tell that a sheet was cut off. HTTP/1.0, which some proxies speak,
    has no mark at a body's end, so there only a reset shows it."""
    global server
    with socket.socket() as link:
        link.setsockopt(socket.SOL_SOCKET, socket.SO_RCVBUF, 1 << 16)
        link.settimeout(60)
        link.connect(("127.0.0.1", int(os.environ["PORT"])))
        link.sendall(
            f"GET /gauges/{gauge}/readings.csv HTTP/{http_version}\r\nhost: 127.0.0.1\r\n"
            f"authorization: Bearer {token}\r\n\r\n".encode()
        )
        reply = http.client.HTTPResponse(link)
        reply.begin()
        assert reply.status == 200

        # The server can't have finished, since this client has stopped reading.
        server.send_signal(stop)
        server.wait(30)
        try:
            sheet = reply.read()
        except (http.client.IncompleteRead, ConnectionResetError):
            sheet = None
    server = start()
    assert sheet is None, f"{len(sheet)} bytes passed for a whole sheet"


def check_stops_during_downloads(token):
    key = fit_gauge("long", token)
    for first in range(0, 400_000, LARGEST_BATCH):
        assert upload("long", key, range(first, first + LARGEST_BATCH))[0] == 200
    for stop in [signal.SIGKILL, signal.SIGTERM]:
        for http_version in ["1.0", "1.1"]:
            check_stop_during_download("long", token, stop, http_version)


def set_watch(gauge, token, baseline_seq, limit_mm):
    watch = {"baseline_seq": baseline_seq, "limit_mm": limit_mm, "silent_after_s": 86400}
    return json.loads(call(f"/gauges/{gauge}/watch", watch, token, "PUT", timeout=300))


def check_watch_during_uploads(token):
    """Odd numbers arrive late, all over the series, while the watch reads the even ones."""
    global server
    key = fit_gauge("watched", token)
    for first in range(0, 600_000, 2 * LARGEST_BATCH):
        assert upload("watched", key, range(first, first + 2 * LARGEST_BATCH, 2))[0] == 200
    with ThreadPoolExecutor(4) as loggers:
        batches = [range(first, 600_000, 120) for first in range(1, 40, 2)]
        late = [loggers.submit(upload, "watched", key, batch) for batch in batches]
        late[0].result()
        assert set_watch("watched", token, 0, 1000)["alarm"]
    assert all(sent.result()[0] == 200 for sent in late)

    server.kill()
    server.wait()
    server = start()
    numbers = numbers_in_sheet("watched", token)
    status = json.loads(call("/gauges/watched/status", token=token))
    assert status["readings"] == len(numbers) == 400_000 and status["alarm"]
    assert status["watch"]["breaches"] == sum(n >= 1000 for n in numbers)
    assert status["watch"]["peak"]["seq"] == status["latest"]["seq"] == numbers[-1]


def mark(gauge, token, seq, method="PUT"):
    return json.loads(call(f"/gauges/{gauge}/spurious/{seq}", None, token, method, timeout=300))


def check_marks_during_uploads(token):
    """The peak is marked again and again, while odd numbers arrive late all over the series."""
    global server
    key = fit_gauge("marked", token)
    for first in range(0, 600_000, 2 * LARGEST_BATCH):
        assert upload("marked", key, range(first, first + 2 * LARGEST_BATCH, 2))[0] == 200
    set_watch("marked", token, 0, 1_000_000)
    peaks = list(range(599_990, 600_000, 2))
    with ThreadPoolExecutor(4) as loggers:
        batches = [range(first, 600_000, 120) for first in range(81, 120, 2)]
        late = [loggers.submit(upload, "marked", key, batch) for batch in batches]
        for seq in reversed(peaks):
            assert mark("marked", token, seq)["watch"]["peak"]["seq"] != seq
    assert all(sent.result()[0] == 200 for sent in late)
    for seq in range(599_991, 600_000, 2):
        mark("marked", token, seq)

    server.kill()
    server.wait()
    server = start()
    status = json.loads(call("/gauges/marked/status", token=token))
    assert status["spurious"] == list(range(599_990, 600_000))
    assert status["readings"] == len(numbers_in_sheet("marked", token)) == 400_000
    assert status["watch"]["peak"]["seq"] == status["latest"]["seq"] == 599_989
    assert status["missing"] == 200_000
    assert mark("marked", token, 599_994, "DELETE")["watch"]["peak"]["seq"] == 599_994


def log_in():
    return json.loads(call("/login", LOGIN))["token"]


if __name__ == "__main__":
    server = start()
    try:
        admin_token = log_in()
        check_largest_batch(admin_token, chunked=False)
        check_largest_batch(admin_token, chunked=True)
        check_largest_bad_batch(admin_token)
        check_largest_batch_of_nans(admin_token)
        check_stop_during_uploads(admin_token, signal.SIGKILL)
        check_stop_during_uploads(admin_token, signal.SIGTERM)
        check_stops_during_downloads(admin_token)
        check_watch_during_uploads(admin_token)
        check_marks_during_uploads(admin_token)
    finally:
        server.kill()
        server.wait()
