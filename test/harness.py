"""Runs the built server and calls it, for the scripts in test/ and slow/. It takes PROGRAM, PORT
and URL from the environment, where `stet test --scripts` puts them."""
import contextlib
import json
import os
import signal
import socket
import subprocess
import tempfile
import urllib.request

LARGEST_BATCH = 5000
LOGIN = {"name": "admin", "password": "a long password"}


class Server:
    """Runs for the length of a `with` block, in which it may be stopped and started again."""

    def __enter__(self):
        self.start()
        return self

    def __exit__(self, *_):
        self.stop(signal.SIGKILL)

    def start(self, **settings):
        settings |= {"ADMIN_NAME": LOGIN["name"], "ADMIN_PASSWORD": LOGIN["password"]}
        self.process = subprocess.Popen(
            [os.environ["PROGRAM"]], env=os.environ | settings, stdout=subprocess.PIPE
        )
        assert self.process.stdout.readline(), "the server didn't start"

    def stop(self, stop_signal):
        """Returns its exit code."""
        self.process.send_signal(stop_signal)
        return self.process.wait(30)


@contextlib.contextmanager
def serving_long_gauge(program, port, gauge, size):
    """Runs a server on temporary data, with one gauge whose readings are numbered from 0. Yields
    the admin's token and the logger's key."""
    with tempfile.TemporaryDirectory() as folder:
        os.environ.update(PROGRAM=program, PORT=port, URL=f"http://127.0.0.1:{port}", DATA=folder)
        with Server():
            token = log_in()
            yield token, fill_gauge(gauge, token, range(size))


def call(path, body=None, token=None, method=None, timeout=60):
    headers = {"content-type": "application/json"}
    if token:
        headers["authorization"] = f"Bearer {token}"
    data = None if body is None else json.dumps(body).encode()
    request = urllib.request.Request(os.environ["URL"] + path, data, headers, method=method)
    with urllib.request.urlopen(request, timeout=timeout) as reply:
        return reply.read().decode("utf-8-sig")


def width_of(seq):
    return f"{seq}.5"


def in_chunks(body):
    chunks = [body[at : at + 1000] for at in range(0, len(body), 1000)] + [""]
    return "".join(f"{len(chunk):x}\r\n{chunk}\r\n" for chunk in chunks)


def upload(gauge, key, numbers, body_size=0, chunked=False, bytes_lost=0, width_of=width_of):
    """Sends a batch and half-closes. Returns the status and the body, or None if no reply came."""
    time_field = '"taken_at":"2027-03-01T08:00:00Z"'
    readings = ",".join(f'{{"seq":{n},{time_field},"width_mm":{width_of(n)}}}' for n in numbers)
    body = f'{{"readings":[{readings}]}}'.ljust(body_size)
    framing = "transfer-encoding: chunked" if chunked else f"content-length: {len(body)}"
    request = (
        f"POST /gauges/{gauge}/readings HTTP/1.1\r\nhost: 127.0.0.1\r\n"
        f"authorization: Bearer {key}\r\ncontent-type: application/json\r\n"
        f"{framing}\r\n\r\n{in_chunks(body) if chunked else body}"
    )
    try:
        with socket.create_connection(("127.0.0.1", int(os.environ["PORT"])), 60) as link:
            link.sendall(request[: len(request) - bytes_lost].encode())
            link.shutdown(socket.SHUT_WR)
            reply = link.makefile("rb").read()
        return int(reply.split()[1]), json.loads(reply.partition(b"\r\n\r\n")[2])
    except (OSError, IndexError, ValueError):
        return None


def log_in():
    return json.loads(call("/login", LOGIN))["token"]


def fit_gauge(name, token):
    call("/gauges", {"name": name, "bridge": "Mill Lane", "logger": name}, token)
    return json.loads(call(f"/loggers/{name}/key", {}, token))["key"]


def fill_gauge(name, token, numbers):
    """Fits a gauge, uploads these readings to it, and returns its logger's key."""
    key = fit_gauge(name, token)
    for at in range(0, len(numbers), LARGEST_BATCH):
        assert upload(name, key, numbers[at : at + LARGEST_BATCH])[0] == 200
    return key


def status_of(gauge, token):
    return json.loads(call(f"/gauges/{gauge}/status", token=token))


def set_watch(gauge, token, baseline_seq, limit_mm):
    watch = {"baseline_seq": baseline_seq, "limit_mm": limit_mm, "silent_after_s": 86400}
    return json.loads(call(f"/gauges/{gauge}/watch", watch, token, "PUT", timeout=300))


def mark(gauge, token, seq, method="PUT"):
    return json.loads(call(f"/gauges/{gauge}/spurious/{seq}", None, token, method, timeout=300))
