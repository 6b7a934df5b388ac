#!/usr/bin/env python3
# Runs the built worker over real sockets, with far more names than an office has. The program's
# path is in PROGRAM.
import contextlib
import http.server
import json
import os
import signal
import subprocess
import threading
import time
import urllib.parse

NAMES = [f"host{n}.example.com" for n in range(int(os.environ.get("NAMES", 500)))]
FOREIGN = {"id": NAMES[0], "name": NAMES[0], "type": "A", "content": "4.4.4.4", "comment": None}


class Internet:
    """What one story's fake witnesses, provider and resolver hold, and what they've been sent."""

    def __init__(self):
        self.address = "8.8.8.8"
        self.records = {NAMES[0]: dict(FOREIGN)}  # A record's id is its name.
        self.moves_during_throttle_to = None  # If it's set, the next update gets a 429.
        self.stalls = False
        self.stalled = threading.Event()
        self.edits = []
        self.calls = []

    def serve(self):
        server = http.server.ThreadingHTTPServer(("127.0.0.1", 0), Services)
        server.internet = self
        server.socket.listen(64)
        threading.Thread(target=server.serve_forever, daemon=True).start()
        return f"http://127.0.0.1:{server.server_port}"


class Services(http.server.BaseHTTPRequestHandler):
    @property
    def internet(self):
        return self.server.internet

    def do_GET(self):
        url = urllib.parse.urlsplit(self.path)
        if url.path == "/ip":
            return self.reply(self.internet.address + "\n")
        [name] = urllib.parse.parse_qs(url.query)["name"]
        found = [self.internet.records[name]] if name in self.internet.records else []
        if url.path == "/resolve":
            answers = [{"type": 1, "data": record["content"]} for record in found]
            return self.reply(json.dumps({"Status": 0, "Answer": answers}))
        if self.internet.stalls:
            return self.stall()
        self.reply(json.dumps({"result": found}))

    def do_POST(self):
        record = self.body()
        self.internet.records[record["name"]] = {**record, "id": record["name"]}
        self.internet.edits.append(record["content"])
        self.reply("{}")

    def do_PATCH(self):
        change = self.body()
        if self.internet.moves_during_throttle_to:
            self.internet.address = self.internet.moves_during_throttle_to
            self.internet.moves_during_throttle_to = None
            return self.reply("{}", 429)
        self.internet.records[self.path.split("/")[-1]].update(change)
        self.internet.edits.append(change["content"])
        self.reply("{}")

    def body(self):
        assert self.headers["Authorization"] == "Bearer placeholder-token"
        return json.loads(self.rfile.read(int(self.headers["Content-Length"])))

    def reply(self, text, status=200):
        if self.path.startswith("/zones/"):
            self.internet.calls.append(self.command)
        self.send_response(status)
        self.send_header("Content-Length", str(len(text)))
        self.end_headers()
        self.wfile.write(text.encode())

    def stall(self):
        self.internet.calls.append(self.command)
        self.send_response(429)
        self.send_header("Content-Length", "50")
        self.end_headers()
        self.internet.stalled.set()
        self.rfile.read(1)  # Until the worker hangs up.

    def log_message(self, *_):
        pass


def write_config(folder, internet, requests=5000, per=1):
    provider = {
        # It's as long as a name may be, and every byte is escaped in its file's name.
        "name": "東" * 21 + "/",
        "url": internet.serve(),
        "token": "placeholder-token",
        "limit": {"requests": requests, "per": per},
        "resolver": internet.serve() + "/resolve",
        "zones": [{"id": "z", "ipv4": NAMES}],
    }
    config = {
        "owner": "office",
        "grace_rounds": 100,
        "timing": {"ask_every": 0.2, "poll_every": 0.2},
        "witnesses": [{"url": internet.serve() + "/ip"} for _ in range(3)],
        "providers": [provider],
    }
    with open(f"{folder}.json", "w") as file:
        json.dump(config, file)


@contextlib.contextmanager
def running_worker(folder, ending=signal.SIGTERM):
    command = [os.environ["PROGRAM"], "--config", f"{folder}.json", "--state", folder]
    with open("log", "a") as log:
        worker = subprocess.Popen(command, stderr=log)
    try:
        yield worker
        worker.send_signal(ending)
        assert worker.wait(10) == -ending
    finally:
        worker.kill()


def read_status(folder):
    with open(f"{folder}/status.json") as file:
        return json.load(file)


def wait_until_published(worker, folder, address):
    deadline, status = time.monotonic() + 60, None
    while time.monotonic() < deadline and worker.poll() is None:
        time.sleep(0.2)
        if os.path.exists(f"{folder}/status.json"):
            status = read_status(folder)
            if status["lagging"] == [NAMES[0]] and status["addresses"][0].get("address") == address:
                return
    raise AssertionError(f"{address} wasn't published: {str(status)[-2000:]}")


def ride_out_grace(worker, folder, address):
    deadline, bad_rounds = time.monotonic() + 120, 0
    while bad_rounds <= 100:
        assert time.monotonic() < deadline and worker.poll() is None, bad_rounds
        time.sleep(0.2)
        status = read_status(folder)
        bad_rounds = status["addresses"][0]["bad_rounds"]
        expected = (address, [NAMES[0]]) if bad_rounds <= 100 else (None, NAMES)
        assert (status["addresses"][0].get("address"), status["lagging"]) == expected, bad_rounds


def names_follow_the_address_through_a_throttle_and_a_grace():
    folder, internet = "following", Internet()
    write_config(folder, internet)
    with running_worker(folder) as worker:
        wait_until_published(worker, folder, "8.8.8.8")
        internet.moves_during_throttle_to = "1.1.1.1"
        internet.address = "9.9.9.9"
        wait_until_published(worker, folder, "1.1.1.1")
        internet.address = "unknown"
        ride_out_grace(worker, folder, "1.1.1.1")
        internet.address = "1.1.1.1"
        wait_until_published(worker, folder, "1.1.1.1")

    owned = len(NAMES) - 1
    assert internet.edits == ["8.8.8.8"] * owned + ["1.1.1.1"] * owned, len(internet.edits)
    assert internet.records[NAMES[0]] == FOREIGN


def runs_share_a_limit_however_they_end():
    folder, internet = "limited", Internet()
    internet.records[NAMES[1]] = {**FOREIGN, "id": NAMES[1], "name": NAMES[1]}

    # Neither of the first two names needs an edit. So the first run makes two listings, which
    # leaves no room for another listing and its edit.
    write_config(folder, internet, requests=3, per=3600)
    for ending in [signal.SIGKILL, signal.SIGTERM, signal.SIGKILL, signal.SIGTERM]:
        with running_worker(folder, ending):
            deadline = time.monotonic() + 60
            while len(internet.calls) < 2 and time.monotonic() < deadline:
                time.sleep(0.1)
            time.sleep(1)

    assert internet.calls == ["GET", "GET"], internet.calls


def a_429_gives_a_pause_even_if_a_stop_cuts_its_body_off():
    folder, internet = "stalled", Internet()
    internet.stalls = True
    write_config(folder, internet)
    for _ in range(2):
        with running_worker(folder):
            assert internet.stalled.wait(60)
            time.sleep(2)

    assert internet.calls == ["GET"], internet.calls


names_follow_the_address_through_a_throttle_and_a_grace()
runs_share_a_limit_however_they_end()
a_429_gives_a_pause_even_if_a_stop_cuts_its_body_off()
