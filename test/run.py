#!/usr/bin/env python3
# Runs the built worker over real sockets, with far more names than an office has. The program's
# path is in PROGRAM.
import http.server
import json
import os
import signal
import subprocess
import threading
import time
import urllib.parse

names = [f"host{n}.example.com" for n in range(int(os.environ.get("NAMES", 500)))]
foreign = {"id": names[0], "name": names[0], "type": "A", "content": "4.4.4.4", "comment": None}
records = {names[0]: dict(foreign)}  # A record's id is its name.
office = {"address": "8.8.8.8", "throttles": False, "stalls": False}
stalled = threading.Event()
edits = []
calls = []


class Services(http.server.BaseHTTPRequestHandler):
    def do_GET(self):
        url = urllib.parse.urlsplit(self.path)
        if url.path == "/ip":
            return self.reply(office["address"] + "\n")
        [name] = urllib.parse.parse_qs(url.query)["name"]
        found = [records[name]] if name in records else []
        if url.path == "/resolve":
            answers = [{"type": 1, "data": record["content"]} for record in found]
            return self.reply(json.dumps({"Status": 0, "Answer": answers}))
        if office["stalls"]:
            return self.stall()
        self.reply(json.dumps({"result": found}))

    def do_POST(self):
        record = self.body()
        records[record["name"]] = {**record, "id": record["name"]}
        edits.append(record["content"])
        self.reply("{}")

    def do_PATCH(self):
        change = self.body()
        if office["throttles"]:
            office.update(address="1.1.1.1", throttles=False)
            return self.reply("{}", 429)
        records[self.path.split("/")[-1]].update(change)
        edits.append(change["content"])
        self.reply("{}")

    def body(self):
        assert self.headers["Authorization"] == "Bearer placeholder-token"
        return json.loads(self.rfile.read(int(self.headers["Content-Length"])))

    def reply(self, text, status=200):
        if self.path.startswith("/zones/"):
            calls.append(self.command)
        self.send_response(status)
        self.send_header("Content-Length", str(len(text)))
        self.end_headers()
        self.wfile.write(text.encode())

    def stall(self):
        calls.append(self.command)
        self.send_response(429)
        self.send_header("Content-Length", "50")
        self.end_headers()
        stalled.set()
        self.rfile.read(1)  # Until the worker hangs up.

    def log_message(self, *_):
        pass


def serve():
    server = http.server.ThreadingHTTPServer(("127.0.0.1", 0), Services)
    server.socket.listen(64)
    threading.Thread(target=server.serve_forever, daemon=True).start()
    return f"http://127.0.0.1:{server.server_port}"


def start_worker(folder):
    with open("config.json", "w") as file:
        json.dump(config, file)
    with open("log", "a") as log:
        return subprocess.Popen([os.environ["PROGRAM"], "--config", "config.json", "--state", folder], stderr=log)


def wait_until_published(address):
    deadline, status = time.monotonic() + 60, None
    while time.monotonic() < deadline and worker.poll() is None:
        time.sleep(0.2)
        if os.path.exists("state/status.json"):
            with open("state/status.json") as file:
                status = json.load(file)
            if status["lagging"] == [names[0]] and status["addresses"][0].get("address") == address:
                return
    raise AssertionError(f"{address} wasn't published: {str(status)[-2000:]}")


def ride_out_grace(address):
    deadline, bad_rounds = time.monotonic() + 120, 0
    while bad_rounds <= 100:
        assert time.monotonic() < deadline and worker.poll() is None, bad_rounds
        time.sleep(0.2)
        with open("state/status.json") as file:
            status = json.load(file)
        bad_rounds = status["addresses"][0]["bad_rounds"]
        expected = (address, [names[0]]) if bad_rounds <= 100 else (None, names)
        assert (status["addresses"][0].get("address"), status["lagging"]) == expected, bad_rounds


provider = {
    "name": "東" * 21 + "/",  # As long as a name may be, and every byte is escaped in its file's name.
    "url": serve(),
    "token": "placeholder-token",
    "limit": {"requests": 5000, "per": 1},
    "resolver": serve() + "/resolve",
    "zones": [{"id": "z", "ipv4": names}],
}
config = {
    "owner": "office",
    "grace_rounds": 100,
    "timing": {"ask_every": 0.2, "poll_every": 0.2},
    "witnesses": [{"url": serve() + "/ip"} for _ in range(3)],
    "providers": [provider],
}
worker = start_worker("state")
try:
    wait_until_published("8.8.8.8")
    office.update(address="9.9.9.9", throttles=True)
    wait_until_published("1.1.1.1")
    office.update(address="unknown")
    ride_out_grace("1.1.1.1")
    office.update(address="1.1.1.1")
    wait_until_published("1.1.1.1")
    worker.terminate()
    assert worker.wait(10) == -signal.SIGTERM
finally:
    worker.kill()

owned = len(names) - 1
assert edits == ["8.8.8.8"] * owned + ["1.1.1.1"] * owned, len(edits)
assert records[names[0]] == foreign

# Runs on one state folder share a limit, however they end. The first makes two listings, which
# leaves no room for another listing and its edit.
provider["limit"] = {"requests": 3, "per": 3600}
calls.clear()
for ending in [signal.SIGKILL, signal.SIGTERM, signal.SIGKILL, signal.SIGTERM]:
    worker = start_worker("limited")
    try:
        deadline = time.monotonic() + 60
        while len(calls) < 2 and time.monotonic() < deadline:
            time.sleep(0.1)
        time.sleep(1)
        worker.send_signal(ending)
        assert worker.wait(10) == -ending
    finally:
        worker.kill()

assert calls == ["GET", "GET"], calls

# A 429 still gives a pause if the worker is stopped before its body ends.
provider["limit"] = {"requests": 5000, "per": 1}
office.update(stalls=True)
calls.clear()
for _ in range(2):
    worker = start_worker("stalled")
    try:
        assert stalled.wait(60)
        time.sleep(2)
        worker.terminate()
        assert worker.wait(10) == -signal.SIGTERM
    finally:
        worker.kill()

assert calls == ["GET"], calls
