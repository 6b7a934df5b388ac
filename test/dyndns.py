#!/usr/bin/env python3
# Runs the built worker against a dyndns2 service over real sockets, with far more names than an
# office has. The program's path is in PROGRAM.
import http.server
import json
import os
import signal
import subprocess
import threading
import time
import urllib.parse

names = [f"host{n}.example.com" for n in range(int(os.environ.get("NAMES", 300)))]
entry = "東" * 21 + "/"  # As long as a name may be, and every byte is escaped in its file's name.
office = {"address": "8.8.8.8", "refusal": None}
records = {}
updates = []


class Services(http.server.BaseHTTPRequestHandler):
    def do_GET(self):
        url = urllib.parse.urlsplit(self.path)
        query = dict(urllib.parse.parse_qsl(url.query))
        if url.path == "/ip":
            return self.reply(office["address"] + "\n")
        if url.path == "/resolve":
            answers = [{"type": 1, "data": records.get(query["name"], "5.5.5.5")}]
            return self.reply(json.dumps({"Status": 0, "Answer": answers}))

        assert self.headers["Authorization"] == "Basic YW5uOnBsYWNlaG9sZGVy"
        assert self.headers["User-Agent"].startswith("address-publisher")
        assert url.path == "/nic/update" and query["system"] == "dyndns"
        updates.append((query["hostname"], query["myip"]))
        if office["refusal"]:
            return self.reply(office["refusal"], length=100)  # The body breaks off.
        records[query["hostname"]] = query["myip"]
        self.send_response(200)  # With no length, as many of these services answer.
        self.end_headers()
        self.wfile.write(f"good {query['myip']}".encode())

    def reply(self, text, length=None):
        self.send_response(200)
        self.send_header("Content-Length", str(length or len(text)))
        self.end_headers()
        self.wfile.write(text.encode())

    def log_message(self, *_):
        pass


def run_until(state, ending):
    with open("dyndns.log", "a") as log:
        worker = subprocess.Popen(command, stderr=log)
    try:
        deadline, seen = time.monotonic() + 60 + len(names) / 10, None
        while seen != {state}:
            assert time.monotonic() < deadline and worker.poll() is None, seen
            time.sleep(0.2)
            if os.path.exists("dyndns/status.json"):
                with open("dyndns/status.json") as file:
                    seen = {name["state"] for name in json.load(file)["names"]}
        assert resume() == 2
        worker.send_signal(ending)
        assert worker.wait(10) == -ending
    finally:
        worker.kill()
    os.remove("dyndns/status.json")  # So that the next run isn't judged by this one's status.


def resume():
    run = subprocess.run(command + ["--resume", entry], capture_output=True, timeout=30)
    assert run.stdout == b""
    return run.returncode


server = http.server.ThreadingHTTPServer(("127.0.0.1", 0), Services)
server.socket.listen(64)
threading.Thread(target=server.serve_forever, daemon=True).start()
site = f"http://127.0.0.1:{server.server_port}"
provider = {
    "name": entry,
    "api": "dyndns2",
    "url": site + "/nic/update?system=dyndns",
    "username": "ann",
    "token": "placeholder",
    "limit": {"requests": 5000, "per": 1},
    "resolver": site + "/resolve",
    "names": names,
}
config = {
    "owner": "office",
    "timing": {"ask_every": 0.2, "poll_every": 0.2},
    "witnesses": [{"url": site + "/ip"}],
    "providers": [provider],
}
with open("dyndns.json", "w") as file:
    json.dump(config, file)
command = [os.environ["PROGRAM"], "--config", "dyndns.json", "--state", "dyndns"]

run_until("current", signal.SIGKILL)
assert updates == [(name, "8.8.8.8") for name in names], len(updates)

# DNS falls behind, but no accepted update is repeated.
updates.clear()
records.clear()
run_until("propagating", signal.SIGTERM)
assert updates == [], len(updates)

office.update(address="9.9.9.9", refusal="abuse\n")
run_until("halted", signal.SIGKILL)
office.update(refusal=None)
run_until("halted", signal.SIGTERM)
assert updates == [(names[0], "9.9.9.9")], len(updates)

updates.clear()
assert resume() == 0
run_until("current", signal.SIGTERM)
assert updates == [(name, "9.9.9.9") for name in names], len(updates)
