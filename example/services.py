# Stand-ins for three witnesses and a Cloudflare provider, for the example in README.md. They listen
# on this machine only, on four ports from 8701 or the one that's given, and stop after 7 seconds.
import http.server
import json
import sys
import threading
import time
import urllib.parse

FIRST_PORT = int(sys.argv[1]) if len(sys.argv) > 1 else 8701
SIGHTS = ["8.8.8.8", "8.8.8.8", "9.9.9.9"]  # The third witness is wrong.

# The first record is the worker's, and is out of date. The second is someone else's.
RECORDS = {
    "1": {"name": "vpn.example.com", "content": "5.5.5.5", "comment": "address-publisher:main-office"},
    "2": {"name": "www.example.com", "content": "4.4.4.4", "comment": None},
}


class Services(http.server.BaseHTTPRequestHandler):
    def do_GET(self):
        url = urllib.parse.urlsplit(self.path)
        if url.path == "/ip":
            return self.reply(SIGHTS[self.server.server_port - FIRST_PORT] + "\n")
        [name] = urllib.parse.parse_qs(url.query)["name"]
        found = [{"id": id, "type": "A", **each} for id, each in RECORDS.items() if each["name"] == name]
        self.reply(json.dumps({"success": True, "result": found}))

    def do_PATCH(self):
        change = json.loads(self.rfile.read(int(self.headers["Content-Length"])))
        RECORDS[self.path.split("/")[-1]].update(change)
        self.reply(json.dumps({"success": True}))

    def reply(self, text):
        self.send_response(200)
        self.send_header("Content-Length", str(len(text)))
        self.end_headers()
        self.wfile.write(text.encode())

    def log_message(self, *_):
        pass


for port in range(FIRST_PORT, FIRST_PORT + 4):
    server = http.server.ThreadingHTTPServer(("127.0.0.1", port), Services)
    threading.Thread(target=server.serve_forever, daemon=True).start()
time.sleep(7)
