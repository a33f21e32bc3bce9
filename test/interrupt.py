#!/usr/bin/env python3
# Presses Ctrl-C while the program is busy between two requests, which a simulation can't do, since
# work takes no time there. To hold the program at that point, its report is left unread.
import hashlib
import http.server
import json
import os
import signal
import subprocess
import threading

REJECTED_COUNT = 20_000  # Their lines are more than a pipe holds.
names = ["FIRST"] + [f"SPARE-{number}" for number in range(REJECTED_COUNT)] + ["LAST"]

with open("sensors.csv", "w") as sensors:
    sensors.write("sensor,min_raw,max_raw,min_pressure,max_pressure\n")
    sensors.writelines(f"{name},0,9,0,9\n" for name in names)

with open("run.csv", "w") as run:
    run.write("sensor,raw,pressure\nFIRST,0,0\nFIRST,9,9\nLAST,0,0\nLAST,9,9\n")

checksum = hashlib.sha256(b"raw,pressure\n0,0\n9,9\n").hexdigest()
receipt = json.dumps({"table_id": "t1", "sensor": "FIRST", "sha256": checksum}).encode()
paths = []


class Gateway(http.server.BaseHTTPRequestHandler):
    protocol_version = "HTTP/1.1"

    def do_POST(self):
        paths.append(self.path)
        self.rfile.read(int(self.headers["Content-Length"]))
        self.send_response(200)
        self.send_header("Content-Length", str(len(receipt)))
        self.end_headers()
        self.wfile.write(receipt)

    def log_message(self, *_):
        pass


server = http.server.HTTPServer(("127.0.0.1", int(os.environ["PORT"])), Gateway)
server.timeout = 60
serving = threading.Thread(target=server.handle_request, daemon=True)  # The connection is kept open.
serving.start()

# A program inherits an ignored Ctrl-C, as from a script that's run in the background.
signal.signal(signal.SIGINT, signal.default_int_handler)

url = f"http://127.0.0.1:{server.server_port}"
command = [os.environ["PROGRAM"], "--gateway", url, "--rate", "1000", "sensors.csv", "run.csv"]
with subprocess.Popen(command, stdout=subprocess.PIPE, text=True) as program:
    first = program.stdout.readline()
    program.send_signal(signal.SIGINT)
    *rejected, last, totals = program.stdout.read().splitlines()

serving.join()
print(first, last, totals, paths, sep="\n")
assert paths == ["/tables", "/activations"]
assert first.split()[:2] == ["FIRST", "updated"] and len(rejected) == REJECTED_COUNT
assert last.split()[:3] == ["LAST", "failed", "unchanged,"]
assert (program.returncode, totals) == (-signal.SIGINT, f"1 updated, {REJECTED_COUNT} rejected, 1 failed")
