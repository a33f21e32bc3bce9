#!/usr/bin/env python3
# Pushes two sensors while the report can't be written, and checks the exit code and the requests.
import hashlib
import http.server
import json
import os
import signal
import subprocess
import threading

checksum = hashlib.sha256(b"raw,pressure\n0,0\n9,9\n").hexdigest()
activated = []


class Gateway(http.server.BaseHTTPRequestHandler):
    def do_POST(self):
        request = self.rfile.read(int(self.headers["Content-Length"])).decode()
        sensor = request.split('"sensor":"')[1].split('"')[0]
        if self.path == "/activations":
            activated.append(sensor)

        receipt = json.dumps({"table_id": "t1", "sensor": sensor, "sha256": checksum}).encode()
        self.send_response(422 if sensor == "REFUSED" else 200)
        self.send_header("Content-Length", str(len(receipt)))
        self.send_header("Connection", "close")
        self.end_headers()
        self.wfile.write(receipt)

    def log_message(self, *_):
        pass


server = http.server.HTTPServer(("127.0.0.1", int(os.environ["PORT"])), Gateway)
threading.Thread(target=server.serve_forever, daemon=True).start()


def push(first, top_counts, output, options):
    with open("sensors.csv", "w") as sensors:
        sensors.write(f"sensor,min_raw,max_raw,min_pressure,max_pressure\n{first},0,9,0,9\nLAST,0,9,0,9\n")
    with open("run.csv", "w") as run:
        run.write(f"sensor,raw,pressure\n{first},0,0\n{first},{top_counts},9\nLAST,0,0\nLAST,9,9\n")

    activated.clear()
    url = f"http://127.0.0.1:{server.server_port}"
    command = [os.environ["PROGRAM"], "--gateway", url, "--rate", "20", *options, "sensors.csv", "run.csv"]
    result = subprocess.run(command, stdout=output, timeout=60)
    print(first, result.returncode, activated)
    return result.returncode, activated


for options in [], ["--show-tables"]:
    with open("/dev/full", "w") as full_disk:
        assert push("SOUND", 9, full_disk, options) == (101, ["SOUND", "LAST"])
        assert push("REJECTED", 10, full_disk, options) == (1, ["LAST"])
        assert push("REFUSED", 9, full_disk, options) == (3, ["LAST"])

    read_end, closed_pipe = os.pipe()
    os.close(read_end)
    assert push("SOUND", 9, closed_pipe, options) == (-signal.SIGPIPE, ["SOUND"])  # A shell shows this as 141.
