#!/usr/bin/env python3
# Pushes a full rack, of over a million readings, to a gateway on a real socket. The gateway reads
# the form with Python's own parser, and misbehaves for three of the sensors.
import email
import hashlib
import http.server
import json
import os
import random
import subprocess
import threading
import time

RATE = 20
SWEEP_READINGS = 200_000
stepped = [f"PT-{number}" for number in range(48)]
REFUSED, DROPPED_ONCE, CORRUPTED, REVERSED = stepped[:4]


def true_counts(pressure):
    return round(1000 + 500 * pressure + pressure**2)


random.seed(1)
with open("sensors.csv", "w") as sensors:
    sensors.write("sensor,min_raw,max_raw,min_pressure,max_pressure,allowed_dip\n")
    sensors.writelines(f"{name},0,65535,0,100,\n" for name in stepped)
    sensors.write("SWEEP,0,16777215,0,100,0.01\n")

with open("run.csv", "w") as run:
    run.write("sensor,raw,pressure\n")
    for pressure in range(0, 101, 10):
        for name in stepped:
            counts = true_counts(35 if (name, pressure) == (REVERSED, 50) else pressure)
            run.writelines(f"{name},{counts + random.randint(-9, 9)},{pressure}\n" for _ in range(2000))
    for step in range(SWEEP_READINGS):
        run.write(f"SWEEP,{1000 + 80 * step + random.randint(-200, 200)},{step / 2000:.4f}\n")

tables, active, arrivals, dropped = {}, {}, [], []


class Gateway(http.server.BaseHTTPRequestHandler):
    protocol_version = "HTTP/1.1"

    def do_POST(self):
        arrivals.append(time.monotonic())
        body = self.rfile.read(int(self.headers["Content-Length"]))
        {"/tables": self.store, "/activations": self.activate}[self.path](body)

    def store(self, body):
        form = email.message_from_bytes(f"Content-Type: {self.headers['Content-Type']}\r\n\r\n".encode() + body)
        parts = {
            part.get_param("name", header="content-disposition"): part.get_payload(decode=True)
            for part in form.get_payload()
        }
        sensor, file = json.loads(parts["metadata"])["sensor"], parts["table"]
        if sensor == REFUSED:
            return self.reply(422, {"error": "locked"})
        if sensor == DROPPED_ONCE and not dropped:
            dropped.append(sensor)
            self.close_connection = True
            return
        if sensor == CORRUPTED:
            file = file[:-2]

        table_id = f"t{len(tables)}"
        tables[table_id] = (sensor, file)
        self.reply(201, {"table_id": table_id, "sensor": sensor, "sha256": hashlib.sha256(file).hexdigest()})

    def activate(self, body):
        request = json.loads(body)
        sensor, file = tables[request["table_id"]]
        assert sensor == request["sensor"]
        rows = [line.split(",") for line in file.decode().splitlines()[1:]]
        active[sensor] = [(int(raw), float(pressure)) for raw, pressure in rows]
        self.reply(200, {})

    def reply(self, status, value):
        body = json.dumps(value).encode()
        self.send_response(status)
        self.send_header("Content-Length", str(len(body)))
        self.end_headers()
        self.wfile.write(body)

    def log_message(self, *_):
        pass


server = http.server.ThreadingHTTPServer(("127.0.0.1", int(os.environ["PORT"])), Gateway)
threading.Thread(target=server.serve_forever, daemon=True).start()

url = f"http://127.0.0.1:{server.server_port}"
command = [os.environ["PROGRAM"], "--gateway", url, "--rate", str(RATE), "--show-tables", "sensors.csv", "run.csv"]
result = subprocess.run(command, capture_output=True, text=True, timeout=120)
*entries, totals = result.stdout.replace("\n    ", ";").splitlines()
lines = [entry.split(";")[0] for entry in entries]
print(*lines, totals, result.stderr, sep="\n")

expected = dict.fromkeys(stepped + ["SWEEP"], "updated") | {REFUSED: "failed", CORRUPTED: "failed", REVERSED: "rejected"}
assert [tuple(line.split()[:2]) for line in lines] == list(expected.items())
assert (result.returncode, totals, result.stderr) == (3, "46 updated, 1 rejected, 2 failed", "")
assert set(active) == {name for name, status in expected.items() if status == "updated"}
assert all(sensor != REVERSED for sensor, _ in tables.values())
assert all(later - earlier > 1 for earlier, later in zip(arrivals, arrivals[RATE:]))

for entry in entries:
    shown = [row.split(",") for row in entry.split(";")[1:]]
    assert [(int(raw), float(pressure)) for raw, pressure in shown] == active.get(entry.split()[0], [])

sweep = active.pop("SWEEP")
assert len(sweep) > SWEEP_READINGS / 10
assert all(a[0] < b[0] and a[1] <= b[1] for a, b in zip(sweep, sweep[1:]))
assert all(abs(pressure - (raw - 1000) / 160_000) < 0.002 for raw, pressure in sweep)
for table in active.values():
    assert [pressure for _, pressure in table] == list(range(0, 101, 10))
    assert all(abs(raw - true_counts(pressure)) <= 1 for raw, pressure in table)
