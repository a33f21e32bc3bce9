# What the scripts share: the rack's files, the command line and a gateway on a real socket.
import email
import hashlib
import http.server
import json
import os
import threading
import time

SENSOR_COLUMNS = "sensor,min_raw,max_raw,min_pressure,max_pressure"
RUN_COLUMNS = "sensor,raw,pressure"
SMALL_TABLE = b"raw,pressure\n0,0\n9,9\n"


def write_rack(sensors, readings, sensor_columns=SENSOR_COLUMNS, run_columns=RUN_COLUMNS):
    for path, columns, rows in ("sensors.csv", sensor_columns, sensors), ("run.csv", run_columns, readings):
        with open(path, "w") as file:
            file.write(f"{columns}\n")
            file.writelines(f"{row}\n" for row in rows)


# Each sound sensor's table is SMALL_TABLE. The others have no readings, and so are rejected.
def write_small_rack(names, sound):
    readings = (f"{name},{level},{level}" for name in sound for level in (0, 9))
    write_rack((f"{name},0,9,0,9" for name in names), readings)


def command(*options):
    return [os.environ["PROGRAM"], *map(str, options), "sensors.csv", "run.csv"]


# Serves for the length of a `with` block, which ends once every request has been handled. `faults`
# says what goes wrong with a sensor's upload: "refused", "dropped once" or "corrupted".
class Gateway(http.server.ThreadingHTTPServer):
    daemon_threads = False

    def __init__(self, faults=(), protocol="HTTP/1.1"):
        super().__init__(("127.0.0.1", int(os.environ["PORT"])), Handler)
        self.url = f"http://127.0.0.1:{self.server_port}"
        self.faults, self.protocol = dict(faults), protocol
        self.paths, self.arrivals = [], []  # of each request
        self.tables = {}  # each table's sensor and file, by its id
        self.activated = []  # the same, in the order of the activations

    def __enter__(self):
        threading.Thread(target=self.serve_forever, args=[0.05]).start()
        return self

    def __exit__(self, *_):
        self.shutdown()
        self.server_close()


class Handler(http.server.BaseHTTPRequestHandler):
    timeout = 60

    @property
    def protocol_version(self):
        return self.server.protocol

    def do_POST(self):
        self.server.arrivals.append(time.monotonic())
        self.server.paths.append(self.path)
        body = self.rfile.read(int(self.headers["Content-Length"]))
        {"/tables": self.store, "/activations": self.activate}[self.path](body)

    # The form is read with Python's own parser.
    def store(self, body):
        form = email.message_from_bytes(f"Content-Type: {self.headers['Content-Type']}\r\n\r\n".encode() + body)
        parts = {
            part.get_param("name", header="content-disposition"): part.get_payload(decode=True)
            for part in form.get_payload()
        }
        sensor, file = json.loads(parts["metadata"])["sensor"], parts["table"]
        fault = self.server.faults.get(sensor)
        if fault == "refused":
            return self.reply(422, {"error": "locked"})
        if fault == "dropped once":
            del self.server.faults[sensor]
            self.close_connection = True
            return
        if fault == "corrupted":
            file = file[:-2]

        table_id = f"t{len(self.server.tables)}"
        self.server.tables[table_id] = (sensor, file)
        self.reply(201, {"table_id": table_id, "sensor": sensor, "sha256": hashlib.sha256(file).hexdigest()})

    def activate(self, body):
        request = json.loads(body)
        sensor, file = self.server.tables[request["table_id"]]
        assert sensor == request["sensor"]
        self.server.activated.append((sensor, file))
        self.reply(200, {})

    def reply(self, status, value):
        body = json.dumps(value).encode()
        self.send_response(status)
        self.send_header("Content-Length", str(len(body)))
        self.end_headers()
        self.wfile.write(body)

    def log_message(self, *_):
        pass
