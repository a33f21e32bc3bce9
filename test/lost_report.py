#!/usr/bin/env python3
# Pushes two sensors while the report can't be written, and checks the exit code and the requests.
import os
import signal
import subprocess

from harness import SMALL_TABLE, Gateway, command, write_small_rack


# Returns the exit code, and the sensors that were switched over.
def push(first, output, options):
    write_small_rack([first, "LAST"], sound=["LAST"] if first == "REJECTED" else [first, "LAST"])

    # Unlike the other scripts' gateways, this one closes each connection.
    with Gateway({"REFUSED": "refused"}, protocol="HTTP/1.0") as gateway:
        result = subprocess.run(command("--gateway", gateway.url, "--rate", 20, *options), stdout=output, timeout=60)

    print(first, result.returncode, gateway.activated)
    assert gateway.paths.count("/activations") == len(gateway.activated)
    assert all(file == SMALL_TABLE for _, file in gateway.activated)
    return result.returncode, [sensor for sensor, _ in gateway.activated]


for options in [], ["--show-tables"]:
    with open("/dev/full", "w") as full_disk:
        assert push("SOUND", full_disk, options) == (101, ["SOUND", "LAST"])
        assert push("REJECTED", full_disk, options) == (1, ["LAST"])
        assert push("REFUSED", full_disk, options) == (3, ["LAST"])

    read_end, closed_pipe = os.pipe()
    os.close(read_end)
    assert push("SOUND", closed_pipe, options) == (-signal.SIGPIPE, ["SOUND"])  # A shell shows this as 141.
