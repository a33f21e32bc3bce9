#!/usr/bin/env python3
# Presses Ctrl-C while the program is busy between two requests, which a simulation can't do, since
# work takes no time there. To hold the program at that point, its report is left unread.
import signal
import subprocess

from harness import SMALL_TABLE, Gateway, command, write_small_rack

REJECTED_COUNT = 20_000  # Their lines are more than a pipe holds.
spares = [f"SPARE-{number}" for number in range(REJECTED_COUNT)]
write_small_rack(["FIRST", *spares, "LAST"], sound=["FIRST", "LAST"])

# A program inherits an ignored Ctrl-C, as from a script that's run in the background.
signal.signal(signal.SIGINT, signal.default_int_handler)

with Gateway() as gateway:
    push = command("--gateway", gateway.url, "--rate", 1000)
    with subprocess.Popen(push, stdout=subprocess.PIPE, text=True) as program:
        first = program.stdout.readline()
        program.send_signal(signal.SIGINT)
        *rejected, last, totals = program.stdout.read().splitlines()

print(first, last, totals, gateway.paths, sep="\n")
assert gateway.paths == ["/tables", "/activations"] and gateway.activated == [("FIRST", SMALL_TABLE)]
assert first.split()[:2] == ["FIRST", "updated"] and len(rejected) == REJECTED_COUNT
assert last.split()[:3] == ["LAST", "failed", "unchanged,"]
assert (program.returncode, totals) == (-signal.SIGINT, f"1 updated, {REJECTED_COUNT} rejected, 1 failed")
