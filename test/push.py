#!/usr/bin/env python3
# Pushes a full rack, of over a million readings, to a gateway on a real socket. The gateway
# misbehaves for three of the sensors.
import random
import subprocess

from harness import SENSOR_COLUMNS, Gateway, command, write_rack

RATE = 20
SWEEP_READINGS = 200_000
stepped = [f"PT-{number}" for number in range(48)]
REFUSED, DROPPED_ONCE, CORRUPTED, REVERSED = stepped[:4]


def true_counts(pressure):
    return round(1000 + 500 * pressure + pressure**2)


def readings():
    for pressure in range(0, 101, 10):
        for name in stepped:
            counts = true_counts(35 if (name, pressure) == (REVERSED, 50) else pressure)
            yield from (f"{name},{counts + random.randint(-9, 9)},{pressure}" for _ in range(2000))
    for step in range(SWEEP_READINGS):
        yield f"SWEEP,{1000 + 80 * step + random.randint(-200, 200)},{step / 2000:.4f}"


def points(rows):
    return [(int(raw), float(pressure)) for raw, pressure in (row.split(",") for row in rows)]


random.seed(1)
sensors = [f"{name},0,65535,0,100," for name in stepped] + ["SWEEP,0,16777215,0,100,0.01"]
write_rack(sensors, readings(), sensor_columns=f"{SENSOR_COLUMNS},allowed_dip")

with Gateway({REFUSED: "refused", DROPPED_ONCE: "dropped once", CORRUPTED: "corrupted"}) as gateway:
    push = command("--gateway", gateway.url, "--rate", RATE, "--show-tables")
    result = subprocess.run(push, capture_output=True, text=True, timeout=120)

*entries, totals = result.stdout.replace("\n    ", ";").splitlines()
lines = [entry.split(";")[0] for entry in entries]
print(*lines, totals, result.stderr, sep="\n")

active = {sensor: points(file.decode().splitlines()[1:]) for sensor, file in gateway.activated}
expected = dict.fromkeys(stepped + ["SWEEP"], "updated") | {REFUSED: "failed", CORRUPTED: "failed", REVERSED: "rejected"}
assert [tuple(line.split()[:2]) for line in lines] == list(expected.items())
assert (result.returncode, totals, result.stderr) == (3, "46 updated, 1 rejected, 2 failed", "")
assert set(active) == {name for name, status in expected.items() if status == "updated"}
assert all(sensor != REVERSED for sensor, _ in gateway.tables.values())
assert all(later - earlier > 1 for earlier, later in zip(gateway.arrivals, gateway.arrivals[RATE:]))

for entry in entries:
    assert points(entry.split(";")[1:]) == active.get(entry.split()[0], [])

sweep = active.pop("SWEEP")
assert len(sweep) > SWEEP_READINGS / 10
assert all(a[0] < b[0] and a[1] <= b[1] for a, b in zip(sweep, sweep[1:]))
assert all(abs(pressure - (raw - 1000) / 160_000) < 0.002 for raw, pressure in sweep)
for table in active.values():
    assert [pressure for _, pressure in table] == list(range(0, 101, 10))
    assert all(abs(raw - true_counts(pressure)) <= 1 for raw, pressure in table)
