# Fits two large sweeps through the built program, and checks the rows that are shown against the
# readings.
import bisect
import random
import subprocess
import time

from harness import SENSOR_COLUMNS, command, write_rack

READINGS = 10_000
TOLERANCE = 100_000  # Pressures are in millionths. This is 0.1% of the range.


def written(pressure):
    return f"{pressure // 10**6}.{pressure % 10**6:06}"


def millionths(text):
    whole, _, fraction = text.partition(".")
    return int(whole + fraction.ljust(6, "0"))


def largest_error(table, readings):
    counts = [raw for raw, _ in table]
    worst = 0
    for raw, pressure in readings:
        raw = min(max(raw, counts[0]), counts[-1])
        at = max(bisect.bisect_left(counts, raw), 1)
        (low_raw, low), (high_raw, high) = table[at - 1], table[at]
        width = high_raw - low_raw
        worst = max(worst, abs(low + (2 * (high - low) * (raw - low_raw) + width) // (2 * width) - pressure))
    return worst


random.seed(1)
curved = [(1000 + 80 * step + step**2 // 500 + random.randint(-100, 100), 10_000 * step) for step in range(READINGS)]

# A zigzag is the slow case, as each added breakpoint splits off only a little of a long segment.
zigzag = [(80 * step, 10_000 * step + 4000 * (step % 2)) for step in range(READINGS)]
sweeps = [curved, zigzag]


# The sensors take the sweeps in turn. Returns each sweep's table.
def checked_tables(sensor_count, limit, *options):
    rows = [[f"{raw},{written(pressure)}" for raw, pressure in sweep] for sweep in sweeps]
    write_rack(
        (f"S{number},0,16777215,0,100,0.1,0.1%" for number in range(sensor_count)),
        (f"{row},S{number}" for number in range(sensor_count) for row in rows[number % 2]),
        sensor_columns=f"{SENSOR_COLUMNS},allowed_dip,tolerance",
        run_columns="raw,pressure,sensor",
    )

    started = time.monotonic()
    dry_run = command("--dry-run", "--show-tables", "--max-breakpoints", limit, *options)
    report = subprocess.run(dry_run, capture_output=True, text=True, timeout=30, check=True).stdout
    print(f"{sensor_count} sweeps were thinned to {limit}", *options, f"in {time.monotonic() - started:.1f} s")

    *lines, totals = report.replace("\n    ", ";").splitlines()
    assert totals == f"{sensor_count} accepted, 0 rejected" and len(lines) == sensor_count
    entries = [line.split("accepted  ")[1] for line in lines]
    assert entries == entries[:2] * (sensor_count // 2)
    tables = []
    for entry, sweep in zip(entries, sweeps):
        summary, *rows = entry.split(";")
        table = [(int(raw), millionths(pressure)) for raw, pressure in (row.split(",") for row in rows)]
        added = int(summary.split(" added")[0].split()[-1]) if "--extend" in options else 0
        assert 2 <= len(table) <= limit and summary.startswith(f"{len(table) - added} breakpoints of ")
        assert millionths(summary.split()[-1]) == largest_error(table, sweep) <= TOLERANCE
        tables.append(table)
    return tables
