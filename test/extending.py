#!/usr/bin/env python3
# Extends large sweeps, and expects the tables that thinning gives, with their added rows.
from sweeps import checked_tables


# Both sweeps start at the lowest pressure, and their lines reach the highest long before max_raw.
def extend(table):
    (first_raw, first), (last_raw, last) = table[0], table[-1]
    width = last_raw - first_raw
    line = ((raw, first + (2 * (last - first) * (raw - first_raw) + width) // (2 * width)) for raw in range(last_raw + 1000))
    in_range = [(raw, pressure) for raw, pressure in line if 0 <= pressure <= 100 * 10**6]
    return sorted({in_range[0], *table, in_range[-1]})


kept = checked_tables(2, 32)
assert checked_tables(200, 34, "--extend") == [extend(table) for table in kept]
checked_tables(4, 1024, "--extend")
