#!/usr/bin/env python3
# Thins many large sweeps to a small table, and a few to the largest.
from sweeps import checked_tables

checked_tables(sensor_count=200, limit=32)
checked_tables(sensor_count=4, limit=1024)
