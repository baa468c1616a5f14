#!/usr/bin/env python3
"""Reports on railways that have thousands of promises, and a year of track work on every train."""
from railways import days_from_2027, try_railway
from server import running

with running() as server:
    year = days_from_2027(365)
    try_railway(server, "T", trains=500, promises_each=20, work_days=[day for day in year if day.weekday() >= 5])
    try_railway(server, "U", trains=200, promises_each=10, work_days=year)
