#!/usr/bin/env python3
"""Reports on a railway that has 10,000 promises, and track work on every train each weekend."""
from railways import days_from_2027, try_railway
from server import running

with running() as server:
    weekends = [day for day in days_from_2027(365) if day.weekday() >= 5]
    try_railway(server, "T", trains=500, promises_each=20, work_days=weekends)
