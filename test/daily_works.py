#!/usr/bin/env python3
"""Reports on a railway that has 2,000 promises, and track work on every train each day of a year."""
from railways import days_from_2027, try_railway
from server import running

with running() as server:
    try_railway(server, "U", trains=200, promises_each=10, work_days=days_from_2027(365))
