#!/usr/bin/env python3
"""A report's size may come from trains, from each one's promises or from each one's schedules.
It has to be given whichever of those is large. This takes too long for the gate.
README.md says how to run it."""
import pathlib
import sys

sys.path.insert(0, str(pathlib.Path(__file__).resolve().parent.parent / "test"))
from railways import days_from_2027, try_railway
from server import running

with running() as server:
    try_railway(server, "T", trains=5000, promises_each=3, work_days=days_from_2027(2))
    try_railway(server, "U", trains=125, promises_each=120, work_days=days_from_2027(365)[::3])
    try_railway(server, "V", trains=20, promises_each=15, work_days=days_from_2027(1500))
    try_railway(server, "W", trains=5, promises_each=2, work_days=days_from_2027(5000))
