#!/usr/bin/env python3
"""Reports on railways that have thousands of promises, and a year of track work on every train."""
import datetime
import time
from concurrent.futures import ThreadPoolExecutor

from server import running, stops

YEAR = {"first_day": "2027-01-01", "last_day": "2027-12-31"}
DATES = [datetime.date(2027, 1, 1) + datetime.timedelta(days=n) for n in range(365)]
HOLIDAYS = ["2027-01-01", "2027-12-25"]


def one_day(date):
    return {"first_day": str(date), "last_day": str(date)}


with running() as server:
    planner, approver = server.add_account("planner"), server.add_account("approver")
    for n in range(10):
        server.ok("PUT", f"/stations/S{n}", {"name": "Station", "transfer_minutes": 5}, approver)

    def timed(method, path, token):
        began = time.monotonic()
        reply = server.ok(method, path, token=token)
        print(f"{time.monotonic() - began:6.2f}s {method} {path}", flush=True)
        return reply

    def enter(schedules, withdraws=()):
        entered = server.ok("POST", "/alterations", {"title": "Any", "schedules": schedules, "withdraws": withdraws}, planner)
        return f"/alterations/{entered['id']}", entered["schedule_ids"]

    def alter(schedules):
        path, ids = enter(schedules)
        server.ok("POST", f"{path}/publish", token=approver)
        return ids

    def try_railway(name, count, promises_each, work_days):
        """Its trains run two minutes apart, and each is promised to those from the third after it on."""
        trains = [f"{name}{n}" for n in range(count)]

        def running_on(calendar, priority, delay):
            return [{"train": train, "calendar": calendar, "priority": priority,
                     "stops": stops([(f"S{s}", *[300 + 2 * n + 3 * s + delay] * 2) for s in range(10)])}
                    for n, train in enumerate(trains)]

        season_ids = alter(running_on(YEAR, 0, delay=0))

        # An alteration for each day would make the same timetable, in twice the time.
        works = [schedule for day in work_days for schedule in running_on(one_day(day), 1, delay=2)]
        for first in range(0, len(works), 10_000):
            alter(works[first:first + 10_000])

        promises = [{"station": f"S{1 + k % 8}", "feeder": trains[n], "onward": trains[(n + 3 + k) % count], "calendar": YEAR, "onward_day_offset": 0}
                    for n in range(count) for k in range(promises_each)]
        with ThreadPoolExecutor(4) as approvers:
            ids = list(approvers.map(lambda promise: server.ok("POST", "/connections", promise, approver)["id"], promises))

        def review_and_publish(schedules, withdraws=()):
            path, _ = enter(schedules, withdraws)
            report = timed("GET", f"{path}/broken-connections", approver)
            query = "&".join(f"{name}={number}" for name, number in report.items() if name.startswith("against_"))
            timed("POST", f"{path}/publish?{query}", approver)
            return report["broken"]

        assert review_and_publish(running_on(YEAR, 0, delay=1), season_ids) == []
        broken = review_and_publish([{"train": train, "calendar": one_day(day), "priority": 9, "is_cancellation": True}
                                     for train in trains for day in HOLIDAYS])
        assert [(entry["connection_id"], entry["calendar"]["first_day"], entry["calendar"]["last_day"], entry["reason"]) for entry in broken] \
            == [(promise, day, day, "feeder_does_not_run") for promise in sorted(ids) for day in HOLIDAYS]

    try_railway("T", 500, promises_each=20, work_days=[day for day in DATES if day.weekday() >= 5])
    try_railway("U", 200, promises_each=10, work_days=DATES)
