"""Builds a railway of a given shape, and tries the drafts whose reports need all of it."""
import datetime
import time
from concurrent.futures import ThreadPoolExecutor

from server import stops


def days_from_2027(count):
    return [datetime.date(2027, 1, 1) + datetime.timedelta(days=n) for n in range(count)]


def one_day(date):
    return {"first_day": str(date), "last_day": str(date)}


def try_railway(server, prefix, trains, promises_each, work_days):
    """Its trains run two minutes apart, and each is promised to those from the third after it on."""
    planner, approver = server.add_account("planner"), server.add_account("approver")
    for n in range(10):
        server.ok("PUT", f"/stations/S{n}", {"name": "Station", "transfer_minutes": 5}, approver)
    codes, last_year = [f"{prefix}{n}" for n in range(trains)], work_days[-1].year
    season, holidays = {"first_day": "2027-01-01", "last_day": f"{last_year}-12-31"}, ["2027-01-01", f"{last_year}-12-25"]

    def running_on(calendar, priority, delay):
        return [{"train": code, "calendar": calendar, "priority": priority,
                 "stops": stops([(f"S{s}", *[300 + 2 * (n % 500) + 3 * s + delay] * 2) for s in range(10)])}
                for n, code in enumerate(codes)]

    def enter(schedules, withdraws=()):
        entered = server.ok("POST", "/alterations", {"title": "Any", "schedules": schedules, "withdraws": withdraws}, planner)
        return f"/alterations/{entered['id']}", entered["schedule_ids"]

    def alter(schedules):
        path, ids = enter(schedules)
        server.ok("POST", f"{path}/publish", token=approver)
        return ids

    def promise(n, k):
        body = {"station": f"S{1 + k % 8}", "feeder": codes[n], "onward": codes[(n + 3 + k) % trains], "calendar": season, "onward_day_offset": 0}
        return server.ok("POST", "/connections", body, approver)["id"]

    def timed(method, path):
        began = time.monotonic()
        reply = server.ok(method, path, token=approver)
        print(f"{time.monotonic() - began:6.2f}s {method} {path}", flush=True)
        return reply

    def review_and_publish(schedules, withdraws=()):
        path, _ = enter(schedules, withdraws)
        report = timed("GET", f"{path}/broken-connections")
        query = "&".join(f"{name}={number}" for name, number in report.items() if name.startswith("against_"))
        timed("POST", f"{path}/publish?{query}")
        return report["broken"]

    season_ids = alter(running_on(season, 0, delay=0))

    # An alteration for each day would make the same timetable, in twice the time.
    works = [schedule for day in work_days for schedule in running_on(one_day(day), 1, delay=2)]
    for first in range(0, len(works), 10_000):
        alter(works[first:first + 10_000])

    # This draft is older than every promise, so publishing it has to work out its whole report.
    path, season_ids = enter(running_on(season, 0, delay=3), season_ids)
    with ThreadPoolExecutor(4) as approvers:
        ids = sorted(approvers.map(lambda pair: promise(*pair), [(n, k) for n in range(trains) for k in range(promises_each)]))
    revision = server.ok("GET", "/closures/2027-01-01")["revision"]
    timed("POST", f"{path}/publish?against_revision={revision}")

    assert review_and_publish(running_on(season, 0, delay=1), season_ids) == []
    broken = review_and_publish([{"train": code, "calendar": one_day(day), "priority": 9, "is_cancellation": True}
                                 for code in codes for day in holidays])
    assert [(entry["connection_id"], entry["calendar"]["first_day"], entry["calendar"]["last_day"], entry["reason"]) for entry in broken] \
        == [(promised, day, day, "feeder_does_not_run") for promised in ids for day in holidays]
