#!/usr/bin/env python3
"""A season takes seconds to save, and has to get through while colleagues go on with their work."""
import itertools
import threading
from concurrent.futures import ThreadPoolExecutor

from server import running, stops

TRAINS, STOPS = 5000, 25
YEAR = {"first_day": "2027-01-01", "last_day": "2027-12-31"}


def schedule(train, stop_count):
    return {"train": train, "calendar": YEAR, "priority": 0, "stops": stops([(f"S{n}", n, n) for n in range(stop_count)])}


with running() as server:
    planner, approver = server.add_account("planner"), server.add_account("approver")
    for n in range(STOPS):
        server.ok("PUT", f"/stations/S{n}", {"name": "Station", "transfer_minutes": 5}, approver)
    numbers = itertools.count()

    def enter(schedules, withdraws=()):
        return server.ok("POST", "/alterations", {"title": "Any", "schedules": schedules, "withdraws": withdraws}, planner)

    def small_draft():
        return f"/alterations/{enter([schedule(f'EXTRA-{next(numbers)}', 2)])['id']}"

    def publish_one():
        server.ok("POST", f"{small_draft()}/publish", token=approver)

    def discard_one():
        server.ok("POST", f"{small_draft()}/discard", token=planner)

    def change_promises():
        promise = {"station": "S1", "feeder": "T0", "onward": "T1", "calendar": YEAR, "onward_day_offset": 0}
        server.ok("DELETE", f"/connections/{server.ok('POST', '/connections', promise, approver)['id']}", token=approver)

    def change_station():
        server.ok("PUT", "/stations/S1", {"name": "Station", "transfer_minutes": next(numbers) % 60}, approver)

    def beside(chores, job):
        """Does the job while each chore is repeated. All of them have to succeed."""
        is_done = threading.Event()

        def repeat(chore):
            while not is_done.wait(0.1):
                chore()

        with ThreadPoolExecutor(len(chores)) as colleagues:
            repeating = colleagues.map(repeat, chores)
            try:
                return job()
            finally:
                is_done.set()
                list(repeating)

    season = [schedule(f"T{train}", STOPS) for train in range(TRAINS)]

    def publish_and_replace_season():
        withdraws = []
        for _ in range(2):
            entered = enter(season, withdraws)
            server.ok("POST", f"/alterations/{entered['id']}/publish", token=approver)
            withdraws = entered["schedule_ids"]
        return withdraws

    in_force = beside([publish_one, discard_one, change_promises, change_station], publish_and_replace_season)
    assert server.ok("GET", "/trains/T0/runs/2027-03-01")["schedule_id"] == in_force[0]
