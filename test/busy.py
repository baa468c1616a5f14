#!/usr/bin/env python3
"""A season takes seconds to save, and has to get through while colleagues go on with their work."""
import itertools
import threading
from concurrent.futures import ThreadPoolExecutor

from server import running, stops
from staff import Staff

TRAINS, STOPS = 5000, 25
YEAR = {"first_day": "2027-01-01", "last_day": "2027-12-31"}


def schedule(train, stop_count):
    return {"train": train, "calendar": YEAR, "priority": 0, "stops": stops([(f"S{n}", n, n) for n in range(stop_count)])}


with running() as server:
    staff = Staff(server, [f"S{n}" for n in range(STOPS)])
    numbers = itertools.count()

    def extra_train():
        return [schedule(f"EXTRA-{next(numbers)}", 2)]

    def publish_one():
        staff.alter(schedules=extra_train())

    def discard_one():
        server.ok("POST", f"/alterations/{staff.enter(schedules=extra_train())['id']}/discard", token=staff.planner)

    def change_promises():
        server.ok("DELETE", f"/connections/{staff.promise('S1', 'T0', 'T1', YEAR)}", token=staff.approver)

    def change_station():
        server.ok("PUT", "/stations/S1", {"name": "Station", "transfer_minutes": next(numbers) % 60}, staff.approver)

    def beside(chores, job):
        """Does the job while each chore is repeated. All of them have to succeed."""
        is_done = threading.Event()

        def repeat(chore):
            while not is_done.wait(0.1):
                chore()

        with ThreadPoolExecutor(len(chores)) as colleagues:
            repeating = colleagues.map(repeat, chores)
            try:
                return job()
            finally:
                is_done.set()
                list(repeating)

    season = [schedule(f"T{train}", STOPS) for train in range(TRAINS)]

    def publish_and_replace_season():
        return staff.alter(schedules=season, withdraws=staff.alter(schedules=season))

    in_force = beside([publish_one, discard_one, change_promises, change_station], publish_and_replace_season)
    assert server.ok("GET", "/trains/T0/runs/2027-03-01")["schedule_id"] == in_force[0]
