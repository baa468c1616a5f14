#!/usr/bin/env python3
"""The railway of test/large.py, after a year in which a line was altered twice a week, and then
with a year of weekend closures too. This takes too long for the gate.
README.md says how to run it."""
import datetime
import pathlib
import sys
import time

sys.path.insert(0, str(pathlib.Path(__file__).resolve().parent.parent / "test"))
from server import running, stops

TRAINS, LINES, STOPS, WORKS = 5000, 10, 25, 104
YEAR = {"first_day": "2027-01-01", "last_day": "2027-12-31"}


def one_day(date):
    return {"first_day": str(date), "last_day": str(date)}


def schedule(train, calendar, priority, delay=0):
    """Each even train reaches the hub 8 minutes before the next odd one leaves."""
    start = train // 2 * 1300 // (TRAINS // 2) + train % 2 * 7 + delay
    stations = [f"L{train % LINES}-{n}" for n in range(STOPS)]
    stations[STOPS // 2] = "HUB"
    calls = [(station, start + 3 * n, start + 3 * n + 1) for n, station in enumerate(stations)]
    return {"train": f"T{train}", "calendar": calendar, "priority": priority, "stops": stops(calls)}


with running() as server:

    def timed(method, path, body=None, token=None):
        began = time.monotonic()
        reply = server.ok(method, path, body, token)
        print(f"{time.monotonic() - began:6.2f}s {method} {path}", flush=True)
        return reply

    planner, approver = server.add_account("planner"), server.add_account("approver")
    for code in ["HUB"] + [f"L{line}-{n}" for line in range(LINES) for n in range(STOPS)]:
        server.ok("PUT", f"/stations/{code}", {"name": code, "transfer_minutes": 5}, approver)

    def alter(schedules):
        entered = server.ok("POST", "/alterations", {"title": "Any", "schedules": schedules}, planner)
        server.ok("POST", f"/alterations/{entered['id']}/publish", token=approver)
        return entered["schedule_ids"]

    season_ids = alter([schedule(train, YEAR, 0) for train in range(TRAINS)])
    for works in range(WORKS):
        day = one_day(datetime.date(2027, 1, 2) + datetime.timedelta(days=works * 360 // WORKS))
        alter([schedule(train, day, 1, delay=2) for train in range(works % LINES, TRAINS, LINES)])

    for feeder in range(0, TRAINS, 2):
        promise = {"station": "HUB", "feeder": f"T{feeder}", "onward": f"T{feeder + 1}"}
        server.ok("POST", "/connections", {**promise, "calendar": YEAR, "onward_day_offset": 0}, approver)

    def review_and_publish(schedules, withdraws, **others):
        """Takes an alteration through every route. Returns its schedules' ids and what it breaks."""
        entered = timed("POST", "/alterations", {"title": "Any", "schedules": schedules, "withdraws": withdraws, **others}, planner)
        path = f"/alterations/{entered['id']}"
        assert len(timed("GET", path, token=approver)["withdraws"]) == len(withdraws)
        report = timed("GET", f"{path}/broken-connections", token=approver)
        query = f"against_revision={report['against_revision']}&against_promises={report['against_promises']}"
        timed("POST", f"{path}/publish?{query}", token=approver)
        return entered["schedule_ids"], report["broken"]

    # Each of these reaches every train, and so all of the year's works.
    season_ids, broken = review_and_publish([schedule(train, YEAR, 0, delay=1) for train in range(TRAINS)], season_ids)
    assert broken == []
    assert len(timed("GET", "/stations/HUB/departures/2027-07-01")["departures"]) == TRAINS
    assert len(timed("GET", "/stations/HUB/departures/2027-07-01/changes?revision=1")["changes"]) == TRAINS
    assert timed("GET", "/broken-connections/2027-07-01")["broken"] == []

    holidays = [{"train": f"T{train}", "calendar": one_day(day), "priority": 2, "is_cancellation": True}
                for train in range(TRAINS) for day in YEAR.values()]
    assert len(review_and_publish(holidays, [])[1]) == TRAINS
    assert len({entry["connection_id"] for entry in review_and_publish([], season_ids)[1]}) == TRAINS // 2

    # Each weekend's closure is an alteration of its own, on another stretch of the same line.
    season_ids, _ = review_and_publish([schedule(train, YEAR, 0) for train in range(TRAINS)], [])
    for week in range(52):
        saturday = datetime.date(2027, 1, 2) + datetime.timedelta(weeks=week)
        closure = {"stations": [f"L0-{week % 4 + n}" for n in (3, 4)], "from": "00:00", "until": "47:59", "calendar": one_day(saturday)}
        entered = server.ok("POST", "/alterations", {"title": "Any", "closures": [closure], "cut_back": True}, planner)
        server.ok("POST", f"/alterations/{entered['id']}/publish", token=approver)

    # The old cuts already clear the closures for one season. One that outranks them needs its own,
    # but the line's 500 trains would take 52,000 schedules in a year, so it lasts a month.
    season_ids, _ = review_and_publish([schedule(train, YEAR, 0, delay=1) for train in range(TRAINS)], season_ids, cut_back=True)
    assert len(season_ids) == TRAINS
    january = {"first_day": "2027-01-01", "last_day": "2027-01-31"}
    season_ids, _ = review_and_publish([schedule(train, january, 9) for train in range(TRAINS)], [], cut_back=True)
    assert len(season_ids) == TRAINS + 5 * 2 * TRAINS // LINES
