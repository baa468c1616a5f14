#!/usr/bin/env python3
"""The railway of test/hub.py, after a year in which a line was altered twice a week, and then
with a year of weekend closures too. This takes too long for the gate.
README.md says how to run it."""
import datetime
import pathlib
import sys

sys.path.insert(0, str(pathlib.Path(__file__).resolve().parent.parent / "test"))
from hub import LINES, STATIONS, TRAINS, Hub, promise_every_connection
from server import running
from staff import Staff, cancellation, days

WORKS = 104
NEW_YEAR, NEW_YEARS_EVE = datetime.date(2027, 1, 1), datetime.date(2027, 12, 31)
YEAR = days(NEW_YEAR, 365)

# No train leaves the hub near midnight, so a delay moves none to another date.
hub = Hub(minutes=1300)

with running() as server:
    staff, timed = Staff(server, STATIONS), server.timed
    season_ids = staff.alter(schedules=hub.season(YEAR))
    for works in range(WORKS):
        day = datetime.date(2027, 1, 2) + datetime.timedelta(days=works * 360 // WORKS)
        staff.alter(schedules=hub.track_work(works, days(day), delay=2))
    promise_every_connection(staff, YEAR)

    # Each of these reaches every train, and so all of the year's works.
    season_ids, broken = staff.review_and_publish(schedules=hub.season(YEAR, delay=1), withdraws=season_ids)
    assert broken == []
    assert len(timed("GET", "/stations/HUB/departures/2027-07-01")["departures"]) == TRAINS
    assert len(timed("GET", "/stations/HUB/departures/2027-07-01/changes?revision=1")["changes"]) == TRAINS
    assert timed("GET", "/broken-connections/2027-07-01")["broken"] == []

    holidays = [cancellation(f"T{train}", days(day), 2) for train in range(TRAINS) for day in [NEW_YEAR, NEW_YEARS_EVE]]
    assert len(staff.review_and_publish(schedules=holidays).broken) == TRAINS
    assert len({entry["connection_id"] for entry in staff.review_and_publish(withdraws=season_ids).broken}) == TRAINS // 2

    # Each weekend's closure is an alteration of its own, on another stretch of the same line.
    season_ids, _ = staff.review_and_publish(schedules=hub.season(YEAR))
    for week in range(52):
        saturday = datetime.date(2027, 1, 2) + datetime.timedelta(weeks=week)
        closure = {"stations": [f"L0-{week % 4 + n}" for n in (3, 4)], "from": "00:00", "until": "47:59", "calendar": days(saturday)}
        staff.alter(closures=[closure], cut_back=True)

    # The old cuts already clear the closures for one season. One that outranks them needs its own,
    # but the line's 500 trains would take 52,000 schedules in a year, so it lasts a month.
    season_ids, _ = staff.review_and_publish(schedules=hub.season(YEAR, delay=1), withdraws=season_ids, cut_back=True)
    assert len(season_ids) == TRAINS
    season_ids, _ = staff.review_and_publish(schedules=hub.season(days(NEW_YEAR, 31), priority=9), cut_back=True)
    assert len(season_ids) == TRAINS + 5 * 2 * TRAINS // LINES
