#!/usr/bin/env python3
"""A large railway: a season that nearly fills the largest request, 20 weekends of track work on top
of it, and a promise for every train. Every train calls at the hub."""
import datetime

from hub import LINES, STATIONS, TRAINS, Hub, promise_every_connection
from server import running, stops
from staff import Staff, cancellation, days

WEEKENDS = 20
FOREVER = {"first_day": "2027-01-01", "last_day": "9999-12-31"}
hub = Hub(minutes=1400)

with running() as server:
    staff, timed = Staff(server, STATIONS), server.timed
    promise_every_connection(staff, FOREVER)

    def publish(**parts):
        """The other scripts name their reports, so this one tries the largest publications without."""
        return staff.review_and_publish(names_report=False, **parts)

    season = publish(schedules=hub.season(FOREVER))
    assert len(season.schedule_ids) == TRAINS and season.broken == []

    # Each weekend, the feeders of one line run 4 minutes late.
    for weekend in range(WEEKENDS):
        saturday = datetime.date(2027, 3, 6) + datetime.timedelta(weeks=weekend)
        late = hub.track_work(weekend * 2, days(saturday, 2), delay=4)
        assert len(publish(schedules=late).broken) == len(late)

    assert len(timed("GET", "/stations/HUB/departures/2027-03-04")["departures"]) == TRAINS
    assert len(timed("GET", "/stations/L1-3/departures/2027-03-04")["departures"]) == TRAINS // LINES
    assert len(timed("GET", "/stations/HUB/departures/2027-03-07/changes?revision=1")["changes"]) >= len(late)
    assert len(timed("GET", "/stations/HUB/departures/2027-03-04/changes?revision=0")["changes"]) == TRAINS
    assert len(timed("GET", "/broken-connections/2027-03-06")["broken"]) == len(late)
    assert timed("GET", "/trains/T0/runs/9999-12-31")["status"] == "runs"

    # Withdrawing the season reaches every schedule and every promise.
    broken = publish(withdraws=season.schedule_ids).broken
    assert len({entry["connection_id"] for entry in broken}) == TRAINS // 2
    assert server.ok("GET", "/stations/HUB/departures/2027-03-04")["departures"] == []

    # The most schedules that one alteration may have, all for one train that has a promise.
    def cancellations(count):
        return [cancellation("T0", days(datetime.date(2030, 1, 1) + datetime.timedelta(days=n)), 1) for n in range(count)]

    publish(schedules=[hub.schedule(0, FOREVER, 0), hub.schedule(1, FOREVER, 0)])
    assert staff.refusal(schedules=cancellations(10_001))["field"] == "schedules"
    assert len(publish(schedules=cancellations(10_000)).broken) == 10_000

    # The most stops that a schedule may have, all at one station.
    def shuttle(count):
        return {"train": "LOOP", "calendar": FOREVER, "priority": 0, "stops": stops([("L9-0", 0, 0)] * count)}

    assert staff.refusal(schedules=[shuttle(201)])["field"] == "schedules[0].stops"
    publish(schedules=[shuttle(200)])
    assert len(timed("GET", "/stations/L9-0/departures/2027-03-04/changes?revision=0")["changes"]) == 199
