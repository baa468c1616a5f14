#!/usr/bin/env python3
"""A large railway: a season that nearly fills the largest request, 20 weekends of track work on top
of it, and a promise for every train. Every train calls at the hub."""
import datetime
import time

from server import running, stops

TRAINS, LINES, STOPS, WEEKENDS = 5000, 10, 25, 20
FOREVER = {"first_day": "2027-01-01", "last_day": "9999-12-31"}


def journey(train, delay=0):
    """Even trains run in to the hub's line, and the next odd one leaves the hub 8 minutes later."""
    start = train // 2 * 1400 // (TRAINS // 2) + train % 2 * 7
    stations = [f"L{train % LINES}-{n}" for n in range(STOPS)]
    stations[STOPS // 2] = "HUB"
    return stops([(s, start + delay + 3 * n, start + delay + 3 * n + 1) for n, s in enumerate(stations)])


def schedule(train, calendar, priority, delay=0):
    return {"train": f"T{train}", "calendar": calendar, "priority": priority, "stops": journey(train, delay)}


with running() as server:

    def timed(method, path, body=None, token=None):
        began = time.monotonic()
        reply = server.ok(method, path, body, token)
        print(f"{time.monotonic() - began:6.2f}s {method} {path}", flush=True)
        return reply

    planner, approver = server.add_account("planner"), server.add_account("approver")
    for code in ["HUB"] + [f"L{line}-{n}" for line in range(LINES) for n in range(STOPS)]:
        server.ok("PUT", f"/stations/{code}", {"name": code, "transfer_minutes": 5}, approver)

    for feeder in range(0, TRAINS, 2):
        promise = {"station": "HUB", "feeder": f"T{feeder}", "onward": f"T{feeder + 1}"}
        server.ok("POST", "/connections", {**promise, "calendar": FOREVER, "onward_day_offset": 0}, approver)

    season = {"title": "Season", "schedules": [schedule(train, FOREVER, 0) for train in range(TRAINS)]}
    entered = timed("POST", "/alterations", season, planner)
    path = f"/alterations/{entered['id']}"
    assert len(timed("GET", path, token=planner)["schedules"]) == TRAINS
    assert timed("GET", f"{path}/broken-connections", token=planner)["broken"] == []
    timed("POST", f"{path}/publish", token=approver)

    # Each weekend, the feeders of one line run 4 minutes late.
    for weekend in range(WEEKENDS):
        saturday = datetime.date(2027, 3, 6) + datetime.timedelta(weeks=weekend)
        days = {"first_day": str(saturday), "last_day": str(saturday + datetime.timedelta(days=1))}
        late = [schedule(train, days, 1, delay=4) for train in range(weekend * 2 % LINES, TRAINS, LINES)]
        call = timed if weekend == WEEKENDS - 1 else server.ok
        path = f"/alterations/{call('POST', '/alterations', {'title': 'Works', 'schedules': late}, planner)['id']}"
        assert len(call("GET", f"{path}/broken-connections", token=planner)["broken"]) == len(late)
        call("POST", f"{path}/publish", token=approver)

    assert len(timed("GET", "/stations/HUB/departures/2027-03-04")["departures"]) == TRAINS
    assert len(timed("GET", "/stations/L1-3/departures/2027-03-04")["departures"]) == TRAINS // LINES
    assert len(timed("GET", "/stations/HUB/departures/2027-03-07/changes?revision=1")["changes"]) >= len(late)
    assert len(timed("GET", "/stations/HUB/departures/2027-03-04/changes?revision=0")["changes"]) == TRAINS
    assert len(timed("GET", "/broken-connections/2027-03-06")["broken"]) == len(late)
    assert timed("GET", "/trains/T0/runs/9999-12-31")["status"] == "runs"

    # This one reaches every schedule and every promise.
    closure = {"title": "Closure", "withdraws": entered["schedule_ids"]}
    path = f"/alterations/{timed('POST', '/alterations', closure, planner)['id']}"
    broken = timed("GET", f"{path}/broken-connections", token=planner)["broken"]
    assert len({entry["connection_id"] for entry in broken}) == TRAINS // 2
    timed("POST", f"{path}/publish", token=approver)
    assert server.ok("GET", "/stations/HUB/departures/2027-03-04")["departures"] == []

    # The most schedules that one alteration may have, all for one train that has a promise.
    def cancellation(day):
        date = str(datetime.date(2030, 1, 1) + datetime.timedelta(days=day))
        return {"train": "T0", "calendar": {"first_day": date, "last_day": date}, "priority": 1, "is_cancellation": True}

    def publish(schedules):
        path = f"/alterations/{timed('POST', '/alterations', {'title': 'Most', 'schedules': schedules}, planner)['id']}"
        broken = timed("GET", f"{path}/broken-connections", token=planner)["broken"]
        timed("POST", f"{path}/publish", token=approver)
        return broken

    def refused_field(schedules):
        return server.call("POST", "/alterations", {"title": "Too much", "schedules": schedules}, planner)[1]["field"]

    publish([schedule(0, FOREVER, 0), schedule(1, FOREVER, 0)])
    assert refused_field([cancellation(day) for day in range(10_001)]) == "schedules"
    assert len(publish([cancellation(day) for day in range(10_000)])) == 10_000

    # The most stops that a schedule may have, all at one station.
    def shuttle(count):
        return {"train": "LOOP", "calendar": FOREVER, "priority": 0, "stops": stops([("L9-0", 0, 0)] * count)}

    assert refused_field([shuttle(201)]) == "schedules[0].stops"
    publish([shuttle(200)])
    assert len(timed("GET", "/stations/L9-0/departures/2027-03-04/changes?revision=0")["changes"]) == 199
