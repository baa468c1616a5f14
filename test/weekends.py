#!/usr/bin/env python3
"""A line of 200 trains, on a railway of 5,000, is closed every weekend for a year. Then the season
is replaced, and the largest closures and cuts are tried."""
import datetime
import time

from server import running, stops

TRAINS, LINES, STOPS = 5000, 25, 25
YEAR = {"first_day": "2027-01-01", "last_day": "2027-12-31"}
SATURDAYS = [datetime.date(2027, 1, 2) + datetime.timedelta(weeks=week) for week in range(52)]


def days(first, count=1):
    return {"first_day": str(first), "last_day": str(first + datetime.timedelta(days=count - 1))}


def schedule(train, calendar, priority=0):
    start = train * 1300 // TRAINS
    calls = [(f"L{train % LINES}-{n}", start + 3 * n, start + 3 * n + 1) for n in range(STOPS)]
    return {"train": f"T{train}", "calendar": calendar, "priority": priority, "stops": stops(calls)}


def closure(lines, positions, calendar):
    return {"stations": [f"L{line}-{n}" for line in lines for n in positions], "from": "00:00", "until": "24:00", "calendar": calendar}


with running() as server:

    def timed(method, path, body=None, token=None):
        began = time.monotonic()
        status, reply = server.call(method, path, body, token)
        print(f"{time.monotonic() - began:6.2f}s {status} {method} {path}", flush=True)
        return reply

    def enter(**parts):
        return timed("POST", "/alterations", {"title": "Any", **parts}, planner)

    def review_and_publish(**parts):
        """Takes an alteration through every route, and returns the reply to entering it."""
        entered = enter(**parts)
        path = f"/alterations/{entered['id']}"
        assert len(timed("GET", path, token=approver)["schedules"]) == len(entered["schedule_ids"])
        report = timed("GET", f"{path}/broken-connections", token=approver)
        query = f"against_revision={report['against_revision']}&against_promises={report['against_promises']}"
        assert "revision" in timed("POST", f"{path}/publish?{query}", token=approver)
        return entered

    def stops_made(train, day):
        return len(server.ok("GET", f"/trains/{train}/runs/{day}")["stops"])

    planner, approver = server.add_account("planner"), server.add_account("approver")
    for code in [f"L{line}-{n}" for line in range(LINES) for n in range(STOPS)]:
        server.ok("PUT", f"/stations/{code}", {"name": code, "transfer_minutes": 5}, approver)
    season = [schedule(train, YEAR) for train in range(TRAINS)]
    published = review_and_publish(schedules=season)

    # The year takes two schedules for each train, whether it's one closure or one for each weekend.
    every_weekend = [closure([0], [11, 12, 13], {**YEAR, "weekdays": ["sat", "sun"]})]
    each_weekend = [closure([0], [11, 12, 13], days(saturday, 2)) for saturday in SATURDAYS]
    assert enter(closures=every_weekend)["code"] == "line_closed"
    assert len(enter(closures=every_weekend, cut_back=True)["schedule_ids"]) == 400
    works = review_and_publish(closures=each_weekend, cut_back=True)
    assert len(works["schedule_ids"]) == 400

    # A season that replaces both the old one and its cuts is cut back in its turn.
    replacement = {"schedules": season, "withdraws": published["schedule_ids"] + works["schedule_ids"]}
    assert enter(**replacement)["code"] == "line_closed"
    assert len(review_and_publish(**replacement, cut_back=True)["schedule_ids"]) == TRAINS + 400
    assert [stops_made(train, SATURDAYS[-1]) for train in ["T0", "T0-2", "T1"]] == [12, 12, STOPS]
    assert [stops_made(train, "2027-12-24") for train in ["T0", "T0-2"]] == [STOPS, 0]

    # The most closures, each with the most stations, on every day. Every train is cut in two, which
    # takes the most schedules that a draft may have. So there's no room for one of its own.
    next_year = days(datetime.date(2028, 1, 1), 366)
    review_and_publish(schedules=[schedule(train, next_year) for train in range(TRAINS)])
    most = [closure(range(LINES), range(8, 16), next_year)] * 100
    refused = enter(closures=most, schedules=[schedule(0, days(datetime.date(2030, 1, 1)))], cut_back=True)
    assert refused["field"] == "cut_back" and "10,000 schedules" in refused["error"], refused
    assert len(review_and_publish(closures=most, cut_back=True)["schedule_ids"]) == 10_000
    assert len(timed("GET", "/closures/2028-12-31")["closures"]) == 100
