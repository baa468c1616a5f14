#!/usr/bin/env python3
"""A line of 200 trains, on a railway of 5,000, is closed every weekend for a year. Then the season
is replaced, and the largest closures and cuts are tried."""
import datetime

from server import running, stops
from staff import Staff, days

TRAINS, LINES, STOPS = 5000, 25, 25
YEAR = {"first_day": "2027-01-01", "last_day": "2027-12-31"}
SATURDAYS = [datetime.date(2027, 1, 2) + datetime.timedelta(weeks=week) for week in range(52)]


def schedule(train, calendar, priority=0):
    start = train * 1300 // TRAINS
    calls = [(f"L{train % LINES}-{n}", start + 3 * n, start + 3 * n + 1) for n in range(STOPS)]
    return {"train": f"T{train}", "calendar": calendar, "priority": priority, "stops": stops(calls)}


def closure(lines, positions, calendar):
    return {"stations": [f"L{line}-{n}" for line in lines for n in positions], "from": "00:00", "until": "24:00", "calendar": calendar}


with running() as server:
    staff = Staff(server, [f"L{line}-{n}" for line in range(LINES) for n in range(STOPS)])

    def stops_made(train, day):
        return len(server.ok("GET", f"/trains/{train}/runs/{day}")["stops"])

    season = [schedule(train, YEAR) for train in range(TRAINS)]
    published = staff.review_and_publish(schedules=season)

    # The year takes two schedules for each train, whether it's one closure or one for each weekend.
    every_weekend = [closure([0], [11, 12, 13], {**YEAR, "weekdays": ["sat", "sun"]})]
    each_weekend = [closure([0], [11, 12, 13], days(saturday, 2)) for saturday in SATURDAYS]
    assert staff.refusal(closures=every_weekend)["code"] == "line_closed"
    assert len(staff.enter(closures=every_weekend, cut_back=True)["schedule_ids"]) == 400
    works = staff.review_and_publish(closures=each_weekend, cut_back=True)
    assert len(works.schedule_ids) == 400

    # A season that replaces both the old one and its cuts is cut back in its turn.
    replacement = {"schedules": season, "withdraws": published.schedule_ids + works.schedule_ids}
    assert staff.refusal(**replacement)["code"] == "line_closed"
    assert len(staff.review_and_publish(**replacement, cut_back=True).schedule_ids) == TRAINS + 400
    assert [stops_made(train, SATURDAYS[-1]) for train in ["T0", "T0-2", "T1"]] == [12, 12, STOPS]
    assert [stops_made(train, "2027-12-24") for train in ["T0", "T0-2"]] == [STOPS, 0]

    # The most closures, each with the most stations, on every day. Every train is cut in two, which
    # takes the most schedules that a draft may have. So there's no room for one of its own.
    next_year = days(datetime.date(2028, 1, 1), 366)
    staff.review_and_publish(schedules=[schedule(train, next_year) for train in range(TRAINS)])
    most = [closure(range(LINES), range(8, 16), next_year)] * 100
    refused = staff.refusal(closures=most, schedules=[schedule(0, days(datetime.date(2030, 1, 1)))], cut_back=True)
    assert refused["field"] == "cut_back" and "10,000 schedules" in refused["error"], refused
    assert len(staff.review_and_publish(closures=most, cut_back=True).schedule_ids) == 10_000
    assert len(server.timed("GET", "/closures/2028-12-31")["closures"]) == 100
