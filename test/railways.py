"""Builds a railway of a given shape, and tries the drafts whose reports need all of it."""
import datetime
from concurrent.futures import ThreadPoolExecutor

from server import stops
from staff import Staff, cancellation, days


def days_from_2027(count):
    return [datetime.date(2027, 1, 1) + datetime.timedelta(days=n) for n in range(count)]


def try_railway(server, prefix, trains, promises_each, work_days):
    """Its trains run two minutes apart, and each is promised to those from the third after it on."""
    staff = Staff(server, [f"S{n}" for n in range(10)])
    codes, last_year = [f"{prefix}{n}" for n in range(trains)], work_days[-1].year
    season = {"first_day": "2027-01-01", "last_day": f"{last_year}-12-31"}
    holidays = [datetime.date(2027, 1, 1), datetime.date(last_year, 12, 25)]

    def running_on(calendar, priority, delay):
        return [{"train": code, "calendar": calendar, "priority": priority,
                 "stops": stops([(f"S{s}", *[300 + 2 * (n % 500) + 3 * s + delay] * 2) for s in range(10)])}
                for n, code in enumerate(codes)]

    def promise(n, k):
        return staff.promise(f"S{1 + k % 8}", codes[n], codes[(n + 3 + k) % trains], season)

    season_ids = staff.alter(schedules=running_on(season, 0, delay=0))

    # An alteration for each day would make the same timetable, in twice the time.
    works = [schedule for day in work_days for schedule in running_on(days(day), 1, delay=2)]
    for first in range(0, len(works), 10_000):
        staff.alter(schedules=works[first:first + 10_000])

    # This draft is older than every promise, so publishing it has to work out its whole report.
    draft = staff.enter(schedules=running_on(season, 0, delay=3), withdraws=season_ids)
    with ThreadPoolExecutor(4) as approvers:
        ids = sorted(approvers.map(lambda pair: promise(*pair), [(n, k) for n in range(trains) for k in range(promises_each)]))
    revision = server.ok("GET", "/closures/2027-01-01")["revision"]
    server.timed("POST", f"/alterations/{draft['id']}/publish?against_revision={revision}", token=staff.approver)

    assert staff.review_and_publish(schedules=running_on(season, 0, delay=1), withdraws=draft["schedule_ids"]).broken == []
    broken = staff.review_and_publish(schedules=[cancellation(code, days(day), 9) for code in codes for day in holidays]).broken
    assert [(entry["connection_id"], entry["calendar"]["first_day"], entry["calendar"]["last_day"], entry["reason"]) for entry in broken] \
        == [(promised, str(day), str(day), "feeder_does_not_run") for promised in ids for day in holidays]
