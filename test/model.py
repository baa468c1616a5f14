#!/usr/bin/env python3
"""Compares the server with a plain model that's written from the spec and tries every day. The
railway is small and busy around midnight, so that random alterations keep meeting each other."""
import collections
import datetime
import functools
import random

from server import clock, running, stops

STATIONS = {"A": 0, "B": 5, "C": 10}  # each with its transfer time
BUS_MINUTES = {"A": 7, "C": 3}  # B's are left out
TRAINS = ["T1", "T2", "T3", "T4"]
WEEKDAYS = ["mon", "tue", "wed", "thu", "fri", "sat", "sun"]
DAY = datetime.timedelta(days=1)
DATES = [datetime.date(2027, 3, 1) + DAY * n for n in range(-3, 24)]
rng = random.Random(1)
seen = collections.Counter()


# The model. A timetable is a list of schedules, as the API writes them.

def covers(calendar, day):
    return calendar["first_day"] <= str(day) <= calendar["last_day"] and WEEKDAYS[day.weekday()] in calendar["weekdays"]


def has_overlap(timetable):
    claims = [(s["train"], s["priority"], day) for s in timetable for day in DATES if covers(s["calendar"], day)]
    return len(claims) != len(set(claims))


class Timetable(list):
    @functools.cache
    def winner(self, train, day):
        versions = [s for s in self if s["train"] == train and covers(s["calendar"], day)]
        return max(versions, key=lambda s: s["priority"], default={"stops": []})

    __hash__, __eq__ = object.__hash__, object.__eq__  # for the cache


def run(timetable, train, day):
    return timetable.winner(train, day)["stops"]


def is_bus(timetable, train, day):
    return timetable.winner(train, day).get("is_bus", False)


def moment(day, time):
    return datetime.datetime(day.year, day.month, day.day) + datetime.timedelta(hours=int(time[:2]), minutes=int(time[3:]))


def departures(timetable, station, date):
    """Returns (when, train, operating day, the onward stations and arrivals, whether it's a bus) for each."""
    found = []
    for train in TRAINS:
        for day in DATES:
            calls = run(timetable, train, day)
            for at, stop in enumerate(calls[:-1]):
                when = moment(day, stop["departure"])
                if stop["station"] == station and when.date() == date:
                    found.append((when, train, str(day), onward_of(calls[at + 1:]), is_bus(timetable, train, day)))
    return found


def onward_of(calls):
    return tuple((stop["station"], stop["arrival"]) for stop in calls)


def breach(timetable, promise, day):
    """Returns (reason, minutes to change, minutes needed, longest wait), or None if the connection is kept or isn't promised."""
    if not covers(promise["calendar"], day):
        return None
    moments, buses = [], 0
    for leg, kind, leg_day in [("feeder", "arrival", day), ("onward", "departure", day + DAY * promise["onward_day_offset"])]:
        calls = run(timetable, promise[leg], leg_day)
        times = [stop[kind] for stop in calls if stop["station"] == promise["station"] and kind in stop]
        if len(times) < promise[f"{leg}_visit"]:
            return (f"{leg}_does_not_stop" if calls else f"{leg}_does_not_run", None, None, None)
        moments.append(moment(leg_day, times[promise[f"{leg}_visit"] - 1]))
        buses += is_bus(timetable, promise[leg], leg_day)
    minutes = (moments[1] - moments[0]) // datetime.timedelta(minutes=1)
    longest = promise.get("longest_wait_minutes", 120)
    needed = STATIONS[promise["station"]] + (BUS_MINUTES.get(promise["station"], 0) if buses == 1 else 0)
    if needed <= minutes <= longest:
        return None
    return ("too_little_time", minutes, needed, None) if minutes < needed else ("too_long_a_wait", minutes, None, longest)


def forgets_feeder(before, after, promise, day):
    onward_day = day + DAY * promise["onward_day_offset"]
    return (not run(before, promise["feeder"], day) and not run(after, promise["feeder"], day)
            and run(after, promise["onward"], onward_day) and not run(before, promise["onward"], onward_day))


# Random inputs

def any_calendar(longest):
    first = rng.choice(DATES[3:-3])
    last = min(first + DAY * rng.randrange(longest), DATES[-4])
    weekdays = [name for name in WEEKDAYS if rng.random() < 0.7 or name == WEEKDAYS[first.weekday()]]
    return {"first_day": str(first), "last_day": str(last), "weekdays": weekdays}


def any_schedule():
    time, calls = rng.choice([0, 5, 1415, 1425, 1435, 1440, 1450]), []
    for _ in range(rng.randint(2, 5)):
        calls.append((rng.choice(list(STATIONS)), time, time + rng.choice([0, 1])))
        time += rng.choice([5, 10])
    is_cancellation = rng.random() < 0.15
    mode = rng.choice([{}, {"is_bus": False}, {"is_bus": not is_cancellation}])
    return {"train": rng.choice(TRAINS), "calendar": any_calendar(rng.choice([2, 30])), "priority": rng.randrange(6), **mode,
            "is_cancellation": is_cancellation, "stops": [] if is_cancellation else stops(calls)}


def any_retiming(timetable):
    """Returns a schedule with another's stations at new times, as track work gives."""
    usual, new = rng.choice(timetable), any_schedule()
    start = rng.choice([0, 10, 1400, 1420, 1439, 1445, 2850])
    calls = [(stop["station"], start + 7 * at, start + 7 * at) for at, stop in enumerate(usual["stops"])]
    return {**new, "train": usual["train"], "is_cancellation": not calls, "stops": stops(calls) if calls else [],
            "is_bus": bool(calls) and new.get("is_bus", False)}


def any_replacement(timetable):
    """Returns a bus with a train's stops and times, or a train with a bus's."""
    usual, new = rng.choice(timetable), any_schedule()
    return {**new, "train": usual["train"], "is_cancellation": usual["is_cancellation"], "stops": usual["stops"],
            "is_bus": not usual["is_cancellation"] and not usual.get("is_bus")}


def any_promise():
    feeder, onward = rng.sample(TRAINS, 2)
    wait = rng.choice([{}] + [{"longest_wait_minutes": minutes} for minutes in [0, 5, 10, 15, 20, 30, 1440]])
    return {"station": rng.choice(list(STATIONS)), "feeder": feeder, "onward": onward, "calendar": any_calendar(40),
            "onward_day_offset": rng.randint(-1, 1), "feeder_visit": rng.choice([1, 1, 2]), "onward_visit": rng.choice([1, 1, 2]),
            **wait}


def some_kept_promises(timetable):
    """Few random promises are ever kept, so this looks for some that an alteration could break."""
    return [promise for promise in [any_promise() for _ in range(200)]
            if any(covers(promise["calendar"], day) and not breach(timetable, promise, day) for day in DATES)][:5]


# Comparisons with the server

def breach_in(entry):
    return (entry["reason"], entry.get("minutes_to_change"), entry.get("minutes_needed"), entry.get("longest_wait_minutes"))


def check_report(alteration, before, after):
    expected = []
    for number, promise in promises.items():
        for day in DATES:
            was, now = breach(before, promise, day), breach(after, promise, day)
            if now is not None and (now != was or forgets_feeder(before, after, promise, day)):
                expected.append((number, day, now, was is None))
                seen["forgotten" if now == was else (now[0], was is None)] += 1
                seen["only the minutes needed"] += was is not None and was != now and was[:2] == now[:2]
    report = server.ok("GET", f"/alterations/{alteration}/broken-connections", token=planner)["broken"]
    got = [(b["connection_id"], day, breach_in(b), b["was_kept"])
           for b in report for day in DATES if covers(b["calendar"], day)]
    assert collections.Counter(got) == collections.Counter(expected), (alteration, got, expected)


def check_passenger_views(station, date, revision):
    path = f"/stations/{station}/departures/{date}"
    was, now = departures(revisions[revision], station, date), departures(revisions[-1], station, date)
    board = server.ok("GET", f"{path}?revision={revision}")["departures"]
    got = [(d["time"], d["train"], d["operating_day"], d["destination"], d["is_bus"]) for d in board]
    assert got == [(clock(w.hour * 60 + w.minute), train, day, onward[-1][0], bus) for w, train, day, onward, bus in sorted(was, key=lambda d: d[:3])]

    # Taking the changes' old sides out of the old list, and putting their new ones in, gives today's.
    changes = server.ok("GET", f"{path}/changes?revision={revision}")["changes"]
    for side, only_there in [("was", set(was) - set(now)), ("now", set(now) - set(was))]:
        listed = {(moment(datetime.date.fromisoformat(c["operating_day"]), c[side]["departure"]), c["train"],
                   c["operating_day"], onward_of(c[side]["onward"]), c[side]["is_bus"]) for c in changes if side in c}
        assert {entry for entry in listed if entry[0].date() == date} == only_there, (path, revision, changes)
    seen.update(change["change"] for change in changes)
    seen.update("only turned" for old in was for new in now if old[:4] == new[:4] and old != new)

    broken = server.ok("GET", f"/broken-connections/{date}")["broken"]
    expected = {number: breach(revisions[-1], promise, date) for number, promise in promises.items()}
    assert {b["connection_id"]: breach_in(b) for b in broken} == {n: b for n, b in expected.items() if b}


with running() as server:
    planner, approver = server.add_account("planner"), server.add_account("approver")
    for code, minutes in STATIONS.items():
        walk = {"bus_minutes": BUS_MINUTES[code]} if code in BUS_MINUTES else {}
        server.ok("PUT", f"/stations/{code}", {"name": code, "transfer_minutes": minutes, **walk}, approver)
    promises = {server.ok("POST", "/connections", p, approver)["id"]: p for p in [any_promise() for _ in range(120)]}

    revisions, published = [Timetable()], []
    for _ in range(200):
        before = revisions[-1]
        added = [rng.choice([any_retiming, any_retiming, any_replacement])(before) if before and rng.random() < 0.6
                 else any_schedule() for _ in range(rng.randint(1, 2))]
        withdrawn = [s["id"] for s in before if rng.random() < 0.02]
        after = Timetable([s for s in before if s["id"] not in withdrawn] + added)
        status, entered = server.call("POST", "/alterations", {"title": "Any", "schedules": added, "withdraws": withdrawn}, planner)
        assert status == (409 if has_overlap(after) else 201), (status, entered)
        seen[status] += 1
        if status == 409:
            continue

        for schedule, number in zip(added, entered["schedule_ids"]):
            schedule["id"] = number
        check_report(entered["id"], before, after)
        if rng.random() < 0.7:
            server.ok("POST", f"/alterations/{entered['id']}/publish", token=approver)
            revisions.append(after)
            published.append(entered["id"])
            promises.update({server.ok("POST", "/connections", p, approver)["id"]: p for p in some_kept_promises(after)})
            for schedule in added:
                for stop in schedule["stops"][:1]:
                    first_day = datetime.date.fromisoformat(schedule["calendar"]["first_day"])
                    check_passenger_views(stop["station"], moment(first_day, stop["departure"]).date(), len(revisions) - 2)
        for _ in range(4):
            check_passenger_views(rng.choice(list(STATIONS)), rng.choice(DATES), rng.randrange(len(revisions)))

    for at, alteration in enumerate(published):
        check_report(alteration, revisions[at], revisions[at + 1])

    # Both answers to an entry, all three kinds of change, each reason on kept and broken days, a
    # forgotten feeder, a departure that only turned from train to bus or back, and a breach in which
    # only the minutes needed changed.
    assert len(+seen) == 2 + 3 + 6 * 2 + 1 + 1 + 1, seen
    print(dict(seen))
