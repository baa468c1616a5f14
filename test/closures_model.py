#!/usr/bin/env python3
"""Compares closures and cutting back with a plain model that's written from the ticket and tries
every day. Drafts wait, and are published in any order, so that many have gone stale by then."""
import collections
import datetime
import itertools
import random
import re

from server import clock, running, stops

STATIONS = "ABCDE"
TRAINS = ["T", "T", "U", "V", "T-2", "T-3", "U-2"]  # some with the codes that pieces would take
WEEKDAYS = ["mon", "tue", "wed", "thu", "fri", "sat", "sun"]
DAY = datetime.timedelta(days=1)
DATES = [datetime.date(2027, 3, 1) + DAY * n for n in range(-3, 20)]
rng = random.Random(1)
seen = collections.Counter()


# The model. Schedules, closures and alterations are as the API writes them.

Railway = collections.namedtuple("Railway", "schedules closures")


def covers(calendar, day):
    return calendar["first_day"] <= str(day) <= calendar["last_day"] and WEEKDAYS[day.weekday()] in calendar["weekdays"]


def moment(day, time):
    return day.toordinal() * 1440 + int(time[:2]) * 60 + int(time[3:])


def periods(closure):
    return [(moment(day, closure["from"]), moment(day, closure["until"])) for day in DATES if covers(closure["calendar"], day)]


def winners(schedules):
    """Returns the schedule that wins, for each train and day that has one."""
    return {(s["train"], day): s for s in sorted(schedules, key=lambda s: s["priority"])
            for day in DATES if covers(s["calendar"], day)}


def meets(leaves, arrives, begins, ends):
    return begins <= leaves < ends if leaves == arrives else leaves < ends and arrives > begins


def closed_runs(railway):
    """Returns whether each leg is closed, for each train and day that has a closed leg."""
    works = [(closure["stations"], begins, ends) for closure in railway.closures for begins, ends in periods(closure)]
    runs = {(train, day): [not s.get("is_bus") and any(a["station"] in stations and b["station"] in stations
                                                       and meets(moment(day, a["departure"]), moment(day, b["arrival"]), begins, ends)
                                                       for stations, begins, ends in works)
                           for a, b in zip(s["stops"], s["stops"][1:])]
            for (train, day), s in winners(railway.schedules).items()}
    return {run: closed for run, closed in runs.items() if any(closed)}


def applied(railway, alteration):
    return Railway([s for s in railway.schedules if s["id"] not in alteration["withdraws"]] + alteration["schedules"],
                   [c for c in railway.closures if c["id"] not in alteration["reopens"]] + alteration["closures"])


def refusal(railway, alteration):
    if not set(alteration["withdraws"]) <= {s["id"] for s in railway.schedules}:
        return "not_published"
    after = applied(railway, alteration)
    claims = [(s["train"], s["priority"], day) for s in after.schedules for day in DATES if covers(s["calendar"], day)]
    if len(claims) != len(set(claims)):
        return "overlap"
    if not set(alteration["reopens"]) <= {c["id"] for c in railway.closures}:
        return "not_published"
    return "line_closed" if closed_runs(after) else None


def cuts(railway):
    """Returns (train, day, priority, stops) for each run that cutting back adds."""
    won, added = winners(railway.schedules), []
    for (train, day), closed in closed_runs(railway).items():
        schedule, pieces = won[train, day], []
        for is_closed, legs in itertools.groupby(range(len(closed)), closed.__getitem__):
            if not is_closed:
                legs = list(legs)
                pieces.append([dict(stop) for stop in schedule["stops"][legs[0]:legs[-1] + 2]])
                pieces[-1][0].pop("arrival", None)
                pieces[-1][-1].pop("departure", None)
        free = (f"{train}-{n}" for n in itertools.count(2) if (f"{train}-{n}", day) not in won)
        added += [(code, day, schedule["priority"] + 1, piece) for piece, code in zip(pieces or [[]], itertools.chain([train], free))]
        seen[f"{min(len(pieces), 3)} pieces"] += 1
        seen["code skipped"] += len(pieces) > 1 and (f"{train}-2", day) in won
    return added


def runs_of(schedules):
    """Returns (train, day, priority, stops) for each day of each schedule."""
    return [(s["train"], day, s["priority"], s["stops"]) for s in schedules for day in DATES if covers(s["calendar"], day)]


def are_same_runs(some, others):
    return sorted(some, key=lambda run: run[:2]) == sorted(others, key=lambda run: run[:2])


def legs_run(railway):
    return collections.Counter((day, s.get("is_bus", False), a["station"], a["departure"], b["station"], b["arrival"])
                               for (_, day), s in winners(railway.schedules).items() for a, b in zip(s["stops"], s["stops"][1:]))


# Random inputs. Times are near the three midnights, and on tens, so that many are equal.

def any_calendar():
    first = rng.choice(DATES[3:-3])
    last = min(first + DAY * rng.randrange(rng.choice([1, 30])), DATES[-4])
    weekdays = [name for name in WEEKDAYS if rng.random() < 0.6 or name == WEEKDAYS[first.weekday()]]
    return {"first_day": str(first), "last_day": str(last), "weekdays": weekdays}


def any_schedule():
    time, calls = rng.choice([0, 20, 1380, 1420, 1440, 2630]), []
    for _ in range(rng.randint(2, 12)):
        calls.append((rng.choice(STATIONS), time, time + rng.choice([0, 10])))
        time = calls[-1][2] + rng.choice([0, 10, 10])
    is_cancellation = rng.random() < 0.1
    mode = rng.choice([{}, {}, {"is_bus": False}, {"is_bus": not is_cancellation}])
    return {"train": rng.choice(TRAINS), "calendar": any_calendar(), "priority": rng.randrange(12), **mode,
            "is_cancellation": is_cancellation, "stops": [] if is_cancellation else stops(calls)}


def any_closure():
    begins, ends = sorted(rng.sample([0, 10, 40, 1300, 1400, 1430, 1440, 1450, 1480, 2700, 2879], 2))
    return {"stations": rng.sample(STATIONS, rng.choice([2, 2, 3])), "from": clock(begins), "until": clock(ends), "calendar": any_calendar()}


def any_alteration(railway):
    def some(existing, chance):
        return [one["id"] for one in existing if rng.random() < chance]

    return {"title": "Any", "cut_back": rng.random() < 0.5,
            "schedules": [any_schedule() for _ in range(rng.choice([0, 1, 2]))],
            "closures": [any_closure() for _ in range(rng.choice([0, 0, 1, 2]))],
            "withdraws": some(railway.schedules, rng.choice([0, 0.05, 0.5])), "reopens": some(railway.closures, rng.choice([0, 0.5]))}


# Comparisons with the server

def check_reply(status, reply, expected, after):
    assert (reply["code"] if status == 409 else status < 300) == (expected or True), (status, reply, expected)
    if expected == "line_closed":
        train, day = re.fullmatch(r"train (\S+) .* (\S+)", reply["error"]).groups()
        assert (train, datetime.date.fromisoformat(day)) in closed_runs(after), reply


def check_cuts_do_no_harm(uncut, after):
    """However the pieces are made, the railway loses just its closed legs and gains none, and every
    other run keeps its schedule."""
    assert not legs_run(after) - legs_run(uncut), "cuts run legs that weren't in the timetable"
    assert (legs_run(uncut) - legs_run(after)).total() == sum(map(sum, closed_runs(uncut).values()))
    won, closed = winners(after.schedules), closed_runs(uncut)
    assert all(won[run] is schedule for run, schedule in winners(uncut.schedules).items() if run not in closed)


def enter(railway, alteration):
    """Returns the draft with its ids, and with its cuts after its own schedules, or None if it's refused."""
    expected, uncut = refusal(railway, alteration), applied(railway, alteration)
    if expected == "line_closed" and alteration["cut_back"]:
        expected = None
    status, entered = server.call("POST", "/alterations", alteration, planner)
    check_reply(status, entered, expected, uncut)
    seen[f"entering: {expected}"] += 1
    if expected:
        return None

    shown = server.ok("GET", f"/alterations/{entered['id']}", token=planner)
    own = len(alteration["schedules"])
    assert [s["id"] for s in shown["schedules"]] == entered["schedule_ids"]
    assert shown["schedules"][:own] == [{"is_bus": False, **s, "id": n} for s, n in zip(alteration["schedules"], entered["schedule_ids"])]
    assert shown["closures"] == [{**c, "id": n} for c, n in zip(alteration["closures"], entered["closure_ids"], strict=True)]
    assert shown["reopens"] == sorted((c for c in railway.closures if c["id"] in alteration["reopens"]), key=lambda c: c["id"])
    assert are_same_runs(runs_of(shown["schedules"][own:]), cuts(uncut)), alteration

    draft = {**alteration, "id": entered["id"], "entered_on": railway, "own": own,
             "schedules": shown["schedules"], "closures": shown["closures"]}
    assert refusal(railway, draft) is None
    check_cuts_do_no_harm(applied(railway, {**draft, "schedules": draft["schedules"][:own]}), applied(railway, draft))
    return draft


def publish(railway, draft):
    """Returns the next revision, or None if it's refused."""
    own, saved_cuts = draft["schedules"][:draft["own"]], draft["schedules"][draft["own"]:]
    uncut, after = applied(railway, {**draft, "schedules": own}), applied(railway, draft)
    status, reply = server.call("POST", f"/alterations/{draft['id']}/publish", token=approver)
    if status == 200:
        check_cuts_do_no_harm(uncut, after)

    expected = refusal(railway, draft)
    if not expected and draft["cut_back"] and not are_same_runs(runs_of(saved_cuts), cuts(uncut)):
        expected = "cuts_out_of_date"
    check_reply(status, reply, expected, after)
    seen[f"publishing: {expected}"] += 1
    seen["cuts published after a wait"] += not expected and bool(saved_cuts) and draft["entered_on"] is not railway
    return None if expected else after


def check_closures_on(date, revision):
    midnight = moment(date, "00:00")
    in_force = [c for c in revisions[revision].closures if any(begins < midnight + 1440 and ends > midnight for begins, ends in periods(c))]
    assert server.ok("GET", f"/closures/{date}?revision={revision}") == {"revision": revision, "closures": sorted(in_force, key=lambda c: c["id"])}


with running() as server:
    planner, approver = server.add_account("planner"), server.add_account("approver")
    for code in STATIONS:
        server.ok("PUT", f"/stations/{code}", {"name": code, "transfer_minutes": 5}, approver)

    revisions, waiting = [Railway([], [])], []
    for _ in range(600):
        railway = revisions[-1]
        alteration = any_alteration(railway)
        if any(alteration[part] for part in ["schedules", "closures", "withdraws", "reopens"]):
            waiting += filter(None, [enter(railway, alteration)])
        if waiting and rng.random() < 0.5 + len(waiting) / 10:
            after = publish(railway, waiting.pop(rng.randrange(len(waiting))))
            if after:
                revisions.append(after)
                as_trains = Railway([{**s, "is_bus": False} for s in after.schedules], after.closures)
                seen["bus through the work"] += bool(closed_runs(as_trains))
        check_closures_on(rng.choice(DATES), rng.randrange(len(revisions)))

    # Three answers to an entry and five to a publication, 0 to 3 pieces, a code that was taken, a
    # bus that runs where a train couldn't, and cuts that were still right in a later revision.
    assert len(+seen) == 3 + 5 + 4 + 1 + 1 + 1, seen
    print(dict(seen))
