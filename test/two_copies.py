#!/usr/bin/env python3
"""Two copies of the server share a database. Approvers race to publish drafts that overlap, while
passengers read the departure list. Then promises race with the reading of a report."""
from concurrent.futures import ThreadPoolExecutor

from server import running, stops
from staff import numbers_in

PAIRS, RIVALS, PROMISES = 6, 4, 60
MARCH = {"first_day": "2027-03-01", "last_day": "2027-03-31"}

with running() as first, running(port_offset=1) as second:
    copies = [first, second]
    planner, approver = first.add_account("planner"), second.add_account("approver")
    for code in "AB":
        first.ok("PUT", f"/stations/{code}", {"name": code, "transfer_minutes": 5}, approver)

    def draft(pair, rival):
        """Every rival schedules the same two trains, each at a time of its own."""
        journey = stops([("A", rival, rival), ("B", 60, 60)])
        schedules = [{"train": f"{name}{pair}", "calendar": MARCH, "priority": 0, "stops": journey} for name in "XY"]
        return first.ok("POST", "/alterations", {"title": "Rival", "schedules": schedules}, planner)["id"]

    def publish(draft_id):
        return copies[draft_id % 2].call("POST", f"/alterations/{draft_id}/publish", token=approver)

    def look(turn):
        return copies[turn % 2].ok("GET", "/stations/A/departures/2027-03-02")

    drafts = [draft(pair, rival) for pair in range(PAIRS) for rival in range(RIVALS)]
    with ThreadPoolExecutor(12) as approvers, ThreadPoolExecutor(4) as passengers:
        looking = passengers.map(look, range(200))
        replies = list(approvers.map(publish, drafts))
        boards = list(looking)

    assert sorted(reply["revision"] for status, reply in replies if status == 200) == list(range(1, PAIRS + 1))
    refusals = [(status, reply.get("code")) for status, reply in replies if status != 200]
    assert refusals == [(409, "overlap")] * (PAIRS * (RIVALS - 1)), refusals

    # Nobody saw half of an alteration, and what each saw can be shown again.
    for board in boards:
        assert len(board["departures"]) == 2 * board["revision"], board
        assert board == second.ok("GET", f"/stations/A/departures/2027-03-02?revision={board['revision']}")

    # Each promise is one that the draft would break. Whenever its report was read, the draft can't
    # be published on the strength of one that lacks any.
    def daily(train, calls):
        return {"train": train, "calendar": MARCH, "priority": 0, "stops": stops(calls)}

    trains = [daily("IN", [("A", 0, 0), ("B", 10, 10)]), daily("OUT", [("B", 20, 20), ("A", 30, 30)])]
    season = first.ok("POST", "/alterations", {"title": "Season", "schedules": trains}, planner)
    assert publish(season["id"])[0] == 200
    withdrawal = first.ok("POST", "/alterations", {"title": "Withdrawal", "withdraws": season["schedule_ids"]}, planner)
    path = f"/alterations/{withdrawal['id']}"

    def promise_and_read(turn):
        promise = {"station": "B", "feeder": "IN", "onward": "OUT", "calendar": MARCH, "onward_day_offset": 0}
        copies[turn % 2].ok("POST", "/connections", promise, approver)
        return copies[turn % 2].ok("GET", f"{path}/broken-connections", token=approver)

    def publish_as_reviewed(report):
        return second.call("POST", f"{path}/publish?{numbers_in(report)}", token=approver)

    with ThreadPoolExecutor(12) as approvers:
        reports = list(approvers.map(promise_and_read, range(PROMISES)))
    stale = [report for report in reports if len(report["broken"]) < PROMISES]
    assert [publish_as_reviewed(report)[1].get("code") for report in stale] == ["promises_changed"] * len(stale)
    assert stale and publish_as_reviewed(next(report for report in reports if report not in stale))[0] == 200
