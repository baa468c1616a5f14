#!/usr/bin/env python3
"""An admin shuts out an account that's as busy as it can be, by replacing its token."""
import contextlib
import time
from concurrent.futures import ThreadPoolExecutor

from server import ADMIN_TOKEN, running, stops

TRAINS, STOPS = 5000, 25
YEAR = {"first_day": "2027-01-01", "last_day": "2027-12-31"}
SEASON = {"title": "Season", "schedules": [
    {"train": f"T{train}", "calendar": YEAR, "priority": 0, "stops": stops([(f"S{n}", n, n) for n in range(STOPS)])}
    for train in range(TRAINS)]}

with running() as server:
    approver = server.add_account("approver")
    for n in range(STOPS):
        server.ok("PUT", f"/stations/S{n}", {"name": "Station", "transfer_minutes": 5}, approver)

    def shut_out(role, request, connections, apart):
        """A new account repeats the request on each connection, until its token has been replaced."""
        account = server.ok("POST", "/accounts", {"name": "Busy", "role": role}, ADMIN_TOKEN)["id"]
        path = f"/accounts/{account}/token"
        old, is_over = server.ok("POST", path, token=ADMIN_TOKEN)["token"], False

        def repeat():
            # A server that refuses a request may hang up before it has all been sent.
            while not is_over:
                with contextlib.suppress(OSError):
                    request(old)

        with ThreadPoolExecutor(connections) as threads:
            repeating = []
            for _ in range(connections):
                repeating.append(threads.submit(repeat))
                time.sleep(apart)
            time.sleep(2)
            began = time.monotonic()
            try:
                status, reply = server.call("POST", path, token=ADMIN_TOKEN)
            finally:
                took, is_over = time.monotonic() - began, True
            print(f"{took:6.2f}s {status} beside {request.__name__} on {connections} connections", flush=True)
            assert status == 201 and took < 5, (status, reply, took)
            assert server.call("GET", "/alterations", token=old)[0] == 401
            assert server.call("GET", "/alterations", token=reply["token"])[0] == 200
            for thread in repeating:
                thread.result()

    def enter_season(token):
        server.call("POST", "/alterations", SEASON, token)

    shut_out("planner", enter_season, connections=2, apart=1.5)

    drafts = server.ok("GET", "/alterations", token=approver)["items"]
    assert {len(server.ok("GET", f"/alterations/{draft['id']}", token=approver)["schedules"]) for draft in drafts} == {TRAINS}
