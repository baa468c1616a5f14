#!/usr/bin/env python3
"""An admin shuts out an account that's as busy as it can be, by replacing its token."""
import contextlib
import http.client
import json
import threading
import time
import urllib.request
from concurrent.futures import ThreadPoolExecutor

from server import ADMIN_TOKEN, running, stops

TRAINS, STOPS = 5000, 25
FOREVER = {"first_day": "2027-01-01", "last_day": "9999-12-31"}
YEARS = [{"first_day": f"{year}-01-01", "last_day": f"{year}-12-31"} for year in range(2027, 2032)]
SEASON = {"title": "Season", "schedules": [
    {"train": f"T{train}", "calendar": FOREVER, "priority": 0, "stops": stops([(f"S{n}", n, n) for n in range(STOPS)])}
    for train in range(TRAINS)]}

# Cutting the season back for these takes about ten seconds of CPU time.
CLOSURES = {"title": "Works", "cut_back": True, "closures": [
    {"stations": [f"S{n}" for n in range(8, 16)], "from": "00:00", "until": "24:00", "calendar": year} for year in YEARS] * 20}

with ThreadPoolExecutor(64) as threads, running() as server:
    approver = server.add_account("approver")
    for n in range(STOPS):
        server.ok("PUT", f"/stations/S{n}", {"name": "Station", "transfer_minutes": 5}, approver)

    def shut_out(request, connections, apart):
        """A new planner repeats the request on each connection, until its token has been replaced.
        Returns those connections' threads, which may have a request under way."""
        account = server.ok("POST", "/accounts", {"name": "Busy", "role": "planner"}, ADMIN_TOKEN)["id"]
        path = f"/accounts/{account}/token"
        old, is_over = server.ok("POST", path, token=ADMIN_TOKEN)["token"], threading.Event()

        # Writing and parsing all of that JSON would hold up this script's own call for the token.
        method, target, body = request
        headers = {"authorization": f"Bearer {old}", "content-type": "application/json"}
        prepared = urllib.request.Request(server.url + target, body and json.dumps(body, separators=(",", ":")).encode(), headers, method=method)

        def repeat():
            # A server that refuses a request, or is stopped, may hang up on it.
            while not is_over.is_set():
                with contextlib.suppress(OSError, http.client.HTTPException), urllib.request.urlopen(prepared, timeout=60) as reply:
                    reply.read()

        repeating = []
        try:
            for _ in range(connections):
                repeating.append(threads.submit(repeat))
                time.sleep(apart)
            time.sleep(2)
            began = time.monotonic()
            status, reply = server.call("POST", path, token=ADMIN_TOKEN)
            took = time.monotonic() - began
        finally:
            is_over.set()

        print(f"{took:6.2f}s {status} beside {method} {target} on {connections} connections", flush=True)
        assert status == 201 and took < 5, (status, reply, took)
        assert server.call("GET", "/alterations", token=old)[0] == 401
        assert server.call("GET", "/alterations", token=reply["token"])[0] == 200
        return repeating

    def wait_for(repeating):
        for thread in repeating:
            thread.result()

    wait_for(shut_out(("POST", "/alterations", SEASON), connections=2, apart=1.5))
    paths = [f"/alterations/{draft['id']}" for draft in server.ok("GET", "/alterations", token=approver)["items"]]
    assert {len(server.ok("GET", path, token=approver)["schedules"]) for path in paths} == {TRAINS}

    # These are more than the server has cores, or connections to the database.
    server.ok("POST", f"{paths[0]}/publish", token=approver)
    wait_for(shut_out(("GET", paths[0], None), connections=24, apart=0))
    shut_out(("POST", "/alterations", CLOSURES), connections=24, apart=0)
