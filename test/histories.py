"""A season with many days of track work on top, and the requests that replace that season. Each of
those loads the whole history, and is sent to a new server so that its memory can be measured."""
import collections
import datetime

from server import running, stops
from staff import Staff, days

TRAINS = 2000
YEAR = days(datetime.date(2027, 1, 1), 365)

Measured = collections.namedtuple("Measured", "reply peak_mib")


class History:
    def __init__(self, prefix, stop_count, days_of_work):
        """Publishes 2,000 schedules for the season, and as many for each day of work. Their codes
        begin with the prefix, so histories that share a database load nothing of each other's."""
        self.prefix = prefix
        self.stations = ["S0", "HUB"] + [f"S{n}" for n in range(2, stop_count)]
        print(f"{TRAINS * (1 + days_of_work):,} schedules of {stop_count} stops", flush=True)
        with running() as server:
            self.staff = staff = Staff(server, self.stations + ["X", "Y"])
            self.season_ids = staff.alter(schedules=self.schedules(YEAR, 0, delay=0))
            for work in range(days_of_work):
                day = datetime.date(2027, 1, 3) + datetime.timedelta(days=2 * work)
                staff.alter(schedules=self.schedules(days(day), 1, delay=2))
            for feeder in range(0, TRAINS, 2):
                staff.promise("HUB", f"{prefix}{feeder}", f"{prefix}{feeder + 1}", YEAR)

            # No train calls here, but a season is checked for closed legs only if a closure is near.
            new_years_eve = days(datetime.date(2027, 12, 31))
            staff.alter(closures=[{"stations": ["X", "Y"], "from": "01:00", "until": "05:00", "calendar": new_years_eve}])

    def schedules(self, calendar, priority, delay):
        """Each even train reaches the hub 10 minutes before the next odd one leaves."""
        def journey(start):
            return stops([(station, start + 3 * n, start + 3 * n + (1 if n else 0)) for n, station in enumerate(self.stations)])

        return [{"train": f"{self.prefix}{n}", "calendar": calendar, "priority": priority,
                 "stops": journey(300 + n // 2 + n % 2 * 9 + delay)} for n in range(TRAINS)]

    def enter_new_season(self, cut_back=False):
        body = {"title": "New", "schedules": self.schedules(YEAR, 0, delay=1), "withdraws": self.season_ids, "cut_back": cut_back}
        return measured(201, "POST", "/alterations", body, self.staff.planner)

    def report(self, draft):
        report = measured(200, "GET", f"/alterations/{draft['id']}/broken-connections", None, self.staff.approver)
        assert report.reply["broken"] == []
        return report

    def shorten_transfer(self):
        """This makes every promise newer than any report so far."""
        with running() as server:
            server.ok("PUT", "/stations/HUB", {"name": "HUB", "transfer_minutes": 4}, self.staff.approver)

    def publish(self, draft, query=""):
        published = measured(200, "POST", f"/alterations/{draft['id']}/publish{query}", None, self.staff.approver)
        self.season_ids = draft["schedule_ids"]
        return published


def measured(expected_status, method, path, body, token):
    with running() as server:
        status, reply = server.call(method, path, body, token)
        peak_mib = server.peak_mib()
    print(f"{peak_mib:6.1f} MiB {method} {path}", flush=True)
    assert status == expected_status, (method, path, status, reply)
    return Measured(reply, peak_mib)
