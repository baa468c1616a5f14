"""A planner and an approver, and the work that the scripts have them do."""
import collections
import datetime

Reviewed = collections.namedtuple("Reviewed", "schedule_ids broken")


def days(first, count=1):
    """Returns a calendar of that many days."""
    return {"first_day": str(first), "last_day": str(first + datetime.timedelta(days=count - 1))}


def cancellation(train, calendar, priority):
    return {"train": train, "calendar": calendar, "priority": priority, "is_cancellation": True}


def numbers_in(report):
    """Returns the query that names a report."""
    return "&".join(f"{name}={report[name]}" for name in ["against_revision", "against_promises", "against_alteration"])


class Staff:
    """An alteration's `parts` are the fields of its body, such as `schedules` and `withdraws`."""

    def __init__(self, server, stations):
        """Adds the two accounts, and stations that each need five minutes to change."""
        self.server = server
        self.planner, self.approver = server.add_account("planner"), server.add_account("approver")
        for code in stations:
            server.ok("PUT", f"/stations/{code}", {"name": code, "transfer_minutes": 5}, self.approver)

    def promise(self, station, feeder, onward, calendar):
        """Returns the promise's id."""
        body = {"station": station, "feeder": feeder, "onward": onward, "calendar": calendar, "onward_day_offset": 0}
        return self.server.ok("POST", "/connections", body, self.approver)["id"]

    def enter(self, **parts):
        return self.server.ok("POST", "/alterations", {"title": "Any", **parts}, self.planner)

    def refusal(self, **parts):
        """Returns the error that entering it gets."""
        status, reply = self.server.call("POST", "/alterations", {"title": "Any", **parts}, self.planner)
        assert status in (400, 409), (status, reply)
        return reply

    def alter(self, **parts):
        """Enters it and publishes it without a report. Returns its schedules' ids."""
        entered = self.enter(**parts)
        self.server.ok("POST", f"/alterations/{entered['id']}/publish", token=self.approver)
        return entered["schedule_ids"]

    def review_and_publish(self, names_report=True, **parts):
        """Takes it through every route, and prints how long each takes. Returns its schedules' ids
        and what it breaks."""
        timed = self.server.timed
        entered = timed("POST", "/alterations", {"title": "Any", **parts}, self.planner)
        path = f"/alterations/{entered['id']}"
        shown = timed("GET", path, token=self.approver)
        assert len(shown["schedules"]) == len(entered["schedule_ids"])
        assert len(shown["withdraws"]) == len(parts.get("withdraws", []))
        report = timed("GET", f"{path}/broken-connections", token=self.approver)
        query = f"?{numbers_in(report)}" if names_report else ""
        assert "revision" in timed("POST", f"{path}/publish{query}", token=self.approver)
        return Reviewed(entered["schedule_ids"], report["broken"])
