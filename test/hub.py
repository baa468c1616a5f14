"""A railway of 5,000 trains on ten lines, which all call at the hub."""
from server import stops

TRAINS, LINES, STOPS = 5000, 10, 25
STATIONS = ["HUB"] + [f"L{line}-{n}" for line in range(LINES) for n in range(STOPS)]


class Hub:
    def __init__(self, minutes):
        """Its trains set out over that many minutes. With 1,400, the last leave the hub after midnight."""
        self.minutes = minutes

    def schedule(self, train, calendar, priority, delay=0):
        """Each even train reaches the hub 8 minutes before the next odd one leaves."""
        start = train // 2 * self.minutes // (TRAINS // 2) + train % 2 * 7 + delay
        stations = [f"L{train % LINES}-{n}" for n in range(STOPS)]
        stations[STOPS // 2] = "HUB"
        calls = [(station, start + 3 * n, start + 3 * n + 1) for n, station in enumerate(stations)]
        return {"train": f"T{train}", "calendar": calendar, "priority": priority, "stops": stops(calls)}

    def season(self, calendar, priority=0, delay=0):
        return [self.schedule(train, calendar, priority, delay) for train in range(TRAINS)]

    def track_work(self, line, calendar, delay):
        """Returns schedules that make one line's trains late."""
        return [self.schedule(train, calendar, 1, delay) for train in range(line % LINES, TRAINS, LINES)]


def promise_every_connection(staff, calendar):
    for feeder in range(0, TRAINS, 2):
        staff.promise("HUB", f"T{feeder}", f"T{feeder + 1}", calendar)
