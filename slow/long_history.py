#!/usr/bin/env python3
"""A new season over histories that only just fit in a request's 1 GiB. This takes too long for the
gate. README.md says how to run it."""
import pathlib
import sys

sys.path.insert(0, str(pathlib.Path(__file__).resolve().parent.parent / "test"))
from histories import History
from staff import numbers_in


def replace_season(history):
    """The transfer time changes after the report, so publishing has to work it out again."""
    draft = history.enter_new_season().reply
    report = history.report(draft).reply
    history.shorten_transfer()
    history.publish(draft, f"?{numbers_in(report)}")


replace_season(History("T", stop_count=33, days_of_work=54))

history = History("U", stop_count=17, days_of_work=87)
history.report(history.enter_new_season().reply)

# This one is too large for a report.
History("V", stop_count=33, days_of_work=64).enter_new_season()

replace_season(History("W", stop_count=25, days_of_work=54))
