#!/usr/bin/env python3
"""Each request that replaces a season keeps to a budget of memory, however many stops the trains
have. This takes too long for the gate. README.md says how to run it."""
import pathlib
import sys

sys.path.insert(0, str(pathlib.Path(__file__).resolve().parent.parent / "test"))
from histories import History
from staff import numbers_in

REQUESTS = ["entering", "its report", "publishing", "entering with cut_back", "publishing that"]

# A server's peak in MiB for each of those, over 60,000 schedules of this many stops. They were
# measured at 269cfc6 on four cores. A list doubles its room as it grows, so the most can be wasted
# just above a power of two.
BUDGETS = {
    3: [88, 125, 122, 88, 88],
    9: [166, 227, 222, 166, 164],
    17: [279, 373, 368, 279, 276],
    32: [483, 626, 621, 483, 475],
    33: [488, 626, 622, 488, 482],
}
TOLERANCE = 1.02

over = []
for prefix, (stop_count, budgets) in zip("TUVWZ", BUDGETS.items(), strict=True):
    history = History(prefix, stop_count, days_of_work=29)
    entered = history.enter_new_season()
    report = history.report(entered.reply)
    history.shorten_transfer()
    published = history.publish(entered.reply, f"?{numbers_in(report.reply)}")
    cut_back = history.enter_new_season(cut_back=True)
    measured = [entered, report, published, cut_back, history.publish(cut_back.reply)]
    over += [f"{stop_count} stops, {request}: {peak_mib:.0f} MiB, against {budget}"
             for request, (_, peak_mib), budget in zip(REQUESTS, measured, budgets) if peak_mib > budget * TOLERANCE]

assert not over, "\n".join(["these need too much memory:", *over])
