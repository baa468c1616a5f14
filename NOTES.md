# Notes

## Rules that must always hold
1. A train has at most one schedule on an operating day, and it's the one of highest priority that covers the day.
2. Two published schedules of a train never have the same priority and a day in common.
3. A stop after midnight belongs to the day the train set out, which is the operating day that it's planned for. A departure, even a train's first, is in the list of the date on which it happens, with its own operating day.
4. A connection is kept exactly when both promised stops are made, and the wait is at least the time needed to change and at most the promise's longest wait. That time is the station's transfer time, plus its `bus_minutes` if just one of the two is a bus.
5. The approver is told of every promised connection that an alteration would break, on every day that it would. A publication that names its report breaks nothing that the report left out, and one that misnames it, or names another alteration's by `against_alteration`, publishes nothing.
6. Passengers see nothing that an approver hasn't published, and never half of an alteration.
7. The timetable that a passenger looked up can always be shown again as it stood, with its closures.
8. No published timetable has a train running a closed leg, in whatever order drafts are published. A bus has no closed legs. The one exception is a leg of no minutes that an earlier release published at a closure's `from`. It isn't let off for good, and counts as closed when its train is next checked around those days.
9. Cutting back loses no open leg, changes no time, and touches no run that has no closed leg. That's so when the draft is published, and not just when it's entered, so its cuts never replace a bus.
10. Nothing that an account does can keep its token from being replaced.
11. Entering, reporting and publishing need no more memory than they did at commit 269cfc6, give or take 2%, however many stops the trains have. slow/memory.py has those peaks. A request that fitted in its 1 GiB then still fits.

## Other rules
### Schedules
- A calendar includes its first and last day, and every weekday unless it lists some, from `mon` to `sun`. It has to cover at least one day. Dates in the past are allowed.
- Schedules of equal priority overlap only if they have an actual day in common, and a cancellation counts as a schedule. Two drafts may overlap each other, and then only the first can be published.
- A train's first stop has only a departure, its last only an arrival, and every other stop has both. Times may repeat, but never go back.
- Apart from closures and the time to change, a bus counts as a train. It may have a code of its own, or run under a train's and have its promises. A cancellation can't be a bus. Runs, departures, changes and alterations all show `is_bus`.
- Withdrawing a schedule or reopening a closure removes it on all of its days, including past ones.
- Schedule ids may have gaps, since drafts and refused alterations use them up.

### Closures and cuts
- A closure's `from` and `until` count from each of its days, as a stop's times do. One that ends at 24:00 isn't in force on the next date. A date's closures are in order of `id`.
- A leg is closed if both of its stops are in one closure, even if they're the same station, and it leaves before `until` and arrives after `from`, whichever day the train set out. A leg of no minutes is closed from `from` up to, but not at, `until`. `line_closed` names a train and its operating day.
- An alteration's own reopenings count when it's checked or cut back, so one alteration can replace a closure.
- `cut_back` adds the cuts for every closure, after the planner's own schedules, each at a priority one above the schedule that it cuts. An alteration with nothing but `cut_back` is empty, and gets 400.
- The first piece that's left of a run keeps the train's code. Later pieces of `D` run as `D-2`, `D-3` and so on, skipping any code that has a schedule that day, and keep none of its promises. With no piece left, it's cancelled.
- Entering gets 400 for `cut_back` if a code would be too long, the draft too large, or a priority above 9223372036854775807.
- A draft's cuts are out of date if fresh ones would differ on any day in code, priority or stops, or would need too long a code or too high a priority. They're still right if they would only be grouped into other schedules, however many.

### Departure lists
- A departure list shows the time on the clock, and leaves out cancelled trains and those that end at the station. Trains at the same minute are in order of their codes.
- `changes` needs `revision` or `at`. A departure is `altered` if its time, a later stop or a later arrival differs, or if it has turned from train to bus or back. One that's moved across midnight is listed on both dates.
- If a train leaves a station several times, its changed departures are paired in order. Where it has lost or gained some, those that are furthest in time from any in the other timetable count as removed or added.

### Promises and reports
- A promise goes by the feeder's operating days, and `onward_day_offset` is 0, 1 or -1 as the onward train sets out on the same day, the next or the one before. `feeder_visit` and `onward_visit` say which arrival or departure at the station is meant, counting from 1.
- A promise may be made before its trains exist. A train can't connect with itself.
- `longest_wait_minutes` is from 0 to 1440, and is 120 if it's left out. It includes the walk to the bus stop. It may be less than the time needed to change, and then the promise is never kept.
- A broken connection's `reason` is the first that applies of `feeder_does_not_run`, `feeder_does_not_stop`, `onward_does_not_run`, `onward_does_not_stop`, `too_little_time` and `too_long_a_wait`. A train doesn't run if it's cancelled or has no schedule. The last two have `minutes_to_change`, with `minutes_needed` or `longest_wait_minutes`.
- In a report, a day is broken in the same way as before only if it has the same reason, `minutes_to_change` and `minutes_needed`. `was_kept` is false if the day was already broken. One breach may take several entries, since an entry ends wherever a schedule of either train begins or ends.
- A published alteration's report compares it with the revision before it, and any other's with the latest. Promises and stations have no revisions, so every report uses today's.
- A draft that would get `overlap`, or withdraws a schedule that has gone, gets that refusal in place of its report. Its other faults don't stop the report.

### Publishing
- Publishing takes only a report's three numbers, and no body but `{}`. Anything else gets 400, and so do a number without `against_revision`, an `against_promises` that's higher than a report would now give, and an `against_alteration` that isn't the id in the path.
- With `against_revision` but no `against_promises`, the report is taken to be as old as the draft. With no number, the draft is published whatever it breaks.
- A change to a station's transfer time or `bus_minutes` makes every promise there count as newer, even one between two trains.
- A publication gets the first refusal that applies, in this order: 400 for the request or `against_alteration`, 404, `not_a_draft`, `timetable_changed`, 400 for `against_promises`, `not_published` for a schedule, `overlap`, `promises_changed`, `not_published` for a closure, `line_closed` and `cuts_out_of_date`. A refused draft stays a draft.

### Stations and accounts
- A station's `bus_minutes` is from 0 to 1440. Putting a station replaces all of it, so leaving that out sets it to 0. A station can't be deleted.
- A lookup at a station that doesn't exist gets 404. A `?station=` that isn't a code at all, such as `jct`, gets 400.
- An account's drafts that have a closure near their dates are entered one at a time.
- An account's role can't be changed, so to shut someone out, replace their token. The old one ends at once, but a request that's under way may still finish, and saves all of its changes or none.
