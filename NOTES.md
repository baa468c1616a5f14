# Notes

## Rules that must always hold
1. A train has at most one schedule on an operating day, and it's the one of highest priority that covers the day.
2. Two published schedules of a train never have the same priority and a day in common.
3. A stop after midnight belongs to the day the train set out, which is the operating day that it's planned for. A departure, even a train's first, is in the list of the date on which it happens, with its own operating day.
4. A connection is kept exactly when both promised stops are made, and the wait is at least the time needed to change and at most the promise's longest wait. That time is the station's transfer time, plus its `bus_minutes` if just one of the two is a bus.
5. The approver is told of every promised connection that an alteration would break, on every day that it would. A publication that names its report breaks nothing that the report left out, and one that misnames it, or names another alteration's by `against_alteration`, publishes nothing.
6. Passengers see nothing that an approver hasn't published, and never half of an alteration.
7. The timetable that a passenger looked up can always be shown again as it stood, with its closures.
8. No published timetable has a train running a closed leg, in whatever order drafts are published. A bus has no closed legs. The one exception is a leg of no minutes that an earlier release published at a closure's `from`. It isn't let off for good, and counts as closed when its train is next checked around those days.
9. Cutting back loses no open leg, changes no time, and touches no run that has no closed leg. That's so when the draft is published, and not just when it's entered, so its cuts never replace a bus.
10. Nothing that an account does can keep its token from being replaced.

## Other rules
### Schedules and closures
- Every calendar has to cover at least one day. Dates in the past are allowed.
- Schedules of equal priority overlap only if they have an actual day in common, and a cancellation counts as a schedule. Two drafts may overlap each other, and then only the first can be published.
- A train's first stop has only a departure, its last only an arrival, and every other stop has both. Times may repeat, but never go back.
- Withdrawing a schedule or reopening a closure removes it on all of its days, including past ones.
- A closure that ends at 24:00 isn't in force on the next date.
- A leg from a station back to itself is closed by any closure that names the station, at those times.
- An alteration's own reopenings count when it's checked or cut back, so one alteration can replace a closure.

### Cutting back
- An alteration with nothing but `cut_back` is empty, and gets 400. If no train has a closed leg, `cut_back` adds nothing.
- A priority is too high to cut back only if it's already the largest, 9223372036854775807.
- A draft's cuts are still right if they would now only be grouped into other schedules, even into more than 10,000. If a code would now be too long or a priority too high, they're out of date.

### Departure lists
- A departure list leaves out cancelled trains and those that end at the station. Trains at the same minute are in order of their codes.
- A departure counts as altered if its time, a later stop or a later arrival time differs. One that's moved across midnight is listed on both dates.
- If a train leaves a station several times, its changed departures are paired in order. Where it has lost or gained some, those that are furthest in time from any in the other timetable count as removed or added.

### Promises and reports
- Promises and stations' minutes have no drafts or revisions. Every report uses today's, even one for an alteration that was published earlier.
- A promise may be made before its trains exist. It's broken on a promised day when either doesn't run, because it's cancelled or has no schedule. A train can't connect with itself.
- A promise's longest wait may be less than the time needed to change, and then it's never kept. The walk to the bus stop counts as part of the wait.
- A day is broken in the same way as before only if it has the same reason, `minutes_to_change` and `minutes_needed`.
- One breach may be reported in several entries, since an entry ends wherever a schedule of either train begins or ends.
- A change to a station's `bus_minutes` puts a report out of date even if the draft breaks only connections between trains there.
- A report that was read before the release that brought longest waits counts as older than every promise. So its draft gets `promises_changed` if it breaks anything, until the report is read again.

### Publishing
- A wrong `against_alteration` gets its 400 even if the id in the path isn't a draft's, or doesn't exist.
- A draft whose closure to reopen has since been reopened gets `not_published` when it's published, but its report can still be read.

### Stations and accounts
- Putting a station replaces all of it, so leaving out `bus_minutes` sets it back to 0. A station can't be deleted.
- A day's broken connections at a station that doesn't exist get 404. A `station` that isn't a code at all, such as `jct`, gets 400.
- An account's drafts that have a closure near their dates are entered one at a time, so one may wait for the same account's last.
- An account's role can't be changed. To shut someone out, replace their token. Account 1's only token is `ADMIN_TOKEN`, which is replaced by changing that setting.
