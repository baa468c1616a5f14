# Notes

## Open questions about the spec
- **What happens on the nights when the clocks change?** The spec names no time zone. Times are the railway's own clock, and every day counts as 24 hours. So a transfer that spans the change is judged by the clock's face, and is an hour shorter or longer than reported.
- **May a train set out after midnight and still belong to the day before?** The spec says that stops belong to the day the train set out, so a first departure of 24:00 or later is refused. To move a 23:55 train to 00:10, cancel it and run another train on the next day.
- **May an alteration that breaks a promised connection be published?** It may, since track work often has to. The service identifies the connections, and the approver decides.
- **Must an approver read the report before publishing?** Not today: a publication that names no report isn't checked against one. To make rule 5 binding on the approver too, require `against_revision`.
- **May passengers be able to count unpublished schedules?** They can today. Schedules are numbered as they're entered, so a gap in the `schedule_id`s tells how many were drafted or refused, though nothing about them. Random ids would hide that, and would be harder for planners to quote.
- **Can a wait be too long to count as a connection?** The spec gives only a minimum, so there's no maximum. If a promised 00:15 is moved to 23:58, the connection counts as kept, with a wait of nearly a day.
- **Should a new season's report name a feeder that it leaves out?** It doesn't, since that train didn't run on those days before either. The day's own list of broken connections has it.
- **Should a promise follow its visit when a loop gains or loses a lap?** It keeps the visit's number, so it then watches another call at the station.

## Rules that must always hold
1. A train has at most one schedule on an operating day, and it's the one of highest priority that covers the day.
2. Two published schedules of a train never have the same priority and a day in common.
3. A stop after midnight belongs to the day the train set out, and a passenger finds it in the departure list of the date on which it happens.
4. A connection is never called kept unless both trains stop there and leave the station's full transfer time between them.
5. The approver is told of every promised connection that an alteration would break, on every day that it would. A publication that names its report breaks nothing that the report left out, and one that misnames it publishes nothing.
6. Passengers see nothing that an approver hasn't published, and never half of an alteration.
7. The timetable that a passenger looked up can always be shown again as it stood.

## Other rules
- A schedule's or a promise's calendar has to cover at least one day. Dates in the past are allowed.
- Schedules of equal priority overlap only if they have an actual day in common, and a cancellation counts as a schedule. Two drafts may overlap each other, and then only the first can be published.
- Withdrawing a schedule removes it on all of its days, including past ones. Earlier revisions still have it.
- A train's first stop has only a departure, its last only an arrival, and every other stop has both. Times may repeat, but never go back.
- A departure list leaves out cancelled trains and those that end at the station. Trains at the same minute are in order of their codes.
- A departure counts as altered if its time, a later stop or a later arrival time differs. One that's moved across midnight is listed on both dates.
- If a train leaves a station several times, its changed departures are paired in order. Where it has lost or gained some, those that are furthest in time from any in the other timetable count as removed or added.
- Promises and transfer times have no drafts or revisions. Every report uses today's, even one for an alteration that was published earlier.
- A promise is broken on a promised day when either train has no schedule, so it may be made before its trains exist. A train can't connect with itself.
- An alteration isn't blamed for a day that it leaves broken in exactly the way that it was.
- One breach may be reported in several entries, since an entry ends wherever a schedule of either train begins or ends.
- A day's broken connections at a station that doesn't exist get 404. A `station` that isn't a code at all, such as `jct`, gets 400.
- A station can't be deleted, and an account's role can't be changed. To shut someone out, replace their token. Account 1's only token is `ADMIN_TOKEN`, which is replaced by changing that setting.
- A publication's time is taken just before it commits, so a lookup by `at` in that instant may get it though the passenger didn't. A lookup by `revision` is exact.
