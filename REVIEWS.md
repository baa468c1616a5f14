# Reviews

## 2027-01-06, independent review
I read the spec, the code and every claim, and called the built program on Postgres. I tried odd text, the first and last dates, lookups by time, trains on loops and around midnight, replaced tokens, 40 passengers at once, writers at once, stale query plans, and a year of track work on the railway of test/large.py.

### Bugs, worst first
All four are fixed. For the first, a report's limit is raised and not removed, as README.md says under Sizes.

1. **Track work piles up until no large alteration can be entered.** Publish a season of 5,000 trains with 25 stops each, and then 78 alterations of 500 trains each. A new season, a closure and two holidays' cancellations should each get 201, as they did after 52. Each got 500, for going over a request's memory.
2. **A season can't be entered while colleagues work.** Send that season while someone enters or publishes a one-train alteration every 2 s. They share no train, so all should be saved. The season got 503 each time, after 7 to 30 s.
3. **A passenger is told that a train is removed when it still leaves.** A train on a loop leaves B at 08:00 and 09:00. An alteration drops its first lap, and has the second reach C 5 minutes later. The changes should have 08:00 `removed` and 09:00 `altered`. They had 09:00 `removed`, though it's in the departure list, and 08:00 `altered` to 09:00.
4. **Replacing the first admin's token shuts nobody out.** `POST /accounts/1/token` should end the old token, as NOTES.md says, or be refused. It got 201, and then both `ADMIN_TOKEN` and the new token worked.

### For the owner to decide
I tried each of these, and the program does what its notes or claims allow.
- **A wait of nearly a day counts as kept.** N1 arrives at 24:10, and feeds the next day's B1 at 00:15. Move B1 to 23:58, and the report is empty, though passengers now wait 23 h 48 min.
- **A new season that forgets a feeder gets an empty report,** since the feeder didn't run on those days before either. One that forgets the onward train is reported.
- **A promise follows a visit's number, and not its time.** Drop a feeder's first lap, and a promise on its second visit is reported as broken, though that arrival is unchanged. Add a visit, and the promise may watch an earlier arrival, so that the report is empty though the last one now misses the onward train.
- **A publication is unchecked if it misnames its report,** as with `?against_revison=1`, or with the numbers in the body. It gets 200.
- **`/broken-connections/…?station=` says that nothing is broken at a station that doesn't exist.** A departure list gets 404.
- **A report's work grows with the square of one train's schedules.** With 10,000 one-day schedules for a train, it takes 2 s for 4 promises, and fails for 8. That's 27 years of daily changes, so I left it.
- **A lookup by `at` can get a revision that the passenger didn't,** in the moment between a publication's time and its commit. That lasted 0.3 s for 10,000 schedules.
- A NUL in a name or a title gets a 400 with no `field`.
