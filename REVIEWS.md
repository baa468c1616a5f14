# Reviews

## 2027-01-06, independent review
I read the spec, the code and every claim, and called the built program on Postgres. I tried odd text, the first and last dates, lookups by time, trains on loops and around midnight, replaced tokens, 40 passengers at once, writers at once, stale query plans, and a year of track work on the railway of test/large.py.

### Bugs, worst first
All four are fixed. For the first, a report's limit is raised and not removed, as README.md says under Sizes.

1. **Track work piles up until no large alteration can be entered.** Publish a season of 5,000 trains with 25 stops each, and then 78 alterations of 500 trains each. A new season, a closure and two holidays' cancellations should each get 201, as they did after 52. Each got 500, for going over a request's memory.
2. **A season can't be entered while colleagues work.** Send that season while someone enters or publishes a one-train alteration every 2 s. They share no train, so all should be saved. The season got 503 each time, after 7 to 30 s.
3. **A passenger is told that a train is removed when it still leaves.** A train on a loop leaves B at 08:00 and 09:00. An alteration drops its first lap, and has the second reach C 5 minutes later. The changes should have 08:00 `removed` and 09:00 `altered`. They had 09:00 `removed`, though it's in the departure list, and 08:00 `altered` to 09:00.
4. **Replacing the first admin's token shuts nobody out.** `POST /accounts/1/token` should end the old token, as NOTES.md says, or be refused. It got 201, and then both `ADMIN_TOKEN` and the new token worked.

### For the owner to decide
I tried each of these, and the program does what its notes or claims allow.
- **A wait of nearly a day counts as kept.** N1 arrives at 24:10, and feeds the next day's B1 at 00:15. Move B1 to 23:58, and the report is empty, though passengers now wait 23 h 48 min.
- **A new season that forgets a feeder gets an empty report,** since the feeder didn't run on those days before either. One that forgets the onward train is reported.
- **A promise follows a visit's number, and not its time.** Drop a feeder's first lap, and a promise on its second visit is reported as broken, though that arrival is unchanged. Add a visit, and the promise may watch an earlier arrival, so that the report is empty though the last one now misses the onward train.
- **A publication is unchecked if it misnames its report,** as with `?against_revison=1`, or with the numbers in the body. It gets 200.
- **`/broken-connections/…?station=` says that nothing is broken at a station that doesn't exist.** A departure list gets 404.
- **A report's work grows with the square of one train's schedules.** With 10,000 one-day schedules for a train, it takes 2 s for 4 promises, and fails for 8. That's 27 years of daily changes, so I left it.
- **A lookup by `at` can get a revision that the passenger didn't,** in the moment between a publication's time and its commit. That lasted 0.3 s for 10,000 schedules.
- A NUL in a name or a title gets a 400 with no `field`.

## 2027-01-07, review after closures and buses
I read the spec, the ticket, the code and every claim, and called the built program on Postgres. I tried odd values for the new fields, closures on the first and last dates, the wrong roles, repeats, racing publications, a kill while a season was being saved, four seasons of 5,000 trains through one station, a season under 1,460 closures, and 10,000 cuts of 199 stops. A day-by-day model of my own agreed with 924 random publications of trains, buses, closures and cuts, taken out of order.

D, S, P and "the work" are those of the buses ticket. D runs CITY 08:00, MID 08:10 08:11, JCT 08:20 08:21, BAY 08:30, all March at priority 0. The work closes MID and JCT on 6 March from 08:00 until 12:00.

### Bugs, worst first
Both are fixed. A draft that was saved before the first fix still publishes as it did, as README.md says under Limits.

1. **A waiting draft's cuts cut back a bus that was published in the meantime.** Enter the work with `cut_back`, and leave it as a draft. Publish an alteration that withdraws D's schedule, and adds D as a bus with the same stops and dates at priority 0. Then read the draft's report, and publish it with those numbers.
   - The bus should still run on 6 March, or the draft should be refused. Rule 8 and the ticket say that a bus is never cut back because of a closure, and rule 9 that no run without a closed leg is touched. README.md's Limits admit the gap, but the rules make no exception for it.
   - It got 200. D became a train from CITY to MID, a train D-2 left JCT, and MID had no departures. The report named only D's promise to P.
   - A bus `D-2` at priority 0, MID 08:15 to JCT 08:35, vanishes in the same way, and the report says nothing of it.
   - So does a train that no longer meets the work. If D is replaced by one that leaves at 13:00, that run is lost, and passengers are shown D at 08:00 and D-2 at 08:21. If D is only withdrawn, those two come back. With no promise on D, the report is empty.
2. **A report fails on a railway with many promises and a year of track work.** Publish 500 trains of 10 stops for a year, and then 104 one-day alterations of all of them, which makes 52,500 schedules. Make 4,000 promises for the year, 8 for each feeder. Enter one draft that cancels every train on 1 January and 25 December, or one that replaces the season.
   - Each should get its report (rule 5). README.md says that reports have run on 110,000 schedules, and warns only of a train with many thousands. These have 105 each. With a draft for each holiday, a report takes 0.2 s, even for 6,000 promises.
   - Both reports got 503, "it can't be done now", after 5 s. With 3,000 promises they got 200. With 5,000 or 6,000 every try got that 503, or a 500 for CPU time. So the approver can publish only without a report.
   - The same happens with 200 trains that each have a schedule for every day of a year, and 1,200 promises.

### For the owner to decide
I tried each of these, and the program does what its notes or claims allow.
- **A bus that comes after the cuts may never be shown, with no warning.** Publish the work with `cut_back`. Then replace S's season by a bus at the same priority: it gets 201 and is published, but stays cancelled on 6 March. A bus `D-2` at priority 0 is hidden likewise.
- **A bus that takes over a cut train needs priority 2, and leaves D-2 running.** At priority 1 it gets `overlap`. At 2, JCT lists both the bus D and the train D-2 at 08:21.
- **Cancelling a cut train cancels only its first piece.** D-2 is still listed.
- **Reopening the line brings no train back.** MID still has no departures, though no closure is listed.
- **A promise onto a cut train is reported as broken though the passenger can still travel,** since the piece that leaves JCT at the same minute is now D-2.
- **Renaming a station without sending `bus_minutes` wipes the walk.** A connection that lacked a minute then dropped out of the day's broken connections.
- **An express runs through closed track** if it doesn't stop at two of the closure's stations. One from MID to BAY isn't cut.
- **One train with a code of 15 characters stops `cut_back` for the whole alteration,** if it would be cut in two.
- **A lookup that misspells `revision` gets today's timetable,** as with `/closures/…?revison=0`. The reply does say which revision it's from.

## 2027-01-07, second review after closures and buses
I read the spec, the ticket, the code and every claim, and called the built program on Postgres, looking where the last review didn't. The code hasn't changed since, so its two bugs are still open.

I tried shutting out an account that's busy, requests held open while their token was replaced, slow uploads, a season sent twice at once or after a dropped connection under one `Idempotency-Key`, lost database connections, paging, and empty, repeated and misspelled inputs. For size, I tried 5,000 trains with four weekday patterns and four holidays, 40 discarded seasons, 30 replaced ones, 1,400 revisions, 20 seasons at once, and passengers' lookups during a year's cuts. I also upgraded a database from the release before buses, with 48 random revisions, and 933 replies were the same apart from the new fields.

### Bugs, worst first
It's fixed, and so are the first and the third of the things below for the owner to decide.

1. **A planner who keeps saving drafts can't be shut out.** With one planner's token, send a season of 5,000 trains with 25 stops over and over, on two connections that start 1.5 s apart. As the admin, send `POST /accounts/2/token` for that planner.
   - It should get 201, and the old token should then get 401. NOTES.md says "To shut someone out, replace their token", and there's no other way. So someone with a stolen token shouldn't be able to prevent it.
   - It waited 30 s and got 503, "it can't be done now", three times running. The old token went on working: it saved about 50 more seasons, and discarded a colleague's draft. The replacement got through only once the planner stopped.
   - Smaller drafts delay it. With 50 trains each, on eight connections, it took 17 s, and 1,442 drafts were saved meanwhile.
   - One request is enough for the 503. It also came while the planner was saving a single alteration whose 10,000 cuts took 44 s.

### For the owner to decide
I tried each of these, and the program does what its notes or claims allow.
- **A report's numbers fit any draft.** Read a harmless draft's empty report, and publish another draft with its numbers, as by mistyping the id. That gets 200, and breaks a connection that the approver was never shown.
- **The release before buses still runs on an upgraded database, and takes buses for trains.** A copy that's left running, or started again, shows a bus as a train. A `cut_back` that it entered cancelled a published bus, and the new release published that. So stop every old copy before entering a bus.
- **A leg of no minutes at midnight runs through an unbroken closure.** Close MID and JCT from 00:00 until 24:00 for all of March. A train that leaves MID at 24:00 and reaches JCT at 24:00 isn't refused, and is listed as leaving MID.
- **On the night that the clocks go forward, a missed connection counts as kept.** A feeder arrives at 01:58, and the onward train leaves at 03:01. If 02:00 becomes 03:00, that's 3 minutes where 5 are needed, but nothing is reported.
- **A loop that starts a lap later looks as if every lap is late.** Move laps at 08:00, 09:00 and 10:00 to 09:00, 10:00 and 11:00. A passenger for the 09:00 is told that it's now at 10:00, though one still leaves at 09:00.
- **Publishing slows down as seasons are replaced.** After 30 replacements of 5,000 trains, publishing one train took about 3 s, and after 40 discarded seasons 0.6 s. Nearly all of that is the commit, so it widens the moment in which a lookup by `at` gets a revision that the passenger didn't.
- **No route lists the accounts.** To shut someone out, the admin has to have kept a note of their id.
