# Timetables under engineering work

An HTTP service, on Postgres, that lays temporary alterations over a railway's seasonal schedules. Planners enter alterations, close stretches of line, put on buses, see which promised connections each would break, and an approver publishes them. Passengers get departure lists, and can ask what has changed since they looked.

## Running it
Build it with `stet build`, and start it on a Postgres database (14 or later). It creates its own tables, and listens on `HOST` and `PORT`, or else on 127.0.0.1:8080. Any number of copies can share the database.

    export ADMIN_TOKEN=$(openssl rand -hex 16)
    DATABASE_URL=postgres://user:password@localhost/timetables tmp/main

To try it on a development database, run `kit/bin/with-database tmp/main` in place of the second line.

## An example
This needs an empty database, and the same `ADMIN_TOKEN`.

```sh
call() { token=$1 method=$2 path=$3; shift 3; curl -s -w '\n' -X "$method" "127.0.0.1:8080$path" -H "Authorization: Bearer $token" "$@"; }
call $ADMIN_TOKEN POST /accounts --json '{"name": "Pat", "role": "planner"}'
call $ADMIN_TOKEN POST /accounts --json '{"name": "Ann", "role": "approver"}'
PAT=$(call $ADMIN_TOKEN POST /accounts/2/token | cut -d'"' -f4)
ANN=$(call $ADMIN_TOKEN POST /accounts/3/token | cut -d'"' -f4)
for code in CITY JCT BAY; do call $ANN PUT /stations/$code --json '{"name": "'$code'", "transfer_minutes": 5}'; done

# The season: N1 reaches the junction after midnight, in time for the next day's first train.
MARCH='{"first_day": "2027-03-01", "last_day": "2027-03-31"}'
call $PAT POST /alterations --json '{"title": "Spring", "schedules": [
  {"train": "N1", "priority": 0, "calendar": '"$MARCH"',
   "stops": [{"station": "CITY", "departure": "23:40"}, {"station": "JCT", "arrival": "24:10"}]},
  {"train": "B1", "priority": 0, "calendar": '"$MARCH"',
   "stops": [{"station": "JCT", "departure": "00:15"}, {"station": "BAY", "arrival": "00:40"}]}]}'
call $ANN POST /alterations/1/publish
call $ANN POST /connections --json '{"station": "JCT", "feeder": "N1", "onward": "B1",
  "onward_day_offset": 1, "calendar": {"first_day": "2027-03-01", "last_day": "2027-03-30"}}'
curl -s -w '\n' 127.0.0.1:8080/stations/CITY/departures/2027-03-06

# Track work slows N1 on Saturdays, which leaves only two minutes to change.
call $PAT POST /alterations --json '{"title": "Track work", "schedules": [
  {"train": "N1", "priority": 1, "calendar": {"first_day": "2027-03-06", "last_day": "2027-03-20", "weekdays": ["sat"]},
   "stops": [{"station": "CITY", "departure": "23:40"}, {"station": "JCT", "arrival": "24:13"}]}]}'
call $ANN GET /alterations/2/broken-connections
call $ANN POST '/alterations/2/publish?against_revision=1&against_promises=2&against_alteration=2'
curl -s -w '\n' '127.0.0.1:8080/stations/CITY/departures/2027-03-06/changes?revision=1'

# The line to the bay is closed for a night, which cancels B1.
call $PAT POST /alterations --json '{"title": "New rails", "cut_back": true, "closures": [
  {"stations": ["JCT", "BAY"], "from": "23:30", "until": "29:00", "calendar": {"first_day": "2027-03-27", "last_day": "2027-03-27"}}]}'
call $ANN POST /alterations/3/publish
curl -s -w '\n' 127.0.0.1:8080/closures/2027-03-28
```

## The API
| Route | Who | What it does |
|-|-|-|
| `POST /accounts`, `POST /accounts/:id/token` | admin | Adds a `planner`, an `approver` or an `admin`, and gives them a new token |
| `PUT /stations/:code` | approver | Adds or changes a station, with its `transfer_minutes` and `bus_minutes` |
| `POST /connections`, `DELETE /connections/:id` | approver | Makes or ends a promise |
| `POST /alterations` | planner | Enters a draft, which adds `schedules` and `closures`, and `withdraws` or `reopens` published ones by their ids. Returns its `id`, `schedule_ids` and `closure_ids` |
| `GET /alterations?status=`, `GET /alterations/:id` | any account | Lists or shows alterations, each a `draft`, `published` or `discarded` |
| `GET /alterations/:id/broken-connections` | any account | Lists the connections that it would break, or did, and on which days |
| `POST /alterations/:id/discard` | any account | Discards a draft |
| `POST /alterations/:id/publish?against_revision=&against_promises=&against_alteration=` | approver | Publishes a draft as the next revision. Given those three numbers from its report, it's refused if the report is out of date, or is another alteration's |
| `GET /stations`, `GET /connections` | anyone | Lists them |
| `GET /trains/:train/runs/:operating_day` | anyone | Shows the version of the train that runs on that day |
| `GET /stations/:station/departures/:date` | anyone | Lists the departures from midnight to midnight |
| `GET /stations/:station/departures/:date/changes` | anyone | Lists those `added`, `removed` or `altered` since an earlier revision |
| `GET /closures/:date` | anyone | Lists the closures in force during any part of that date, in order of `id` |
| `GET /broken-connections/:operating_day?station=` | anyone | Lists the promises that are broken on that day |

- **Schedules.** A season and a night's track work are both alterations. The highest `priority` that covers a day wins. A calendar includes its first and last day, and every weekday unless it lists some, from `mon` to `sun`. To cancel a train, give `"is_cancellation": true` and no stops. A draft can't be edited, so discard it and enter another.
- **Times** count from the start of the operating day that the train is planned for, so `24:10` is ten past midnight, and the latest is `47:59`. That goes for a first departure too, so a `23:55` can be held until `24:05`. A departure list shows the time on the clock, with the train's `operating_day`.
- **Closures** name 2 to 200 `stations`, and a `calendar` that spans at most 366 days. `from` and `until` count from each of its days, as a stop's times do. A leg, from one stop of a train to its next, is closed if both stops are in one closure, and it leaves before `until` and arrives after `from`, whichever day the train set out. A leg that takes no minutes is closed if its time is at or after `from`, and before `until`. Entering or publishing an alteration that would leave a train running one gets `line_closed`, which names a train and its operating day. Reopening withdraws no schedule.
- **Cutting back.** With `"cut_back": true`, entering adds the schedules that clear every closure, after the planner's own. A run loses its closed legs. The first piece that's left keeps the train's code, and later pieces of `D` run as `D-2`, `D-3` and so on, skipping any code that has a schedule that day. With no piece left, it's cancelled. Each has a priority one above the schedule that was cut, and a later piece keeps none of the train's promises. If a code would be too long, a priority too high or the draft too large, entering gets 400 for `cut_back`.
- **Cuts are out of date** if entering the draft afresh would now give others on any day, in code, priority or stops. Publishing it then gets `cuts_out_of_date`, with or without a report, unless another refusal applies. It stays a draft, so discard it and enter it again.
- **Buses.** A schedule with `"is_bus": true` goes by road, so none of its legs is closed, and it's never cut back. Otherwise it counts as a train. It may have a code of its own, or run under a train's at a higher priority, and then that train's promises apply to it. A cancellation can't be a bus. `is_bus` is shown in a run, a departure, both sides of a change and an alteration's schedules. A departure that turns from train to bus, or back, is `altered`.
- **The time to change** is a station's `transfer_minutes`. Between a train and a bus, in either direction, it's that plus the station's `bus_minutes`, which is from 0 to 1440, and is 0 if it's left out.
- **Earlier timetables.** A run, a departure list or a list of closures says which `revision` it's from. Pass `?revision=3`, or a time as in `?at=2027-03-01T09:00:00Z`, to see it as it stood. `changes` needs one of those.
- **Promises** go by the feeder's operating days. `onward_day_offset` is 0 if the onward train sets out on the same day, 1 on the next, and -1 on the day before. If a train calls at the station twice, `feeder_visit` or `onward_visit` says which arrival or departure is meant, counting from 1. `longest_wait_minutes` is the longest that a passenger may have to wait, from 0 to 1440, and is 120 if it's left out.
- **A broken connection's** `reason` is `feeder_does_not_run`, `feeder_does_not_stop`, `onward_does_not_run`, `onward_does_not_stop`, `too_little_time` or `too_long_a_wait`, whichever of those applies first. The last two have `minutes_to_change`. `too_little_time` also has `minutes_needed`, and `too_long_a_wait` has `longest_wait_minutes`.
- **An alteration's report** has the days that it breaks, or leaves broken in another way, as when `minutes_needed` changes. It also has those on which it begins to run the onward train while the feeder still doesn't run, as when a season forgets a feeder. `was_kept` is false if the day was already broken, as it is before a season's trains exist.
- **A report is out of date** if another alteration has been published, or if the draft breaks a connection whose promise, transfer time or `bus_minutes` is newer than the report. Read it again, and pass its new numbers. With `against_revision` alone, the report is taken to be as old as the draft. With no number, the draft is published whatever it breaks.
- **A report names its alteration** in `against_alteration`. Publishing gets 400 for that field if it isn't the id in the path, or comes without `against_revision`. If it's left out, the other two numbers are taken for this draft's. Any other name in the query gets 400, and so does any body but `{}`.
- **A new token** ends the last one at once, however busy its account is. A request that's already under way may still finish, and saves all of its changes or none.
- **Errors** have an `error`, and most 400s name a `field`. A 409's `code` is `overlap`, `not_published`, `line_closed`, `cuts_out_of_date`, `not_a_draft`, `timetable_changed`, `promises_changed` or `token_is_a_setting`. To retry a write safely, send an `Idempotency-Key` header.
- **Sizes.** A code has up to 16 capital letters, digits and hyphens. An alteration has up to 8 MiB, 100 closures and 10,000 schedules, of up to 200 stops each. Its cuts count among those schedules. A report may use 1 GiB, since it loads every schedule within the alteration's dates for its trains and their connections. So may entering or publishing an alteration that has a closure within its dates. They've been run on 110,000 schedules of 25 stops, and will fail at some larger size. Reports have also been run on 14,000 promises for a year over 52,500 schedules, and 2,000 over 73,200, which take about 3 s. The lists of stations, connections and alterations come in pages: pass a reply's `next` as `?after=`.

## Limits
- **Times go by the clock's face,** and every day counts as 24 hours. On a night when the clocks change, a wait that spans the change is an hour shorter or longer than reported.
- **The service has no map.** An express that passes through a closed stretch without stopping isn't noticed, so it needs a closure between its own stops.
- **Published cuts are ordinary schedules.** They stay, with their old times, if the line is reopened or the schedule that was cut is withdrawn or outranked. So withdraw them along with the closure or the season, or a `D-2` may go on running beside its replacement.
- **A bus doesn't clear away cuts.** One that takes over a train which has been cut back needs a priority above the cut's, and `D-2` goes on running beside it. So withdraw the cuts in the bus's alteration.
- **A draft that was saved by a release without `cuts_out_of_date` is published with the cuts that it has,** since nothing says which of its schedules they are. They may replace a bus or a retimed train, so discard any such draft that was entered with `cut_back`, and enter it again.
- **Cuts share a schedule only while they repeat weekly.** The same closure every weekend for a year takes one schedule for each piece of a train. A different one each weekend takes 52 times as many, so a season over those may have to be entered in parts.
- **Checking and cutting try each closed train on each closed day,** and get 20 s of CPU time. Cutting 5,000 trains for a year, or 200 for a century, takes about 4 s of it. Saving the most cuts, with 200 stops each, takes up to a minute and a half. Publishing works the cuts out again, and other publications, discards and new promises wait for it.
- **Replacing an admin's token doesn't undo what it did.** It may have added accounts, or have a request of its own for a new token under way.
- **The approver decides.** They may publish an alteration that breaks connections, and may publish without naming a report.
- **Schedule ids may have gaps,** since drafts and refused alterations use them up.
- **A promise keeps its visit's number.** When a loop gains or loses a lap, check its promises by hand, since they may now watch another call at the station.
- **Only a lookup by `revision` is exact in the instant of a publication.** Its time is taken just before it commits, so a lookup by `at` may get it though the passenger didn't.
- **A report gets 20 s of CPU time.** Its work grows with its promises times their trains' schedules, and with the square of one train's schedules. It has been run with 10,000 of those.

## What's proved, and what's tested
The numbers are those of the rules in NOTES.md.

### Proved
These hold of the code in src/rail/, for the schedules, closures and promises that it's given.
- **Calendars.** A calendar covers just the days between its dates that fall on its weekdays.
- **Journeys.** A list of stops counts as a journey exactly if it has at least two, has the right times at each stop and never goes back in time. Only those and cancellations are passed on to be saved, and every departure in such a journey has a destination.
- **Trains (1, 2).** Each train gets all of its own schedules and no others, and they're refused exactly if two of one train have equal priority and a day in common. The schedule that's chosen for a day covers it, and outranks every other that does. None is chosen only if none covers it.
- **Departures (3).** A train's departures from a station on a date are those of its chosen schedules that happen on that date, whichever day it set out. None is missed or invented.
- **Connections (4).** A connection is kept exactly when both promised visits are made, and the wait between them is at least the time needed to change and at most the promise's longest wait. That time is the station's transfer time, plus its `bus_minutes` if just one of the two is a bus. A wait that's called too short really is, and the minutes needed are the real ones. A wait is called too long only if it really is, and no other reason applies. Visits are counted in the order of the journey.
- **Alterations.** One leaves the schedules that it adds and those that it doesn't withdraw, and no others. It's refused exactly if that has a tie, or if a schedule to withdraw isn't there.
- **Reports (5).** An alteration's report has each promised connection and day that it leaves broken, unless that was already broken in the same way. It also has each on which the feeder runs neither before nor after it, and the onward train only after. It has nothing else. The trains and days that it asks the database for are enough to make that true of the whole railway.
- **Publishing (5).** In src/publishing.stet, a publication whose `against_alteration` isn't its own id always fails.
- **Comparisons.** Given a train in two timetables, the changes at a station have each departure on the date that went or came, that turned from train to bus or back, or whose time or later arrivals differ. They have no departure that stayed the same. Whether a change is called `added`, `removed` or `altered` is only tested.
- **Closed legs (8).** A train has a closed leg if it sets out between two of a closure's stations, or is still between them, in a minute when that's in force. A train that's named as running a closed leg really does, and a bus is never named. If none is named, none of the trains that were checked has one on the days that were checked. If the railway had none before, it's enough to check the alteration's own trains and those that pass its closures, within a day of its dates. In src/publishing.stet, every publication first passes that check against the latest revision.
- **Cuts (8, 9).** Every run that has a closed leg is replaced by cuts, and no other run is. The cuts have all of its open legs and no others, with the same stations and times. Each is one priority above the run, under the train's code or one that has no schedule that day. No cut replaces a bus, and in src/alterations.stet none is made a bus.
  - A draft's cuts count as still right exactly if they have the same codes, priorities and stops as fresh ones on every day. They then touch only runs that have a closed leg now, keep those runs' times and replace no bus. In src/publishing.stet, every draft that's recorded as cut back first has its cuts checked against the latest revision.
  - Which piece gets which code, that no two cuts tie or repeat a leg, and when cutting back is refused are only tested. That each cut is a journey is checked on every call.
- **A date's closures.** A closure counts as in force on a date exactly if some of its time is between that date's midnights.

No proof sees what a SQL statement does, or how an answer is turned into a reply. Nor does one say that a large request will finish within its time and memory.

### Checked by the database, at run time
It refuses these from any route or program, short of one that truncates a table or alters the schema:
- A publication that would leave two schedules tied (2).
- An update or a deletion of a schedule, a stop, a withdrawal, a closure, a reopening or a published alteration, and an addition to an alteration that isn't a draft (6, 7).
- A publication that doesn't take the next revision, or has an earlier time than the last (7).
- A second token for the first admin.

It doesn't check that saved stops make a journey or keep out of closures, or stop another program from adding to a draft.

### Only tested
- **All of the SQL,** so roles, publishing all at once, reading earlier revisions (6, 7), and returning the rows that a report asks for.
- **That a report is given the right revision and every promise,** and that a publication is refused if its report is out of date or misnamed (5), including by a change to `bus_minutes`.
- **That the check for closed legs and cutting back are given those trains, days and closures,** that a draft's cuts are told from its own schedules, and that a closed leg or a difference in cuts that's found becomes a refusal (8, 9).
- **That publications, discards and new promises take turns** when they're sent at once.
- **That a token is replaced while its account is saving,** or is asking for every connection to the database or every core (10).
- **That passengers' replies don't depend on drafts or discarded alterations (6).** One scene is played with them and without, and every route has to give a passenger the same replies. The known exception is that they use up schedule ids, which shows in those of later schedules.
- **Which trains and days are loaded** for a run, a departure list, a comparison, a date's closures and a day's broken connections.
- **That a station which doesn't exist is refused,** wherever a request names it.
- Reading dates and times, what makes a closure valid, how few calendars cuts take, a promise's default longest wait, a departure's destination, which of the other reasons is given for a broken connection, that nothing is listed twice, and the order and form of replies.

test/model.py and test/closures_model.py compare the server with plain models that try every day, test/two_copies.py races two servers, test/large.py runs 5,000 trains and the largest requests, test/weekends.py closes their line for a year, test/promises.py asks for reports on thousands of promises, test/busy.py saves a season among other writes, and test/shut_out.py replaces a busy planner's token. slow/history.py tries the railway of 5,000 trains after a year of track work and closures, and slow/report_shapes.py tries reports on railways of other shapes. The gate leaves those two out, so run each with `PROGRAM`, a free `PORT` and the `DATABASE_URL` of an empty database.
