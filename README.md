# Timetables under engineering work

This is an HTTP service that keeps a railway's timetable in Postgres. Planners lay track work, holidays and cancellations over the regular season, and an approver sees which connections each change would break before publishing it. Passengers get departure lists, and can ask what has changed since they looked.

## The words it uses
- A **schedule** is one version of a train, with its stops, a calendar of days and a priority. On each day, the schedule with the highest priority applies.
- A train's **operating day** is the day that it's planned for. Its times count from the start of that day, so `24:10` is ten past the following midnight.
- A **closure** shuts the line between some stations for certain hours. No train may then run a **leg**, from one stop to its next, between two of them. A bus may.
- To **cut back** a train is to run only the pieces that a closure leaves open. The schedules that do so are its **cuts**.
- An **alteration** adds or removes schedules and closures, whether that's a whole season or one cancellation. It's a **draft** until it's published or discarded, and it can't be edited.
- A **revision** is the timetable as one publication left it. Revisions count from 1, and each can be read again later.
- A **promise** says that passengers can change at a station from one train, the **feeder**, to another, the **onward** train. It's broken on a day when either doesn't stop there, or when the wait is shorter than the station's transfer time or longer than the promise allows.
- An alteration's **report** lists the promises that it would break, and on which days.

## Running it
You need Postgres 14 or later. These commands build the service and start it on a development database:

```sh
stet build
export ADMIN_TOKEN=$(openssl rand -hex 16)
kit/bin/with-database tmp/main &
```

For real use, set `DATABASE_URL` and run `tmp/main` itself. It creates its own tables, and listens on `HOST` and `PORT`, or else on 127.0.0.1:8080. Any number of copies can share the database.

## An example
Run this in the same shell, once the service says that it's listening. It needs an empty database. First the admin adds a planner and an approver, and the approver adds three stations.

```sh
call() { token=$1 method=$2 path=$3; shift 3; curl -s -w '\n' -X "$method" "127.0.0.1:8080$path" -H "Authorization: Bearer $token" "$@"; }
call $ADMIN_TOKEN POST /accounts --json '{"name": "Pat", "role": "planner"}'
# {"id":2}
call $ADMIN_TOKEN POST /accounts --json '{"name": "Ann", "role": "approver"}'
# {"id":3}
PAT=$(call $ADMIN_TOKEN POST /accounts/2/token | cut -d'"' -f4)
ANN=$(call $ADMIN_TOKEN POST /accounts/3/token | cut -d'"' -f4)
for code in CITY JCT BAY; do call $ANN PUT /stations/$code --json '{"name": "'$code'", "transfer_minutes": 5}'; done
```

The season has a night train, N1, which reaches the junction in time for the next day's B1. The approver publishes it, and promises that connection.

```sh
MARCH='{"first_day": "2027-03-01", "last_day": "2027-03-31"}'
call $PAT POST /alterations --json '{"title": "Spring", "schedules": [
  {"train": "N1", "priority": 0, "calendar": '"$MARCH"',
   "stops": [{"station": "CITY", "departure": "23:40"}, {"station": "JCT", "arrival": "24:10"}]},
  {"train": "B1", "priority": 0, "calendar": '"$MARCH"',
   "stops": [{"station": "JCT", "departure": "00:15"}, {"station": "BAY", "arrival": "00:40"}]}]}'
# {"id":1,"schedule_ids":[1,2],"closure_ids":[]}
call $ANN POST /alterations/1/publish
# {"revision":1,…}
call $ANN POST /connections --json '{"station": "JCT", "feeder": "N1", "onward": "B1",
  "onward_day_offset": 1, "calendar": {"first_day": "2027-03-01", "last_day": "2027-03-30"}}'
```

Track work slows N1 on three Saturdays, and the report shows that this leaves too little time to change. The approver accepts that, and publishes with the report's three numbers. The service would refuse if the report had gone out of date.

```sh
call $PAT POST /alterations --json '{"title": "Track work", "schedules": [
  {"train": "N1", "priority": 1, "calendar": {"first_day": "2027-03-06", "last_day": "2027-03-20", "weekdays": ["sat"]},
   "stops": [{"station": "CITY", "departure": "23:40"}, {"station": "JCT", "arrival": "24:13"}]}]}'
call $ANN GET /alterations/2/broken-connections
# {"against_revision":1,"against_promises":2,"against_alteration":2,"broken":[{…"reason":"too_little_time","minutes_to_change":2,"minutes_needed":5,…}]}
call $ANN POST '/alterations/2/publish?against_revision=1&against_promises=2&against_alteration=2'
# {"revision":2,…}
```

A passenger needs no token. This one looked at revision 1, and asks what has changed.

```sh
curl -s -w '\n' 127.0.0.1:8080/stations/CITY/departures/2027-03-06
# {"revision":2,"departures":[{"time":"23:40","train":"N1",…"destination":"JCT",…}]}
curl -s -w '\n' '127.0.0.1:8080/stations/CITY/departures/2027-03-06/changes?revision=1'
# {…"changes":[{"change":"altered","train":"N1",…"was":{…"arrival":"24:10"…},"now":{…"arrival":"24:13"…}}]}
```

Finally the line to the bay is closed for a night. With `cut_back`, the service adds the cuts, which here cancel B1.

```sh
call $PAT POST /alterations --json '{"title": "New rails", "cut_back": true, "closures": [
  {"stations": ["JCT", "BAY"], "from": "23:30", "until": "29:00", "calendar": {"first_day": "2027-03-27", "last_day": "2027-03-27"}}]}'
call $ANN POST /alterations/3/publish
curl -s -w '\n' 127.0.0.1:8080/trains/B1/runs/2027-03-28
# {"revision":3,"status":"cancelled",…}
```

## The routes
[NOTES.md](NOTES.md) has the finer rules for each of these.

| Route | Who | What it does |
|-|-|-|
| `POST /accounts`, `POST /accounts/:id/token` | admin | Adds a `planner`, an `approver` or an `admin`, and replaces their token |
| `PUT /stations/:code` | approver | Adds or replaces a station, with its `transfer_minutes`, and the `bus_minutes` that a change between a train and a bus takes on top |
| `POST /connections`, `DELETE /connections/:id` | approver | Makes or ends a promise |
| `POST /alterations` | planner | Enters a draft, which adds `schedules` and `closures`, and `withdraws` or `reopens` published ones by their ids |
| `GET /alterations?status=`, `GET /alterations/:id` | any account | Lists or shows alterations, each a `draft`, `published` or `discarded` |
| `GET /alterations/:id/broken-connections` | any account | Gives an alteration's report |
| `POST /alterations/:id/discard` | any account | Discards a draft |
| `POST /alterations/:id/publish` | approver | Publishes a draft as the next revision |
| `GET /stations`, `GET /connections` | anyone | Lists stations or promises |
| `GET /trains/:train/runs/:operating_day` | anyone | Shows what a train does on that day |
| `GET /stations/:station/departures/:date` | anyone | Lists the departures from midnight to midnight |
| `GET /stations/:station/departures/:date/changes` | anyone | Lists those `added`, `removed` or `altered` since an earlier revision |
| `GET /closures/:date` | anyone | Lists the closures in force during any part of that date |
| `GET /broken-connections/:operating_day?station=` | anyone | Lists the promises that are broken on that day |

To cancel a train, give its schedule `"is_cancellation": true` and no stops. To run a bus, give it `"is_bus": true`. To see an earlier run, departure list or list of closures, pass `?revision=3` or `?at=2027-03-01T09:00:00Z`. The lists of stations, promises and alterations come in pages, so pass a reply's `next` as `?after=`. To retry a write safely, send an `Idempotency-Key` header.

A refusal explains itself in `error`. Most 400s also name a `field`, and a 409 has one of these in `code`:

| Code | What it means |
|-|-|
| `overlap` | Two schedules of a train would have the same priority on some day. |
| `not_published` | A schedule to withdraw, or a closure to reopen, isn't in the timetable. |
| `line_closed` | A train would run a closed leg. Change that train, or enter the draft with `cut_back`. |
| `timetable_changed` | Another alteration was published after the report. Read the report again. |
| `promises_changed` | The draft breaks a connection whose promise or time to change is newer than the report. Read the report again. |
| `cuts_out_of_date` | Cutting back would now give other schedules. Discard the draft, and enter it again. |
| `not_a_draft` | The alteration has already been published or discarded. |
| `token_is_a_setting` | Account 1's token can be replaced only by changing `ADMIN_TOKEN`. |

## Limits
- The approver decides. They may publish an alteration that breaks connections, and needn't name a report.
- Every day counts as 24 hours, so a wait that spans a change of the clocks is an hour shorter or longer than reported.
- The service has no map. An express that passes through a closed stretch without stopping needs a closure between its own stops.
- Published cuts are ordinary schedules. They stay when the line is reopened, the season is replaced or a bus takes over, so withdraw them in the same alteration. A bus that takes over needs a priority above the cut's.
- A promise watches a train's first, second or later call at a station. When a loop gains or loses a lap, check its promises by hand.
- No route lists the accounts, so keep a note of their ids.
- Replacing an admin's token doesn't undo the accounts that it added, or stop its own request for a new token if that's under way.
- A lookup that misspells `revision` gets today's timetable.
- A publication's time is taken just before it commits, so a lookup by `at` may get a revision that the passenger didn't. A lookup by `revision` is exact.

## Sizes and times
- A code has up to 16 capital letters, digits and hyphens, and a title up to 200 characters. The latest time is `47:59`.
- An alteration has up to 8 MiB, 100 closures and 10,000 schedules, including its cuts. A schedule has up to 200 stops. A closure has 2 to 200 stations, and spans at most 366 days.
- A page has up to 500 stations or promises, or 100 alterations.
- A report, entering and publishing each get 20 s of CPU time and 1 GiB of memory, and the last two get 3 minutes in all. A new season loads all of its trains' schedules within its dates. All three fit with 110,000 schedules of 33 stops, and entering and the report with 176,000 of 17. With 130,000 of 33 it can still be entered, but its report gets 507.
- A report on 14,000 promises for a year over 52,500 schedules takes about 3 s. Its work grows with its promises times their trains' schedules, and with the square of one train's schedules, of which 10,000 have been tried.
- Cutting back 5,000 trains for a year takes about 4 s, and saving the largest cuts takes up to a minute and a half. Cuts share a schedule only while they repeat weekly, so a season over a different closure each weekend may have to be entered in parts.
- Publishing can be slow on a long history, and has taken up to 35 s in slow/report_shapes.py. Other publications, discards and new promises wait for it.

## Upgrading from an earlier release
- Stop every old copy before upgrading. One may take buses for trains, or publish cuts unchecked.
- A draft that was saved by a release without `cuts_out_of_date` is published with the cuts that it has, which may replace a bus or a retimed train. Discard any such draft that has `cut_back`, and enter it again.
- A report from a release without longest waits counts as older than every promise. If its draft breaks anything, it gets `promises_changed` until the report is read again.
- An earlier release may have published a leg of no minutes at the start of a closure. That stays until an alteration changes the train around those days, or closes a stretch that it passes, and that alteration then gets `line_closed` or cuts it back. To clear it, replace the train's schedule with `cut_back`.

## What's proved, and what's only tested
### Proved
These hold for whichever schedules, closures and promises the code is given.
- A calendar covers just the days between its dates that fall on its weekdays.
- The schedule that's chosen for a day covers it and outranks every other that does, and one is chosen whenever any covers it.
- A list of stops counts as a journey exactly if it has at least two, has the right times at each and never goes back in time. Only journeys and cancellations are passed on to be saved.
- An alteration leaves just the schedules that it adds and those that it doesn't withdraw. That's refused exactly if two would tie, or one to withdraw isn't there.
- A train's departures on a date are just those of its chosen schedules, whichever day it set out. Its changes have every departure that came, went or differs, and none that stayed the same.
- A connection is kept exactly when both promised stops are made, and the wait is neither too short nor too long. A wait that's called one of those really is.
- A report has each promise and day that the alteration leaves broken, unless it was already broken in that way, and each on which it starts the onward train without its feeder. It has nothing else, and the trains and days that it asks the database for are enough.
- A train that's said to run a closed leg really does, and is never a bus. If none is found and the railway had none before, it has none afterwards.
- Cuts replace just the runs that have a closed leg, and have all of their open legs and no others, with the same times. They replace no bus, and none is a bus. A draft's cuts count as still right exactly if they match fresh ones on every day.
- A closure is in force on a date exactly if some of its time falls between that date's midnights.
- Every publication is first checked against the latest revision for ties, for closed legs and, if it's recorded as cut back, for its cuts. One with another alteration's `against_alteration` always fails.

### Checked as it runs
The database refuses a publication that makes a tie or comes out of order, a second token for account 1, and any change to a published alteration. That holds for any program that doesn't truncate a table or alter the schema. It doesn't check that stops make a journey or keep out of closures. The service checks on every call that each cut is a journey.

### Only tested
No proof sees what a SQL statement does, how an answer becomes a reply, or whether a request finishes within its limits. So these are only tested:
- Each role can do only its own work, passengers see no drafts, and earlier revisions stay as they stood.
- Each lookup, report and check is given the right revision, trains, days, closures and promises, and a draft's cuts are told from its own schedules.
- A fault that's found becomes a refusal, the refusals come in order, and an out-of-date report publishes nothing.
- Writes that are sent at once take turns, and a busy account's token can still be replaced.
- Each piece of a train gets the right code, no two cuts tie or repeat a leg, and cutting back is refused only when it has to be.
- Dates, times, closures and stations in a request are read and checked correctly. Replies have the right order, destinations, kinds of change and reasons, and list nothing twice.
- Entering, reporting and publishing keep to their budgets of memory, which slow/memory.py measures.

`stet prove` checks the proofs, and `stet test --scripts` runs the tests. The scripts in test/ compare the service with two plain models, race two copies of it and try the largest requests. Those in slow/ take minutes, so run each by hand, with `PROGRAM`, a free `PORT` and the `DATABASE_URL` of an empty database.
