// How a train's departures from a station differ between two timetables.
import ./calendars { DayNumber }
import ./departures { Departure }
import ./trains { Train }

// One of the two is none if the departure was added or removed.
pub data Change { operating_day: Int, was: Departure?, now: Departure? }

// Returns the changes to the departures of one date. A departure that's moved across midnight is
// one change, which both dates list.
pub fn on_date(before: Train, after: Train, station: Str, date: DayNumber) -> List<Change> {
  var changes = List<Change>()
  for operating_day in date - 1..=date {
    was = departures.of_run(before, station, operating_day)
    now = departures.of_run(after, station, operating_day)
    (gone, new) = (unmatched(was, now), unmatched(now, was))
    for at in 0..max(gone.size, new.size) {
      change = Change { operating_day, was: gone.get(at), now: new.get(at) }
      if change.was?.date() == date or change.now?.date() == date { changes.push(change) }
    }
  }

  changes
}

fn unmatched(these: [Departure], those: [Departure]) -> List<Departure> {
  these.filter(one => not those.any(other => is_same_for_passenger(one, other)))
}

// Someone who boards cares when it leaves, and where and when it arrives. They don't care which
// schedule says so, or what the train did earlier.
fn is_same_for_passenger(a: Departure, b: Departure) -> Bool {
  a.time == b.time
    and a.onward.map(stop => (stop.station[..], stop.arrival))
      == b.onward.map(stop => (stop.station[..], stop.arrival))
}
