// How a train's departures from a station differ between two timetables.
import ./calendars { DayNumber }
import ./departures { Departure }
import ./trains { Train }

// One of the two is none if the departure was added or removed.
pub data Change { operating_day: Int, was: Departure?, now: Departure? }

// Someone who boards cares when it leaves, whether it's a bus, and where and when it arrives. They
// don't care which schedule says so, or what the train did earlier.
spec fn is_same_trip(a: Departure, b: Departure) -> Bool {
  a.time == b.time
    and a.is_bus == b.is_bus
    and a.onward.size == b.onward.size
    and every at, stop in a.onward {
      stop.station == b.onward[at].station and stop.arrival == b.onward[at].arrival
    }
}

// It's one of these departures, and none of those would do as well.
spec fn is_only_in(departure: Departure, these: [Departure], those: [Departure]) -> Bool {
  these.has(departure) and not any other in those { is_same_trip(departure, other) }
}

// The changes have each of a run's departures on that date that's no longer as the passenger saw
// it, and each that's new.
spec fn has_every_change(changes: [Change], was: [Departure], now: [Departure], date: Int) -> Bool {
  (every gone in was {
    if gone.date() == date and is_only_in(gone, was, now) {
      any change in changes { change.was == some(gone) }
    }
  })
    and every new in now {
      if new.date() == date and is_only_in(new, now, was) {
        any change in changes { change.now == some(new) }
      }
    }
}

// Its sides are departures that really went and came, and one of them is on that date.
spec fn is_real(change: Change, was: [Departure], now: [Departure], date: Int) -> Bool {
  (change.was is not some(gone) or is_only_in(gone, was, now))
    and (change.now is not some(new) or is_only_in(new, now, was))
    and (change.was?.date() == date or change.now?.date() == date)
}

// Returns the changes to the departures of one date. A departure that's moved across midnight is
// one change, which both dates list.
pub fn on_date(before: Train, after: Train, station: Str, date: DayNumber) -> List<Change> {
  // None is missed, whichever day the train set out.
  claim every day: DayNumber {
    has_every_change(
      result,
      departures.of_run(before, station, day),
      departures.of_run(after, station, day),
      date,
    )
  }

  // None is invented.
  claim every change in result {
    is_real(
      change,
      departures.of_run(before, station, change.operating_day),
      departures.of_run(after, station, change.operating_day),
      date,
    )
  }

  in_run(before, after, station, date - 1, date) + in_run(before, after, station, date, date)
}

fn in_run(
  before: Train,
  after: Train,
  station: Str,
  operating_day: Int,
  date: Int,
) -> List<Change> {
  spec saw = departures.of_run(before, station, operating_day)
  spec finds = departures.of_run(after, station, operating_day)
  claim has_every_change(result, saw, finds, date)
  claim every change in result {
    change.operating_day == operating_day and is_real(change, saw, finds, date)
  }

  was = departures.of_run(before, station, operating_day)
  now = departures.of_run(after, station, operating_day)
  (went, came) = (unmatched(was, now), unmatched(now, was))
  (gone, new) = (with_spares_last(went, came), with_spares_last(came, went))
  var changes = List<Change>()
  for at in 0..max(gone.size, new.size) {
    invariant every done in 0..at {
      if gone.get(done)?.date() == date or new.get(done)?.date() == date {
        any change in changes { change.was == gone.get(done) and change.now == new.get(done) }
      }
    }

    paired = Change { operating_day, was: gone.get(at), now: new.get(at) }
    if paired.was?.date() == date or paired.now?.date() == date { changes.push(paired) }
  }

  changes
}

fn unmatched(these: [Departure], those: [Departure]) -> List<Departure> {
  claim every departure: Departure { result.has(departure) == is_only_in(departure, these, those) }

  these.filter(one => not those.any(other => is_same_for_passenger(one, other)))
}

// A train on a loop may lose or gain calls. If there are more of these than of those, the ones that
// are left without a partner should be the furthest in time from any of those.
fn with_spares_last(these: [Departure], those: [Departure]) -> List<Departure> {
  claim every departure: Departure { result.has(departure) == these.has(departure) }

  nearest_first = these.sorted_by(one => minutes_to_nearest(one, those))
  paired = nearest_first.first_items(those.size)
  these.filter(one => paired.has(one)) + these.filter(one => not paired.has(one))
}

fn minutes_to_nearest(departure: Departure, others: [Departure]) -> Int {
  others.map(other => (other.time.minutes - departure.time.minutes).abs()).min()
    else Int.max_value()
}

fn is_same_for_passenger(a: Departure, b: Departure) -> Bool {
  claim result == is_same_trip(a, b)

  a.time == b.time
    and a.is_bus == b.is_bus
    and a.onward.map(stop => (stop.station[..], stop.arrival))
      == b.onward.map(stop => (stop.station[..], stop.arrival))
}
