// The days on which an alteration breaks a connection.
//
// A promise may last for thousands of years, so this doesn't try each day. It cuts the promise into
// stretches in which no schedule begins or ends, and judges each stretch by its first week.
import ./calendars { Calendar, Day, DayNumber, Weekday, weekday_of }
import ./connections { Breach, Connection, Promise }
import ./timelines { Timeline, is_steady, schedules_repeat }

// A connection's two trains, before an alteration and after it.
pub data Case {
  connection: read Connection,
  old_feeder: read Timeline,
  old_onward: read Timeline,
  new_feeder: read Timeline,
  new_onward: read Timeline,
}

// `was_kept` is false if the connection was broken already. That can be worth reporting, since
// before a new season is published its trains don't run at all.
pub data Harm { breach: Breach, was_kept: Bool }

// `calendar` has operating days of the feeder.
pub data Impact { calendar: Calendar, harm: Harm }

fn Case.harm_on(self, day: Int) -> Harm? {
  // There's harm only on a promised day that's left broken, and that the alteration has changed.
  claim if result is some(harm) {
    @connection.promise.calendar.covers(day)
      and @connection.breach_on(@new_feeder.train, @new_onward.train, day) == some(harm.breach)
      and (@connection.breach_on(@old_feeder.train, @old_onward.train, day) != some(harm.breach)
        or (not @new_feeder.train.runs_on(day) and @starts_onward(day)))
  }

  if not @connection.promise.calendar.covers(day) { return none }
  breach = try @breach_on(@new_feeder, @new_onward, day)
  was = @breach_on(@old_feeder, @old_onward, day)

  // A missing feeder hides whatever the onward train does, so the breach alone wouldn't show that
  // a new season has forgotten it.
  forgets_feeder = breach is :feeder_does_not_run and @starts_onward(day)
  if was == breach and not forgets_feeder { none } else { Harm { breach, was_kept: was is none } }
}

fn Case.breach_on(self, feeder: Timeline, onward: Timeline, day: DayNumber) -> Breach? {
  claim result == @connection.breach_on(feeder.train, onward.train, day)

  inbound = feeder.schedule_on(day) else return :feeder_does_not_run
  @connection.breach_between(
    inbound,
    onward.schedule_on(day + @connection.promise.onward_day_offset),
  )
}

// The train that's promised on this day of the feeder's runs after the alteration, and didn't
// before.
fn Case.starts_onward(self, day: DayNumber) -> Bool {
  onward_day = day + @connection.promise.onward_day_offset
  @new_onward.runs_on(onward_day) and not @old_onward.runs_on(onward_day)
}

spec fn reports(impacts: [Impact], day: Int, harm: Harm) -> Bool {
  any impact in impacts { impact.calendar.covers(day) and impact.harm == harm }
}

pub fn Case.impacts(self) -> List<Impact> {
  // Nobody loses a promised connection on a day that the approver wasn't told of.
  claim every day: Int {
    if @connection.promise.calendar.covers(day)
        and @connection.breach_on(@old_feeder.train, @old_onward.train, day) is none
        and @connection.breach_on(@new_feeder.train, @new_onward.train, day) is some(breach) {
      reports(result, day, Harm { breach, was_kept: true })
    }
  }

  // Nor does an onward train begin to run without its feeder, and the approver not hear of it.
  claim every day: Int {
    if @connection.promise.calendar.covers(day)
        and not @new_feeder.train.runs_on(day)
        and not @old_onward.train.runs_on(day + @connection.promise.onward_day_offset)
        and @new_onward.train.runs_on(day + @connection.promise.onward_day_offset) {
      reports(result, day, Harm { breach: :feeder_does_not_run, was_kept: false })
    }
  }

  // Every harm is reported, on every day that it's done.
  claim every day: Int {
    if @harm_on(day) is some(harm) { reports(result, day, harm) }
  }

  // And nothing else is.
  claim every impact in result {
    every day: Int {
      if impact.calendar.covers(day) { @harm_on(day) == some(impact.harm) }
    }
  }

  var impacts = List<Impact>(), first: Int = @connection.promise.calendar.first_day.number
  while first <= @connection.promise.calendar.last_day.number {
    invariant first >= @connection.promise.calendar.first_day.number
    invariant every day: Int {
      if day < first and @harm_on(day) is some(harm) { reports(impacts, day, harm) }
    }

    last = @end_of_stretch(first)
    impacts.append(@impacts_in_stretch(first, last))
    first = last + 1
  }

  impacts
}

// These days are within the promise's dates, and neither train's schedules change during them.
spec fn Case.is_stretch(self, first: Int, last: Int) -> Bool {
  Promise { calendar, onward_day_offset: offset, .. } = @connection.promise
  calendar.first_day.number <= first <= last <= calendar.last_day.number
    and is_steady(@old_feeder.train, first, last)
    and is_steady(@new_feeder.train, first, last)
    and is_steady(@old_onward.train, first + offset, last + offset)
    and is_steady(@new_onward.train, first + offset, last + offset)
}

fn Case.end_of_stretch(self, first: DayNumber) -> DayNumber {
  claim if @is_stretch(first, first) { @is_stretch(first, result) }

  offset = @connection.promise.onward_day_offset
  of_feeder = min(@old_feeder.steady_until(first), @new_feeder.steady_until(first))
  of_onward =
    min(@old_onward.steady_until(first + offset), @new_onward.steady_until(first + offset))
  min(@connection.promise.calendar.last_day.number, min(of_feeder, of_onward - offset))
}

// Within a stretch, every week is like the first.
proof fn harm_repeats(case: Case, first: Int, last: Int, a: Int, b: Int) {
  require case.is_stretch(first, last), first <= a <= last, first <= b <= last, (a - b) % 7 == 0
  claim case.harm_on(a) == case.harm_on(b)

  offset = case.connection.promise.onward_day_offset
  prove weekday_of(a) == weekday_of(b)
  schedules_repeat(case.old_feeder.train, first, last, a, b)
  schedules_repeat(case.new_feeder.train, first, last, a, b)
  schedules_repeat(case.old_onward.train, first + offset, last + offset, a + offset, b + offset)
  schedules_repeat(case.new_onward.train, first + offset, last + offset, a + offset, b + offset)
}

fn Case.impacts_in_stretch(self, first: DayNumber, last: DayNumber) -> List<Impact> {
  proved require @is_stretch(first, last)
  claim every day in first..last + 1 {
    if @harm_on(day) is some(harm) { reports(result, day, harm) }
  }

  claim every impact in result {
    every day: Int {
      if impact.calendar.covers(day) { @harm_on(day) == some(impact.harm) }
    }
  }

  var impacts = List<Impact>()
  for day in first..min(first + 7, last + 1) {
    invariant every other in first..last + 1 {
      if (other - first) % 7 < day - first and @harm_on(other) is some(harm) {
        reports(impacts, other, harm)
      }
    }

    invariant every impact in impacts {
      impact.calendar.first_day.number == first and impact.calendar.last_day.number == last
    }

    invariant every impact in impacts {
      every other: Int {
        if impact.calendar.covers(other) { @harm_on(other) == some(impact.harm) }
      }
    }

    prove every other in first..last + 1 {
      (weekday_of(other) == weekday_of(day)) == ((other - first) % 7 == day - first)
    }

    prove every other in first..last + 1 {
      if (other - first) % 7 == day - first { @harm_on(other) == @harm_on(day) }
    } by {
      harm_repeats(self, first, last, other, day)
    }

    harm = @harm_on(day) else continue
    if impacts.find_where(impact => impact.harm == harm) is some(at) {
      impacts[at].calendar.weekdays.push(weekday_of(day))
    } else {
      calendar = Calendar {
        first_day: Day { number: first },
        last_day: Day { number: last },
        weekdays: [weekday_of(day)],
      }

      impacts.push(Impact { calendar, harm })
    }
  }

  impacts
}
