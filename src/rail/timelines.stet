// A train's days, cut into stretches in which none of its schedules begins or ends. A report asks
// about each day for each of a train's promises, so the schedule that wins is found beforehand.
import ./calendars { first_date, last_date }
import ./schedules { Schedule }
import ./trains { Train }

// These are a day beyond the first and the last date, since an onward train's day may be.
const earliest = first_date - 1
const latest = last_date + 1
pub type NearDay = Int where earliest <= it <= latest

// None of the train's schedules begins or ends between these days.
pub spec fn is_steady(train: Train, first: Int, last: Int) -> Bool {
  every schedule in train.schedules {
    not (first < schedule.calendar.first_day.number <= last)
      and not (first <= schedule.calendar.last_day.number < last)
  }
}

// While a train is steady, every week is like the first.
pub proof fn schedules_repeat(train: Train, first: NearDay, last: NearDay, a: Int, b: Int) {
  require is_steady(train, first, last), first <= a <= last, first <= b <= last, (a - b) % 7 == 0
  claim train.schedule_on(a) == train.schedule_on(b)

  // The same schedules cover both days, so the same one wins.
  prove every schedule in train.schedules {
    schedule.calendar.covers(a) == schedule.calendar.covers(b)
  }
}

// `week` has the schedule that wins each of its first seven days, or all of them if it's shorter.
data Stretch { first: NearDay, last: NearDay, week: List<read Schedule?> }

spec fn Stretch.is_of(self, train: Train) -> Bool {
  @first <= @last
    and is_steady(train, @first, @last)
    and @week.size == min(7, @last - @first + 1)
    and every at, winner in @week { winner == train.schedule_on(@first + at) }
}

// Returns the longest stretch that begins on that day.
fn stretch_from(train: Train, first: NearDay) -> Stretch {
  claim result.first == first and result.is_of(train)

  var last: NearDay = latest
  for schedule in train.schedules {
    (begins, ends) = (schedule.calendar.first_day.number, schedule.calendar.last_day.number)
    if begins > first { last = min(last, begins - 1) }
    if ends >= first { last = min(last, ends) }
  }

  var week = List<read Schedule?>()
  for day in first..min(first + 7, last + 1) { week.push(train.schedule_on(day)) }
  Stretch { first, last, week }
}

pub type Timeline { pub readonly train: read Train, stretches: List<Stretch> }
  claim every stretch in @stretches { stretch.is_of(@train) }

  // They follow each other, and leave out no day.
  claim @stretches.first()?.first == some(earliest) and @stretches.last()?.last == some(latest)
  claim every at in 1..@stretches.size { @stretches[at].first == @stretches[at - 1].last + 1 }

pub fn Timeline.new(train: Train) -> Timeline {
  claim result.train == train

  var stretches: List<Stretch> = [stretch_from(train, earliest)]
  while stretches[stretches.size - 1].last < latest {
    stretches.push(stretch_from(train, stretches[stretches.size - 1].last + 1))
  }

  Timeline { train, stretches }
}

fn Timeline.stretch_on(self, day: NearDay) -> read Stretch {
  claim result.first <= day <= result.last and result.is_of(@train)

  @stretches[@stretches.partition_point(stretch => stretch.last < day)]
}

pub fn Timeline.schedule_on(self, day: NearDay) -> read Schedule? {
  claim result == @train.schedule_on(day)

  stretch = @stretch_on(day)
  in_first_week = (day - stretch.first) % 7
  proof schedules_repeat(@train, stretch.first, stretch.last, day, stretch.first + in_first_week)
  stretch.week[in_first_week]
}

pub fn Timeline.runs_on(self, day: NearDay) -> Bool {
  claim result == @train.runs_on(day)

  @schedule_on(day) is some(schedule) and not schedule.is_cancellation()
}

// Returns the last day before one of the train's schedules begins or has ended.
pub fn Timeline.steady_until(self, first: NearDay) -> NearDay {
  claim first <= result and is_steady(@train, first, result)

  @stretch_on(first).last
}
