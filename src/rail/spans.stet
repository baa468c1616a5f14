// An unbroken run of days.
import ./calendars { Calendar }

// The days from `first` to `last`, including both. They count as a DayNumber does, but may lie
// beyond the first or the last date, since a span is often widened to take in the days around it.
pub data Span { first: Int, last: Int }

pub fn Span.of_day(day: Int) -> Span { Span { first: day, last: day } }

// Returns it with that many more days at each end.
pub fn Span.widened(self, days: Size) -> Span { Span { first: @first - days, last: @last + days } }

// A date can have the trains and the closures of its own day, and those of the day before.
pub fn Span.with_day_before(date: Int) -> Span { Span { first: date - 1, last: date } }

// The calendar's dates aren't wholly outside it.
pub spec fn Span.meets(self, calendar: Calendar) -> Bool {
  calendar.first_day.number <= @last and @first <= calendar.last_day.number
}

// The calendar's dates are inside it, with `margin` days to spare at each end.
pub spec fn Span.contains(self, calendar: Calendar, margin: Int) -> Bool {
  @first + margin <= calendar.first_day.number and calendar.last_day.number <= @last - margin
}
