// The errors that several routes give.
import error
import ./rail/calendars { Calendar }

// Returns a 400 that names the part of the body that's wrong.
pub fn invalid(field: Str, reason: error.Sentence) -> error.Error {
  error.with_field(error.bad_request(reason, code: "invalid"), field)
}

// A calendar with no days is surely a slip, and would be accepted only to do nothing.
pub fn check_calendar(field: Str, calendar: Calendar) {
  if calendar.is_empty() { fail invalid(field, "must cover at least one day") }
}
