// How a publication names the report that its approver has read. `read` checks the numbers as far
// as the request alone allows, and `promises_seen` then checks them against the database.
import error
import json { Json }
import url
import server/db { Tx }
import server/http
import ./refusals
import ./revisions

// These are the revision and the version of the promises that the draft was judged against, since
// with later ones it might break other connections. The alteration's id comes too, in case the
// approver mistypes the one in the path.
pub data ReportNumbers {
  against_revision: Size? = none,
  against_promises: Size? = none,
  against_alteration: Size? = none,
}

pub ReportNumbers is http.Query { null_is_none = false }

// Fails with 400 if the request has any other input, or names a report that isn't this
// alteration's.
pub fn read(
  request: http.Request,
  body: http.Body,
  query: http.Later<ReportNumbers>,
  id: Int,
) -> ReportNumbers {
  refuse_other_inputs(request, body)
  numbers = query.read()
  reviewed = numbers.against_alteration else return numbers
  if reviewed != id {
    fail refusals.invalid("against_alteration", "isn't the alteration that's being published")
  }

  if numbers.against_revision is none { fail needs_revision("against_alteration") }
  numbers
}

// Returns the version of the promises that the approver is known to have seen, or none if they
// named no report. Fails if the report isn't of the latest revision, or if none had these numbers.
pub fn ReportNumbers.promises_seen(self, edit tx: Tx, latest: Int, version_at_entry: Int) -> Int? {
  revision = @against_revision else {
    if @against_promises is not none { fail needs_revision("against_promises") }
    return none
  }

  if revision != latest {
    fail error.conflict("the timetable is at revision {latest}", code: "timetable_changed")
  }

  // If they don't say, their report may be as old as the draft.
  seen = @against_promises else return version_at_entry
  if seen > revisions.promise_version(edit tx) {
    fail refusals.invalid("against_promises", "isn't from a report")
  }

  seen
}

fn needs_revision(field: Str) -> error.Error {
  refusals.invalid(field, "needs against_revision too")
}

data EmptyObject is Json {}

// A draft may be published with no numbers, so one that's misspelled or sent in the body has to
// be refused. The library would ignore it.
fn refuse_other_inputs(request: http.Request, body: http.Body) {
  (_, query) = request.target().cut('?')
  for param in url.parse_query(query else "") {
    if param.name is not "against_revision" | "against_promises" | "against_alteration" {
      fail refusals.invalid(
        param.name,
        "isn't against_revision, against_promises or against_alteration",
      )
    }
  }

  if body.bytes.is_empty() { return }
  _ = json.decode_strict<EmptyObject>(body.bytes) catch _ {
    fail error.bad_request(
      "the body must be empty, so name the report in the query",
      code: "invalid",
    )
  }
}
