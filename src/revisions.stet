// Each publication makes the next revision of the timetable, and revision 0 is empty. Nothing that
// was published is ever changed, so any revision can be read again.
import error
import server/db { Tx }
import server/http
import server/row
import ./access
import ./refusals

pub fn latest(edit tx: Tx) -> Int {
  row.required(tx.one<Int>("select coalesce(max(revision), 0) from {access.publications()}"))
}

// Promises and stations' minutes aren't part of a revision. This number rises with each new one.
pub fn promise_version(edit tx: Tx) -> Int {
  row.required(tx.one<Int>("select latest from {access.promise_version()}"))
}

// The timetable that a caller asks about: the one with this revision, or as it stood at this time.
pub data AsOf is http.Query { revision: Size? = none, at: Moment? = none }

// Returns the revision that the caller asked for, or the latest if they named none.
pub fn AsOf.find(self, edit tx: Tx) -> Int {
  match (@revision, @at) {
    (none, none) => latest(edit tx)
    (some(revision), none) => {
      if revision > latest(edit tx) { fail error.not_found("there's no such revision yet") }
      revision
    }
    (none, some(at)) => row.required(
      tx.one<Int>(
        "select coalesce(max(revision), 0) from {access.publications()} where published_at <= {at}"
      )
    )
    (some(_), some(_)) => fail refusals.invalid("at", "can't be given along with a revision")
  }
}
