// The routes that publish a draft or discard it.
import error
import json { Json }
import sql { Row }
import url
import server/db { Tx }
import server/http { SignedIn }
import server/row
import server/verbs { Verbs }
import ./access { Approver }
import ./refusals
import ./reviews
import ./revisions
import ./safety
import ./workload

pub fn add_routes(edit router: http.Router<Text>) {
  router.change("POST /alterations/:id/discard", discard)
  router.with(workload.saving_limits, large => {
    large.change("POST /alterations/:id/publish", publish)
  })
}

// Fails unless it's a draft. If it is, it stays one until the commit, and the timetable stays as it
// is.
fn hold_draft(edit tx: Tx, caller: SignedIn<Text>, id: Int) {
  access.wait_for_turn(edit tx)
  is_draft =
    tx.one<Bool>("select status = 'draft' from {access.alterations(caller)} where id = {id}")
  if not error.found(is_draft) {
    fail error.conflict("it has been published or discarded", code: "not_a_draft")
  }
}

fn discard(caller: SignedIn<Text>, edit tx: Tx, id: Int) {
  hold_draft(edit tx, caller, id)
  tx.must_change(
    "update {access.drafts_to_discard(caller)} set status = 'discarded' where id = {id}"
  )
}

// An approver who has read an alteration's broken connections passes the revision and the version
// of the promises that they were judged against, since with later ones it might break others.
// They pass the id that the report gave too, in case they mistype the one in the path.
data Condition {
  against_revision: Size? = none,
  against_promises: Size? = none,
  against_alteration: Size? = none,
}

Condition is http.Query { null_is_none = false }

data EmptyObject is Json {}

// A draft may be published with no condition, so one that's misspelled or sent in the body has to
// be refused. The library would ignore it.
fn refuse_other_inputs(request: http.Request, body: http.Body) {
  (_, query) = request.target().cut('?')
  for param in url.parse_query(query else "") {
    if param.name is not "against_revision" | "against_promises" | "against_alteration" {
      fail refusals.invalid(
        param.name,
        "isn't against_revision, against_promises or against_alteration",
      )
    }
  }

  if body.bytes.is_empty() { return }
  _ = json.decode_strict<EmptyObject>(body.bytes) catch _ {
    fail error.bad_request(
      "the body must be empty, so name the report in the query",
      code: "invalid",
    )
  }
}

fn Condition.check_is_about(self, id: Int) {
  reviewed = @against_alteration else return
  if reviewed != id {
    fail refusals.invalid("against_alteration", "isn't the alteration that's being published")
  }

  if @against_revision is none {
    fail refusals.invalid("against_alteration", "needs against_revision too")
  }
}

// Returns the version of the promises that the approver is known to have seen. If they don't say,
// their report may be as old as the draft.
fn Condition.promises_seen(self, edit tx: Tx, caller: SignedIn<Text>, id: Int) -> Int {
  seen = @against_promises else return row.required(
    tx.one<Int>("select promise_version_at_entry from {access.alterations(caller)} where id = {id}")
  )
  if seen > revisions.promise_version(edit tx) {
    fail refusals.invalid("against_promises", "isn't from a report")
  }

  seen
}

// Returns none unless it was entered with cut_back.
fn count_of_cuts(edit tx: Tx, caller: SignedIn<Text>, id: Int) -> Size? {
  tx.one<Size>(
    "select cut_count from {access.alterations(caller)} where id = {id} and cut_count is not null"
  )
}

data Published is Json, Row { revision: Int, published_at: Moment }

// Of two publications at once, one waits for the other, and is then checked against it.
fn publish(
  approver: Approver,
  edit tx: Tx,
  id: Int,
  request: http.Request,
  body: http.Body,
  query: http.Later<Condition>,
) -> Published {
  // However the report is named, the draft is checked against the revision that it follows.
  claim if succeeds {
    any revisions.latest(_) returned latest {
      any reviews.read(_, _, read_id) returned proposal {
        read_id == id and any safety.check_no_closed_leg(_, checked, revision) returned _ {
          identical(checked, proposal) and revision == latest
        }
      }
    }
  }

  // And so are its cuts, if it was entered with cut_back.
  claim if succeeds {
    any count_of_cuts(_, _, counted_id) returned counted {
      counted_id == id
        and (counted is none or any revisions.latest(_) returned latest {
          any reviews.read(_, _, _) returned proposal {
            any safety.check_cuts(_, checked, revision, count) returned _ {
              identical(checked, proposal) and revision == latest and counted == some(count)
            }
          }
        })
    }
  }

  // Another alteration's report publishes nothing.
  claim if succeeds {
    any http.Later<Condition>.read(_) returned condition {
      condition.against_alteration is none or condition.against_alteration == some(id)
    }
  }

  refuse_other_inputs(request, body)
  condition = query.read()
  condition.check_is_about(id)
  hold_draft(edit tx, approver.caller, id)
  latest = revisions.latest(edit tx)
  proposal = reviews.read(edit tx, approver.caller, id)
  if condition.against_revision is some(reviewed) {
    if reviewed != latest {
      fail error.conflict("the timetable is at revision {latest}", code: "timetable_changed")
    }

    unseen = access.promises_newer_than(condition.promises_seen(edit tx, approver.caller, id))
    if not reviews.load(edit tx, proposal, latest, unseen).impacts().is_empty() {
      fail error.conflict(
        "it breaks a newer promise or transfer time, so read its report and pass against_promises",
        code: "promises_changed",
      )
    }
  } else if condition.against_promises is not none {
    fail refusals.invalid("against_promises", "needs against_revision too")
  } else {
    reviews.check_fits(edit tx, proposal, latest)
  }

  // Another alteration may have reopened them since this one was entered.
  _ = reviews.closures_to_reopen(edit tx, proposal.reopened.map(closure => closure.id), latest)
  safety.check_no_closed_leg(edit tx, proposal, latest)
  if count_of_cuts(edit tx, approver.caller, id) is some(count) {
    safety.check_cuts(edit tx, proposal, latest, count)
  }

  // A later revision never has an earlier time, even if the clock is put back.
  previous =
    tx.one<Moment>("select published_at from {access.publications()} where revision = {latest}")
  row.required(tx.execute_one<Published>("""
    update {access.alterations_for_approver(approver)}
    set status = 'published', revision = {latest + 1}, published_by = {approver.account_id},
      published_at = greatest(clock_timestamp(), {previous})
    where id = {id} returning revision, published_at
    """))
}
