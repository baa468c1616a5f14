// The routes that publish a draft or discard it.
import error
import json { Json }
import sql { Row }
import server/db { Tx }
import server/http { SignedIn }
import server/row
import server/verbs { Verbs }
import ./access { Approver }
import ./rail/proposals { Proposal }
import ./report_numbers { ReportNumbers }
import ./reviews { Review }
import ./revisions
import ./safety
import ./workload

pub fn add_routes(edit router: http.Router<Text>) {
  router.change("POST /alterations/:id/discard", discard)
  router.with(workload.saving_limits, large => {
    large.change("POST /alterations/:id/publish", publish)
  })
}

// `cut_count` is none unless it was entered with cut_back.
data Held is Row { is_draft: Bool, promise_version_at_entry: Int, cut_count: Size? }

// Fails unless it's a draft. If it is, it stays one until the commit, and the timetable stays as it
// is.
fn hold_draft(edit tx: Tx, caller: SignedIn<Text>, id: Int) -> Held {
  access.wait_for_turn(edit tx)
  held = error.found(tx.one<Held>("""
    select status = 'draft' as is_draft, promise_version_at_entry, cut_count
    from {access.alterations(caller)} where id = {id}
    """))
  if not held.is_draft {
    fail error.conflict("it has been published or discarded", code: "not_a_draft")
  }

  held
}

fn discard(caller: SignedIn<Text>, edit tx: Tx, id: Int) {
  _ = hold_draft(edit tx, caller, id)
  tx.must_change(
    "update {access.drafts_to_discard(caller)} set status = 'discarded' where id = {id}"
  )
}

data Published is Json, Row { revision: Int, published_at: Moment }

// Of two publications at once, one waits for the other, and is then checked against it. A draft
// with several faults is refused for the first, so the order of the checks is part of the API.
fn publish(
  approver: Approver,
  edit tx: Tx,
  id: Int,
  request: http.Request,
  body: http.Body,
  query: http.Later<ReportNumbers>,
) -> Published {
  // However the report is named, the draft is checked against the revision that it follows.
  claim if succeeds {
    any revisions.latest(_) returned latest {
      any reviews.read(_, _, read_id) returned proposal {
        read_id == id and any safety.check_no_closed_leg(_, checked, revision) returned _ {
          identical(checked, proposal) and revision == latest
        }
      }
    }
  }

  // And so are its cuts, if it was entered with cut_back.
  claim if succeeds {
    any hold_draft(_, _, held_id) returned held {
      held_id == id
        and (held.cut_count is none or any revisions.latest(_) returned latest {
          any reviews.read(_, _, _) returned proposal {
            any safety.check_cuts(_, checked, revision, count) returned _ {
              identical(checked, proposal) and revision == latest and held.cut_count == some(count)
            }
          }
        })
    }
  }

  // Another alteration's report publishes nothing.
  claim if succeeds {
    any http.Later<ReportNumbers>.read(_) returned numbers {
      numbers.against_alteration is none or numbers.against_alteration == some(id)
    }
  }

  // Whether or not a report is named, it's known to fit before safety.stet is given it.
  claim before safety.check_no_closed_leg(_, checked, revision) {
    (any reviews.check_fits(_, fitted, fitted_to) returned _ {
      identical(fitted, checked) and fitted_to == revision
    }) or any Review.impacts(review) returned _ { reviews.was_loaded(review, checked, revision) }
  }

  // These refuse a bad request with 400, and then give 404 or not_a_draft.
  numbers = report_numbers.read(request, body, query, id)
  draft = hold_draft(edit tx, approver.caller, id)

  // This gives timetable_changed, or 400 for against_promises.
  latest = revisions.latest(edit tx)
  seen = numbers.promises_seen(edit tx, latest, draft.promise_version_at_entry)

  // These give not_published for a schedule, overlap, and then promises_changed.
  proposal = reviews.read(edit tx, approver.caller, id)
  workload.allow_long_computing(edit tx)
  check_fits_and_keeps_newer_promises(edit tx, proposal, latest, seen)

  // These give not_published for a closure, line_closed, and then cuts_out_of_date.
  _ = reviews.closures_to_reopen(edit tx, proposal.reopened.map(closure => closure.id), latest)
  safety.check_no_closed_leg(edit tx, proposal, latest)
  if draft.cut_count is some(count) { safety.check_cuts(edit tx, proposal, latest, count) }

  save_as_next_revision(edit tx, approver, id, latest)
}

// A review checks the fit as it finds the impacts, so ties are looked for only once. It holds the
// trains' whole history, and has to be dropped before safety.stet loads that again.
fn check_fits_and_keeps_newer_promises(edit tx: Tx, proposal: Proposal, latest: Int, seen: Int?) {
  review = review_of_newer_promises(edit tx, proposal, latest, seen)
    else return reviews.check_fits(edit tx, proposal, latest)
  if not review.impacts().is_empty() { fail promises_changed() }
}

// Returns none if the approver named no report, or it could break no promise that they haven't
// seen.
fn review_of_newer_promises(edit tx: Tx, proposal: Proposal, latest: Int, seen: Int?) -> Review? {
  reviews.load_if_at_risk(edit tx, proposal, latest, access.promises_newer_than(try seen))
}

fn promises_changed() -> error.Error {
  error.conflict(
    "it breaks a newer promise or transfer time, so read its report and pass against_promises",
    code: "promises_changed",
  )
}

fn save_as_next_revision(edit tx: Tx, approver: Approver, id: Int, latest: Int) -> Published {
  // A later revision never has an earlier time, even if the clock is put back.
  previous =
    tx.one<Moment>("select published_at from {access.publications()} where revision = {latest}")
  row.required(tx.execute_one<Published>("""
    update {access.alterations_for_approver(approver)}
    set status = 'published', revision = {latest + 1}, published_by = {approver.account_id},
      published_at = greatest(clock_timestamp(), {previous})
    where id = {id} returning revision, published_at
    """))
}
