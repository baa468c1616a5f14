// The routes for promised connections. A promise is public at once, so only an approver makes one.
import format
import json { Json }
import sql { Row }
import server/db { Page, Tx }
import server/http { Anyone, Created }
import server/owned
import server/row
import server/verbs { Verbs }
import ./access { Approver }
import ./rail/connections { Promise }
import ./refusals

pub fn add_routes(edit router: http.Router<Text>) {
  router.read("GET /connections", list_promises)
  router.change("POST /connections", add_promise)
  router.change("DELETE /connections/:id", remove_promise)
}

data Listed is Json, Row { id: Int, promise: format.Flat<Promise> }

fn list_promises(_: Anyone, paging: owned.Wanted<500>) -> Page<Listed> {
  db.page<Listed>(access.promises(), "id", paging.page())
}

data Added is Json, Row { id: Int }

// The trains needn't have schedules yet. Until they do, the connection is reported as broken.
fn add_promise(approver: Approver, edit tx: Tx, new: Promise) -> Created<Added> {
  refusals.check_calendar("calendar", new.calendar)
  if tx.one<Text>("select code from {access.stations()} where code = {new.station}") is none {
    fail refusals.invalid("station", "isn't a station")
  }

  if new.onward == new.feeder { fail refusals.invalid("onward", "can't be the feeder") }

  Created(row.required(tx.execute_one<Added>("""
    insert into {access.promises_for_approver(approver)}
      (station, feeder, onward, first_day, last_day, weekdays,
        onward_day_offset, feeder_visit, onward_visit, longest_wait_minutes)
    values ({new.station}, {new.feeder}, {new.onward},
      {new.calendar.first_day}, {new.calendar.last_day}, {new.calendar.weekdays}::text[],
      {new.onward_day_offset}, {new.feeder_visit}, {new.onward_visit}, {new.longest_wait_minutes})
    returning id
    """)))
}

fn remove_promise(approver: Approver, edit tx: Tx, id: Int) {
  tx.must_change("delete from {access.promises_for_approver(approver)} where id = {id}")
}
