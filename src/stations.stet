// The routes for stations. Passengers see a change at once, so only an approver makes one.
import error
import json { Json }
import sql { Row }
import server/db { Page, Tx }
import server/http { Anyone }
import server/owned
import server/verbs { Verbs }
import ./access { Approver }
import ./rail/codes { Code }
import ./rail/connections { BusMinutes, TransferMinutes }

pub fn add_routes(edit router: http.Router<Text>) {
  router.read("GET /stations", list_stations)
  router.change("PUT /stations/:code", put_station)
}

type Name = Text where 1 <= it.char_count() <= 100

data Station is Json, Row {
  code: Code,
  name: Name,
  transfer_minutes: TransferMinutes,
  bus_minutes: BusMinutes,
}

data NewStation is Json {
  name: Name,
  transfer_minutes: TransferMinutes,
  bus_minutes: BusMinutes = 0,
}

fn list_stations(_: Anyone, paging: owned.Wanted<500>) -> Page<Station> {
  db.page<Station>(access.stations(), "code", paging.page())
}

fn put_station(approver: Approver, edit tx: Tx, code: Code, new: NewStation) {
  tx.execute("""
    insert into {access.stations_for_approver(approver)} (code, name, transfer_minutes, bus_minutes)
    values ({code}, {new.name}, {new.transfer_minutes}, {new.bus_minutes})
    on conflict (code) do update set name = excluded.name,
      transfer_minutes = excluded.transfer_minutes, bus_minutes = excluded.bus_minutes
    """)
}

// Fails with 404, since an empty list for a mistyped station would be taken for an answer.
pub fn check_exists(edit tx: Tx, code: Code) {
  _ = error.found(tx.one<Text>("select code from {access.stations()} where code = {code}"))
}
