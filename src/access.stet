// Who is calling, and which rows they may reach. A statement takes each table from one of these
// functions, so a handler can't write without the role, or show a passenger a draft.

import error
import json { Json }
import keys
import sql { Row }
import server/auth
import server/db { Tx }
import server/http { SignedIn, Staff }
import server/row
import server/tables
import server/verbs

// ## Callers
// The library knows a role by its number, and calls the last one staff. Here no role includes
// another, so it takes two accounts to enter an alteration and to publish it.
pub type Role = planner | approver | admin
pub Role is Json
pub Role is Row

// The first migration adds this account, whose token is ADMIN_TOKEN.
pub const first_admin_id = 1

data TokenOwner is Row { id: Int, role: Role }

// The admin's token is a setting. Every other is stored, as its hash.
pub fn sign_in(request: http.SignInRequest, admin_token: keys.Key) -> auth.SignIn<Text> {
  proof = auth.verify_key("ADMIN_TOKEN", request.bearer(), admin_token) catch e {
    return auth.key_unavailable(e)
  }

  if proof is not none {
    return auth.by_proof_lookup(proof, _ => :found("{first_admin_id}", Int(Role.admin)))
  }

  auth.by_hash(request.bearer(), hash => {
    owner = Accounts.whole().find_by_token<TokenOwner>("token_hash", hash) else return :unknown
    :found("{owner.id}", Int(owner.role))
  })
}

// Returns the caller's account, or fails with 403 if it has another role.
fn account_with_role(caller: SignedIn<Text>, role: Role) -> Int {
  if caller.role != Int(role) { fail error.forbidden() }
  caller.id.to_int() else panic("sign_in names each caller by their account's id")
}

pub check Planner { pub account_id: Int }

pub Planner is verbs.Caller<Text> {
  checks = ["planner"]

  fn admit(take by: SignedIn<Text>, _given: (), edit _tx: verbs.NoDatabase) -> Planner {
    Planner { account_id: account_with_role(by, :planner) }
  }
}

pub check Approver { pub account_id: Int, pub caller: SignedIn<Text> }

pub Approver is verbs.Caller<Text> {
  checks = ["approver"]

  fn admit(take by: SignedIn<Text>, _given: (), edit _tx: verbs.NoDatabase) -> Approver {
    Approver { account_id: account_with_role(by, :approver), caller: by }
  }
}

// ## Tables

pub type Accounts {}

Accounts is tables.OfMember {
  name = "account"
  member_column = "id"
}

pub fn accounts_for_admin(admin: Staff<Text>) -> sql.Writable<Accounts, sql.Everyone> {
  Accounts.whole().for_staff(admin)
}

pub type Stations {}
Stations is tables.Shared { name = "station" }

pub fn stations() -> sql.Rows<Stations> { Stations.rows().read_only() }

pub fn stations_for_approver(_: Approver) -> sql.Writable<Stations, sql.Everyone> {
  Stations.rows()
}

pub type Alterations {}
Alterations is tables.Shared { name = "alteration" }

// Every account may read drafts.
pub fn alterations(_: SignedIn<Text>) -> sql.Rows<Alterations> { Alterations.rows().read_only() }

pub fn drafts_for_planner(_: Planner) -> sql.Writable<Alterations, sql.Everyone> {
  Alterations.rows().restrict_to("status = 'draft'")
}

pub fn drafts_to_discard(_: SignedIn<Text>) -> sql.Writable<Alterations, sql.Everyone> {
  Alterations.rows().restrict_to("status <> 'published'")
}

pub fn alterations_for_approver(_: Approver) -> sql.Writable<Alterations, sql.Everyone> {
  Alterations.rows()
}

pub fn publications() -> sql.Rows<Alterations> {
  Alterations.rows().where("revision is not null").read_only()
}

pub type Schedules {}
Schedules is tables.Shared { name = "schedule" }

// The schedules of one revision. These are the only ones that a passenger's request can reach.
pub fn published_schedules(revision: Int) -> sql.Rows<Schedules> {
  published = publications().where("revision <= {revision}")
  withdrawals =
    Withdrawals.rows().read_only().where("alteration_id in (select alteration.id from {published})")
  Schedules.rows()
    .read_only()
    .where("alteration_id in (select alteration.id from {published})")
    .where("not exists (select 1 from {withdrawals} where withdrawal.schedule_id = schedule.id)")
}

// The schedules that an alteration adds, whether or not it's published.
pub fn schedules_in(_: SignedIn<Text>, alteration_id: Int) -> sql.Rows<Schedules> {
  Schedules.rows().where("alteration_id = {alteration_id}").read_only()
}

pub fn schedules_withdrawn_by(_: SignedIn<Text>, alteration_id: Int) -> sql.Rows<Schedules> {
  withdrawals = Withdrawals.rows().where("alteration_id = {alteration_id}").read_only()
  Schedules.rows().where("id in (select withdrawal.schedule_id from {withdrawals})").read_only()
}

pub fn schedules_for_planner(_: Planner) -> sql.Writable<Schedules, sql.Everyone> {
  Schedules.rows()
}

pub type Stops {}
Stops is tables.Shared { name = "stop" }

// These include drafts' stops, so reach them only by way of a schedule that the caller may see.
pub fn stops() -> sql.Rows<Stops> { Stops.rows().read_only() }

pub fn stops_for_planner(_: Planner) -> sql.Writable<Stops, sql.Everyone> { Stops.rows() }

pub type Withdrawals {}
Withdrawals is tables.Shared { name = "withdrawal" }

pub fn withdrawals_for_planner(_: Planner) -> sql.Writable<Withdrawals, sql.Everyone> {
  Withdrawals.rows()
}

pub type Closures {}
Closures is tables.Shared { name = "closure" }

// The closures of one revision. These are the only ones that a passenger's request can reach.
pub fn published_closures(revision: Int) -> sql.Rows<Closures> {
  published = publications().where("revision <= {revision}")
  reopenings =
    Reopenings.rows().read_only().where("alteration_id in (select alteration.id from {published})")
  Closures.rows()
    .read_only()
    .where("alteration_id in (select alteration.id from {published})")
    .where("not exists (select 1 from {reopenings} where reopening.closure_id = closure.id)")
}

// The closures that an alteration adds, whether or not it's published.
pub fn closures_in(_: SignedIn<Text>, alteration_id: Int) -> sql.Rows<Closures> {
  Closures.rows().where("alteration_id = {alteration_id}").read_only()
}

pub fn closures_reopened_by(_: SignedIn<Text>, alteration_id: Int) -> sql.Rows<Closures> {
  reopenings = Reopenings.rows().where("alteration_id = {alteration_id}").read_only()
  Closures.rows().where("id in (select reopening.closure_id from {reopenings})").read_only()
}

pub fn closures_for_planner(_: Planner) -> sql.Writable<Closures, sql.Everyone> { Closures.rows() }

pub type Reopenings {}
Reopenings is tables.Shared { name = "reopening" }

pub fn reopenings_for_planner(_: Planner) -> sql.Writable<Reopenings, sql.Everyone> {
  Reopenings.rows()
}

pub type Promises {}
Promises is tables.Shared { name = "promise" }

pub fn promises() -> sql.Rows<Promises> { Promises.rows().read_only() }

pub fn promises_for_approver(_: Approver) -> sql.Writable<Promises, sql.Everyone> {
  Promises.rows()
}

// The promises that were made after that version, or whose station's transfer time or
// bus_minutes has changed since.
pub fn promises_newer_than(version: Int) -> sql.Rows<Promises> {
  changed = stations().where("version > {version}")
  promises().where("version > {version} or station in (select station.code from {changed})")
}

pub type PromiseVersion {}
PromiseVersion is tables.Shared { name = "promise_version" }

pub fn promise_version() -> sql.Rows<PromiseVersion> { PromiseVersion.rows().read_only() }

// ## Taking turns

// Until this transaction ends, no other on any copy of the server can publish or discard a draft.
// Nor can one add a promise or change a station's minutes, since those update the row that this
// locks.
pub fn wait_for_turn(edit tx: Tx) {
  _ = row.required(tx.one<Int>("select latest from {PromiseVersion.rows()} for update"))
}
