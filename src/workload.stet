// What a request that computes for seconds may use, and how it's kept from holding up the rest.
import server/db { Tx }
import server/http

const max_cpu = 20s

// For a route that reads a whole alteration, or its report. A season's report loads all of the
// track work within its dates.
pub const reading_limits = http.Options { cpu: max_cpu, memory: 1 << 30 }

// For a route that enters or publishes one, which takes longer. Cuts may have two million stops,
// which take over a minute to save, and are worked out again when they're published.
pub const saving_limits = http.Options { ..reading_limits, time_limit: 3m }

// The database ends a transaction that goes 3 s without a statement. This raises that to the CPU
// time that these routes have, until the transaction ends.
pub fn allow_long_computing(edit tx: Tx) {
  _ = tx.one<Text>(
    "select set_config('idle_in_transaction_session_timeout', {max_cpu.ms()}::bigint::text, true)"
  )
}

// Until this transaction ends, any other of the same account's that calls this has to wait. A
// transaction that writes can't give up its core as it computes, and if one account could hold them
// all, nobody could replace its token.
pub fn wait_for_own_turn(edit tx: Tx) {
  // Locking the account's row would hold up its new token too, so this takes an advisory lock,
  // which is named by two integers. Those locks are shared by the whole database, so the first
  // hash keeps ours apart from another schema's. The second is there because the caller's id is
  // text. Two accounts with the same hash would only take turns.
  account = tx.actor().id
  _ = tx.execute_and_count(
    "select pg_advisory_xact_lock(hashtext(current_schema()), hashtext({account}))"
  )
}
