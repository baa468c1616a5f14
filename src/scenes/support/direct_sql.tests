// Statements that go straight to the database, as another program's would.
import sql
import server/db { Db }
import server/test_db

// Sends statements in one transaction, as another program or a faulty route might. Returns the
// rule that refused them, or none if they were saved.
pub fn rule_against(statements: [Sql]) -> Text? {
  with db.Pool = db.new_pool(), Db = test_db.of_scene() {
    db.read_committed(tx => {
      for statement in statements { _ = tx.execute_and_count(db.unchecked(statement)) }
    }) catch refusal {
      if refusal.cause is :constraint(name) { return "{name}" }
      return "{refusal}".trim_prefix("it broke the rule ")
    }
  }

  none
}

pub fn publish_directly(id: Int, revision: Int, hours_from_now: Int = 0) -> Sql {
  """
    update alteration set status = 'published', revision = {revision}, published_by = 3,
      published_at = now() + {hours_from_now}::int * interval '1 hour'
    where id = {id}
    """
}

// Many of these keep a transaction open while a request is served.
pub const idle_statement: Sql = "select 1"

// Returns whether a transaction has written to that table, and hasn't committed.
pub fn is_saving_to(table_name: Str) -> Bool {
  not test_db.rows("""
    select 1 from pg_locks
    where relation::regclass::text = {table_name} and mode = 'RowExclusiveLock'
      and database = (select oid from pg_database where datname = current_database())
    """)
    .is_empty()
}
