// The tables, and the rules that the database itself keeps.
import server/db
import server/db_rules
import server/idempotency_sql

pub type Migrations {}

// At startup the server runs any of these that it hasn't run before. To change a table, add a step
// at the end, and never edit one that has run.
pub Migrations is db.Schema {
  steps = [
    // Another app has another id, so neither starts on the other's database. Only change it if you
    // copy this project to begin a new app.
    db.app_id("c62acfc64d865f5e"),
    idempotency_sql.create_table,
    db.step(
      "create_account",
      """
        create table account (
          id bigserial primary key,
          name text not null,
          role text not null,
          token_hash bytea unique);
        insert into account (name, role) values ('admin', 'admin')
        """,
    ),
    db.step(
      "create_station",
      """
        create table station (
          code text primary key,
          name text not null,
          transfer_minutes integer not null check (transfer_minutes >= 0))
        """,
    ),
    // A stop's times are as the API writes them, such as 24:15, which no SQL time can hold.
    db.step(
      "create_alteration",
      """
        create table alteration (
          id bigserial primary key,
          title text not null,
          status text not null default 'draft',
          entered_by bigint not null references account);
        create table schedule (
          id bigserial primary key,
          alteration_id bigint not null references alteration,
          train text not null,
          first_day date not null,
          last_day date not null,
          weekdays text[] not null,
          priority bigint not null,
          check (first_day <= last_day));
        create index schedule_by_alteration on schedule (alteration_id);
        create index schedule_by_train on schedule (train, last_day);
        create table stop (
          schedule_id bigint not null references schedule,
          position integer not null,
          station text not null references station,
          arrival text,
          departure text,
          primary key (schedule_id, position));
        create index stop_by_station on stop (station, schedule_id)
        """,
    ),
    db.step(
      "add_publication",
      """
        alter table alteration
          add revision bigint unique,
          add published_by bigint references account,
          add published_at timestamptz,
          add check (num_nonnulls(revision, published_by, published_at)
            = case when status = 'published' then 3 else 0 end)
        """,
    ),
    // A schedule that's withdrawn keeps its rows, since earlier revisions still have it.
    db.step(
      "create_withdrawal",
      """
        create table withdrawal (
          alteration_id bigint not null references alteration,
          schedule_id bigint not null references schedule,
          primary key (alteration_id, schedule_id));
        create index withdrawal_by_schedule on withdrawal (schedule_id)
        """,
    ),
    // Earlier revisions are read from these rows, so none may change once it's published.
    db_rules.on_update("only_a_draft_changes", "alteration", "old.status = 'draft'"),
    db_rules.on_update("schedule_is_final", "schedule", "false"),
    db_rules.on_update("stop_is_final", "stop", "false"),
    db_rules.on_update("withdrawal_is_final", "withdrawal", "false"),
    db_rules.on_delete("alteration_is_kept", "alteration", "false"),
    db_rules.on_delete("schedule_is_kept", "schedule", "false"),
    db_rules.on_delete("stop_is_kept", "stop", "false"),
    db_rules.on_delete("withdrawal_is_kept", "withdrawal", "false"),
    db.step(
      "create_promise",
      """
        create table promise (
          id bigserial primary key,
          station text not null references station,
          feeder text not null,
          onward text not null,
          first_day date not null,
          last_day date not null,
          weekdays text[] not null,
          onward_day_offset integer not null,
          feeder_visit bigint not null,
          onward_visit bigint not null,
          check (first_day <= last_day));
        create index promise_by_station on promise (station, last_day)
        """,
    ),
    // Each new promise or transfer time takes the next version, so that a publication can tell
    // which came after its report. A sequence wouldn't do, since its numbers may be committed out
    // of order.
    db.step(
      "create_promise_version",
      """
        create table promise_version (latest bigint not null);
        insert into promise_version values (1);
        create function take_promise_version() returns trigger language plpgsql as $$
        begin
          update promise_version set latest = latest + 1 returning latest into new.version;
          return new;
        end $$
        """,
    ),
    db.step(
      "add_version_to_promise",
      """
        alter table promise add version bigint not null default 1;
        create trigger promise_takes_version before insert or update on promise
          for each row execute function take_promise_version()
        """,
    ),
    db.step(
      "add_version_to_station",
      """
        alter table station add version bigint not null default 1;
        create trigger transfer_time_takes_version before update on station
          for each row when (new.transfer_minutes <> old.transfer_minutes)
          execute function take_promise_version()
        """,
    ),
    // A draft from before this step counts as older than every promise.
    db.step(
      "add_version_to_alteration",
      "alter table alteration add promise_version_at_entry bigint not null default 0",
    ),
    // Nor may a published alteration gain rows. Each begins as a draft, and is filled while it's
    // one.
    db_rules.on_insert("alteration_begins_as_draft", "alteration", "new.status = 'draft'"),
    db_rules.on_insert(
      "schedule_joins_a_draft",
      "schedule",
      "exists (select 1 from alteration where id = new.alteration_id and status = 'draft')",
    ),
    db_rules.on_insert(
      "withdrawal_joins_a_draft",
      "withdrawal",
      "exists (select 1 from alteration where id = new.alteration_id and status = 'draft')",
    ),
    // This is the same rule for stops, checked once for each statement. A season has over 100,000,
    // and checking each made it a third slower to enter. The lock makes a publication wait.
    db.step(
      "stop_joins_a_draft",
      """
        create function check_stops_join_a_draft() returns trigger language plpgsql as $$
        declare
          owner_status text;
        begin
          for owner_status in
            select status from alteration
            where id in (select alteration_id from schedule where id in (select schedule_id from added))
            for share
          loop
            if owner_status <> 'draft' then
              raise check_violation using constraint = 'stop_joins_a_draft';
            end if;
          end loop;
          return null;
        end $$;
        create trigger stop_joins_a_draft after insert on stop referencing new table as added
          for each statement execute function check_stops_join_a_draft()
        """,
    ),
    // A publication that took an earlier number or time would change what a lookup of those finds.
    db_rules.on_update(
      "publication_follows_the_last",
      "alteration",
      """
        new.revision is null or new.revision = 1 or exists (
          select 1 from alteration previous
          where previous.revision = new.revision - 1 and previous.published_at <= new.published_at)
        """,
    ),
    // Only publishing can make a tie, so it's checked then, for the alteration's trains. Comparing
    // every pair would be too slow for a train with 10,000 schedules. So each schedule is split by
    // weekday, and a part ties if it begins before the one ahead of it has ended.
    db_rules.on_update(
      "publication_makes_no_tie",
      "alteration",
      """
        new.revision is null or not exists (
          select 1 from (
            select schedule.first_day + step.days as begins, lag(schedule.last_day) over (
              partition by schedule.train, schedule.priority,
                extract(isodow from schedule.first_day + step.days)::int
              order by schedule.first_day + step.days) as previous_ends
            from schedule cross join generate_series(0, 6) step (days)
            where schedule.train in (
                select added.train from schedule added where added.alteration_id = new.id)
              and schedule.alteration_id in (
                select alteration.id from alteration where alteration.revision <= new.revision)
              and not exists (
                select 1 from withdrawal join alteration on alteration.id = withdrawal.alteration_id
                where withdrawal.schedule_id = schedule.id and alteration.revision <= new.revision)
              and schedule.first_day + step.days <= schedule.last_day
              and (array['mon', 'tue', 'wed', 'thu', 'fri', 'sat', 'sun'])
                [extract(isodow from schedule.first_day + step.days)::int] = any(schedule.weekdays)
          ) part where part.begins <= part.previous_ends)
        """,
    ),
    // A stored token would go on working after ADMIN_TOKEN was changed.
    db.step(
      "first_admin_has_no_stored_token",
      """
        update account set token_hash = null where id = 1;
        alter table account add constraint first_admin_has_no_stored_token
          check (id <> 1 or token_hash is null)
        """,
    ),
    db.step(
      "add_longest_wait_to_promise",
      "alter table promise add longest_wait_minutes integer not null default 120",
    ),
    // A report from before this step left out long waits and forgotten feeders, so every promise
    // has to count as newer. They share one version, since taking one each would be slow.
    db.step(
      "outdate_earlier_reports",
      """
        alter table promise disable trigger promise_takes_version;
        update promise_version set latest = latest + 1 where exists (select 1 from promise);
        update promise set version = (select latest from promise_version);
        alter table promise enable trigger promise_takes_version
        """,
    ),
    // Its times are written as a stop's are. It's part of a revision, so it has a schedule's rules.
    db.step(
      "create_closure",
      """
        create table closure (
          id bigserial primary key,
          alteration_id bigint not null references alteration,
          stations text[] not null,
          from_time text not null,
          until_time text not null,
          first_day date not null,
          last_day date not null,
          weekdays text[] not null,
          check (last_day - first_day between 0 and 365));
        create index closure_by_alteration on closure (alteration_id);
        create index closure_by_day on closure (last_day)
        """,
    ),
    db_rules.on_update("closure_is_final", "closure", "false"),
    db_rules.on_delete("closure_is_kept", "closure", "false"),
    db_rules.on_insert(
      "closure_joins_a_draft",
      "closure",
      "exists (select 1 from alteration where id = new.alteration_id and status = 'draft')",
    ),
    // A closure that's reopened keeps its row, since earlier revisions still have it.
    db.step(
      "create_reopening",
      """
        create table reopening (
          alteration_id bigint not null references alteration,
          closure_id bigint not null references closure,
          primary key (alteration_id, closure_id));
        create index reopening_by_closure on reopening (closure_id)
        """,
    ),
    db_rules.on_update("reopening_is_final", "reopening", "false"),
    db_rules.on_delete("reopening_is_kept", "reopening", "false"),
    db_rules.on_insert(
      "reopening_joins_a_draft",
      "reopening",
      "exists (select 1 from alteration where id = new.alteration_id and status = 'draft')",
    ),
    db.step(
      "add_is_bus_to_schedule",
      "alter table schedule add is_bus boolean not null default false",
    ),
    db.step(
      "add_bus_minutes_to_station",
      "alter table station add bus_minutes integer not null default 0 check (bus_minutes >= 0)",
    ),
    // A longer walk can break a connection that a report said was kept.
    db.step(
      "bus_minutes_take_version",
      """
        drop trigger transfer_time_takes_version on station;
        create trigger time_to_change_takes_version before update on station
          for each row
          when (new.transfer_minutes <> old.transfer_minutes or new.bus_minutes <> old.bus_minutes)
          execute function take_promise_version()
        """,
    ),
    // How many of a draft's schedules, the last ones, are cuts. It's null without cut_back, and for
    // a draft from before this step.
    db.step(
      "add_cut_count_to_alteration",
      "alter table alteration add cut_count integer check (cut_count >= 0)",
    ),
    // Postgres takes a unique column for a key, and a key can't change while any transaction is
    // saving a row that refers to the account. A partial index is as strict, but makes no key.
    db.step(
      "token_is_not_a_key",
      """
        create unique index account_by_token on account (token_hash) where token_hash is not null;
        alter table account drop constraint account_token_hash_key
        """,
    ),
  ]
}
