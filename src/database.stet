// The tables, and the migrations that make them. Today they are:
//
//   station       A station's name and its clock's current offset.
//   dock          A dock's name, rule, Contact, count of events and revision.
//   event         Each of a dock's events, by number, with its running totals of dock time.
//   latest_event  A copy of a dock's last event, which an upload loads in place of them all.
//   revision      How many events a dock's revisions spared, for working out `kept`.
//   hole          A dock's gaps and the time before its first sample, with what filling them needs.
//   opening       The samples of the hold that follows a hole, with a row for each batch.
//   latest_era    A dock's latest stamp and its offset, and how much of the dock's past is closed.
//   past_era      Each earlier offset that a dock's stamps had, and the last stamp that had it.
//   removal       The operators who have been removed.
//
// The rest belong to the server library. Operators are in st_member, their sessions in st_session,
// and the stations' and the dashboard's keys in st_key.
import server/api_keys_sql
import server/db
import server/db_group
import server/db_rules
import server/idempotency_sql
import server/members_sql
import server/session_sql

pub type Migrations {}

// At startup the server runs any of these that it hasn't run before. To change a table, add a step
// at the end, and never edit one that has run.
pub Migrations is db.Schema {
  steps = [
    // Another app has another id, so neither starts on the other's database.
    db.app_id("486401fabef98cc7"),
    members_sql.create_table,
    session_sql.create_table,
    idempotency_sql.create_table,
    db.step(
      "create_station",
      "create table station (id bigserial primary key, name text not null unique)",
    ),
    db.step(
      "create_dock",
      """
        create table dock (
          id bigserial primary key,
          station_id bigint not null references station,
          name text not null,
          high_mv bigint not null,
          low_mv bigint not null,
          hold_ms bigint not null,
          max_gap_ms bigint not null,
          state text not null default 'unknown',
          last_sample_at timestamptz,
          high_since timestamptz,
          low_since timestamptz,
          unique (station_id, name),
          constraint dock_has_valid_rule check (low_mv < high_mv and hold_ms >= 0 and max_gap_ms >= 1))
        """,
    ),
    api_keys_sql.create_table,
    db_group.create_table,
    db.step(
      "create_event",
      """
        alter table dock add column event_count bigint not null default 0;
        create table event (
          dock_id bigint not null references dock,
          number bigint not null,
          batch bigserial,
          kind text not null,
          at timestamptz not null,
          docked interval not null,
          empty interval not null,
          primary key (dock_id, number));
        create index event_by_batch on event (dock_id, batch, number);
        create table latest_event (
          dock_id bigint primary key references dock,
          kind text not null,
          at timestamptz not null,
          docked interval not null,
          empty interval not null)
        """,
    ),
    // Don't add a rule that looks up another event for each new one. Postgres may do that by the
    // wrong index, and a large batch then takes minutes to commit.
    db_rules.on_update("event_is_final", "event", "false"),
    db.step("index_event_by_time", "create index event_by_time on event (dock_id, at, number)"),
    db_rules.on_delete("event_is_kept", "event", "false").ignorable(),
    // A dock's count and its latest event are those of its last saved event. This isn't one of
    // db_rules, which would run for each new event too, and double the time of a large batch. Only
    // the primary key gives this order, so Postgres looks the event up by that.
    db.step(
      "dock_matches_last_event",
      """
        create function check_last_event() returns trigger language plpgsql as $$
        begin
          if exists (
            select from dock
            left join latest_event latest on latest.dock_id = dock.id
            left join lateral (
              select * from event where dock_id = dock.id order by number desc limit 1) saved on true
            where dock.id = (to_jsonb(new) ->> tg_argv[0])::bigint
              and (dock.event_count, latest.kind, latest.at, latest.docked, latest.empty)
                is distinct from
                (coalesce(saved.number, 0), saved.kind, saved.at, saved.docked, saved.empty))
          then raise 'a dock does not match its last event';
          end if;
          return null;
        end $$;
        create constraint trigger dock_matches_last_event after update on dock
          initially deferred for each row when (new.event_count <> old.event_count)
          execute function check_last_event('id');
        create constraint trigger latest_event_matches_last_event after insert or update on latest_event
          initially deferred for each row execute function check_last_event('dock_id')
        """,
    ).ignorable(),
    // A dock that already has samples gets no holes for its past, since its first sample and some
    // of its gaps weren't saved. Only the primary key gives holes in order, so lookups go by that.
    db.step(
      "create_hole",
      """
        create table hole (
          dock_id bigint not null references dock,
          starts_at timestamptz,
          ends_at timestamptz not null,
          primary key (dock_id, ends_at))
        """,
    ),
    db.step(
      "create_removal",
      "create table removal (operator_id text primary key references st_member)",
    ),
    // The holes that are already saved get no rule, and can't be filled. An older build wouldn't
    // save an opening's samples, so filling the hole before it would give the wrong events.
    db.step(
      "keep_what_filling_needs",
      """
        alter table dock add column resumed_at timestamptz;
        alter table hole
          add column state text,
          add column high_since timestamptz,
          add column low_since timestamptz,
          add column resumed_at timestamptz,
          add column end_mv bigint,
          add column high_mv bigint,
          add column low_mv bigint,
          add column hold_ms bigint,
          add column max_gap_ms bigint;
        create table opening (
          dock_id bigint not null references dock,
          hole_ends_at timestamptz not null,
          first_at timestamptz not null,
          times timestamptz[] not null,
          voltages bigint[] not null,
          primary key (dock_id, hole_ends_at, first_at))
        """,
    ).block_rollback(),
    // Late samples replace a dock's last events, but none that it counts may go missing. As one of
    // db_rules this would slow each insert too. Only the primary key gives this order, and the
    // settings keep to it even in a plan that Postgres made while the table was small.
    db_rules.drop("event_is_kept"),
    db.step(
      "counted_event_is_replaced",
      """
        create function check_replaced() returns trigger language plpgsql
          set enable_seqscan = off set enable_sort = off as $$
        begin
          if exists (
            select from dock
            where id = old.dock_id and event_count >= old.number and old.number is distinct from (
              select number from event where dock_id = old.dock_id and number >= old.number
              order by number limit 1))
          then raise 'a dock has lost an event that it counts';
          end if;
          return null;
        end $$;
        create constraint trigger counted_event_is_replaced after delete on event
          initially deferred for each row execute function check_replaced()
        """,
    ),
    db.step(
      "create_revision",
      """
        alter table dock add column revision bigint not null default 0;
        create table revision (
          dock_id bigint not null references dock,
          number bigint not null,
          spared bigint not null,
          primary key (dock_id, number));
        create unique index revision_by_spared on revision (dock_id, spared)
        """,
    ),
    db.step(
      "add_station_offset",
      """
        alter table station add column offset_ms bigint not null default 0
          constraint station_has_valid_offset check (offset_ms between -86400000 and 86400000)
        """,
    ),
    // A dock that already has samples may have been sent any stamp up to its newest. An older build
    // would neither add the offset nor save its stamps.
    db.step(
      "create_era",
      """
        create table latest_era (
          dock_id bigint primary key references dock,
          number bigint not null,
          offset_ms bigint not null,
          first_stamp timestamptz not null,
          last_stamp timestamptz not null);
        create table past_era (
          dock_id bigint not null references dock,
          number bigint not null,
          offset_ms bigint not null,
          first_stamp timestamptz not null,
          last_stamp timestamptz not null,
          primary key (dock_id, last_stamp, number));
        insert into latest_era
          select id, 1, 0, 'epoch', last_sample_at from dock where last_sample_at is not null
        """,
    ).block_rollback(),
    // Earlier changes of offset close nothing. An older build would fill the gaps that are closed.
    db.step("add_closed_until", "alter table latest_era add column closed_until timestamptz")
      .block_rollback(),
    // Eras were ranges, and where they overlapped, the oldest decided. An offset could only change
    // at a range's edge, so each edge that was in a range now ends an era with that offset. A stamp
    // that was in none gets the next one's. `offset 0` has Postgres find the edges by their index.
    db.step(
      "make_eras_consecutive",
      """
        create table old_era as
          select dock_id, number, offset_ms, first_stamp, last_stamp from past_era
          union all select dock_id, number, offset_ms, first_stamp, last_stamp from latest_era;
        create table edge as
          select dock_id, last_stamp as stamp from old_era
          union select dock_id, first_stamp - interval '1 microsecond' from old_era;
        create index on edge (dock_id, stamp);

        delete from past_era;
        alter table past_era
          drop column number, drop column first_stamp, add primary key (dock_id, last_stamp);
        insert into past_era (dock_id, last_stamp, offset_ms)
          select distinct on (dock_id, stamp) dock_id, stamp, offset_ms from old_era, lateral (
            select stamp from edge
            where dock_id = old_era.dock_id and stamp between first_stamp and last_stamp offset 0) inside
          order by dock_id, stamp, number;
        drop table old_era, edge;

        alter table latest_era drop column number, drop column first_stamp;
        update latest_era set (offset_ms, last_stamp) = (
          select offset_ms, last_stamp from past_era
          where dock_id = latest_era.dock_id order by last_stamp desc limit 1);
        delete from past_era where (dock_id, last_stamp) in (select dock_id, last_stamp from latest_era)
        """,
    ).block_rollback(),
    // This runs for each deleted event, so it looks at that one number, and not at the deleted rows
    // after it. With `=` in place of `between`, any of the indexes would give the order.
    db.step(
      "check_replaced_by_its_number",
      """
        create or replace function check_replaced() returns trigger language plpgsql
          set enable_seqscan = off set enable_sort = off as $$
        begin
          if exists (
            select from dock
            where id = old.dock_id and event_count >= old.number and old.number is distinct from (
              select number from event
              where dock_id = old.dock_id and number between old.number and old.number
              order by number limit 1))
          then raise 'a dock has lost an event that it counts';
          end if;
          return null;
        end $$
        """,
    ).ignorable(),
  ]
}
