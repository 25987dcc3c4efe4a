// The server starts on databases that older builds wrote.
import sql
import server/db { Schema }
import server/scenarios { anonymous, becomes_true, start }
import server/test_db
import ./database
import ./main {
  at_seconds, docked_seconds, each_second, events_in, events_of, issue_key, middle, operator, send,
  set_offset, start_of_march, upload_stamp, with_database,
}

with scenarios

// How many of the migrations each older build had.
table OldBuild        | step_count: Int {
  before_holes        | 13  // The next was create_hole.
  before_late_samples | 15  // The next was keep_what_filling_needs.
  before_offsets      | 19  // The next was add_station_offset.
  before_closed_past  | 21  // The next was add_closed_until.
}

fn with_upgrade(from: OldBuild, inserts: [Sql], autostart: Bool = true, scene: fn()) {
  with_database(database.Migrations.steps[..from.step_count], inserts, autostart, scene)
}

test "a dock from before holes were saved never calls its old samples lost" {
  inserts: [Sql] = [
    "insert into station (name) values ('Bay 1')",
    """
      insert into dock (station_id, name, high_mv, low_mv, hold_ms, max_gap_ms, last_sample_at)
      values (1, 'A', 3000, 1000, 2000, 5000, '2026-12-01T00:00:10Z'), (1, 'B', 3000, 1000, 2000, 5000, null)
      """,
  ]

  with_upgrade(:before_holes, inserts, () => {
    station = issue_key(operator(), 1)
    expect send(station, each_second(0, 10, middle)) == (0, 0, 11, 0, 0)

    // A gap that begins at its newest sample counts, and so does a first sample that's still to
    // come.
    expect send(station, at_seconds([20], middle)) == (1, 0, 0, 0, 0)
    expect send(station, each_second(0, 20, middle)) == (9, 9, 12, 0, 0)
    expect send(station, at_seconds([10, 9], middle), dock_id: 2) == (2, 1, 0, 0, 0)
  })
}

test "a hole from before late samples were taken stays unfilled, and a later one is filled" {
  inserts: [Sql] = [
    "insert into station (name) values ('Bay 1')",
    """
      insert into dock (
        station_id, name, high_mv, low_mv, hold_ms, max_gap_ms, last_sample_at, high_since, event_count)
      values (1, 'A', 3000, 1000, 2000, 5000, '2026-12-01T00:00:21Z', '2026-12-01T00:00:20Z', 2);
      insert into hole values
        (1, null, '2026-12-01T00:00:00Z'), (1, '2026-12-01T00:00:09Z', '2026-12-01T00:00:20Z');
      insert into event values
        (1, 1, default, 'attach', '2026-12-01T00:00:02Z', '0', '0'),
        (1, 2, default, 'unknown', '2026-12-01T00:00:09Z', '7 s', '0');
      insert into latest_event values (1, 'unknown', '2026-12-01T00:00:09Z', '7 s', '0')
      """,
  ]

  with_upgrade(:before_late_samples, inserts, () => {
    olga = operator()
    station = issue_key(olga, 1)
    expect events_of(olga) == "attach 2, unknown 9" and docked_seconds(olga) == "7"
    expect send(station, each_second(30, 39)) == (10, 0, 0, 0, 1)

    // The hold that was under way at the upgrade runs on.
    expect send(station, each_second(-5, 39)) == (8, 8, 37, 15, 0)
    expect events_of(olga) == "attach 2, unknown 9, attach 22" and docked_seconds(olga) == "24"
  })
}

test "a batch from before there were offsets can be resent after one is set" {
  inserts: [Sql] = [
    "insert into station (name) values ('Bay 1')",
    """
      insert into dock (station_id, name, high_mv, low_mv, hold_ms, max_gap_ms, last_sample_at)
      values (1, 'A', 3000, 1000, 2000, 5000, '2026-12-01T00:00:09Z'), (1, 'B', 3000, 1000, 2000, 5000, null)
      """,
  ]

  with_upgrade(:before_offsets, inserts, () => {
    olga = operator()
    expect olga.get("/stations").int_at("items.0.offset_ms") == 0
    station = issue_key(olga, 1)
    set_offset(olga, 60_000)
    expect send(station, each_second(0, 19)) == (10, 0, 10, 0, 1) and events_of(olga) == "attach 72"
    expect send(station, each_second(0, 9), dock_id: 2) == (10, 0, 0, 0, 1)
    expect events_in(olga.get("/docks/2/events")) == "attach 62"
  })
}

// Before eras were consecutive, each was a range of stamps. These count in microseconds.
type Micros = Int where 1 <= it <= 8
data OldEra { first: Micros, last: Micros } where first <= last

test "after an upgrade, a stamp keeps its offset, or gets the next stamp's" (eras: [OldEra; 4]) {
  set_time_limit(5m)
  inserts: [Sql] = [
    "insert into station (name, offset_ms) values ('Bay 1', 9000)",
    """
      insert into dock (station_id, name, high_mv, low_mv, hold_ms, max_gap_ms)
      select 1, n, 3000, 1000, 2000, 5000 from generate_series(1, 10) n
      """,
  ]

  with_upgrade(:before_closed_past, inserts, autostart: false, () => {
    // Every dock has the same eras, and each era's offset is its number in seconds.
    with db.Pool = db.new_pool(), db.Db = test_db.of_scene() {
      db.transaction(tx => {
        for i, era in eras {
          (first, last) = (start_of_march() + 1us * era.first, start_of_march() + 1us * era.last)
          tx.execute(
            "insert into past_era select id, {i + 1}, {(i + 1) * 1000}, {first}, {last} from dock"
          )
        }

        tx.execute("insert into latest_era select * from past_era where number = 4")
        tx.execute("delete from past_era where number = 4")
      })
    }

    start([])
    expect becomes_true(1m, () => anonymous().get("/healthz").end is :status(200))
    olga = operator()
    station = issue_key(olga, 1)
    for micros in 0..10 {
      next = eras.filter(era => era.last >= micros).map(era => max(era.first, micros)).min()
      oldest = eras.find_where(era => next is some(stamp) and era.first <= stamp <= era.last)
      offset = if oldest is some(i) { 1s * (i + 1) } else { 9s }

      stamp = start_of_march() + 1us * micros
      expect upload_stamp(station, "{stamp}", micros + 1).status() == 200
      expect olga.get("/docks/{micros + 1}").text_at("last_sample_at") == "{stamp + offset}"
    }
  })
}

test "a change of offset from before an upgrade closes nothing, and the next one does" {
  // The dock was sent 0 and 20, and then 30 with its station's new offset.
  inserts: [Sql] = [
    "insert into station (name, offset_ms) values ('Bay 1', 1000)",
    """
      insert into dock (station_id, name, high_mv, low_mv, hold_ms, max_gap_ms, last_sample_at, resumed_at)
      values (1, 'A', 3000, 1000, 2000, 5000, '2026-12-01T00:00:31Z', '2026-12-01T00:00:31Z');
      insert into hole
      select 1, starts_at::timestamptz, ends_at::timestamptz, 'unknown', null, null,
        starts_at::timestamptz, 2000, 3000, 1000, 2000, 5000
      from (values
        (null, '2026-12-01T00:00:00Z'),
        ('2026-12-01T00:00:00Z', '2026-12-01T00:00:20Z'),
        ('2026-12-01T00:00:20Z', '2026-12-01T00:00:31Z')) span (starts_at, ends_at);
      insert into past_era values (1, 1, 0, '2026-12-01T00:00:00Z', '2026-12-01T00:00:20Z');
      insert into latest_era values (1, 2, 1000, '2026-12-01T00:00:30Z', '2026-12-01T00:00:30Z')
      """,
  ]

  with_upgrade(:before_closed_past, inserts, () => {
    olga = operator()
    station = issue_key(olga, 1)
    expect send(station, each_second(1, 19)) == (19, 19, 0, 0, 2)
    set_offset(olga, 0)
    expect send(station, each_second(0, 30)) == (0, 0, 31, 9, 0)
    expect events_of(olga) == "attach 3, unknown 20"
  })
}
