// What's refused when another program writes to the database.
import error
import sql
import server/scenarios
import server/test_db
import ./main { high, low, saved_kinds, set_up, upload, with_server }

with scenarios

fn as_another_program(statement: sql.Statement) {
  with db.Pool = db.new_pool(), db.Db = test_db.of_scene() {
    db.transaction(tx => tx.execute(statement))
  }
}

fn expect_refused(statement: sql.Statement) {
  expect as_another_program(statement) fails error.Error { status: 500, .. }
}

test "the database refuses to edit an event, or to lose one that its dock counts" {
  with_server(() => {
    (_, station) = set_up()
    _ = upload(station, [(0, high), (200, high), (300, low), (500, low)])
    expect_refused("update event set kind = 'detach'")
    expect_refused("delete from event")
    expect_refused("delete from event where number = 1")
    expect_refused("delete from event where number = 2")
    expect saved_kinds() == "attach detach"
  })
}

test "the database refuses a count or a latest event that isn't that of the saved events" {
  with_server(() => {
    (_, station) = set_up()
    expect_refused("update dock set event_count = 1")
    expect_refused("insert into latest_event values (1, 'attach', now(), '0', '0')")

    _ = upload(station, [(0, high), (200, high), (300, low), (500, low)])
    expect_refused("update dock set event_count = 1")
    expect_refused("update dock set event_count = 3")
    expect_refused("update latest_event set kind = 'attach'")
    expect_refused("update latest_event set at = at - interval '1 microsecond'")
    expect_refused("update latest_event set docked = docked + interval '1 microsecond'")
    expect_refused("update latest_event set empty = empty + interval '1 microsecond'")
    expect upload(station, [(600, high), (800, high)]).int_at("new_events") == 1
  })
}

test "no event is added to a dock that has events which it doesn't count" {
  with_server(() => {
    (_, station) = set_up()
    _ = upload(station, [(0, high), (200, high)])
    as_another_program("insert into event values (1, 7, default, 'detach', now(), '0', '0')")
    expect upload(station, [(300, low), (500, low)]).status() == 500
  })
}

// Both states here are unknown, so only the count shows that the totals would start again from
// zero.
test "an upload isn't saved if the dock counts events and has lost its latest" {
  with_server(() => {
    (_, station) = set_up()
    _ = upload(station, [(0, high), (200, high), (400, high), (9000, high)])
    as_another_program("delete from latest_event")
    expect upload(station, each([(9100, high)], [(9200, high)])).status() == 500
    expect saved_kinds() == "attach unknown"
  })
}

test "an upload isn't saved if a dock's state is at odds with its last event" {
  with_server(() => {
    (_, station) = set_up()
    _ = upload(station, [(0, high), (200, high)])
    as_another_program("update dock set state = 'detached'")
    expect upload(station, [(300, low)]).status() == 500

    // This would attach the dock twice in a row, and leave it agreeing with the second attach.
    expect upload(station, [(300, high)]).status() == 500 and saved_kinds() == "attach"
  })
}
