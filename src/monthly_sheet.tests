import tasks
import server/scenarios { anonymous, set_peer }
import ./main {
  add_station, high, low, operator, set_up, sheet_rows, sorted_unique, try_add_dock, upload,
  with_server,
}

with scenarios

const hour = 3_600_000
const day = 24 * hour

// Forty days may pass between samples.
const patient_rule: Str = `{"high_mv":3000,"low_mv":1000,"hold_ms":0,"max_gap_ms":3456000000}`

test "the sheet counts neither a gap nor the time since the last sample" {
  with_server(() => {
    (olga, station) = set_up()
    _ = upload(station, [(0, high), (200, high), (600, high)])
    _ = upload(station, [(hour, high), (hour + 200, high), (hour + 300, low), (hour + 750, low)])
    _ = upload(station, [(hour + 1000, low)])
    expect sheet_rows(olga, "2027-03") == ["1 | Bay 1 | A | 0.95 | 0.25 | 2678398.8"]
    expect sheet_rows(olga, "2027-04") == ["1 | Bay 1 | A | 0 | 0 | 2592000"]
  })
}

test "a stay is split among its months, including one with no event" {
  with_server(() => {
    (olga, station) = set_up(patient_rule)
    _ = upload(station, [(-29 * day, high), (-day, high), (hour, low), (3 * hour, low)])
    expect sheet_rows(olga, "2026-12") == ["1 | Bay 1 | A | 0 | 0 | 2678400"]
    expect sheet_rows(olga, "2027-01") == ["1 | Bay 1 | A | 86400 | 0 | 2592000"]
    expect sheet_rows(olga, "2027-02") == ["1 | Bay 1 | A | 2419200 | 0 | 0"]
    expect sheet_rows(olga, "2027-03") == ["1 | Bay 1 | A | 3600 | 7200 | 2667600"]
  })
}

test "each month of a leap year has its own days, to the microsecond" {
  with_server(() => {
    (olga, station) = set_up(patient_rule.replace("3456000000", "34560000000"))
    for at in ["2023-12-31T23:59:59.999999Z", "2025-01-01T01:00:00.000002+01:00"] {
      batch = `{"samples":[{"at":"` + at + `","mv":5000}]}`
      expect station.post("/docks/1/samples", batch).status() == 200
    }

    expect sheet_rows(olga, "2023-12") == ["1 | Bay 1 | A | 0.000001 | 0 | 2678399.999999"]
    for i, days in [31, 29, 31, 30, 31, 30, 31, 31, 30, 31, 30, 31] {
      expect sheet_rows(olga, "2024-{(i + 1).zero_pad(2)}")
        == ["1 | Bay 1 | A | {days * 86_400} | 0 | 0"]
    }

    expect sheet_rows(olga, "2025-01") == ["1 | Bay 1 | A | 0.000002 | 0 | 2678399.999998"]
  })
}

test "of two events at one time, the later one decides" {
  with_server(() => {
    (olga, station) = set_up(patient_rule)

    // The attach and the unknown are both on January 10.
    _ = upload(station, [(-50 * day, high), (hour, low)])
    expect sheet_rows(olga, "2027-01") == ["1 | Bay 1 | A | 0 | 0 | 2678400"]
  })
}

// The batch has events on both sides of March's start, and then a gap, so a sheet is wrong if any
// of its statements sees the batch and another doesn't.
test "a sheet that's downloaded during an upload has all of the batch or none of it" {
  with_server(() => {
    (olga, station) = set_up()
    _ = upload(station, [(-900, high), (-700, high)])
    batch = [(-400, low), (-200, low), (100, low), (5000, high), (5200, high), (5400, high)]

    // A download starts in every half of a round trip to the database, so the upload commits
    // between each two statements of some download. The upload waits, or it could be over
    // before any download has opened its connection.
    set_peer("sql", :slow(10ms))
    (sheets, reply) = tasks.all(
      () => tasks.map_index(120, i => {
        _ = tasks.sleep(5ms * i)
        sheet_rows(olga, "2027-03")[0]
      }),
      () => {
        _ = tasks.sleep(150ms)
        upload(station, batch)
      },
    )

    expect reply.status() == 200
    expect sorted_unique(sheets)
      == ["1 | Bay 1 | A | 0 | 0 | 2678400", "1 | Bay 1 | A | 0.2 | 0.1 | 2678399.7"]
  })
}

test "every dock has a row, and no name can run as a formula" {
  with_server(() => {
    olga = operator()
    _ = try_add_dock(olga, add_station(olga, "Zone, \"west\""), "A")
    _ = try_add_dock(olga, add_station(olga, "Bay"), "=1+1")
    expect sheet_rows(olga, "2027-02")
      == ["2 | Bay | '=1+1 | 0 | 0 | 2419200", "1 | Zone, \"west\" | A | 0 | 0 | 2419200"]

    sheet = olga.get("/dock-time/2027-02")
    expect sheet.header("content-disposition").contains("dock-time-2027-02.csv")
    expect sheet.contains("dock_id,station,dock,docked_seconds,empty_seconds,unknown_seconds")
  })
}

test "any real month has a sheet, for those who are signed in" {
  with_server(() => {
    (olga, station) = set_up()
    for month in ["0000-01", "9999-12"] {
      expect sheet_rows(olga, month) == ["1 | Bay 1 | A | 0 | 0 | 2678400"]
    }

    expect olga.get("/dock-time/2027-13").status() == 404
    expect anonymous().get("/dock-time/2027-03").status() == 401
    expect station.get("/dock-time/2027-03").status() == 401
  })
}
