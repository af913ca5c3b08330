import server/scenarios { anonymous }
import ./scenes { enroll, fit_gauge, send_batch, series_seen_by, signed_in, with_key, with_server }

with scenarios

test "an engineer's sheet has one gauge's readings, in order and exactly as they were first sent" {
  with_server(() => {
    admin = signed_in("admin")
    north = with_key("north", fit_gauge(admin, "pier-1", "north"))
    south = with_key("south", fit_gauge(admin, "pier-10", "south"))
    _ = enroll(admin, "eve")
    _ = north.post(
      "/gauges/pier-1/readings",
      """
        \{"readings": [
          \{"seq": 9007199254740991, "taken_at": "2027-03-01T10:00:00.123456789+02:00", "width_mm": 10},
          \{"seq": 10, "taken_at": "1970-01-01T00:00:00Z", "width_mm": -0.000001}
        ]}
        """,
    )
    _ = send_batch(north, "pier-1", [(9, "0.410"), (10, "7"), (0, "0")])
    _ = send_batch(south, "pier-10", [(5, "5")])

    sheet = signed_in("eve").get("/gauges/pier-1/readings.csv")
    expect sheet.header("content-type") == sheets.content_type
    expect sheet.header("content-disposition").contains("pier-1.csv")
    expect sheet.body.starts_with("\u{feff}")

    // Which cells get quotes is up to the CSV library, so this compares the cells.
    expect csv.rows(sheet.body, ',').map(cells => cells.join(",")) == [
      "seq,taken_at,width_mm",
      "0,2027-03-01T08:00:00Z,0",
      "9,2027-03-01T08:00:00Z,0.41",
      "10,1970-01-01T00:00:00Z,-0.000001",
      "9007199254740991,2027-03-01T08:00:00.123456789Z,10",
    ]
  })
}

test "a sheet can be narrowed to some numbers" {
  with_server(() => {
    admin = signed_in("admin")
    north = with_key("north", fit_gauge(admin, "pier-1", "north"))
    expect series_seen_by(admin, "pier-1") == []

    _ = send_batch(north, "pier-1", [(1, "0.1"), (2, "0.2"), (3, "0.3"), (4, "0.4")])
    expect series_seen_by(admin, "pier-1", "?from=2&through=3") == [(2, "0.2"), (3, "0.3")]
    expect series_seen_by(admin, "pier-1", "?from=4") == [(4, "0.4")]
    expect series_seen_by(admin, "pier-1", "?from=3&through=2") == []
  })
}

test "a stranger and a logger get no sheet, and an unknown gauge has none" {
  with_server(() => {
    admin = signed_in("admin")
    north = with_key("north", fit_gauge(admin, "pier-1", "north"))
    for other in [anonymous(), north] {
      expect other.get("/gauges/pier-1/readings.csv").status() == 401
    }

    expect admin.get("/gauges/pier-2/readings.csv").status() == 404
  })
}

test "no reading is skipped or repeated where one page ends and the next begins" {
  with_server(() => {
    admin = signed_in("admin")
    north = with_key("north", fit_gauge(admin, "pier-1", "north"))
    readings = List.filled_by(rows_per_page + 1, seq => (seq, "0.41"))
    expect send_batch(north, "pier-1", readings).status() == 200
    for from in [0, 1] {
      seen = series_seen_by(admin, "pier-1", "?from={from}")
      expect seen.map(row => row.0) == readings[from..].map(row => row.0)
    }
  })
}
