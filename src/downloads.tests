import net
import tasks
import server/scenarios { TestClient, anonymous, start, wait }
import ./scenes {
  Stop, enroll, fit_logger, id_of, rows_of, send_batch, series_seen_by, signed_in, start_with_admin,
  with_server,
}

with scenarios

test "an engineer's sheet has one gauge's readings, in order and exactly as they were first sent" {
  with_server(() => {
    admin = signed_in("admin")
    north = fit_logger(admin, "pier-1", "north")
    south = fit_logger(admin, "pier-10", "south")
    _ = enroll(admin, "eve")
    _ = north.post(
      "/gauges/pier-1/readings",
      """
        \{"readings": [
          \{"seq": 9007199254740991, "taken_at": "2027-03-01T10:00:00.123456789+02:00", "width_mm": 10},
          \{"seq": 10, "taken_at": "1970-01-01T00:00:00Z", "width_mm": -0.000001}
        ]}
        """,
    )
    _ = send_batch(north, "pier-1", [(9, "0.410"), (10, "7"), (0, "0")])
    _ = send_batch(south, "pier-10", [(5, "5")])

    sheet = signed_in("eve").get("/gauges/pier-1/readings.csv")
    expect sheet.header("content-type") == sheets.content_type
    expect sheet.header("content-disposition").contains("pier-1.csv")
    expect sheet.body.starts_with("\u{feff}")

    // Which cells get quotes is up to the CSV library, so this compares the cells.
    expect csv.rows(sheet.body, ',').map(cells => cells.join(",")) == [
      "seq,taken_at,width_mm",
      "0,2027-01-07T08:00:00Z,0",
      "9,2027-01-07T08:00:00Z,0.41",
      "10,1970-01-01T00:00:00Z,-0.000001",
      "9007199254740991,2027-03-01T08:00:00.123456789Z,10",
    ]
  })
}

test "a sheet can be narrowed to some numbers" {
  with_server(() => {
    admin = signed_in("admin")
    north = fit_logger(admin, "pier-1", "north")
    expect series_seen_by(admin, "pier-1") == []

    _ = send_batch(north, "pier-1", [(1, "0.1"), (2, "0.2"), (3, "0.3"), (4, "0.4")])
    expect series_seen_by(admin, "pier-1", "?from=2&through=3") == [(2, "0.2"), (3, "0.3")]
    expect series_seen_by(admin, "pier-1", "?from=4") == [(4, "0.4")]
    expect series_seen_by(admin, "pier-1", "?from=3&through=2") == []
  })
}

test "a stranger and a logger get no sheet, and an unknown gauge has none" {
  with_server(() => {
    admin = signed_in("admin")
    north = fit_logger(admin, "pier-1", "north")
    for other in [anonymous(), north] {
      expect other.get("/gauges/pier-1/readings.csv").status() == 401
    }

    expect admin.get("/gauges/pier-2/readings.csv").status() == 404
  })
}

test "no reading is skipped or repeated where one page ends and the next begins" {
  with_server(() => {
    admin = signed_in("admin")
    north = fit_logger(admin, "pier-1", "north")
    readings = List.filled_by(rows_per_page + 1, seq => (seq, "0.41"))
    expect send_batch(north, "pier-1", readings).status() == 200
    for from in [0, 1] {
      seen = series_seen_by(admin, "pier-1", "?from={from}")
      expect seen.map(row => row.0) == readings[from..].map(row => row.0)
    }
  })
}

// Gives pier-1 three pages of even numbers, which is more than fits in a connection's buffers.
fn store_long_series(logger: TestClient) -> List<(Int, Text)> {
  readings = List.filled_by(3 * rows_per_page, i => (2 * i, "0.41"))
  for batch in readings.chunks(rows_per_page) {
    expect send_batch(logger, "pier-1", batch).status() == 200
  }

  readings.map(((seq, width)) => (seq, "{width}"))
}

// What a client makes of a download. It's whole if it has the empty chunk that ends a body.
data Download { sheet: Text, is_whole: Bool }

// Downloads pier-1's sheet, but stops reading while `interruption` runs, once the sheet has begun.
fn download_around(person: TestClient, interruption: fn()) -> Download {
  link = net.connect("127.0.0.1", scenarios.port)
  link.add("GET /gauges/pier-1/readings.csv HTTP/1.1\r\nhost: 127.0.0.1\r\nconnection: close\r\n")
  for (name, value) in person.headers { link.add("{name}: {value}\r\n") }
  link.add("\r\n")

  var received = List<u8>()
  while not received.contains("0.41") { received.append(link.next() else panic("no sheet came")) }
  interruption()

  // A stop may reset the connection, and the client then has what it had read.
  while (link.next() catch _ { none }) is some(more) { received.extend(more) }
  unchunk(received.utf8_lossy())
}

fn unchunk(received: Str) -> Download {
  (head, body) = received.cut_text("\r\n\r\n")
  expect head.starts_with("HTTP/1.1 200") and head.contains("transfer-encoding: chunked")

  var rest = body else "", sheet = ""
  while rest.cut_text("\r\n") is (size_line, some(after)) {
    size = Size(size_line.parse_digits(16) else panic("a chunk begins with its size"))
    if size == 0 { return Download { sheet, is_whole: true } }
    sheet.add(after.first_bytes(size))
    rest = after[min(size + 2, after.size)..]
  }

  Download { sheet, is_whole: false }
}

test "uploads during a download are acknowledged, and the sheet misses no earlier reading" {
  with_server(() => {
    admin = signed_in("admin")
    north = fit_logger(admin, "pier-1", "north")
    south = fit_logger(admin, "pier-10", "south")
    earlier = store_long_series(north)

    // These fall in every page, on both sides of each page's end, and after the last.
    late = [0, 1, 2, 3].flat_map(page => {
      [-3, -1, 1].map(offset => 2 * rows_per_page * page + offset).filter(seq => seq >= 0)
    })

    batch = late.map(seq => (seq, "0.5")) + earlier.last_items(1).map(row => (row.0, "9"))
    downloaded = download_around(admin, () => {
      expect send_batch(north, "pier-1", batch).int_at("stored.size") == late.size
      expect send_batch(south, "pier-10", [(3, "7")]).status() == 200
    })

    expect downloaded.is_whole
    rows = rows_of(downloaded.sheet)
    expect rows.filter(((seq, width)) => not (late.has(seq) and width == "0.5")) == earlier
    for i in 1..rows.size { expect rows[i - 1].0 < rows[i].0 }
  })
}

test "a sheet that's cut off by a stop doesn't pass for a whole one" {
  with_server(() => {
    admin = signed_in("admin")
    stored = store_long_series(fit_logger(admin, "pier-1", "north"))
    stop = each(Stop.all)
    downloaded = download_around(admin, () => stop.run())
    expect not downloaded.is_whole

    start([])
    whole = admin.get("/gauges/pier-1/readings.csv").body
    expect rows_of(whole) == stored
    expect whole.starts_with(downloaded.sheet) and downloaded.sheet.size < whole.size
  })
}

test "a shutdown lets a download finish, if its client reads on" {
  with_server(() => {
    admin = signed_in("admin")
    stored = store_long_series(fit_logger(admin, "pier-1", "north"))
    (downloaded, _) = tasks.all(
      () => download_around(admin, () => wait(3s)),
      () => {
        wait(1s)
        Stop.sigterm.run()
      },
    )

    expect downloaded.is_whole and rows_of(downloaded.sheet) == stored
  })
}

type LossOfAccess = removal | logout | new_password

test "a session that ends in mid-download gets no reading that's stored afterward" {
  with_server(() => {
    admin = signed_in("admin")
    north = fit_logger(admin, "pier-1", "north")
    stored = store_long_series(north)
    id = enroll(admin, "eve").text_at("id")
    eve = signed_in("eve")
    loss = each(LossOfAccess.all)
    downloaded = download_around(eve, () => {
      change = `{"password":"eve password","new_password":"only I know it"}`
      match loss {
        :removal => { expect admin.delete("/engineers/{id}").status() == 204 }
        :logout => { expect eve.post("/logout", "").status() == 204 }
        :new_password => {
          expect signed_in("eve").put("/password", change).status() == 200
        }
      }

      expect send_batch(north, "pier-1", [(2 * stored.size, "7.77")]).status() == 200
    })

    has_later_reading = downloaded.sheet.contains("7.77")
    expect not has_later_reading
    expect not downloaded.is_whole
  })
}

test "an admin who's removed in mid-download gets no reading that's stored afterward" {
  with_server(() => {
    north = fit_logger(signed_in("admin"), "pier-1", "north")
    stored = store_long_series(north)
    id = id_of("admin")
    start_with_admin("second")
    downloaded = download_around(signed_in("admin"), () => {
      expect signed_in("second").delete("/admins/{id}").status() == 204
      expect send_batch(north, "pier-1", [(2 * stored.size, "7.77")]).status() == 200
    })

    has_later_reading = downloaded.sheet.contains("7.77")
    expect not has_later_reading
    expect not downloaded.is_whole
  })
}

test "a download goes on when other sessions end, even the same engineer's" {
  with_server(() => {
    admin = signed_in("admin")
    stored = store_long_series(fit_logger(admin, "pier-1", "north"))
    _ = enroll(admin, "eve")
    other_id = enroll(admin, "fay").text_at("id")
    downloaded = download_around(signed_in("eve"), () => {
      expect signed_in("eve").post("/logout", "").status() == 204
      expect admin.delete("/engineers/{other_id}").status() == 204
    })

    expect downloaded.is_whole and rows_of(downloaded.sheet) == stored
  })
}
