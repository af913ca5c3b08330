import server/scenarios { TestClient, power_loss, start, wait }
import ./scenes {
  batch_of, fit_gauge, send_batch, signed_in, status_seen_by, with_key, with_quota, with_server,
}

with scenarios

fn north_logger(admin: TestClient) -> TestClient {
  with_key("north", fit_gauge(admin, "pier-1", "north"))
}

test "a status counts only its own gauge's readings, and the gaps between them" {
  with_server(() => {
    admin = signed_in("admin")
    north = north_logger(admin)
    for gauge in ["pier-", "pier-10"] {
      _ = send_batch(with_key(gauge, fit_gauge(admin, gauge, gauge)), gauge, [(5, "9")])
    }

    empty = status_seen_by(admin, "pier-1")
    expect empty.int_at("readings") == 0 and empty.int_at("missing") == 0
    expect empty.json_at("latest") == "null" and empty.json_at("last_stored_at") == "null"

    _ = send_batch(north, "pier-1", [(series.last_seq, "-100.000")])
    expect status_seen_by(admin, "pier-1").int_at("missing") == 0
    _ = send_batch(north, "pier-1", [(0, "0.41")])
    status = status_seen_by(admin, "pier-1")
    expect status.int_at("readings") == 2 and status.int_at("missing") == series.last_seq - 1
    expect status.json_at("latest")
      == `{"seq":9007199254740991,"taken_at":"2027-03-01T08:00:00Z","width_mm":-100}`
    expect admin.get("/gauges/pier-2/status").status() == 404
  })
}

test "the latest reading is written as its sheet has it" {
  with_server(() => {
    admin = signed_in("admin")
    (taken_at, width) = each(
      ("0000-01-01T00:00:00Z", "-9223372036854.775808"),
      ("9999-12-31T23:59:59.999999999Z", "9223372036854.775807"),
      ("2027-03-01T08:00:00Z", "0"),
    )

    batch = batch_of([(1, width)]).replace("2027-03-01T08:00:00Z", taken_at)
    expect north_logger(admin).post("/gauges/pier-1/readings", batch).int_at("stored.size") == 1
    sheet = admin.get("/gauges/pier-1/readings.csv").body
    expect sheet.contains(taken_at) and scenes.rows_of(sheet) == [(1, width)]
    expect status_seen_by(admin, "pier-1").body
      .contains("\"taken_at\":\"{taken_at}\",\"width_mm\":{width}}")
  })
}

test "only an upload that stores a reading moves last_stored_at, which outlasts a power cut" {
  with_quota(2, () => {
    admin = signed_in("admin")
    north = north_logger(admin)
    _ = send_batch(north, "pier-1", [(2, "0.41")])
    first = status_seen_by(admin, "pier-1")
    expect first.text_at("last_stored_at").starts_with("2027-03-01T09:00:")

    wait(1h)
    expect send_batch(north, "pier-1", [(2, "0.41"), (2, "9"), (3, "null")]).status() == 200
    expect send_batch(north, "pier-1", [(3, "9"), (4, "9")]).status() == 409
    power_loss()
    start([])
    expect status_seen_by(admin, "pier-1").body == first.body

    _ = send_batch(north, "pier-1", [(1, "0.4")])
    expect status_seen_by(admin, "pier-1").text_at("last_stored_at").starts_with("2027-03-01T10:0")
  })
}
