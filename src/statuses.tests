import server/scenarios { TestClient, power_loss, start, wait }
import ./scenes {
  fit_logger, names_in, new_key, register_gauge, send_batch, send_sign_off, set_watch, signed_in,
  status_seen_by, with_key, with_quota, with_server,
}

with scenarios

test "a status counts only its own gauge's readings, and the gaps between them" {
  with_server(() => {
    admin = signed_in("admin")
    north = fit_logger(admin, "pier-1", "north")
    for gauge in ["pier-", "pier-10"] {
      _ = send_batch(fit_logger(admin, gauge, gauge), gauge, [(5, "9")])
    }

    empty = status_seen_by(admin, "pier-1")
    expect empty.int_at("readings") == 0 and empty.int_at("missing") == 0
    expect empty.json_at("latest") == "null" and empty.json_at("last_stored_at") == "null"

    _ = send_batch(north, "pier-1", [(series.last_seq, "-100.000")])
    expect status_seen_by(admin, "pier-1").int_at("missing") == 0
    _ = send_batch(north, "pier-1", [(0, "0.41")])
    status = status_seen_by(admin, "pier-1")
    expect status.int_at("readings") == 2 and status.int_at("missing") == series.last_seq - 1
    expect status.json_at("latest")
      == `{"seq":9007199254740991,"taken_at":"2027-01-07T08:00:00Z","width_mm":-100}`
    expect admin.get("/gauges/pier-2/status").status() == 404
  })
}

test "the latest reading is written as its sheet has it" {
  with_server(() => {
    admin = signed_in("admin")
    (taken_at, width) = each(
      ("0000-01-01T00:00:00Z", "-9223372036854.775808"),
      ("9999-12-31T23:59:59.999999999Z", "9223372036854.775807"),
      ("2027-03-01T08:00:00Z", "0"),
    )

    north = fit_logger(admin, "pier-1", "north")
    expect send_batch(north, "pier-1", [(1, width)], taken_at).int_at("stored.size") == 1
    sheet = admin.get("/gauges/pier-1/readings.csv").body
    expect sheet.contains(taken_at) and scenes.rows_of(sheet) == [(1, width)]
    expect status_seen_by(admin, "pier-1").body
      .contains("\"taken_at\":\"{taken_at}\",\"width_mm\":{width}}")
  })
}

test "only an upload that stores a reading moves last_stored_at, which outlasts a power cut" {
  with_quota(2, () => {
    admin = signed_in("admin")
    north = fit_logger(admin, "pier-1", "north")
    _ = send_batch(north, "pier-1", [(2, "0.41")])
    first = status_seen_by(admin, "pier-1")
    expect first.text_at("last_stored_at").starts_with("2027-03-01T09:00:")

    wait(1h)
    expect send_batch(north, "pier-1", [(2, "0.41"), (2, "9"), (3, "null")]).status() == 200
    expect send_batch(north, "pier-1", [(3, "9"), (4, "9")]).status() == 409
    power_loss()
    start([])
    expect status_seen_by(admin, "pier-1").body == first.body

    _ = send_batch(north, "pier-1", [(1, "0.4")])
    expect status_seen_by(admin, "pier-1").text_at("last_stored_at").starts_with("2027-03-01T10:0")
  })
}

test "a bridge has to match exactly, and a filter that's off keeps every gauge" {
  with_server(() => {
    admin = signed_in("admin")
    _ = register_gauge(admin, "pier-1", "north")
    for query in ["", "bridge=Mill%20Lane", "bridge=Mill+Lane", "bridge=", "attention=false"] {
      expect admin.get("/statuses?{query}").body
        == "\{\"statuses\":[{status_seen_by(admin, "pier-1").body}],\"next\":null}"
    }

    for query in ["bridge=Mill", "bridge=mill%20lane", "bridge=Mill%20Lane%20", "attention=true"] {
      expect admin.get("/statuses?{query}").body == `{"statuses":[],"next":null}`
    }

    expect admin.get("/statuses?attention=soon").status() == 400
  })
}

test "filters apply before paging, and a page has 200 statuses even if their notes are long" {
  set_time_limit(120s)
  with_server(() => {
    admin = signed_in("admin")
    north = with_key("north", new_key(admin, "north"))
    names = List.filled_by(204, i => "g{i.zero_pad(3)}".pad_end(64, 'x'))
    for name in names { _ = register_gauge(admin, name, "north") }

    // All but the first and the last are in alarm, and one of those is on another bridge.
    for name in names[1..203] {
      _ = send_batch(north, name, [(1, "0"), (2, "1"), (3, "1")])
      _ = set_watch(admin, name, 1, "1")
      _ = send_sign_off(admin, name, 1, 1, "x".repeat(500))
    }

    _ = admin.put("/gauges/{names[1]}", `{"bridge":"Old Ford","logger":"north"}`)
    for (query, wanted) in [
      ("", names[..]),
      ("attention=true", names[1..203]),
      ("attention=true&bridge=Mill+Lane", names[2..203]),
    ] {
      first = admin.get("/statuses?{query}")
      second = admin.get("/statuses?{query}&from={first.text_at("next")}")
      expect names_in(first) == wanted[..200] and names_in(second) == wanted[200..]
      expect second.json_at("next") == "null"
    }

    // A page that takes the last match is the last, though other gauges follow.
    _ = send_sign_off(admin, names[2], 1, 2)
    only = admin.get("/statuses?attention=true&bridge=Mill+Lane")
    expect names_in(only) == names[3..203] and only.json_at("next") == "null"
  })
}
