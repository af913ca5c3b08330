import server/scenarios { power_loss, start, wait }
import ./scenes {
  fit_gauge, is_conflict, send_batch, send_mark, send_unmark, set_watch, signed_in, status_seen_by,
  with_gauge, with_key,
}

with scenarios

test "marked readings are neither ends nor gaps" {
  with_gauge((eve, north) => {
    _ = send_batch(north, "pier-1", [
      (0, "9"),
      (4, "0.5"),
      (6, "9"),
      (9, "0.6"),
      (series.last_seq, "9"),
    ])
    before = status_seen_by(eve, "pier-1")
    wait(1s)
    for seq in [6, series.last_seq, 0, 1] { expect send_mark(eve, "pier-1", seq).status() == 200 }

    status = status_seen_by(eve, "pier-1")
    expect status.json_at("spurious") == "[0,1,6,9007199254740991]"
    expect status.int_at("readings") == 6 and status.int_at("missing") == 3
    expect status.int_at("latest.seq") == 9

    for seq in [0, 1, 6, series.last_seq] { expect send_unmark(eve, "pier-1", seq).status() == 200 }
    expect status_seen_by(eve, "pier-1").body == before.body
  })
}

test "anything but a stored reading's number is 404" {
  with_gauge((eve, _) => {
    for seq in ["0", "2", "-1", "x", "1.5", "1e0", "1%20", "9007199254740992", "9".repeat(30)] {
      expect eve.put("/gauges/pier-1/spurious/{seq}", "").status() == 404
      expect eve.delete("/gauges/pier-1/spurious/{seq}").status() == 404
    }

    expect send_mark(eve, "pier-2", 1).status() == 404
    expect send_unmark(eve, "pier-2", 1).status() == 404
    expect status_seen_by(eve, "pier-1").json_at("spurious") == "[]"
  })
}

test "a baseline can't be marked while its watch lasts, and a marked reading can't be one" {
  with_gauge((eve, _) => {
    _ = set_watch(eve, "pier-1", 1, "0.2")
    expect is_conflict(send_mark(eve, "pier-1", 1), "is_baseline")
    expect send_unmark(eve, "pier-1", 1).status() == 200
    _ = eve.delete("/gauges/pier-1/watch")
    expect send_mark(eve, "pier-1", 1).json_at("latest") == "null"
    expect is_conflict(set_watch(eve, "pier-1", 1, "0.2"), "no_baseline")
    _ = send_unmark(eve, "pier-1", 1)
    expect set_watch(eve, "pier-1", 1, "0.2").status() == 200
  })
}

test "a mark is its own gauge's, and outlasts a power cut and a new logger and bridge" {
  with_gauge((eve, _) => {
    admin = signed_in("admin")
    _ = send_batch(with_key("south", fit_gauge(admin, "pier-10", "south")), "pier-10", [(1, "0.4")])
    other = status_seen_by(eve, "pier-10")
    marked = send_mark(admin, "pier-1", 1)
    expect admin.put("/gauges/pier-1", `{"bridge":"Old Ford","logger":"south"}`).status() == 204
    power_loss()
    start([])
    expect status_seen_by(eve, "pier-1").body == marked.body.replace("Mill Lane", "Old Ford")
    expect status_seen_by(eve, "pier-10").body == other.body
  })
}

test "a new watch leaves marked readings out of its peak, breaches and growth" {
  with_gauge((eve, north) => {
    _ = send_batch(north, "pier-1", [(2, "7.5"), (3, "0.5"), (4, "0.45"), (5, "9")])
    for seq in [2, 5] { _ = send_mark(eve, "pier-1", seq) }
    status = set_watch(eve, "pier-1", 1, "0.2")
    expect status.int_at("watch.peak.seq") == 3 and status.json_at("watch.growth_mm") == "0.05"
    expect status.int_at("watch.breaches") == 0 and status.json_at("alarm") == "false"
  })
}
