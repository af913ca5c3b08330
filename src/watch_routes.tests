import settings
import tasks
import time
import server/scenarios { TestClient, kill, power_loss, start, wait }
import ./scenes {
  is_conflict, last_stored_at, names_in, register_gauge, send_batch, send_sign_off, series_seen_by,
  set_watch, signed_in, status_seen_by, with_gauge,
}

with scenarios

test "a limit is read like a width" {
  with_gauge((eve, _) => {
    for (sent, kept) in [
      ("0.0000005", "0.000001"),
      ("0.1999995", "0.2"),
      (`"0.25"`, "0.25"),
      (" 2e1 ", "20"),
      ("9223372036854.775807", "9223372036854.775807"),
    ] {
      expect set_watch(eve, "pier-1", 1, sent).body.contains("\"limit_mm\":{kept},")
    }
  })
}

test "a malformed watch is refused, and uses no number" {
  with_gauge((eve, _) => {
    nested = "[".repeat(2000) + "]".repeat(2000)
    for limit in ["0", "-1", "0.00000049", "1e13", `"2e1"`, `"wide"`, "null", "true", nested] {
      refused = set_watch(eve, "pier-1", 1, limit)
      expect refused.status() == 400 and refused.text_at("field") == "limit_mm"
    }

    for body in [
      `{"baseline_seq":-1,"limit_mm":1,"silent_after_s":1}`,
      `{"baseline_seq":9007199254740992,"limit_mm":1,"silent_after_s":1}`,
      `{"baseline_seq":"1","limit_mm":1,"silent_after_s":1}`,
      `{"baseline_seq":1,"limit_mm":1,"silent_after_s":0}`,
      `{"baseline_seq":1,"limit_mm":1,"silent_after_s":1.5}`,
      `{"baseline_seq":1,"limit_mm":1,"silent_after_s":31536001}`,
      `{"baseline_seq":1,"limit_mm":1,"silent_after_s":1,"breaches":0}`,
      `{"baseline_seq":1,"limit_mm":1,"limit_mm":1,"silent_after_s":1}`,
      `{"baseline_seq":1,"limit_mm":1}`,
      `{"baseline_seq":1,"silent_after_s":1}`,
      `{"limit_mm":1,"silent_after_s":1}`,
      "",
    ] {
      expect eve.put("/gauges/pier-1/watch", body).status() == 400
    }

    expect is_conflict(set_watch(eve, "pier-1", 0, "1"), "no_baseline")
    expect set_watch(eve, "pier-2", 1, "1").status() == 404
    expect eve.delete("/gauges/pier-2/watch").status() == 404
    expect set_watch(eve, "pier-1", 1, "1", 31_536_000).int_at("watch.number") == 1
  })
}

test "a malformed watch or sign-off is 400, even if its gauge isn't registered" {
  with_gauge((eve, _) => {
    expect set_watch(eve, "deck-9", 1, "0").status() == 400
    expect set_watch(eve, "deck-9", 1, "0.2").status() == 404
    expect send_sign_off(eve, "deck-9", 1, -1).status() == 400
    expect send_sign_off(eve, "deck-9", 1, 0).status() == 404
  })
}

test "a breach counts once, whether it came before the watch or after" {
  with_gauge((eve, north) => {
    batches: [[(Int, Str)]] = [
      [(6, "0.7"), (7, "0.1")],
      [(0, "9"), (4, "0.7"), (4, "0.7"), (2, "0.599999"), (2, "9")],
      [(3, "0.6"), (6, "0.7")],
    ]

    sent_first = each(0..=3)
    for batch in batches[..sent_first] { _ = send_batch(north, "pier-1", batch) }
    _ = set_watch(eve, "pier-1", 1, "0.2")
    for batch in batches[sent_first..] { _ = send_batch(north, "pier-1", batch) }

    status = status_seen_by(eve, "pier-1")
    expect status.int_at("watch.breaches") == 3 and status.int_at("watch.peak.seq") == 4
    expect status.json_at("watch.growth_mm") == "-0.3" and status.json_at("alarm") == "true"
    expect is_conflict(set_watch(eve, "pier-1", 99, "5"), "in_alarm")
    expect is_conflict(eve.delete("/gauges/pier-1/watch"), "in_alarm")
  })
}

test "a new watch's silence is timed from the last stored reading, even one from before the watch" {
  with_gauge((eve, north) => {
    wait(50s)
    expect status_seen_by(eve, "pier-1").json_at("silent") == "false"
    expect set_watch(eve, "pier-1", 1, "1", silent_after_s: 49).json_at("silent") == "true"
    expect set_watch(eve, "pier-1", 1, "1", silent_after_s: 60).json_at("silent") == "false"
    wait(10s)
    expect status_seen_by(eve, "pier-1").json_at("silent") == "true"
    _ = send_batch(north, "pier-1", [(0, "0.4")])
    expect status_seen_by(eve, "pier-1").json_at("silent") == "true"
    _ = send_batch(north, "pier-1", [(2, "0.4")])
    expect status_seen_by(eve, "pier-1").json_at("silent") == "false"
  })
}

fn expect_stored(logger: TestClient, gauge: Str, readings: [(Int, Str)], stored: Str) {
  expect send_batch(logger, gauge, readings).json_at("stored") == stored
}

fn is_silent(person: TestClient, gauge: Str) -> Bool {
  status_seen_by(person, gauge).json_at("silent") == "true"
}

test "a gauge turns silent while a replacement logger counts up from below its baseline" {
  with_gauge((eve, north) => {
    _ = register_gauge(signed_in("admin"), "pier-6", "north")
    _ = send_batch(north, "pier-6", List.filled_by(10, i => (1000 + i, "0.4")))
    expect set_watch(eve, "pier-6", 1000, "0.2", silent_after_s: 4).json_at("silent") == "false"
    for seq in 0..=5 {
      wait(1s)
      expect_stored(north, "pier-6", [(seq, "{seq + 1}")], "[{seq}]")
    }

    status = status_seen_by(eve, "pier-6")
    expect status.json_at("silent") == "true" and status.json_at("alarm") == "false"
    expect status.int_at("readings") == 16 and status.int_at("watch.breaches") == 0
    expect status.int_at("latest.seq") == 1009
    expect Clock.now() - last_stored_at(eve, "pier-6") < 1s
    expect names_in(eve.get("/statuses?attention=true")) == ["pier-6"]
    kill()
    start([])
    expect status_seen_by(eve, "pier-6").body == status.body

    // Any new number above the baseline ends the silence, even a late one, but a resent one
    // doesn't.
    expect_stored(north, "pier-6", [(6, "7"), (1020, "0.41")], "[6,1020]")
    expect not is_silent(eve, "pier-6")
    wait(5s)
    expect_stored(north, "pier-6", [(1020, "0.41"), (7, "8")], "[7]")
    expect is_silent(eve, "pier-6")
    expect_stored(north, "pier-6", [(1015, "0.41")], "[1015]")
    expect not is_silent(eve, "pier-6")
    wait(5s)
    expect_stored(north, "pier-6", [(8, "9")], "[8]")
    expect is_silent(eve, "pier-6")

    again = set_watch(eve, "pier-6", 1000, "0.2", silent_after_s: 4)
    expect again.int_at("watch.number") == 2 and again.json_at("silent") == "false"
  })
}

test "watches that are set at the same time each get their own number and count" {
  with_gauge((eve, north) => {
    _ = send_batch(north, "pier-1", [(2, "0.5"), (3, "0.45")])
    replies =
      simulate(only: [], () => tasks.map_index(3, i => set_watch(eve, "pier-1", i + 1, "1")))
    expect replies.map(reply => reply.int_at("watch.number")).sorted() == [1, 2, 3]
    expect replies[0].int_at("watch.peak.seq") == 2 and replies[1].int_at("watch.peak.seq") == 3
    expect replies[2].json_at("watch.peak") == "null"
  })
}

test "a watch that's repeated under its idempotency key gets its first reply, even in alarm" {
  with_gauge((eve, north) => {
    _ = send_batch(north, "pier-1", [(2, "0.6")])
    keyed = eve.with_header("idempotency-key", "k")
    first = set_watch(keyed, "pier-1", 1, "0.2")
    expect first.json_at("alarm") == "true"
      and set_watch(keyed, "pier-1", 1, "0.2").body == first.body
  })
}

test "readings that arrive while a watch is being set count once, ahead of its steps or behind" {
  with_gauge((eve, north) => {
    _ = send_batch(north, "pier-1", List.filled_by(12, i => (10 * i + 10, "0.6")))
    late = [(5, "0.7"), (55, "0.7"), (115, "0.7"), (125, "0.7")]
    (set, statuses) = simulate(only: [], () => {
      tasks.all(
        () => set_watch(eve, "pier-1", 1, "0.2"),
        () => tasks.map_index(late.size, i => send_batch(north, "pier-1", [late[i]]).status()),
      )
    })

    expect statuses.all(status => status == 200)
    expect set.int_at("watch.breaches") == set.int_at("readings") - 1
    status = status_seen_by(eve, "pier-1")
    expect status.int_at("watch.breaches") == 16 and status.int_at("watch.peak.seq") == 5
  })
}

// This runs many times, with a crash, a power cut, a full disk or a failed sync at each write.
test "whatever fails while a watch is being set, it counts just the breaches in the sheet" {
  set_time_limit(120s)
  with_gauge((eve, north) => {
    _ = send_batch(north, "pier-1", List.filled_by(12, i => (10 * i + 10, "0.6")))
    (first_try, _) = simulate(() => {
      tasks.all(
        () => set_watch(eve, "pier-1", 1, "0.2"),
        () => send_batch(north, "pier-1", [(5, "0.7")]),
      )
    })

    // A second try goes on from any draft that the first one left.
    if status_seen_by(eve, "pier-1").json_at("watch") == "null" {
      expect first_try.end is not :status(200)
        and set_watch(eve, "pier-1", 1, "0.2").status() == 200
    }

    status = status_seen_by(eve, "pier-1")
    expect status.int_at("watch.breaches") == series_seen_by(eve, "pier-1").size - 1
    power_loss()
    start([])
    expect status_seen_by(eve, "pier-1").body == status.body
  })
}

test "a series from an older release is counted, and its silence is timed from its watch" {
  var older = State {}
  older.gauges.put("pier-1", state.Gauge { bridge: "Mill Lane", logger: "north" })
  for seq in [1, 2, 4] {
    taken_at = time.Timestamp.of(Moment.epoch())
    older.readings.put(("pier-1", seq), series.Reading {
      taken_at,
      width_mm: series.Millimeters(seq),
    })
  }

  set_at = Moment.from_seconds(1_000_000)
  terms = Terms { baseline_seq: 1, limit_mm: 1, silent_after_s: 60 }
  with settings.Given = settings.give(drafts.Pace { readings_per_step: 1 }) {
    start_watch(edit older, "pier-1", terms, set_at)
  }

  status = status_of(older, "pier-1", set_at + 59s)
  expect status.readings == 3 and status.missing == 1 and status.last_stored_at is none
  expect status.watch?.breaches == 2 and not status.silent
  expect status_of(older, "pier-1", set_at + 60s).silent
}
