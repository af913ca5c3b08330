import json
import tasks
import server/scenarios { TestClient, power_loss, start, wait }
import ./scenes {
  fit_logger, is_conflict, send_batch, send_mark, send_sign_off, send_unmark, series_seen_by,
  set_watch, signed_in, status_seen_by, with_gauge, with_server,
}

with scenarios

test "marked readings are neither ends nor gaps" {
  with_gauge((eve, north) => {
    _ = send_batch(north, "pier-1", [
      (0, "9"),
      (4, "0.5"),
      (6, "9"),
      (9, "0.6"),
      (series.last_seq, "9"),
    ])
    before = status_seen_by(eve, "pier-1")
    wait(1s)
    for seq in [6, series.last_seq, 0, 1] { expect send_mark(eve, "pier-1", seq).status() == 200 }

    status = status_seen_by(eve, "pier-1")
    expect status.json_at("spurious") == "[0,1,6,9007199254740991]"
    expect status.int_at("readings") == 6 and status.int_at("missing") == 3
    expect status.int_at("latest.seq") == 9

    for seq in [0, 1, 6, series.last_seq] { expect send_unmark(eve, "pier-1", seq).status() == 200 }
    expect status_seen_by(eve, "pier-1").body == before.body
  })
}

test "anything but a stored reading's number is 404" {
  with_gauge((eve, _) => {
    for seq in ["0", "2", "-1", "x", "1.5", "1e0", "1%20", "9007199254740992", "9".repeat(30)] {
      expect eve.put("/gauges/pier-1/spurious/{seq}", "").status() == 404
      expect eve.delete("/gauges/pier-1/spurious/{seq}").status() == 404
    }

    expect send_mark(eve, "pier-2", 1).status() == 404
    expect send_unmark(eve, "pier-2", 1).status() == 404
    expect status_seen_by(eve, "pier-1").json_at("spurious") == "[]"
  })
}

test "a baseline can't be marked while its watch lasts, and a marked reading can't be one" {
  with_gauge((eve, _) => {
    _ = set_watch(eve, "pier-1", 1, "0.2")
    expect is_conflict(send_mark(eve, "pier-1", 1), "is_baseline")
    expect send_unmark(eve, "pier-1", 1).status() == 200
    _ = eve.delete("/gauges/pier-1/watch")
    expect send_mark(eve, "pier-1", 1).json_at("latest") == "null"
    expect is_conflict(set_watch(eve, "pier-1", 1, "0.2"), "no_baseline")
    _ = send_unmark(eve, "pier-1", 1)
    expect set_watch(eve, "pier-1", 1, "0.2").status() == 200
  })
}

test "a mark is its own gauge's, and outlasts a power cut and a new logger and bridge" {
  with_gauge((eve, _) => {
    admin = signed_in("admin")
    _ = send_batch(fit_logger(admin, "pier-10", "south"), "pier-10", [(1, "0.4")])
    other = status_seen_by(eve, "pier-10")
    marked = send_mark(admin, "pier-1", 1)
    expect admin.put("/gauges/pier-1", `{"bridge":"Old Ford","logger":"south"}`).status() == 204
    power_loss()
    start([])
    expect status_seen_by(eve, "pier-1").body == marked.body.replace("Mill Lane", "Old Ford")
    expect status_seen_by(eve, "pier-10").body == other.body
  })
}

test "a new watch leaves marked readings out of its peak, breaches and growth" {
  with_gauge((eve, north) => {
    _ = send_batch(north, "pier-1", [(2, "7.5"), (3, "0.5"), (4, "0.45"), (5, "9")])
    for seq in [2, 5] { _ = send_mark(eve, "pier-1", seq) }
    status = set_watch(eve, "pier-1", 1, "0.2")
    expect status.int_at("watch.peak.seq") == 3 and status.json_at("watch.growth_mm") == "0.05"
    expect status.int_at("watch.breaches") == 0 and status.json_at("alarm") == "false"
  })
}

test "marking the peak finds the next widest, down to none, and unmarking brings each back" {
  with_gauge((eve, north) => {
    _ = send_batch(north, "pier-1", [(0, "9"), (2, "0.5"), (3, "0.3"), (4, "0.55"), (5, "0.5")])
    before = set_watch(eve, "pier-1", 1, "0.2")
    for (seq, peak) in [(0, 4), (4, 2), (2, 5), (5, 3)] {
      expect send_mark(eve, "pier-1", seq).int_at("watch.peak.seq") == peak
    }

    bare = send_mark(eve, "pier-1", 3)
    expect bare.json_at("watch.peak") == "null" and bare.int_at("watch.growth_mm") == 0
    for (seq, peak) in [(5, 5), (0, 5), (3, 5), (2, 2), (4, 4)] {
      expect send_unmark(eve, "pier-1", seq).int_at("watch.peak.seq") == peak
    }

    expect status_seen_by(eve, "pier-1").body == before.body
  })
}

test "during an alarm, any reading but a breach can be marked" {
  with_gauge((eve, north) => {
    _ = send_batch(north, "pier-1", [(0, "9"), (2, "0.6"), (3, "7.5"), (4, "0.599999")])
    _ = set_watch(eve, "pier-1", 1, "0.2")
    in_alarm = send_sign_off(eve, "pier-1", 1, each(0, 1))
    for seq in [2, 3] {
      expect is_conflict(send_mark(eve, "pier-1", seq), "in_alarm")
    }

    expect status_seen_by(eve, "pier-1").body == in_alarm.body

    for seq in [0, 4] {
      expect send_mark(eve, "pier-1", seq).json_at("alarm") == "true"
    }

    expect send_sign_off(eve, "pier-1", 1, 2).json_at("alarm") == "false"
  })
}

test "a marked breach's sign-off doesn't cover the next breach, even if it's sent again" {
  with_gauge((eve, north) => {
    _ = send_batch(north, "pier-1", [(2, "0.6"), (3, "7.5")])
    _ = set_watch(eve, "pier-1", 1, "0.2")
    signed = send_sign_off(eve, "pier-1", 1, 2)
    marked = send_mark(eve, "pier-1", 3)
    expect marked.int_at("watch.breaches") == 1 and marked.int_at("watch.signed_off") == 1
    expect marked.int_at("watch.peak.seq") == 2 and marked.json_at("alarm") == "false"
    expect marked.json_at("last_sign_off") == signed.json_at("last_sign_off")

    _ = send_batch(north, "pier-1", [(4, "0.6")])
    expect is_conflict(send_sign_off(eve, "pier-1", 1, 2), "stale")
    expect send_mark(eve, "pier-1", 3).json_at("alarm") == "true"
    expect send_sign_off(eve, "pier-1", 2, 2).json_at("alarm") == "false"

    unmarked = send_unmark(eve, "pier-1", 3)
    expect unmarked.int_at("watch.breaches") == 3 and unmarked.json_at("alarm") == "true"
    _ = send_sign_off(eve, "pier-1", 2, 3)
    expect set_watch(eve, "pier-1", 1, "9").int_at("watch.number") == 3
  })
}

test "an unmarked breach has to be signed off before the watch can be set again" {
  with_gauge((eve, north) => {
    _ = send_batch(north, "pier-1", [(4, "0.7")])
    _ = set_watch(eve, "pier-1", 1, "0.2")
    _ = send_sign_off(eve, "pier-1", 1, 1)

    // A number in the path may have leading zeros or a sign.
    marked = eve.put("/gauges/pier-1/spurious/04", "")
    expect marked.json_at("spurious") == "[4]" and marked.int_at("watch.number") == 2
    expect marked.int_at("watch.breaches") == 0 and marked.json_at("alarm") == "false"
    unmarked = eve.delete("/gauges/pier-1/spurious/+4")
    expect unmarked.json_at("spurious") == "[]" and unmarked.int_at("watch.breaches") == 1
    expect unmarked.int_at("watch.signed_off") == 0 and unmarked.json_at("alarm") == "true"

    expect is_conflict(set_watch(eve, "pier-1", 1, "0.2"), "in_alarm")
    expect send_sign_off(eve, "pier-1", 2, 1).status() == 200
    again = set_watch(eve, "pier-1", 1, "0.2")
    expect again.int_at("watch.number") == 3 and again.int_at("watch.breaches") == 1
    expect again.int_at("watch.signed_off") == 0 and again.json_at("alarm") == "true"
  })
}

test "a mark is refused for the first of 404, is_baseline, too_many_marks and in_alarm" {
  with_server(() => {
    admin = signed_in("admin")
    east = fit_logger(admin, "deck-2", "east")
    _ = send_batch(east, "deck-2", List.filled_by(101, i => (i + 1, "0.4")) + [(102, "0.9")])
    expect set_watch(admin, "deck-2", 1, "0.2").json_at("alarm") == "true"
    for seq in 2..=101 { expect send_mark(admin, "deck-2", seq).status() == 200 }

    expect send_mark(admin, "deck-2", 103).status() == 404
    expect is_conflict(send_mark(admin, "deck-2", 1), "is_baseline")
    expect is_conflict(send_mark(admin, "deck-2", 102), "too_many_marks")
    expect send_unmark(admin, "deck-2", 2).status() == 200
    expect is_conflict(send_mark(admin, "deck-2", 102), "in_alarm")
  })
}

test "marking and unmarking a breach leave the watch's silence as it was" {
  with_server(() => {
    admin = signed_in("admin")
    east = fit_logger(admin, "deck-3", "east")
    _ = send_batch(east, "deck-3", [(10, "0.4"), (11, "0.7")])
    _ = set_watch(admin, "deck-3", 10, "0.2", silent_after_s: 4)
    _ = send_sign_off(admin, "deck-3", 1, 1)

    wait(3s)
    expect send_batch(east, "deck-3", [(1, "0.4")]).json_at("stored") == "[1]"
    marked = send_mark(admin, "deck-3", 11)
    expect marked.int_at("watch.number") == 2 and marked.json_at("silent") == "false"
    wait(2s)
    expect status_seen_by(admin, "deck-3").json_at("silent") == "true"
    unmarked = send_unmark(admin, "deck-3", 11)
    expect unmarked.json_at("silent") == "true" and unmarked.json_at("alarm") == "true"
  })
}

test "a mark that's repeated under its idempotency key gets its first reply, and changes nothing" {
  with_gauge((eve, north) => {
    _ = send_batch(north, "pier-1", [(2, "0.5"), (3, "0.45")])
    _ = set_watch(eve, "pier-1", 1, "0.2")
    keyed = eve.with_header("idempotency-key", "k")
    first = send_mark(keyed, "pier-1", 2)
    unmarked = send_unmark(eve, "pier-1", 2)
    expect send_mark(keyed, "pier-1", 2).body == first.body
    expect status_seen_by(eve, "pier-1").body == unmarked.body

    // The repeat left a draft without reading 2, which this mustn't take up.
    expect set_watch(eve, "pier-1", 1, "0.2").int_at("watch.peak.seq") == 2
  })
}

// Pier-1 gets a series that takes several steps to read, and a watch whose peak is reading 60.
fn watch_long_series(eve: TestClient, north: TestClient) {
  _ = send_batch(north, "pier-1", [(60, "0.59"), (90, "0.55")])
  _ = send_batch(north, "pier-1", List.filled_by(10, i => (10 * i + 10, "0.45")))
  expect set_watch(eve, "pier-1", 1, "0.2").int_at("watch.peak.seq") == 60
}

test "marks, a watch and uploads that come at the same time all count" {
  with_gauge((eve, north) => {
    watch_long_series(eve, north)
    _ = send_mark(eve, "pier-1", 100)
    late = each(5, 95)
    statuses = simulate(only: [], () => {
      tasks.map_index(5, i => {
        reply = match i {
          0 => send_mark(eve, "pier-1", 60)
          1 => send_mark(eve, "pier-1", 90)
          2 => send_unmark(eve, "pier-1", 100)
          3 => set_watch(eve, "pier-1", 1, "0.3")
          else => send_batch(north, "pier-1", [(late, "0.5")])
        }

        reply.status()
      })
    })

    expect statuses.all(status => status == 200)
    status = status_seen_by(eve, "pier-1")
    expect status.json_at("spurious") == "[60,90]" and status.int_at("watch.peak.seq") == late
  })
}

test "of a mark and a watch on the same reading at the same time, just one succeeds" {
  with_gauge((eve, north) => {
    watch_long_series(eve, north)
    (marked, set) = simulate(only: [], () => {
      tasks.all(() => send_mark(eve, "pier-1", 60), () => set_watch(eve, "pier-1", 60, "0.2"))
    })

    expect (marked.status() == 200 and is_conflict(set, "no_baseline"))
      or (set.status() == 200 and is_conflict(marked, "is_baseline"))
  })
}

test "a breach that races with a mark and an old sign-off is never hidden by them" {
  with_gauge((eve, north) => {
    watch_long_series(eve, north)
    _ = send_batch(north, "pier-1", [(55, "7.5")])
    _ = send_sign_off(eve, "pier-1", 1, 1)
    (marked, _) = simulate(only: [], () => {
      tasks.all(
        () => send_mark(eve, "pier-1", 55),
        () => {
          expect send_batch(north, "pier-1", [(5, "0.6")]).status() == 200
          send_sign_off(eve, "pier-1", 1, 1)
        },
      )
    })

    expect marked.status() == 200 or is_conflict(marked, "in_alarm")
    status = status_seen_by(eve, "pier-1")
    expect status.json_at("alarm") == "true"
    expect status.int_at("watch.peak.seq") == if marked.status() == 200 { 5 } else { 55 }
  })
}

// This runs many times, with a crash, a power cut, a full disk or a failed sync at each write.
test "whatever fails, an acknowledged mark or unmark is kept, and the peak follows the marks" {
  set_time_limit(120s)
  with_gauge((eve, north) => {
    watch_long_series(eve, north)
    _ = send_mark(eve, "pier-1", 90)
    sheet = series_seen_by(eve, "pier-1")
    (marked, unmarked) = simulate(() => {
      tasks.all(() => send_mark(eve, "pier-1", 60), () => send_unmark(eve, "pier-1", 90))
    })

    power_loss()
    start([])
    status = status_seen_by(eve, "pier-1")
    marks = json.decode<List<Int>>(status.json_at("spurious"))
    if marked.end is :status(200) { expect marks.has(60) }
    if unmarked.end is :status(200) { expect not marks.has(90) }
    expect status.int_at("watch.peak.seq") == [60, 90, 10].first_where(seq => not marks.has(seq))
    expect series_seen_by(eve, "pier-1") == sheet
  })
}
