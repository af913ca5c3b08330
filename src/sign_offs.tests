import tasks
import server/scenarios { power_loss, start, wait }
import ./scenes {
  id_of, is_conflict, send_batch, send_sign_off, series_seen_by, set_watch, signed_in,
  status_seen_by, with_gauge,
}

with scenarios

test "a malformed or stale sign-off, or one of no breaches, changes nothing" {
  with_gauge((eve, north) => {
    expect is_conflict(send_sign_off(eve, "pier-1", 1, 0), "stale")
    expect send_sign_off(eve, "pier-2", 1, 0).status() == 404
    _ = send_batch(north, "pier-1", [(2, "0.6")])
    in_alarm = set_watch(eve, "pier-1", 1, "0.2").body

    for note in ["", " \t\n", "\u{3000}", "x".repeat(501), "é".repeat(251)] {
      expect send_sign_off(eve, "pier-1", 1, 1, note).text_at("field") == "note"
    }

    expect send_sign_off(eve, "pier-1", 1, -1).status() == 400
    expect eve.post("/gauges/pier-1/sign-off", `{"watch":1,"breaches":1}`).status() == 400
    for (watch, breaches) in [(0, 1), (2, 1), (2, 0), (1, 2), (1, Int.max_value())] {
      expect is_conflict(send_sign_off(eve, "pier-1", watch, breaches), "stale")
    }

    expect send_sign_off(eve, "pier-1", 1, 0).body == in_alarm
    expect send_sign_off(eve, "pier-1", 1, 1, "é".repeat(250)).json_at("alarm") == "false"
  })
}

test "a sign-off keeps its author's name after they and its watch are gone" {
  with_gauge((eve, north) => {
    _ = send_batch(north, "pier-1", [(2, "0.6")])
    _ = set_watch(eve, "pier-1", 1, "0.2")
    wait(1h)
    signed = send_sign_off(eve, "pier-1", 1, 1, " Checked ")
    expect signed.text_at("last_sign_off.by") == "eve"
    expect signed.text_at("last_sign_off.note") == " Checked "
    expect signed.text_at("last_sign_off.at").starts_with("2027-03-01T10:00:")

    admin = signed_in("admin")
    expect admin.delete("/engineers/{id_of("eve")}").status() == 204
    expect send_sign_off(admin, "pier-1", 1, 1, "Again").body == signed.body
    expect admin.delete("/gauges/pier-1/watch").status() == 204
    expect status_seen_by(admin, "pier-1").json_at("last_sign_off")
      == signed.json_at("last_sign_off")
  })
}

test "a breach that races with a sign-off or a removal is never hidden by it" {
  with_gauge((eve, north) => {
    _ = send_batch(north, "pier-1", [(3, "0.6")])
    _ = set_watch(eve, "pier-1", 1, "0.2")
    (removal, after_upload) = simulate(only: [], () => {
      tasks.all(
        () => {
          expect send_sign_off(eve, "pier-1", 1, 1).int_at("watch.signed_off") == 1
          eve.delete("/gauges/pier-1/watch").status()
        },
        () => {
          expect send_batch(north, "pier-1", [(2, "0.6")]).status() == 200
          status_seen_by(eve, "pier-1")
        },
      )
    })

    // Either the watch went before the breach came, or the breach kept it there.
    expect removal == if after_upload.json_at("watch") == "null" { 204 } else { 409 }
    expect status_seen_by(eve, "pier-1").json_at("alarm") == "{removal == 409}"
  })
}

// This runs many times, with a crash, a power cut, a full disk or a failed sync at each write.
test "whatever fails, an acknowledged breach is in alarm, and an acknowledged sign-off is kept" {
  set_time_limit(120s)
  with_gauge((eve, north) => {
    _ = send_batch(north, "pier-1", [(3, "0.6")])
    _ = set_watch(eve, "pier-1", 1, "0.2")
    (upload, signed) = simulate(() => {
      tasks.all(
        () => send_batch(north, "pier-1", [(2, "0.6")]),
        () => send_sign_off(eve, "pier-1", 1, 1),
      )
    })

    power_loss()
    start([])
    status = status_seen_by(eve, "pier-1")
    expect status.int_at("watch.breaches") == series_seen_by(eve, "pier-1").size - 1
    expect (status.int_at("watch.signed_off") == 1) == (status.json_at("last_sign_off") != "null")
    if upload.end is :status(200) { expect status.json_at("alarm") == "true" }
    if signed.end is :status(200) { expect status.int_at("watch.signed_off") == 1 }
  })
}
