import tasks
import server/scenarios { TestClient, anonymous, count_writes_containing, power_loss, start }
import ./state
import ./scenes {
  batch_of, enroll, fit_logger, new_key, send_batch, series_seen_by, signed_in, with_key,
  with_quota, with_server,
}

with scenarios

const stored_one = `{"stored":[1],"duplicates":[],"conflicts":[],"rejected":[]}`

test "a batch that's resent after a newer one and a power cut is recognized" {
  with_server(() => {
    north = fit_logger(signed_in("admin"), "pier-1", "north")
    expect send_batch(north, "pier-1", [(1, "0.41"), (2, "0.42")]).body
      == `{"stored":[1,2],"duplicates":[],"conflicts":[],"rejected":[]}`
    expect send_batch(north, "pier-1", [(4, "0.44")]).body
      == `{"stored":[4],"duplicates":[],"conflicts":[],"rejected":[]}`

    power_loss()
    start([])
    expect send_batch(north, "pier-1", [(1, "0.410"), (2, "0.5"), (3, "0.43"), (4, "0.44")]).body
      == `{"stored":[3],"duplicates":[1,4],"conflicts":[2],"rejected":[]}`
  })
}

test "a resent time is compared as an instant, however it's written" {
  with_server(() => {
    north = fit_logger(signed_in("admin"), "pier-1", "north")
    expect send_taken_at(north, "2027-03-01T08:00:00Z") == stored_one

    // The resends are then compared with what was read back from the disk.
    power_loss()
    start([])
    for same_instant in [
      "2027-03-01T10:00:00+02:00",
      "2027-03-01T13:45:00+05:45",
      "2027-02-28T23:00:00-09:00",
      "2027-03-01T08:00:00-00:00",
      "2027-03-01T08:00:00.000000000Z",
    ] {
      expect send_taken_at(north, same_instant)
        == `{"stored":[],"duplicates":[1],"conflicts":[],"rejected":[]}`
    }

    for other_instant in [
      "2027-03-01T08:00:00+02:00",
      "2027-03-01T08:00:00.000000001Z",
      "9999-12-31T23:59:59Z",
    ] {
      expect send_taken_at(north, other_instant)
        == `{"stored":[],"duplicates":[],"conflicts":[1],"rejected":[]}`
    }
  })
}

test "a time that can't be kept as it's written is stored as the instant that NOTES.md gives" {
  with_server(() => {
    north = fit_logger(signed_in("admin"), "pier-1", "north")
    (sent, kept) = each(
      ("2027-03-01T08:00:00.9999999999Z", "2027-03-01T08:00:00.999999999Z"),
      ("2016-12-31T23:59:60Z", "2017-01-01T00:00:00Z"),
    )

    expect send_taken_at(north, sent) == stored_one
    expect signed_in("admin").get("/gauges/pier-1/readings.csv").body.contains("1,{kept},0.41")
    for same in [sent, kept] {
      expect send_taken_at(north, same)
        == `{"stored":[],"duplicates":[1],"conflicts":[],"rejected":[]}`
    }
  })
}

// Sends pier-1's reading 1 with that time, and returns the acknowledgment.
fn send_taken_at(logger: TestClient, taken_at: Str) -> Text {
  send_batch(logger, "pier-1", [(1, "0.41")], taken_at).body
}

test "a batch with no new numbers writes nothing, even under an idempotency key" {
  with_server(() => {
    north = fit_logger(signed_in("admin"), "pier-1", "north").with_header("idempotency-key", "k")
    writes_at_first = count_writes_containing("pier-1")
    expect send_batch(north, "pier-1", [(1, "0.41")]).body == stored_one
    writes = count_writes_containing("pier-1")
    expect writes > writes_at_first

    expect send_batch(north, "pier-1", [(1, "0.41")]).body
      == `{"stored":[],"duplicates":[1],"conflicts":[],"rejected":[]}`
    expect send_batch(north, "pier-1", [(1, "9")]).body
      == `{"stored":[],"duplicates":[],"conflicts":[1],"rejected":[]}`
    expect send_batch(north, "pier-1", []).body
      == `{"stored":[],"duplicates":[],"conflicts":[],"rejected":[]}`
    expect count_writes_containing("pier-1") == writes
  })
}

test "only a gauge's own logger can add to it" {
  with_server(() => {
    admin = signed_in("admin")
    north = fit_logger(admin, "pier-1", "north")
    south = fit_logger(admin, "pier-2", "south")
    _ = enroll(admin, "eve")
    for gauge in ["pier-1", "unregistered"] {
      refused = send_batch(south, gauge, [(1, "9")])
      expect refused.status() == 403 and refused.text_at("error") == "not_your_gauge"
    }

    for other in [
      admin,
      signed_in("eve"),
      anonymous(),
      with_key("forger", "key_" + "0".repeat(64)),
    ] {
      expect send_batch(other, "pier-1", [(1, "9")]).status() == 401
    }

    expect send_batch(north, "pier-1", [(1, "0.41")]).body == stored_one
  })
}

test "the right to upload follows the gauge's logger, and that logger's current key" {
  with_server(() => {
    admin = signed_in("admin")
    old_key = fit_logger(admin, "pier-1", "north")
    north = with_key("north", new_key(admin, "north"))
    expect send_batch(old_key, "pier-1", [(1, "9")]).status() == 401
    expect send_batch(north, "pier-1", [(1, "0.41")]).body == stored_one

    south = with_key("south", new_key(admin, "south"))
    _ = admin.put("/gauges/pier-1", `{"bridge":"Mill Lane","logger":"south"}`)
    expect send_batch(north, "pier-1", [(2, "9")]).status() == 403
    expect send_batch(south, "pier-1", [(1, "0.41"), (2, "0.42")]).body
      == `{"stored":[2],"duplicates":[1],"conflicts":[],"rejected":[]}`

    _ = admin.delete("/loggers/south/key")
    expect send_batch(south, "pier-1", [(3, "9")]).status() == 401
  })
}

test "a body that isn't JSON, repeats a name or isn't just a list of readings is refused whole" {
  with_server(() => {
    north = fit_logger(signed_in("admin"), "pier-1", "north")
    good = batch_of([(1, "0.41")])
    for body in [
      batch_of([(1, "0.41"), (2, "ovf")]),
      batch_of([(1, "0.41"), (2, `0.42,"seq":2`)]),
      batch_of([(1, "0.41"), (2, `0.42,"s\u0065q":3`)]),
      batch_of([(1, "0.41"), (2, `null,"celsius":4,"celsius":4`)]),
      batch_of([(1, "0.41"), (2, `{"mm":1,"mm":1}`)]),
      good.replace(`"readings"`, `"readings":[],"readings"`),
      good.replace(`"readings"`, `"celsius":4,"readings"`),
      "[{good}]",
      `{"readings":null}`,
      `{"readings":{}}`,
      `{}`,
    ] {
      expect north.post("/gauges/pier-1/readings", body).status() == 400
    }

    unknown = north.post("/gauges/pier-1/readings", `{"readings":[],"celsius":4}`)
    expect unknown.text_at("error") == "unknown_name" and unknown.text_at("field") == "celsius"
    expect send_batch(north, "pier-1", [(1, "0.41")]).body == stored_one
  })
}

test "a full gauge refuses new numbers, but still acknowledges a resend" {
  var current = State {}
  for gauge in ["pier-1", "pier-10"] {
    current.gauges.put(gauge, state.Gauge { bridge: "Mill Lane", logger: "north" })
  }

  current.logger_keys.put("north", "n")
  now = Moment.epoch()
  three = entries.read_batch(batch_of([(1, "0.41"), (2, "0.42"), (3, "0.43")]))
  expect accept(edit current, "key:n", "pier-10", three[..2], quota: 2, now).merged.value.stored
    == [1, 2]
  expect accept(edit current, "key:n", "pier-1", three[..2], quota: 2, now).merged.value.stored
    == [1, 2]
  expect accept(edit current, "key:n", "pier-1", three[..2], quota: 1, now).merged.value.duplicates
    == [1, 2]
  expect accept(edit current, "key:n", "pier-1", three, quota: 2, now) fails error.Error {
    status: 409,
    ..,
  }
}

expect Quota {}.readings_per_gauge == 10_000_000

test "a batch that would overfill a gauge leaves nothing behind, in memory or on the disk" {
  with_quota(3, () => {
    admin = signed_in("admin")
    north = fit_logger(admin, "pier-1", "north")
    expect send_batch(north, "pier-1", [(1, "0.41"), (2, "0.42")]).status() == 200

    // Either new reading would fit by itself.
    writes = count_writes_containing("pier-1")
    refused = send_batch(north, "pier-1", [(3, "9"), (2, "0.42"), (4, "9")])
    expect refused.status() == 409 and refused.text_at("error") == "gauge_full"
    expect count_writes_containing("pier-1") == writes
    expect series_seen_by(admin, "pier-1") == [(1, "0.41"), (2, "0.42")]

    // The next change mustn't take the refused readings to the disk with it. Resent numbers need no
    // room, so it fills the gauge exactly.
    expect send_batch(north, "pier-1", [(4, "0.44"), (4, "0.44"), (1, "9")]).body
      == `{"stored":[4],"duplicates":[4],"conflicts":[1],"rejected":[]}`
    power_loss()
    start([])
    expect send_batch(north, "pier-1", [(3, "9")]).text_at("error") == "gauge_full"
    expect series_seen_by(admin, "pier-1") == [(1, "0.41"), (2, "0.42"), (4, "0.44")]
  })
}

test "when batches race for a gauge's last room, those that are refused leave nothing behind" {
  with_quota(3, () => {
    admin = signed_in("admin")
    north = fit_logger(admin, "pier-1", "north")
    statuses = simulate(only: [], () => {
      tasks.map_index(3, i => send_batch(north, "pier-1", [(i, "1"), (i + 10, "1")]).status())
    })

    expect statuses.sorted() == [200, 409, 409]
    winner = statuses.find(200) else panic("one was accepted")
    power_loss()
    start([])
    expect series_seen_by(admin, "pier-1") == [(winner, "1"), (winner + 10, "1")]
  })
}
