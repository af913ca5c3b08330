// These tests find each route by themselves, including any that's added later.
import json
import server/access_test { Customer }
import server/request_search
import server/scenarios { TestClient, anonymous }
import server/two_worlds
import ./scenes {
  enroll, fit_logger, id_of, new_key, register_gauge, send_batch, send_mark, send_sign_off,
  send_unmark, set_watch, signed_in, start_with_admin, with_server,
}

with scenarios

// Adds earlier admins for each set-up to remove, and then the admin who does so.
fn with_admins(scene: fn()) {
  with_server(() => {
    for name in access_test.names { start_with_admin("{name}-retired") }
    start_with_admin("newest")
    scene()
  })
}

// What the server keeps apart is loggers. The admin and the engineers may see every gauge.
fn set_up_logger(name: Str) -> Customer {
  admin = signed_in("newest")
  _ = enroll(admin, "{name}-engineer")
  password = "{name}-engineer password"
  change = json.object().put("password", password).put("new_password", password).finish()
  changed = signed_in("{name}-engineer").put("/password", change)
  engineer = scenarios.as_user("{name}-engineer").with_login(changed)
  logger = fit_logger(admin, "{name}-gauge", name)
  expect send_batch(logger, "{name}-gauge", [(1, "0.41"), (2, "0.42")]).status() == 200
  expect set_watch(engineer, "{name}-gauge", 1, "0.01").status() == 200
  expect send_sign_off(engineer, "{name}-gauge", 1, 1).status() == 200
  expect send_mark(engineer, "{name}-gauge", 2).status() == 200

  // A replay of this set-up can only follow an id that's in one of its replies.
  retired_id = id_of("{name}-retired")
  expect admin.get("/admins").contains(retired_id)
  expect admin.delete("/admins/{retired_id}").status() == 204
  Customer {
    people: [logger],
    staff: [admin, engineer],
    staff_only: [
      "/admins/*",
      "/engineers/*",
      "/loggers/*",
      "/gauges",
      "/gauges/:gauge",
      "/gauges/:gauge/readings.csv",
      "/gauges/:gauge/status",
      "/gauges/:gauge/watch",
      "/gauges/:gauge/sign-off",
      "/gauges/:gauge/spurious/:seq",
      "/statuses",
      "/password",
      "/logout",
    ],
    refused: [
      (logger, "/* except /gauges/:gauge/readings /login /healthz"),
      (
        engineer,
        "POST PUT DELETE /gauges/* except /gauges/:gauge/watch /gauges/:gauge/sign-off /gauges/:gauge/spurious/:seq",
      ),
      (engineer, "/loggers/*"),
      (engineer, "/engineers/*"),
      (engineer, "/admins/*"),
    ],
  }
}

test "each route keeps loggers apart" {
  set_time_limit(5m)
  access_test.run(with_admins, set_up_logger)
}

// This sends generated requests, and fails if one breaks a rule, causes a panic or gets a 500.
test "no sequence of requests breaks a rule" (seed: request_search.Seed) {
  request_search.run(with_admins, seed, set_up_logger)
}

// two_worlds can't work out these requests by itself.
fn try_staff_writes(outsider: TestClient) {
  _ = outsider.delete("/admins/{id_of("admin")}")
  _ = set_watch(outsider, "pier-1", 1, "0.2")
  _ = send_sign_off(outsider, "pier-1", 1, 0)
  _ = outsider.delete("/gauges/pier-1/watch")
  _ = send_mark(outsider, "pier-1", 1)
  _ = send_unmark(outsider, "pier-1", 1)
}

test "a logger or a stranger can't tell whether another gauge is registered" {
  two_worlds.run(with_server, worlds => {
    admin = signed_in("admin")
    south = fit_logger(admin, "pier-2", "south")
    _ = new_key(admin, "north")
    outsiders = [south, anonymous()]
    _ = worlds.secretly(owner: admin, outsiders, () => register_gauge(admin, "pier-1", "north"))
    for outsider in outsiders {
      _ = send_batch(outsider, "pier-1", [(1, "0.41")])
      try_staff_writes(outsider)
    }
  })
}

test "a logger or a stranger can't tell what another gauge has read" {
  two_worlds.run(with_server, worlds => {
    admin = signed_in("admin")
    north = fit_logger(admin, "pier-1", "north")
    south = fit_logger(admin, "pier-2", "south")
    outsiders = [south, anonymous()]
    _ = worlds.secretly(owner: admin, outsiders, () => send_batch(north, "pier-1", [(1, "0.41")]))
    _ = admin.get("/gauges/pier-1/readings.csv")

    // An acknowledgment would tell a right guess from a wrong one.
    for outsider in outsiders {
      for gauge in ["pier-1", "pier-2"] { _ = send_batch(outsider, gauge, [(1, "0.41"), (1, "9")]) }
      try_staff_writes(outsider)
    }
  })
}
