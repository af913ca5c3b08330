// Steps that the scenes share. A scene runs the real server on a simulated network, disk and clock.
import csv
import json
import time
import server/scenarios {
  Reply, TestClient, anonymous, as_user, kill, power_loss, send_sigterm, start,
}
import ./drafts { Pace }
import ./main
import ./uploads { Quota }

pub const admin_settings: [Str] = ["ADMIN_NAME=admin", "ADMIN_PASSWORD=admin password"]

pub fn with_server(scene: fn()) { scenarios.run(main.main, settings: admin_settings, scene) }

// Runs the same server with a quota that a test can reach, and has a watch read in small steps.
pub fn with_quota(readings_per_gauge: Int, scene: fn()) {
  scenarios.run(() => serve_with_quota(readings_per_gauge), settings: admin_settings, scene)
}

fn serve_with_quota(readings_per_gauge: Int) -> u8 {
  main.serve(Quota { readings_per_gauge }, Pace { readings_per_step: 2 })
  0
}

// Gives the scene an engineer and pier-1's logger, which has sent reading 1, of 0.4 mm.
pub fn with_gauge(scene: fn(TestClient, TestClient)) {
  with_quota(100, () => {
    admin = signed_in("admin")
    north = fit_logger(admin, "pier-1", "north")
    expect enroll(admin, "eve").status() == 201
    expect send_batch(north, "pier-1", [(1, "0.4")]).status() == 200
    scene(signed_in("eve"), north)
  })
}

pub type Stop = sigterm | kill | power_loss

pub fn Stop.run(self) {
  match self {
    :sigterm => send_sigterm()
    :kill => kill()
    :power_loss => power_loss()
  }
}

// Restarts the server with another ADMIN_NAME.
pub fn start_with_admin(name: Str) {
  start(["ADMIN_NAME={name}", "ADMIN_PASSWORD={name} password"])
}

pub fn try_log_in(name: Str, password: Str) -> Reply {
  anonymous().post("/login", json.object().put("name", name).put("password", password).finish())
}

pub fn signed_in(name: Str) -> TestClient {
  as_user(name).with_login(try_log_in(name, "{name} password"))
}

pub fn id_of(name: Str) -> Text { try_log_in(name, "{name} password").text_at("id") }

pub fn register_gauge(admin: TestClient, name: Str, logger: Str) -> Reply {
  gauge = json.object().put("name", name).put("bridge", "Mill Lane").put("logger", logger)
  admin.post("/gauges", gauge.finish())
}

pub fn enroll(admin: TestClient, name: Str) -> Reply {
  login = json.object().put("name", name).put("password", "{name} password")
  admin.post("/engineers", login.finish())
}

pub fn new_key(admin: TestClient, logger: Str) -> Text {
  admin.post("/loggers/{logger}/key", `{"password":"admin password"}`).text_at("key")
}

pub fn with_key(name: Str, key: Str) -> TestClient {
  as_user(name).with_header("authorization", "Bearer {key}")
}

// Registers a gauge with a logger of its own, and returns that logger's key.
pub fn fit_gauge(admin: TestClient, gauge: Str, logger: Str) -> Text {
  expect register_gauge(admin, gauge, logger).status() == 201
  new_key(admin, logger)
}

// The same, but returns a client that signs in with that key.
pub fn fit_logger(admin: TestClient, gauge: Str, logger: Str) -> TestClient {
  with_key(logger, fit_gauge(admin, gauge, logger))
}

// When a reading was taken, unless a test says otherwise.
pub const usual_time = "2027-01-07T08:00:00Z"

// `width` goes in as it is, so it needn't be a number, or even JSON.
pub fn reading(seq: Int, width: Str, taken_at: Str = usual_time) -> Text {
  "\{\"seq\":{seq},\"taken_at\":\"{taken_at}\",\"width_mm\":{width}}"
}

pub fn body_of(entries: [Text]) -> Text { "\{\"readings\":[{entries.join(",")}]}" }

// Each reading is a number and a width.
pub fn batch_of(readings: [(Int, Str)], taken_at: Str = usual_time) -> Text {
  body_of(readings.map(((seq, width)) => reading(seq, width, taken_at)))
}

pub fn send_batch(
  logger: TestClient,
  gauge: Str,
  readings: [(Int, Str)],
  taken_at: Str = usual_time,
) -> Reply {
  logger.post("/gauges/{gauge}/readings", batch_of(readings, taken_at))
}

pub fn send_entries(logger: TestClient, gauge: Str, entries: [Text]) -> Reply {
  logger.post("/gauges/{gauge}/readings", body_of(entries))
}

// Downloads a gauge's sheet, and returns each row's number and width.
pub fn series_seen_by(person: TestClient, gauge: Str, query: Str = "") -> List<(Int, Text)> {
  reply = person.get("/gauges/{gauge}/readings.csv{query}")
  expect reply.status() == 200
  rows_of(reply.body)
}

pub fn rows_of(sheet: Str) -> List<(Int, Text)> {
  csv.decode<SheetRow>(sheet, ',').map(row => (row.seq, copy row.width_mm))
}

data SheetRow is csv.Csv { seq: Int, width_mm: Text }

pub fn status_seen_by(person: TestClient, gauge: Str) -> Reply {
  reply = person.get("/gauges/{gauge}/status")
  expect reply.status() == 200
  reply
}

pub fn last_stored_at(person: TestClient, gauge: Str) -> Moment {
  time.parse(status_seen_by(person, gauge).text_at("last_stored_at")) else panic("it's a time")
}

data Listed is json.Json { name: Text, key_last_used_at: Moment? }

// Returns none for a logger with no key, too.
pub fn key_last_used_at(admin: TestClient, logger: Str) -> Moment? {
  listed = json.decode<List<Listed>>(admin.get("/loggers").json_at("loggers"))
  (try listed.first_where(it => it.name == logger)).key_last_used_at
}

pub fn set_watch(
  person: TestClient,
  gauge: Str,
  baseline_seq: Int,
  limit_mm: Str,
  silent_after_s: Int = 86_400,
) -> Reply {
  person.put(
    "/gauges/{gauge}/watch",
    "\{\"baseline_seq\":{baseline_seq},\"limit_mm\":{limit_mm},\"silent_after_s\":{silent_after_s}}",
  )
}

pub fn is_conflict(reply: Reply, code: Str) -> Bool {
  reply.status() == 409 and reply.text_at("error") == code
}

pub fn send_sign_off(
  person: TestClient,
  gauge: Str,
  watch: Int,
  breaches: Int,
  note: Str = "Seen",
) -> Reply {
  seen = json.object().put("watch", watch).put("breaches", breaches).put("note", note)
  person.post("/gauges/{gauge}/sign-off", seen.finish())
}

pub fn send_mark(person: TestClient, gauge: Str, seq: Int) -> Reply {
  person.put("/gauges/{gauge}/spurious/{seq}", "")
}

pub fn send_unmark(person: TestClient, gauge: Str, seq: Int) -> Reply {
  person.delete("/gauges/{gauge}/spurious/{seq}")
}

// The names on one page of statuses.
pub fn names_in(page: Reply) -> List<Text> {
  List.filled_by(page.int_at("statuses.size"), i => page.text_at("statuses.{i}.name"))
}
