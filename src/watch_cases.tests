// The cases that the owner gave for statuses, watches, sign-offs and marks. Each has a server
// of its own, and sets up what it needs of the cases before it.
import server/scenarios { Reply, TestClient, kill, start, wait }
import ./scenes {
  enroll, is_conflict, names_in, new_key, register_gauge, send_batch, send_mark, send_sign_off,
  send_unmark, set_watch, signed_in, status_seen_by, usual_time, with_key, with_server,
}

with scenarios

data Site { admin: TestClient, eve: TestClient, north: TestClient }

fn with_site(scene: fn(Site)) {
  with_server(() => {
    admin = signed_in("admin")
    expect enroll(admin, "eve").status() == 201
    site = Site { admin, eve: signed_in("eve"), north: with_key("north", new_key(admin, "north")) }
    for pier in ["pier-1", "pier-2"] { site.register(pier) }
    arch = `{"name":"arch-1","bridge":"Old Ford","logger":"north"}`
    expect admin.post("/gauges", arch).status() == 201
    scene(site)
  })
}

fn Site.register(self, gauge: Str) {
  expect register_gauge(@admin, gauge, "north").status() == 201
}

fn Site.upload(self, gauge: Str, readings: [(Int, Str)], taken_at: Str = usual_time) {
  expect send_batch(@north, gauge, readings, taken_at).status() == 200
}

fn Site.status(self, gauge: Str) -> Reply { status_seen_by(@eve, gauge) }

// Each field is a path and the JSON that should be there.
fn expect_fields(reply: Reply, fields: [(Str, Str)]) {
  expect reply.status() == 200
  for (path, value) in fields { expect (path, reply.json_at(path)) == (path, value) }
}

const first_readings: [(Int, Str)] = [(1, "0.9"), (2, "0.41"), (3, "0.45"), (7, "0.5")]

test "a status counts readings and gaps, and a logger can neither see nor change it" {
  with_site(site => {
    expect site.status("pier-1").body
      == `{"name":"pier-1","bridge":"Mill Lane","readings":0,"missing":0,"spurious":[],`
        + `"latest":null,"last_stored_at":null,"watch":null,"alarm":false,"silent":false,`
        + `"last_sign_off":null}`

    site.upload("pier-1", first_readings)
    expect_fields(site.status("pier-1"), [
      ("readings", "4"),
      ("missing", "3"),
      ("latest", `{"seq":7,"taken_at":"2027-01-07T08:00:00Z","width_mm":0.5}`),
    ])

    expect site.status("pier-1").json_at("last_stored_at") != "null"
    for refused in [
      site.north.get("/gauges/pier-1/status"),
      site.north.get("/statuses"),
      set_watch(site.north, "pier-1", 2, "0.2"),
      site.north.delete("/gauges/pier-1/watch"),
      send_sign_off(site.north, "pier-1", 1, 0),
      site.north.get("/gauges/pier-1/readings.csv"),
    ] {
      expect refused.status() == 401
    }

    expect site.eve.get("/gauges/pier-9/status").status() == 404
  })
}

test "a watch needs a stored baseline and a limit above 0, and looks only after its baseline" {
  with_site(site => {
    site.upload("pier-1", first_readings)
    expect is_conflict(set_watch(site.eve, "pier-1", 4, "0.2"), "no_baseline")
    expect set_watch(site.eve, "pier-1", 2, "0.0000004").status() == 400
    watch = `{"number":1,"baseline_seq":2,"limit_mm":0.2,"silent_after_s":86400,"growth_mm":0.09,`
      + `"peak":{"seq":7,"taken_at":"2027-01-07T08:00:00Z","width_mm":0.5},"breaches":0,"signed_off":0}`
    expect_fields(set_watch(site.eve, "pier-1", 2, "0.2"), [("watch", watch), ("alarm", "false")])
  })
}

fn Site.watch_pier_1(self) {
  @upload("pier-1", first_readings)
  expect set_watch(@eve, "pier-1", 2, "0.2").status() == 200
}

test "growth of just the limit raises an alarm, which stays though the crack closes" {
  with_site(site => {
    site.watch_pier_1()
    site.upload("pier-1", [(8, "0.609999"), (9, "0.61"), (10, "0.42")])
    before = site.status("pier-1")
    expect_fields(before, [
      ("watch.breaches", "1"),
      ("watch.growth_mm", "0.01"),
      ("watch.peak.seq", "9"),
      ("alarm", "true"),
    ])

    wait(1s)
    site.upload("pier-1", [(9, "0.61"), (8, "5"), (11, "null")])
    expect site.status("pier-1").body == before.body
    expect is_conflict(set_watch(site.eve, "pier-1", 2, "0.2"), "in_alarm")
    expect is_conflict(site.eve.delete("/gauges/pier-1/watch"), "in_alarm")
  })
}

// Its watch gets one breach, which is reading 9.
fn Site.breach_pier_1(self) {
  @watch_pier_1()
  @upload("pier-1", [(8, "0.609999"), (9, "0.61"), (10, "0.42")])
}

test "a late breach counts, and the alarm ends only when all are signed off" {
  with_site(site => {
    site.breach_pier_1()
    site.upload("pier-1", [(5, "0.61")])
    expect_fields(site.status("pier-1"), [
      ("readings", "8"),
      ("missing", "2"),
      ("latest.seq", "10"),
      ("watch.peak.seq", "5"),
      ("watch.breaches", "2"),
    ])

    expect_fields(send_sign_off(site.eve, "pier-1", 1, 1), [
      ("watch.signed_off", "1"),
      ("alarm", "true"),
    ])
    expect is_conflict(send_sign_off(site.eve, "pier-1", 1, 3), "stale")
    expect_fields(send_sign_off(site.eve, "pier-1", 1, 2, "Checked on site"), [("alarm", "false")])
    expect_fields(send_sign_off(site.eve, "pier-1", 1, 1), [
      ("watch.signed_off", "2"),
      ("last_sign_off.by", `"eve"`),
      ("last_sign_off.note", `"Checked on site"`),
    ])
  })
}

// Two breaches are signed off, a third comes, and the server is killed and started again.
fn Site.breach_pier_1_again_and_kill(self) {
  @breach_pier_1()
  @upload("pier-1", [(5, "0.61")])
  expect send_sign_off(@eve, "pier-1", 1, 2).status() == 200
  @upload("pier-1", [(4, "0.7")])
  kill()
  start([])
}

test "a breach after a sign-off is in alarm after a kill, and the filters find its gauge" {
  with_site(site => {
    site.breach_pier_1_again_and_kill()
    expect_fields(site.status("pier-1"), [
      ("watch.breaches", "3"),
      ("watch.signed_off", "2"),
      ("watch.peak.seq", "4"),
      ("alarm", "true"),
    ])

    all = site.eve.get("/statuses")
    expect names_in(all) == ["arch-1", "pier-1", "pier-2"] and all.json_at("next") == "null"
    expect names_in(site.eve.get("/statuses?bridge=Mill%20Lane")) == ["pier-1", "pier-2"]
    expect names_in(site.eve.get("/statuses?attention=true")) == ["pier-1"]
    expect names_in(site.eve.get("/statuses?bridge=Old%20Ford&attention=true")) == []
  })
}

test "a signed-off watch can be replaced or removed, and each new one has the next number" {
  with_site(site => {
    site.breach_pier_1_again_and_kill()
    expect send_sign_off(site.eve, "pier-1", 1, 3).status() == 200
    expect_fields(set_watch(site.eve, "pier-1", 3, "0.16"), [
      ("watch.number", "2"),
      ("watch.breaches", "3"),
      ("watch.signed_off", "0"),
      ("watch.growth_mm", "-0.03"),
      ("alarm", "true"),
    ])

    expect is_conflict(send_sign_off(site.eve, "pier-1", 1, 3), "stale")
    last_sign_off = send_sign_off(site.eve, "pier-1", 2, 3).json_at("last_sign_off")
    expect site.eve.delete("/gauges/pier-1/watch").status() == 204
    expect site.eve.delete("/gauges/pier-1/watch").status() == 404
    expect_fields(site.status("pier-1"), [("watch", "null"), ("last_sign_off", last_sign_off)])
    expect_fields(set_watch(site.eve, "pier-1", 10, "0.2"), [
      ("watch.number", "3"),
      ("watch.growth_mm", "0"),
      ("watch.peak", "null"),
    ])
  })
}

test "a resend doesn't end a silence, but a new reading does, whenever it was taken" {
  with_site(site => {
    site.watch_pier_1()
    site.upload("pier-2", [(1, "0.3")])
    expect set_watch(site.eve, "pier-2", 1, "1", silent_after_s: 2).status() == 200
    wait(3s)
    site.upload("pier-2", [(1, "0.3"), (1, "0.9")])
    expect_fields(site.status("pier-2"), [("silent", "true"), ("alarm", "false")])
    expect names_in(site.eve.get("/statuses?attention=true")) == ["pier-2"]
    site.upload("pier-2", [(2, "0.3")], taken_at: "2000-01-01T00:00:00Z")
    expect_fields(site.status("pier-2"), [("silent", "false")])
  })
}

test "a huge growth is exact, and a watch outlasts a new bridge and logger" {
  with_site(site => {
    site.upload("arch-1", [(1, "-9000000000000"), (2, "9000000000000.000001")])
    before = set_watch(site.eve, "arch-1", 1, "1")
    expect before.body.contains(`"growth_mm":18000000000000.000001,`)
    expect_fields(before, [("watch.breaches", "1"), ("alarm", "true")])
    expect site.admin.put("/gauges/arch-1", `{"bridge":"New Ford","logger":"south"}`).status()
      == 204
    expect site.status("arch-1").body == before.body.replace("Old Ford", "New Ford")
  })
}

// Reading 3 is a knock, and the last has a wild number.
fn Site.fill_pier_3(self) {
  @register("pier-3")
  @upload("pier-3", [(1, "0.4"), (2, "0.42"), (3, "7.5"), (5, "0.45"), (4294967295, "0.1")])
}

test "a marked high number is no longer the latest, and leaves no gap below it" {
  with_site(site => {
    site.fill_pier_3()
    before = site.status("pier-3")
    expect_fields(before, [("spurious", "[]"), ("readings", "5"), ("missing", "4294967290")])

    wait(1s)
    marked = send_mark(site.eve, "pier-3", 4294967295)
    expect_fields(marked, [
      ("spurious", "[4294967295]"),
      ("readings", "5"),
      ("missing", "1"),
      ("latest", `{"seq":5,"taken_at":"2027-01-07T08:00:00Z","width_mm":0.45}`),
      ("last_stored_at", before.json_at("last_stored_at")),
    ])

    expect send_mark(site.eve, "pier-3", 4294967295).body == marked.body
  })
}

test "marks change neither the sheet nor an acknowledgment" {
  with_site(site => {
    site.fill_pier_3()
    sheet = site.eve.get("/gauges/pier-3/readings.csv").body
    expect send_mark(site.eve, "pier-3", 4294967295).status() == 200
    marked = send_mark(site.eve, "pier-3", 3)
    expect_fields(marked, [("spurious", "[3,4294967295]"), ("missing", "1")])
    expect site.eve.get("/statuses").contains(marked.body)
    expect site.eve.get("/gauges/pier-3/readings.csv").body == sheet
      and scenes.rows_of(sheet).size == 5

    expect send_batch(site.north, "pier-3", [(3, "7.5"), (3, "0.43")]).body
      == `{"stored":[],"duplicates":[3],"conflicts":[3],"rejected":[]}`
  })
}

fn Site.mark_pier_3(self) {
  @fill_pier_3()
  for seq in [4294967295, 3] { expect send_mark(@eve, "pier-3", seq).status() == 200 }
}

test "a new watch leaves marked readings out, and no reading is both marked and its baseline" {
  with_site(site => {
    site.mark_pier_3()
    expect is_conflict(set_watch(site.eve, "pier-3", 3, "0.2"), "no_baseline")
    expect_fields(set_watch(site.eve, "pier-3", 1, "0.2"), [
      ("watch.growth_mm", "0.05"),
      ("watch.peak.seq", "5"),
      ("watch.breaches", "0"),
      ("alarm", "false"),
    ])

    expect is_conflict(send_mark(site.eve, "pier-3", 1), "is_baseline")
  })
}

fn Site.watch_pier_3(self) {
  @mark_pier_3()
  expect set_watch(@eve, "pier-3", 1, "0.2").status() == 200
}

test "a mark on the peak outlasts a kill, and unmarking brings the peak back" {
  with_site(site => {
    site.watch_pier_3()
    site.upload("pier-3", [(6, "0.55"), (7, "0.45"), (8, "0.44")])
    expect_fields(site.status("pier-3"), [("watch.peak.seq", "6")])
    marked = send_mark(site.eve, "pier-3", 6)
    expect_fields(marked, [
      ("watch.peak.seq", "5"),
      ("latest.seq", "8"),
      ("watch.growth_mm", "0.04"),
      ("missing", "1"),
    ])

    kill()
    start([])
    expect site.status("pier-3").body == marked.body
    unmarked = send_unmark(site.eve, "pier-3", 6)
    expect_fields(unmarked, [("watch.peak.seq", "6"), ("spurious", "[3,4294967295]")])
    expect send_unmark(site.eve, "pier-3", 6).body == unmarked.body
  })
}

test "only a stored reading can be marked or unmarked, and not by a logger" {
  with_site(site => {
    site.watch_pier_3()
    expect send_mark(site.eve, "pier-3", 4).status() == 404
    expect send_unmark(site.eve, "pier-3", 4).status() == 404
    expect site.eve.put("/gauges/pier-3/spurious/x", "").status() == 404
    expect send_mark(site.eve, "pier-9", 1).status() == 404
    expect send_mark(site.north, "pier-3", 2).status() == 401
    expect send_unmark(site.north, "pier-3", 3).status() == 401
  })
}

test "a breach still raises the alarm after marks and an unmark" {
  with_site(site => {
    site.watch_pier_3()
    site.upload("pier-3", [(6, "0.55"), (7, "0.45"), (8, "0.44")])
    expect send_mark(site.eve, "pier-3", 6).status() == 200
    kill()
    start([])
    expect send_unmark(site.eve, "pier-3", 6).status() == 200
    site.upload("pier-3", [(9, "0.6")])
    expect_fields(site.status("pier-3"), [
      ("latest.seq", "9"),
      ("watch.peak.seq", "9"),
      ("watch.growth_mm", "0.2"),
      ("watch.breaches", "1"),
      ("alarm", "true"),
    ])
  })
}

test "a gauge has at most 100 marks, and an unmark makes room for another" {
  with_site(site => {
    site.register("pier-4")
    site.upload("pier-4", List.filled_by(101, i => (i + 1, "0.3")))
    for seq in 1..=100 { expect send_mark(site.eve, "pier-4", seq).status() == 200 }
    expect_fields(site.status("pier-4"), [
      ("readings", "101"),
      ("missing", "0"),
      ("latest.seq", "101"),
    ])
    expect is_conflict(send_mark(site.eve, "pier-4", 101), "too_many_marks")
    expect send_mark(site.eve, "pier-4", 100).status() == 200
    expect send_unmark(site.eve, "pier-4", 1).status() == 200
    expect_fields(send_mark(site.eve, "pier-4", 101), [("latest.seq", "1")])
  })
}

test "a gauge whose readings are all marked has no latest and no gaps" {
  with_site(site => {
    site.register("pier-5")
    site.upload("pier-5", [(1, "0.3"), (4, "0.3")])
    for seq in [1, 4] { expect send_mark(site.eve, "pier-5", seq).status() == 200 }
    expect_fields(site.status("pier-5"), [
      ("readings", "2"),
      ("missing", "0"),
      ("latest", "null"),
      ("spurious", "[1,4]"),
    ])
  })
}
