// The cases that the owner gave for statuses, watches, sign-offs and marks. Each carries on from
// the last.
import server/scenarios { Reply, TestClient, kill, start, wait }
import ./scenes {
  enroll, is_conflict, names_in, new_key, register_gauge, send_batch, send_mark, send_sign_off,
  send_unmark, set_watch, signed_in, status_seen_by, usual_time, with_key, with_server,
}

with scenarios

data Site { admin: TestClient, eve: TestClient, north: TestClient }

fn Site.set_up() -> Site {
  admin = signed_in("admin")
  for pier in ["pier-1", "pier-2"] { expect register_gauge(admin, pier, "north").status() == 201 }
  expect admin.post("/gauges", `{"name":"arch-1","bridge":"Old Ford","logger":"north"}`).status()
    == 201
  expect enroll(admin, "eve").status() == 201
  Site { admin, eve: signed_in("eve"), north: with_key("north", new_key(admin, "north")) }
}

fn Site.upload(self, readings: [(Int, Str)], gauge: Str = "pier-1", taken_at: Str = usual_time) {
  expect send_batch(@north, gauge, readings, taken_at).status() == 200
}

fn Site.status(self, gauge: Str = "pier-1") -> Reply { status_seen_by(@eve, gauge) }

// Each field is a path and the JSON that should be there.
fn expect_fields(reply: Reply, fields: [(Str, Str)]) {
  expect reply.status() == 200
  for (path, value) in fields { expect (path, reply.json_at(path)) == (path, value) }
}

fn Site.counts_readings(self) {
  expect @status().body
    == `{"name":"pier-1","bridge":"Mill Lane","readings":0,"missing":0,"spurious":[],`
      + `"latest":null,"last_stored_at":null,"watch":null,"alarm":false,"silent":false,`
      + `"last_sign_off":null}`

  @upload([(1, "0.9"), (2, "0.41"), (3, "0.45"), (7, "0.5")])
  expect_fields(@status(), [
    ("readings", "4"),
    ("missing", "3"),
    ("latest", `{"seq":7,"taken_at":"2027-01-07T08:00:00Z","width_mm":0.5}`),
  ])

  expect @status().json_at("last_stored_at") != "null"
  for refused in [
    @north.get("/gauges/pier-1/status"),
    @north.get("/statuses"),
    set_watch(@north, "pier-1", 2, "0.2"),
    @north.delete("/gauges/pier-1/watch"),
    send_sign_off(@north, "pier-1", 1, 0),
    @north.get("/gauges/pier-1/readings.csv"),
  ] {
    expect refused.status() == 401
  }

  expect @eve.get("/gauges/pier-9/status").status() == 404
}

fn Site.sets_a_watch(self) {
  expect is_conflict(set_watch(@eve, "pier-1", 4, "0.2"), "no_baseline")
  expect set_watch(@eve, "pier-1", 2, "0.0000004").status() == 400
  watch = `{"number":1,"baseline_seq":2,"limit_mm":0.2,"silent_after_s":86400,"growth_mm":0.09,`
    + `"peak":{"seq":7,"taken_at":"2027-01-07T08:00:00Z","width_mm":0.5},"breaches":0,"signed_off":0}`
  expect_fields(set_watch(@eve, "pier-1", 2, "0.2"), [("watch", watch), ("alarm", "false")])
}

fn Site.raises_an_alarm(self) {
  @upload([(8, "0.609999"), (9, "0.61"), (10, "0.42")])
  before = @status()
  expect_fields(before, [
    ("watch.breaches", "1"),
    ("watch.growth_mm", "0.01"),
    ("watch.peak.seq", "9"),
    ("alarm", "true"),
  ])

  wait(1s)
  @upload([(9, "0.61"), (8, "5"), (11, "null")])
  expect @status().body == before.body
  expect is_conflict(set_watch(@eve, "pier-1", 2, "0.2"), "in_alarm")
  expect is_conflict(@eve.delete("/gauges/pier-1/watch"), "in_alarm")
}

fn Site.signs_off_a_late_breach(self) {
  @upload([(5, "0.61")])
  expect_fields(@status(), [
    ("readings", "8"),
    ("missing", "2"),
    ("latest.seq", "10"),
    ("watch.peak.seq", "5"),
    ("watch.breaches", "2"),
  ])

  expect_fields(send_sign_off(@eve, "pier-1", 1, 1), [("watch.signed_off", "1"), ("alarm", "true")])
  expect is_conflict(send_sign_off(@eve, "pier-1", 1, 3), "stale")
  expect_fields(send_sign_off(@eve, "pier-1", 1, 2, "Checked on site"), [("alarm", "false")])
  expect_fields(send_sign_off(@eve, "pier-1", 1, 1), [
    ("watch.signed_off", "2"),
    ("last_sign_off.by", `"eve"`),
    ("last_sign_off.note", `"Checked on site"`),
  ])
}

fn Site.outlasts_a_kill(self) {
  @upload([(4, "0.7")])
  kill()
  start([])
  expect_fields(@status(), [
    ("watch.breaches", "3"),
    ("watch.signed_off", "2"),
    ("watch.peak.seq", "4"),
    ("alarm", "true"),
  ])

  all = @eve.get("/statuses")
  expect names_in(all) == ["arch-1", "pier-1", "pier-2"] and all.json_at("next") == "null"
  expect names_in(@eve.get("/statuses?bridge=Mill%20Lane")) == ["pier-1", "pier-2"]
  expect names_in(@eve.get("/statuses?attention=true")) == ["pier-1"]
  expect names_in(@eve.get("/statuses?bridge=Old%20Ford&attention=true")) == []
}

fn Site.replaces_the_watch(self) {
  expect send_sign_off(@eve, "pier-1", 1, 3).status() == 200
  expect_fields(set_watch(@eve, "pier-1", 3, "0.16"), [
    ("watch.number", "2"),
    ("watch.breaches", "3"),
    ("watch.signed_off", "0"),
    ("watch.growth_mm", "-0.03"),
    ("alarm", "true"),
  ])

  expect is_conflict(send_sign_off(@eve, "pier-1", 1, 3), "stale")
  last_sign_off = send_sign_off(@eve, "pier-1", 2, 3).json_at("last_sign_off")
  expect @eve.delete("/gauges/pier-1/watch").status() == 204
  expect @eve.delete("/gauges/pier-1/watch").status() == 404
  expect_fields(@status(), [("watch", "null"), ("last_sign_off", last_sign_off)])
  expect_fields(set_watch(@eve, "pier-1", 10, "0.2"), [
    ("watch.number", "3"),
    ("watch.growth_mm", "0"),
    ("watch.peak", "null"),
  ])
}

fn Site.notices_silence(self) {
  @upload([(1, "0.3")], "pier-2")
  expect set_watch(@eve, "pier-2", 1, "1", silent_after_s: 2).status() == 200
  wait(3s)
  @upload([(1, "0.3"), (1, "0.9")], "pier-2")
  expect_fields(@status("pier-2"), [("silent", "true"), ("alarm", "false")])
  expect names_in(@eve.get("/statuses?attention=true")) == ["pier-2"]
  @upload([(2, "0.3")], "pier-2", taken_at: "2000-01-01T00:00:00Z")
  expect_fields(@status("pier-2"), [("silent", "false")])
}

fn Site.keeps_a_huge_growth_exact(self) {
  @upload([(1, "-9000000000000"), (2, "9000000000000.000001")], "arch-1")
  before = set_watch(@eve, "arch-1", 1, "1")
  expect before.body.contains(`"growth_mm":18000000000000.000001,`)
  expect_fields(before, [("watch.breaches", "1"), ("alarm", "true")])
  expect @admin.put("/gauges/arch-1", `{"bridge":"New Ford","logger":"south"}`).status() == 204
  expect @status("arch-1").body == before.body.replace("Old Ford", "New Ford")
}

// Returns pier-3's sheet as it was before any mark.
fn Site.marks_a_high_number(self) -> Text {
  for pier in ["pier-3", "pier-4", "pier-5"] {
    expect register_gauge(@admin, pier, "north").status() == 201
  }

  @upload([(1, "0.4"), (2, "0.42"), (3, "7.5"), (5, "0.45"), (4294967295, "0.1")], "pier-3")
  sheet = @eve.get("/gauges/pier-3/readings.csv").body
  before = @status("pier-3")
  expect_fields(before, [("spurious", "[]"), ("readings", "5"), ("missing", "4294967290")])

  wait(1s)
  marked = send_mark(@eve, "pier-3", 4294967295)
  expect_fields(marked, [
    ("spurious", "[4294967295]"),
    ("readings", "5"),
    ("missing", "1"),
    ("latest", `{"seq":5,"taken_at":"2027-01-07T08:00:00Z","width_mm":0.45}`),
    ("last_stored_at", before.json_at("last_stored_at")),
  ])

  expect send_mark(@eve, "pier-3", 4294967295).body == marked.body
  sheet
}

fn Site.keeps_sheet_and_acknowledgment(self, sheet: Str) {
  marked = send_mark(@eve, "pier-3", 3)
  expect_fields(marked, [("spurious", "[3,4294967295]"), ("missing", "1")])
  expect @eve.get("/statuses").contains(marked.body)
  expect @eve.get("/gauges/pier-3/readings.csv").body == sheet and scenes.rows_of(sheet).size == 5

  expect send_batch(@north, "pier-3", [(3, "7.5"), (3, "0.43")]).body
    == `{"stored":[],"duplicates":[3],"conflicts":[3],"rejected":[]}`
}

fn Site.keeps_marks_and_baselines_apart(self) {
  expect is_conflict(set_watch(@eve, "pier-3", 3, "0.2"), "no_baseline")
  expect_fields(set_watch(@eve, "pier-3", 1, "0.2"), [
    ("watch.growth_mm", "0.05"),
    ("watch.peak.seq", "5"),
    ("watch.breaches", "0"),
    ("alarm", "false"),
  ])

  expect is_conflict(send_mark(@eve, "pier-3", 1), "is_baseline")
}

fn Site.marks_and_unmarks_the_peak(self) {
  @upload([(6, "0.55"), (7, "0.45"), (8, "0.44")], "pier-3")
  expect_fields(@status("pier-3"), [("watch.peak.seq", "6")])
  marked = send_mark(@eve, "pier-3", 6)
  expect_fields(marked, [
    ("watch.peak.seq", "5"),
    ("latest.seq", "8"),
    ("watch.growth_mm", "0.04"),
    ("missing", "1"),
  ])

  kill()
  start([])
  expect @status("pier-3").body == marked.body
  unmarked = send_unmark(@eve, "pier-3", 6)
  expect_fields(unmarked, [("watch.peak.seq", "6"), ("spurious", "[3,4294967295]")])
  expect send_unmark(@eve, "pier-3", 6).body == unmarked.body
}

fn Site.refuses_strange_marks(self) {
  expect send_mark(@eve, "pier-3", 4).status() == 404
  expect send_unmark(@eve, "pier-3", 4).status() == 404
  expect @eve.put("/gauges/pier-3/spurious/x", "").status() == 404
  expect send_mark(@eve, "pier-9", 1).status() == 404
  expect send_mark(@north, "pier-3", 2).status() == 401
  expect send_unmark(@north, "pier-3", 3).status() == 401
}

fn Site.still_raises_an_alarm(self) {
  @upload([(9, "0.6")], "pier-3")
  expect_fields(@status("pier-3"), [
    ("latest.seq", "9"),
    ("watch.peak.seq", "9"),
    ("watch.growth_mm", "0.2"),
    ("watch.breaches", "1"),
    ("alarm", "true"),
  ])
}

fn Site.runs_out_of_marks(self) {
  @upload(List.filled_by(101, i => (i + 1, "0.3")), "pier-4")
  for seq in 1..=100 { expect send_mark(@eve, "pier-4", seq).status() == 200 }
  expect_fields(@status("pier-4"), [("readings", "101"), ("missing", "0"), ("latest.seq", "101")])
  expect is_conflict(send_mark(@eve, "pier-4", 101), "too_many_marks")
  expect send_mark(@eve, "pier-4", 100).status() == 200
  expect send_unmark(@eve, "pier-4", 1).status() == 200
  expect_fields(send_mark(@eve, "pier-4", 101), [("latest.seq", "1")])
}

fn Site.marks_every_reading(self) {
  @upload([(1, "0.3"), (4, "0.3")], "pier-5")
  for seq in [1, 4] { expect send_mark(@eve, "pier-5", seq).status() == 200 }
  expect_fields(@status("pier-5"), [
    ("readings", "2"),
    ("missing", "0"),
    ("latest", "null"),
    ("spurious", "[1,4]"),
  ])
}

test "the owner's sixteen cases, in order" {
  with_server(() => {
    site = Site.set_up()
    site.counts_readings()
    site.sets_a_watch()
    site.raises_an_alarm()
    site.signs_off_a_late_breach()
    site.outlasts_a_kill()
    site.replaces_the_watch()
    site.notices_silence()
    site.keeps_a_huge_growth_exact()

    site.keeps_sheet_and_acknowledgment(site.marks_a_high_number())
    site.keeps_marks_and_baselines_apart()
    site.marks_and_unmarks_the_peak()
    site.refuses_strange_marks()
    site.still_raises_an_alarm()
    site.runs_out_of_marks()
    site.marks_every_reading()
  })
}
