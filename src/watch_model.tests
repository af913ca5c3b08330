// Runs generated histories of uploads, watches, sign-offs and marks on the real server. After each
// step it works out the status afresh from the gauge's sheet, and compares the two.
import json
import server/scenarios { Reply, TestClient, start, wait }
import ./scenes {
  Stop, fit_logger, names_in, send_batch, send_mark, send_sign_off, send_unmark, series_seen_by,
  set_watch, signed_in, status_seen_by, usual_time, with_quota,
}

with scenarios

// There are few of each thing, so that ties, gaps and growths of just the limit are common.
type Number = Int where 0 <= it <= 7
type Width = Int where -1 <= it <= 2
type Limit = Int where 1 <= it <= 2
type Count = Int where 0 <= it <= 3
type Batch = List<(Number, Width)> where it.size <= 4
const quota = 7

type Step =
  | upload(Batch)
  | upload_elsewhere(Batch)
  | watch(baseline: Number, Limit)
  | remove_watch
  | sign_off(is_current: Bool, Count)
  | sign_off_all
  | mark(Number)
  | unmark(Number)
  | wait_an_hour
  | restart(Stop)

type Steps = List<Step> where it.size <= 20

// Silence begins between two whole hours, so the moments that requests take don't matter.
const silent_after_s = 90 * 60

data Watch { baseline: Int, limit: Int, quiet_hours: Int, signed_off: Int = 0 }

data Model {
  sheet: List<(Int, Int)> = [],
  marks: Set<Int> = Set(),
  watch: Watch? = none,
  watches_set: Int = 0,
  last_note: Text? = none,
  hours_since_stored: Int = 0,
}

fn Model.width_of(self, number: Int) -> Int? { (try @sheet.first_where(row => row.0 == number)).1 }

fn Model.growth_to(self, watch: Watch, width: Int) -> Int {
  width - (@width_of(watch.baseline) else panic("a baseline stays in the sheet"))
}

fn Model.unmarked(self) -> List<(Int, Int)> { @sheet.filter(row => not @marks.has(row.0)) }

fn Model.breach_numbers(self) -> List<Int> {
  watch = @watch else return []
  @unmarked()
    .filter(
      ((number, width)) => number > watch.baseline and @growth_to(watch, width) >= watch.limit
    )
    .map(row => row.0)
}

fn Model.breaches(self) -> Int { @breach_numbers().size }

fn Model.is_in_alarm(self) -> Bool { @watch is some(watch) and @breaches() > watch.signed_off }

fn Model.note_stored(edit self, number: Int) {
  @hours_since_stored = 0
  if edit @watch is some(watch) and number > watch.baseline { watch.quiet_hours = 0 }
}

// These five return the outcome that the server should give.
fn Model.set_watch(edit self, baseline: Int, limit: Int) -> Str {
  if @is_in_alarm() { return "in_alarm" }
  if @width_of(baseline) is none or @marks.has(baseline) { return "no_baseline" }
  @watch = Watch { baseline, limit, quiet_hours: @hours_since_stored }
  @watches_set += 1
  "200"
}

fn Model.remove_watch(edit self) -> Str {
  if @watch is none { return "404" }
  if @is_in_alarm() { return "in_alarm" }
  @watch = none
  "204"
}

fn Model.sign_off(edit self, number: Int, count: Int, note: Str) -> Str {
  watch = @watch else return "stale"
  if number != @watches_set or count > @breaches() { return "stale" }
  if count > watch.signed_off {
    @watch = Watch { ..watch, signed_off: count }
    @last_note = Text(note)
  }

  "200"
}

fn Model.mark(edit self, number: Int) -> Str {
  if @width_of(number) is none { return "404" }
  if @watch?.baseline == number { return "is_baseline" }
  is_breach = @breach_numbers().has(number)
  if is_breach and @is_in_alarm() { return "in_alarm" }

  @marks.add(number)
  if is_breach and @watch is some(watch) {
    @watch = Watch { ..watch, signed_off: @breaches() }
    @watches_set += 1
  }

  "200"
}

fn Model.unmark(edit self, number: Int) -> Str {
  if @width_of(number) is none { return "404" }
  @marks.retain(other => other != number)
  "200"
}

fn outcome_of(reply: Reply) -> Text {
  if reply.status() == 409 { reply.text_at("error") } else { "{reply.status()}" }
}

fn json_of(row: (Int, Int)?) -> Text {
  (seq, width_mm) = row else return "null"
  json.object().put("seq", seq).put("taken_at", usual_time).put("width_mm", width_mm).finish()
}

fn Model.expect_status(self, person: TestClient) {
  status = status_seen_by(person, "pier-1")
  rows = @unmarked()
  is_gap = List.filled_by(8, n => {
    @width_of(n) is none and rows.any(row => row.0 < n) and rows.any(row => row.0 > n)
  })

  expect status.int_at("readings") == @sheet.size
  expect status.int_at("missing") == is_gap.count(it => it)
  expect status.json_at("latest") == json_of(rows.last())
  expect status.json_at("spurious") == json.encode(@marks.keys().sorted())

  is_silent = @watch is some(set) and set.quiet_hours >= 2
  expect status.json_at("alarm") == "{@is_in_alarm()}" and status.json_at("silent") == "{is_silent}"
  expect names_in(person.get("/statuses?attention=true")).has("pier-1")
    == (@is_in_alarm() or is_silent)
  match @last_note {
    some(note) => expect status.text_at("last_sign_off.note") == note
    none => expect status.json_at("last_sign_off") == "null"
  }

  watch = @watch else {
    expect status.json_at("watch") == "null"
    return
  }

  widest_first = rows.filter(row => row.0 > watch.baseline).sorted_by(row => (-row.1, row.0))
  expect status.json_at("watch.peak") == json_of(widest_first.first())
  expect status.int_at("watch.growth_mm") == @growth_to(watch, rows[rows.size - 1].1)
  expect status.int_at("watch.breaches") == @breaches()
  expect status.int_at("watch.signed_off") == watch.signed_off
  expect status.int_at("watch.number") == @watches_set
}

fn upload(logger: TestClient, gauge: Str, batch: Batch) {
  widths = batch.map(((_, width)) => "{width}")
  readings = List.filled_by(batch.size, i => (Int(batch[i].0), widths[i][..]))
  expect outcome_of(send_batch(logger, gauge, readings)) is "200" | "gauge_full"
}

fn check_history(steps: [Step]) {
  with_quota(quota, () => {
    admin = signed_in("admin")
    north = fit_logger(admin, "pier-1", "north")
    south = fit_logger(admin, "pier-10", "south")
    var model = Model {}
    for i, step in steps {
      note = "Step {i}"
      match step {
        :upload(batch) => upload(north, "pier-1", batch)
        :upload_elsewhere(batch) => upload(south, "pier-10", batch)
        :watch(baseline, limit) => {
          expect outcome_of(set_watch(admin, "pier-1", baseline, "{limit}", silent_after_s))
            == model.set_watch(baseline, limit)
        }
        :remove_watch =>
          expect outcome_of(admin.delete("/gauges/pier-1/watch")) == model.remove_watch()
        :sign_off(is_current, count) => {
          number = if is_current { model.watches_set } else { model.watches_set - 1 }
          expect outcome_of(send_sign_off(admin, "pier-1", number, count, note))
            == model.sign_off(number, count, note)
        }
        :sign_off_all => {
          (number, count) = (model.watches_set, model.breaches())
          expect outcome_of(send_sign_off(admin, "pier-1", number, count, note))
            == model.sign_off(number, count, note)
        }
        :mark(number) => expect outcome_of(send_mark(admin, "pier-1", number)) == model.mark(number)
        :unmark(number) =>
          expect outcome_of(send_unmark(admin, "pier-1", number)) == model.unmark(number)
        :wait_an_hour => {
          wait(1h)
          model.hours_since_stored += 1
          if edit model.watch is some(watch) { watch.quiet_hours += 1 }
        }
        :restart(stop) => {
          stop.run()
          start([])
        }
      }

      sheet = series_seen_by(admin, "pier-1")
      for (number, _) in sheet {
        if model.width_of(number) is none { model.note_stored(number) }
      }

      model.sheet = sheet.map(((seq, width)) => (seq, width.to_int() else panic("it's whole")))
      model.expect_status(admin)
    }
  })
}

test "a status agrees with its sheet, whatever loggers and engineers do" (steps: Steps) {
  set_time_limit(120s)
  check_history(steps)
}

// Few generated histories would hit on a stored baseline by themselves.
test "it agrees too when the history begins with a watch" (steps: Steps) {
  set_time_limit(120s)
  opening: List<Step> = [:upload([(1, 0), (4, 0)]), :watch(1, 1)]
  check_history(opening + steps)
}

// Nor would many mark a peak or a signed-off breach.
test "it agrees too when the history begins with marks and signed-off breaches" (steps: Steps) {
  set_time_limit(120s)
  opening: List<Step> = [
    :upload([(0, 2), (1, 0), (2, 1), (3, 2)]),
    :upload([(5, 2), (7, 0)]),
    :mark(5),
    :watch(1, 1),
    :sign_off_all,
  ]

  check_history(opening + steps)
}

type Hours = List<(Number, Step)> where it.size <= 6

// Nor would many let time pass between uploads on both sides of a baseline.
test "it agrees too when a watched gauge gets a reading and another step each hour" (hours: Hours) {
  set_time_limit(120s)
  var steps: List<Step> = [:upload([(4, 0), (6, 1)]), :watch(4, 1), :sign_off_all, :wait_an_hour]
  for (number, step) in hours { steps.append([:upload([(number, 0)]), step, :wait_an_hour]) }
  check_history(steps)
}

test "it agrees on a watched gauge that fills up and goes silent" {
  check_history([
    :upload([(7, 2), (1, 0), (5, 2), (4, 1)]),
    :watch(1, 2),
    :upload([(2, 2), (3, 2), (6, 2), (0, 2)]),
    :sign_off(true, 3),
    :sign_off_all,
    :upload([(2, 2), (6, -1), (0, 2)]),
    :wait_an_hour,
    :upload([(3, 2)]),
    :restart(:power_loss),
    :wait_an_hour,
    :sign_off(true, 3),
    :remove_watch,
    :watch(6, 1),
    :sign_off(false, 1),
  ])
}
