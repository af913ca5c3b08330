// Runs generated histories on the real server and on a plain list, and compares every answer.
import json
import server/scenarios { TestClient, move_clock, start }
import ./scenes {
  Stop, fit_gauge, key_last_used_at, last_stored_at, new_key, send_batch, series_seen_by, signed_in,
  with_key, with_quota,
}

with scenarios

// There are few of each thing, so that steps often meet. One gauge's name begins with the other's.
type Logger = north | south

table Pier | gauge: Str {
  first    | "pier-1"
  second   | "pier-10"
}

// `kept` is what a sheet shows, or none for a width that's rejected.
table Width | text: Str   | kept: Str? {
  narrow    | "-0.5"      | "-0.5"
  wide      | "0.41"      | "0.41"
  noisy     | "0.4099995" | "0.41"
  unknown   | "null"      | none
}

type Number = Int where 8 <= it <= 12
type Batch = List<(Number, Width)> where it.size <= 5
const quota = 4

type Step =
  | upload(Pier, Batch)  // by the gauge's own logger
  | upload_by(Logger, Pier, Batch)
  | replace_key(Logger)
  | revoke_key(Logger)
  | hand_over(Pier, Logger)
  | restart(Stop)
  | set_clock_back

type Steps = List<Step> where it.size <= 20

// What has been done with a logger's current key.
type KeyUse = unused | used | stored(latest: Moment)

data Model {
  key_uses: List<KeyUse> = [:unused, :unused],  // for each logger
  loggers: List<Logger> = [:north, :south],     // for each pier
  has_key: List<Bool> = [true, true],           // for each logger
  accepted: List<(Pier, Int, Text)> = [],       // every good reading of every acknowledged batch
}

fn Model.width_of(self, pier: Pier, number: Int) -> Text? {
  (try @accepted.first_where(reading => reading.0 == pier and reading.1 == number)).2
}

fn Model.series(self, pier: Pier) -> List<(Int, Text)> {
  [8, 9, 10, 11, 12].filter_map(number => (number, try @width_of(pier, number)))
}

data Rejected is json.Json { index: Int, field: Text }

// Returns the acknowledgment, or the status of a refusal.
fn Model.upload(edit self, logger: Logger, pier: Pier, batch: Batch) -> Text {
  if not @has_key[Int(logger)] { return "401" }
  if @loggers[Int(pier)] != logger { return "403" }

  var after = copy self, stored = List<Int>(), duplicates = List<Int>(), conflicts = List<Int>()
  var rejected = List<Rejected>()
  for index, (number, sent) in batch {
    width = sent.kept else {
      rejected.push(Rejected { index, field: "width_mm" })
      continue
    }

    match after.width_of(pier, number) {
      none => stored.push(number)
      some(first) => if first == width { duplicates.push(number) } else { conflicts.push(number) }
    }

    after.accepted.push((pier, number, width))
  }

  if after.series(pier).size > quota { return "409" }
  @accepted = after.accepted
  json.object()
    .put("stored", stored)
    .put("duplicates", duplicates)
    .put("conflicts", conflicts)
    .put("rejected", rejected)
    .finish()
}

fn answer_to(key: Str, pier: Pier, batch: Batch) -> Text {
  readings = batch.map(((number, width)) => (Int(number), width.text))
  reply = send_batch(with_key("logger", key), pier.gauge, readings)
  if reply.status() == 200 { reply.body } else { "{reply.status()}" }
}

fn Model.expect_upload(
  edit self,
  admin: TestClient,
  key: Str,
  logger: Logger,
  pier: Pier,
  batch: Batch,
) {
  size_before = @series(pier).size
  expect answer_to(key, pier, batch) == @upload(logger, pier, batch)

  so_far = @key_uses[Int(logger)]
  if @series(pier).size > size_before {
    at = last_stored_at(admin, pier.gauge)
    @key_uses[Int(logger)] = :stored(if so_far is :stored(earlier) { max(earlier, at) } else { at })
  } else if so_far is :unused and @has_key[Int(logger)] {
    @key_uses[Int(logger)] = :used
  }
}

fn Model.expect_key_uses(self, admin: TestClient) {
  for logger in Logger.all {
    listed = key_last_used_at(admin, logger.name)
    match @key_uses[Int(logger)] {
      :unused => expect listed is none
      :used => {}  // It may show late, or be lost.
      :stored(latest) => expect listed is some(at) and at >= latest
    }
  }
}

fn check_history(steps: [Step]) {
  with_quota(quota, () => {
    admin = signed_in("admin")
    var model = Model {}, ended_keys = List<Text>()
    var keys = Pier.all.map(pier => fit_gauge(admin, pier.gauge, model.loggers[Int(pier)].name))
    for step in steps {
      match step {
        :upload(pier, batch) => {
          logger = model.loggers[Int(pier)]
          model.expect_upload(admin, keys[Int(logger)], logger, pier, batch)
        }
        :upload_by(logger, pier, batch) => {
          model.expect_upload(admin, keys[Int(logger)], logger, pier, batch)
        }
        :replace_key(logger) => {
          ended_keys.push(replace(edit keys[Int(logger)], new_key(admin, logger.name)))
          model.has_key[Int(logger)] = true
          model.key_uses[Int(logger)] = :unused
        }
        :revoke_key(logger) => {
          expect admin.delete("/loggers/{logger.name}/key").status()
            == if model.has_key[Int(logger)] { 204 } else { 404 }
          model.has_key[Int(logger)] = false
          model.key_uses[Int(logger)] = :unused
        }
        :hand_over(pier, logger) => {
          amendment = json.object().put("bridge", "Mill Lane").put("logger", logger.name)
          expect admin.put("/gauges/{pier.gauge}", amendment.finish()).status() == 204
          model.loggers[Int(pier)] = logger
        }
        :restart(stop) => {
          stop.run()
          start([])
        }
        :set_clock_back => move_clock(-1h)
      }

      model.expect_key_uses(admin)
      for pier in Pier.all {
        expect series_seen_by(admin, pier.gauge) == model.series(pier)
      }
    }

    for key in ended_keys { expect answer_to(key, :first, []) == "401" }
  })
}

test "the server agrees with a plain list, whatever loggers and the admin do" (steps: Steps) {
  set_time_limit(120s)
  check_history(steps)
}

test "the server agrees with it on a gauge that's handed away and back, and fills up" {
  check_history([
    :upload(:first, [(10, :wide), (9, :narrow)]),
    :hand_over(:first, :south),
    :upload_by(:north, :first, [(8, :wide)]),
    :revoke_key(:north),
    :upload(:first, [(9, :wide), (12, :wide)]),
    :hand_over(:first, :north),
    :restart(:power_loss),
    :upload(:first, [(8, :wide)]),
    :replace_key(:north),
    :upload(:first, [(8, :wide), (11, :wide)]),
    :upload(:first, [(11, :narrow), (11, :wide), (10, :wide)]),
    :upload(:second, [(8, :narrow)]),
  ])
}

test "a key's last use isn't forgotten when the clock is set back" {
  check_history([
    :upload(:first, [(8, :wide)]),
    :set_clock_back,
    :upload(:first, [(9, :wide)]),
    :restart(:kill),
  ])
}
