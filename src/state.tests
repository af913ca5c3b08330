// These tests break each rule on purpose. The routes never do, so nothing else would notice if a
// rule were weakened or removed.
import time

fn reading(width_mm: series.Millimeters) -> series.Reading {
  series.Reading { taken_at: time.Timestamp.of(Moment.epoch()), width_mm }
}

fn watch(number: Size, breaches: Size, signed_off: Size, limit_mm: tallies.Limit = 1) -> Watch {
  threshold = tallies.Threshold { baseline_seq: 1, baseline_mm: 0.41, limit_mm }
  tally = Tally { threshold, through: series.last_seq, breaches }
  Watch { number, silent_after_s: 60, set_at: Moment.epoch(), tally, signed_off }
}

// Returns whether the rules let this caller make this edit. At the start, pier-1 is north's gauge
// and has one reading, and a watch with two breaches.
fn is_allowed(
  caller_id: Str,
  role: Int = 0,
  signed_off: Size = 1,
  make_edit: fn(edit State),
) -> Bool {
  var before = State {}
  before.gauges.put("pier-1", Gauge { bridge: "Mill Lane", logger: "north" })
  before.logger_keys.put("north", "n")
  before.logger_keys.put("south", "s")
  before.readings.put(("pier-1", 1), reading(0.41))
  before.watches.put("pier-1", watch(1, breaches: 2, signed_off))

  var after = copy before, tx = saved_state.fake_tx(caller_id, Moment.epoch(), role)
  make_edit(edit after)
  saved_state.run_rules(before, after, edit tx)
  tx.broken_rule is none
}

test "only a gauge's own logger can add readings to it" {
  expect is_allowed("key:n", state => state.readings.put(("pier-1", 2), reading(0.42)))
  expect not is_allowed("key:n", state => state.readings.put(("pier-2", 2), reading(0.42)))
  for other in ["key:s", "key:", "n", ""] {
    expect not is_allowed(other, state => state.readings.put(("pier-1", 2), reading(0.42)))
  }
}

test "not even its own logger can change or remove a reading" {
  expect not is_allowed("key:n", state => state.readings.put(("pier-1", 1), reading(0.42)))
  expect not is_allowed("key:n", state => state.readings.remove(("pier-1", 1)))
}

test "a logger can't give itself a gauge or another's key" {
  stolen = Gauge { bridge: "Mill Lane", logger: "south" }
  expect not is_allowed("key:s", state => state.gauges.put("pier-1", stolen))
  expect not is_allowed("key:s", state => state.logger_keys.put("north", "s"))
}

test "an admin can make each change to gauges and keys, and nobody else can make any" {
  role = each(0, admin_role)
  gauge = Gauge { bridge: "Mill Lane", logger: "south" }
  verdicts = [
    is_allowed("ann", role, state => state.gauges.put("pier-1", gauge)),
    is_allowed("ann", role, state => state.gauges.put("pier-2", gauge)),
    is_allowed("ann", role, state => state.logger_keys.put("north", "other")),
    is_allowed("ann", role, state => state.logger_keys.put("east", "e")),
    is_allowed("ann", role, state => state.logger_keys.remove("north")),
  ]

  expect verdicts == List.filled(5, role == admin_role)
}

test "not even an admin can add, change or remove a reading" {
  seq = each(1, 2)
  expect not is_allowed("ann", admin_role, state => state.readings.put(("pier-1", seq), reading(9)))
  expect not is_allowed("ann", admin_role, state => state.readings.remove(("pier-1", 1)))
}

test "not even an admin can remove a gauge" {
  expect not is_allowed("ann", admin_role, state => state.gauges.remove("pier-1"))
}

test "not even an admin can remove or replace a watch in alarm, or take a breach from it" {
  expect not is_allowed("ann", admin_role, state => state.watches.remove("pier-1"))
  for other in [watch(2, 2, 0), watch(1, 2, 0, limit_mm: 9), watch(1, 1, 0)] {
    expect not is_allowed("ann", admin_role, state => state.watches.put("pier-1", other))
  }

  expect is_allowed("key:n", state => state.watches.put("pier-1", watch(1, 3, 1)))
}

fn may_sign_off(gauge: Str, signed: Watch, at: Moment? = Moment.epoch()) -> Bool {
  is_allowed("ann", state => {
    state.watches.put(gauge, signed)
    if at is some(time) {
      state.last_sign_offs.put(gauge, SignOff { by: "ann", at: time, note: "Seen" })
    }
  })
}

test "a sign-off has to be recorded, and can only clear breaches that were already there" {
  expect may_sign_off("pier-1", watch(1, 2, 2))
  expect not may_sign_off("pier-1", watch(1, 2, 2), at: none)
  expect not may_sign_off("pier-1", watch(1, 2, 2), at: Moment.epoch() - 1h)
  expect not may_sign_off("pier-1", watch(1, 3, 3))
  expect not may_sign_off("pier-2", watch(1, 1, 1))
}

fn may_mark(signed_off: Size, take marked: Watch) -> Bool {
  marked.tally.marks = [2]
  is_allowed("ann", 0, signed_off, state => state.watches.put("pier-1", marked))
}

test "a marked breach takes its sign-off with it, under a new number, and never ends an alarm" {
  expect may_mark(2, watch(2, 1, 1))
  expect not may_mark(2, watch(1, 1, 1)) and not may_mark(2, watch(1, 1, 0))
  expect not may_mark(2, watch(2, 2, 1)) and not may_mark(2, watch(2, 1, 1, limit_mm: 9))
  expect not may_mark(1, watch(2, 1, 1)) and not may_mark(1, watch(2, 1, 0))
  expect not is_allowed("ann", 0, 2, state => state.watches.put("pier-1", watch(2, 1, 1)))
}
