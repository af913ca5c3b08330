import ./tallies { Tally, Threshold }

const set_at = Moment.from_seconds(1000)

// Pier-1 has a watch on reading 1, for a minute's silence.
fn watched(quiet_since: Moment?, last_stored_at: Moment?) -> State {
  tally = Tally(Threshold { baseline_seq: 1, baseline_mm: 0, limit_mm: 1 }, [])
  var state = State {}
  state.watches.put("pier-1", Watch { number: 1, silent_after_s: 60, set_at, tally, quiet_since })
  if last_stored_at is some(at) { state.last_stored_at.put("pier-1", at) }
  state
}

fn expect_quiet_since(state: State, since: Moment) {
  expect not is_silent(state, "pier-1", since - 1h)
  expect not is_silent(state, "pier-1", since + 59_999ms)
  expect is_silent(state, "pier-1", since + 60s)
}

test "silence begins at the very moment that its time has passed" {
  // A gauge whose readings are all from an older release has no time of last storing.
  last_stored_at: Moment? = each(none, some(set_at - 10s), some(set_at + 10s))
  since = last_stored_at else set_at

  // A watch that an older release saved may have no `quiet_since`.
  var state = watched(quiet_since: each(some(since), none), last_stored_at)
  expect_quiet_since(state, since)
  record_upload(edit state, "pier-1", [0], since + 30s)
  expect_quiet_since(state, since)
  record_upload(edit state, "pier-1", [2], since + 40s)
  expect_quiet_since(state, since + 40s)
}
