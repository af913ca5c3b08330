test "silence begins at the very moment that its time has passed" {
  set_at = Moment.from_seconds(1000)
  threshold = tallies.Threshold { baseline_seq: 1, baseline_mm: 0, limit_mm: 1 }
  watch = Watch { number: 1, silent_after_s: 60, set_at, tally: Tally(threshold, []) }

  // A gauge whose readings are all from an older release has no time of last storing.
  last_stored_at: Moment? = each(none, some(set_at - 10s), some(set_at + 10s))
  since = last_stored_at else set_at
  expect not watch.is_silent(last_stored_at, since - 1h)
  expect not watch.is_silent(last_stored_at, since + 59_999ms)
  expect watch.is_silent(last_stored_at, since + 60s)

  // Like one that an older release saved, this watch has no `quiet_since` yet.
  var later = watch
  later.note_upload([0], last_stored_at, since + 30s)
  expect not later.is_silent(since + 30s, since + 59_999ms)
  expect later.is_silent(since + 30s, since + 60s)
}
