// What an upload has to do, one subject at a time. `accept` claims each of these. `stored` has the
// numbers that were new.
part of uploads

spec fn changes_only_upload_tables(before: State, after: State) -> Bool {
  identical(after, State {
    ..before,
    key_stored_at: after.key_stored_at,
    readings: after.readings,
    last_stored_at: after.last_stored_at,
    watches: after.watches,
    draft_tallies: after.draft_tallies,
  })
}

// The good readings go into that gauge's series, and the acknowledgment says what became of them.
// It lists the bad ones too, and so reports each entry once.
spec fn Acknowledgment.is_true_of(
  self,
  before: series.Readings,
  after: series.Readings,
  gauge: Str,
  batch: [Entry],
) -> Bool {
  Merged { stored, duplicates, conflicts } = @merged.value
  series.is_merged(before, after, gauge, good_readings(batch))
    and @merged.value.is_true_of(before, after, gauge, good_readings(batch))
    and entries.lists_bad_entries(@rejected, batch)
    and stored.size + duplicates.size + conflicts.size + @rejected.size == batch.size
}

spec fn overfills(readings: series.Readings, gauge: Str, batch: [Sent], quota: Int) -> Bool {
  new_count = series.count_new(readings, gauge, batch)
  new_count > 0 and series.series_size(readings, gauge) + new_count > quota
}

spec fn sets_last_stored_at(before: State, after: State, gauge: Str, now: Moment) -> Bool {
  after.last_stored_at.row(gauge) == some(now)
    and after.last_stored_at.differs_only_at(before.last_stored_at, gauge)
}

spec fn keeps_other_watches(before: State, after: State, gauge: Str) -> Bool {
  every other: Text {
    if other != gauge { after.watches.row(other) == before.watches.row(other) }
  }
}

// The key is on record as used by `now`, and no key's record goes back.
spec fn records_key_use(before: State, after: State, caller_id: Str, now: Moment) -> Bool {
  after.key_stored_at.differs_only_at(before.key_stored_at, caller_id)
    and after.key_stored_at.row(caller_id) is some(used_at)
    and used_at >= now
    and if before.key_stored_at.row(caller_id) is some(earlier) { used_at >= earlier }
}

// A breach that's acknowledged as stored leaves its gauge in alarm, whatever had been signed off.
spec fn raises_alarm_for_breaches(before: State, after: State, gauge: Str, stored: [Int]) -> Bool {
  if before.is_valid() and before.watches.row(gauge) is some(was) {
    threshold = was.tally.threshold
    every seq in stored {
      if seq > threshold.baseline_seq
          and threshold.reaches_limit(after.readings.row((gauge, seq))) {
        after.watches.row(gauge) is some(watch) and watch.tally.breaches > watch.signed_off
      }
    }
  }
}

// A reading that's stored above the baseline restarts the watch's silence. After any other upload,
// the gauge turns silent just when it would have.
spec fn restarts_silence_above_baseline(
  before: State,
  after: State,
  gauge: Str,
  stored: [Int],
  now: Moment,
) -> Bool {
  if before.watches.row(gauge) is some(was) {
    restarts = any seq in stored { seq > was.tally.threshold.baseline_seq }
    after.watches.row(gauge) is not none and every later: Moment {
      silence.is_silent(after, gauge, later)
        == if restarts {
          later - now >= Duration.from_seconds(was.silent_after_s)
        } else {
          silence.is_silent(before, gauge, later)
        }
    }
  }
}
