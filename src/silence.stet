// When a watched gauge turns silent. Its silence counts from its watch's `quiet_since`, which is
// set with the watch, and moved only by an upload that stores a reading above the baseline.
import ./state { State }
import ./watches { Watch }

pub fn is_silent(state: State, gauge: Str, now: Moment) -> Bool {
  watch = state.watches.get(gauge) else return false
  start = watch.quiet_since else start_in_older_data(watch, state.last_stored_at.get(gauge))
  now - start >= Duration.from_seconds(watch.silent_after_s)
}

// A gauge has no `last_stored_at` if its readings are all from a release that didn't record it.
pub fn start_for_new_watch(state: State, gauge: Str, now: Moment) -> Moment {
  state.last_stored_at.get(gauge) else now
}

// Records that an upload has stored these numbers. Those below the baseline can't be breaches, so
// they don't show that the crack is still being watched.
pub fn record_upload(edit state: State, gauge: Str, stored: [Int], now: Moment) {
  previous_upload_at = state.last_stored_at.get(gauge)
  state.last_stored_at.put(gauge, now)
  _ = state.watches.update(gauge, watch => {
    if stored.any(seq => seq > watch.tally.threshold.baseline_seq) {
      watch.quiet_since = now
    } else if watch.quiet_since is none {
      watch.quiet_since = start_in_older_data(watch, previous_upload_at)
    }
  })
}

// A watch that an older release saved may have no `quiet_since`, and goes on from the time that it
// counted from then. Its next upload moves `last_stored_at`, and so has to save this in the watch.
fn start_in_older_data(watch: Watch, last_stored_at: Moment?) -> Moment {
  last_stored_at else watch.set_at
}
