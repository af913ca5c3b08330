// The route that loggers send their batches to.
part upload_specs

import error
import format { Flat }
import json { Json }
import settings
import server/http { Request, Response, SignedIn }
import server/rules
import server/saved_state
import server/verbs { Verbs }
import ./entries { Entry, Rejection, good_readings }
import ./loggers
import ./series { Merged, Sent }
import ./silence
import ./state { database, State }
import ./tallies

pub fn add_routes(edit router: http.Router<Text>) {
  // A busy server skips a queued write whose client has left, and it can't tell that from a
  // half-close. `:finish` has it run the write anyway.
  options = http.Options { caller_kinds: ["team_key"], max_body: 1 << 20, slow: :finish }
  router.with(options, group => group.write("POST /gauges/:gauge/readings", upload))
}

data Acknowledgment is Json { merged: Flat<Merged>, rejected: List<Rejection> }

// Only tests give another value.
pub data Quota {
  // This keeps one faulty logger from filling the disk. It's a reading a minute for 19 years.
  readings_per_gauge: Int = 10_000_000,
}

// The store syncs the change to disk before the acknowledgment is sent.
fn upload(caller: SignedIn<Text>, request: Request, gauge: Str, body: http.Body) -> Response {
  // `accept` gets the gauge in the path, all of the batch, and the server's own quota.
  claim before accept(_, _, given_gauge, given_batch, given_quota, _) {
    given_gauge == gauge
      and (any entries.read_batch(bytes) returned sent {
        bytes == body.bytes and given_batch == sent
      })
      and any settings.Given<Quota>.get returned set { given_quota == set.readings_per_gauge }
  }

  // The store is told never to replay an earlier reply in place of running the change.
  claim before saved_state.Database<State>.write<rules.Actor<Text>>(_, _, author, _) {
    last rules.Actor<Text>.ignore_idempotency_key returned ignoring and identical(author, ignoring)
  }

  // Nothing is acknowledged unless the store has taken the change. Nothing that can be read is
  // refused before it has tried.
  claim if succeeds {
    last saved_state.Database<State>.write returned reply and identical(result, reply)
  } else {
    (any saved_state.Database<State>.write failed refusal { fails e and identical(e, refusal) })
      or (any entries.read_batch failed refusal { fails e and identical(e, refusal) })
  }

  batch = entries.read_batch(body.bytes)

  // Sequence numbers already make a resend safe. A replayed reply would report old readings as
  // newly stored, and a logger that reused a key would have its new ones refused.
  logger = rules.caller(caller).ignore_idempotency_key()
  quota = settings.Given<Quota>.get().readings_per_gauge
  database.write(request, logger, (state, tx) => {
    claim if succeeds {
      series.is_merged((old state).readings, state.readings, gauge, good_readings(batch))
    }

    // `accept` alone decides, for this caller, and the reply is its acknowledgment.
    claim accept.calls.size == 1 and fails == (accept failed _)
    claim every accept failed refusal { fails e and identical(e, refusal) }
    claim before accept(_, caller_id, _, _, _, now) {
      caller_id == (old tx).user_id and now == (old tx).now
    }

    claim before http.json_of<Acknowledgment>(status, sent) {
      status == 200 and last accept returned acknowledgment and sent == acknowledgment
    }

    claim if succeeds {
      last http.json_of<Acknowledgment> returned reply and identical(result, reply)
    }

    http.json_of(200, accept(edit state, tx.user_id, gauge, batch, quota, tx.now))
  })
}

// A gauge that isn't registered is refused as another logger's is, so a key can't probe for names.
fn not_your_gauge() -> error.Error {
  error.forbidden("this logger has no gauge of that name", code: "not_your_gauge")
}

// The caller's change has to be discarded if this fails, as `database.write` does.
fn accept(
  edit state: State,
  caller_id: Str,
  gauge: Str,
  batch: [Entry],
  quota: Int,
  now: Moment,
) -> Acknowledgment {
  // No route can hand over a larger batch, counting its bad entries too. The number is written out
  // so that a mistake in `entries.max_entries` breaks the proof.
  proved require batch.size <= 5000

  claim changes_only_upload_tables(old state, state)
  claim if succeeds and (old state).is_valid() { state.is_valid() }
  claim if succeeds {
    result.is_true_of((old state).readings, state.readings, gauge, batch)
  }

  claim if succeeds {
    stored = result.merged.value.stored
    if stored.is_empty() {
      identical(state, old state)
    } else {
      series.series_size(state.readings, gauge) <= quota
        and sets_last_stored_at(old state, state, gauge, now)
        and keeps_other_watches(old state, state, gauge)
        and records_key_use(old state, state, caller_id, now)
        and raises_alarm_for_breaches(old state, state, gauge, stored)
        and restarts_silence_above_baseline(old state, state, gauge, stored, now)
    }
  }

  // There are just two reasons to refuse a batch.
  claim if not (old state).is_logger_of(caller_id, gauge) {
    fails e and e.status == 403 and identical(e, not_your_gauge()) and identical(state, old state)
  } else if overfills((old state).readings, gauge, good_readings(batch), quota) {
    fails e and e.status == 409
  } else {
    succeeds
  }

  // However full its gauge is, a resend is acknowledged.
  claim if (old state).is_logger_of(caller_id, gauge) and every sent in good_readings(batch) {
    (old state).readings.row((gauge, sent.seq)) is not none
  } {
    succeeds
  }

  if not state.is_logger_of(caller_id, gauge) { fail not_your_gauge() }

  merged = add_readings(edit state, gauge, good_readings(batch), quota)
  if not merged.stored.is_empty() {
    silence.record_upload(edit state, gauge, merged.stored, now)
    loggers.record_key_use(edit state, caller_id, now)
  }

  Acknowledgment { merged: Flat(merged), rejected: entries.rejections(batch) }
}

// Merges `batch` into the gauge's series, and counts what's new in its watch and in any draft.
fn add_readings(edit state: State, gauge: Str, batch: [Sent], quota: Int) -> Merged {
  merged = series.merge(edit state.readings, gauge, batch)
  if merged.stored.is_empty() { return merged }
  if state.readings.count_under(gauge) > quota {
    fail error.conflict("a gauge may have at most {quota} readings", code: "gauge_full")
  }

  proof tallies.merging(merged, (old state).readings, state.readings, gauge, batch)
  stored = merged.stored
  _ = state.watches.update(gauge, watch => watch.tally.add_stored(state.readings, gauge, stored))
  _ = state.draft_tallies.update(gauge, draft => draft.add_stored(state.readings, gauge, stored))
  merged
}
