// The routes by which engineers set and remove watches.
import error
import json { Json }
import server/http { Request, Response, SignedIn }
import server/verbs { Verbs }
import ./drafts
import ./entries
import ./series { Seq }
import ./silence
import ./state { database, State }
import ./statuses { status_of }
import ./tallies { Limit, Threshold }
import ./watches { Silence, Watch, in_alarm }

pub fn add_routes(edit router: http.Router<Text>) {
  router.write("DELETE /gauges/:gauge/watch", delete_watch)
  router.with(http.Options { time_limit: drafts.time_limit }, group => {
    group.write("PUT /gauges/:gauge/watch", put_watch)
  })
}

data NewWatch is Json { baseline_seq: Seq, limit_mm: json.RawJson, silent_after_s: Silence }

fn put_watch(caller: SignedIn<Text>, request: Request, gauge: Str, new: NewWatch) -> Response {
  limit_mm = error.check_field("limit_mm", limit_of(new.limit_mm), "must be a width above 0")
  terms = Terms { baseline_seq: new.baseline_seq, limit_mm, silent_after_s: new.silent_after_s }
  drafts.draft_then_write(
    request,
    caller,
    gauge,
    state => draft(edit state, gauge, terms),
    (state, now) => start_watch(edit state, gauge, terms, now),
  )
}

fn limit_of(sent: json.RawJson) -> Limit? {
  doc = json.parse(sent.text()) catch _ { return none }
  Limit.of(try entries.width_of(doc.root()))
}

data Terms { baseline_seq: Seq, limit_mm: Limit, silent_after_s: Silence }

// Takes a step through the series, and returns whether to go on.
fn draft(edit state: State, gauge: Str, terms: Terms) -> Bool {
  claim identical(state, State { ..old state, draft_tallies: state.draft_tallies })

  threshold = threshold_for(state, gauge, terms) catch _ { return false }
  drafts.advance(edit state, gauge, threshold, state.marks_of(gauge))
}

fn start_watch(edit state: State, gauge: Str, terms: Terms, now: Moment) {
  // It's set on the terms that were asked for, under the next number.
  claim if succeeds {
    state.watches.row(gauge) is some(watch)
      and watch.tally.threshold.baseline_seq == terms.baseline_seq
      and watch.tally.threshold.limit_mm == terms.limit_mm
      and watch.silent_after_s == terms.silent_after_s
      and watch.number == ((old state).watches_set.row(gauge) else 0) + 1
      and watch.signed_off == 0
      and watch.quiet_since == some((old state).last_stored_at.row(gauge) else now)
  }

  threshold = threshold_for(state, gauge, terms)
  tally = drafts.finish(edit state, gauge, threshold, state.marks_of(gauge))
  number = (state.watches_set.get(gauge) else 0) + 1
  state.watches_set.put(gauge, number)
  state.watches.put(gauge, Watch {
    number,
    silent_after_s: terms.silent_after_s,
    set_at: now,
    tally,
    quiet_since: silence.start_for_new_watch(state, gauge, now),
  })
}

// Fails if the watch can't be set.
fn threshold_for(state: State, gauge: Str, terms: Terms) -> Threshold {
  if not state.gauges.has(gauge) { fail error.not_found() }
  if state.watches.get(gauge) is some(current) and current.is_in_alarm() { fail in_alarm() }

  Terms { baseline_seq, limit_mm, .. } = terms
  baseline = state.readings.get((gauge, baseline_seq)) else fail no_baseline()
  if state.marks_of(gauge).has(baseline_seq) { fail no_baseline() }
  Threshold { baseline_seq, baseline_mm: baseline.width_mm, limit_mm }
}

fn no_baseline() -> error.Error {
  error.conflict("the baseline has to be a stored reading that isn't marked", code: "no_baseline")
}

fn delete_watch(caller: SignedIn<Text>, request: Request, gauge: Str) -> Response {
  database.write(request, caller, (state, _) => {
    if error.found(state.watches.get(gauge)).is_in_alarm() { fail in_alarm() }
    state.watches.remove(gauge)
    http.empty(204)
  })
}
