// The routes by which engineers set and remove watches.
import error
import json { Json }
import server/http { Request, Response, SignedIn }
import server/verbs { Verbs }
import ./entries
import ./series { Seq }
import ./state { database, State }
import ./statuses { status_of }
import ./watches { Limit, Silence, Threshold, Watch }

pub fn add_routes(edit router: http.Router<Text>) {
  router.write("DELETE /gauges/:gauge/watch", delete_watch)

  // Only on a route with a time limit of its own may a change compute for more than a second.
  router.with(http.Options { time_limit: 5m }, group => {
    group.write("PUT /gauges/:gauge/watch", put_watch)
  })
}

data NewWatch is Json { baseline_seq: Seq, limit_mm: json.RawJson, silent_after_s: Silence }

fn put_watch(caller: SignedIn<Text>, request: Request, gauge: Str, new: NewWatch) -> Response {
  limit_mm = error.check_field("limit_mm", limit_of(new.limit_mm), "must be a width above 0")
  database.write(request, caller, (state, tx) => {
    start_watch(edit state, gauge, new.baseline_seq, limit_mm, new.silent_after_s, tx.now)
    http.json_of(200, status_of(state, gauge, tx.now))
  })
}

fn limit_of(sent: json.RawJson) -> Limit? {
  doc = json.parse(sent.text()) catch _ { return none }
  Limit.of(try entries.width_of(doc.root()))
}

// The series is read in the change that saves the watch, so no upload can come between the two.
fn start_watch(
  edit state: State,
  gauge: Str,
  baseline_seq: Seq,
  limit_mm: Limit,
  silent_after_s: Silence,
  now: Moment,
) {
  if not state.gauges.has(gauge) { fail error.not_found() }
  if state.watches.get(gauge) is some(current) and current.is_in_alarm() { fail in_alarm() }
  baseline = state.readings.get((gauge, baseline_seq))
    else fail error.conflict("the baseline has to be a stored reading", code: "no_baseline")

  threshold = Threshold { baseline_seq, baseline_mm: baseline.width_mm, limit_mm }
  tally = watches.tally_of(state.readings, gauge, threshold)
  number = (state.watches_set.get(gauge) else 0) + 1
  state.watches_set.put(gauge, number)
  state.watches.put(gauge, Watch { number, threshold, silent_after_s, set_at: now, tally })
}

fn delete_watch(caller: SignedIn<Text>, request: Request, gauge: Str) -> Response {
  database.write(request, caller, (state, _) => {
    if error.found(state.watches.get(gauge)).is_in_alarm() { fail in_alarm() }
    state.watches.remove(gauge)
    http.empty(204)
  })
}

fn in_alarm() -> error.Error {
  error.conflict("the watch's breaches have to be signed off first", code: "in_alarm")
}
