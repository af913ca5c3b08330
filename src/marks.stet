// The routes by which engineers mark a reading as spurious, so that statuses ignore it.
import error
import server/http { Request, Response, SignedIn }
import server/verbs { Verbs }
import ./series { Marks, Seq, max_marks }
import ./state { database, State }
import ./statuses { status_of }

pub fn add_routes(edit router: http.Router<Text>) {
  router.write("PUT /gauges/:gauge/spurious/:seq", put_mark)
  router.write("DELETE /gauges/:gauge/spurious/:seq", delete_mark)
}

fn put_mark(caller: SignedIn<Text>, request: Request, gauge: Str, seq: Seq) -> Response {
  database.write(request, caller, (state, tx) => {
    mark(edit state, gauge, seq)
    http.json_of(200, status_of(state, gauge, tx.now))
  })
}

fn mark(edit state: State, gauge: Str, seq: Seq) {
  if not state.readings.has((gauge, seq)) { fail error.not_found() }
  marks = state.marks_of(gauge)
  if marks.has(seq) { return }

  if state.watches.get(gauge) is some(watch) and watch.tally.threshold.baseline_seq == seq {
    fail error.conflict("the watch's baseline can't be marked", code: "is_baseline")
  }

  if marks.size == max_marks {
    fail error.conflict("a gauge may have at most {max_marks} marks", code: "too_many_marks")
  }

  state.marks.put(gauge, (marks + [seq]).sorted())
}

fn delete_mark(caller: SignedIn<Text>, request: Request, gauge: Str, seq: Seq) -> Response {
  database.write(request, caller, (state, tx) => {
    unmark(edit state, gauge, seq)
    http.json_of(200, status_of(state, gauge, tx.now))
  })
}

fn unmark(edit state: State, gauge: Str, seq: Seq) {
  if not state.readings.has((gauge, seq)) { fail error.not_found() }
  marks = state.marks_of(gauge)
  if not marks.has(seq) { return }

  state.marks.put(gauge, marks.filter(other => other != seq))
}
