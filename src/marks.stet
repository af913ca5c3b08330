// The routes by which engineers mark a reading as spurious, so that statuses ignore it.
import error
import server/http { Request, Response, SignedIn }
import server/verbs { Verbs }
import ./drafts
import ./series { Marks, Seq, max_marks }
import ./state { database, State }
import ./statuses { status_of }
import ./tallies { adds_mark }
import ./watches { in_alarm }

pub fn add_routes(edit router: http.Router<Text>) {
  router.with(http.Options { time_limit: drafts.time_limit }, group => {
    group.write("PUT /gauges/:gauge/spurious/:seq", put_mark)
    group.write("DELETE /gauges/:gauge/spurious/:seq", delete_mark)
  })
}

fn put_mark(caller: SignedIn<Text>, request: Request, gauge: Str, seq: Seq) -> Response {
  drafts.draft_then_write(
    request,
    caller,
    gauge,
    state => draft(edit state, gauge, seq),
    (state, _) => mark(edit state, gauge, seq),
  )
}

// Only a mark on the peak needs the series read again, to find the next widest. This takes a step
// through it, and returns whether to go on.
fn draft(edit state: State, gauge: Str, seq: Seq) -> Bool {
  claim identical(state, State { ..old state, draft_tallies: state.draft_tallies })

  watch = state.watches.get(gauge) else return false
  if watch.tally.peak?.seq != seq { return false }

  marks = marks_with(state, gauge, seq) catch _ { return false }
  drafts.advance(edit state, gauge, watch.tally.threshold, marks)
}

fn mark(edit state: State, gauge: Str, seq: Seq) {
  claim changes_only_statuses(old state, state, gauge)
  claim if succeeds and (old state).is_valid() { state.is_valid() }
  claim if (old state).marks_of(gauge).has(seq) {
    succeeds and identical(state, old state)
  } else if succeeds {
    adds_mark((old state).marks_of(gauge), state.marks_of(gauge), seq)
  }

  // A new mark is refused for just these reasons. The 100 is written out so that a mistake in
  // `max_marks` breaks the proof.
  claim if not (old state).marks_of(gauge).has(seq) {
    row = (old state).readings.row((gauge, seq))
    is_needed = (old state).watches.row(gauge) is some(was)
      and (seq == was.tally.threshold.baseline_seq
        or (was.is_in_alarm()
          and seq > was.tally.threshold.baseline_seq
          and was.tally.threshold.reaches_limit(row)))
    fails == (row is none or is_needed or (old state).marks_of(gauge).size == 100)
  }

  // It neither ends an alarm nor starts one, and leaves no sign-off over for a later breach.
  claim if succeeds and (old state).watches.row(gauge) is some(was) {
    state.watches.row(gauge) is some(watch)
      and watch.tally.breaches - watch.signed_off == was.tally.breaches - was.signed_off
  }

  if state.marks_of(gauge).has(seq) { return }

  marks = marks_with(state, gauge, seq)
  if state.watches.get(gauge) is some(was) {
    spec var redone = was.tally
    var peak = was.tally.peak
    if peak?.seq == seq {
      tally = drafts.finish(edit state, gauge, was.tally.threshold, marks)
      spec redone = tally
      peak = tally.peak
    }

    watch = was.without(seq, stored_reading(state, gauge, seq), marks, peak)
    prove if (old state).is_valid() { watch.tally.is_true_of(state.readings, gauge) } by {
      tallies.marking(was.tally, watch.tally, redone, seq, state.readings, gauge)
    }

    state.watches.put(gauge, watch)
    state.watches_set.put(gauge, watch.number)
  }

  state.marks.put(gauge, marks)
}

// Returns the gauge's marks with one more. Fails if that reading can't be marked.
fn marks_with(state: State, gauge: Str, seq: Seq) -> Marks {
  claim if succeeds and not state.marks_of(gauge).has(seq) {
    adds_mark(state.marks_of(gauge), result, seq)
  }

  reading = stored_reading(state, gauge, seq)
  watch = state.watches.get(gauge)
  if watch?.tally.threshold.baseline_seq == seq {
    fail error.conflict("the watch's baseline can't be marked", code: "is_baseline")
  }

  marks = state.marks_of(gauge)
  if marks.size == max_marks {
    fail error.conflict("a gauge may have at most {max_marks} marks", code: "too_many_marks")
  }

  // Only a sign-off ends an alarm. It records just a count, so any breach may be an unseen one.
  if watch is some(set) and set.is_in_alarm() and set.tally.threshold.is_breached_by(seq, reading) {
    fail in_alarm()
  }

  (marks + [seq]).sorted()
}

fn delete_mark(caller: SignedIn<Text>, request: Request, gauge: Str, seq: Seq) -> Response {
  drafts.in_turn(request, () => {
    database.write(request, caller, (state, tx) => {
      unmark(edit state, gauge, seq)
      http.json_of(200, status_of(state, gauge, tx.now))
    })
  })
}

fn unmark(edit state: State, gauge: Str, seq: Seq) {
  claim changes_only_statuses(old state, state, gauge)
  claim if succeeds and (old state).is_valid() { state.is_valid() }
  claim fails == ((old state).readings.row((gauge, seq)) is none)
  claim if succeeds and (old state).marks_of(gauge).has(seq) {
    adds_mark(state.marks_of(gauge), (old state).marks_of(gauge), seq)
  } else {
    identical(state, old state)
  }

  _ = stored_reading(state, gauge, seq)
  if not state.marks_of(gauge).has(seq) { return }

  marks: Marks = state.marks_of(gauge).filter(other => other != seq)
  _ = state.watches.update(
    gauge,
    watch => watch.tally.add_unmarked(state.readings, gauge, seq, marks),
  )
  state.marks.put(gauge, marks)
}

fn stored_reading(state: State, gauge: Str, seq: Seq) -> series.Reading {
  error.found(state.readings.get((gauge, seq)))
}

// Nothing changes that a sheet or an acknowledgment is made from, nor another gauge's status.
spec fn changes_only_statuses(before: State, after: State, gauge: Str) -> Bool {
  same_tables = identical(after, State {
    ..before,
    watches: after.watches,
    watches_set: after.watches_set,
    marks: after.marks,
    draft_tallies: after.draft_tallies,
  })

  same_tables and every other: Text {
    if other != gauge {
      after.marks.row(other) == before.marks.row(other)
        and after.watches.row(other) == before.watches.row(other)
    }
  }
}
