// Tallies a gauge's series in many short changes. Uploads that waited behind a few long ones would
// run out of time.
import error
import semaphore
import settings
import tasks
import server/http { Request, Response, SignedIn }
import ./series { Marks, PageSize }
import ./state { database, State }
import ./statuses { status_of }
import ./tallies { Tally, Threshold }

// A full gauge takes seconds to read, and others may be ahead of it.
pub const time_limit = 5m

// Only tests give another value. This one takes about as long as storing a full batch.
pub data Pace { readings_per_step: PageSize = 100_000 }

fn readings_per_step() -> PageSize { settings.Given<Pace>.get().readings_per_step }

pub locked port Turns = semaphore.Semaphore

// Runs `draft`, a change at a time, for as long as it says to go on. Then makes `change`, and
// replies with the gauge's status. `draft` has to leave any refusal to `change`, since the request
// may be a repeat that's owed its first reply.
pub fn draft_then_write(
  request: Request,
  caller: SignedIn<Text>,
  gauge: Str,
  draft: fn(edit State) -> Bool,
  change: fn(edit State, Moment) fails error.Error,
) -> Response {
  in_turn(request, () => {
    var has_more = true
    while has_more {
      has_more = database.change(caller, (state, _) => draft(edit state))
    }

    database.write(request, caller, (state, tx) => {
      change(edit state, tx.now)
      http.json_of(200, status_of(state, gauge, tx.now))
    })
  })
}

// Requests that make a draft or could spoil one run one at a time, so that two on a gauge don't
// keep replacing each other's.
pub fn in_turn(request: Request, respond: fn() -> Response fails error.Error) -> Response {
  semaphore.with_permit(Turns, () => keep_503(request, respond)) catch tasks.CancelReason(_) {
    fail error.unavailable("the request didn't get its turn")
  }
}

// The server counts a draft's step as something saved, though no status shows it, and would turn a
// later failure with 503 into 500 `unsure`. It sends a response as it is. A status changes only in
// a request's last change, so if the one that failed had no effect, nor did the request.
fn keep_503(request: Request, respond: fn() -> Response fails error.Error) -> Response {
  respond() catch e {
    if e.status != 503 or not e.had_no_effect() { fail e }

    Log.line("503 for a watch, mark or unmark: {e}")
    http.coded_errors(request, e)
  }
}

// Tallies one step's readings, and returns whether there may be more.
pub fn advance(edit state: State, gauge: Str, threshold: Threshold, marks: Marks) -> Bool {
  claim identical(state, State { ..old state, draft_tallies: state.draft_tallies })
  claim if (old state).is_valid() and Tally(threshold, marks).is_true_of(state.readings, gauge) {
    state.is_valid()
  }

  var tally = tally_so_far(state, gauge, threshold, marks)
  tally.advance(state.readings, gauge, readings_per_step())
  state.draft_tallies.put(gauge, tally)
  not tally.is_complete()
}

// Removes the draft, and returns the tally of the whole series.
pub fn finish(edit state: State, gauge: Str, threshold: Threshold, marks: Marks) -> Tally {
  claim identical(state, State { ..old state, draft_tallies: state.draft_tallies })
  claim result.threshold == threshold and result.marks == marks and result.is_complete()
  claim if (old state).is_valid() and Tally(threshold, marks).is_true_of(state.readings, gauge) {
    state.is_valid() and result.is_true_of(state.readings, gauge)
  }

  var tally = tally_so_far(state, gauge, threshold, marks)

  // The draft is complete, unless what stood in its way has only just gone.
  while not tally.is_complete() {
    // Each step leaves the tally true of the readings that it has reached.
    invariant if state.is_valid() and Tally(threshold, marks).is_true_of(state.readings, gauge) {
      tally.is_true_of(state.readings, gauge)
    }

    tally.advance(state.readings, gauge, readings_per_step())
  }

  state.draft_tallies.remove(gauge)
  tally
}

fn tally_so_far(state: State, gauge: Str, threshold: Threshold, marks: Marks) -> Tally {
  if state.draft_tallies.get(gauge) is some(drafted)
      and drafted.threshold == threshold
      and drafted.marks == marks {
    drafted
  } else {
    Tally(threshold, marks)
  }
}
