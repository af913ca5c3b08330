// The route by which engineers sign off a watch's breaches.
import error
import json { Json }
import server/http { Request, Response, SignedIn }
import server/verbs { Verbs }
import ./state { database, Note, SignOff, State }
import ./statuses { status_of }
import ./watches { Watch }

pub fn add_routes(edit router: http.Router<Text>) {
  router.write("POST /gauges/:gauge/sign-off", post_sign_off)
}

// The watch's number and its count of breaches, as the engineer saw them.
data Seen is Json { watch: Int, breaches: Count, note: Note }
type Count = Int where it >= 0

fn post_sign_off(caller: SignedIn<Text>, request: Request, gauge: Str, seen: Seen) -> Response {
  database.write(request, caller, (state, tx) => {
    author = tx.members.get(tx.user_id) else panic("the store has just checked the caller")
    sign_off(edit state, gauge, seen, author.name, tx.now)
    http.json_of(200, status_of(state, gauge, tx.now))
  })
}

fn sign_off(edit state: State, gauge: Str, seen: Seen, author: Str, now: Moment) {
  // It clears no more than the engineer saw, and only of the watch that they saw.
  claim if succeeds {
    (old state).watches.row(gauge) is some(was)
      and was.number == seen.watch
      and state.watches.row(gauge)
        == some(Watch { ..was, signed_off: max(was.signed_off, seen.breaches) })
  }

  if not state.gauges.has(gauge) { fail error.not_found() }
  watch = state.watches.get(gauge) else fail stale()
  if seen.watch != watch.number or seen.breaches > watch.tally.breaches { fail stale() }
  if seen.breaches <= watch.signed_off { return }

  state.watches.put(gauge, Watch { ..watch, signed_off: seen.breaches })
  state.last_sign_offs.put(gauge, SignOff { by: author, at: now, note: seen.note })
}

fn stale() -> error.Error {
  error.conflict("the gauge has no such watch, or it has fewer breaches", code: "stale")
}
