// What engineers are told about a gauge, without reading through its series.
import decimal
import error
import json { Json }
import time
import server/http { Request, SignedIn }
import server/verbs { Verbs }
import ./gauges
import ./series { Reading }
import ./silence { is_silent }
import ./state { database, SignOff, State }
import ./watches { Watch }

pub fn add_routes(edit router: http.Router<Text>) {
  router.read("GET /gauges/:gauge/status", show)
  router.read("GET /statuses", list)
}

pub data Status {
  name: Text,
  bridge: Text,
  readings: Int,
  missing: Int,
  spurious: List<Int>,
  latest: ReadingView?,
  last_stored_at: Moment?,
  watch: WatchView?,
  alarm: Bool,
  silent: Bool,
  last_sign_off: SignOff?,
}

pub Status is Json { writes_null = true }

pub data WatchView {
  number: Int,
  baseline_seq: Int,
  limit_mm: json.Number,
  silent_after_s: Int,
  growth_mm: json.Number,
  peak: ReadingView?,
  breaches: Int,
  signed_off: Int,
}

pub WatchView is Json { writes_null = true }

pub data ReadingView is Json { seq: Int, taken_at: time.Timestamp, width_mm: json.Number }

fn show(_: SignedIn<Text>, request: Request, gauge: Str) -> Status {
  now = Clock.now()
  database.read(request, state => status_of(state, gauge, now))
}

// `from` is the `next` of the page before.
data Wanted is http.Query { from: Text = "", bridge: Text?, attention: Bool = false }

data StatusPage { statuses: List<Status>, next: Text? }
StatusPage is Json { writes_null = true }

// The filters read only what's in memory, so a gauge that's left out costs no read of the disk.
fn list(_: SignedIn<Text>, request: Request, wanted: Wanted) -> StatusPage {
  now = Clock.now()
  database.read(request, state => {
    page = state.gauges.all().page<Status>(wanted.from, gauges.page_size, (name, gauge) => {
      if wanted.bridge is some(bridge) and gauge.bridge != bridge { return none }
      if wanted.attention and not needs_attention(state, name, now) { return none }
      status_of(state, name, now)
    })

    StatusPage { statuses: page.items, next: page.next }
  })
}

// This reads only the two ends of the series, and the store counts rows without visiting them.
pub fn status_of(state: State, name: Str, now: Moment) -> Status {
  claim fails == (state.gauges.row(name) is none)
  claim if succeeds { result.readings == series.series_size(state.readings, name) }
  claim if succeeds { result.spurious == state.marks_of(name) }

  // The latest is the unmarked reading with the highest number, if there's any.
  claim if succeeds and result.latest is some(latest) {
    state.readings.row((name, latest.seq)) is not none and not result.spurious.has(latest.seq)
  }

  claim every seq: Int {
    if succeeds and state.readings.row((name, seq)) is not none and not result.spurious.has(seq) {
      result.latest is some(latest) and seq <= latest.seq
    }
  }

  // What's shown of a watch is what's stored, and no breach is left out of the alarm.
  claim if succeeds {
    match state.watches.row(name) {
      none => result.watch is none and not result.alarm and not result.silent
      some(stored) => result.watch is some(shown)
        and shown.number == stored.number
        and shown.breaches == stored.tally.breaches
        and shown.signed_off == stored.signed_off
        and shown.peak?.seq == stored.tally.peak?.seq
        and result.alarm == (shown.breaches > shown.signed_off)
        and result.silent == is_silent(state, name, now)
    }
  }

  gauge = error.found(state.gauges.get(name))
  count = state.readings.count_under(name)
  marks = state.marks_of(name)
  ends = series.ends_of(state.readings, name, marks)
  watch = state.watches.get(name)
  Status {
    name,
    bridge: gauge.bridge,
    readings: count,
    missing: if ends is some(found) { count_missing(found, count, marks) } else { 0 },
    spurious: marks,
    latest: ends.map(found => reading_view(found.highest, found.latest)),
    last_stored_at: state.last_stored_at.get(name),
    watch: watch.map(set => watch_view(set, ends?.latest else panic("a baseline is unmarked"))),
    alarm: is_in_alarm(state, name),
    silent: is_silent(state, name, now),
    last_sign_off: state.last_sign_offs.get(name),
  }
}

// Of a gauge's `count` readings, only marked ones can lie beyond its ends.
fn count_missing(ends: series.Ends, count: Int, marks: [Int]) -> Int {
  beyond = marks.count(seq => seq < ends.lowest or seq > ends.highest)
  ends.highest - ends.lowest + 1 - (count - beyond)
}

fn needs_attention(state: State, gauge: Str, now: Moment) -> Bool {
  is_in_alarm(state, gauge) or is_silent(state, gauge, now)
}

fn is_in_alarm(state: State, gauge: Str) -> Bool {
  state.watches.get(gauge) is some(watch) and watch.is_in_alarm()
}

fn watch_view(watch: Watch, latest: Reading) -> WatchView {
  threshold = watch.tally.threshold
  WatchView {
    number: watch.number,
    baseline_seq: threshold.baseline_seq,
    limit_mm: in_millimeters(threshold.limit_mm.units),
    silent_after_s: watch.silent_after_s,
    growth_mm: in_millimeters(threshold.growth_of(latest)),
    peak: watch.tally.peak.map(peak => reading_view(peak.seq, peak.reading)),
    breaches: watch.tally.breaches,
    signed_off: watch.signed_off,
  }
}

fn reading_view(seq: Int, reading: Reading) -> ReadingView {
  ReadingView { seq, taken_at: reading.taken_at, width_mm: in_millimeters(reading.width_mm.units) }
}

// Writes a number as a sheet does. `units` are millionths.
fn in_millimeters(units: i128) -> json.Number {
  text = decimal.text(units, series.Millimeters.places).without_trailing_zeros()
  json.Number.of(text) else panic("a decimal is a JSON number")
}
