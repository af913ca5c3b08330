// What engineers are told about a gauge, without reading through its series.
import decimal
import error
import json { Json }
import time
import server/http { Request, SignedIn }
import server/verbs { Verbs }
import ./series { Reading }
import ./state { database, State }

pub fn add_routes(edit router: http.Router<Text>) { router.read("GET /gauges/:gauge/status", show) }

pub data Status {
  name: Text,
  bridge: Text,
  readings: Int,
  missing: Int,
  latest: ReadingView?,
  last_stored_at: Moment?,
}

pub Status is Json { writes_null = true }

pub data ReadingView is Json { seq: Int, taken_at: time.Timestamp, width_mm: json.Number }

fn show(_: SignedIn<Text>, request: Request, gauge: Str) -> Status {
  database.read(request, state => status_of(state, gauge))
}

// This reads only the two ends of the series, and the store counts rows without visiting them.
pub fn status_of(state: State, name: Str) -> Status {
  gauge = error.found(state.gauges.get(name))
  count = state.readings.count_under(name)
  ends = series.ends_of(state.readings, name)
  Status {
    name,
    bridge: gauge.bridge,
    readings: count,
    missing: if ends is some(found) { found.highest - found.lowest + 1 - count } else { 0 },
    latest: ends.map(found => view_of(found.highest, found.latest)),
    last_stored_at: state.last_stored_at.get(name),
  }
}

fn view_of(seq: Int, reading: Reading) -> ReadingView {
  ReadingView { seq, taken_at: reading.taken_at, width_mm: in_millimeters(reading.width_mm.units) }
}

// Writes a number as a sheet does. It takes an i128, since the difference of two widths may not fit
// in a width.
fn in_millimeters(units: i128) -> json.Number {
  text = decimal.text(units, series.Millimeters.places).without_trailing_zeros()
  json.Number.of(text) else panic("a decimal is a JSON number")
}
