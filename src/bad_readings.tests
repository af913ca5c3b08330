// Batches from a logger whose clock, sensor or number formatting is at fault.
import json
import server/scenarios { Reply, TestClient }
import ./series { Millimeters }
import ./scenes {
  body_of, fit_logger, reading, register_gauge, send_entries, series_seen_by, set_watch, signed_in,
  with_gauge, with_quota, with_server,
}

with scenarios

// Sends pier-1 a batch, and returns the body of the 200 that it has to get.
fn acknowledgment_of(logger: TestClient, entries: [Text]) -> Text {
  reply = send_entries(logger, "pier-1", entries)
  expect reply.status() == 200
  reply.body
}

test "a bad reading is rejected alone, and a long width is rounded" {
  with_server(() => {
    admin = signed_in("admin")
    north = fit_logger(admin, "pier-1", "north")

    bad_date = [reading(1, "0.41"), reading(2, "0.42", "2000-00-00T00:00:00Z"), reading(3, "0.43")]
    expect acknowledgment_of(north, bad_date)
      == `{"stored":[1,3],"duplicates":[],"conflicts":[],"rejected":[{"index":1,"field":"taken_at"}]}`
    expect acknowledgment_of(north, bad_date)
      == `{"stored":[],"duplicates":[1,3],"conflicts":[],"rejected":[{"index":1,"field":"taken_at"}]}`

    // A rejected reading doesn't use up its number.
    expect acknowledgment_of(north, [reading(2, "null"), reading(2, "0.42"), reading(3, "0.5")])
      == `{"stored":[2],"duplicates":[],"conflicts":[3],"rejected":[{"index":0,"field":"width_mm"}]}`

    long_widths = [
      reading(4, "0.30000000000000004"),
      reading(5, "0.4099995"),
      reading(6, "-0.0000005"),
      reading(7, "0.00000049999999999999999"),
      reading(1, "0.41000000238"),
    ]

    expect acknowledgment_of(north, long_widths)
      == `{"stored":[4,5,6,7],"duplicates":[1],"conflicts":[],"rejected":[]}`
    sheet = series_seen_by(admin, "pier-1")
    expect sheet == [
      (1, "0.41"),
      (2, "0.42"),
      (3, "0.43"),
      (4, "0.3"),
      (5, "0.41"),
      (6, "-0.000001"),
      (7, "0"),
    ]

    all_bad: List<Text> = [
      "7",
      `{"seq":-1,"width_mm":null}`,
      `{"temp_c":4,"seq":8,"width_mm":0.4}`,
      reading(9, `0.4,"temp_c":4`),
      reading(10, "1e13"),
    ]

    expect acknowledgment_of(north, all_bad)
      == `{"stored":[],"duplicates":[],"conflicts":[],"rejected":[{"index":0,"field":null},`
        + `{"index":1,"field":"seq"},{"index":2,"field":"taken_at"},{"index":3,"field":"temp_c"},`
        + `{"index":4,"field":"width_mm"}]}`
    expect series_seen_by(admin, "pier-1") == sheet

    // The other refusals take the whole batch.
    good = reading(11, "0.4")
    expect send_entries(north, "pier-1", [good, reading(12, "ovf")]).status() == 400
    expect send_entries(north, "pier-1", List.filled(1, good) + List.filled(5000, "null")).status()
      == 400
    unregistered = send_entries(north, "pier-9", [good, reading(12, "null")])
    expect unregistered.status() == 403 and unregistered.text_at("error") == "not_your_gauge"
    expect series_seen_by(admin, "pier-1") == sheet
  })
}

test "a bare NaN or infinity is read as null, and nothing else that isn't JSON is let in" {
  with_gauge((eve, north) => {
    _ = register_gauge(signed_in("admin"), "pier-7", "north")
    rejected = `"conflicts":[],"rejected":[{"index":1,"field":"width_mm"}]}`
    for i, word in ["NaN", "nan", "-nan", "NAN", "inf", "+Inf", "-inf", "Infinity", "-Infinity"] {
      reply =
        send_entries(north, "pier-7", [reading(1, "0.4"), reading(2, word), reading(3, "0.41")])
      lists = if i == 0 {
        `"stored":[1,3],"duplicates":[]`
      } else {
        `"stored":[],"duplicates":[1,3]`
      }

      expect reply.status() == 200 and reply.body == "\{{lists},{rejected}"
    }

    expect send_entries(north, "pier-7", [reading(2, "0.4")]).json_at("stored") == "[2]"

    elsewhere: List<Text> = [
      "NaN",
      `{"seq":inf,"taken_at":"2027-01-07T08:00:00Z","width_mm":0.4}`,
      reading(4, `0.4,"nan":nan`),
      reading(5, `"NaN"`),
      reading(6, "0.4"),
    ]

    expect send_entries(north, "pier-7", elsewhere).body
      == `{"stored":[6],"duplicates":[],"conflicts":[],"rejected":[{"index":0,"field":null},`
        + `{"index":1,"field":"seq"},{"index":2,"field":"nan"},{"index":3,"field":"width_mm"}]}`

    for word in ["nano", "--inf", "1nan", "ovf", ".5"] {
      expect send_entries(north, "pier-7", [reading(7, "0.4"), reading(8, word)]).status() == 400
    }

    path = "/gauges/pier-7/readings"
    marked = body_of([reading(7, "0.4"), reading(8, "0.4", "2027-01-07T08:00:00?Z")])
    not_utf8 = marked.bytes.map(byte => if byte == '?' { u8(0xFF) } else { byte })
    expect north.call_with_bytes("POST", path, not_utf8).status() == 400
    expect north.post(path, `{"readings":NaN}`).status() == 400
    expect series_seen_by(eve, "pier-7").map(row => row.0) == [1, 2, 3, 6]
    expect set_watch(eve, "pier-7", 1, "NaN").status() == 400
  })
}

test "a syntax error's position counts each bare NaN or infinity before it as null" {
  with_gauge((_, north) => {
    after_null = send_entries(north, "pier-1", ["null", "ovf"])
    expect after_null.status() == 400 and after_null.contains("syntax error at byte 18")
    for word in ["nan", "-Infinity"] {
      refused = send_entries(north, "pier-1", [word, "ovf"])
      expect refused.status() == 400 and refused.body == after_null.body
    }
  })
}

test "a repeated name refuses its batch, unless it's nested too deep to be compared" {
  with_server(() => {
    admin = signed_in("admin")
    east = fit_logger(admin, "deck-4", "east")
    repeated = `{"a":1,"a":1}`
    deep = "[".repeat(200) + repeated + "]".repeat(200)
    accepted = send_entries(east, "deck-4", [reading(1, "0.4"), reading(2, deep)])
    expect accepted.json_at("stored") == "[1]"
    expect accepted.json_at("rejected") == `[{"index":1,"field":"width_mm"}]`

    refused = send_entries(east, "deck-4", [reading(3, "0.4"), reading(4, "[{repeated}]")])
    expect refused.status() == 400 and series_seen_by(admin, "deck-4") == [(1, "0.4")]
  })
}

// Ways to write each field's value, where "" leaves the field out.
table SeqForm | text: Str            | is_good: Bool {
  one         | "1"                  | true
  two         | "2.0"                | true
  three       | "3"                  | true
  last        | "9007199254740991"   | true
  missing     | ""                   | false
  null        | "null"               | false
  negative    | "-1"                 | false
  too_large   | "9007199254740992"   | false
  fraction    | "1.5"                | false
  two_zeros   | "1.00"               | false
  long_float  | "1000000000000000.0" | false
  exponent    | "1e0"                | false
  quoted      | `"1"`                | false
  infinite    | "inf"                | false
}

table TimeForm | text: Str                     | is_good: Bool {
  utc          | `"2027-01-07T08:00:00Z"`      | true
  offset       | `"2027-01-07T08:00:00+02:00"` | true
  missing      | ""                            | false
  null         | "null"                        | false
  no_such_day  | `"2027-02-30T08:00:00Z"`      | false
  no_offset    | `"2027-01-07T08:00:00"`       | false
  seconds      | "1799308800"                  | false
  nul          | `"\u0000"`                    | false
  surrogate    | `"\ud83d"`                    | false
  nan          | "-nan"                        | false
}

table WidthForm   | text: Str       | is_good: Bool {
  plain           | "0.41"          | true
  noisy           | "0.41000000238" | true
  quoted          | `"-0.5"`        | true
  missing         | ""              | false
  null            | "null"          | false
  too_large       | "1e30"          | false
  word            | `"NaN"`         | false
  nan             | "NaN"           | false
  quoted_exponent | `"1e2"`         | false
  quoted_plus     | `"+1"`          | false
  object          | `{"mm":[0.41]}` | false
}

// The names of the fields that aren't known, in the order they're sent.
type Extras = nothing | two | odd

fn Extras.names(self) -> List<Str> {
  match self {
    :nothing => []
    :two => ["temp_c", "battery"]
    :odd => ["", "Seq"]
  }
}

table NotAnObject | text: Str {
  null            | "null"
  number          | "7"
  infinite        | "+Infinity"
  string          | `"seq"`
  list            | `[1,"2027-01-07T08:00:00Z",0.41]`
}

data Fields { seq: SeqForm, time: TimeForm, width: WidthForm, extras: Extras, is_reversed: Bool }

// The first case keeps good readings common.
type Drawn = good(Number, is_wide: Bool) | any_object(Fields) | other(NotAnObject)
type Number = Int where 1 <= it <= 4
type DrawnBatch = List<Drawn> where it.size <= 8
type DrawnBatches = List<DrawnBatch> where it.size <= 6

fn Fields.fault(self) -> Str? {
  if not @seq.is_good { return "seq" }
  if not @time.is_good { return "taken_at" }
  if not @width.is_good { return "width_mm" }
  @extras.names().first()
}

fn Fields.text(self) -> Text {
  var known = [("seq", @seq.text), ("taken_at", @time.text), ("width_mm", @width.text)]
    .filter(((_, value)) => value != "")
    .map(((name, value)) => "\"{name}\":{value}")
  extras = @extras.names().map(name => "\"{name}\":4")
  members = if @is_reversed { extras + known.reversed() } else { known + extras }
  "\{{members.join(",")}}"
}

// pier-1 gets each batch as it was drawn, and pier-2 gets only its good readings.
fn expect_bad_readings_change_nothing(quota: Int, batches: [List<Drawn>]) {
  with_quota(quota, () => {
    admin = signed_in("admin")
    north = fit_logger(admin, "pier-1", "north")
    south = fit_logger(admin, "pier-2", "south")
    for batch in batches {
      var entries = List<Text>(), good = List<Text>(), rejected = List<Text>()
      for index, drawn in batch {
        match drawn {
          :good(seq, is_wide) => {
            entry = reading(seq, if is_wide { "0.41" } else { "-0.5" })
            entries.push(entry)
            good.push(entry)
          }
          :any_object(fields) => {
            entries.push(fields.text())
            match fields.fault() {
              none => good.push(fields.text())
              some(field) => rejected.push("\{\"index\":{index},\"field\":{json.quote(field)}}")
            }
          }
          :other(value) => {
            entries.push(value.text)
            rejected.push("\{\"index\":{index},\"field\":null}")
          }
        }
      }

      (mixed, clean) = (send_entries(north, "pier-1", entries), send_entries(south, "pier-2", good))
      expect mixed.status() == clean.status()
      if clean.status() == 200 {
        expect clean.json_at("rejected") == "[]"
        expect mixed.body
          == clean.body.replace(`"rejected":[]`, "\"rejected\":[{rejected.join(",")}]")
        expect ["stored", "duplicates", "conflicts", "rejected"].sum(
          list => mixed.int_at("{list}.size")
        ) == batch.size
      } else {
        expect mixed.text_at("error") == "gauge_full"
      }

      expect admin.get("/gauges/pier-1/readings.csv").body
        == admin.get("/gauges/pier-2/readings.csv").body
    }
  })
}

test "any batch is treated as if it had been sent without its bad readings" (
  batches: DrawnBatches,
) {
  set_time_limit(120s)
  expect_bad_readings_change_nothing(quota: 3, batches.map(batch => copy batch[..]))
}

test "every mix of good and bad fields is rejected for the first that's at fault" {
  extras = each(Extras.all)
  is_reversed = each(false, true)
  expect_bad_readings_change_nothing(quota: 4, SeqForm.all.map(seq => {
    TimeForm.all.flat_map(time => {
      WidthForm.all.map(width => Drawn.any_object(Fields { seq, time, width, extras, is_reversed }))
    })
  }))
}

test "widths at the edges are kept or rejected, however long they are" {
  zeros = "0".repeat(100_000)
  cases: List<(Text, Text?)> = [
    ("9223372036854.7758074999", "9223372036854.775807"),
    ("9223372036854.7758075", none),
    ("-9223372036854.7758084999", "-9223372036854.775808"),
    ("-9223372036854.7758085", none),
    ("99999999999999.9999999", none),
    ("0.9999995", "1"),
    ("-0.0000004", "0"),
    ("5E-7", "0.000001"),
    ("9e-8", "0"),
    ("1e-99999999999999999999", "0"),
    ("0e99999999999999999999", "0"),
    ("1e99999999999999999999", none),
    ("0.{zeros}41e100000", "0.41"),
    ("0.4100005{zeros}1", "0.410001"),
    ("[".repeat(100_000) + "]".repeat(100_000), none),
  ]

  with_server(() => {
    admin = signed_in("admin")
    north = fit_logger(admin, "pier-1", "north")
    reply = send_entries(north, "pier-1", List.filled_by(cases.size, i => reading(i, cases[i].0)))
    expect reply.int_at("rejected.size") == cases.count(it => it.1 is none)
    rows = series_seen_by(admin, "pier-1")
    for seq, (_, kept) in cases { expect rows.first_where(row => row.0 == seq)?.1 == kept }
  })
}

type Digit = Int where 0 <= it <= 9
type Nanometers = Int where 0 <= it < Int.max_value()
type Shift = Int where -30 <= it <= 30
type Notation = plain | quoted | exponent(Shift)

// A width that's written with `rest` after its sixth decimal place.
data LongWidth { is_negative: Bool, nanometers: Nanometers, rest: List<Digit>, notation: Notation }

fn LongWidth.text(self) -> Text {
  shift = if @notation is :exponent(by) { Int(by) } else { 0 }
  padding = "0".repeat(40)
  digits = padding + "{@nanometers}" + @rest.map(digit => "{digit}").join("") + padding
  point = digits.size - padding.size - @rest.size - 6 - shift
  whole = digits[digits.skip(0, "0")..].first_bytes(max(point - digits.skip(0, "0"), 0))
  number = "{if @is_negative { "-" } else { "" }}{whole.pad_start(1, '0')}.{digits[point..]}"
  match @notation {
    :plain => number
    :quoted => json.quote(number)
    :exponent(_) => "{number}e{shift}"
  }
}

fn LongWidth.rounded(self) -> Text {
  size = if @rest.first() is some(5..=9) { @nanometers + 1 } else { @nanometers }
  Millimeters.units(if @is_negative { -size } else { size }).text().without_trailing_zeros()
}

test "any width is kept as the nearest with six places, and a half goes away from zero" (
  widths: List<LongWidth>,
) {
  set_time_limit(120s)
  with_server(() => {
    admin = signed_in("admin")
    north = fit_logger(admin, "pier-1", "north")
    sent = List.filled_by(widths.size, i => reading(i, widths[i].text()))
    expect send_entries(north, "pier-1", sent).status() == 200
    expect series_seen_by(admin, "pier-1").map(row => row.1) == widths.map(width => width.rounded())

    resent = List.filled_by(widths.size, i => reading(i, widths[i].rounded()))
    expect send_entries(north, "pier-1", resent).int_at("duplicates.size") == widths.size
  })
}
