fn sample(seq: Seq, micrometers: Int, second: Int = 0) -> Sent {
  Sent {
    seq,
    taken_at: time.Timestamp.of(Moment.from_seconds(second)),
    width_mm: Millimeters.units(micrometers * 1000),
  }
}

fn series_of(readings: Readings, gauge: Str) -> List<Sent> {
  readings.all().under(gauge).to_list().map((((_, seq), reading)) => {
    Sent { seq, taken_at: reading.taken_at, width_mm: reading.width_mm }
  })
}

test "an older batch that comes late and overlaps takes its place in the series" {
  var readings: Readings = store.Table()
  _ = merge(edit readings, "g", [sample(10, 410), sample(9, 409)])
  expect merge(edit readings, "g", [sample(2, 402), sample(9, 409)])
    == Merged { stored: [2], duplicates: [9], conflicts: [] }
  expect series_of(readings, "g") == [sample(2, 402), sample(9, 409), sample(10, 410)]
}

test "another width or another time is a conflict, and the first value stays" {
  var readings: Readings = store.Table()
  _ = merge(edit readings, "g", [sample(1, 400), sample(2, 400)])
  expect merge(edit readings, "g", [sample(1, 401), sample(2, 400, second: 1), sample(3, 400)])
    == Merged { stored: [3], duplicates: [], conflicts: [1, 2] }
  expect series_of(readings, "g") == [sample(1, 400), sample(2, 400), sample(3, 400)]
}

test "a number that comes again within a batch counts as resent" {
  var readings: Readings = store.Table()
  expect merge(edit readings, "g", [sample(1, 400), sample(1, 400), sample(1, 999)])
    == Merged { stored: [1], duplicates: [1], conflicts: [1] }
  expect series_of(readings, "g") == [sample(1, 400)]
}

// The ranges are small so that numbers collide often.
type FewNumbers = Int where 0 <= it < 12
type FewValues = Int where 0 <= it < 2
data Drawn { seq: FewNumbers, micrometers: FewValues, second: FewValues }
data DrawnBatch { is_first_gauge: Bool, readings: List<Drawn> }

// The model keeps all that was ever sent. A series is the first reading with each number, sorted.
test "any batches in any order match a plain model" (batches: List<DrawnBatch>) {
  gauges = ["g", "g1"]  // One name begins with the other.
  var readings: Readings = store.Table()
  var history = [List<Sent>(), List<Sent>()]
  for drawn in batches {
    at = if drawn.is_first_gauge { 0 } else { 1 }
    batch = drawn.readings.map(it => sample(it.seq, it.micrometers, it.second))

    var expected = Merged { stored: [], duplicates: [], conflicts: [] }
    for sent in batch {
      if history[at].first_where(earlier => earlier.seq == sent.seq) is some(first) {
        if first == sent {
          expected.duplicates.push(sent.seq)
        } else {
          expected.conflicts.push(sent.seq)
        }
      } else {
        expected.stored.push(sent.seq)
      }

      history[at].push(sent)
    }

    expect merge(edit readings, gauges[at], batch) == expected
  }

  for at, gauge in gauges {
    var firsts = history[at].sorted_by(sent => sent.seq)
    firsts.dedup_by(sent => sent.seq)
    expect series_of(readings, gauge) == firsts
  }
}
