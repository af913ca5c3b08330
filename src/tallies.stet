// A tally of a series, which counts the readings that have grown past a limit and finds the widest.
part tally_specs, tally_lemmas

import ./series { Marks, Merged, Millimeters, Reading, Readings, Sent, Seq }

pub type Limit = Millimeters where it > 0

// What makes a reading a breach. A stored reading never changes, so the baseline's width is copied.
pub data Threshold { baseline_seq: Seq, baseline_mm: Millimeters, limit_mm: Limit }

// In millionths of a millimeter. The difference of two widths may not fit in a width.
pub fn Threshold.growth_of(self, reading: Reading) -> i128 {
  i128(reading.width_mm.units) - @baseline_mm.units
}

pub fn Threshold.is_breached_by(self, seq: Int, reading: Reading) -> Bool {
  seq > @baseline_seq and @growth_of(reading) >= @limit_mm.units
}

pub data Peak { seq: Int, reading: Reading }

// What has been found among the readings that are numbered after the baseline, up to `through`,
// leaving out those in `marks`.
pub data Tally {
  threshold: Threshold,
  through: Seq,
  breaches: Size = 0,
  peak: Peak? = none,
  marks: Marks = [],
}

pub fn Tally.new(threshold: Threshold, take marks: Marks) -> Tally {
  Tally { threshold, through: threshold.baseline_seq, marks }
}

pub fn Tally.is_complete(self) -> Bool { @through == series.last_seq }

// Goes on through up to `count` more readings.
pub fn Tally.advance(edit self, readings: Readings, gauge: Str, count: series.PageSize) {
  claim if (old self).is_true_of(readings, gauge) { @is_true_of(readings, gauge) }
  claim @threshold == old @threshold and @marks == old @marks

  spec was_true = @is_true_of(readings, gauge)
  spec start = self
  page = series.page_of(readings, gauge, @through + 1, series.last_seq, count)
  @through = if page.size < count { series.last_seq } else { page[count - 1].0.1 }

  spec numbers = page.map(row => row.0.1)
  prove is_distinct(numbers)
  prove if was_true { @lacks_only(numbers, readings, gauge) } by {
    widening(start, self, numbers, readings, gauge)
  }

  for i, ((_, seq), reading) in page {
    invariant @threshold == start.threshold
      and @marks == start.marks
      and @through == (if page.size < count { series.last_seq } else { page[count - 1].0.1 })
    invariant if was_true { @lacks_only(numbers[i..], readings, gauge) }

    spec before = self
    @add(seq, reading)
    prove if was_true { @lacks_only(numbers[i + 1..], readings, gauge) } by {
      adding(before, self, numbers, i, reading, readings, gauge)
    }
  }
}

// `stored` has the numbers that an upload has just added to `readings`, or one that's just been
// unmarked. Those past `through` are left for `advance` to find.
pub fn Tally.add_stored(edit self, readings: Readings, gauge: Str, stored: [Int]) {
  claim if is_distinct(stored) and (old self).lacks_only(stored, readings, gauge) {
    @is_true_of(readings, gauge)
  }

  claim @threshold == old @threshold and @through == old @through and @breaches >= old @breaches
  claim @marks == old @marks
  claim every seq in stored {
    if @threshold.baseline_seq < seq <= @through
        and not @marks.has(seq)
        and @threshold.reaches_limit(readings.row((gauge, seq))) {
      @breaches > old @breaches
    }
  }

  spec was_true = is_distinct(stored) and @lacks_only(stored, readings, gauge)
  for i, seq in stored {
    // Only the numbers that are still to come are missing from the tally.
    invariant if was_true { @lacks_only(stored[i..], readings, gauge) }

    spec before = self
    if @threshold.baseline_seq < seq <= @through {
      reading = readings.get((gauge, seq)) else panic("its reading is stored")
      @add(seq, reading)
      prove if was_true { @lacks_only(stored[i + 1..], readings, gauge) } by {
        adding(before, self, stored, i, reading, readings, gauge)
      }
    } else {
      prove if was_true { @lacks_only(stored[i + 1..], readings, gauge) } by {
        skipping(self, stored, i, readings, gauge)
      }
    }
  }
}

// Counts a reading again. `marks` are the gauge's marks without it.
pub fn Tally.add_unmarked(edit self, readings: Readings, gauge: Str, seq: Seq, take marks: Marks) {
  claim if (old self).is_true_of(readings, gauge) and adds_mark(marks, old @marks, seq) {
    @is_true_of(readings, gauge)
  }

  claim @threshold == old @threshold and @through == old @through and @breaches >= old @breaches
  claim @marks == marks

  @marks = marks
  @add_stored(readings, gauge, [seq])
}

// Each reading has to be added once, in any order.
fn Tally.add(edit self, seq: Int, reading: Reading) {
  claim @follows(old self, seq, reading)

  if @marks.has(seq) { return }
  if @threshold.is_breached_by(seq, reading) { @breaches += 1 }

  is_peak = match @peak {
    none => true
    some(peak) if peak.reading.width_mm == reading.width_mm => seq < peak.seq
    some(peak) => reading.width_mm > peak.reading.width_mm
  }

  if is_peak { @peak = Peak { seq, reading } }
}
