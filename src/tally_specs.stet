// What it means for a tally to be right, said without the code that keeps it.
part of tallies

// Whether this tally says just what the gauge's stored readings do, apart from the marked ones.
// It's about them alone, and so can't depend on how they arrived or were marked.
pub spec fn Tally.is_true_of(self, readings: Readings, gauge: Str) -> Bool {
  @lacks_only([], readings, gauge)
}

// The same, but as if the readings with `pending` numbers hadn't been stored.
pub spec fn Tally.lacks_only(self, pending: [Int], readings: Readings, gauge: Str) -> Bool {
  baseline = @threshold.baseline_seq
  has_baseline = readings.row((gauge, baseline)) is some(reading)
    and reading.width_mm == @threshold.baseline_mm
    and baseline <= @through
    and not @marks.has(baseline)

  counts_breaches = @breaches == range_list(baseline + 1, @through + 1)
    .count(seq => { not pending.has(seq) and @counts(seq, readings, gauge) })

  peak_is_stored = if @peak is some(peak) {
    baseline < peak.seq <= @through
      and not @marks.has(peak.seq)
      and readings.row((gauge, peak.seq)) == some(peak.reading)
  }

  // No reading is wider than the peak, or as wide with a lower number.
  peak_is_widest = every seq: Int {
    if baseline < seq <= @through
        and not pending.has(seq)
        and not @marks.has(seq)
        and readings.row((gauge, seq)) is some(other) {
      @peak is some(peak) and peak.is_at_least(seq, other)
    }
  }

  has_baseline and counts_breaches and peak_is_stored and peak_is_widest
}

spec fn Tally.counts(self, seq: Int, readings: Readings, gauge: Str) -> Bool {
  not @marks.has(seq) and @threshold.reaches_limit(readings.row((gauge, seq)))
}

// This is about the width alone. To be a breach, a reading also has to come after the baseline.
pub spec fn Threshold.reaches_limit(self, row: Reading?) -> Bool {
  row is some(reading) and reading.width_mm.units - @baseline_mm.units >= @limit_mm.units
}

spec fn Peak.is_at_least(self, seq: Int, other: Reading) -> Bool {
  @reading.width_mm > other.width_mm or (@reading.width_mm == other.width_mm and @seq <= seq)
}

pub spec fn is_distinct(numbers: [Int]) -> Bool {
  every i in 0..numbers.size, j in 0..i { numbers[j] != numbers[i] }
}

// Whether this is `before` with one more reading.
spec fn Tally.follows(self, before: Tally, seq: Int, reading: Reading) -> Bool {
  is_marked = before.marks.has(seq)
  is_breach = seq > @threshold.baseline_seq and @threshold.reaches_limit(reading)
  keeps_peak = is_marked or (before.peak is some(peak) and peak.is_at_least(seq, reading))
  @threshold == before.threshold
    and @through == before.through
    and @marks == before.marks
    and @breaches == before.breaches + Int(not is_marked and is_breach)
    and if keeps_peak {
      @peak == before.peak
    } else {
      @peak is some(new) and new.seq == seq and new.reading == reading
    }
}

// Whether `more` has the numbers in `fewer`, and `seq` besides.
pub spec fn adds_mark(fewer: [Int], more: [Int], seq: Int) -> Bool {
  not fewer.has(seq) and every other: Int { more.has(other) == (fewer.has(other) or other == seq) }
}
