// A watch on a gauge, which keeps count of the readings that have grown past its limit.
import json { Json }
import ./series { Marks, Millimeters, Reading, Readings, Seq }

pub type Limit = Millimeters where it > 0
pub type Silence = Int where 1 <= it <= 31_536_000

// What makes a reading a breach. A stored reading never changes, so the baseline's width is copied.
pub data Threshold { baseline_seq: Seq, baseline_mm: Millimeters, limit_mm: Limit }

// In millionths of a millimeter. The difference of two widths may not fit in a width.
pub fn Threshold.growth_of(self, reading: Reading) -> i128 {
  i128(reading.width_mm.units) - @baseline_mm.units
}

pub fn Threshold.is_breached_by(self, seq: Int, reading: Reading) -> Bool {
  seq > @baseline_seq and @growth_of(reading) >= @limit_mm.units
}

pub data Peak { seq: Int, reading: Reading }

// What has been found among the readings that are numbered after the baseline, up to `through`,
// leaving out those in `marks`.
pub data Tally {
  threshold: Threshold,
  through: Seq,
  breaches: Size = 0,
  peak: Peak? = none,
  marks: Marks = [],
}

pub fn Tally.new(threshold: Threshold, take marks: Marks) -> Tally {
  Tally { threshold, through: threshold.baseline_seq, marks }
}

pub fn Tally.is_complete(self) -> Bool { @through == series.last_seq }

// Goes on through up to `count` more readings.
pub fn Tally.advance(edit self, readings: Readings, gauge: Str, count: series.PageSize) {
  claim if (old self).is_true_of(readings, gauge) { @is_true_of(readings, gauge) }
  claim @threshold == old @threshold and @marks == old @marks

  spec was_true = @is_true_of(readings, gauge)
  spec start = self
  page = series.page_of(readings, gauge, @through + 1, series.last_seq, count)
  @through = if page.size < count { series.last_seq } else { page[count - 1].0.1 }

  spec numbers = page.map(row => row.0.1)
  prove is_distinct(numbers)
  prove if was_true { @lacks_only(numbers, readings, gauge) } by {
    widening(start, self, numbers, readings, gauge)
  }

  for i, ((_, seq), reading) in page {
    invariant @threshold == start.threshold
      and @marks == start.marks
      and @through == (if page.size < count { series.last_seq } else { page[count - 1].0.1 })
    invariant if was_true { @lacks_only(numbers[i..], readings, gauge) }

    spec before = self
    @add(seq, reading)
    prove if was_true { @lacks_only(numbers[i + 1..], readings, gauge) } by {
      adding(before, self, numbers, i, reading, readings, gauge)
    }
  }
}

// `stored` has the numbers that an upload has just added to `readings`, or one that's just been
// unmarked. Those past `through` are left for `advance` to find.
pub fn Tally.add_stored(edit self, readings: Readings, gauge: Str, stored: [Int]) {
  claim if is_distinct(stored) and (old self).lacks_only(stored, readings, gauge) {
    @is_true_of(readings, gauge)
  }

  claim @threshold == old @threshold and @through == old @through and @breaches >= old @breaches
  claim @marks == old @marks
  claim every seq in stored {
    if @threshold.baseline_seq < seq <= @through
        and not @marks.has(seq)
        and @threshold.is_breach(readings.row((gauge, seq))) {
      @breaches > old @breaches
    }
  }

  spec was_true = is_distinct(stored) and @lacks_only(stored, readings, gauge)
  for i, seq in stored {
    // Only the numbers that are still to come are missing from the tally.
    invariant if was_true { @lacks_only(stored[i..], readings, gauge) }

    spec before = self
    if @threshold.baseline_seq < seq <= @through {
      reading = readings.get((gauge, seq)) else panic("its reading is stored")
      @add(seq, reading)
      prove if was_true { @lacks_only(stored[i + 1..], readings, gauge) } by {
        adding(before, self, stored, i, reading, readings, gauge)
      }
    } else {
      prove if was_true { @lacks_only(stored[i + 1..], readings, gauge) } by {
        skipping(self, stored, i, readings, gauge)
      }
    }
  }
}

// Counts a reading again. `marks` are the gauge's marks without it.
pub fn Tally.add_unmarked(edit self, readings: Readings, gauge: Str, seq: Seq, take marks: Marks) {
  claim if (old self).is_true_of(readings, gauge) and adds_mark(marks, old @marks, seq) {
    @is_true_of(readings, gauge)
  }

  claim @threshold == old @threshold and @through == old @through and @breaches >= old @breaches
  claim @marks == marks

  @marks = marks
  @add_stored(readings, gauge, [seq])
}

// Each reading has to be added once, in any order.
fn Tally.add(edit self, seq: Int, reading: Reading) {
  claim @follows(old self, seq, reading)

  if @marks.has(seq) { return }
  if @threshold.growth_of(reading) >= @threshold.limit_mm.units { @breaches += 1 }

  is_peak = match @peak {
    none => true
    some(peak) if peak.reading.width_mm == reading.width_mm => seq < peak.seq
    some(peak) => reading.width_mm > peak.reading.width_mm
  }

  if is_peak { @peak = Peak { seq, reading } }
}

// Its tally is complete, and is stored so that a status needn't read the series.
pub data Watch {
  number: Size,
  silent_after_s: Silence,
  set_at: Moment,
  tally: Tally,
  signed_off: Size = 0,

  // When its silence began. Until an upload sets this, it's the gauge's `last_stored_at`, or
  // failing that `set_at`.
  quiet_since: Moment? = none,
} where signed_off <= tally.breaches

pub fn Watch.is_in_alarm(self) -> Bool { @tally.breaches > @signed_off }

// Returns whether this is the same watch as `earlier`, with at least its breaches.
pub fn Watch.carries_on_from(self, earlier: Watch) -> Bool {
  @number == earlier.number
    and @tally.threshold == earlier.tally.threshold
    and @tally.breaches >= earlier.tally.breaches
}

// Returns this watch once a reading has been marked, which leaves the gauge with `marks` and
// `peak`. If it's a breach, it has to have been signed off.
pub fn Watch.without(self, seq: Seq, reading: Reading, marks: Marks, peak: Peak?) -> Watch {
  require marks.size == @tally.marks.size + 1

  tally = Tally { ..@tally, marks, peak }
  if not tally.threshold.is_breached_by(seq, reading) { return Watch { ..self, tally } }

  // It takes its sign-off with it, which would otherwise cover the next breach. So would one that's
  // still on its way with the old count, and the new number makes that stale.
  Watch {
    ..self,
    number: @number + 1,
    tally: Tally { ..tally, breaches: tally.breaches - 1 },
    signed_off: @signed_off - 1,
  }
}

// Returns whether this is `earlier` after one of its signed-off breaches has been marked.
pub fn Watch.drops_breach_of(self, earlier: Watch) -> Bool {
  @number == earlier.number + 1
    and @tally.threshold == earlier.tally.threshold
    and @tally.marks.size == earlier.tally.marks.size + 1
    and @tally.breaches == earlier.tally.breaches - 1
    and @signed_off == earlier.signed_off - 1
}

pub fn Watch.is_silent(self, last_stored_at: Moment?, now: Moment) -> Bool {
  now - @silence_start(last_stored_at) >= Duration.from_seconds(@silent_after_s)
}

fn Watch.silence_start(self, last_stored_at: Moment?) -> Moment {
  @quiet_since else last_stored_at else @set_at
}

// An upload has stored these numbers, and `last_stored_at` is from before it. Those below the
// baseline can't be breaches, so they don't show that the crack is still being watched.
pub fn Watch.note_upload(edit self, stored: [Int], last_stored_at: Moment?, now: Moment) {
  is_watched = stored.any(seq => seq > @tally.threshold.baseline_seq)
  @quiet_since = if is_watched { now } else { @silence_start(last_stored_at) }
}

pub type Note = Text where not it.is_blank() and it.size <= 500, "must be 1 to 500 bytes of text"

// `by` is a name and not an id, so that it outlasts the account.
pub data SignOff is Json { by: Text, at: Moment, note: Note }

// Whether this tally says just what the gauge's stored readings do, apart from the marked ones.
// It's about them alone, and so can't depend on how they arrived or were marked.
pub spec fn Tally.is_true_of(self, readings: Readings, gauge: Str) -> Bool {
  @lacks_only([], readings, gauge)
}

// The same, but as if the readings with `pending` numbers hadn't been stored.
pub spec fn Tally.lacks_only(self, pending: [Int], readings: Readings, gauge: Str) -> Bool {
  baseline = @threshold.baseline_seq
  has_baseline = readings.row((gauge, baseline)) is some(reading)
    and reading.width_mm == @threshold.baseline_mm
    and baseline <= @through
    and not @marks.has(baseline)

  counts_breaches = @breaches == range_list(baseline + 1, @through + 1)
    .count(seq => { not pending.has(seq) and @counts(seq, readings, gauge) })

  peak_is_stored = if @peak is some(peak) {
    baseline < peak.seq <= @through
      and not @marks.has(peak.seq)
      and readings.row((gauge, peak.seq)) == some(peak.reading)
  }

  // No reading is wider than the peak, or as wide with a lower number.
  peak_is_widest = every seq: Int {
    if baseline < seq <= @through
        and not pending.has(seq)
        and not @marks.has(seq)
        and readings.row((gauge, seq)) is some(other) {
      @peak is some(peak) and peak.is_at_least(seq, other)
    }
  }

  has_baseline and counts_breaches and peak_is_stored and peak_is_widest
}

spec fn Tally.counts(self, seq: Int, readings: Readings, gauge: Str) -> Bool {
  not @marks.has(seq) and @threshold.is_breach(readings.row((gauge, seq)))
}

pub spec fn Threshold.is_breach(self, row: Reading?) -> Bool {
  row is some(reading) and reading.width_mm.units - @baseline_mm.units >= @limit_mm.units
}

spec fn Peak.is_at_least(self, seq: Int, other: Reading) -> Bool {
  @reading.width_mm > other.width_mm or (@reading.width_mm == other.width_mm and @seq <= seq)
}

pub spec fn is_distinct(numbers: [Int]) -> Bool {
  every i in 0..numbers.size, j in 0..i { numbers[j] != numbers[i] }
}

// Whether this is `before` with one more reading.
spec fn Tally.follows(self, before: Tally, seq: Int, reading: Reading) -> Bool {
  is_marked = before.marks.has(seq)
  keeps_peak = is_marked or (before.peak is some(peak) and peak.is_at_least(seq, reading))
  @threshold == before.threshold
    and @through == before.through
    and @marks == before.marks
    and @breaches == before.breaches + Int(not is_marked and @threshold.is_breach(reading))
    and if keeps_peak {
      @peak == before.peak
    } else {
      @peak is some(new) and new.seq == seq and new.reading == reading
    }
}

// Adding the first pending reading takes it off the list.
proof fn adding(
  before: Tally,
  after: Tally,
  numbers: [Int],
  i: Int,
  reading: Reading,
  readings: Readings,
  gauge: Str,
) {
  require 0 <= i < numbers.size, is_distinct(numbers)
  require before.threshold.baseline_seq < numbers[i] <= before.through
  require readings.row((gauge, numbers[i])) == some(reading)
  require before.lacks_only(numbers[i..], readings, gauge),
    after.follows(before, numbers[i], reading)
  claim after.lacks_only(numbers[i + 1..], readings, gauge)

  first = before.threshold.baseline_seq + 1
  count_differs_at(
    range_list(first, before.through + 1),
    numbers[i] - first,
    seq => not numbers[i..].has(seq) and before.counts(seq, readings, gauge),
    seq => not numbers[i + 1..].has(seq) and before.counts(seq, readings, gauge),
  )
}

// So does passing over one that's outside the tally's range.
proof fn skipping(tally: Tally, numbers: [Int], i: Int, readings: Readings, gauge: Str) {
  require 0 <= i < numbers.size, not tally.threshold.baseline_seq < numbers[i] <= tally.through
  require tally.lacks_only(numbers[i..], readings, gauge)
  claim tally.lacks_only(numbers[i + 1..], readings, gauge)
}

// Raising `through` leaves the readings in between pending.
proof fn widening(before: Tally, after: Tally, numbers: [Int], readings: Readings, gauge: Str) {
  require before.is_true_of(readings, gauge), after == Tally { ..before, through: after.through }
  require before.through <= after.through
  require every seq in numbers { seq > before.through }
  require every seq: Int {
    if before.through < seq <= after.through and readings.row((gauge, seq)) is not none {
      numbers.has(seq)
    }
  }

  claim after.lacks_only(numbers, readings, gauge)

  range_list_join(before.threshold.baseline_seq + 1, before.through + 1, after.through + 1)
}

// A tally that was true before a merge lacks only the readings that it stored.
pub proof fn storing(tally: Tally, stored: [Int], before: Readings, after: Readings, gauge: Str) {
  require tally.is_true_of(before, gauge)
  require every seq: Int {
    if stored.has(seq) {
      before.row((gauge, seq)) is none
    } else {
      after.row((gauge, seq)) == before.row((gauge, seq))
    }
  }

  claim tally.lacks_only(stored, after, gauge)
}

// Whether `more` has the numbers in `fewer`, and `seq` besides.
pub spec fn adds_mark(fewer: [Int], more: [Int], seq: Int) -> Bool {
  not fewer.has(seq) and every other: Int { more.has(other) == (fewer.has(other) or other == seq) }
}

// A mark takes at most its own reading from the count. The peak stays unless it's the one marked,
// and then it's that of any true tally with the new marks.
pub proof fn marking(
  before: Tally,
  after: Tally,
  redone: Tally,
  seq: Seq,
  readings: Readings,
  gauge: Str,
) {
  require before.is_true_of(readings, gauge), before.is_complete()
  require adds_mark(before.marks, after.marks, seq), seq != before.threshold.baseline_seq
  require after.threshold == before.threshold, after.is_complete()
  require after.breaches
    == before.breaches
      - Int(seq > before.threshold.baseline_seq and before.counts(seq, readings, gauge))
  require if before.peak?.seq == seq {
    redone.is_true_of(readings, gauge) and after == Tally { ..redone, breaches: after.breaches }
  } else {
    after.peak == before.peak
  }

  claim after.is_true_of(readings, gauge)

  first = before.threshold.baseline_seq + 1
  if seq >= first {
    count_differs_at(
      range_list(first, before.through + 1),
      seq - first,
      other => before.counts(other, readings, gauge),
      other => after.counts(other, readings, gauge),
    )
  }
}
