// Why a tally stays right as readings are read, stored and marked.
part of tallies

// Adding the first pending reading takes it off the list.
proof fn adding(
  before: Tally,
  after: Tally,
  numbers: [Int],
  i: Int,
  reading: Reading,
  readings: Readings,
  gauge: Str,
) {
  require 0 <= i < numbers.size, is_distinct(numbers)
  require before.threshold.baseline_seq < numbers[i] <= before.through
  require readings.row((gauge, numbers[i])) == some(reading)
  require before.lacks_only(numbers[i..], readings, gauge),
    after.follows(before, numbers[i], reading)
  claim after.lacks_only(numbers[i + 1..], readings, gauge)

  first = before.threshold.baseline_seq + 1
  count_differs_at(
    range_list(first, before.through + 1),
    numbers[i] - first,
    seq => not numbers[i..].has(seq) and before.counts(seq, readings, gauge),
    seq => not numbers[i + 1..].has(seq) and before.counts(seq, readings, gauge),
  )
}

// So does passing over one that's outside the tally's range.
proof fn skipping(tally: Tally, numbers: [Int], i: Int, readings: Readings, gauge: Str) {
  require 0 <= i < numbers.size, not tally.threshold.baseline_seq < numbers[i] <= tally.through
  require tally.lacks_only(numbers[i..], readings, gauge)
  claim tally.lacks_only(numbers[i + 1..], readings, gauge)
}

// Raising `through` leaves the readings in between pending.
proof fn widening(before: Tally, after: Tally, numbers: [Int], readings: Readings, gauge: Str) {
  require before.is_true_of(readings, gauge), after == Tally { ..before, through: after.through }
  require before.through <= after.through
  require every seq in numbers { seq > before.through }
  require every seq: Int {
    if before.through < seq <= after.through and readings.row((gauge, seq)) is not none {
      numbers.has(seq)
    }
  }

  claim after.lacks_only(numbers, readings, gauge)

  range_list_join(before.threshold.baseline_seq + 1, before.through + 1, after.through + 1)
}

// A tally that was true before a merge lacks only the readings that it stored.
proof fn storing(tally: Tally, stored: [Int], before: Readings, after: Readings, gauge: Str) {
  require tally.is_true_of(before, gauge)
  require every seq: Int {
    if stored.has(seq) {
      before.row((gauge, seq)) is none
    } else {
      after.row((gauge, seq)) == before.row((gauge, seq))
    }
  }

  claim tally.lacks_only(stored, after, gauge)
}

// That goes for every tally of the batch's gauge, and those of other gauges lack nothing.
pub proof fn merging(merged: Merged, before: Readings, after: Readings, gauge: Str, batch: [Sent]) {
  require series.is_merged(before, after, gauge, batch)
  require merged.is_true_of(before, after, gauge, batch)
  claim is_distinct(merged.stored)
  claim every name: Text, tally: Tally {
    if tally.is_true_of(before, name) {
      tally.lacks_only(if name == gauge { merged.stored } else { [] }, after, name)
    }
  } by {
    if tally.is_true_of(before, name) {
      storing(tally, if name == gauge { merged.stored } else { [] }, before, after, name)
    }
  }
}

// A mark takes at most its own reading from the count. The peak stays unless it's the one marked,
// and then it's that of any true tally with the new marks.
pub proof fn marking(
  before: Tally,
  after: Tally,
  redone: Tally,
  seq: Seq,
  readings: Readings,
  gauge: Str,
) {
  require before.is_true_of(readings, gauge), before.is_complete()
  require adds_mark(before.marks, after.marks, seq), seq != before.threshold.baseline_seq
  require after.threshold == before.threshold, after.is_complete()
  require after.breaches
    == before.breaches
      - Int(seq > before.threshold.baseline_seq and before.counts(seq, readings, gauge))
  require if before.peak?.seq == seq {
    redone.is_true_of(readings, gauge) and after == Tally { ..redone, breaches: after.breaches }
  } else {
    after.peak == before.peak
  }

  claim after.is_true_of(readings, gauge)

  first = before.threshold.baseline_seq + 1
  if seq >= first {
    count_differs_at(
      range_list(first, before.through + 1),
      seq - first,
      other => before.counts(other, readings, gauge),
      other => after.counts(other, readings, gauge),
    )
  }
}
