// Gauges' series of readings, and how a batch is merged into one.
import json { Json }
import time
import server/store

pub const last_seq = (1 << 53) - 1  // Some JSON readers would round a larger number.

// A reading's number in its gauge's series.
pub type Seq = Int where 0 <= it <= last_seq

// It may be negative, since a gauge measures from wherever it was zeroed.
pub type Millimeters = Decimal(6)

pub data Reading { taken_at: time.Timestamp, width_mm: Millimeters }

// Every gauge's readings, by its name and their numbers. So the table itself keeps each series in
// order, with each number once. Readings are never removed, so they're on disk and not in memory.
pub type Readings = store.Table<(Text, Int), Reading, store.OnDisk>

pub const max_marks = 100

// The numbers of a gauge's readings that engineers have marked as spurious, in rising order.
pub type Marks = List<Int> where it.size <= max_marks

// The lowest and highest numbers of a series' unmarked readings, and the one that has the highest.
pub data Ends { lowest: Int, highest: Int, latest: Reading }

// Returns none for a gauge with no unmarked readings.
pub fn ends_of(readings: Readings, gauge: Str, marks: [Int]) -> Ends? {
  claim if result is some(ends) {
    has_number(readings, gauge, ends.lowest)
      and readings.row((gauge, ends.highest)) == some(ends.latest)
      and not marks.has(ends.lowest)
      and not marks.has(ends.highest)
  }

  claim every seq: Int {
    if has_number(readings, gauge, seq) and not marks.has(seq) {
      result is some(ends) and ends.lowest <= seq <= ends.highest
    }
  }

  lowest = try lowest_unmarked(readings, gauge, marks)
  for row in readings.all().under(gauge).reversed() {
    (_, highest) = row.key()
    if not marks.has(highest) { return Ends { lowest, highest, latest: row.value() } }
  }

  panic("a series that has a first unmarked reading has a last")
}

fn lowest_unmarked(readings: Readings, gauge: Str, marks: [Int]) -> Int? {
  for row in readings.all().under(gauge) {
    (_, seq) = row.key()
    if not marks.has(seq) { return seq }
  }

  none
}

pub type PageSize = Size where it >= 1

pub fn page_of(
  readings: Readings,
  gauge: Str,
  first: Int,
  last: Int,
  size: PageSize,
) -> List<((Text, Int), Reading)> {
  // A page never has another gauge's reading, or a value that isn't the stored one.
  claim every (key, reading) in result { readings.row(key) == some(reading) }
  claim every ((name, seq), _) in result { name == gauge and first <= seq <= last }

  // The numbers rise, and a reading is left out only if it comes after a full page.
  claim every i in 1..result.size { result[i - 1].0.1 < result[i].0.1 }
  claim every seq in first..=last {
    if readings.row((gauge, seq)) is not none {
      (any (key, _) in result { key.1 == seq })
        or (result.size == size and result[result.size - 1].0.1 < seq)
    }
  }

  readings.all().from((gauge, first)).through((gauge, last)).limit(size).to_list()
}

// A good reading from a logger's batch.
pub data Sent { seq: Seq, taken_at: time.Timestamp, width_mm: Millimeters }

fn Sent.reading(self) -> Reading { Reading { taken_at: @taken_at, width_mm: @width_mm } }

// What became of a batch. Each of its readings adds its number to one list, in the batch's order.
pub data Merged is Json {
  stored: List<Int>,      // The number was new.
  duplicates: List<Int>,  // The series already had this very reading.
  conflicts: List<Int>,   // The series already had another value, and keeps it.
}

// A number that comes twice in `batch` is treated as if it had been resent.
pub fn merge(edit readings: Readings, gauge: Str, batch: [Sent]) -> Merged {
  claim is_merged(old readings, readings, gauge, batch)
  claim result.is_true_of(old readings, readings, gauge, batch)
  claim result.stored.size == count_new(old readings, gauge, batch)
  claim series_size(readings, gauge) == series_size(old readings, gauge) + result.stored.size

  var stored = List<Int>(), duplicates = List<Int>(), conflicts = List<Int>()
  for sent in batch {
    match readings.get((gauge, sent.seq)) {
      none => {
        readings.insert((gauge, sent.seq), sent.reading())
        stored.push(sent.seq)
      }
      some(kept) if kept == sent.reading() => duplicates.push(sent.seq)
      some(_) => conflicts.push(sent.seq)
    }
  }

  Merged { stored, duplicates, conflicts }
}

// What it means to merge `batch` into a gauge's series.
pub spec fn is_merged(before: Readings, after: Readings, gauge: Str, batch: [Sent]) -> Bool {
  // No reading is lost or changed, and no other gauge gains one.
  keeps_the_rest = every name: Text, seq: Int {
    if name != gauge or before.row((name, seq)) is not none {
      after.row((name, seq)) == before.row((name, seq))
    }
  }

  // The series becomes the union of itself and the batch.
  is_union = every seq: Int {
    has_number(after, gauge, seq)
      == (has_number(before, gauge, seq) or any sent in batch { sent.seq == seq })
  }

  // A new number gets the first value that the batch has for it.
  first_value_wins = every i in 0..batch.size {
    if is_new(before, gauge, batch, i) { has_value(after, gauge, batch[i]) }
  }

  // A batch with no new numbers changes nothing.
  resend_is_harmless = if every sent in batch { has_number(before, gauge, sent.seq) } {
    identical(after, before)
  }

  keeps_the_rest and is_union and first_value_wins and resend_is_harmless
}

// What a logger has to be told about a merge.
pub spec fn Merged.is_true_of(
  self,
  before: Readings,
  after: Readings,
  gauge: Str,
  batch: [Sent],
) -> Bool {
  // `stored` has exactly the numbers that the series gained, once each.
  lists_stored = every seq: Int {
    @stored.has(seq) == (has_number(after, gauge, seq) and not has_number(before, gauge, seq))
  }

  lists_stored_once = every seq in @stored { @stored.count(other => other == seq) == 1 }

  // `conflicts` has exactly the numbers that were sent with a value that the series doesn't have.
  lists_conflicts = every seq: Int {
    @conflicts.has(seq)
      == any sent in batch { sent.seq == seq and not has_value(after, gauge, sent) }
  }

  // A logger forgets its duplicates, so it's never told that a missing reading is safe.
  duplicates_are_safe = every seq in @duplicates {
    any sent in batch { sent.seq == seq and has_value(after, gauge, sent) }
  }

  // Nor is it left to resend a reading forever.
  lists_all = every sent in batch {
    @stored.has(sent.seq) or @duplicates.has(sent.seq) or @conflicts.has(sent.seq)
  }

  has_no_extras = @stored.size + @duplicates.size + @conflicts.size == batch.size
  lists_stored
    and lists_stored_once
    and lists_conflicts
    and duplicates_are_safe
    and lists_all
    and has_no_extras
}

pub spec fn series_size(readings: Readings, gauge: Str) -> Int { readings.count_in(:under(gauge)) }

// How many different numbers `batch` has that the series doesn't.
pub spec fn count_new(readings: Readings, gauge: Str, batch: [Sent]) -> Int {
  range_list(0, batch.size).count(i => is_new(readings, gauge, batch, i))
}

spec fn is_new(readings: Readings, gauge: Str, batch: [Sent], at: Int) -> Bool {
  not has_number(readings, gauge, batch[at].seq) and is_first(batch, at)
}

spec fn has_number(readings: Readings, gauge: Str, seq: Int) -> Bool {
  readings.row((gauge, seq)) is not none
}

spec fn has_value(readings: Readings, gauge: Str, sent: Sent) -> Bool {
  readings.row((gauge, sent.seq)) is some(kept)
    and kept.taken_at == sent.taken_at
    and kept.width_mm == sent.width_mm
}

spec fn is_first(batch: [Sent], at: Int) -> Bool {
  every earlier in 0..at { batch[earlier].seq != batch[at].seq }
}
