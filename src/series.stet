// Gauges' series of readings, and how a batch is merged into one.
import json { Json }
import time
import server/store

pub const last_seq = (1 << 53) - 1  // Some JSON readers would round a larger number.

// A reading's number in its gauge's series.
pub type Seq = Int where 0 <= it <= last_seq

// It may be negative, since a gauge measures from wherever it was zeroed.
pub type Millimeters = Decimal(6)

pub data Reading { taken_at: time.Timestamp, width_mm: Millimeters }

// Every gauge's readings, by its name and their numbers. So the table itself keeps each series in
// order, with each number once. Readings are never removed, so they're on disk and not in memory.
pub type Readings = store.Table<(Text, Int), Reading, store.OnDisk>

// A reading as a logger sends it.
pub data Sent is Json { seq: Seq, taken_at: time.Timestamp, width_mm: Millimeters }

fn Sent.reading(self) -> Reading { Reading { taken_at: @taken_at, width_mm: @width_mm } }

// What became of a batch. Each of its readings adds its number to one list, in the batch's order.
pub data Acknowledgment is Json {
  stored: List<Int>,      // The number was new.
  duplicates: List<Int>,  // The series already had this very reading.
  conflicts: List<Int>,   // The series already had another value, and keeps it.
}

// A number that comes twice in `batch` is treated as if it had been resent.
pub fn merge(edit readings: Readings, gauge: Str, batch: [Sent]) -> Acknowledgment {
  // No reading is lost or changed, and no other gauge gains one.
  claim every name: Text, seq: Int {
    if name != gauge or (old readings).row((name, seq)) is not none {
      readings.row((name, seq)) == (old readings).row((name, seq))
    }
  }

  // The series becomes the union of itself and the batch.
  claim every seq: Int {
    has_number(readings, gauge, seq)
      == (has_number(old readings, gauge, seq) or any sent in batch { sent.seq == seq })
  }

  // A new number gets the first value that the batch has for it.
  claim every i in 0..batch.size {
    if not has_number(old readings, gauge, batch[i].seq) and is_first(batch, i) {
      has_value(readings, gauge, batch[i])
    }
  }

  // A batch with no new numbers changes nothing.
  claim if every sent in batch { has_number(old readings, gauge, sent.seq) } {
    identical(readings, old readings)
  }

  // `stored` has exactly the numbers that the series gained, once each.
  claim every seq: Int {
    result.stored.has(seq)
      == (has_number(readings, gauge, seq) and not has_number(old readings, gauge, seq))
  }

  claim every seq in result.stored { result.stored.count(other => other == seq) == 1 }

  // `conflicts` has exactly the numbers that were sent with a value that the series doesn't have.
  claim every seq: Int {
    result.conflicts.has(seq)
      == any sent in batch { sent.seq == seq and not has_value(readings, gauge, sent) }
  }

  // A logger forgets what's acknowledged, so it's never told that a missing reading is safe.
  claim every seq in result.duplicates {
    any sent in batch { sent.seq == seq and has_value(readings, gauge, sent) }
  }

  // Nor is it left to resend a reading forever.
  claim every sent in batch {
    result.stored.has(sent.seq) or result.duplicates.has(sent.seq) or result.conflicts.has(sent.seq)
  }

  var stored = List<Int>(), duplicates = List<Int>(), conflicts = List<Int>()
  for sent in batch {
    match readings.get((gauge, sent.seq)) {
      none => {
        readings.insert((gauge, sent.seq), sent.reading())
        stored.push(sent.seq)
      }
      some(kept) if kept == sent.reading() => duplicates.push(sent.seq)
      some(_) => conflicts.push(sent.seq)
    }
  }

  Acknowledgment { stored, duplicates, conflicts }
}

spec fn has_number(readings: Readings, gauge: Str, seq: Int) -> Bool {
  readings.row((gauge, seq)) is not none
}

spec fn has_value(readings: Readings, gauge: Str, sent: Sent) -> Bool {
  readings.row((gauge, sent.seq)) is some(kept)
    and kept.taken_at == sent.taken_at
    and kept.width_mm == sent.width_mm
}

spec fn is_first(batch: [Sent], at: Int) -> Bool {
  every earlier in 0..at { batch[earlier].seq != batch[at].seq }
}
