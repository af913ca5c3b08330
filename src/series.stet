// Gauges' series of readings, and how a batch is merged into one.
import json { Json }
import time
import server/store

pub const last_seq = (1 << 53) - 1  // Some JSON readers would round a larger number.

// A reading's number in its gauge's series.
pub type Seq = Int where 0 <= it <= last_seq

// It may be negative, since a gauge measures from wherever it was zeroed.
pub type Millimeters = Decimal(6)

pub data Reading { taken_at: time.Timestamp, width_mm: Millimeters }

// Every gauge's readings, by its name and their numbers. So the table itself keeps each series in
// order, with each number once. Readings are never removed, so they're on disk and not in memory.
pub type Readings = store.Table<(Text, Int), Reading, store.OnDisk>

// A reading as a logger sends it.
pub data Sent is Json { seq: Seq, taken_at: time.Timestamp, width_mm: Millimeters }

fn Sent.reading(self) -> Reading { Reading { taken_at: @taken_at, width_mm: @width_mm } }

// What became of a batch. Each of its readings adds its number to one list, in the batch's order.
pub data Acknowledgment is Json {
  stored: List<Int>,      // The number was new.
  duplicates: List<Int>,  // The series already had this very reading.
  conflicts: List<Int>,   // The series already had another value, and keeps it.
}

// A number that comes twice in `batch` is treated as if it had been resent.
pub fn merge(edit readings: Readings, gauge: Str, batch: [Sent]) -> Acknowledgment {
  var stored = List<Int>(), duplicates = List<Int>(), conflicts = List<Int>()
  for sent in batch {
    match readings.get((gauge, sent.seq)) {
      none => {
        readings.insert((gauge, sent.seq), sent.reading())
        stored.push(sent.seq)
      }
      some(kept) if kept == sent.reading() => duplicates.push(sent.seq)
      some(_) => conflicts.push(sent.seq)
    }
  }

  Acknowledgment { stored, duplicates, conflicts }
}
