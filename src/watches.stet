// A watch on a gauge, which keeps count of the readings that have grown past its limit.
import json { Json }
import ./series { Millimeters, Reading, Readings, Seq }

pub type Limit = Millimeters where it > 0
pub type Silence = Int where 1 <= it <= 31_536_000

// What makes a reading a breach. A stored reading never changes, so the baseline's width is copied.
pub data Threshold { baseline_seq: Seq, baseline_mm: Millimeters, limit_mm: Limit }

// In millionths of a millimeter. The difference of two widths may not fit in a width.
pub fn Threshold.growth_of(self, reading: Reading) -> i128 {
  i128(reading.width_mm.units) - @baseline_mm.units
}

pub data Peak { seq: Int, reading: Reading }

// What has been found among the readings that are numbered after the baseline, up to `through`.
pub data Tally { threshold: Threshold, through: Seq, breaches: Size = 0, peak: Peak? = none }

pub fn Tally.new(threshold: Threshold) -> Tally {
  Tally { threshold, through: threshold.baseline_seq }
}

pub fn Tally.is_complete(self) -> Bool { @through == series.last_seq }

// Goes on through up to `count` more readings.
pub fn Tally.advance(edit self, readings: Readings, gauge: Str, count: series.PageSize) {
  page = series.page_of(readings, gauge, @through + 1, series.last_seq, count)
  for ((_, seq), reading) in page { @add(seq, reading) }
  @through = if page.size < count { series.last_seq } else { page[count - 1].0.1 }
}

// `stored` has the numbers that an upload has just added to `readings`. Those past `through` are
// left for `advance` to find.
pub fn Tally.add_stored(edit self, readings: Readings, gauge: Str, stored: [Int]) {
  for seq in stored {
    if @threshold.baseline_seq < seq <= @through {
      @add(seq, readings.get((gauge, seq)) else panic("it has just been stored"))
    }
  }
}

// Each reading has to be added once, in any order.
fn Tally.add(edit self, seq: Int, reading: Reading) {
  if @threshold.growth_of(reading) >= @threshold.limit_mm.units { @breaches += 1 }

  is_peak = match @peak {
    none => true
    some(peak) if peak.reading.width_mm == reading.width_mm => seq < peak.seq
    some(peak) => reading.width_mm > peak.reading.width_mm
  }

  if is_peak { @peak = Peak { seq, reading } }
}

// Its tally is complete, and is stored so that a status needn't read the series.
pub data Watch {
  number: Size,
  silent_after_s: Silence,
  set_at: Moment,
  tally: Tally,
  signed_off: Size = 0,
} where signed_off <= tally.breaches

pub fn Watch.is_in_alarm(self) -> Bool { @tally.breaches > @signed_off }

// Returns whether this is the same watch as `earlier`, with at least its breaches.
pub fn Watch.carries_on_from(self, earlier: Watch) -> Bool {
  @number == earlier.number
    and @tally.threshold == earlier.tally.threshold
    and @tally.breaches >= earlier.tally.breaches
}

pub fn Watch.is_silent(self, last_stored_at: Moment?, now: Moment) -> Bool {
  now - (last_stored_at else @set_at) >= Duration.from_seconds(@silent_after_s)
}

pub type Note = Text where not it.is_blank() and it.size <= 500, "must be 1 to 500 bytes of text"

// `by` is a name and not an id, so that it outlasts the account.
pub data SignOff is Json { by: Text, at: Moment, note: Note }
