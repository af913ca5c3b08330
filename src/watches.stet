// A watch on a gauge, which keeps count of the readings that have grown past its limit.
import ./series { Millimeters, Reading, Readings, Seq }

pub type Limit = Millimeters where it > 0
pub type Silence = Int where 1 <= it <= 31_536_000

// What makes a reading a breach. A stored reading never changes, so the baseline's width is copied.
pub data Threshold { baseline_seq: Seq, baseline_mm: Millimeters, limit_mm: Limit }

// In millionths of a millimeter. The difference of two widths may not fit in a width.
pub fn Threshold.growth_of(self, reading: Reading) -> i128 {
  i128(reading.width_mm.units) - @baseline_mm.units
}

pub data Peak { seq: Int, reading: Reading }

// What a watch has found among the readings after its baseline. It's stored, so that a status
// needn't read the series.
pub data Tally { breaches: Size = 0, peak: Peak? = none }

// Each reading has to be added once, in any order.
fn Tally.add(edit self, threshold: Threshold, seq: Int, reading: Reading) {
  if seq <= threshold.baseline_seq { return }
  if threshold.growth_of(reading) >= threshold.limit_mm.units { @breaches += 1 }

  is_peak = match @peak {
    none => true
    some(peak) if peak.reading.width_mm == reading.width_mm => seq < peak.seq
    some(peak) => reading.width_mm > peak.reading.width_mm
  }

  if is_peak { @peak = Peak { seq, reading } }
}

// This reads the whole series after the baseline, which takes seconds on a full gauge.
pub fn tally_of(readings: Readings, gauge: Str, threshold: Threshold) -> Tally {
  var tally = Tally {}
  for row in readings.all().under(gauge).after((gauge, threshold.baseline_seq)) {
    tally.add(threshold, row.key().1, row.value())
  }

  tally
}

// `stored` has the numbers that an upload has just added to `readings`.
pub fn Tally.add_stored(
  edit self,
  threshold: Threshold,
  readings: Readings,
  gauge: Str,
  stored: [Int],
) {
  for seq in stored {
    @add(threshold, seq, readings.get((gauge, seq)) else panic("it has just been stored"))
  }
}

pub data Watch {
  number: Size,
  threshold: Threshold,
  silent_after_s: Silence,
  set_at: Moment,
  tally: Tally,
  signed_off: Size = 0,
}

pub fn Watch.is_in_alarm(self) -> Bool { @tally.breaches > @signed_off }

pub fn Watch.is_silent(self, last_stored_at: Moment?, now: Moment) -> Bool {
  now - (last_stored_at else @set_at) >= Duration.from_seconds(@silent_after_s)
}
