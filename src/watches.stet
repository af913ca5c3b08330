// A watch on a gauge, which keeps count of the readings that have grown past its limit.
import error
import ./series { Marks, Reading, Seq }
import ./tallies { Peak, Tally }

pub type Silence = Int where 1 <= it <= 31_536_000

// Its tally is complete, and is stored so that a status needn't read the series.
pub data Watch {
  number: Size,
  silent_after_s: Silence,
  set_at: Moment,  // This is read only in older data.
  tally: Tally,
  signed_off: Size = 0,

  // When its silence began. It's none only in older data, which silence.stet deals with.
  quiet_since: Moment? = none,
} where signed_off <= tally.breaches

pub fn Watch.is_in_alarm(self) -> Bool { @tally.breaches > @signed_off }

// The refusal for a change that would end an alarm, or take a breach from it.
pub fn in_alarm() -> error.Error {
  error.conflict("the watch's breaches have to be signed off first", code: "in_alarm")
}

// Returns whether this is the same watch as `earlier`, with at least its breaches.
pub fn Watch.carries_on_from(self, earlier: Watch) -> Bool {
  @number == earlier.number
    and @tally.threshold == earlier.tally.threshold
    and @tally.breaches >= earlier.tally.breaches
}

// Returns this watch once a reading has been marked, which leaves the gauge with `marks` and
// `peak`. If it's a breach, it has to have been signed off.
pub fn Watch.without(self, seq: Seq, reading: Reading, marks: Marks, peak: Peak?) -> Watch {
  require marks.size == @tally.marks.size + 1

  tally = Tally { ..@tally, marks, peak }
  if not tally.threshold.is_breached_by(seq, reading) { return Watch { ..self, tally } }

  // It takes its sign-off with it, which would otherwise cover the next breach. So would one that's
  // still on its way with the old count, and the new number makes that stale.
  Watch {
    ..self,
    number: @number + 1,
    tally: Tally { ..tally, breaches: tally.breaches - 1 },
    signed_off: @signed_off - 1,
  }
}

// Returns whether this is `earlier` after one of its signed-off breaches has been marked.
pub fn Watch.drops_breach_of(self, earlier: Watch) -> Bool {
  @number == earlier.number + 1
    and @tally.threshold == earlier.tally.threshold
    and @tally.marks.size == earlier.tally.marks.size + 1
    and @tally.breaches == earlier.tally.breaches - 1
    and @signed_off == earlier.signed_off - 1
}
