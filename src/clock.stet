// Cuts the time that the game passes in into whole steps.

// The boat always moves in steps of this size, so the game's frame rate can't change her track.
pub const step_time = 5ms

// Time that the game has passed in, and that didn't fill a step.
pub type SpareTime {
  pub readonly whole: Duration = 0s,
  // The part of a microsecond that's left over. Starting at a half rounds the total to the nearest.
  fraction: F64 = 0.5,
}
  claim 0s <= @whole < 5ms and 0.0 <= @fraction <= 1.0

pub fn SpareTime.new() -> SpareTime { SpareTime {} }

// Returns how many steps this and some more seconds fill, and what's then to spare.
pub fn SpareTime.plus(self, seconds: F64) -> (Int, SpareTime) {
  proved require 0.0 <= seconds <= 3600.0
  claim 0 <= result.0 <= 720_001 and result.1.is_rest_of(self, seconds, 5000 * result.0)

  (microseconds, fraction) = in_microseconds(seconds, @fraction)
  (total, step) = (@whole.micros() + microseconds, step_time.micros())
  (total / step, SpareTime { whole: total % step * 1us, fraction })
}

// Returns some seconds and a carried fraction as whole microseconds, and the fraction that's left.
// Rounding lets 0.3 s fill 60 steps, though its float is a little short. What's rounded off is
// carried, or it would add up over many frames.
fn in_microseconds(seconds: F64, carried: F64) -> (Int, F64) {
  proved require 0.0 <= seconds <= 3600.0 and 0.0 <= carried <= 1.0
  claim 0.0 <= result.1 <= 1.0 and adds_up(result.0, result.1, seconds, carried)

  exact = seconds * 1e6 + carried
  whole = exact.floor().to_int() else panic("the time was just checked")
  (whole, exact - exact.floor())
}

// Whether it's what is left of `before` and some seconds, once some microseconds have been sailed.
pub spec fn SpareTime.is_rest_of(self, before: SpareTime, seconds: F64, sailed: Int) -> Bool {
  adds_up(sailed + @whole.micros() - before.whole.micros(), @fraction, seconds, before.fraction)
}

// Whether some microseconds and a fraction of one are some seconds and the fraction before them.
spec fn adds_up(microseconds: Int, fraction: F64, seconds: F64, fraction_before: F64) -> Bool {
  0 <= microseconds <= 3_600_000_002
    and (F64(microseconds) + fraction).is_near(seconds * 1e6 + fraction_before, 1e-5)
}
