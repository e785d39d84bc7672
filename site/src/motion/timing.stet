// Curves for animation. Each takes the time `t`, which runs from 0 to 1 over one beat.
import math { pi }

pub fn mix(from: F64, to: F64, amount: F64) -> F64 { from + (to - from) * amount }

// Goes from 0 to 1 at a steady speed.
pub fn slide(t: F64, start: F64, end: F64) -> F64 { ((t - start) / (end - start)).clamp(0.0, 1.0) }

// Goes from 0 to 1, starting and stopping gently.
pub fn ease(t: F64, start: F64, end: F64) -> F64 {
  x = slide(t, start, end)
  x * x * (3.0 - 2.0 * x)
}

// Rises to 1 and stays there, and is back at 0 by the end. Each change takes the time `fade`.
pub fn hold(t: F64, start: F64, end: F64, fade: F64 = 0.1) -> F64 {
  ease(t, start, start + fade) - ease(t, end - fade, end)
}

// Rises to 1 and falls again, as a thrown ball does.
pub fn arc(t: F64) -> F64 { 4.0 * t * (1.0 - t) }

// Swings between -1 and 1, and is 0 at both ends of the beat.
pub fn wobble(t: F64, swings: Int) -> F64 { (2.0 * pi * t * F64(swings)).sin() }

pub data Instant { beat: Int, t: F64 }

// Reads a clock that counts beats. Before the play starts and after it ends, the stage stands
// still.
pub fn split_clock(clock: F64, beat_count: Int) -> Instant {
  beat = clock.floor().to_int_clamped(0, beat_count - 1)
  Instant { beat, t: (clock - F64(beat)).clamp(0.0, 1.0) }
}
