// How many steps the moon takes in each frame. Steps are all the same length, and frames aren't.
import ./moon { step_seconds }

// At 60 frames a second, each comes a step after the last, give or take a little. With no time to
// spare, one that came early would get no step and the next would get two, and the moon would jerk.
const spare_seconds = step_seconds / 4.0

// This keeps the moon at full speed down to 15 frames a second. The rest of a longer gap is
// dropped, since a hidden tab gets no frames at all.
const most_steps = 4

// A file can make steps far slower than play does, and the page still has to hear Undo.
const longest_catch_up = 250ms

// `unspent` is the time, in seconds, that has passed but that no step has yet used.
pub type Pace { unspent: F64 = spare_seconds }

pub fn Pace.new() -> Pace { Pace {} }

// Takes the steps that are due, once `elapsed` more seconds have passed.
pub fn Pace.catch_up(edit self, elapsed: F64, step: fn()) {
  @unspent = min(@unspent + elapsed, F64(most_steps) * step_seconds + spare_seconds)
  deadline = Clock.monotonic() + longest_catch_up
  while @unspent >= step_seconds {
    step()
    @unspent = if Clock.monotonic() < deadline { @unspent - step_seconds } else { 0.0 }
  }
}
