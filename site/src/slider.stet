// The Spin slider.
import ./requests { ask, give }
import ./spin

// Where a pointer holds the slider's thumb, and since when. Otherwise the thumb follows the moon.
data HeldThumb { rate: F64, since: MonotonicTime }
var held_thumb: HeldThumb? = none

fn hold_thumb(rate: F64) { @held_thumb = HeldThumb { rate, since: Clock.monotonic() } }

fn move_thumb(rate: F64) {
  if @held_thumb is not none { hold_thumb(rate) }
  give(:set_spin(rate))
}

// The moon's spin can drift while the thumb is held still, so letting go sets it again. That has
// the time of the last move, so that Undo takes back the two together.
fn let_go_of_thumb(moon_rate: F64) {
  held = @held_thumb.take() else return
  if held.rate != moon_rate { ask(:order(:set_spin(held.rate)), asked_at: held.since) }
}

// The thumb follows the moon again, and sets no spin when its pointer lifts.
pub fn forget_thumb() { @held_thumb = none }

// `rate` is the moon's.
pub view SpinSlider(rate: F64, ...label) {
  thumb = @held_thumb?.rate else rate

  <label ...>
    "Spin"
    <input
      type="range"
      min={-spin.fastest}
      max={spin.fastest}
      step="0.01"
      value={thumb}
      on.pointerdown={if event.button == 0 { hold_thumb(rate) }}
      on.input={move_thumb(value)}
      on.pointerup={let_go_of_thumb(rate)}
      on.pointercancel={let_go_of_thumb(rate)}
    />
  </label>
}
