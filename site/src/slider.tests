// The Spin slider, and how it follows the other ways to change the spin.
import test_tabs { BrowserTab, css, wait }
import ./dice { Dice }
import ./geometry { Vec2, vec2 }
import ./page_helpers {
  Pointer, day, is_gold, open_drawn, patch, paused_ball, point, spin_shown, watch,
}
import ./reading { day_length }

with test_tabs

test "the slider, a drag around the moon and the arrow keys all change its day" {
  set_time_limit(10m)
  tab = open_drawn()
  tab.type("Spin", "0")
  watch(tab, 4s)
  expect day(tab) == "endless"

  // A quarter of a circle gives 0.05 radians a second.
  point(tab, 0, -250)
  tab.pointer_down()
  point(tab, 250, 0)
  watch(tab, 0s)
  expect patch(tab, 250, 0).any(is_gold)
  tab.pointer_up()
  watch(tab, 0s)
  expect day(tab).starts_with("34 h") and tab.value("Spin") == "0.05"
  expect not patch(tab, 250, 0).any(is_gold)

  tab.press("left")
  watch(tab, 0s)
  expect tab.value("Spin") == "0.03"
}

test "the arrow keys stop at the fastest spin, come straight back from it, and are undone as one" {
  set_time_limit(10m)
  tab = paused_ball(:mouse)
  for _ in 0..25 { tab.press("right") }
  expect spin_shown(tab) == ("0.9", "1 h 56 min")
  tab.press("left")
  expect spin_shown(tab) == ("0.88", "1 h 59 min")
  tab.click("Undo")
  expect spin_shown(tab) == ("0.52", "3 h 21 min")
}

// Where the thumb's middle is for this spin. The thumb is 16 pixels wide.
fn place_on_slider(tab: BrowserTab, rate: F64) -> Vec2 {
  box = tab.bounding_box(css(".spin input"))
  vec2(box.x + 8.0 + (box.width - 16.0) * (rate + 0.9) / 1.8, box.y + box.height / 2.0)
}

test "the thumb goes with a drag to 0 and back, and to a press on the track" {
  set_time_limit(10m)
  pointer = each(Pointer.all)
  tab = paused_ball(pointer)
  pointer.press(tab, place_on_slider(tab, 0.52))
  pointer.move(tab, place_on_slider(tab, 0.0))
  expect spin_shown(tab) == ("0", "endless")
  pointer.move(tab, place_on_slider(tab, 0.52))
  pointer.lift(tab)
  expect spin_shown(tab) == ("0.52", "3 h 21 min")

  pointer.press(tab, place_on_slider(tab, -0.5))
  expect spin_shown(tab) == ("-0.5", "3 h 29 min")
}

test "a thumb that's dragged just past 0 and back leaves the moon still" {
  set_time_limit(10m)
  pointer = each(Pointer.all)
  tab = paused_ball(pointer)
  pointer.press(tab, place_on_slider(tab, 0.52))
  for rate in [0.0, -0.02, 0.0] {
    pointer.move(tab, place_on_slider(tab, rate))
    wait(140ms)
  }

  pointer.lift(tab)
  expect spin_shown(tab) == ("0", "endless")
}

test "in any drag, the thumb is under the pointer, and the spin is the one where it's let go" {
  set_time_limit(20m)
  (pointer, is_playing) = (each(Pointer.all), each(false, true))
  tab = paused_ball(pointer)
  var dice = Dice(u16(Int(pointer)) * 2 + if is_playing { 1 } else { 0 })

  // With so few places, a drag often comes back to one. At the ends, a moon soon slows itself.
  rates = [-0.9, 0.0, 0.52, 0.9]
  for _ in 0..5 {
    if is_playing { tab.press("p") }
    var rate = rates[dice.below(rates.size)]
    pointer.press(tab, place_on_slider(tab, rate))
    for _ in 0..dice.below(4) {
      wait([0s, 70ms, 200ms][dice.below(3)])
      rate = rates[dice.below(rates.size)]
      pointer.move(tab, place_on_slider(tab, rate))
      expect tab.value("Spin").to_float() == rate
    }

    wait([0s, 600ms][dice.below(2)])
    expect tab.value("Spin").to_float() == rate
    pointer.lift(tab)
    if is_playing { tab.press("p") }
    (thumb_text, day_text) = spin_shown(tab)
    expect thumb_text.to_float() == rate and day_text == day_length(rate)
  }
}

test "a thumb that's held while the moon slows is one step of Undo, and then follows the moon" {
  set_time_limit(10m)
  tab = paused_ball(:mouse)
  tab.press("p")
  Pointer.mouse.press(tab, place_on_slider(tab, 0.7))

  // It's let go over the scene, past the slider's end.
  Pointer.mouse.move(tab, vec2(1200, 400))
  wait(2s)
  expect tab.value("Spin") == "0.9" and day(tab) != "1 h 56 min"
  Pointer.mouse.lift(tab)
  wait(1s)
  expect 0.7 < (tab.value("Spin").to_float() else 0.0) < 0.9
  tab.press("p")
  tab.click("Undo")
  expect spin_shown(tab) == ("0.52", "3 h 21 min")
}

test "a thumb that's held as the shelf opens is one step of Undo, and then follows the moon" {
  set_time_limit(10m)
  tab = paused_ball(:mouse)
  Pointer.mouse.press(tab, place_on_slider(tab, 0.0))
  expect spin_shown(tab) == ("0", "endless")
  tab.press("k")
  Pointer.mouse.lift(tab)
  tab.click("Close")
  wait(1s)
  tab.click("Undo")
  expect spin_shown(tab) == ("0.52", "3 h 21 min")
}
