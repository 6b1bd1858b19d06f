import test_tabs { BrowserTab, css, wait }
import ./page_helpers { Pointer, choose_moon, day, open_for }

with test_tabs

// Where the thumb's middle is for this spin. The thumb is 16 pixels wide.
fn place_on_slider(tab: BrowserTab, rate: F64) -> Vec2 {
  box = tab.bounding_box(css(".spin input"))
  vec2(box.x + 8.0 + (box.width - 16.0) * (rate + 0.9) / 1.8, box.y + box.height / 2.0)
}

// The thumb and the day, once the page has caught up.
fn spin_shown(tab: BrowserTab) -> (Text, Text) {
  wait(140ms)
  (tab.value("Spin"), day(tab))
}

fn paused_ball(pointer: Pointer) -> BrowserTab {
  tab = open_for(pointer)
  tab.press("p")
  choose_moon(tab, "Ball")
  wait(1s)
  tab
}

test "the thumb goes with a drag to 0 and back, and to a press on the track" {
  set_time_limit(10m)
  pointer = each(Pointer.all)
  tab = paused_ball(pointer)
  pointer.press(tab, place_on_slider(tab, 0.52))
  pointer.move(tab, place_on_slider(tab, 0.0))
  expect spin_shown(tab) == ("0", "endless")
  pointer.move(tab, place_on_slider(tab, 0.52))
  pointer.lift(tab)
  expect spin_shown(tab) == ("0.52", "3 h 21 min")

  pointer.press(tab, place_on_slider(tab, -0.5))
  expect spin_shown(tab) == ("-0.5", "3 h 29 min")
}

test "a thumb that's dragged just past 0 and back leaves the moon still" {
  set_time_limit(10m)
  pointer = each(Pointer.all)
  tab = paused_ball(pointer)
  pointer.press(tab, place_on_slider(tab, 0.52))
  for rate in [0.0, -0.02, 0.0] {
    pointer.move(tab, place_on_slider(tab, rate))
    wait(140ms)
  }

  pointer.lift(tab)
  expect spin_shown(tab) == ("0", "endless")
}
