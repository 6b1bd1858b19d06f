// The tools, used by a pointer and by the keys.
import test_tabs { BrowserTab, css, wait }
import ./hand { Tool }
import ./page_helpers { color, counts, grains, open_drawn, open_for, point, watch }

with test_tabs

test "a scoopful of gravel follows the pointer, and is counted as in flight" {
  set_time_limit(10m)
  tab = open_drawn()
  tab.type("Spin", "0")
  point(tab, -40, 0)
  tab.pointer_down()
  watch(tab, 2s)
  expect color(tab, -300, 120).r < 50
  point(tab, -300, 120)
  watch(tab, 1.5s)
  expect color(tab, -300, 120).r > 120
  expect grains(tab, "in-flight") == 14_000
  expect grains(tab, "on-moon") + grains(tab, "escaped") == 286_000
}

test "poured gravel comes from the escaped grains, and lands bright" {
  set_time_limit(10m)
  tab = open_drawn()
  tab.type("Spin", "0")
  (escaped, weathered) = (grains(tab, "escaped"), color(tab, -6, -63))
  tab.click("Pour")
  expect tab.has_text(css(".hint"), "Hold on the moon to pour")
  point(tab, 0, -60)
  tab.pointer_down()
  watch(tab, 1s)
  tab.pointer_up()
  watch(tab, 2s)
  expect grains(tab, "escaped") < escaped - 2500
  expect color(tab, -6, -63).b > weathered.b + 60

  tab.pointer_down()
  wait(16s)
  expect grains(tab, "escaped") == 0 and tab.has_text(css(".hint"), "no escaped gravel left")
}

test "a strike flashes where it hits, and leaves a bright crater" {
  set_time_limit(10m)
  tab = open_drawn()
  tab.type("Spin", "0")
  weathered = color(tab, -15, -50)
  tab.press("3")
  point(tab, -30, -60)
  tab.pointer_down()
  tab.pointer_up()
  watch(tab, 0s)
  expect color(tab, -30, -60).r == 255 and color(tab, 100, 60).r < 120
  expect grains(tab, "in-flight") > 3000
  watch(tab, 3s)
  expect weathered.b + 40 < color(tab, -15, -50).b < 240
}

test "the left button strikes the moon and ends a pause, and the right button does neither" {
  set_time_limit(10m)
  tab = open_for(:mouse)
  tab.click("Pause")
  tab.click("Strike")
  tab.right_click(css("canvas"))
  expect counts(tab).1 == 0 and tab.is_visible("Play")
  tab.click(css("canvas"))
  expect counts(tab).1 > 2500 and tab.is_visible("Pause")
}

test "a second finger on the scene doesn't drop the scoop" {
  set_time_limit(10m)
  tab = open_drawn()
  tab.resize(390, 780)
  tab.finger_down(css("canvas"), 195.0, 390.0)
  tab.finger_down(css("canvas"), 30.0, 300.0, finger: 2)
  tab.finger_up(finger: 2)
  wait(2s)
  expect grains(tab, "in-flight") >= 14_000
}

test "every tool can be used with the keyboard alone" {
  set_time_limit(10m)
  tool = each(Tool.all)
  tab = open_drawn()
  tab.type("Spin", "0")
  (on_moon, escaped) = (grains(tab, "on-moon"), grains(tab, "escaped"))
  tab.press("{Int(tool) + 1}")
  tab.press("x")
  wait(500ms)
  match tool {
    :scoop | :strike => expect grains(tab, "on-moon") < on_moon - 2000
    :pour => expect grains(tab, "escaped") < escaped - 1000
  }
}

fn middle_of_cross(tab: BrowserTab) -> (F64, F64) {
  box = tab.bounding_box(css(".cross svg"))
  ((box.x + box.width / 2.0).round(), (box.y + box.height / 2.0).round())
}

test "the keys carry a scoopful to the cross, and a pointer can take over from them" {
  set_time_limit(10m)
  tab = open_drawn()
  tab.type("Spin", "0")
  expect tab.count(css(".cross")) == 0
  tab.key_down("x")
  tab.key_repeat("x")
  tab.key_up("x")
  wait(1s)
  for _ in 0..12 { tab.press("shift+left") }
  for _ in 0..4 { tab.press("shift+down") }
  watch(tab, 1.5s)
  expect middle_of_cross(tab) == (220.0, 392.0)
  expect color(tab, -280, 112).r > 120 and grains(tab, "in-flight") > 7000

  // The scoopful is dropped, and most of it lands. The rest swirls past the moon.
  point(tab, 0, -250)
  tab.pointer_down()
  wait(5s)
  expect tab.count(css(".cross")) == 0 and grains(tab, "in-flight") < 4000
}

test "a second press of the key stops the pouring" {
  set_time_limit(10m)
  tab = open_drawn()
  tab.type("Spin", "0")
  before = grains(tab, "escaped")
  for key in ["2", "x", "x"] {
    tab.press(key)
    wait(200ms)
  }

  escaped = grains(tab, "escaped")
  wait(500ms)
  expect grains(tab, "escaped") == escaped and escaped < before
}
