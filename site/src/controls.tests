// The rest of the toolbar. undo.tests, ground_choice.tests and slider.tests have their own parts.
import test_tabs { css, wait }
import ./page_helpers { color, grains, open_drawn, watch }

with test_tabs

test "a new moon has the shape that's chosen" {
  set_time_limit(10m)
  tab = open_drawn()
  expect color(tab, -180, -25).r > 100
  tab.click("New moon")
  tab.click("Ball")
  watch(tab, 0s)
  expect color(tab, -180, -25).r < 50
  expect color(tab, -70, -70).r > 100
}

test "a pause holds the grains still, and play lets them go" {
  set_time_limit(10m)
  tab = open_drawn()
  tab.press("p")
  tab.type("Spin", "0.8")
  wait(1s)
  expect grains(tab, "in-flight") == 0
  tab.click("Play")
  wait(1s)
  expect grains(tab, "in-flight") > 500
}

test "the about box explains the moon, and lists the keys" {
  set_time_limit(10m)
  tab = open_drawn()
  tab.click("About")
  expect tab.is_visible("Which way is down?") and tab.is_visible("Pause or play")
  expect tab.has_text(css("dl.shortcuts"), "Undo")
  expect tab.has_text(css("dl.shortcuts"), "Open the shelf")
  expect tab.has_text(css("dl.shortcuts"), "Choose the next ground") and tab.is_visible("G")
  expect tab.has_text(css("dialog"), "Sand holds a slope of about 20°, Gravel 29° and Boulders 40°")
  tab.click("Close")
  expect not tab.is_visible("Which way is down?")
}
