// Undo on the page. history.tests has its rules.
import test_tabs { css, wait }
import ./page_helpers {
  choose_moon, chosen_ground, color, counts, open_drawn, open_undrawn, paused_ball, watch,
}

with test_tabs

test "Undo takes a strike's pale crater off the picture, and puts its grains back" {
  set_time_limit(10m)
  tab = open_drawn()
  choose_moon(tab, "Ball")
  tab.type("Spin", "0")
  watch(tab, 2s)
  (before, weathered) = (counts(tab), color(tab, 15, 10))
  tab.press("3")
  tab.press("x")
  watch(tab, 3s)
  expect counts(tab) != before and color(tab, 15, 10).b > weathered.b + 40

  tab.click("Undo")
  watch(tab, 0s)
  expect counts(tab) == before and (color(tab, 15, 10).b - weathered.b).abs() < 10
}

test "Undo takes a run of spin changes as one, by the clock even while the moon is paused" {
  set_time_limit(10m)
  tab = open_undrawn()
  tab.press("p")
  expect tab.is_disabled("Undo")
  tab.type("Spin", "0.2")
  wait(2s)
  tab.focus("About")
  for _ in 0..5 {
    tab.press("right")
    wait(200ms)
  }

  choose_moon(tab, "Clover")
  for (key, rate) in [("ctrl+z", "0.3"), ("ctrl+z", "0.2"), ("ctrl+z", "0.5")] {
    tab.press_in("Spin", key)
    wait(140ms)
    expect tab.value("Spin") == rate
  }

  expect tab.is_disabled("Undo")
}

test "Undo stops after ten, leaves the moon paused, and ends a press of the key" {
  set_time_limit(10m)
  tab = open_undrawn()
  choose_moon(tab, "Ball")
  tab.press("3")
  var before_third = (0, 0, 0)
  for strike in 1..=12 {
    if strike == 3 { before_third = counts(tab) }
    tab.press("x")
    wait(200ms)
    tab.press("p")
  }

  for _ in 0..10 { tab.click("Undo") }
  expect counts(tab) == before_third and tab.is_disabled("Undo") and tab.is_visible("Play")
  expect tab.attribute("Strike", "aria-pressed") == "true"

  tab.press("1")
  tab.press("x")
  wait(1s)
  tab.press("p")
  expect counts(tab).1 > before_third.1 + 3000
  tab.press("ctrl+z")
  expect counts(tab) == before_third

  // The strikes' gravel lands, and no more is dug up until the next press.
  tab.press("p")
  wait(2s)
  in_flight = counts(tab).1
  expect in_flight < before_third.1
  tab.press("x")
  wait(1s)
  expect counts(tab).1 > in_flight + 5000
}

test "the seasons can be undone, and a reload forgets what there was to undo" {
  set_time_limit(10m)
  tab = open_undrawn()
  wait(2.5s)
  expect tab.count(css(".season")) == 1
  tab.click("Undo")
  wait(200ms)
  expect tab.count(css(".season")) == 0 and tab.is_disabled("Undo")

  tab.press("right")
  wait(200ms)
  expect tab.is_enabled("Undo")
  tab.reload()
  wait(200ms)
  expect tab.is_disabled("Undo")
}

test "Undo and the shelf each end a finger's press, so that it scoops no more" {
  set_time_limit(10m)
  tab = open_undrawn()
  tab.type("Spin", "0")
  for key in ["ctrl+z", "meta+z", "k"] {
    tab.finger_down(css("canvas"), 390.0, 180.0)
    wait(300ms)
    expect counts(tab).1 > 2000
    tab.press(key)
    if key == "k" { tab.press("escape") }
    in_flight = counts(tab).1
    expect (in_flight == 0) == (key != "k")
    tab.finger_move(css("canvas"), 400.0, 180.0)
    wait(500ms)
    expect counts(tab).1 <= in_flight
    tab.finger_up()
  }
}

test "Undo takes back a change of ground, and leaves the tool, Slopes and Pause as they are" {
  set_time_limit(10m)
  tab = paused_ball(:mouse)
  for key in ["g", "s", "2"] { tab.press(key) }
  expect chosen_ground(tab) == "Boulders"
  tab.press("ctrl+z")
  expect chosen_ground(tab) == "Gravel"
  expect tab.is_checked("Slopes") and tab.attribute("Pour", "aria-pressed") == "true"
  expect tab.is_visible("Play")
}
