// Choosing the ground on the page, by the toolbar and by G.
import test_tabs { css, wait }
import ./page_helpers { choose_moon, chosen_ground, grains, open_undrawn }

with test_tabs

test "the page opens on Gravel, G goes round, and a choice outlasts New moon but not a reload" {
  set_time_limit(10m)
  tab = open_undrawn()
  expect tab.texts(css(".ground button")) == ["Sand", "Gravel", "Boulders"]
  expect chosen_ground(tab) == "Gravel"
  for expected in ["Boulders", "Sand", "Gravel"] {
    tab.press("g")
    expect chosen_ground(tab) == expected
  }

  tab.click("Sand")
  choose_moon(tab, "Peanut")
  expect chosen_ground(tab) == "Sand"
  tab.reload()
  wait(200ms)
  expect chosen_ground(tab) == "Gravel"
}

test "each press of G counts once, however quick or long, and Undo goes back over each" {
  set_time_limit(10m)
  tab = open_undrawn()
  tab.press("g")
  tab.key_down("g")
  tab.key_repeat("g")
  tab.key_up("g")
  expect chosen_ground(tab) == "Sand"
  tab.press_in("Gravel", "enter")
  expect chosen_ground(tab) == "Gravel"

  for expected in ["Sand", "Boulders", "Gravel"] {
    tab.click("Undo")
    expect chosen_ground(tab) == expected
  }

  expect tab.is_disabled("Undo")
}

test "a season carries on if Gravel is chosen again, and stops for Boulders" {
  set_time_limit(10m)
  tab = open_undrawn()
  wait(2.5s)
  tab.click("Gravel")
  expect chosen_ground(tab) == "Gravel" and tab.count(css(".season")) == 1
  tab.click("Boulders")
  expect chosen_ground(tab) == "Boulders" and tab.count(css(".season")) == 0
}

test "a scoop keeps its grains and digs on through a change of ground" {
  set_time_limit(10m)
  tab = open_undrawn()
  tab.type("Spin", "0")
  tab.press("x")
  wait(1s)
  held = grains(tab, "in-flight")
  tab.press("g")
  expect chosen_ground(tab) == "Boulders" and held > 5000
  wait(2s)
  expect grains(tab, "in-flight") == 14_000
  tab.press("x")
  wait(4s)
  expect grains(tab, "in-flight") < 4000
}

test "a second finger can choose the ground while the first goes on scooping" {
  set_time_limit(10m)
  tab = open_undrawn()
  tab.type("Spin", "0")
  tab.finger_down(css("canvas"), 390.0, 180.0)
  wait(300ms)
  tab.finger_down("Sand", 10.0, 10.0, finger: 2)
  tab.finger_up(finger: 2)
  expect chosen_ground(tab) == "Sand"
  wait(2s)
  expect grains(tab, "in-flight") == 14_000
}

test "the toolbar shows a change of ground even while the GPU is away" {
  set_time_limit(10m)
  tab = open_undrawn()
  tab.lose_gpu(missing_for: 10s)
  wait(200ms)
  tab.click("Sand")
  expect chosen_ground(tab) == "Sand"
}
