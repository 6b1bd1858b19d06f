import test_tabs { css, open_tab, wait }
import ./page_helpers { choose_moon, color, counts, day, grains, open_drawn, open_for }
import ./shapes

with test_tabs

test "README.md's first play goes as it's written, however long the moon is watched" {
  set_time_limit(20m)
  (watched_longer, undos) = each((0s, 1), (21s, 2))
  tab = open_for(:mouse)
  wait(3s)
  tab.press("p")
  choose_moon(tab, "Ball")
  whole = counts(tab)
  expect day(tab) == "3 h 21 min" and whole.1 == 0

  tab.key_down("right")
  wait(500ms)
  for _ in 0..25 { tab.key_repeat("right") }
  tab.key_up("right")
  wait(2s)
  expect (tab.value("Spin"), day(tab)) == ("0.9", "1 h 56 min")

  tab.press("p")
  wait(5s)
  expect tab.texts(css(".mood")) == ["Shedding gravel"] and grains(tab, "in-flight") > 5000
  wait(watched_longer)

  tab.press("p")
  for _ in 0..undos { tab.click("Undo") }
  expect counts(tab) == whole and day(tab) == "3 h 21 min"
}

test "the readout gives the day, and says where every grain is" {
  set_time_limit(10m)
  tab = open_drawn()
  expect tab.texts(css(".mood")) == ["Landslides"]
  expect tab.texts(css(".readout dt"))
    == ["One day", "On the moon", "In flight", "Escaped", "All grains"]
  expect tab.texts(css(".day dd")) == ["3 h 30 min"]

  heaped = shapes.Shape.potato.heap(1).piles.sum()
  expect (grains(tab, "on-moon"), grains(tab, "in-flight")) == (heaped, 0)
  expect (grains(tab, "escaped"), grains(tab, "total")) == (300_000 - heaped, 300_000)
}

test "the page tells of the season, until a person takes over" {
  set_time_limit(10m)
  tab = open_drawn()
  wait(3s)
  expect tab.texts(css(".season")) == ["Sunlight is speeding it up."]
  tab.press("right")
  wait(200ms)
  expect tab.count(css(".season")) == 0
}

test "a page that's left alone tells of each season in turn" {
  set_time_limit(20m)
  tab = open_for(:mouse)
  var elapsed = 0s
  for (time, words) in [
    (10s, "Sunlight is speeding it up."),
    (35s, "Sunlight is slowing it down."),
    (60s, "It's crossing its own trail."),
    (80s, "Sunlight is speeding it up."),
  ] {
    wait(time - replace(edit elapsed, time))
    expect tab.texts(css(".season")) == [words]
  }
}

test "a moon that's spun to nothing says so and takes no spin, until a new one is poured" {
  set_time_limit(20m)
  tab = open_for(:mouse)
  for _ in 0..90 {
    tab.type("Spin", "0.9")
    wait(1s)
    if tab.is_visible("No moon left") { break }
  }

  expect tab.texts(css(".mood")) == ["No moon left"]
  expect grains(tab, "on-moon") < 500 and grains(tab, "total") == 300_000
  tab.type("Spin", "0.5")
  wait(500ms)
  expect (tab.value("Spin"), day(tab)) == ("0", "endless")

  tab.click("Pour")
  tab.press("x")
  wait(10s)
  expect grains(tab, "on-moon") > 20_000 and not tab.is_visible("No moon left")
}

test "the moon is drawn again after the GPU is lost" {
  set_time_limit(10m)
  tab = open_drawn()
  tab.lose_gpu(missing_for: 1s)

  // The backdrop is painted only once, so every frame of this wait has to be drawn.
  tab.set_gpu_drawing(true)
  tab.set_frame_rate(2)
  wait(3s)
  expect color(tab, -60, -30).r > 80
  expect color(tab, 362, 148).b > 100
}

test "a browser without WebGPU is told so" {
  tab = open_tab("/")
  wait(100ms)
  expect tab.is_visible("This page needs a browser with WebGPU.")
}
