import test_tabs { css, open_tab, wait }
import ./page_helpers {
  choose_moon, chosen_ground, color, counts, day, grains, open_drawn, open_for, open_undrawn, point,
  watch,
}
import ./shapes

with test_tabs

test "the readout gives the day, and says where every grain is" {
  set_time_limit(10m)
  tab = open_drawn()
  expect tab.texts(css(".mood")) == ["Landslides"]
  expect tab.texts(css(".readout dt"))
    == ["One day", "On the moon", "In flight", "Escaped", "All grains"]
  expect tab.texts(css(".day dd")) == ["3 h 30 min"]

  heaped = shapes.Shape.potato.heap(1).piles.sum()
  expect (grains(tab, "on-moon"), grains(tab, "in-flight")) == (heaped, 0)
  expect (grains(tab, "escaped"), grains(tab, "total")) == (300_000 - heaped, 300_000)
}

test "the hint says that the sky is full only while pouring into orbit waits" {
  set_time_limit(10m)
  tab = open_drawn()
  tab.click("New moon")
  tab.click("Ball")
  tab.type("Spin", "0.2")
  tab.click("Pour")
  point(tab, 0, 0)
  tab.pointer_down()
  point(tab, 0, -252)
  wait(7s)
  expect tab.has_text(css(".hint"), "Hold on the moon to pour")
  wait(9s)
  expect grains(tab, "in-flight") == 20_000 and tab.has_text(css(".hint"), "The sky is full.")

  point(tab, 0, 0)
  wait(200ms)
  expect grains(tab, "in-flight") > 20_000
    and tab.has_text(css(".hint"), "Hold on the moon to pour")

  point(tab, 0, -252)
  wait(1s)
  expect tab.has_text(css(".hint"), "The sky is full.")
  tab.pointer_up()
  wait(200ms)
  expect tab.has_text(css(".hint"), "Hold on the moon to pour")
}

test "the page tells of the season, until a person takes over" {
  set_time_limit(10m)
  tab = open_drawn()
  wait(3s)
  expect tab.texts(css(".season")) == ["Sunlight is speeding it up."]
  tab.press("right")
  wait(200ms)
  expect tab.count(css(".season")) == 0
}

test "a pause holds the grains still, and play lets them go" {
  set_time_limit(10m)
  tab = open_drawn()
  tab.press("p")
  tab.type("Spin", "0.8")
  wait(1s)
  expect grains(tab, "in-flight") == 0
  tab.click("Play")
  wait(1s)
  expect grains(tab, "in-flight") > 500
}

test "the about box explains the moon, and lists the keys" {
  set_time_limit(10m)
  tab = open_drawn()
  tab.click("About")
  expect tab.is_visible("Which way is down?") and tab.is_visible("Pause or play")
  expect tab.has_text(css("dl.shortcuts"), "Undo")
  expect tab.has_text(css("dl.shortcuts"), "Open the shelf")
  expect tab.has_text(css("dl.shortcuts"), "Choose the next ground") and tab.is_visible("G")
  expect tab.has_text(css("dialog"), "Sand holds a slope of about 20°, Gravel 29° and Boulders 40°")
  tab.click("Close")
  expect not tab.is_visible("Which way is down?")
}

test "a new moon has the shape that's chosen" {
  set_time_limit(10m)
  tab = open_drawn()
  expect color(tab, -180, -25).r > 100
  tab.click("New moon")
  tab.click("Ball")
  watch(tab, 0s)
  expect color(tab, -180, -25).r < 50
  expect color(tab, -70, -70).r > 100
}

test "the moon is drawn again after the GPU is lost" {
  set_time_limit(10m)
  tab = open_drawn()
  tab.lose_gpu(missing_for: 1s)

  // The backdrop is painted only once, so every frame of this wait has to be drawn.
  tab.set_gpu_drawing(true)
  tab.set_frame_rate(2)
  wait(3s)
  expect color(tab, -60, -30).r > 80
  expect color(tab, 362, 148).b > 100
}

test "a browser without WebGPU is told so" {
  tab = open_tab("/")
  wait(100ms)
  expect tab.is_visible("This page needs a browser with WebGPU.")
}

test "Undo takes a strike's pale crater off the picture, and puts its grains back" {
  set_time_limit(10m)
  tab = open_drawn()
  choose_moon(tab, "Ball")
  tab.type("Spin", "0")
  watch(tab, 2s)
  (before, weathered) = (counts(tab), color(tab, 15, 10))
  tab.press("3")
  tab.press("x")
  watch(tab, 3s)
  expect counts(tab) != before and color(tab, 15, 10).b > weathered.b + 40

  tab.click("Undo")
  watch(tab, 0s)
  expect counts(tab) == before and (color(tab, 15, 10).b - weathered.b).abs() < 10
}

test "Undo takes a run of spin changes as one, by the clock even while the moon is paused" {
  set_time_limit(10m)
  tab = open_undrawn()
  tab.press("p")
  expect tab.is_disabled("Undo")
  tab.type("Spin", "0.2")
  wait(2s)
  tab.focus("About")
  for _ in 0..5 {
    tab.press("right")
    wait(200ms)
  }

  choose_moon(tab, "Clover")
  for (key, rate) in [("ctrl+z", "0.3"), ("ctrl+z", "0.2"), ("ctrl+z", "0.5")] {
    tab.press_in("Spin", key)
    wait(140ms)
    expect tab.value("Spin") == rate
  }

  expect tab.is_disabled("Undo")
}

test "Undo stops after ten, leaves the moon paused, and ends a press of the key" {
  set_time_limit(10m)
  tab = open_undrawn()
  choose_moon(tab, "Ball")
  tab.press("3")
  var before_third = (0, 0, 0)
  for strike in 1..=12 {
    if strike == 3 { before_third = counts(tab) }
    tab.press("x")
    wait(200ms)
    tab.press("p")
  }

  for _ in 0..10 { tab.click("Undo") }
  expect counts(tab) == before_third and tab.is_disabled("Undo") and tab.is_visible("Play")
  expect tab.attribute("Strike", "aria-pressed") == "true"

  tab.press("1")
  tab.press("x")
  wait(1s)
  tab.press("p")
  expect counts(tab).1 > before_third.1 + 3000
  tab.press("ctrl+z")
  expect counts(tab) == before_third

  // The strikes' gravel lands, and no more is dug up until the next press.
  tab.press("p")
  wait(2s)
  in_flight = counts(tab).1
  expect in_flight < before_third.1
  tab.press("x")
  wait(1s)
  expect counts(tab).1 > in_flight + 5000
}

test "the seasons can be undone, and a reload forgets what there was to undo" {
  set_time_limit(10m)
  tab = open_undrawn()
  wait(2.5s)
  expect tab.count(css(".season")) == 1
  tab.click("Undo")
  wait(200ms)
  expect tab.count(css(".season")) == 0 and tab.is_disabled("Undo")

  tab.press("right")
  wait(200ms)
  expect tab.is_enabled("Undo")
  tab.reload()
  wait(200ms)
  expect tab.is_disabled("Undo")
}

test "Undo and the shelf each end a finger's press, so that it scoops no more" {
  set_time_limit(10m)
  tab = open_undrawn()
  tab.type("Spin", "0")
  for key in ["ctrl+z", "meta+z", "k"] {
    tab.finger_down(css("canvas"), 390.0, 180.0)
    wait(300ms)
    expect counts(tab).1 > 2000
    tab.press(key)
    if key == "k" { tab.press("escape") }
    in_flight = counts(tab).1
    expect (in_flight == 0) == (key != "k")
    tab.finger_move(css("canvas"), 400.0, 180.0)
    wait(500ms)
    expect counts(tab).1 <= in_flight
    tab.finger_up()
  }
}

test "the page opens on Gravel, G goes round, and a choice outlasts New moon but not a reload" {
  set_time_limit(10m)
  tab = open_undrawn()
  expect tab.texts(css(".ground button")) == ["Sand", "Gravel", "Boulders"]
  expect chosen_ground(tab) == "Gravel"
  for expected in ["Boulders", "Sand", "Gravel"] {
    tab.press("g")
    expect chosen_ground(tab) == expected
  }

  tab.click("Sand")
  choose_moon(tab, "Peanut")
  expect chosen_ground(tab) == "Sand"
  tab.reload()
  wait(200ms)
  expect chosen_ground(tab) == "Gravel"
}

test "each press of G counts once, however quick or long, and Undo goes back over each" {
  set_time_limit(10m)
  tab = open_undrawn()
  tab.press("g")
  tab.key_down("g")
  tab.key_repeat("g")
  tab.key_up("g")
  expect chosen_ground(tab) == "Sand"
  tab.press_in("Gravel", "enter")
  expect chosen_ground(tab) == "Gravel"

  for expected in ["Sand", "Boulders", "Gravel"] {
    tab.click("Undo")
    expect chosen_ground(tab) == expected
  }

  expect tab.is_disabled("Undo")
}

test "a season carries on if Gravel is chosen again, and stops for Boulders" {
  set_time_limit(10m)
  tab = open_undrawn()
  wait(2.5s)
  tab.click("Gravel")
  expect chosen_ground(tab) == "Gravel" and tab.count(css(".season")) == 1
  tab.click("Boulders")
  expect chosen_ground(tab) == "Boulders" and tab.count(css(".season")) == 0
}

test "a scoop keeps its grains and digs on through a change of ground" {
  set_time_limit(10m)
  tab = open_undrawn()
  tab.type("Spin", "0")
  tab.press("x")
  wait(1s)
  held = grains(tab, "in-flight")
  tab.press("g")
  expect chosen_ground(tab) == "Boulders" and held > 5000
  wait(2s)
  expect grains(tab, "in-flight") == 14_000
  tab.press("x")
  wait(4s)
  expect grains(tab, "in-flight") < 4000
}

test "a second finger can choose the ground while the first goes on scooping" {
  set_time_limit(10m)
  tab = open_undrawn()
  tab.type("Spin", "0")
  tab.finger_down(css("canvas"), 390.0, 180.0)
  wait(300ms)
  tab.finger_down("Sand", 10.0, 10.0, finger: 2)
  tab.finger_up(finger: 2)
  expect chosen_ground(tab) == "Sand"
  wait(2s)
  expect grains(tab, "in-flight") == 14_000
}

test "the toolbar shows a change of ground even while the GPU is away" {
  set_time_limit(10m)
  tab = open_undrawn()
  tab.lose_gpu(missing_for: 10s)
  wait(200ms)
  tab.click("Sand")
  expect chosen_ground(tab) == "Sand"
}

test "a page that's left alone tells of each season in turn" {
  set_time_limit(20m)
  tab = open_for(:mouse)
  var elapsed = 0s
  for (time, words) in [
    (10s, "Sunlight is speeding it up."),
    (35s, "Sunlight is slowing it down."),
    (60s, "It's crossing its own trail."),
    (80s, "Sunlight is speeding it up."),
  ] {
    wait(time - replace(edit elapsed, time))
    expect tab.texts(css(".season")) == [words]
  }
}

test "a moon that's spun to nothing says so and takes no spin, until a new one is poured" {
  set_time_limit(20m)
  tab = open_for(:mouse)
  for _ in 0..90 {
    tab.type("Spin", "0.9")
    wait(1s)
    if tab.is_visible("No moon left") { break }
  }

  expect tab.texts(css(".mood")) == ["No moon left"]
  expect grains(tab, "on-moon") < 500 and grains(tab, "total") == 300_000
  tab.type("Spin", "0.5")
  wait(500ms)
  expect (tab.value("Spin"), day(tab)) == ("0", "endless")

  tab.click("Pour")
  tab.press("x")
  wait(10s)
  expect grains(tab, "on-moon") > 20_000 and not tab.is_visible("No moon left")
}
