// What the picture shows, by its pixels.
import test_tabs { BrowserTab, css, wait }
import ../geometry { Vec2, vec2 }
import ../helpers { altered, of_balls }
import ../moon_file
import ../page_helpers {
  choose_file, color, grains, is_gold, open_drawn, open_undrawn, patch, show_shelf, watch,
}

with test_tabs

// Whether a dot of the balance line is at about this height, straight above the moon.
fn has_dot_above(tab: BrowserTab, height: Int) -> Bool {
  List
    .filled_by(120, k => tab.color_at(css("canvas"), F64(494 + k % 12), F64(275 - height + k / 12)))
    .any(is_gold)
}

test "the moon is a rusty oval, lit from the left" {
  set_time_limit(10m)
  tab = open_drawn()
  (lit, night) = (color(tab, -50, -5), color(tab, 110, 60))
  expect lit.r > 80 and lit.r > lit.b + 20
  expect night.r < 60 and night.b > night.r
  expect color(tab, 0, -160).r < 50
}

test "the moon turns clockwise, so its left tip rises" {
  set_time_limit(10m)
  tab = open_drawn()
  watch(tab, 1.1s)
  expect color(tab, -120, -120).r > 100
  expect color(tab, -130, 112).r < 50
}

test "a boulder catches the sun, and casts a shadow away from it" {
  set_time_limit(10m)
  tab = open_drawn()
  expect color(tab, 60, -6).r > 100
  expect color(tab, 82, 9).r < 40
}

test "pale stones tumble down the tip as it starts to slide" {
  set_time_limit(10m)
  tab = open_drawn()
  expect patch(tab, -160, -25).count(pixel => pixel.b > 170) >= 3
  expect patch(tab, -20, -90).all(pixel => pixel.b < 130)
}

test "the sun's glare and the blue planet are in opposite corners" {
  set_time_limit(10m)
  tab = open_drawn()
  (glare, planet) = (color(tab, -485, -265), color(tab, 362, 148))
  expect glare.r > 50 and glare.r > glare.b
  expect planet.b > 100 and planet.b > planet.r + 40
}

test "a dotted line shows where spin cancels gravity, and widens as the spin slows" {
  set_time_limit(10m)
  tab = open_drawn()
  expect has_dot_above(tab, 177) and not has_dot_above(tab, 225)
  tab.type("Spin", "0.35")
  watch(tab, 0s)
  expect has_dot_above(tab, 225) and not has_dot_above(tab, 177)
}

test "a fast spin brightens the ground, and flings out two arms of gravel" {
  set_time_limit(10m)
  tab = open_drawn()
  tab.type("Spin", "0.65")
  watch(tab, 5s)
  expect tab.texts(css(".mood")) == ["Shedding gravel"]
  expect grains(tab, "in-flight") > 5000 and grains(tab, "total") == 300_000

  // Only the pole, where spin counts for least, keeps its crust.
  (flank, pole) = (color(tab, -60, -57), color(tab, -12, 5))
  expect flank.b > 130 and pole.b < 90

  // Each arm has bright grains, and a haze between them.
  for (x, y) in [(-154, 67), (165, -30)] {
    arm = patch(tab, x, y) + patch(tab, x + 1, y + 1) + patch(tab, x + 2, y + 2)
    expect arm.any(pixel => pixel.g > 190) and arm.all(pixel => pixel.r > 60)
  }

  expect color(tab, -200, -150).r < 40
}

test "the slope map shows the same ground as gentle at a slow spin, and steep at a fast one" {
  set_time_limit(10m)
  tab = open_drawn()
  tab.type("Spin", "0.3")
  expect tab.count(css(".key")) == 0
  tab.click("Slopes")
  watch(tab, 0s)
  expect tab.has_text(css(".key"), "Arrows point downhill.")
  slow = color(tab, 100, 40)
  expect slow.b > slow.r + 30

  tab.type("Spin", "0.8")
  watch(tab, 0s)
  fast = color(tab, 95, 50)
  expect fast.r > 180 and fast.r > fast.g + 50
  expect (patch(tab, 95, 50) + patch(tab, 105, 60)).any(pixel => pixel.b > 200)
}

// The place is in pixels from the middle of the window.
fn brightness(tab: BrowserTab, at: Vec2) -> Int {
  pixel = tab.color_at(css("canvas"), 390.0 + at.x, 180.0 + at.y)
  pixel.r + pixel.g + pixel.b
}

test "a long moon is drawn to its very tip and no farther, even over 80 cells out" {
  set_time_limit(10m)
  tab = open_undrawn()
  for key in ["p", "s"] { tab.press(key) }
  show_shelf(tab)
  long = altered(moon_file.write(World(:potato, 1)), (edit saved) => {
    saved.moon = of_balls([(vec2(56, -56), 8.0), (vec2(-56, 56), 8.0)], 1).saved()
    saved.view_radius = 120.0
  })

  choose_file(tab, "long", long)
  tab.set_gpu_drawing(true)
  wait(140ms)
  tab.set_gpu_drawing(false)

  // A cell is a pixel and a half, and the pieces end 87 cells out.
  expect brightness(tab, vec2(59, -59) * 1.5) > 150
  expect brightness(tab, vec2(68, -68) * 1.5) < 100
}
