// Where the panels are on a phone. Every size here is held to all of `expect_good_layout`.
import test_tabs { BoundingBox, BrowserTab, css, wait }
import ./geometry { vec2 }
import ./page_helpers { Pointer, choose_moon, chosen_ground, day, grains, open_for }
import ./world { World }

with test_tabs

const upright_phones = [(390, 780), (375, 812), (360, 780), (430, 932)]
const sideways_phones = [(780, 360), (667, 375), (640, 360), (740, 300), (932, 430)]
const phones = upright_phones[..] + sideways_phones

// Resizes the window, and returns its box.
fn resize(tab: BrowserTab, size: (Int, Int)) -> BoundingBox {
  (width, height) = size
  tab.resize(width, height)
  BoundingBox { x: 0.0, y: 0.0, width: F64(width), height: F64(height) }
}

fn is_upright(window: BoundingBox) -> Bool { window.width < window.height }

// In pixels. A fresh view has 56 cells from its middle to the window's nearest edge.
fn cell_width(window: BoundingBox) -> F64 { min(window.width, window.height) / 112.0 }

// How many pixels a panel has to keep from the window's middle. A fresh moon stays within the
// view's 56 cells, and the longest of the thousand peanuts starts at 52.8.
fn clearance(panel: Str, window: BoundingBox) -> F64 {
  if not is_upright(window) { return 56.0 * cell_width(window) - 0.1 }
  cell_width(window) * if panel == ".readout" { 55.9 } else { 54.0 }
}

fn distance_from_middle(box: BoundingBox, window: BoundingBox) -> F64 {
  (x, y) = (window.width / 2.0, window.height / 2.0)
  vec2(x - x.clamp(box.x, box.x + box.width), y - y.clamp(box.y, box.y + box.height)).length()
}

fn is_inside(inner: BoundingBox, outer: BoundingBox) -> Bool {
  outer.x <= inner.x <= outer.x + outer.width - inner.width
    and outer.y <= inner.y <= outer.y + outer.height - inner.height
}

fn are_apart(one: BoundingBox, other: BoundingBox) -> Bool {
  min(one.x + one.width, other.x + other.width) <= max(one.x, other.x)
    or min(one.y + one.height, other.y + other.height) <= max(one.y, other.y)
}

fn expect_moon_clear(tab: BrowserTab, window: BoundingBox) {
  for panel in [".toolbar", ".hint", ".readout"] {
    box = tab.bounding_box(css(panel))
    expect is_inside(box, window) and distance_from_middle(box, window) > clearance(panel, window)
  }
}

fn expect_controls_and_counts_in_sight(tab: BrowserTab, window: BoundingBox) {
  expect ["Undo", "Shelf"].all(button => is_inside(tab.bounding_box(button), window))
  for (panel, parts, count) in [
    (".toolbar", "button:not([role=menuitem]), input", 13),
    (".readout", "dt, dd", 10),
  ] {
    (outer, boxes) = (tab.bounding_box(css(panel)), tab.bounding_boxes(css("{panel} :is({parts})")))
    expect boxes.size == count and boxes.all(box => box.width > 0.0 and is_inside(box, outer))
  }
}

fn expect_readable_readout(tab: BrowserTab, window: BoundingBox) {
  panel = tab.bounding_box(css(".readout"))
  if is_upright(window) { expect are_apart(tab.bounding_box(css(".title")), panel) }
  expect not tab.overflows_horizontally(css(".readout"))
  words = tab.bounding_boxes(css(".readout :is(p, dt, dd, .ramp span)"))
  for later, box in words {
    expect is_inside(box, panel) and box.height >= 14.0
    expect words[..later].all(earlier => are_apart(earlier, box))
  }
}

// Each tool has its own hint, so this tries them all on each phone.
fn expect_good_layout(tab: BrowserTab) {
  for phone in phones {
    window = resize(tab, phone)
    for tool in ["Scoop", "Pour", "Strike"] {
      tab.click(tool)
      expect_moon_clear(tab, window)
      expect_controls_and_counts_in_sight(tab, window)
      expect_readable_readout(tab, window)
    }
  }
}

test "whatever a phone shows, all of it is in sight, can be read, and leaves a fresh moon clear" {
  set_time_limit(20m)
  tab = open_for(each(Pointer.all))
  expect_good_layout(tab)
  tab.click("Slopes")
  expect_good_layout(tab)

  // The readout is at its tallest with a season and the key to the slopes.
  wait(3s)
  expect tab.count(css(".season, .key, .shedding")) == 3
  expect_good_layout(tab)
  tab.press("s")
  expect_good_layout(tab)

  // This is the longest day, beside the longest mood.
  for key in ["s", "p"] { tab.press(key) }
  tab.type("Spin", "0.01")
  wait(140ms)
  expect day(tab) == "174 h 32 min" and tab.count(css(".key, .shedding")) == 2
  expect_good_layout(tab)
}

test "on any phone each ground can be read and tapped, and leaves a fresh moon clear" {
  set_time_limit(10m)
  tab = open_for(:finger)
  tab.tap("Pour")
  for phone in phones {
    window = resize(tab, phone)
    for kind in ["Sand", "Gravel", "Boulders"] {
      tab.tap(kind)
      expect chosen_ground(tab) == kind and not tab.overflows_horizontally(kind)
      button = tab.bounding_box(kind)
      expect is_inside(button, window) and min(button.width, button.height) >= 32.0
      expect_moon_clear(tab, window)
    }
  }
}

test "at 390 by 780, the readout ends above 240 pixels, and the toolbar starts below 600" {
  set_time_limit(10m)
  tab = open_for(:mouse)
  tab.resize(390, 780)
  panel = tab.bounding_box(css(".readout"))
  expect panel.y + panel.height < 240.0 and tab.bounding_box(css(".toolbar")).y > 600.0
}

test "at 390 by 780 with Slopes on, the opening potato never passes under the readout" {
  set_time_limit(10m)
  tab = open_for(:finger)
  tab.tap("Slopes")
  var world = World(:potato, 1)
  for _ in 0..30 {
    for _ in 0..12 { world.step() }
    body = world.moon
    top = body.mass.cells.map(cell => body.spin.to_sky(body.place_of(cell)).y).min() else 0.0
    panel = tab.bounding_box(css(".readout"))
    expect panel.y + panel.height < 390.0 + (top - 1.0) * 195.0 / world.view_radius
    wait(200ms)
  }

  expect tab.count(css(".census dd, .day dd, .season, .key")) == 7
}

test "at 780 by 360 and 667 by 375, a peanut's lowest part can be scooped" {
  set_time_limit(10m)
  tab = open_for(:mouse)
  window = resize(tab, each((780, 360), (667, 375)))
  choose_moon(tab, "Peanut")
  expect_moon_clear(tab, window)

  // In a quarter of a turn its small end swings to the bottom, while a press keeps the view still.
  tab.point_at(css("canvas"), window.width / 2.0, 1.0)
  tab.pointer_down()
  wait(4.1s)
  tab.pointer_up()
  tab.type("Spin", "0")
  on_moon = grains(tab, "on-moon")
  tab.point_at(css("canvas"), window.width / 2.0, window.height / 2.0 + 42.0 * cell_width(window))
  tab.pointer_down()
  wait(500ms)
  expect grains(tab, "on-moon") < on_moon - 1500
}
