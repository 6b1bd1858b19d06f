import test_tabs { BrowserTab, TestColor, css, open_blank_tab, role, wait }
import ./geometry { Vec2, vec2 }

pub fn grains(tab: BrowserTab, kind: Str) -> Int {
  tab.texts(css(".{kind} dd"))[0].replace(",", "").to_int() else panic("a count isn't a number")
}

pub fn day(tab: BrowserTab) -> Text { tab.texts(css(".day dd"))[0] }

// The page, with a GPU. Its backdrop is painted only as it opens, so is black unless `is_drawn`.
fn open_page(
  width: Int,
  height: Int,
  is_drawn: Bool = false,
  has_touch: Bool = false,
  browser: Str = "tab",
) -> BrowserTab {
  tab = open_blank_tab(browser)
  if has_touch { tab.add_touch_screen() }
  tab.add_gpu()
  tab.set_gpu_drawing(is_drawn)
  tab.resize(width, height)
  tab.set_frame_rate(15)
  tab.visit("/")
  tab
}

// For tests that look at no pixel. Nothing is drawn, and the window is small.
pub fn open_undrawn(browser: Str = "tab") -> BrowserTab {
  tab = open_page(780, 360, browser: browser)
  wait(200ms)
  tab
}

// For tests that look at pixels. In this window a cell starts five pixels wide, and the helpers
// below give places in pixels from the moon's center.
pub fn open_drawn() -> BrowserTab {
  tab = open_page(1000, 560, is_drawn: true)
  watch(tab, 100ms)
  tab
}

// The GPU is drawn in software, so only the last frames of a wait are drawn.
pub fn watch(tab: BrowserTab, time: Duration) {
  tab.set_gpu_drawing(false)
  wait(time)
  tab.set_gpu_drawing(true)
  wait(140ms)
  tab.set_gpu_drawing(false)
}

// A square of 25 pixels, three apart, around a point. The ground is too speckled to judge by one.
pub fn patch(tab: BrowserTab, x: Int, y: Int) -> List<TestColor> {
  List.filled_by(
    25,
    k => tab.color_at(css("canvas"), F64(500 + x + k % 5 * 3 - 6), F64(280 + y + k / 5 * 3 - 6)),
  )
}

pub fn color(tab: BrowserTab, x: Int, y: Int) -> TestColor {
  pixels = patch(tab, x, y)
  TestColor {
    r: pixels.sum(pixel => pixel.r) / pixels.size,
    g: pixels.sum(pixel => pixel.g) / pixels.size,
    b: pixels.sum(pixel => pixel.b) / pixels.size,
  }
}

// The color of the guides.
pub fn is_gold(pixel: TestColor) -> Bool { pixel.r > 110 and pixel.r > pixel.b + 40 }

pub fn point(tab: BrowserTab, x: Int, y: Int) {
  tab.point_at(css("canvas"), F64(500 + x), F64(280 + y))
}

// Its places are in the window, and it presses on whatever is on top there.
pub type Pointer = mouse | finger

// Nothing is drawn. A mouse has a laptop's window, and a finger an upright phone's.
pub fn open_for(pointer: Pointer) -> BrowserTab {
  tab = match pointer {
    :mouse => open_page(1280, 720)
    :finger => open_page(390, 780, has_touch: true)
  }

  wait(200ms)
  tab
}

// A step has to name an element that isn't behind a dialog, and a place in that element.
fn aim(tab: BrowserTab, at: Vec2) -> (Text, F64, F64) {
  target = if tab.count(role(:dialog)) > 0 { role(:dialog) } else { css("html") }
  box = tab.bounding_box(target)
  (target, at.x - box.x, at.y - box.y)
}

pub fn Pointer.press(self, tab: BrowserTab, at: Vec2) {
  (target, x, y) = aim(tab, at)
  match self {
    :mouse => {
      tab.point_at(target, x, y)
      tab.pointer_down()
    }
    :finger => tab.finger_down(target, x, y)
  }
}

pub fn Pointer.move(self, tab: BrowserTab, to: Vec2) {
  (target, x, y) = aim(tab, to)
  match self {
    :mouse => tab.point_at(target, x, y)
    :finger => tab.finger_move(target, x, y)
  }
}

pub fn Pointer.lift(self, tab: BrowserTab) {
  match self {
    :mouse => tab.pointer_up()
    :finger => tab.finger_up()
  }
}

pub fn choose_moon(tab: BrowserTab, shape: Str) {
  tab.click("New moon")
  tab.click(shape)
}

// The three counts, once the page has caught up.
pub fn counts(tab: BrowserTab) -> (Int, Int, Int) {
  wait(140ms)
  (grains(tab, "on-moon"), grains(tab, "in-flight"), grains(tab, "escaped"))
}

// The ground that the toolbar shows as chosen, once the page has caught up.
pub fn chosen_ground(tab: BrowserTab) -> Text {
  wait(140ms)
  tab.texts(css(".ground [aria-pressed=true]")).join(" and ")
}

pub fn Pointer.click(self, tab: BrowserTab, at: Vec2) {
  @press(tab, at)
  @lift(tab)
}

pub fn middle_of(tab: BrowserTab, target: Str) -> Vec2 {
  box = tab.bounding_box(target)
  vec2(box.x + box.width / 2.0, box.y + box.height / 2.0)
}

pub fn show_shelf(tab: BrowserTab) {
  tab.press("k")
  wait(200ms)
}

pub fn choose_file(tab: BrowserTab, name: Str, contents: [u8]) {
  tab.add_file(name, "application/octet-stream", contents)
  tab.type(css("input[type=file]"), name)
  wait(200ms)
}

// The thumb and the day, once the page has caught up.
pub fn spin_shown(tab: BrowserTab) -> (Text, Text) {
  wait(140ms)
  (tab.value("Spin"), day(tab))
}

pub fn paused_ball(pointer: Pointer) -> BrowserTab {
  tab = open_for(pointer)
  tab.press("p")
  choose_moon(tab, "Ball")
  wait(2s)
  tab
}
