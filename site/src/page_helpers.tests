import test_tabs { BrowserTab, css, open_blank_tab, role, wait }
import ./geometry { Vec2, vec2 }

pub fn grains(tab: BrowserTab, kind: Str) -> Int {
  tab.texts(css(".{kind} dd"))[0].replace(",", "").to_int() else panic("a count isn't a number")
}

pub fn day(tab: BrowserTab) -> Text { tab.texts(css(".day dd"))[0] }

// For tests that look at no pixel. Nothing is drawn, and the window is small.
pub fn open_undrawn(browser: Str = "tab") -> BrowserTab {
  tab = open_blank_tab(browser)
  visit_undrawn(tab, 780, 360)
  tab
}

fn visit_undrawn(tab: BrowserTab, width: Int, height: Int) {
  tab.add_gpu()
  tab.set_gpu_drawing(false)
  tab.resize(width, height)
  tab.set_frame_rate(15)
  tab.visit("/")
  wait(200ms)
}

// Its places are in the window, and it presses on whatever is on top there.
pub type Pointer = mouse | finger

// Nothing is drawn. A mouse has a laptop's window, and a finger an upright phone's.
pub fn open_for(pointer: Pointer) -> BrowserTab {
  tab = open_blank_tab()
  match pointer {
    :mouse => visit_undrawn(tab, 1280, 720)
    :finger => {
      tab.add_touch_screen()
      visit_undrawn(tab, 390, 780)
    }
  }

  tab
}

// A step has to name an element that isn't behind a dialog, and a place in that element.
fn aim(tab: BrowserTab, at: Vec2) -> (Text, F64, F64) {
  target = if tab.count(role(:dialog)) > 0 { role(:dialog) } else { css("html") }
  box = tab.bounding_box(target)
  (target, at.x - box.x, at.y - box.y)
}

pub fn Pointer.press(self, tab: BrowserTab, at: Vec2) {
  (target, x, y) = aim(tab, at)
  match self {
    :mouse => {
      tab.point_at(target, x, y)
      tab.pointer_down()
    }
    :finger => tab.finger_down(target, x, y)
  }
}

pub fn Pointer.move(self, tab: BrowserTab, to: Vec2) {
  (target, x, y) = aim(tab, to)
  match self {
    :mouse => tab.point_at(target, x, y)
    :finger => tab.finger_move(target, x, y)
  }
}

pub fn Pointer.lift(self, tab: BrowserTab) {
  match self {
    :mouse => tab.pointer_up()
    :finger => tab.finger_up()
  }
}

pub fn choose_moon(tab: BrowserTab, shape: Str) {
  tab.click("New moon")
  tab.click(shape)
}

// The three counts, once the page has caught up.
pub fn counts(tab: BrowserTab) -> (Int, Int, Int) {
  wait(140ms)
  (grains(tab, "on-moon"), grains(tab, "in-flight"), grains(tab, "escaped"))
}

// The ground that the toolbar shows as chosen, once the page has caught up.
pub fn chosen_ground(tab: BrowserTab) -> Text {
  wait(140ms)
  tab.texts(css(".ground [aria-pressed=true]")).join(" and ")
}

pub fn Pointer.click(self, tab: BrowserTab, at: Vec2) {
  @press(tab, at)
  @lift(tab)
}

pub fn middle_of(tab: BrowserTab, target: Str) -> Vec2 {
  box = tab.bounding_box(target)
  vec2(box.x + box.width / 2.0, box.y + box.height / 2.0)
}
